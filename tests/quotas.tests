import revocable {
  Area, Fault, Handle, Message, ModId, Mods, Next, Quota, Refusal, Task, Usage, host,
}
import ./helpers { Pair, farm, finish_cleanup, load_pair, skip_frames, small_kernel, usage }

test "a mod has no limits until the game sets some, and the host never has any" {
  var kernel = small_kernel()
  ann = kernel.load("ann")
  expect kernel.quota(ann) == Quota { handles: none, objects: none, mail: none }

  quota = Quota { handles: 0, mail: Int.max_value() }
  kernel.set_quota(ann, quota)
  expect kernel.set_quota(host, quota) fails :not_allowed
  _ = kernel.unload(ann)
  expect kernel.set_quota(ann, Quota {}) fails :not_loaded
  expect kernel.quota(ann) == quota and kernel.quota(host) == Quota {}
}

test "a mod can reach its limit on handles, but not pass it" {
  var kernel = small_kernel()
  ann = kernel.load("ann")
  kernel.set_quota(ann, Quota { handles: 3 })
  region = kernel.create_region(farm)
  field = kernel.grant(region, ann)
  _ = kernel.duplicate(ann, field)
  wrapper = kernel.wrap(ann, field, :read_only)
  expect kernel.usage(ann) == usage(3, 0, 0)

  expect kernel.duplicate(ann, field) fails :over_quota(:handles)
  expect kernel.create_channel(ann) fails :over_quota(:handles)
  expect kernel.grant(region, ann) fails :over_quota(:handles)
  expect kernel.wrap_region(ann, field, :read_only, Area { ..farm, x: 0 }) fails :out_of_bounds

  kernel.close(ann, wrapper)
  expect kernel.usage(ann) == usage(2, 0, 0) and kernel.peak_usage(ann) == usage(3, 0, 0)
  _ = kernel.duplicate(ann, field)
  expect kernel.usage(host) == usage(1, 1, 0) and kernel.peak_usage(host) == usage(1, 1, 0)
}

test "a handle's history takes up room until cleanup removes it" {
  var kernel = small_kernel()
  ann = kernel.load("ann")
  kernel.set_quota(ann, Quota { handles: 3 })
  a = kernel.grant(kernel.create_region(farm), ann)
  b = kernel.duplicate(ann, a)
  kernel.close(ann, a)
  c = kernel.duplicate(ann, b)
  kernel.close(ann, b)
  expect kernel.table(ann) == [c] and kernel.usage(ann) == usage(3, 0, 0)
  expect kernel.duplicate(ann, c) fails :over_quota(:handles)

  _ = kernel.revoke(ann, c)
  expect kernel.usage(ann) == usage(3, 0, 0)
  _ = finish_cleanup(edit kernel)
  expect kernel.usage(ann) == usage(0, 0, 0)
}

test "an object takes up room until it's reported destroyed" {
  var kernel = small_kernel()
  ann = kernel.load("ann")
  kernel.set_quota(ann, Quota { objects: 1 })
  kernel.close(ann, kernel.create_timer(ann, :stopped))
  expect kernel.usage(ann) == usage(0, 1, 0)
  expect kernel.create_timer(ann, :stopped) fails :over_quota(:objects)

  expect finish_cleanup(edit kernel).map(destroyed => destroyed.kind) == [:timer]
  _ = kernel.create_timer(ann, :stopped)

  bo = kernel.load("bo")
  kernel.set_quota(bo, Quota { handles: 0, objects: 0 })
  expect kernel.create_timer(bo, :stopped) fails :over_quota(:handles)
  expect kernel.create_timer(bo, :repeating(0)) fails :zero_period
}

test "a message takes up its sender's room until it's received" {
  var kernel = small_kernel()
  Pair { ann, bo, ann_line, bo_line } = load_pair(edit kernel)
  kernel.set_quota(ann, Quota { mail: 300 })
  field = kernel.grant(kernel.create_region(farm), ann)
  kernel.send(ann, ann_line, List.filled(100, u8(7)), [field])
  expect kernel.usage(ann) == usage(3, 0, 228)

  expect kernel.send(ann, ann_line, "123456789", []) fails :over_quota(:mail)
  kernel.send(ann, ann_line, "12345678", [])
  expect kernel.send(ann, ann_line, "", []) fails :over_quota(:mail)

  _ = kernel.receive(bo, bo_line)
  expect kernel.usage(ann) == usage(2, 0, 72) and kernel.usage(bo) == usage(2, 0, 0)
}

test "a handle that the receiver has no room for is dropped" {
  var kernel = small_kernel()
  Pair { ann, bo, ann_line, bo_line } = load_pair(edit kernel)
  kernel.set_quota(bo, Quota { handles: 2 })
  timers = List.filled_by(3, _ => kernel.create_timer(ann, :repeating(1)))
  objects = timers.map(timer => kernel.inspect(ann, timer).object)
  kernel.send(ann, ann_line, "", timers)
  _ = kernel.revoke(ann, timers[0])
  for timer in timers[1..] { kernel.close(ann, timer) }
  expect kernel.usage(ann) == usage(7, 3, 256)

  message = try kernel.receive(bo, bo_line)
  lent = try message.handles[1]
  expect message == Message { sender: ann, body: [], handles: [none, lent, none], dropped: 1 }
  expect kernel.inspect(bo, lent).object == objects[1]

  reported = finish_cleanup(edit kernel).map(destroyed => destroyed.object)
  expect reported.size == 2 and reported.has(objects[0]) and reported.has(objects[2])
  expect kernel.usage(ann) == usage(2, 1, 0) and kernel.usage(bo) == usage(2, 0, 0)

  skip_frames(edit kernel, 2)
  expect kernel.take_ticks(bo, lent) == 2
  _ = kernel.unload(ann)
  expect kernel.take_ticks(bo, lent) fails :not_held
}

test "a limit below the usage takes nothing away, and a mod's own handle still arrives" {
  var kernel = small_kernel()
  Pair { ann, ann_line, .. } = load_pair(edit kernel)
  copies = List.filled_by(3, _ => kernel.duplicate(ann, ann_line))
  kernel.send(ann, ann_line, "", [ann_line])
  expect kernel.usage(ann) == usage(5, 0, 128)

  kernel.set_quota(ann, Quota { handles: 2 })
  expect kernel.holds(ann, ann_line) and copies.all(line => kernel.holds(ann, line))
  expect kernel.duplicate(ann, ann_line) fails :over_quota(:handles)
  kernel.send(ann, ann_line, "", [])

  message = try kernel.receive(ann, ann_line)
  expect message.handles is [some(line)] and kernel.holds(ann, line) and message.dropped == 0
  expect kernel.usage(ann) == usage(5, 0, 64)
}

type Spammer { mod: ModId, line: Handle }

Spammer is Mods {
  fn take_turn(edit self, edit task: any Task) -> Next fails Refusal {
    while task.id() == @mod { task.send(@line, "", []) }
    :finished
  }
}

test "going over quota ends a mod's turn, and it runs again in the next frame" {
  var kernel = small_kernel()
  Pair { ann, ann_line, .. } = load_pair(edit kernel)
  kernel.set_quota(ann, Quota { mail: 200 })
  var mods = Spammer { mod: ann, line: ann_line }
  for _ in 0..2 {
    expect kernel.run_frame(edit mods) == [Fault { mod: ann, refusal: :over_quota(:mail) }]
    expect kernel.usage(ann) == usage(1, 0, 192)
  }

  expect "{Refusal.over_quota(:mail)}" == "that would put the mod over its quota for mail"
}

test "with no room at all, a mod can still receive, close, revoke and be cleaned up after" {
  var kernel = small_kernel()
  Pair { ann, bo, ann_line, bo_line } = load_pair(edit kernel)
  timers = List.filled_by(3, _ => kernel.create_timer(ann, :stopped))
  kernel.send(bo, bo_line, "", [bo_line, bo_line])
  kernel.set_quota(ann, Quota { handles: 0, objects: 0, mail: 0 })

  expect kernel.receive(ann, ann_line)
    == Message { sender: bo, body: [], handles: [none, none], dropped: 2 }
  expect kernel.usage(bo) == usage(1, 0, 0)

  kernel.close(ann, timers[0])
  _ = kernel.revoke(ann, timers[1])
  _ = kernel.unload(ann)
  expect finish_cleanup(edit kernel).size == 3 and kernel.usage(ann) == usage(0, 0, 0)
}

test "a mod gets room back from a helper that never reads, by revoking the channel that it made" {
  var kernel = small_kernel()
  Pair { ann, bo, ann_line, bo_line } = load_pair(edit kernel)
  kernel.set_quota(ann, Quota { mail: 10_000 })
  outbox = kernel.create_channel(ann)
  kernel.send(ann, ann_line, "", [outbox])
  _ = kernel.receive(bo, bo_line)

  report = List.filled(4096, u8(7))
  for _ in 0..2 { kernel.send(ann, outbox, report, []) }
  expect kernel.send(ann, outbox, report, []) fails :over_quota(:mail)

  _ = kernel.revoke(ann, outbox)
  _ = finish_cleanup(edit kernel)
  expect kernel.usage(ann) == usage(1, 0, 0)
}

type Chore = create | copy_newest | send_newest | receive | close_newest | revoke_newest | step

// Has Ann and Bo do the chores, and returns their peaks. It fails if anything is refused or
// dropped.
fn run_trial(chores: [(Bool, Chore)], quotas: [Quota]) -> List<Usage> {
  var kernel = small_kernel()
  Pair { ann, bo, ann_line, bo_line } = load_pair(edit kernel)
  for at, mod in [ann, bo] { kernel.set_quota(mod, quotas[at]) }
  for (is_ann, chore) in chores {
    (mod, line) = if is_ann { (ann, ann_line) } else { (bo, bo_line) }
    newest = kernel.table(mod)[0]
    match chore {
      :create => _ = kernel.create_timer(mod, :stopped)
      :copy_newest => _ = kernel.duplicate(mod, newest)
      :send_newest => kernel.send(mod, line, "hello", [newest, newest])
      :receive => expect (kernel.receive(mod, line)?.dropped else 0) == 0
      :close_newest => if newest != line { kernel.close(mod, newest) }
      :revoke_newest => if newest != line { _ = kernel.revoke(mod, newest) }
      :step => _ = kernel.step()
    }
  }

  [ann, bo].map(mod => kernel.peak_usage(mod))
}

test "the peaks of a trial run are enough for the same run again" (chores: List<(Bool, Chore)>) {
  peaks = run_trial(chores, [Quota {}, Quota {}])
  quotas =
    peaks.map(peak => Quota { handles: peak.handles, objects: peak.objects, mail: peak.mail })
  expect run_trial(chores, quotas) == peaks
}
