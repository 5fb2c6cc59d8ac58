import revocable {
  Area, Fault, Handle, Message, ModId, Mods, Next, Quota, Refusal, Task, Usage, host,
}
import ./helpers { farm, finish_cleanup, skip_frames, small_kernel, usage }
import ./scene { Scene, ann, bo }

test "a mod has no limits until the game sets some, and the host never has any" {
  var kernel = small_kernel()
  mod = kernel.load("mod")
  expect kernel.quota(mod) == Quota { handles: none, objects: none, mail: none }

  quota = Quota { handles: 0, mail: Int.max_value() }
  kernel.set_quota(mod, quota)
  expect kernel.set_quota(host, quota) fails :not_allowed
  _ = kernel.unload(mod)
  expect kernel.set_quota(mod, Quota {}) fails :not_loaded
  expect kernel.quota(mod) == quota and kernel.quota(host) == Quota {}
}

test "a mod can reach its limit on handles, but not pass it" {
  var kernel = small_kernel()
  mod = kernel.load("mod")
  kernel.set_quota(mod, Quota { handles: 3 })
  region = kernel.create_region(farm)
  field = kernel.grant(region, mod)
  _ = kernel.duplicate(mod, field)
  wrapper = kernel.wrap(mod, field, :read_only)
  expect kernel.usage(mod) == usage(3, 0, 0)

  expect kernel.duplicate(mod, field) fails :over_quota(:handles)
  expect kernel.create_channel(mod) fails :over_quota(:handles)
  expect kernel.grant(region, mod) fails :over_quota(:handles)
  expect kernel.wrap_region(mod, field, :read_only, Area { ..farm, x: 0 }) fails :out_of_bounds

  kernel.close(mod, wrapper)
  expect kernel.usage(mod) == usage(2, 0, 0) and kernel.peak_usage(mod) == usage(3, 0, 0)
  _ = kernel.duplicate(mod, field)
  expect kernel.usage(host) == usage(1, 1, 0) and kernel.peak_usage(host) == usage(1, 1, 0)
}

test "a handle's history takes up room until cleanup removes it" {
  var kernel = small_kernel()
  mod = kernel.load("mod")
  kernel.set_quota(mod, Quota { handles: 3 })
  a = kernel.grant(kernel.create_region(farm), mod)
  b = kernel.duplicate(mod, a)
  kernel.close(mod, a)
  c = kernel.duplicate(mod, b)
  kernel.close(mod, b)
  expect kernel.table(mod) == [c] and kernel.usage(mod) == usage(3, 0, 0)
  expect kernel.duplicate(mod, c) fails :over_quota(:handles)

  _ = kernel.revoke(mod, c)
  expect kernel.usage(mod) == usage(3, 0, 0)
  _ = finish_cleanup(edit kernel)
  expect kernel.usage(mod) == usage(0, 0, 0)
}

test "an object takes up room until it's reported destroyed" {
  var kernel = small_kernel()
  mod = kernel.load("mod")
  kernel.set_quota(mod, Quota { objects: 1 })
  kernel.close(mod, kernel.create_timer(mod, :stopped))
  expect kernel.usage(mod) == usage(0, 1, 0)
  expect kernel.create_timer(mod, :stopped) fails :over_quota(:objects)

  expect finish_cleanup(edit kernel).map(destroyed => destroyed.kind) == [:timer]
  _ = kernel.create_timer(mod, :stopped)

  other = kernel.load("other")
  kernel.set_quota(other, Quota { handles: 0, objects: 0 })
  expect kernel.create_timer(other, :stopped) fails :over_quota(:handles)
  expect kernel.create_timer(other, :repeating(0)) fails :zero_period
}

test "a message takes up its sender's room until it's received" {
  var scene = Scene.new(2)
  scene.kernel.set_quota(ann, Quota { mail: 300 })
  field = scene.grant_farm(ann)
  scene.send(ann, List.filled(100, u8(7)), [field])
  expect scene.kernel.usage(ann) == usage(3, 0, 228)

  expect scene.send(ann, "123456789", []) fails :over_quota(:mail)
  scene.send(ann, "12345678", [])
  expect scene.send(ann, "", []) fails :over_quota(:mail)

  _ = scene.receive(bo)
  expect scene.kernel.usage(ann) == usage(2, 0, 72) and scene.kernel.usage(bo) == usage(2, 0, 0)
}

test "a handle that the receiver has no room for is dropped" {
  var scene = Scene.new(2)
  scene.kernel.set_quota(bo, Quota { handles: 2 })
  timers = List.filled_by(3, _ => scene.kernel.create_timer(ann, :repeating(1)))
  objects = timers.map(timer => scene.kernel.inspect(ann, timer).object)
  scene.send(ann, "", timers)
  _ = scene.kernel.revoke(ann, timers[0])
  for timer in timers[1..] { scene.kernel.close(ann, timer) }
  expect scene.kernel.usage(ann) == usage(7, 3, 256)

  message = try scene.receive(bo)
  lent = try message.handles[1]
  expect message == Message { sender: ann, body: [], handles: [none, lent, none], dropped: 1 }
  expect scene.kernel.inspect(bo, lent).object == objects[1]

  reported = finish_cleanup(edit scene.kernel).map(destroyed => destroyed.object)
  expect reported.size == 2 and reported.has(objects[0]) and reported.has(objects[2])
  expect scene.kernel.usage(ann) == usage(2, 1, 0) and scene.kernel.usage(bo) == usage(2, 0, 0)

  skip_frames(edit scene.kernel, 2)
  expect scene.kernel.take_ticks(bo, lent) == 2
  _ = scene.kernel.unload(ann)
  expect scene.kernel.take_ticks(bo, lent) fails :not_held
}

test "a limit below the usage takes nothing away, and a mod's own handle still arrives" {
  var scene = Scene.new(2)
  copies = List.filled_by(3, _ => scene.kernel.duplicate(ann, scene.line(ann)))
  scene.send(ann, "", [scene.line(ann)])
  expect scene.kernel.usage(ann) == usage(5, 0, 128)

  scene.kernel.set_quota(ann, Quota { handles: 2 })
  expect scene.kernel.holds(ann, scene.line(ann))
    and copies.all(line => scene.kernel.holds(ann, line))
  expect scene.kernel.duplicate(ann, scene.line(ann)) fails :over_quota(:handles)
  scene.send(ann, "", [])

  message = try scene.receive(ann)
  expect message.handles is [some(line)] and scene.kernel.holds(ann, line) and message.dropped == 0
  expect scene.kernel.usage(ann) == usage(5, 0, 64)
}

type Spammer { mod: ModId, line: Handle }

Spammer is Mods {
  fn take_turn(edit self, edit task: any Task) -> Next fails Refusal {
    while task.id() == @mod { task.send(@line, "", []) }
    :finished
  }
}

test "going over quota ends a mod's turn, and it runs again in the next frame" {
  var scene = Scene.new(2)
  scene.kernel.set_quota(ann, Quota { mail: 200 })
  var mods = Spammer { mod: ann, line: scene.line(ann) }
  for _ in 0..2 {
    expect scene.kernel.run_frame(edit mods) == [Fault { mod: ann, refusal: :over_quota(:mail) }]
    expect scene.kernel.usage(ann) == usage(1, 0, 192)
  }

  expect "{Refusal.over_quota(:mail)}" == "that would put the mod over its quota for mail"
}

test "with no room at all, a mod can still receive, close, revoke and be cleaned up after" {
  var scene = Scene.new(2)
  timers = List.filled_by(3, _ => scene.kernel.create_timer(ann, :stopped))
  scene.send(bo, "", [scene.line(bo), scene.line(bo)])
  scene.kernel.set_quota(ann, Quota { handles: 0, objects: 0, mail: 0 })

  expect scene.receive(ann) == Message { sender: bo, body: [], handles: [none, none], dropped: 2 }
  expect scene.kernel.usage(bo) == usage(1, 0, 0)

  scene.kernel.close(ann, timers[0])
  _ = scene.kernel.revoke(ann, timers[1])
  _ = scene.kernel.unload(ann)
  expect finish_cleanup(edit scene.kernel).size == 3 and scene.kernel.usage(ann) == usage(0, 0, 0)
}

test "a mod gets room back from a helper that never reads, by revoking the channel that it made" {
  var scene = Scene.new(2)
  scene.kernel.set_quota(ann, Quota { mail: 10_000 })
  outbox = scene.kernel.create_channel(ann)
  scene.send(ann, "", [outbox])
  _ = scene.receive(bo)

  report = List.filled(4096, u8(7))
  for _ in 0..2 { scene.kernel.send(ann, outbox, report, []) }
  expect scene.kernel.send(ann, outbox, report, []) fails :over_quota(:mail)

  _ = scene.kernel.revoke(ann, outbox)
  _ = finish_cleanup(edit scene.kernel)
  expect scene.kernel.usage(ann) == usage(1, 0, 0)
}

type Chore = create | copy_newest | send_newest | receive | close_newest | revoke_newest | step

// Has Ann and Bo do the chores, and returns their peaks. It fails if anything is refused or
// dropped.
fn run_trial(chores: [(Bool, Chore)], quotas: [Quota]) -> List<Usage> {
  var scene = Scene.new(2)
  for at, mod in [ann, bo] { scene.kernel.set_quota(mod, quotas[at]) }
  for (is_ann, chore) in chores {
    mod = if is_ann { ann } else { bo }
    line = scene.line(mod)
    newest = scene.kernel.table(mod)[0]
    match chore {
      :create => _ = scene.kernel.create_timer(mod, :stopped)
      :copy_newest => _ = scene.kernel.duplicate(mod, newest)
      :send_newest => scene.send(mod, "hello", [newest, newest])
      :receive => expect (scene.receive(mod)?.dropped else 0) == 0
      :close_newest => if newest != line { scene.kernel.close(mod, newest) }
      :revoke_newest => if newest != line { _ = scene.kernel.revoke(mod, newest) }
      :step => _ = scene.kernel.step()
    }
  }

  [ann, bo].map(mod => scene.kernel.peak_usage(mod))
}

test "the peaks of a trial run are enough for the same run again" (chores: List<(Bool, Chore)>) {
  peaks = run_trial(chores, [Quota {}, Quota {}])
  quotas =
    peaks.map(peak => Quota { handles: peak.handles, objects: peak.objects, mail: peak.mail })
  expect run_trial(chores, quotas) == peaks
}
