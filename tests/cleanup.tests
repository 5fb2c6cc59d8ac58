import revocable { Handle, Kernel, ModId, ObjectId, Quota, Revocation, host }
import ./helpers { farm, finish_cleanup, leave_closed_handle, small_kernel, task_sees_finished }

fn new_timers(edit kernel: Kernel, mod: ModId, count: Int) -> List<Handle> {
  List.filled_by(count, _ => kernel.create_timer(mod, :stopped))
}

fn objects_of(edit kernel: Kernel, mod: ModId, handles: [Handle]) -> List<ObjectId> {
  handles.map(handle => kernel.inspect(mod, handle).object)
}

// Returns a channel that has the last handles of these timers, with this many in each message.
fn fill_channel(edit kernel: Kernel, mod: ModId, timers: [Handle], per_message: Size) -> Handle {
  line = kernel.create_channel(mod)
  for batch in timers.chunks(per_message) { kernel.send(mod, line, "", batch) }
  for timer in timers { kernel.close(mod, timer) }
  line
}

test "a destroyed channel gives up one handle in each step, however they were packed" {
  var kernel = small_kernel()
  timers = new_timers(edit kernel, host, 60)
  objects = objects_of(edit kernel, host, timers)
  line = fill_channel(edit kernel, host, timers, each(1, 7, 60))
  kernel.close(host, line)

  var left = objects.size
  while not kernel.is_idle() {
    _ = kernel.step()
    now_left = objects.count(object => kernel.exists(object))
    expect left - now_left <= 1
    left = now_left
  }

  expect left == 0
}

test "a destroyed channel gives up one message in each step, even if they have no handles" {
  var kernel = small_kernel()
  line = kernel.create_channel(host)
  for _ in 0..60 { kernel.send(host, line, "hello", []) }
  kernel.close(host, line)

  for _ in 0..60 { expect kernel.step() is none }
  expect kernel.step()?.kind == :channel and kernel.is_idle()
}

test "unloading a mod removes one of its handles in each step" {
  var kernel = small_kernel()
  ann = kernel.load("ann")
  timers = new_timers(edit kernel, ann, 60)
  objects = objects_of(edit kernel, ann, timers)
  _ = kernel.unload(ann)
  for left in reverse 0..60 {
    expect kernel.step() is not none
    expect objects.count(object => kernel.exists(object)) == left
  }
}

test "a line of closed handles takes a step for each" {
  var kernel = small_kernel()
  var handle = kernel.create_channel(host)
  for _ in 0..60 {
    next = kernel.duplicate(host, handle)
    kernel.close(host, handle)
    handle = next
  }

  kernel.close(host, handle)
  expect kernel.clean_up(1000, _ => {}) == 60
}

fn kernel_with_work() -> Kernel {
  var kernel = small_kernel()
  ann = kernel.load("ann")
  timers = new_timers(edit kernel, ann, 5)
  line = fill_channel(edit kernel, ann, timers, 2)
  kernel.close(ann, line)
  _ = new_timers(edit kernel, ann, 3)
  _ = kernel.unload(ann)
  kernel
}

test "cleaning up with a budget does what that many steps do" {
  var budgeted = kernel_with_work(), stepped = kernel_with_work()
  budget = each(1, 2, 5, 100)
  while not stepped.is_idle() {
    var notices = List<ObjectId>(), expected = List<ObjectId>(), steps = 0
    while steps < budget and not stepped.is_idle() {
      if stepped.step() is some(destroyed) { expected.push(destroyed.object) }
      steps += 1
    }

    expect budgeted.clean_up(budget, destroyed => notices.push(destroyed.object)) == steps
    expect notices == expected and budgeted.is_idle() == stepped.is_idle()
  }
}

// A revocation that takes all the handles of one object.
data Started { revocation: Revocation, object: ObjectId }

fn start_revocation(edit kernel: Kernel, copies: Int, is_unload: Bool) -> Started {
  mod = kernel.load("mod")
  root = kernel.create_timer(mod, :stopped)
  object = kernel.inspect(mod, root).object
  for _ in 0..copies { _ = kernel.duplicate(mod, root) }
  revocation = if is_unload { kernel.unload(mod) } else { kernel.revoke(mod, root) }
  Started { revocation, object }
}

test "of several revocations, each finishes once its own handles have gone" {
  var kernel = small_kernel(), started = List<Started>()
  (gap, unloads) = (each(0, 1, 3, 20), each(0, 2, 5))
  for step in 0..200 {
    while started.size < 5 and started.size * gap <= step {
      copies = [3, 0, 6, 1, 2][started.size]
      started.push(start_revocation(edit kernel, copies, started.size < unloads))
    }

    // The oldest one finishes in the first step that finds nothing left of it.
    oldest = started.find_where(one => not kernel.has_finished(one.revocation)) else started.size
    is_done = started.get(oldest) is some(first) and not kernel.exists(first.object)
    _ = kernel.step()
    for position, Started { revocation, object } in started {
      has_finished = position < oldest or (position == oldest and is_done)
      expect kernel.has_finished(revocation) == has_finished
      expect task_sees_finished(edit kernel, host, revocation) == has_finished
      if has_finished { expect not kernel.exists(object) }
    }
  }

  expect started.size == 5 and started.all(one => kernel.has_finished(one.revocation))
}

// A mod that has been granted only a region.
data Farmer { mod: ModId, plot: Handle }

fn load_farmer(edit kernel: Kernel, limit: Size) -> Farmer {
  mod = kernel.load("farmer")
  kernel.set_quota(mod, Quota { handles: limit })
  Farmer { mod, plot: kernel.grant(kernel.create_region(farm), mod) }
}

test "a mod gets its room back, though another fills each frame's budget for cleanup" {
  var kernel = small_kernel()
  (ann, cy) = (load_farmer(edit kernel, 100), load_farmer(edit kernel, 1002))

  // test/long_games.stet plays 100,000 of these frames.
  for _ in 0..300 {
    expect leave_closed_handle(edit kernel, ann.mod, ann.plot)
    for _ in 0..1000 { _ = leave_closed_handle(edit kernel, cy.mod, cy.plot) }
    _ = kernel.clean_up(1000, _ => {})
  }

  _ = finish_cleanup(edit kernel)
  expect kernel.usage(ann.mod).handles == 1 and kernel.usage(cy.mod).handles == 1
}

test "a closed handle goes, though another mod leaves a newer one before each step" {
  var kernel = small_kernel()
  (ann, cy) = (load_farmer(edit kernel, 100), load_farmer(edit kernel, 3))
  expect leave_closed_handle(edit kernel, ann.mod, ann.plot)
  for _ in 0..12 {
    _ = leave_closed_handle(edit kernel, cy.mod, cy.plot)
    _ = kernel.step()
  }

  expect kernel.usage(ann.mod).handles == 1
}
