// The spec's promises, as laws about whole games. Each is a function that makes the real calls, and
// is proved for every kernel and every list of moves. Nothing calls them, and users can't.
part of core

pub type Call =
  | duplicate(Handle)
  | wrap(Handle, Rights)
  | wrap_region(Handle, Rights, Area)
  | close(Handle)
  | revoke(Handle)
  | create_timer(Schedule)
  | set_timer(Handle, Schedule)
  | take_ticks(Handle)
  | create_channel
  | send(Handle, List<u8>, List<Handle>)
  | receive(Handle)
  | write_cell(Handle, Int, Int, u32)

pub type Move =
  | call(ModId, Call)
  | job(ModId, Call)
  | frame(Call)
  | load(Text)
  | unload(ModId)
  | create_region(Area)
  | grant(Handle, ModId)
  | set_quota(ModId, Quota)
  | step

// Once a handle is revoked, no mod can ever use or copy it or a descendant, even one that was in a
// message.
pub fn revoking_is_final(
  edit kernel: Kernel,
  mod: ModId,
  revoked: Handle,
  moves: [Move],
  user: ModId,
  handle: Handle,
) -> Bool {
  claim if succeeds and (old kernel).core.tree.is_under(handle.key, :handle(revoked.key)) {
    not result
  }

  _ = kernel.revoke(mod, revoked)
  _ = play(edit kernel, moves)
  can_use(edit kernel, user, handle)
}

// The same goes for each handle that came through a mod that's unloaded.
pub fn unloading_is_final(
  edit kernel: Kernel,
  mod: ModId,
  moves: [Move],
  user: ModId,
  handle: Handle,
) -> Bool {
  claim if succeeds and (old kernel).core.tree.is_under(handle.key, :whole_table(mod)) {
    not result
  }

  _ = kernel.unload(mod)
  _ = play(edit kernel, moves)
  can_use(edit kernel, user, handle)
}

// This one doesn't rest on the proofs' own idea of descent. A grandchild is cut off with its
// grandparent, even if the handle between them was closed, and whatever else is done.
pub fn closing_hides_nothing(
  edit kernel: Kernel,
  root: Handle,
  mod: ModId,
  before: [Move],
  after: [Move],
  user: ModId,
) -> Bool {
  claim if succeeds { not result }

  prove if kernel.core.tree.standing(root.key) is some(was) { was.lineage.handles.has(root.key) }
  child = kernel.grant(root, mod)
  grandchild = kernel.duplicate(mod, child)
  kernel.close(mod, child)
  _ = play(edit kernel, before)
  prove descends_or_is_dead(kernel.core.tree, grandchild, root)
  _ = kernel.revoke(host, root)
  _ = play(edit kernel, after)
  can_use(edit kernel, user, grandchild)
}

// A mod can't launder a handle. Once one has come through it, unloading the mod cuts that one off,
// whichever handles have been closed and forgotten in between.
pub fn forgetting_hides_nothing(
  edit kernel: Kernel,
  mod: ModId,
  handle: Handle,
  before: [Move],
  after: [Move],
  user: ModId,
) -> Bool {
  claim if succeeds and (old kernel).core.tree.standing(handle.key) is some(was) {
    not (result and was.lineage.mods.has(mod))
  }

  _ = play(edit kernel, before)
  _ = kernel.unload(mod)
  _ = play(edit kernel, after)
  can_use(edit kernel, user, handle)
}

// A handle from another branch still works, and allows the same, once a revocation is cleaned up.
pub fn other_branches_are_untouched(
  edit kernel: Kernel,
  mod: ModId,
  revoked: Handle,
  user: ModId,
  handle: Handle,
) {
  claim if not (old kernel).core.tree.is_under(handle.key, :handle(revoked.key)) {
    kernel.core.tree.access_for(user, handle.key)
      == (old kernel).core.tree.access_for(user, handle.key)
  }

  _ = kernel.revoke(mod, revoked)
  finish_cleanup(edit kernel)
}

// No object is reported twice, or has a handle once it has been reported.
pub fn destroyed_at_most_once(edit kernel: Kernel, moves: [Move]) -> List<ObjectId> {
  claim every j in 0..result.size {
    not kernel.exists(result[j]) and every i in 0..j { result[i] != result[j] }
  }

  play(edit kernel, moves)
}

// The cleanup always comes to an end. By then each revocation has finished, each object that has no
// handle has been reported, and each closed handle that can go has gone.
pub fn finish_cleanup(edit kernel: Kernel) {
  claim terminates
  claim kernel.core.keeps_tables(old kernel.core)
  claim kernel.core.tree.is_tidy()
  claim every revocation: Revocation {
    if kernel.core.tree.target_of(revocation) is not none { kernel.has_finished(revocation) }
  }

  claim every object: ObjectId {
    if (old kernel).core.objects.stage(object) != :unmade {
      kernel.exists(object) or kernel.core.objects.stage(object) == :reported
    }
  }

  while not kernel.is_idle() {
    invariant every object: ObjectId {
      if (old kernel).core.objects.stage(object) != :unmade {
        kernel.core.objects.stage(object) != :unmade
      }
    }

    decreases (kernel.core.work_left().0, kernel.core.work_left().1, kernel.core.work_left().2)

    _ = kernel.step()
  }
}

// Until the game changes a mod's quota, none of its counts rises past its limit, whatever is done.
pub fn quotas_are_kept(edit kernel: Kernel, mod: ModId, moves: [Move]) {
  claim if not any move in moves { sets_quota(move, mod) } {
    kernel.core.ledger.keeps_to_quota(old kernel.core.ledger, mod)
  }

  for position, move in moves {
    invariant if not any earlier in moves[..position] { sets_quota(earlier, mod) } {
      kernel.core.ledger.keeps_to_quota(old kernel.core.ledger, mod)
        and kernel.core.ledger.limits(mod) == (old kernel).core.ledger.limits(mod)
    }

    _ = make_move(edit kernel, move) catch _ { continue }
  }
}

spec fn sets_quota(move: Move, mod: ModId) -> Bool { move is :set_quota(other, _) and other == mod }

spec fn descends_or_is_dead(tree: Tree<Access>, handle: Handle, ancestor: Handle) -> Bool {
  tree.has_issued(handle.key)
    and if tree.standing(handle.key) is some(now) { now.lineage.handles.has(ancestor.key) }
}

fn can_use(edit kernel: Kernel, mod: ModId, handle: Handle) -> Bool {
  claim result
    == ((old kernel).is_loaded(mod)
      and (old kernel).core.tree.access_for(mod, handle.key) is not none)

  edit task = kernel.task(mod) catch _ { return false }
  if task.holds(handle) { return true }
  _ = task.duplicate(handle) catch _ { return false }
  true
}

// Returns the objects that the steps reported.
fn play(edit kernel: Kernel, moves: [Move]) -> List<ObjectId> {
  claim kernel.core.tree.follows(old kernel.core.tree)
    and are_reported_once(kernel.core.objects, result)

  var reported = List<ObjectId>()
  for move in moves {
    // This is why the laws hold for any list of moves: no single move can undo either fact.
    invariant kernel.core.tree.follows(old kernel.core.tree)
      and are_reported_once(kernel.core.objects, reported)

    notice = make_move(edit kernel, move) catch _ { continue }
    if notice is some(destroyed) { reported.push(destroyed.object) }
  }

  reported
}

spec fn are_reported_once(objects: Objects, reported: [ObjectId]) -> Bool {
  every j in 0..reported.size {
    objects.stage(reported[j]) == :reported and every i in 0..j { reported[i] != reported[j] }
  }
}

fn make_move(edit kernel: Kernel, move: Move) -> Destroyed? fails Refusal {
  claim kernel.core.tree.follows(old kernel.core.tree)
  claim kernel.core.objects.has_reported(
    old kernel.core.objects,
    if succeeds { result } else { none },
  )

  claim every mod: ModId {
    kernel.core.ledger.keeps_to_quota(old kernel.core.ledger, mod)
  }

  claim every mod: ModId {
    sets_quota(move, mod) or kernel.core.ledger.limits(mod) == (old kernel).core.ledger.limits(mod)
  }

  match move {
    :call(mod, call) => make_call(edit kernel.task(mod), call)
    :job(mod, call) => {
      var job = Callers { call }
      kernel.run_as(mod, edit job)
    }
    :frame(call) => {
      var mods = Callers { call }
      _ = kernel.run_frame(edit mods)
    }
    :load(name) => _ = kernel.load(name)
    :unload(mod) => _ = kernel.unload(mod)
    :create_region(area) => _ = kernel.create_region(area)
    :grant(handle, mod) => _ = kernel.grant(handle, mod)
    :set_quota(mod, quota) => kernel.set_quota(mod, quota)
    :step => return kernel.step()
  }

  none
}

// Mods that each make the same call, in their turn or in a job.
type Callers { call: Call }

Callers is Mods {
  fn take_turn(edit self, edit task: any Task) -> Next fails Refusal {
    make_call(edit task, @call)
    :next_frame
  }
}

Callers is Job {
  fn run(edit self, edit task: any Task) fails Refusal { make_call(edit task, @call) }
}

fn make_call(edit task: any Task, call: Call) fails Refusal {
  match call {
    :duplicate(handle) => _ = task.duplicate(handle)
    :wrap(handle, rights) => _ = task.wrap(handle, rights)
    :wrap_region(region, rights, area) => _ = task.wrap_region(region, rights, area)
    :close(handle) => task.close(handle)
    :revoke(handle) => _ = task.revoke(handle)
    :create_timer(schedule) => _ = task.create_timer(schedule)
    :set_timer(timer, schedule) => task.set_timer(timer, schedule)
    :take_ticks(timer) => _ = task.take_ticks(timer)
    :create_channel => _ = task.create_channel()
    :send(channel, body, handles) => task.send(channel, body, handles)
    :receive(channel) => _ = task.receive(channel)
    :write_cell(region, x, y, value) => task.write_cell(region, x, y, value)
  }
}
