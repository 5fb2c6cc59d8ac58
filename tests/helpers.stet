// What the tests share. It isn't a .tests file, since the scripts in test/ use it too.
import revocable {
  Area, Destroyed, Handle, Job, Kernel, ModId, Mods, Next, Refusal, Revocation, Task, Usage,
}

pub const farm = Area { x: 2, y: 1, width: 4, height: 3 }

pub fn small_kernel() -> Kernel { Kernel.new(8, 6) }

pub fn usage(handles: Size, objects: Size, mail: Size) -> Usage { Usage { handles, objects, mail } }

// Does the job of `expect` in code that isn't a test.
pub fn check(condition: Bool, rule: Str) {
  if not condition { panic("broken: {rule}") }
}

// Cleans up until the kernel is idle, and returns the notices. A test that also cares how long that
// takes can limit the steps.
pub fn finish_cleanup(edit kernel: Kernel, most_steps: Size = Size.largest()) -> List<Destroyed> {
  var notices = List<Destroyed>()
  _ = kernel.clean_up(most_steps, destroyed => notices.push(destroyed))
  check(kernel.is_idle(), "the cleanup ends within its steps")
  notices
}

// Leaves one closed handle for cleanup, or else returns false, if there's no room to.
pub fn leave_closed_handle(edit kernel: Kernel, mod: ModId, plot: Handle) -> Bool {
  c = kernel.duplicate(mod, plot) catch :over_quota(:handles) { return false }
  w = kernel.wrap(mod, c, :read_only) catch :over_quota(:handles) {
    kernel.close(mod, c)
    return false
  }

  for handle in [c, w] { kernel.close(mod, handle) }
  true
}

type Idlers { answers: [(ModId, Next)], turns: List<ModId> = [] }

Idlers is Mods {
  fn take_turn(edit self, edit task: any Task) -> Next fails Refusal {
    @turns.push(task.id())
    for (mod, next) in @answers {
      if mod == task.id() { return next }
    }

    :next_frame
  }
}

// Runs a frame in which the mods make no calls, and returns who had a turn. A turn ends with the
// mod's entry in `answers`, or else with :next_frame.
pub fn idle_frame(edit kernel: Kernel, answers: [(ModId, Next)] = []) -> List<ModId> {
  var mods = Idlers { answers }
  check(kernel.run_frame(edit mods).is_empty(), "a mod that makes no calls has no faults")
  mods.turns
}

pub fn skip_frames(edit kernel: Kernel, count: Int) {
  for _ in 0..count { _ = idle_frame(edit kernel) }
}

type Watcher { revocation: Revocation }

Watcher is Job {
  fn run(edit self, edit task: any Task) -> Bool { task.has_finished(@revocation) }
}

// What the mod's own Task says of a revocation.
pub fn task_sees_finished(edit kernel: Kernel, mod: ModId, revocation: Revocation) -> Bool {
  var watcher = Watcher { revocation }
  kernel.run_as(mod, edit watcher)
}
