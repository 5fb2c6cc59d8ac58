import revocable {
  Area, Destroyed, Handle, Job, Kernel, ModId, Mods, Next, Refusal, Revocation, Task, Usage, host,
}

pub const farm = Area { x: 2, y: 1, width: 4, height: 3 }

pub fn small_kernel() -> Kernel { Kernel.new(8, 6) }

// Two mods, each with a handle to one channel that the host made.
pub data Pair { ann: ModId, bo: ModId, ann_line: Handle, bo_line: Handle }

pub fn load_pair(edit kernel: Kernel) -> Pair {
  ann = kernel.load("ann")
  bo = kernel.load("bo")
  line = kernel.create_channel(host)
  Pair { ann, bo, ann_line: kernel.grant(line, ann), bo_line: kernel.grant(line, bo) }
}

pub fn usage(handles: Size, objects: Size, mail: Size) -> Usage { Usage { handles, objects, mail } }

type Idlers {}

Idlers is Mods {
  fn take_turn(edit self, edit _task: any Task) -> Next fails Refusal { :next_frame }
}

// Runs frames in which the mods do nothing.
pub fn skip_frames(edit kernel: Kernel, count: Int) {
  var mods = Idlers {}
  for _ in 0..count { expect kernel.run_frame(edit mods) == [] }
}

pub fn finish_cleanup(edit kernel: Kernel) -> List<Destroyed> {
  var notices = List<Destroyed>()
  _ = kernel.clean_up(100_000, destroyed => notices.push(destroyed))
  expect kernel.is_idle()
  notices
}

type Watcher { revocation: Revocation }

Watcher is Job {
  fn run(edit self, edit task: any Task) -> Bool { task.has_finished(@revocation) }
}

// What the mod's own Task says of a revocation.
pub fn task_sees_finished(edit kernel: Kernel, mod: ModId, revocation: Revocation) -> Bool {
  var watcher = Watcher { revocation }
  kernel.run_as(mod, edit watcher)
}
