import revocable { Handle, Mods, Next, Refusal, Schedule, Task, host }
import ./helpers { skip_frames, small_kernel }

// A mod that waits for a timer, and notes the frames in which it sees a tick.
type Sleeper { timer: Handle, frame: Int = 0, frames: List<Int> = [] }

Sleeper is Mods {
  fn take_turn(edit self, edit task: any Task) -> Next fails Refusal {
    ticks = task.take_ticks(@timer)
    expect ticks == 1 or @frame == 1
    if ticks > 0 { @frames.push(@frame) }
    :wait_for([@timer])
  }
}

// The frames, out of the first ten, in which a mod that waits for this timer sees a tick.
fn waking_frames(schedule: Schedule) -> List<Int> {
  var kernel = small_kernel()
  ann = kernel.load("ann")
  var sleeper = Sleeper { timer: kernel.create_timer(ann, schedule) }
  for frame in 1..=10 {
    sleeper.frame = frame
    expect kernel.run_frame(edit sleeper) == []
  }

  sleeper.frames
}

test waking_frames {
  :stopped               => []
  :once(0)               => [1]
  :once(4)               => [4]
  :once(u32.max_value()) => []
  :repeating(3)          => [3, 6, 9]
}

test "ticks add up until they're taken, and keep their rhythm" {
  var kernel = small_kernel()
  timer = kernel.create_timer(host, :repeating(3))
  skip_frames(edit kernel, 8)
  expect kernel.take_ticks(host, timer) == 2
  skip_frames(edit kernel, 1)
  expect kernel.take_ticks(host, timer) == 1
}

test "a refused call leaves a timer as it was" {
  var kernel = small_kernel()
  timer = kernel.create_timer(host, :once(0))
  view = kernel.wrap(host, timer, :read_only)
  expect kernel.set_timer(host, timer, :repeating(0)) fails :zero_period
  expect kernel.set_timer(host, view, :stopped) fails :not_allowed
  expect kernel.receive(host, timer) fails :wrong_kind
  expect kernel.take_ticks(host, view) == 1
}
