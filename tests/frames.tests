import revocable { Fault, Handle, Kernel, ModId, Mods, Next, Refusal, Task, host }
import ./helpers { Pair, farm, load_pair, small_kernel }

type Listeners { pair: Pair, awaited: List<Handle>, ran: List<ModId> = [] }

Listeners is Mods {
  fn take_turn(edit self, edit task: any Task) -> Next fails Refusal {
    @ran.push(task.id())
    if task.id() == @pair.ann { return :finished }
    _ = task.receive(@pair.bo_line)
    :wait_for(@awaited)
  }
}

// Runs a frame in which Ann finishes, and Bo reads one message and waits. Returns who had a turn.
fn listen(edit kernel: Kernel, pair: Pair, awaited: [Handle]) -> List<ModId> {
  var mods = Listeners { pair, awaited }
  expect kernel.run_frame(edit mods) == []
  mods.ran
}

test "a waiting mod gets a turn for each message, and a finished one gets none" {
  var kernel = small_kernel()
  pair = load_pair(edit kernel)
  expect listen(edit kernel, pair, [pair.bo_line]) == [pair.ann, pair.bo]
  expect listen(edit kernel, pair, [pair.bo_line]) == []

  for _ in 0..2 { kernel.send(pair.ann, pair.ann_line, "", []) }
  for _ in 0..2 {
    expect listen(edit kernel, pair, [pair.bo_line]) == [pair.bo]
  }

  expect listen(edit kernel, pair, [pair.bo_line]) == []
}

test "a mod is woken when a handle that it's waiting for is revoked" {
  var kernel = small_kernel()
  pair = load_pair(edit kernel)
  line = kernel.create_channel(host)
  awaited = [pair.bo_line, kernel.grant(line, pair.bo)]
  _ = listen(edit kernel, pair, awaited)
  expect listen(edit kernel, pair, awaited) == []

  _ = kernel.revoke(host, line)
  expect listen(edit kernel, pair, awaited) == [pair.bo]
}

test "waiting can't show whether a channel has messages without the right to read" {
  var kernel = small_kernel()
  pair = load_pair(edit kernel)
  write_end = kernel.wrap(pair.bo, pair.bo_line, :write_only)
  _ = listen(edit kernel, pair, [write_end])
  expect listen(edit kernel, pair, [write_end]) == [pair.bo]
}

// Mods that all write to one cell.
type Writers { field: Handle, value: u32 }

Writers is Mods {
  fn take_turn(edit self, edit task: any Task) -> Next fails Refusal {
    task.write_cell(@field, 2, 1, @value)
    :next_frame
  }
}

test "a refusal ends only that mod's turn, and an unloaded mod gets no more" {
  var kernel = small_kernel()
  Pair { ann, bo, .. } = load_pair(edit kernel)
  field = kernel.grant(kernel.create_region(farm), bo)
  for frame in 1..=3 {
    if frame == 3 { _ = kernel.unload(ann) }
    var mods = Writers { field, value: u32(frame) }
    faults = kernel.run_frame(edit mods)
    expect faults == if frame < 3 { [Fault { mod: ann, refusal: :not_held }] } else { [] }
    expect kernel.read_cell(bo, field, 2, 1) == frame
  }
}
