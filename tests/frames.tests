import revocable { Fault, Handle, ModId, Mods, Next, Refusal, Task, host }
import ./scene { Scene, ann, bo }

type Listeners { bo_line: Handle, awaited: List<Handle>, ran: List<ModId> = [] }

Listeners is Mods {
  fn take_turn(edit self, edit task: any Task) -> Next fails Refusal {
    @ran.push(task.id())
    if task.id() == ann { return :finished }
    _ = task.receive(@bo_line)
    :wait_for(@awaited)
  }
}

// Runs a frame in which Ann finishes, and Bo reads one message and waits. Returns who had a turn.
fn listen(edit scene: Scene, awaited: [Handle]) -> List<ModId> {
  var mods = Listeners { bo_line: scene.line(bo), awaited }
  expect scene.kernel.run_frame(edit mods) == []
  mods.ran
}

test "a waiting mod gets a turn for each message, and a finished one gets none" {
  var scene = Scene.new(2)
  expect listen(edit scene, [scene.line(bo)]) == [ann, bo]
  expect listen(edit scene, [scene.line(bo)]) == []

  for _ in 0..2 { scene.send(ann, "", []) }
  for _ in 0..2 { expect listen(edit scene, [scene.line(bo)]) == [bo] }

  expect listen(edit scene, [scene.line(bo)]) == []
}

test "a mod is woken when a handle that it's waiting for is revoked" {
  var scene = Scene.new(2)
  line = scene.kernel.create_channel(host)
  awaited = [scene.line(bo), scene.kernel.grant(line, bo)]
  _ = listen(edit scene, awaited)
  expect listen(edit scene, awaited) == []

  _ = scene.kernel.revoke(host, line)
  expect listen(edit scene, awaited) == [bo]
}

test "waiting can't show whether a channel has messages without the right to read" {
  var scene = Scene.new(2)
  write_end = scene.kernel.wrap(bo, scene.line(bo), :write_only)
  _ = listen(edit scene, [write_end])
  expect listen(edit scene, [write_end]) == [bo]
}

// Mods that all write to one cell.
type Writers { field: Handle, value: u32 }

Writers is Mods {
  fn take_turn(edit self, edit task: any Task) -> Next fails Refusal {
    task.write_cell(@field, 2, 1, @value)
    :next_frame
  }
}

test "a refusal ends only that mod's turn, and an unloaded mod gets no more" {
  var scene = Scene.new(2)
  field = scene.grant_farm(bo)
  for frame in 1..=3 {
    if frame == 3 { _ = scene.kernel.unload(ann) }
    var mods = Writers { field, value: u32(frame) }
    faults = scene.kernel.run_frame(edit mods)
    expect faults == if frame < 3 { [Fault { mod: ann, refusal: :not_held }] } else { [] }
    expect scene.kernel.read_cell(bo, field, 2, 1) == frame
  }
}
