// What a frame does with a refusal. waiting.tests has the rules for when a mod wakes.
import revocable { Fault, Handle, Mods, Next, Refusal, Task }
import ./scene { Scene, ann, bo }

// Mods that all write to one cell.
type Writers { field: Handle, value: u32 }

Writers is Mods {
  fn take_turn(edit self, edit task: any Task) -> Next fails Refusal {
    task.write_cell(@field, 2, 1, @value)
    :next_frame
  }
}

test "a refusal ends only that mod's turn, and an unloaded mod gets no more" {
  var scene = Scene.new(2)
  field = scene.grant_farm(bo)
  for frame in 1..=3 {
    if frame == 3 { _ = scene.kernel.unload(ann) }
    var mods = Writers { field, value: u32(frame) }
    faults = scene.kernel.run_frame(edit mods)
    expect faults == if frame < 3 { [Fault { mod: ann, refusal: :not_held }] } else { [] }
    expect scene.kernel.read_cell(bo, field, 2, 1) == frame
  }
}
