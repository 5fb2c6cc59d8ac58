// How the kernel's tests measure its memory, which no public call shows.
import /tests/scene { Scene, ann }

// All the memory that the kernel keeps for handles, revocations, objects and messages. It's counted
// in slots, whether they're in use or vacant. Each module's fields are private, so its own .tests
// file has a `measure`, which fills in its share.
pub data Memory {
  nodes: Size = 0,
  spans: Size = 0,
  revocations: Size = 0,
  objects: Size = 0,
  mail_pieces: Size = 0,
  body_blocks: Size = 0,
}

pub fn memory_of(kernel: Kernel) -> Memory {
  var memory = Memory {}
  tree.measure(kernel.core.tree, edit memory)
  objects.measure(kernel.core.objects, edit memory)
  channels.measure(kernel.core.mail, edit memory)
  memory
}

// A share that was left at 0 would pass every test of a bound.
test "each kind of memory is measured" {
  var scene = Scene.new(1)
  scene.send(ann, "hello", [scene.line(ann)])
  _ = scene.kernel.unload(ann)
  expect memory_of(scene.kernel)
    == Memory { nodes: 3, spans: 3, revocations: 1, objects: 1, mail_pieces: 2, body_blocks: 1 }
}
