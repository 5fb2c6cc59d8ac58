// Cleans up after a mod that has left a million handles, in each of the shapes that are hardest on
// the kernel. It checks the results and the number of steps, and prints how long things took. It
// then sends a million handles in one message, to a mod that has room for half of them. Last, it
// closes each link of a chain of a million sends, from the top.
import random
import revocable { Handle, Quota, Usage }
import /tests/helpers { check, farm }
import /tests/scene { Scene, ann, bo }

const handle_count = 1_000_000
const steps_per_frame = 1000

type Shape = wide | deep | bushy | undelivered | many_objects | nested_channels | full_channel

// Ann makes the handles, and passes some to her helper Bo. Returns the newest, which is hers.
fn grow(edit scene: Scene, shape: Shape, root: Handle) -> Handle {
  var rng = random.new(1), made: List<Handle> = [root]
  if shape == :full_channel { made.push(scene.kernel.create_channel(ann)) }
  for _ in 0..if shape == :deep { handle_count / 2 } else { handle_count } {
    newest = made[made.size - 1]
    match shape {
      :wide => made.push(scene.kernel.duplicate(ann, root))
      :deep => made.push(scene.pass(scene.pass(newest, ann, bo), bo, ann))
      :bushy => made.push(scene.kernel.duplicate(ann, made[rng.below(made.size)]))
      :undelivered => scene.send(ann, "", [root])
      :many_objects => made.push(scene.kernel.create_timer(ann, :repeating(1)))
      :nested_channels => {
        outer = scene.kernel.create_channel(ann)
        scene.kernel.send(ann, outer, "", [newest])
        scene.kernel.close(ann, newest)
        made.push(outer)
      }
      :full_channel => scene.kernel.send(ann, newest, "", [root])
    }
  }

  made[made.size - 1]
}

fn run(shape: Shape) {
  var scene = Scene.new(2)
  region = scene.kernel.create_region(farm)
  (root, spared) = (scene.kernel.grant(region, ann), scene.kernel.grant(region, bo))

  growing = Clock.monotonic()
  newest = grow(edit scene, shape, root)
  starting = Clock.monotonic()
  match shape {
    :wide | :deep | :bushy => _ = scene.kernel.revoke(ann, root)
    :undelivered | :many_objects => _ = scene.kernel.unload(ann)
    :nested_channels | :full_channel => scene.kernel.close(ann, newest)
  }

  started = Clock.monotonic()
  var steps = 0, destroyed = 0, frames = List<Duration>()
  while not scene.kernel.is_idle() {
    frame_start = Clock.monotonic()
    steps += scene.kernel.clean_up(steps_per_frame, _ => { destroyed += 1 })
    if scene.kernel.is_loaded(ann) {
      check(not scene.kernel.holds(ann, newest), "a revoked handle doesn't work")
    }

    check(scene.kernel.holds(bo, spared), "another branch is untouched")
    frames.push(Clock.monotonic() - frame_start)
  }

  objects = match shape {
    :many_objects | :nested_channels => handle_count
    :full_channel => 1
    :wide | :deep | :bushy | :undelivered => 0
  }

  check(destroyed == objects, "each object is destroyed once")
  check(steps >= handle_count, "no step does the work of many")
  check(steps <= 3 * handle_count + 10, "the steps are in proportion to the handles")
  check(scene.kernel.table(bo).size == 2, "the helper keeps just its own handles")
  while scene.receive(bo) is some(message) {
    check(message.handles == [none], "a handle in a message is revoked too")
  }

  // If she's still loaded, Ann has her line, and whatever she didn't give up.
  left = Usage { handles: scene.kernel.table(ann).size }
  check(scene.kernel.usage(ann) == left, "all that has gone has stopped counting")

  frames.sort()
  Console.print(
    "{shape.name}: made in {starting - growing}, cut off in {started - starting}, {steps} steps; "
      + "{steps_per_frame} take {frames[frames.size / 2]}, and at worst {frames[frames.size - 1]}"
  )
}

fn overfill() {
  var scene = Scene.new(2)
  scene.kernel.set_quota(ann, Quota { handles: 1 + handle_count, mail: 64 + 64 * handle_count })
  scene.kernel.set_quota(bo, Quota { handles: 1 + handle_count / 2 })

  sending = Clock.monotonic()
  scene.send(ann, "", List.filled(handle_count, scene.line(ann)))
  receiving = Clock.monotonic()
  message = scene.receive(bo) else panic("a message was just sent")
  Console.print(
    "overfull: sent in {receiving - sending}, received in {Clock.monotonic() - receiving}"
  )

  check(message.dropped == handle_count / 2, "what doesn't fit is dropped")
  check(message.handles.find(none) == handle_count / 2, "handles are taken in order")
  check(scene.kernel.usage(ann) == Usage { handles: 1 }, "the sender gets its room back")
}

// A close that visited the handle's descendants would make this take hours.
fn close_a_chain() {
  var scene = Scene.new(2)
  mods = [ann, bo]
  var chain: List<Handle> = [scene.kernel.create_timer(ann, :stopped)]
  for at in 0..handle_count {
    chain.push(scene.pass(chain[at], mods[at % 2], mods[1 - at % 2]))
  }

  closing = Clock.monotonic()
  for at in 0..handle_count { scene.kernel.close(mods[at % 2], chain[at]) }
  Console.print("chain: closed in {Clock.monotonic() - closing}")

  newest = chain[handle_count]
  check(scene.kernel.history(ann, newest).size == 3, "only each mod's first handle stays")
  check(mods.map(mod => scene.kernel.usage(mod).handles) == [3, 2], "the rest stop counting")
  _ = scene.kernel.unload(bo)
  check(not scene.kernel.holds(ann, newest), "a closed handle hides nothing")
}

fn main() {
  for shape in Shape.all { run(shape) }
  overfill()
  close_a_chain()
}
