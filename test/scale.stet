// Cleans up after a mod that has left a million handles, in each of the shapes that are hardest on
// the kernel. It checks the results and the number of steps, and prints how long things took. It
// then sends a million handles in one message, to a mod that has room for half of them. Last, it
// closes each link of a chain of a million sends, from the top.
import random
import revocable { Area, Handle, Kernel, ModId, Quota, Usage, host }
import /tests/helpers { check }

const handle_count = 1_000_000
const steps_per_frame = 1000

type Shape = wide | deep | bushy | undelivered | many_objects | nested_channels | full_channel

// The culprit makes the handles, and passes some to its helper over the line.
unique type Scene { kernel: Kernel, culprit: ModId, helper: ModId, lines: Map<ModId, Handle> }

fn Scene.line(self, mod: ModId) -> Handle { @lines.get(mod) else panic("each mod has a line") }

fn Scene.pass(edit self, handle: Handle, giver: ModId, receiver: ModId) -> Handle {
  (out, back) = (@line(giver), @line(receiver))
  @kernel.send(giver, out, "", [handle])
  message = @kernel.receive(receiver, back) else panic("a message was just sent")
  message.handles[0] else panic("nothing has been revoked")
}

// Returns the newest of the handles, which is the culprit's.
fn Scene.grow(edit self, shape: Shape, root: Handle) -> Handle {
  var rng = random.new(1), made: List<Handle> = [root]
  (culprit, helper, line) = (@culprit, @helper, @line(@culprit))
  if shape == :full_channel { made.push(@kernel.create_channel(culprit)) }
  for _ in 0..if shape == :deep { handle_count / 2 } else { handle_count } {
    newest = made[made.size - 1]
    match shape {
      :wide => made.push(@kernel.duplicate(culprit, root))
      :deep => made.push(@pass(@pass(newest, culprit, helper), helper, culprit))
      :bushy => made.push(@kernel.duplicate(culprit, made[rng.below(made.size)]))
      :undelivered => @kernel.send(culprit, line, "", [root])
      :many_objects => made.push(@kernel.create_timer(culprit, :repeating(1)))
      :nested_channels => {
        outer = @kernel.create_channel(culprit)
        @kernel.send(culprit, outer, "", [newest])
        @kernel.close(culprit, newest)
        made.push(outer)
      }
      :full_channel => @kernel.send(culprit, newest, "", [root])
    }
  }

  made[made.size - 1]
}

fn run(shape: Shape) {
  var kernel = Kernel.new(16, 16)
  (culprit, helper) = (kernel.load("culprit"), kernel.load("helper"))
  line = kernel.create_channel(host)
  lines = Map.of([culprit, helper], mod => (mod, kernel.grant(line, mod)))
  region = kernel.create_region(Area { x: 0, y: 0, width: 16, height: 16 })
  (root, spared) = (kernel.grant(region, culprit), kernel.grant(region, helper))
  var scene = Scene { kernel, culprit, helper, lines }

  growing = Clock.monotonic()
  newest = scene.grow(shape, root)
  starting = Clock.monotonic()
  match shape {
    :wide | :deep | :bushy => _ = scene.kernel.revoke(culprit, root)
    :undelivered | :many_objects => _ = scene.kernel.unload(culprit)
    :nested_channels | :full_channel => scene.kernel.close(culprit, newest)
  }

  started = Clock.monotonic()
  var steps = 0, destroyed = 0, frames = List<Duration>()
  while not scene.kernel.is_idle() {
    frame_start = Clock.monotonic()
    steps += scene.kernel.clean_up(steps_per_frame, _ => { destroyed += 1 })
    if scene.kernel.is_loaded(culprit) {
      check(not scene.kernel.holds(culprit, newest), "a revoked handle doesn't work")
    }

    check(scene.kernel.holds(helper, spared), "another branch is untouched")
    frames.push(Clock.monotonic() - frame_start)
  }

  objects = match shape {
    :many_objects | :nested_channels => handle_count
    :full_channel => 1
    :wide | :deep | :bushy | :undelivered => 0
  }

  check(destroyed == objects, "each object is destroyed once")
  check(steps >= handle_count, "no step does the work of many")
  check(steps <= 3 * handle_count + 10, "the steps are in proportion to the handles")
  check(scene.kernel.table(helper).size == 2, "the helper keeps just its own handles")
  while scene.kernel.receive(helper, scene.line(helper)) is some(message) {
    check(message.handles == [none], "a handle in a message is revoked too")
  }

  // If it's still loaded, the culprit has its line, and whatever it didn't give up.
  left = Usage { handles: scene.kernel.table(culprit).size }
  check(scene.kernel.usage(culprit) == left, "all that has gone has stopped counting")

  frames.sort()
  Console.print(
    "{shape.name}: made in {starting - growing}, cut off in {started - starting}, {steps} steps; "
      + "{steps_per_frame} take {frames[frames.size / 2]}, and at worst {frames[frames.size - 1]}"
  )
}

fn overfill() {
  var kernel = Kernel.new(1, 1)
  (sender, receiver) = (kernel.load("sender"), kernel.load("receiver"))
  line = kernel.create_channel(host)
  (out, back) = (kernel.grant(line, sender), kernel.grant(line, receiver))
  kernel.set_quota(sender, Quota { handles: 1 + handle_count, mail: 64 + 64 * handle_count })
  kernel.set_quota(receiver, Quota { handles: 1 + handle_count / 2 })

  sending = Clock.monotonic()
  kernel.send(sender, out, "", List.filled(handle_count, out))
  receiving = Clock.monotonic()
  message = kernel.receive(receiver, back) else panic("a message was just sent")
  Console.print(
    "overfull: sent in {receiving - sending}, received in {Clock.monotonic() - receiving}"
  )

  check(message.dropped == handle_count / 2, "what doesn't fit is dropped")
  check(message.handles.find(none) == handle_count / 2, "handles are taken in order")
  check(kernel.usage(sender) == Usage { handles: 1 }, "the sender gets its room back")
}

// A close that visited the handle's descendants would make this take hours.
fn close_a_chain() {
  var kernel = Kernel.new(1, 1)
  (culprit, helper) = (kernel.load("culprit"), kernel.load("helper"))
  line = kernel.create_channel(host)
  lines = Map.of([culprit, helper], mod => (mod, kernel.grant(line, mod)))
  var scene = Scene { kernel, culprit, helper, lines }
  mods = [culprit, helper]
  var chain: List<Handle> = [scene.kernel.create_timer(culprit, :stopped)]
  for at in 0..handle_count {
    chain.push(scene.pass(chain[at], mods[at % 2], mods[1 - at % 2]))
  }

  closing = Clock.monotonic()
  for at in 0..handle_count { scene.kernel.close(mods[at % 2], chain[at]) }
  Console.print("chain: closed in {Clock.monotonic() - closing}")

  newest = chain[handle_count]
  check(scene.kernel.history(culprit, newest).size == 3, "only each mod's first handle stays")
  check(mods.map(mod => scene.kernel.usage(mod).handles) == [3, 2], "the rest stop counting")
  _ = scene.kernel.unload(helper)
  check(not scene.kernel.holds(culprit, newest), "a closed handle hides nothing")
}

fn main() {
  for shape in Shape.all { run(shape) }
  overfill()
  close_a_chain()
}
