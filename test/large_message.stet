// Unloads a mod that has left a very large message, and checks that no step takes long over it.
import revocable { Kernel }

const body_size = 256 << 20

// A step takes about a microsecond. Giving this much memory back to the system takes 1 to 10 ms.
const step_limit = 100us

fn slowest_step(body: [u8]) -> Duration {
  var kernel = Kernel.new(1, 1), slowest = 0s
  camera = kernel.load("camera")
  line = kernel.create_channel(camera)
  kernel.send(camera, line, body, [])
  _ = kernel.unload(camera)
  while not kernel.is_idle() {
    start = Clock.monotonic()
    _ = kernel.step()
    slowest = max(slowest, Clock.monotonic() - start)
  }

  slowest
}

fn main() {
  body = List.filled(body_size, u8(7))

  // A busy machine can delay any one step, so this goes by the best of several tries.
  var best = slowest_step(body)
  for _ in 0..4 { best = min(best, slowest_step(body)) }

  Console.print("the slowest step took {best}")
  if best > step_limit {
    panic("broken: a step's time doesn't depend on a message's size")
  }
}
