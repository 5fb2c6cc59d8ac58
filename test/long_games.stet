// Plays games that are too long for a test, in which one mod mustn't be able to harm the others.
import revocable { Quota, host }
import /tests/helpers { check, farm, finish_cleanup, idle_frame, leave_closed_handle, small_kernel }
import /tests/scene { Scene }

fn fill_the_cleanup_budget() {
  var kernel = small_kernel()
  (ann, cy) = (kernel.load("ann"), kernel.load("cy"))
  region = kernel.create_region(farm)
  (ann_plot, cy_plot) = (kernel.grant(region, ann), kernel.grant(region, cy))
  kernel.set_quota(ann, Quota { handles: 100 })
  kernel.set_quota(cy, Quota { handles: 1002 })
  for _ in 0..100_000 {
    check(leave_closed_handle(edit kernel, ann, ann_plot), "a modest mod's room comes back")
    for _ in 0..1000 { _ = leave_closed_handle(edit kernel, cy, cy_plot) }
    _ = kernel.clean_up(1000, _ => {})
  }

  _ = finish_cleanup(edit kernel)
  check([ann, cy].all(mod => kernel.usage(mod).handles == 1), "every closed handle goes")
}

// Returns the median time of a frame while the mod waits, since a busy machine can delay any one.
fn wait_for_one_channel(repeats: Size) -> Duration {
  var scene = Scene.new(0)
  waiter = scene.load()
  scene.kernel.set_quota(waiter, Quota { handles: 1, objects: 0, mail: 0 })
  first =
    idle_frame(edit scene.kernel, [(waiter, :wait_for(List.filled(repeats, scene.line(waiter))))])
  check(first == [waiter], "a new mod gets a turn")

  frames = List.filled_by(1000, _ => {
    start = Clock.monotonic()
    check(idle_frame(edit scene.kernel).is_empty(), "a waiting mod gets no turn")
    Clock.monotonic() - start
  })

  scene.send(host, "", [])
  check(idle_frame(edit scene.kernel) == [waiter], "a message wakes a waiting mod")
  frames.sorted()[frames.size / 2]
}

fn main() {
  fill_the_cleanup_budget()

  (once, repeated) = (wait_for_one_channel(1), wait_for_one_channel(10_000_000))
  Console.print("a frame takes {once} if a mod waits for its channel, and {repeated} with repeats")
  check(repeated <= 2 * once + 10us, "repeats in a wait cost later frames no time")
}
