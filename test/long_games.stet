// Plays games that are too long for a test, in which one mod mustn't be able to harm the others.
import revocable { Area, Kernel, Quota, host }
import /tests/helpers { check, finish_cleanup, idle_frame, leave_closed_handle }

fn fill_the_cleanup_budget() {
  var kernel = Kernel.new(1, 1)
  (ann, cy) = (kernel.load("ann"), kernel.load("cy"))
  region = kernel.create_region(Area { x: 0, y: 0, width: 1, height: 1 })
  (ann_plot, cy_plot) = (kernel.grant(region, ann), kernel.grant(region, cy))
  kernel.set_quota(ann, Quota { handles: 100 })
  kernel.set_quota(cy, Quota { handles: 1002 })
  for _ in 0..100_000 {
    check(leave_closed_handle(edit kernel, ann, ann_plot), "a modest mod's room comes back")
    for _ in 0..1000 { _ = leave_closed_handle(edit kernel, cy, cy_plot) }
    _ = kernel.clean_up(1000, _ => {})
  }

  _ = finish_cleanup(edit kernel)
  check([ann, cy].all(mod => kernel.usage(mod).handles == 1), "every closed handle goes")
}

// Returns the median time of a frame while the mod waits, since a busy machine can delay any one.
fn wait_for_one_channel(repeats: Size) -> Duration {
  var kernel = Kernel.new(1, 1)
  bo = kernel.load("bo")
  line = kernel.create_channel(host)
  bo_line = kernel.grant(line, bo)
  kernel.set_quota(bo, Quota { handles: 1, objects: 0, mail: 0 })
  first = idle_frame(edit kernel, [(bo, :wait_for(List.filled(repeats, bo_line)))])
  check(first == [bo], "a new mod gets a turn")

  frames = List.filled_by(1000, _ => {
    start = Clock.monotonic()
    check(idle_frame(edit kernel).is_empty(), "a waiting mod gets no turn")
    Clock.monotonic() - start
  })

  kernel.send(host, line, "", [])
  check(idle_frame(edit kernel) == [bo], "a message wakes a waiting mod")
  frames.sorted()[frames.size / 2]
}

fn main() {
  fill_the_cleanup_budget()

  (once, repeated) = (wait_for_one_channel(1), wait_for_one_channel(10_000_000))
  Console.print("a frame takes {once} if a mod waits for its channel, and {repeated} with repeats")
  check(repeated <= 2 * once + 10us, "repeats in a wait cost later frames no time")
}
