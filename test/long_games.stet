// Plays games that are too long for a test, in which one mod mustn't be able to harm the others.
import revocable { Area, Handle, Kernel, ModId, Mods, Next, Quota, Refusal, Task, host }

fn check(condition: Bool, rule: Str) {
  if not condition { panic("broken: {rule}") }
}

// Leaves one closed handle for cleanup, or else returns false, if there's no room to.
fn play_round(edit kernel: Kernel, mod: ModId, plot: Handle) -> Bool {
  c = kernel.duplicate(mod, plot) catch :over_quota(:handles) { return false }
  w = kernel.wrap(mod, c, :read_only) catch :over_quota(:handles) {
    kernel.close(mod, c)
    return false
  }

  for handle in [c, w] { kernel.close(mod, handle) }
  true
}

fn fill_the_cleanup_budget() {
  var kernel = Kernel.new(1, 1)
  (ann, cy) = (kernel.load("ann"), kernel.load("cy"))
  region = kernel.create_region(Area { x: 0, y: 0, width: 1, height: 1 })
  (ann_plot, cy_plot) = (kernel.grant(region, ann), kernel.grant(region, cy))
  kernel.set_quota(ann, Quota { handles: 100 })
  kernel.set_quota(cy, Quota { handles: 1002 })
  for _ in 0..100_000 {
    check(play_round(edit kernel, ann, ann_plot), "a modest mod's room comes back")
    for _ in 0..1000 { _ = play_round(edit kernel, cy, cy_plot) }
    _ = kernel.clean_up(1000, _ => {})
  }

  while not kernel.is_idle() { _ = kernel.step() }
  check([ann, cy].all(mod => kernel.usage(mod).handles == 1), "every closed handle goes")
}

type Waiter { line: Handle, repeats: Size, turns: Size = 0 }

Waiter is Mods {
  fn take_turn(edit self, edit _task: any Task) -> Next fails Refusal {
    @turns += 1
    :wait_for(List.filled(@repeats, @line))
  }
}

// Returns the median time of a frame while the mod waits, since a busy machine can delay any one.
fn wait_for_one_channel(repeats: Size) -> Duration {
  var kernel = Kernel.new(1, 1)
  bo = kernel.load("bo")
  line = kernel.create_channel(host)
  var waiter = Waiter { line: kernel.grant(line, bo), repeats }
  kernel.set_quota(bo, Quota { handles: 1, objects: 0, mail: 0 })
  _ = kernel.run_frame(edit waiter)

  frames = List.filled_by(1000, _ => {
    start = Clock.monotonic()
    _ = kernel.run_frame(edit waiter)
    Clock.monotonic() - start
  })

  check(waiter.turns == 1, "a waiting mod gets no turn")
  kernel.send(host, line, "", [])
  _ = kernel.run_frame(edit waiter)
  check(waiter.turns == 2, "a message wakes a waiting mod")
  frames.sorted()[frames.size / 2]
}

fn main() {
  fill_the_cleanup_budget()

  (once, repeated) = (wait_for_one_channel(1), wait_for_one_channel(10_000_000))
  Console.print("a frame takes {once} if a mod waits for its channel, and {repeated} with repeats")
  check(repeated <= 2 * once + 10us, "repeats in a wait cost later frames no time")
}
