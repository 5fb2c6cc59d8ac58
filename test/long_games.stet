// Plays games that are too long for a test, in which one mod mustn't be able to harm the others.
import revocable { Area, Handle, Kernel, ModId, Quota }

fn check(condition: Bool, rule: Str) {
  if not condition { panic("broken: {rule}") }
}

// Leaves one closed handle for cleanup, or else returns false, if there's no room to.
fn play_round(edit kernel: Kernel, mod: ModId, plot: Handle) -> Bool {
  c = kernel.duplicate(mod, plot) catch :over_quota(:handles) { return false }
  w = kernel.wrap(mod, c, :read_only) catch :over_quota(:handles) {
    kernel.close(mod, c)
    return false
  }

  for handle in [c, w] { kernel.close(mod, handle) }
  true
}

fn fill_the_cleanup_budget() {
  var kernel = Kernel.new(1, 1)
  (ann, cy) = (kernel.load("ann"), kernel.load("cy"))
  region = kernel.create_region(Area { x: 0, y: 0, width: 1, height: 1 })
  (ann_plot, cy_plot) = (kernel.grant(region, ann), kernel.grant(region, cy))
  kernel.set_quota(ann, Quota { handles: 100 })
  kernel.set_quota(cy, Quota { handles: 1002 })
  for _ in 0..100_000 {
    check(play_round(edit kernel, ann, ann_plot), "a modest mod's room comes back")
    for _ in 0..1000 { _ = play_round(edit kernel, cy, cy_plot) }
    _ = kernel.clean_up(1000, _ => {})
  }

  while not kernel.is_idle() { _ = kernel.step() }
  check([ann, cy].all(mod => kernel.usage(mod).handles == 1), "every closed handle goes")
}

fn main() { fill_the_cleanup_budget() }
