// How long each closed handle waits for cleanup, which no public call shows.
import random
import /tests/scene { Scene }
import ./tree { count_on_record, owed_removals }

// Makes some calls, and then closes most of the mod's handles. The same seed makes much the same
// calls, so a mod can keep up whatever habit does the most harm.
fn Scene.pile_up_closed_handles(edit self, seed: u32, mod: ModId) {
  var rng = random.new(seed)
  for _ in 0..rng.between(2, 10) {
    own = @kernel.table(mod)
    handle = own[min(rng.below(4) / 3, own.size - 1)]
    match rng.below(10) {
      0..=3 => _ = @kernel.duplicate(mod, handle) catch :over_quota(_) {}
      4..=5 => @send(mod, "", [handle]) catch :over_quota(_) {}
      6..=8 => _ = @receive(mod)
      else => if handle != @line(mod) { _ = @kernel.revoke(mod, handle) }
    }
  }

  kept = rng.below(2)
  for handle in reverse @kernel.table(mod)[kept..] {
    if handle != @line(mod) { @kernel.close(mod, handle) }
  }
}

test "a closed handle waits at most three steps for each on record, whatever mods do" (seed: u32) {
  var rng = random.new(seed), scene = Scene.new(3)
  mods = scene.mods
  habits = mods.map(_ => u32(rng.below(1 << 32)))
  for mod in mods {
    scene.kernel.set_quota(mod, Quota { handles: rng.between(3, 12) })
  }

  var steps = 0, deadlines = List<(Key<Node<Access>>, Int)>()
  budget = rng.between(1, 4)
  while steps < 150 {
    for at, mod in mods { scene.pile_up_closed_handles(habits[at], mod) }
    for _ in 0..budget {
      fresh = steps + 3 * count_on_record(scene.kernel.core.tree)
      deadlines = owed_removals(scene.kernel.core.tree)
        .map(key => deadlines.first_where(((known, _)) => known == key) else (key, fresh))
      for (_, deadline) in deadlines { expect steps < deadline }
      _ = scene.kernel.step()
      steps += 1
    }
  }
}
