// Since closed handles are forgotten, passing a plot around doesn't make the kernel's memory grow.
import random { Rng }
import /tests/helpers { finish_cleanup }
import /tests/scene { Scene, ann }
import ./core { Handle, Memory, memory_of }
import ./quotas { Usage }
import ./tree { ModId }

fn Scene.peaks(self) -> List<Usage> { @mods.map(mod => @kernel.peak_usage(mod)) }

// Has the mods pass a plot around a ring, with no cleanup. Each closes its handle after sending it,
// and either before or after the next one receives.
fn expect_ring_stays_small(mod_count: Size, closes_early: Bool, rounds: Size) {
  var scene = Scene.new(mod_count), early: (Memory, List<Usage>)? = none
  mods = scene.mods
  var plot = scene.grant_farm(ann)
  for round in 1..=rounds {
    for at, giver in mods {
      next = (at + 1) % mod_count
      scene.send(giver, "", [plot])
      if closes_early { scene.kernel.close(giver, plot) }
      received = scene.receive_handle(mods[next])
      if not closes_early { scene.kernel.close(giver, plot) }
      plot = received
    }

    if round == 10 { early = (memory_of(scene.kernel), scene.peaks()) }
  }

  expect (memory_of(scene.kernel), scene.peaks()) == early

  // The plot has still come through each of them.
  _ = scene.kernel.unload(mods[mod_count - 1])
  expect not scene.kernel.holds(ann, plot)
}

test "two mods that take turns with a plot take no more after a million rounds than after ten" {
  set_time_limit(120s)
  expect_ring_stays_small(2, true, 1_000_000)
}

// The larger rings fill more than one block of spans.
test "a ring of any size takes no more after many rounds than after ten" {
  expect_ring_stays_small(each(2..=20), each(true, false), 500)
}

// Copies, wraps and lends the plot, sends on the newest handle, and takes back what it lent.
// Returns the handles that the mod has yet to close.
fn Scene.send_through_copies(edit self, edit rng: Rng, mod: ModId, plot: Handle) -> List<Handle> {
  var own: List<Handle> = [plot], lent = List<Handle>()
  for _ in 0..rng.below(5) {
    newest = own[own.size - 1]
    match rng.below(3) {
      0 => own.push(@kernel.duplicate(mod, newest))
      1 => own.push(@kernel.wrap(mod, newest, :read_write))
      else => lent.push(@kernel.duplicate(mod, newest))
    }
  }

  @send(mod, "", own.last_items(1) + lent)
  for handle in lent { _ = @kernel.revoke(mod, handle) }
  own
}

data Closing { turn: Int, mod: ModId, handle: Handle }

// Each mod has its own way to pass the plot on, and closes each handle up to two laps later.
test "however mods take turns with a plot, many laps take no more than ten" (seed: u32) {
  var rng = random.new(seed), scene = Scene.new(rng.between(1, 4)), closings = List<Closing>()
  mods = scene.mods
  habits = mods.map(_ => u32(rng.below(1 << 32)))
  var plot = scene.grant_farm(ann)
  var early: (Size, List<Usage>)? = none
  for turn in 0..100 * mods.size {
    (at, next) = (turn % mods.size, (turn + 1) % mods.size)
    var habit = random.new(habits[at])
    for handle in scene.send_through_copies(edit habit, mods[at], plot) {
      closing = Closing { turn: turn + habit.below(2 * mods.size + 1), mod: mods[at], handle }
      closings.insert(habit.below(2) * closings.size, closing)
    }

    plot = scene.receive_handle(mods[next])
    for closing in closings {
      if closing.turn == turn { scene.kernel.close(closing.mod, closing.handle) }
    }

    closings.retain(closing => closing.turn > turn)
    _ = finish_cleanup(edit scene.kernel)
    if turn == 10 * mods.size { early = (memory_of(scene.kernel).nodes, scene.peaks()) }
  }

  // How many blocks the spans fill depends on where they happen to have been split.
  Memory { nodes, spans, .. } = memory_of(scene.kernel)
  expect (nodes, scene.peaks()) == early and spans <= 2 * nodes

  _ = scene.kernel.unload(mods[rng.below(mods.size)])
  expect scene.kernel.history(ann, plot) fails :not_held
}
