// What the kernel keeps of a mod's wait. tests/waiting.tests has the rules for when a mod wakes.
import random
import sim
import /tests/helpers { idle_frame }
import /tests/scene { Scene }

// A frame can only spend time on what's kept.
test "whatever a mod waits for, no repeat is kept, and it wakes when it should" (seed: u32) {
  var rng = random.new(seed), kernel = Kernel.new(1, 1), closed = List<Handle>()
  mod = kernel.load("mod")
  var lines = List.filled_by(rng.between(1, 40), _ => kernel.create_channel(mod))
  for _ in 0..20 {
    // The new handle takes the closed one's slot.
    closed.push(lines.swap_remove(rng.below(lines.size)))
    kernel.close(mod, closed[closed.size - 1])
    lines.push(kernel.create_channel(mod))

    choices = lines + closed.last_items(rng.below(2))
    awaited = List.filled_by(rng.between(1, 80), _ => choices[rng.below(choices.size)])
    answers = [(mod, Next.wait_for(awaited))]
    expect idle_frame(edit kernel, answers) == [mod]
    if kernel.schedule[0].next is :wait_for(kept) {
      expect kept.all(handle => kept.count(other => other == handle) == 1)
    }

    // Only a closed handle wakes it now, whichever of its other channels have messages.
    for line in lines {
      _ = kernel.receive(mod, line)
      if not awaited.has(line) { kernel.send(mod, line, "", []) }
    }

    is_woken = awaited.any(handle => closed.has(handle))
    expect idle_frame(edit kernel, answers).size == Int(is_woken)

    // Any one of them wakes it for the next round.
    chosen = awaited[rng.below(awaited.size)]
    if lines.has(chosen) { kernel.send(mod, chosen, "", []) }
  }
}

test "a wait that named a handle a million times keeps room for just one" {
  set_time_limit(120s)
  var scene = Scene.new(20)
  waits = scene.mods.map(mod => (mod, Next.wait_for(List.filled(1_000_000, scene.line(mod)))))
  expect idle_frame(edit scene.kernel, waits) == scene.mods

  // A List doesn't give its capacity, but one with no spare room has to allocate to get more.
  for edit scheduled in scene.kernel.schedule {
    :wait_for(kept) = edit scheduled.next else panic("each mod is waiting")
    expect kept.size == 1
    expect sim.bytes_allocated(() => kept.reserve(1)) > 0
  }

  for _ in 0..9 { expect idle_frame(edit scene.kernel) == [] }
  scene.send(host, "", [])
  expect idle_frame(edit scene.kernel) == scene.mods
}
