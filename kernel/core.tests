// Tests what no public call shows: that messages' memory is reused, that quotas bound memory, how
// long each closed handle waits for cleanup, and what's kept for a waiting mod.
import random { Rng }
import /tests/helpers { idle_frame }
import /tests/scene { Scene, ann, bo }
import ./tree { count_on_record, owed_removals }

// All the memory that the kernel keeps for handles, revocations, objects and messages. It's counted
// in slots, whether they're in use or vacant. Each module's fields are private, so its own .tests
// file has a `measure`, which fills in its share.
pub data Memory {
  nodes: Size = 0,
  spans: Size = 0,
  revocations: Size = 0,
  objects: Size = 0,
  mail_pieces: Size = 0,
  body_blocks: Size = 0,
}

pub fn memory_of(kernel: Kernel) -> Memory {
  var memory = Memory {}
  tree.measure(kernel.core.tree, edit memory)
  objects.measure(kernel.core.objects, edit memory)
  channels.measure(kernel.core.mail, edit memory)
  memory
}

// A share that was left at 0 would pass every test of a bound.
test "each kind of memory is measured" {
  var scene = Scene.new(1)
  scene.send(ann, "hello", [scene.line(ann)])
  _ = scene.kernel.unload(ann)
  expect memory_of(scene.kernel)
    == Memory { nodes: 3, spans: 3, revocations: 1, objects: 1, mail_pieces: 2, body_blocks: 1 }
}

test "a received message's memory is reused" {
  var kernel = Kernel.new(1, 1), first: Memory? = none
  line = kernel.create_channel(host)
  body = List.filled(4096, u8(7))
  for round in 0..100_000 {
    kernel.send(host, line, body, [])
    expect kernel.receive(host, line)?.body == body
    if round == 0 { first = memory_of(kernel) }
    expect memory_of(kernel) == first
  }
}

test "a discarded message's memory is reused" {
  var kernel = Kernel.new(1, 1), first: Memory? = none, destroyed = 0
  body = List.filled(4096, u8(7))
  for round in 0..100_000 {
    line = kernel.create_channel(host)
    kernel.send(host, line, body, [])
    kernel.close(host, line)
    destroyed += helpers.finish_cleanup(edit kernel).count(notice => notice.kind == :channel)
    if round == 0 { first = memory_of(kernel) }
    expect memory_of(kernel) == first
  }

  expect destroyed == 100_000
}

type Action = send(u8, u8) | receive | close | revoke | step
data Traffic { line: Bool, action: Action }

// Loads a mod that acts on its two channels, and then unloads it, which leaves no messages.
fn Kernel.carry(edit self, traffic: [Traffic]) {
  mod = @load("mod")
  var lines = [@create_channel(mod), @create_channel(mod)]
  for Traffic { line, action } in traffic {
    (used, other) = (lines[Int(line)], lines[Int(not line)])
    match action {
      :send(size, handles) =>
        @send(mod, used, List.filled(size, u8(7)), List.filled(handles % 3, other))
      :receive => _ = @receive(mod, used)
      :close => @close(mod, used)
      :revoke => _ = @revoke(mod, used)
      :step => _ = @step()
    }

    if action is :close | :revoke { lines[Int(line)] = @create_channel(mod) }
  }

  _ = @unload(mod)
  _ = helpers.finish_cleanup(edit self)
}

test "however messages end, the same traffic again takes no more memory" (traffic: List<Traffic>) {
  var kernel = Kernel.new(1, 1)
  kernel.carry(traffic)
  first = memory_of(kernel)

  // One round's leak could hide in the room that its busiest moment left.
  for _ in 0..10 { kernel.carry(traffic) }
  expect memory_of(kernel) == first
}

test "a mod that goes on past its refusals takes no more memory, and none of another's room" {
  set_time_limit(120s)
  var scene = Scene.new(2), early: Memory? = none
  for mod in [ann, bo] {
    scene.kernel.set_quota(mod, Quota { handles: 1000, objects: 100, mail: 65_536 })
  }

  line = scene.line(ann)
  for round in 1..=1_000_000 {
    _ = scene.kernel.revoke(ann, scene.kernel.duplicate(ann, line)) catch :over_quota(_) {}
    scene.kernel.close(ann, scene.kernel.create_timer(ann, :stopped)) catch :over_quota(_) {}
    scene.send(ann, "", []) catch :over_quota(_) {}
    if round == 2000 { early = memory_of(scene.kernel) }
  }

  expect scene.kernel.usage(ann) == Usage { handles: 1000, objects: 100, mail: 65_536 }
  expect memory_of(scene.kernel) == early
  _ = scene.kernel.create_timer(bo, :stopped)
}

// Makes a random call, which mostly takes more room. The mod never gives up its shared line.
fn Scene.fill_quota(edit self, edit rng: Rng, mod: ModId) {
  own = @kernel.table(mod)
  handle = own[rng.below(own.size)]
  match rng.below(12) {
    0..=1 => _ = @kernel.duplicate(mod, handle)
    2 => _ = @kernel.create_timer(mod, :stopped)
    3 => _ = @kernel.create_channel(mod)
    4..=5 => @send(mod, List.filled(rng.below(200), u8(7)), List.filled(rng.below(3), handle))
    6 => @kernel.send(mod, handle, "", [handle])
    7..=8 => _ = @receive(mod)
    9 => _ = @kernel.receive(mod, handle)
    10 => if handle != @line(mod) { @kernel.close(mod, handle) }
    else => if handle != @line(mod) { _ = @kernel.revoke(mod, handle) }
  }
}

test "quotas bound the kernel's memory, however slow the cleanup is" (seed: u32) {
  var rng = random.new(seed), scene = Scene.new(3)
  (handles, objects, mail) = (rng.between(1, 12), rng.below(5), rng.below(1000))
  mods = scene.mods
  for mod in mods {
    scene.kernel.set_quota(mod, Quota { handles, objects, mail })
  }

  step_odds = rng.below(4)
  for _ in 0..2000 {
    actor = rng.below(3)
    scene.fill_quota(edit rng, mods[actor]) catch :over_quota(_) | :wrong_kind {}
    if rng.below(10) < step_odds { _ = scene.kernel.step() }

    // The host has one handle and one object. A revocation lasts a step longer than its handle.
    memory = memory_of(scene.kernel)
    expect memory.nodes <= 3 * handles + 1 and memory.objects <= 3 * objects + 1
    expect memory.revocations <= 3 * handles + 1 and memory.spans <= 2 * memory.nodes
    expect memory.mail_pieces <= 3 * mail / 64 and memory.body_blocks <= 3 * mail / 60
  }
}

fn Scene.peaks(self) -> List<Usage> { @mods.map(mod => @kernel.peak_usage(mod)) }

// Has the mods pass a plot around a ring, with no cleanup. Each closes its handle after sending it,
// and either before or after the next one receives.
fn expect_ring_stays_small(mod_count: Size, closes_early: Bool, rounds: Size) {
  var scene = Scene.new(mod_count), early: (Memory, List<Usage>)? = none
  mods = scene.mods
  var plot = scene.grant_farm(ann)
  for round in 1..=rounds {
    for at, giver in mods {
      next = (at + 1) % mod_count
      scene.send(giver, "", [plot])
      if closes_early { scene.kernel.close(giver, plot) }
      received = scene.receive_handle(mods[next])
      if not closes_early { scene.kernel.close(giver, plot) }
      plot = received
    }

    if round == 10 { early = (memory_of(scene.kernel), scene.peaks()) }
  }

  expect (memory_of(scene.kernel), scene.peaks()) == early

  // The plot has still come through each of them.
  _ = scene.kernel.unload(mods[mod_count - 1])
  expect not scene.kernel.holds(ann, plot)
}

test "two mods that take turns with a plot take no more after a million rounds than after ten" {
  set_time_limit(120s)
  expect_ring_stays_small(2, true, 1_000_000)
}

// The larger rings fill more than one block of spans.
test "a ring of any size takes no more after many rounds than after ten" {
  expect_ring_stays_small(each(2..=20), each(true, false), 500)
}

// Copies, wraps and lends the plot, sends on the newest handle, and takes back what it lent.
// Returns the handles that the mod has yet to close.
fn Scene.send_through_copies(edit self, edit rng: Rng, mod: ModId, plot: Handle) -> List<Handle> {
  var own: List<Handle> = [plot], lent = List<Handle>()
  for _ in 0..rng.below(5) {
    newest = own[own.size - 1]
    match rng.below(3) {
      0 => own.push(@kernel.duplicate(mod, newest))
      1 => own.push(@kernel.wrap(mod, newest, :read_write))
      else => lent.push(@kernel.duplicate(mod, newest))
    }
  }

  @send(mod, "", own.last_items(1) + lent)
  for handle in lent { _ = @kernel.revoke(mod, handle) }
  own
}

data Closing { turn: Int, mod: ModId, handle: Handle }

// Each mod has its own way to pass the plot on, and closes each handle up to two laps later.
test "however mods take turns with a plot, many laps take no more than ten" (seed: u32) {
  var rng = random.new(seed), scene = Scene.new(rng.between(1, 4)), closings = List<Closing>()
  mods = scene.mods
  habits = mods.map(_ => u32(rng.below(1 << 32)))
  var plot = scene.grant_farm(ann)
  var early: (Size, List<Usage>)? = none
  for turn in 0..100 * mods.size {
    (at, next) = (turn % mods.size, (turn + 1) % mods.size)
    var habit = random.new(habits[at])
    for handle in scene.send_through_copies(edit habit, mods[at], plot) {
      closing = Closing { turn: turn + habit.below(2 * mods.size + 1), mod: mods[at], handle }
      closings.insert(habit.below(2) * closings.size, closing)
    }

    plot = scene.receive_handle(mods[next])
    for closing in closings {
      if closing.turn == turn { scene.kernel.close(closing.mod, closing.handle) }
    }

    closings.retain(closing => closing.turn > turn)
    _ = helpers.finish_cleanup(edit scene.kernel)
    if turn == 10 * mods.size { early = (memory_of(scene.kernel).nodes, scene.peaks()) }
  }

  // How many blocks the spans fill depends on where they happen to have been split.
  Memory { nodes, spans, .. } = memory_of(scene.kernel)
  expect (nodes, scene.peaks()) == early and spans <= 2 * nodes

  _ = scene.kernel.unload(mods[rng.below(mods.size)])
  expect scene.kernel.history(ann, plot) fails :not_held
}

// Makes some calls, and then closes most of the mod's handles. The same seed makes much the same
// calls, so a mod can keep up whatever habit does the most harm.
fn Scene.pile_up_closed_handles(edit self, seed: u32, mod: ModId) {
  var rng = random.new(seed)
  for _ in 0..rng.between(2, 10) {
    own = @kernel.table(mod)
    handle = own[min(rng.below(4) / 3, own.size - 1)]
    match rng.below(10) {
      0..=3 => _ = @kernel.duplicate(mod, handle) catch :over_quota(_) {}
      4..=5 => @send(mod, "", [handle]) catch :over_quota(_) {}
      6..=8 => _ = @receive(mod)
      else => if handle != @line(mod) { _ = @kernel.revoke(mod, handle) }
    }
  }

  kept = rng.below(2)
  for handle in reverse @kernel.table(mod)[kept..] {
    if handle != @line(mod) { @kernel.close(mod, handle) }
  }
}

test "a closed handle waits at most three steps for each on record, whatever mods do" (seed: u32) {
  var rng = random.new(seed), scene = Scene.new(3)
  mods = scene.mods
  habits = mods.map(_ => u32(rng.below(1 << 32)))
  for mod in mods {
    scene.kernel.set_quota(mod, Quota { handles: rng.between(3, 12) })
  }

  var steps = 0, deadlines = List<(Key<Node<Access>>, Int)>()
  budget = rng.between(1, 4)
  while steps < 150 {
    for at, mod in mods { scene.pile_up_closed_handles(habits[at], mod) }
    for _ in 0..budget {
      fresh = steps + 3 * count_on_record(scene.kernel.core.tree)
      deadlines = owed_removals(scene.kernel.core.tree)
        .map(key => deadlines.first_where(((known, _)) => known == key) else (key, fresh))
      for (_, deadline) in deadlines { expect steps < deadline }
      _ = scene.kernel.step()
      steps += 1
    }
  }
}

// A frame can only spend time on what's kept.
test "whatever a mod waits for, no repeat is kept, and it wakes when it should" (seed: u32) {
  var rng = random.new(seed), kernel = Kernel.new(1, 1), closed = List<Handle>()
  mod = kernel.load("mod")
  var lines = List.filled_by(rng.between(1, 40), _ => kernel.create_channel(mod))
  for _ in 0..20 {
    // The new handle takes the closed one's slot.
    closed.push(lines.swap_remove(rng.below(lines.size)))
    kernel.close(mod, closed[closed.size - 1])
    lines.push(kernel.create_channel(mod))

    choices = lines + closed.last_items(rng.below(2))
    awaited = List.filled_by(rng.between(1, 80), _ => choices[rng.below(choices.size)])
    answers = [(mod, Next.wait_for(awaited))]
    expect idle_frame(edit kernel, answers) == [mod]
    if kernel.schedule[0].next is :wait_for(kept) {
      expect kept.all(handle => kept.count(other => other == handle) == 1)
    }

    // Only a closed handle wakes it now, whichever of its other channels have messages.
    for line in lines {
      _ = kernel.receive(mod, line)
      if not awaited.has(line) { kernel.send(mod, line, "", []) }
    }

    is_woken = awaited.any(handle => closed.has(handle))
    expect idle_frame(edit kernel, answers).size == Int(is_woken)

    // Any one of them wakes it for the next round.
    chosen = awaited[rng.below(awaited.size)]
    if lines.has(chosen) { kernel.send(mod, chosen, "", []) }
  }
}
