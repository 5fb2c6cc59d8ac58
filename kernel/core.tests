// Tests what no public call shows: that messages' memory is reused, that quotas bound memory, how
// long each closed handle waits for cleanup, and what's kept for a waiting mod.
import random { Rng }
import /tests/helpers { idle_frame }
import ./channels { Footprint, footprint_of }
import ./objects { count_object_slots }
import ./tree { TreeFootprint, count_on_record, owed_removals, tree_footprint }

fn Kernel.footprint(self) -> Footprint { footprint_of(@core.mail) }

test "a received message's memory is reused" {
  var kernel = Kernel.new(1, 1), first: Footprint? = none
  line = kernel.create_channel(host)
  body = List.filled(4096, u8(7))
  for round in 0..100_000 {
    kernel.send(host, line, body, [])
    expect kernel.receive(host, line)?.body == body
    if round == 0 { first = kernel.footprint() }
    expect kernel.footprint() == first
  }
}

test "a discarded message's memory is reused" {
  var kernel = Kernel.new(1, 1), first: Footprint? = none, destroyed = 0
  body = List.filled(4096, u8(7))
  for round in 0..100_000 {
    line = kernel.create_channel(host)
    kernel.send(host, line, body, [])
    kernel.close(host, line)
    destroyed += helpers.finish_cleanup(edit kernel).count(notice => notice.kind == :channel)
    if round == 0 { first = kernel.footprint() }
    expect kernel.footprint() == first
  }

  expect destroyed == 100_000
}

type Action = send(u8, u8) | receive | close | revoke | step
data Traffic { line: Bool, action: Action }

// Loads a mod that acts on its two channels, and then unloads it, which leaves no messages.
fn Kernel.carry(edit self, traffic: [Traffic]) {
  mod = @load("mod")
  var lines = [@create_channel(mod), @create_channel(mod)]
  for Traffic { line, action } in traffic {
    (used, other) = (lines[Int(line)], lines[Int(not line)])
    match action {
      :send(size, handles) =>
        @send(mod, used, List.filled(size, u8(7)), List.filled(handles % 3, other))
      :receive => _ = @receive(mod, used)
      :close => @close(mod, used)
      :revoke => _ = @revoke(mod, used)
      :step => _ = @step()
    }

    if action is :close | :revoke { lines[Int(line)] = @create_channel(mod) }
  }

  _ = @unload(mod)
  _ = helpers.finish_cleanup(edit self)
}

test "however messages end, the same traffic again takes no more memory" (traffic: List<Traffic>) {
  var kernel = Kernel.new(1, 1)
  kernel.carry(traffic)
  first = kernel.footprint()

  // One round's leak could hide in the room that its busiest moment left.
  for _ in 0..10 { kernel.carry(traffic) }
  expect kernel.footprint() == first
}

data Memory { tree: TreeFootprint, objects: Size, mail: Footprint }

fn Kernel.memory(self) -> Memory {
  Memory {
    tree: tree_footprint(@core.tree),
    objects: count_object_slots(@core.objects),
    mail: @footprint(),
  }
}

test "a mod that goes on past its refusals takes no more memory, and none of another's room" {
  set_time_limit(120s)
  var kernel = Kernel.new(1, 1), early: Memory? = none
  (ann, bo) = (kernel.load("ann"), kernel.load("bo"))
  for mod in [ann, bo] {
    kernel.set_quota(mod, Quota { handles: 1000, objects: 100, mail: 65_536 })
  }

  line = kernel.grant(kernel.create_channel(host), ann)
  for round in 1..=1_000_000 {
    _ = kernel.revoke(ann, kernel.duplicate(ann, line)) catch :over_quota(_) {}
    kernel.close(ann, kernel.create_timer(ann, :stopped)) catch :over_quota(_) {}
    kernel.send(ann, line, "", []) catch :over_quota(_) {}
    if round == 2000 { early = kernel.memory() }
  }

  expect kernel.usage(ann) == Usage { handles: 1000, objects: 100, mail: 65_536 }
  expect kernel.memory() == early
  _ = kernel.create_timer(bo, :stopped)
}

// Makes a random call, which mostly takes more room. The mod never gives up its shared line.
fn Kernel.grab(edit self, edit rng: Rng, mod: ModId, line: Handle) {
  own = @table(mod)
  handle = own[rng.below(own.size)]
  match rng.below(12) {
    0..=1 => _ = @duplicate(mod, handle)
    2 => _ = @create_timer(mod, :stopped)
    3 => _ = @create_channel(mod)
    4..=5 => @send(mod, line, List.filled(rng.below(200), u8(7)), List.filled(rng.below(3), handle))
    6 => @send(mod, handle, "", [handle])
    7..=8 => _ = @receive(mod, line)
    9 => _ = @receive(mod, handle)
    10 => if handle != line { @close(mod, handle) }
    else => if handle != line { _ = @revoke(mod, handle) }
  }
}

test "quotas bound the kernel's memory, however slow the cleanup is" (seed: u32) {
  var rng = random.new(seed), kernel = Kernel.new(1, 1)
  (handles, objects, mail) = (rng.between(1, 12), rng.below(5), rng.below(1000))
  mods = List.filled_by(3, _ => kernel.load("mod"))
  channel = kernel.create_channel(host)
  lines = mods.map(mod => kernel.grant(channel, mod))
  for mod in mods { kernel.set_quota(mod, Quota { handles, objects, mail }) }

  step_odds = rng.below(4)
  for _ in 0..2000 {
    actor = rng.below(3)
    kernel.grab(edit rng, mods[actor], lines[actor]) catch :over_quota(_) | :wrong_kind {}
    if rng.below(10) < step_odds { _ = kernel.step() }

    // The host has one handle and one object. A revocation lasts a step longer than its handle.
    memory = kernel.memory()
    expect memory.tree.nodes <= 3 * handles + 1 and memory.objects <= 3 * objects + 1
    expect memory.tree.revocations <= 3 * handles + 1 and memory.tree.spans <= 2 * memory.tree.nodes
    expect memory.mail.slots <= 3 * mail / 64 and memory.mail.blocks <= 3 * mail / 60
  }
}

// Has the mods pass a plot around a ring, with no cleanup. Each closes its handle after sending it,
// and either before or after the next one receives.
fn expect_ring_stays_small(mod_count: Size, closes_early: Bool, rounds: Size) {
  var kernel = Kernel.new(1, 1), early: (Memory, List<Usage>)? = none
  mods = List.filled_by(mod_count, _ => kernel.load("mod"))
  channel = kernel.create_channel(host)
  lines = mods.map(mod => kernel.grant(channel, mod))
  var plot = kernel.grant(kernel.create_region(Area { x: 0, y: 0, width: 1, height: 1 }), mods[0])
  for round in 1..=rounds {
    for at, giver in mods {
      next = (at + 1) % mod_count
      kernel.send(giver, lines[at], "", [plot])
      if closes_early { kernel.close(giver, plot) }
      received = kernel.receive(mods[next], lines[next])?.handles.first() else panic("it was sent")
      if not closes_early { kernel.close(giver, plot) }
      plot = received else panic("it wasn't revoked")
    }

    if round == 10 {
      early = (kernel.memory(), mods.map(mod => kernel.peak_usage(mod)))
    }
  }

  expect (kernel.memory(), mods.map(mod => kernel.peak_usage(mod))) == early

  // The plot has still come through each of them.
  _ = kernel.unload(mods[mod_count - 1])
  expect not kernel.holds(mods[0], plot)
}

test "two mods that take turns with a plot take no more after a million rounds than after ten" {
  set_time_limit(120s)
  expect_ring_stays_small(2, true, 1_000_000)
}

// The larger rings fill more than one block of spans.
test "a ring of any size takes no more after many rounds than after ten" {
  expect_ring_stays_small(each(2..=20), each(true, false), 500)
}

// Copies, wraps and lends the plot, sends on the newest handle, and takes back what it lent.
// Returns the handles that the mod has yet to close.
fn Kernel.pass_on(
  edit self,
  edit rng: Rng,
  mod: ModId,
  line: Handle,
  plot: Handle,
) -> List<Handle> {
  var own: List<Handle> = [plot], lent = List<Handle>()
  for _ in 0..rng.below(5) {
    newest = own[own.size - 1]
    match rng.below(3) {
      0 => own.push(@duplicate(mod, newest))
      1 => own.push(@wrap(mod, newest, :read_write))
      else => lent.push(@duplicate(mod, newest))
    }
  }

  @send(mod, line, "", own.last_items(1) + lent)
  for handle in lent { _ = @revoke(mod, handle) }
  own
}

data Closing { turn: Int, mod: ModId, handle: Handle }

// Each mod has its own way to pass the plot on, and closes each handle up to two laps later.
test "however mods take turns with a plot, many laps take no more than ten" (seed: u32) {
  var rng = random.new(seed), kernel = Kernel.new(1, 1), closings = List<Closing>()
  mods = List.filled_by(rng.between(1, 4), _ => kernel.load("mod"))
  channel = kernel.create_channel(host)
  lines = mods.map(mod => kernel.grant(channel, mod))
  habits = mods.map(_ => u32(rng.below(1 << 32)))
  var plot = kernel.grant(kernel.create_region(Area { x: 0, y: 0, width: 1, height: 1 }), mods[0])
  var early: (Size, List<Usage>)? = none
  for turn in 0..100 * mods.size {
    (at, next) = (turn % mods.size, (turn + 1) % mods.size)
    var habit = random.new(habits[at])
    for handle in kernel.pass_on(edit habit, mods[at], lines[at], plot) {
      closing = Closing { turn: turn + habit.below(2 * mods.size + 1), mod: mods[at], handle }
      closings.insert(habit.below(2) * closings.size, closing)
    }

    message = kernel.receive(mods[next], lines[next]) else panic("it was sent")
    plot = message.handles[0] else panic("it wasn't revoked")
    for closing in closings {
      if closing.turn == turn { kernel.close(closing.mod, closing.handle) }
    }

    closings.retain(closing => closing.turn > turn)
    _ = helpers.finish_cleanup(edit kernel)
    if turn == 10 * mods.size {
      early = (kernel.memory().tree.nodes, mods.map(mod => kernel.peak_usage(mod)))
    }
  }

  // How many blocks the spans fill depends on where they happen to have been split.
  TreeFootprint { nodes, spans, .. } = kernel.memory().tree
  expect (nodes, mods.map(mod => kernel.peak_usage(mod))) == early and spans <= 2 * nodes

  _ = kernel.unload(mods[rng.below(mods.size)])
  expect kernel.history(mods[0], plot) fails :not_held
}

// Makes some calls, and then closes most of the mod's handles. The same seed makes much the same
// calls, so a mod can keep up whatever habit does the most harm.
fn Kernel.follow_habit(edit self, seed: u32, mod: ModId, line: Handle) {
  var rng = random.new(seed)
  for _ in 0..rng.between(2, 10) {
    own = @table(mod)
    handle = own[min(rng.below(4) / 3, own.size - 1)]
    match rng.below(10) {
      0..=3 => _ = @duplicate(mod, handle) catch :over_quota(_) {}
      4..=5 => @send(mod, line, "", [handle]) catch :over_quota(_) {}
      6..=8 => _ = @receive(mod, line)
      else => if handle != line { _ = @revoke(mod, handle) }
    }
  }

  kept = rng.below(2)
  for handle in reverse @table(mod)[kept..] {
    if handle != line { @close(mod, handle) }
  }
}

test "a closed handle waits at most three steps for each on record, whatever mods do" (seed: u32) {
  var rng = random.new(seed), kernel = Kernel.new(1, 1)
  mods = List.filled_by(3, _ => kernel.load("mod"))
  channel = kernel.create_channel(host)
  lines = mods.map(mod => kernel.grant(channel, mod))
  habits = mods.map(_ => u32(rng.below(1 << 32)))
  for mod in mods { kernel.set_quota(mod, Quota { handles: rng.between(3, 12) }) }

  var steps = 0, deadlines = List<(Key<Node<Access>>, Int)>()
  budget = rng.between(1, 4)
  while steps < 150 {
    for at, mod in mods { kernel.follow_habit(habits[at], mod, lines[at]) }
    for _ in 0..budget {
      fresh = steps + 3 * count_on_record(kernel.core.tree)
      deadlines = owed_removals(kernel.core.tree)
        .map(key => deadlines.first_where(((known, _)) => known == key) else (key, fresh))
      for (_, deadline) in deadlines { expect steps < deadline }
      _ = kernel.step()
      steps += 1
    }
  }
}

// A frame can only spend time on what's kept.
test "whatever a mod waits for, no repeat is kept, and it wakes when it should" (seed: u32) {
  var rng = random.new(seed), kernel = Kernel.new(1, 1), closed = List<Handle>()
  bo = kernel.load("bo")
  var lines = List.filled_by(rng.between(1, 40), _ => kernel.create_channel(bo))
  for _ in 0..20 {
    // The new handle takes the closed one's slot.
    closed.push(lines.swap_remove(rng.below(lines.size)))
    kernel.close(bo, closed[closed.size - 1])
    lines.push(kernel.create_channel(bo))

    choices = lines + closed.last_items(rng.below(2))
    awaited = List.filled_by(rng.between(1, 80), _ => choices[rng.below(choices.size)])
    answers = [(bo, Next.wait_for(awaited))]
    expect idle_frame(edit kernel, answers) == [bo]
    if kernel.schedule[0].next is :wait_for(kept) {
      expect kept.all(handle => kept.count(other => other == handle) == 1)
    }

    // Only a closed handle wakes it now, whichever of its other channels have messages.
    for line in lines {
      _ = kernel.receive(bo, line)
      if not awaited.has(line) { kernel.send(bo, line, "", []) }
    }

    is_woken = awaited.any(handle => closed.has(handle))
    expect idle_frame(edit kernel, answers).size == Int(is_woken)

    // Any one of them wakes it for the next round.
    chosen = awaited[rng.below(awaited.size)]
    if lines.has(chosen) { kernel.send(bo, chosen, "", []) }
  }
}
