// Has several mods make random calls on both the real kernel and the plain one, with unloads,
// frames and a few steps of cleanup in between.
import random { Rng }
import revocable {
  Area, Handle, Job, Kernel, Kind, Message, ModId, ObjectId, Passing, Quota, Refusal, Rights,
  Schedule, Task, Usage, host,
}
import ./helpers { farm, skip_frames, small_kernel }
import ./plain { Call, PlainKernel, Reply, Thing }

unique type Game {
  rng: Rng,
  real: Kernel,
  plain: PlainKernel = PlainKernel {},
  mods: List<ModId> = [host],
  handles: Map<Int, Handle> = Map(),
  objects: Map<ObjectId, Int> = Map(),
  destroyed: Set<ObjectId> = Set(),
  peaks: Map<ModId, Usage> = Map(),
  checks_usage: Bool = false,
  is_half_cleaned: Bool = false,
}

// A slow cleanup leaves many revocations under way at once, and a fast one reuses slots sooner.
test "the kernel agrees with a plain one" (seed: u32) {
  var game = Game { rng: random.new(seed), real: small_kernel() }
  for _ in 0..3 { game.mods.push(game.real.load("mod")) }
  most_steps = game.rng.between(1, 6)
  for round in 0..400 {
    if round % 40 == 0 { game.share_new_objects() }
    if game.rng.below(80) == 0 { game.replace_a_mod() }
    if game.rng.below(10) == 0 { game.next_frame() }
    game.make_a_call()
    if game.rng.below(4) == 0 { game.clean_up(game.rng.below(most_steps + 1)) }
    if round % 8 == 0 { game.compare() }
  }

  game.clean_up(100_000)
  game.compare()

  // Once the mods are unloaded and the host has closed its handles, only the host's own messages
  // can keep anything, and the plain kernel knows what.
  for _ in 1..game.mods.size { game.unload(game.mods.pop() else panic("there are four")) }
  for at in game.plain.table(host) { game.call(host, :close(at)) }
  game.clean_up(100_000)
  expect game.real.is_idle()
  game.compare()
}

// The plain kernel can't say what a half-finished cleanup has removed, so here each one is whole.
test "the kernel agrees with a plain one on usage and quotas" (seed: u32) {
  var game = Game { rng: random.new(seed), real: small_kernel(), checks_usage: true }
  for _ in 0..3 { game.mods.push(game.real.load("mod")) }
  cleanup_odds = game.rng.between(2, 60)
  for round in 0..200 {
    if round % 40 == 0 { game.share_new_objects() }
    if game.rng.below(80) == 0 { game.replace_a_mod() }
    if game.rng.below(8) == 0 { game.set_a_quota() }
    game.make_a_call()
    if game.rng.below(cleanup_odds) == 0 { game.clean_up(100_000) }
  }

  game.compare()
}

// Each limit is none, or near the mod's usage, on either side.
fn Game.set_a_quota(edit self) {
  mod = @mods[@rng.between(1, @mods.size - 1)]
  Usage { handles, objects, mail } = @plain.usage(mod)
  quota = Quota {
    handles: @limit_near(handles, 1),
    objects: @limit_near(objects, 1),
    mail: @limit_near(mail, 64 + @rng.below(2)),
  }

  @plain.quotas[mod] = quota
  @real.set_quota(mod, quota)
}

fn Game.limit_near(edit self, count: Size, unit: Int) -> Size? {
  if @rng.below(4) == 0 { none } else { max(0, count + unit * @rng.between(-1, 3)) }
}

// Covers the mods that have been unloaded too.
fn Game.compare_usage(edit self) {
  if not @checks_usage { return }
  for mod in @mods { _ = @peaks.get_or_insert(mod, Usage {}) }
  for mod, edit peak in @peaks {
    usage = @plain.usage(mod)
    peak.handles = max(peak.handles, usage.handles)
    peak.objects = max(peak.objects, usage.objects)
    peak.mail = max(peak.mail, usage.mail)
    expect @real.usage(mod) == usage and @real.peak_usage(mod) == peak
  }
}

// Cleanup shortens histories, so while it's half finished, one may be anywhere between what it
// would be with none of it and with all of it.
fn Game.compare_histories(self) {
  var cleaned = copy @plain
  if @is_half_cleaned { cleaned.clean_up() }
  for mod in @mods {
    for at in @plain.table(mod) {
      history = @real.history(mod, @handle(at))
      expect abridges(history, @plain.history(at)) and abridges(cleaned.history(at), history)
    }
  }
}

// Whether the short history is the long one, with any number of its entries forgotten.
fn abridges(short: [Passing], long: [Passing]) -> Bool {
  var kept = List<Passing>()
  for passing in long {
    entry = Passing { ..passing, giver: kept.last()?.receiver }
    if short.get(kept.size) == entry { kept.push(entry) }
  }

  kept == short
}

fn Game.compare(edit self) {
  @compare_histories()
  for mod in @mods {
    expected = @plain.table(mod)
    listed = @real.table(mod)
    expect listed.size == expected.size and expected.all(at => listed.has(@handle(at)))
    for at in expected {
      info = @real.inspect(mod, @handle(at))
      entry = @plain.entries[at]
      expect info.rights == entry.rights and info.area == entry.area
      expect info.kind == @plain.things[entry.object].kind
      expect @objects.get(info.object) == entry.object
    }
  }

  for object, number in @objects {
    if @plain.exists(number) {
      expect @real.exists(object)
    } else if @real.is_idle() {
      expect @destroyed.has(object) and not @real.exists(object)
    }
  }
}

fn Game.clean_up(edit self, budget: Size) {
  _ = @real.clean_up(budget, destroyed => {
    expect @objects.get(destroyed.object) is some(number) and not @plain.exists(number)
    expect not @destroyed.has(destroyed.object)
    @destroyed.add(destroyed.object)
  })

  @is_half_cleaned = not @real.is_idle()

  // However the steps were spread among the calls, they leave the same usage in the end.
  if @real.is_idle() {
    @plain.clean_up()
    for mod in @mods { expect @real.usage(mod) == @plain.usage(mod) }
  }

  @compare_usage()
}

fn Game.call(edit self, mod: ModId, call: Call) {
  had = @real.usage(mod).handles
  reply = @call_either_way(mod, call) catch actual {
    _ = @plain.call(mod, call) catch refusal {
      expect actual == refusal
      return @compare_usage()
    }

    panic("{call} shouldn't have been refused with {actual.name}")
  }

  // Whether a handle was only sent on can depend on how far a half-finished cleanup has got, which
  // the plain kernel can't say. If the real one let it go, its dead branches must have gone.
  if call is :close(at) and @is_half_cleaned and @real.usage(mod).handles < had {
    @plain.clean_up_below(at)
  }

  expected = @plain.call(mod, call)
  expect reply.numbers == expected.numbers
  expect reply.handles.map(made => made is none) == expected.handles.map(made => made is none)
  for position, made in reply.handles {
    @remember(mod, expected.handles[position] else continue, made else continue)
  }

  @compare_usage()
}

// The game has two ways to make a call as a mod, and both have to agree with the plain kernel.
fn Game.call_either_way(edit self, mod: ModId, call: Call) -> Reply<Handle> fails Refusal {
  if @rng.below(2) == 0 { return @call_directly(mod, call) }
  var job = OneCall { known: @handles, call }
  @real.run_as(mod, edit job)
}

fn Game.call_directly(edit self, mod: ModId, call: Call) -> Reply<Handle> fails Refusal {
  var reply = Reply<Handle> {}
  match call {
    :create_timer(schedule) => reply.handles = [@real.create_timer(mod, schedule)]
    :create_channel => reply.handles = [@real.create_channel(mod)]
    :duplicate(at) => reply.handles = [@real.duplicate(mod, @handle(at))]
    :wrap(at, rights) => reply.handles = [@real.wrap(mod, @handle(at), rights)]
    :wrap_region(at, rights, area) =>
      reply.handles = [@real.wrap_region(mod, @handle(at), rights, area)]
    :close(at) => @real.close(mod, @handle(at))
    :revoke(at) => _ = @real.revoke(mod, @handle(at))
    :set_timer(at, schedule) => @real.set_timer(mod, @handle(at), schedule)
    :take_ticks(at) => reply.numbers = [@real.take_ticks(mod, @handle(at))]
    :send(at, body, sources) =>
      @real.send(mod, @handle(at), [body], sources.map(source => @handle(source)))
    :receive(at) => if @real.receive(mod, @handle(at)) is some(message) {
      reply = reply_to_receive(message)
    }
    :read_cell(at, x, y) => reply.numbers = [@real.read_cell(mod, @handle(at), x, y)]
    :write_cell(at, x, y, value) => @real.write_cell(mod, @handle(at), x, y, value)
  }

  reply
}

type OneCall { known: read Map<Int, Handle>, call: Call }

OneCall is Job {
  fn run(edit self, edit task: any Task) -> Reply<Handle> fails Refusal {
    call_real(edit task, @known, @call)
  }
}

fn call_real(edit task: any Task, known: Map<Int, Handle>, call: Call) -> Reply<Handle>
    fails Refusal {
  var reply = Reply<Handle> {}
  match call {
    :create_timer(schedule) => reply.handles = [task.create_timer(schedule)]
    :create_channel => reply.handles = [task.create_channel()]
    :duplicate(at) => reply.handles = [task.duplicate(look_up(known, at))]
    :wrap(at, rights) => reply.handles = [task.wrap(look_up(known, at), rights)]
    :wrap_region(at, rights, area) =>
      reply.handles = [task.wrap_region(look_up(known, at), rights, area)]
    :close(at) => task.close(look_up(known, at))
    :revoke(at) => _ = task.revoke(look_up(known, at))
    :set_timer(at, schedule) => task.set_timer(look_up(known, at), schedule)
    :take_ticks(at) => reply.numbers = [task.take_ticks(look_up(known, at))]
    :send(at, body, sources) =>
      task.send(look_up(known, at), [body], sources.map(source => look_up(known, source)))
    :receive(at) => if task.receive(look_up(known, at)) is some(message) {
      reply = reply_to_receive(message)
    }
    :read_cell(at, x, y) => reply.numbers = [task.read_cell(look_up(known, at), x, y)]
    :write_cell(at, x, y, value) => task.write_cell(look_up(known, at), x, y, value)
  }

  reply
}

fn reply_to_receive(message: Message) -> Reply<Handle> {
  Reply {
    numbers: [Int(message.sender), message.body[0], message.dropped],
    handles: message.handles,
  }
}

fn look_up(known: Map<Int, Handle>, at: Int) -> Handle {
  known.get(at) else panic("never delivered")
}

fn Game.handle(self, at: Int) -> Handle { look_up(@handles, at) }

fn Game.remember(edit self, mod: ModId, at: Int, handle: Handle) {
  expect not @handles.any((_, earlier) => earlier == handle)
  @handles[at] = handle
  object = @real.inspect(mod, handle).object
  expect @objects.get_or_insert(object, @plain.entries[at].object) == @plain.entries[at].object
}

// Gives each mod a new channel and a new region.
fn Game.share_new_objects(edit self) {
  @call(host, :create_channel)
  channel = @plain.entries.size - 1
  region = @plain.create(host, Thing { kind: :region }, farm)
  @remember(host, region, @real.create_region(farm))
  for mod in copy @mods[1..] {
    for at in [channel, region] { @grant(at, mod) }
  }

  @compare_usage()
}

fn Game.grant(edit self, at: Int, mod: ModId) {
  granted = @plain.grant(at, mod) catch _ {
    expect @real.grant(@handle(at), mod) fails :over_quota(:handles)
    return
  }

  @remember(mod, granted, @real.grant(@handle(at), mod))
}

fn Game.unload(edit self, mod: ModId) {
  @plain.unload(mod)
  _ = @real.unload(mod)
}

fn Game.replace_a_mod(edit self) {
  position = @rng.between(1, @mods.size - 1)
  @unload(@mods[position])
  @mods[position] = @real.load("mod")
  @compare()
}

fn Game.next_frame(edit self) {
  @plain.next_frame()
  skip_frames(edit @real, 1)
}

fn Game.make_a_call(edit self) {
  mod = @mods[@rng.below(@mods.size)]
  rights = Rights.all[min(@rng.below(6), 2)]
  schedule = [Schedule.stopped, :once(@small()), :repeating(@small())][@rng.below(3)]
  area = Area { x: 1 + @small(), y: @small(), width: 1 + @small(), height: 1 + @small() }
  call: Call = match @rng.below(32) {
    0 => :create_timer(schedule)
    1 => :create_channel
    2..=4 => :duplicate(@pick(mod, none))
    5 => :wrap(@pick(mod, none), rights)
    6..=7 => :wrap_region(@pick(mod, :region), rights, area)
    8..=11 => :close(@pick(mod, none))
    12..=13 => :revoke(@pick(mod, none))
    14 => :set_timer(@pick(mod, :timer), schedule)
    15 => :take_ticks(@pick(mod, :timer))
    16..=21 => :send(
      @pick(mod, :channel),
      u8(@rng.below(256)),
      List.filled_by(@small(), _ => @pick(mod, none)),
    )
    22..=27 => :receive(@pick(mod, :channel))
    28..=29 => :read_cell(@pick(mod, :region), @rng.between(1, 6), @rng.below(5))
    else => :write_cell(@pick(mod, :region), @rng.between(1, 6), @rng.below(5), @small())
  }

  @call(mod, call)
  if call is :revoke(_) { @compare() }

  // Random closes would seldom find a handle that was only sent on.
  if call is :send(_, _, sources) and sources.first() is some(sent) and @rng.below(3) == 0 {
    @call(mod, :close(sent))
  }
}

fn Game.small(edit self) -> u32 { u32(@rng.below(4)) }

// Usually one of the mod's own handles of this kind, and otherwise any that there has ever been.
fn Game.pick(edit self, mod: ModId, kind: Kind?) -> Int {
  own = @plain.table(mod)
    .filter(at => kind is none or @plain.things[@plain.entries[at].object].kind == kind)
  choices = if own.is_empty() or @rng.below(10) == 0 { @handles.keys() } else { own }
  choices[@rng.below(choices.size)]
}
