// A slow and obvious kernel, written from the spec. It never removes a handle, does all cleanup at
// once, and shares only types with the real one. Handles and objects are positions in its lists.
// Usage is counted afresh each time, and what has ended goes on counting until `clean_up`. A
// forgotten handle is left out of usage and histories, but revoking and unloading still see it.
import revocable {
  Area, Kind, ModId, Origin, Passing, Quota, Refusal, Rights, Schedule, Usage, host,
}

pub type Call =
  | create_timer(Schedule)
  | create_channel
  | duplicate(Int)
  | wrap(Int, Rights)
  | wrap_region(Int, Rights, Area)
  | close(Int)
  | revoke(Int)
  | set_timer(Int, Schedule)
  | take_ticks(Int)
  | send(Int, u8, List<Int>)
  | receive(Int)
  | read_cell(Int, Int, Int)
  | write_cell(Int, Int, Int, u32)

// The numbers and the new handles that a call returned.
pub data Reply<H> { numbers: List<Int> = [], handles: List<H?> = [] }

// The holder is none while the handle is in a message.
pub data Entry {
  object: Int,
  rights: Rights,
  area: Area?,
  holder: ModId?,
  origin: Origin = :created,
  parent: Int? = none,
  is_alive: Bool = true,
  is_on_record: Bool = true,
  is_forgotten: Bool = false,
}

pub data Letter { sender: ModId, body: u8, entries: List<Int> }

// A timer counts the frames that it has waited since it was set.
pub data Thing {
  kind: Kind,
  schedule: Schedule = :stopped,
  waited: Int = 0,
  ticks: Int = 0,
  letters: List<Letter> = [],
}

pub data PlainKernel {
  entries: List<Entry> = [],
  things: List<Thing> = [],
  cells: Map<(Int, Int), u32> = Map(),
  makers: Map<Int, ModId> = Map(),  // Of the objects that haven't been reported.
  dead_letters: List<Letter> = [],
  quotas: Map<ModId, Quota> = Map(),
}

pub fn PlainKernel.call(edit self, mod: ModId, call: Call) -> Reply<Int> fails Refusal {
  if not @quotas.has(mod) { return @make_call(mod, call) }

  var trial = copy self
  reply = trial.make_call(mod, call)
  @keep_if_allowed(trial, mod)
  reply
}

pub fn PlainKernel.grant(edit self, at: Int, mod: ModId) -> Int fails Refusal {
  var trial = copy self
  granted = trial.pass(at, :granted, mod)
  @keep_if_allowed(trial, mod)
  granted
}

// A call is tried on a copy, which is thrown away if it has raised a count above its limit.
fn PlainKernel.keep_if_allowed(edit self, take trial: PlainKernel, mod: ModId) fails Refusal {
  (was, now, quota) = (@usage(mod), trial.usage(mod), @quotas.get(mod) else Quota {})
  if now.handles > max(was.handles, quota.handles else now.handles) { fail :over_quota(:handles) }
  if now.objects > max(was.objects, quota.objects else now.objects) { fail :over_quota(:objects) }
  if now.mail > max(was.mail, quota.mail else now.mail) { fail :over_quota(:mail) }
  self = trial
}

fn PlainKernel.make_call(edit self, mod: ModId, call: Call) -> Reply<Int> fails Refusal {
  var reply = Reply<Int> {}
  match call {
    :create_timer(schedule) => reply.handles = [@create(mod, new_timer(schedule), none)]
    :create_channel => reply.handles = [@create(mod, Thing { kind: :channel }, none)]
    :duplicate(at) => reply.handles = [@add_child(at, :copied, @held(mod, at))]
    :wrap(at, rights) => reply.handles = [@wrap(mod, at, rights, @held(mod, at).area)]
    :wrap_region(at, rights, area) => {
      if @held(mod, at).area is none { fail :wrong_kind }
      reply.handles = [@wrap(mod, at, rights, area)]
    }
    :close(at) => {
      _ = @held(mod, at)
      @close(at)
    }
    :revoke(at) => {
      _ = @held(mod, at)
      @kill(at)
    }
    :set_timer(at, schedule) => {
      object = @usable(mod, at, :timer, :write_only)
      @things[object] = new_timer(schedule)
    }
    :take_ticks(at) => {
      object = @usable(mod, at, :timer, :read_only)
      reply.numbers = [replace(edit @things[object].ticks, 0)]
    }
    :send(at, body, sources) => {
      object = @usable(mod, at, :channel, :write_only)
      for source in sources { _ = @held(mod, source) }
      entries = sources.map(source => @pass(source, :sent, none))
      @things[object].letters.push(Letter { sender: mod, body, entries })
    }
    :receive(at) => {
      object = @usable(mod, at, :channel, :read_only)
      if @things[object].letters.is_empty() { return reply }
      letter = @things[object].letters.remove(0)
      var dropped = 0
      for sent in letter.entries {
        is_full = @quotas.get(mod)?.handles is some(limit) and @usage(mod).handles >= limit
        if @entries[sent].is_alive and letter.sender != mod and is_full {
          @close(sent)
          dropped += 1
        }

        if @entries[sent].is_alive { @entries[sent].holder = mod }
        reply.handles.push(if @entries[sent].is_alive { sent } else { none })
      }

      reply.numbers = [Int(letter.sender), letter.body, dropped]
    }
    :read_cell(at, x, y) => {
      @check_cell(mod, at, :read_only, x, y)
      reply.numbers = [@cells.get((x, y)) else 0]
    }
    :write_cell(at, x, y, value) => {
      @check_cell(mod, at, :write_only, x, y)
      @cells[(x, y)] = value
    }
  }

  @empty_destroyed_channels()
  reply
}

pub fn PlainKernel.create(edit self, mod: ModId, thing: Thing, area: Area?) -> Int {
  @makers[@things.size] = mod
  @things.push(thing)
  @entries.push(Entry { object: @things.size - 1, rights: :read_write, area, holder: mod })
  @entries.size - 1
}

fn PlainKernel.pass(edit self, at: Int, origin: Origin, holder: ModId?) -> Int {
  @add_child(at, origin, Entry { ..@entries[at], holder })
}

pub fn PlainKernel.unload(edit self, mod: ModId) {
  for at in 0..@entries.size {
    if @entries[at].holder == mod { @kill(at) }
  }

  @empty_destroyed_channels()
}

// Keeps only the handles that work, their objects, and the ancestors that can't be forgotten.
pub fn PlainKernel.clean_up(edit self) {
  for edit entry in @entries { entry.is_on_record = entry.is_alive }
  for at in reverse 0..@entries.size {
    if @entries[at].is_on_record and @source(at) is some(source) {
      @entries[source].is_on_record = true
    }
  }

  for at in reverse 0..@entries.size { @forget_if_due(at) }

  for object in @makers.keys() {
    if not @exists(object) { _ = @makers.swap_remove(object) }
  }

  @dead_letters.clear()
}

// Does just the cleanup that can leave a handle with nothing made from it but one that was sent. It
// removes the branches in which nothing works, and forgets the copies and wrappers that it can.
pub fn PlainKernel.clean_up_below(edit self, at: Int) {
  for child in @made_from(at) {
    if not @leads_to_life(child) {
      @entries[child].is_on_record = false
    } else if not @entries[child].is_alive and @entries[child].origin != :sent {
      @clean_up_below(child)
      @forget_if_due(child)
    }
  }
}

fn PlainKernel.leads_to_life(self, at: Int) -> Bool {
  @entries[at].is_alive or @made_from(at).any(child => @leads_to_life(child))
}

pub fn PlainKernel.usage(self, mod: ModId) -> Usage {
  letters = @things.flat_map(thing => thing.letters) + @dead_letters
  Usage {
    handles: @entries.count(entry => entry.is_on_record and @payer(entry) == mod),
    objects: @makers.count((_, maker) => maker == mod),
    mail: letters
      .filter(letter => letter.sender == mod)
      .sum(letter => 65 + 64 * letter.entries.size),
  }
}

// The sender of a handle in a message is whoever has its parent.
fn PlainKernel.payer(self, entry: Entry) -> ModId? {
  entry.holder else @entries[try entry.parent].holder
}

pub fn PlainKernel.next_frame(edit self) {
  for edit thing in @things {
    thing.waited += 1
    if thing.schedule is :once(delay) and thing.waited == delay { thing.ticks += 1 }
    if thing.schedule is :repeating(period) and thing.waited % period == 0 { thing.ticks += 1 }
  }
}

pub fn PlainKernel.table(self, mod: ModId) -> List<Int> {
  var found = List<Int>()
  for at, entry in @entries {
    if entry.is_alive and entry.holder == mod { found.push(at) }
  }

  found
}

pub fn PlainKernel.exists(self, object: Int) -> Bool {
  @entries.any(entry => entry.is_alive and entry.object == object)
}

pub fn PlainKernel.history(self, at: Int) -> List<Passing> {
  Entry { origin, holder, .. } = @entries[at]
  receiver = holder else panic("a handle in a message has no descendants")
  source = @source(at) else return [Passing { origin, giver: none, receiver }]
  @history(source) + [Passing { origin, giver: @entries[source].holder, receiver }]
}

// The nearest ancestor that hasn't been forgotten.
fn PlainKernel.source(self, at: Int) -> Int? {
  parent = try @entries[at].parent
  if @entries[parent].is_forgotten { @source(parent) } else { parent }
}

// The handles on record that were made directly from this one.
fn PlainKernel.made_from(self, at: Int) -> List<Int> {
  var found = List<Int>()
  for other in at + 1..@entries.size {
    if @entries[other].is_on_record and @source(other) == at { found.push(other) }
  }

  found
}

fn PlainKernel.held(self, mod: ModId, at: Int) -> Entry fails Refusal {
  if not @entries[at].is_alive or @entries[at].holder != mod { fail :not_held }
  @entries[at]
}

fn PlainKernel.usable(self, mod: ModId, at: Int, kind: Kind, needed: Rights) -> Int fails Refusal {
  entry = @held(mod, at)
  if @things[entry.object].kind != kind { fail :wrong_kind }
  if not includes(entry.rights, needed) { fail :not_allowed }
  entry.object
}

fn PlainKernel.check_cell(self, mod: ModId, at: Int, needed: Rights, x: Int, y: Int) fails Refusal {
  _ = @usable(mod, at, :region, needed)
  if not cells_of(@entries[at].area).has((x, y)) { fail :out_of_bounds }
}

fn PlainKernel.wrap(edit self, mod: ModId, at: Int, rights: Rights, area: Area?) -> Int
    fails Refusal {
  entry = @held(mod, at)
  if not includes(entry.rights, rights) { fail :not_allowed }
  allowed = cells_of(entry.area)
  if not cells_of(area).all(cell => allowed.has(cell)) { fail :out_of_bounds }
  @add_child(at, :wrapped, Entry { ..entry, rights, area })
}

fn PlainKernel.add_child(edit self, parent: Int, origin: Origin, entry: Entry) -> Int {
  @entries.push(Entry { ..entry, origin, parent })
  @entries.size - 1
}

fn PlainKernel.close(edit self, at: Int) {
  @entries[at].is_alive = false
  @entries[at].is_on_record = not @made_from(at).is_empty()
  @forget_if_due(at)
}

fn PlainKernel.forget_if_due(edit self, at: Int) {
  if @entries[at].is_alive or not @entries[at].is_on_record or not @should_forget(at) { return }
  @entries[at].is_on_record = false
  @entries[at].is_forgotten = true
}

fn PlainKernel.should_forget(self, at: Int) -> Bool {
  [only] = @made_from(at) else return false
  Entry { holder, origin, .. } = @entries[at]
  if origin == :created or holder == host { return false }
  if @entries[only].origin != :sent { return false }

  // The history has to go on showing each mod that the handle came through.
  @history(at).count(passing => passing.receiver == holder) > 1
}

fn PlainKernel.kill(edit self, at: Int) {
  @entries[at].is_alive = false
  for child in at + 1..@entries.size {
    if @entries[child].parent == at { @kill(child) }
  }
}

fn PlainKernel.empty_destroyed_channels(edit self) {
  for object in 0..@things.size {
    if @things[object].letters.is_empty() or @exists(object) { continue }
    letters = replace(edit @things[object].letters, [])
    for letter in letters {
      for sent in letter.entries { @entries[sent].is_alive = false }
    }

    @dead_letters.append(letters)
    return @empty_destroyed_channels()
  }
}

fn new_timer(schedule: Schedule) -> Thing fails Refusal {
  if schedule == :repeating(0) { fail :zero_period }
  Thing { kind: :timer, schedule, ticks: if schedule == :once(0) { 1 } else { 0 } }
}

fn includes(rights: Rights, needed: Rights) -> Bool { rights == :read_write or rights == needed }

fn cells_of(area: Area?) -> List<(Int, Int)> {
  Area { x, y, width, height } = area else return []
  var cells = List<(Int, Int)>()
  for column in Int(x)..x + width {
    for row in Int(y)..y + height { cells.push((column, row)) }
  }

  cells
}
