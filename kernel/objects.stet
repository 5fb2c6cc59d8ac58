// The objects that handles refer to, and the queue of those whose last handle has gone.
import ./channels { Channel }
import ./pool { Id, Key, Pool }
import ./timers { Timer }

pub type Kind = timer | channel | region

// Never refers to another object, even after this one has been destroyed.
pub type ObjectId { key: Key<Object> }

ObjectId is Equal

// The notice that an object has been destroyed.
pub data Destroyed { object: ObjectId, kind: Kind }

// A region's cells are the world's, so it has no state of its own.
pub type Body = timer(Timer) | channel(Channel) | region

// The count includes the handles in messages, and those that a revocation has yet to remove.
pub type Object { body: Body, handle_count: Size = 1, next_destroyed: Id<Object>? = none }

pub type Objects {
  pool: Pool<Object> = Pool.new(),
  first_destroyed: Id<Object>? = none,
  last_destroyed: Id<Object>? = none,
}

pub fn Objects.new() -> Objects { Objects {} }

// The new object counts as having one handle.
pub fn Objects.create(edit self, take body: Body) -> Id<Object> { @pool.insert(Object { body }) }

pub fn Objects.public_id(self, id: Id<Object>) -> ObjectId { ObjectId { key: @pool.key(id) } }

pub fn Objects.kind(self, id: Id<Object>) -> Kind {
  match @pool.at(id).body {
    :timer(_) => :timer
    :channel(_) => :channel
    :region => :region
  }
}

pub fn Objects.timer(self, id: Id<Object>) -> edit Timer {
  :timer(timer) = edit @pool.at(id).body else panic("the caller has checked the kind")
  timer
}

pub fn Objects.channel(self, id: Id<Object>) -> edit Channel {
  :channel(channel) = edit @pool.at(id).body else panic("the caller has checked the kind")
  channel
}

pub fn Objects.has_nothing_to_read(self, id: Id<Object>, now: Size) -> Bool {
  match @pool.at(id).body {
    :timer(timer) => not timer.is_due(now)
    :channel(channel) => channel.is_empty()
    :region => false
  }
}

pub fn Objects.exists(self, object: ObjectId) -> Bool {
  @pool.find(object.key) is some(id) and @pool.at(id).handle_count > 0
}

pub fn Objects.add_handle(edit self, id: Id<Object>) { @pool.at(id).handle_count += 1 }

// If that was the last handle, the object is destroyed, and waits its turn to be reclaimed.
pub fn Objects.drop_handle(edit self, id: Id<Object>) {
  @pool.at(id).handle_count -= 1
  if @pool.at(id).handle_count > 0 { return }

  if @last_destroyed is some(last) {
    @pool.at(last).next_destroyed = id
  } else {
    @first_destroyed = id
  }

  @last_destroyed = id
}

// The next object to be reclaimed, if it's a channel whose messages have to be discarded first.
pub fn Objects.channel_to_empty(self) -> Id<Object>? {
  id = try @first_destroyed
  if @pool.at(id).body is :channel(channel) and not channel.is_empty() { id } else { none }
}

// Frees the object that was destroyed the longest ago, if any are waiting.
pub fn Objects.reclaim_one(edit self) -> Destroyed? {
  id = try @first_destroyed
  destroyed = Destroyed { object: @public_id(id), kind: @kind(id) }
  @first_destroyed = @pool.remove(id).next_destroyed
  if @first_destroyed is none { @last_destroyed = none }
  destroyed
}

pub fn Objects.is_idle(self) -> Bool { @first_destroyed is none }
