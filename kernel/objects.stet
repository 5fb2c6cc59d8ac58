// The objects that handles refer to, and the queue of those whose last handle has gone.
part proofs/makers

import ./channels { Channel }
import ./pool { Id, Key, Pool, slot_count }
import ./timers { Timer }
import ./tree { ModId }

pub type Kind = timer | channel | region

// Never refers to another object, even after this one has been destroyed.
pub type ObjectId { key: Key<Object> }

ObjectId is Equal

// The notice that an object has been destroyed.
pub data Destroyed { object: ObjectId, kind: Kind }

pub data Reclaimed { notice: Destroyed, maker: ModId }

// A region's cells are the world's, so it has no state of its own.
pub type Body = timer(Timer) | channel(Channel) | region

// The count includes the handles in messages, and those that a revocation has yet to remove.
pub type Object {
  body: Body,
  maker: ModId,
  handle_count: Size = 1,
  next_destroyed: Id<Object>? = none,
}

pub type Objects {
  pool: Pool<Object> = Pool.new(),
  first_destroyed: Id<Object>? = none,
  last_destroyed: Id<Object>? = none,
  queue: ProofOnly<List<Id<Object>>> = proof_only([]),
}

pub fn Objects.new() -> Objects {
  claim result.is_valid() and every id: Id<Object> { result.count(id) == 0 }
  claim every mod: ModId { result.made_by(mod) == 0 }

  Objects {}
}

// The new object counts as having one handle.
pub fn Objects.create(edit self, maker: ModId, take body: Body) -> Id<Object> {
  proved require @is_valid()
  claim @is_valid() and @follows(old self) and @has_counted(old self, result, 1)
  claim (old self).body(result) is none
    and @body(result) == old body
    and @same_bodies(old self, result)
  claim @has_made(old self, maker, 1)

  id = @pool.insert(Object { body, maker })
  proof makers_after_change(old self, self, id)
  id
}

pub fn Objects.public_id(self, id: Id<Object>) -> ObjectId { ObjectId { key: @pool.key(id) } }

pub fn Objects.kind(self, id: Id<Object>) -> Kind {
  claim result == @kind_of(id)

  match @pool.at(id).body {
    :timer(_) => :timer
    :channel(_) => :channel
    :region => :region
  }
}

pub fn Objects.timer(self, id: Id<Object>) -> edit Timer {
  :timer(timer) = edit @pool.at(id).body else panic("the caller has checked the kind")
  timer
}

pub fn Objects.channel(self, id: Id<Object>) -> edit Channel {
  :channel(channel) = edit @pool.at(id).body else panic("the caller has checked the kind")
  channel
}

pub fn Objects.has_nothing_to_read(self, id: Id<Object>, now: Size) -> Bool {
  match @pool.at(id).body {
    :timer(timer) => not timer.is_due(now)
    :channel(channel) => channel.is_empty()
    :region => false
  }
}

pub fn Objects.exists(self, object: ObjectId) -> Bool {
  claim result == (@stage(object) == :alive)

  @pool.find(object.key) is some(id) and @pool.at(id).handle_count > 0
}

pub fn Objects.add_handle(edit self, id: Id<Object>) {
  proved require @is_valid() and @count(id) > 0
  claim @is_valid()
    and @follows(old self)
    and @has_counted(old self, id, 1)
    and @same_bodies(old self, none)
    and @has_made(old self, none, 0)

  @pool.at(id).handle_count += 1
}

// If that was the last handle, the object is destroyed, and waits its turn to be reclaimed.
pub fn Objects.drop_handle(edit self, id: Id<Object>) {
  proved require @is_valid()
  claim @is_valid()
    and @follows(old self)
    and @size() == (old self).size()
    and @has_counted(old self, id, -1)
    and @same_bodies(old self, none)
    and @has_made(old self, none, 0)

  @pool.at(id).handle_count -= 1
  if @pool.at(id).handle_count > 0 { return }

  if @last_destroyed is some(last) {
    @pool.at(last).next_destroyed = id
  } else {
    @first_destroyed = id
  }

  @last_destroyed = id
  @queue = proof_only(@queue + [id])
}

// The next object to be reclaimed, if it's a channel whose messages have to be discarded first.
pub fn Objects.channel_to_empty(self) -> Id<Object>? {
  proved require @is_valid()
  claim if result is some(id) { @count(id) == 0 }

  id = try @first_destroyed
  if @pool.at(id).body is :channel(channel) and not channel.is_empty() { id } else { none }
}

// Frees the object that was destroyed the longest ago, if any are waiting.
pub fn Objects.reclaim_one(edit self) -> Reclaimed? {
  proved require @is_valid()
  claim @is_valid() and @has_reported(old self, result?.notice)
  claim @has_made(old self, result?.maker, -1)
  claim every id: Id<Object> { @count(id) == (old self).count(id) }
  claim if (old self).is_idle() {
    result is none and identical(self, old self)
  } else {
    result is not none and @size() == (old self).size() - 1
  }

  id = try @first_destroyed
  notice = Destroyed { object: @public_id(id), kind: @kind(id) }
  object = @pool.remove(id)
  @first_destroyed = object.next_destroyed
  if @first_destroyed is none { @last_destroyed = none }
  @queue = proof_only(@queue[1..])
  proof makers_after_change(old self, self, id)
  Reclaimed { notice, maker: object.maker }
}

pub fn Objects.is_idle(self) -> Bool {
  proved require @is_valid()
  claim if result {
    every object: ObjectId { @stage(object) != :destroyed }
  }

  @first_destroyed is none
}

// The claims above are written in terms of these definitions, which don't exist at run time.

// An object is alive while it has a handle. It's then destroyed, and waits for a step to report it.
pub spec type Stage = unmade | alive | destroyed | reported

pub spec fn Objects.stage(self, object: ObjectId) -> Stage {
  if @pool.is_stale(object.key) { return :reported }
  if @pool.key_at(object.key.id) != object.key or @pool.get(object.key.id) is none {
    return :unmade
  }

  if @count(object.key.id) > 0 { :alive } else { :destroyed }
}

pub spec fn Objects.size(self) -> Size { @pool.size }

pub spec fn Objects.id_at(self, id: Id<Object>) -> ObjectId { ObjectId { key: @pool.key_at(id) } }

pub spec fn slot_of(object: ObjectId) -> Id<Object> { object.key.id }

pub spec fn Objects.count(self, id: Id<Object>) -> Int { @pool.get(id)?.handle_count else 0 }

pub spec fn Objects.body(self, id: Id<Object>) -> Body? { @pool.get(id)?.body }

pub spec fn Objects.kind_of(self, id: Id<Object>) -> Kind? {
  match try @body(id) {
    :timer(_) => :timer
    :channel(_) => :channel
    :region => :region
  }
}

pub spec fn Objects.has_counted(self, before: Objects, changed: Id<Object>, change: Int) -> Bool {
  every id: Id<Object> {
    @count(id) == before.count(id) + if id == changed { change } else { 0 }
  }
}

pub spec fn Objects.same_bodies(self, before: Objects, changed: Id<Object>?) -> Bool {
  every id: Id<Object> { id == changed or @body(id) == before.body(id) }
}

// An object only moves on through its stages, and is only reported if there's this notice of it.
pub spec fn Objects.has_reported(self, before: Objects, notice: Destroyed?) -> Bool {
  every object: ObjectId {
    if notice?.object == object {
      before.stage(object) is :alive | :destroyed
        and @stage(object) == :reported
        and before.kind_of(object.key.id) == notice?.kind
    } else {
      match before.stage(object) {
        :unmade => @stage(object) != :reported
        :alive => @stage(object) is :alive | :destroyed
        :destroyed | :reported => @stage(object) == before.stage(object)
      }
        and (before.stage(object) is :unmade | :reported
          or @kind_of(object.key.id) == before.kind_of(object.key.id))
    }
  }
}

pub spec fn Objects.follows(self, before: Objects) -> Bool { @has_reported(before, none) }

// The links of the queue go through each destroyed object once.
pub spec fn Objects.is_valid(self) -> Bool {
  @first_destroyed == @queue.first()
    and @last_destroyed == @queue.last()
    and (every position, id in @queue {
      @pool.get(id) is some(object)
        and object.handle_count == 0
        and object.next_destroyed == @queue.get(position + 1)
    })
    and (every j in 0..@queue.size {
      every i in 0..j { @queue[i] != @queue[j] }
    })
    and every id: Id<Object> {
      if @pool.get(id) is some(object) {
        if object.handle_count == 0 { @queue.has(id) } else { object.next_destroyed is none }
      }
    }
}
