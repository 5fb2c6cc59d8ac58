// An arena whose vacant slots form a list through the slots themselves, so that removing a value
// never allocates.

// The kernel's own link to a value. It's only good until the value is removed. The highest number
// is left out so that an optional Id also takes four bytes.
pub type Id<T> = distinct u32 where it < 0xffff_ffff

// A number for each slot that a pool could have.
pub const slot_count = 0xffff_ffff

// A name for a value that's safe to give out: it finds nothing once the value has been removed.
pub type Key<T> { pub readonly id: Id<T>, pub readonly generation: u32 }

Key is Equal

type Contents<T: Owned> = used(T) | vacant(Id<T>?)

// The generation is the number of values that have been removed from the slot.
type Slot<T: Owned> { generation: u32, contents: Contents<T> }

pub type Pool<T: Owned> { slots: List<Slot<T>>, first_vacant: Id<T>?, pub readonly size: Size }

pub fn Pool.new() -> Pool<T> {
  claim every id: Id<T> { result.get(id) is none }

  Pool { slots: [], first_vacant: none, size: 0 }
}

pub fn Pool.insert(edit self, take value: T) -> Id<T> {
  claim @find(@key(result)) == result and (old self).find(@key(result)) is none
  claim (old self).get(result) is none and identical(@get(result), some(old value))
  claim every other: Id<T> {
    other == result or identical(@get(other), (old self).get(other))
  }

  claim every id: Id<T> { @generation(id) == (old self).generation(id) }
  claim @size == old @size + 1
  claim every key: Key<T> {
    if (old self).is_stale(key) { @is_stale(key) }
  }

  @size += 1
  id = @first_vacant else {
    @slots.push(Slot { generation: 0, contents: :used(value) })
    return Id<T>(u32(@slots.size - 1))
  }

  :vacant(next) = @slots[Int(id)].contents else panic("a used slot is on the vacant list")
  @first_vacant = next
  @slots[Int(id)].contents = :used(value)
  id
}

pub fn Pool.remove(edit self, id: Id<T>) -> ignorable T {
  claim @is_stale((old self).key(id))
  claim identical((old self).get(id), some(result)) and @get(id) is none
  claim every other: Id<T> { other == id or identical(@get(other), (old self).get(other)) }
  claim every other: Id<T> {
    @generation(other) == (old self).generation(other) + Int(other == id)
  }

  claim @size == old @size - 1
  claim every key: Key<T> {
    if (old self).is_stale(key) { @is_stale(key) }
  }

  edit slot = @slots[Int(id)]
  :used(value) = replace(edit slot.contents, :vacant(@first_vacant)) else panic("removed twice")
  slot.generation += 1

  // A slot that has run out of generations is retired, since starting over would revive old keys.
  if slot.generation < u32.max_value() { @first_vacant = id }
  @size -= 1
  value
}

pub fn Pool.at(self, id: Id<T>) -> edit T {
  :used(value) = edit @slots[Int(id)].contents else panic("a link outlived its value")
  value
}

pub fn Pool.key(self, id: Id<T>) -> Key<T> { Key { id, generation: @slots[Int(id)].generation } }

// Accepts any key, even one from another pool.
pub fn Pool.find(self, key: Key<T>) -> Id<T>? {
  claim if @is_stale(key) { result is none }

  slot = try @slots.get(Int(key.id))
  if slot.generation == key.generation and slot.contents is :used(_) { key.id } else { none }
}

pub spec fn Pool.get(self, id: Id<T>) -> T? {
  if Int(id) < @slots.size and @slots[Int(id)].contents is :used(value) { value } else { none }
}

pub spec fn Pool.generation(self, id: Id<T>) -> u32 {
  if Int(id) < @slots.size { @slots[Int(id)].generation } else { 0 }
}

pub spec fn Pool.key_at(self, id: Id<T>) -> Key<T> { Key { id, generation: @generation(id) } }

pub spec fn Pool.is_stale(self, key: Key<T>) -> Bool {
  Int(key.id) < @slots.size and key.generation < @slots[Int(key.id)].generation
}
