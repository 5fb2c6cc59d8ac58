type Step = insert(u8) | remove(u8)

test "a key finds its own value until that's removed, and then nothing" (steps: List<Step>) {
  var pool = Pool<u8>.new(), given = List<(Key<u8>, u8?)>(), most = 0
  for step in steps {
    match step {
      :insert(value) => {
        id = pool.insert(value)
        given.push((pool.key(id), value))
      }
      :remove(pick) => if not given.is_empty() {
        edit entry = given[Int(pick) % given.size]
        if pool.find(entry.0) is some(id) { expect pool.remove(id) == entry.1.take() }
      }
    }

    for (key, value) in given { expect pool.find(key).map(id => pool.at(id)) == value }
    expect pool.size == given.count(entry => entry.1 is not none)
    most = max(most, pool.size)
    expect pool.slots.size == most
  }
}

test "a slot is retired before its generation can start over" {
  var pool = Pool<Int>.new()
  worn = pool.insert(1)
  pool.slots[0].generation = u32.max_value() - 1
  pool.remove(worn)
  expect pool.insert(2) != worn
}

test "a key from another pool finds nothing in a vacant or missing slot" {
  var pool = Pool<Int>.new()
  pool.remove(pool.insert(1))
  expect pool.find(Key { id: 0, generation: 1 }) is none
  expect pool.find(Key { id: 9, generation: 0 }) is none
}

pub fn count_slots<T: Owned>(pool: Pool<T>) -> Size { pool.slots.size }

pub fn used_ids<T: Owned>(pool: Pool<T>) -> List<Id<T>> {
  List
    .filled_by(pool.slots.size, at => Id<T>(u32(at)))
    .filter(id => pool.slots[Int(id)].contents is :used(_))
}
