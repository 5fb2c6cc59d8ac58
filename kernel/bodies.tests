import ./core { Memory }

type Step = store(u8) | release(u8)

test "each body reads back as it was stored, and released blocks are reused" (steps: List<Step>) {
  var bodies = Bodies.new(), kept = List<(Chain, List<u8>)>(), most = 0
  for number, step in steps {
    match step {
      :store(size) => {
        body = List.filled_by(size, at => u8.wrap(number * 7 + at))
        kept.push((bodies.store(body), body))
      }
      :release(pick) => if not kept.is_empty() {
        bodies.release(kept.remove(Int(pick) % kept.size).0)
      }
    }

    for (chain, body) in kept { expect bodies.read(chain) == body }
    most = max(most, kept.sum(entry => entry.1.size.ceil_div(block_size)))
    expect bodies.blocks.size == most
  }
}

pub fn measure(bodies: Bodies, edit memory: Memory) { memory.body_blocks = bodies.blocks.size }
