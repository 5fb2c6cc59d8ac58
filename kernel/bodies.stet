// The bytes of the undelivered messages. Freeing a List would take a time that grows with its size,
// so a body is a chain of blocks, which is put back on the vacant list whole.
import ./pool { Id }

// With its link, a block takes 64 bytes.
const block_size = 60

type Block { bytes: [u8; block_size] = [0; block_size], next: Id<Block>? = none }

// An empty body has no blocks.
pub type Chain { pub readonly size: Size, first: Id<Block>? = none, last: Id<Block>? = none }

pub type Bodies { blocks: List<Block> = [], first_vacant: Id<Block>? = none }

pub fn Bodies.new() -> Bodies { Bodies {} }

pub fn Bodies.store(edit self, body: [u8]) -> Chain {
  claim result.size == body.size

  var chain = Chain { size: body.size }
  for piece in body.chunks(block_size) {
    id = @take_block()
    @blocks[Int(id)].bytes[..piece.size].copy_from(piece)
    if chain.last is some(last) { @blocks[Int(last)].next = id } else { chain.first = id }
    chain.last = id
  }

  chain
}

pub fn Bodies.read(self, chain: Chain) -> List<u8> {
  var body = List<u8>(), at = chain.first
  body.reserve(chain.size)
  while at is some(id) {
    block = @blocks[Int(id)]
    body.extend(block.bytes[..min(block_size, chain.size - body.size)])
    at = block.next
  }

  body
}

// Lets later bodies use the chain's blocks. It mustn't be read or released again.
pub fn Bodies.release(edit self, chain: Chain) {
  last = chain.last else return
  @blocks[Int(last)].next = replace(edit @first_vacant, chain.first)
}

fn Bodies.take_block(edit self) -> Id<Block> {
  id = @first_vacant else {
    @blocks.push(Block {})
    return Id<Block>(u32(@blocks.size - 1))
  }

  @first_vacant = @blocks[Int(id)].next.take()
  id
}
