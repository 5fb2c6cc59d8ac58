// Says whether a handle is below one that's being revoked, in logarithmic time at worst. Following
// the handle's parents would take as long as its history, and a mod can make that any length.
//
// Think of a derivation tree written out as nested brackets. A span is one pair of brackets, and a
// subtree is everything between them. The brackets are kept in order as the leaves of a B-tree, one
// for each object. To cut a span, we mark the few entries of the B-tree that together cover it, and
// a span is cut if any entry above its opening bracket is marked.
//
// Nothing is ever added inside a span that's cut, so a marked block never has to be split.
import ./pool { Id, Pool }

const block_capacity = 16

// Blocks are freed when they're empty, and never merged. A block that has been split takes eight
// more entries to fill again, so a B-tree would need over 2^64 insertions to get this tall.
const max_height = 24

type Entry = opening(Id<Span>) | closing(Id<Span>) | block(Id<Block>)

// Where an entry is. Only a B-tree's root has no parent.
type Link { parent: Id<Block>? = none, is_marked: Bool = false }

pub type Span { opening: Link = Link {}, closing: Link = Link {} }

type EntryCount = u8 where it <= block_capacity
type Block { link: Link = Link {}, size: EntryCount, entries: [Entry; block_capacity] }

pub type Spans { spans: Pool<Span> = Pool.new(), blocks: Pool<Block> = Pool.new() }

pub fn Spans.new() -> Spans { Spans {} }

// Adds an empty span directly inside another, which mustn't be cut, or else starts a new B-tree.
pub fn Spans.add(edit self, outer: Id<Span>?) -> Id<Span> {
  span = @spans.insert(Span {})
  if outer is some(around) { @insert_after(:opening(around), :opening(span)) }
  @insert_after(:opening(span), :closing(span))
  span
}

// The span must have none left inside it.
pub fn Spans.remove(edit self, span: Id<Span>) {
  @remove_bracket(:opening(span))
  @remove_bracket(:closing(span))
  @spans.remove(span)
}

// Cuts a span and all those inside it.
pub fn Spans.cut(edit self, span: Id<Span>) {
  var low = Entry.opening(span), high = Entry.closing(span)
  @link(low).is_marked = true
  @link(high).is_marked = true

  // All brackets are at the same depth, so the two sides climb in step until they meet.
  loop {
    (low_block, low_position) = @place(low)
    (high_block, high_position) = @place(high)
    if low_block == high_block { return @mark(low_block, low_position + 1, high_position) }

    @mark(low_block, low_position + 1, @blocks.at(low_block).size)
    @mark(high_block, 0, high_position)
    low = :block(low_block)
    high = :block(high_block)
  }
}

pub fn Spans.is_cut(self, span: Id<Span>) -> Bool {
  var link = @spans.at(span).opening
  while not link.is_marked { link = @blocks.at(link.parent else return false).link }
  true
}

pub fn Spans.is_empty(self) -> Bool { @spans.size == 0 and @blocks.size == 0 }

fn Spans.link(self, entry: Entry) -> edit Link {
  match entry {
    :opening(span) => @spans.at(span).opening
    :closing(span) => @spans.at(span).closing
    :block(block) => @blocks.at(block).link
  }
}

// The block that has this entry, and its position there.
fn Spans.place(self, entry: Entry) -> (Id<Block>, Int) {
  id = @link(entry).parent else panic("a root is in no block")
  block = @blocks.at(id)
  for position in 0..Int(block.size) {
    if block.entries[position] == entry { return (id, position) }
  }

  panic("an entry isn't in its parent")
}

fn Spans.mark(edit self, block: Id<Block>, start: Int, end: Int) {
  for position in start..end {
    entry = @blocks.at(block).entries[position]
    @link(entry).is_marked = true
  }
}

fn Spans.insert_after(edit self, neighbor: Entry, new_entry: Entry) {
  var anchor = neighbor, entry = new_entry
  while @link(anchor).parent is not none {
    (id, position) = @place(anchor)
    @link(entry).parent = id
    edit block = @blocks.at(id)
    for i in reverse position + 1..Int(block.size) { block.entries[i + 1] = block.entries[i] }
    block.entries[position + 1] = entry
    block.size += 1
    if block.size < block_capacity { return }

    // The block is full, so its second half becomes a new entry of the level above.
    block.size = block_capacity / 2
    entries = block.entries
    anchor = :block(id)
    entry = :block(@add_block(entries[block_capacity / 2..]))
  }

  _ = @add_block([anchor, entry])
}

fn Spans.add_block(edit self, entries: [Entry]) -> Id<Block> {
  id = @blocks.insert(Block { size: u8(entries.size), entries: [entries[0]; block_capacity] })
  for position, entry in entries {
    @blocks.at(id).entries[position] = entry
    @link(entry).parent = id
  }

  id
}

// Takes a bracket out of its block, and frees each block that this leaves empty.
fn Spans.remove_bracket(edit self, bracket: Entry) {
  var (id, position) = @place(bracket)
  for _ in 0..max_height {
    edit block = @blocks.at(id)
    block.size -= 1
    for i in position..Int(block.size) { block.entries[i] = block.entries[i + 1] }
    if block.size > 0 { return }

    empty = id
    is_root = block.link.parent is none
    if not is_root { (id, position) = @place(:block(empty)) }
    @blocks.remove(empty)
    if is_root { return }
  }

  panic("a B-tree is taller than it could have grown")
}
