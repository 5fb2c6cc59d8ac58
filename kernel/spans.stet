// Says whether a handle is below one that's being revoked, in logarithmic time at worst. Following
// the handle's parents would take as long as its history, and a mod can make that any length.
//
// Think of a derivation tree written out as nested brackets. A span is one pair of brackets, and a
// subtree is everything between them. The brackets are kept in order as the leaves of a B-tree, one
// for each object. To cut a span, we mark the few entries of the B-tree that together cover it, and
// a span is cut if any entry above its opening bracket is marked.
//
// Nothing is ever added inside a span that's cut, so a marked block never has to be split.
part proofs/layout

import ./pool { Id, Pool }
import ./proofs/notes { Notes }

const block_capacity = 16

// Blocks are freed when they're empty, and never merged. A block that has been split takes eight
// more entries to fill again, so a B-tree would need over 2^64 insertions to get this tall.
const max_height = 24

type Entry = opening(Id<Span>) | closing(Id<Span>) | block(Id<Block>)

// Where an entry is. Only a B-tree's root has no parent.
type Link { parent: Id<Block>? = none, is_marked: Bool = false }

pub type Span { opening: Link = Link {}, closing: Link = Link {} }

type EntryCount = u8 where it <= block_capacity
type Block { link: Link = Link {}, size: EntryCount, entries: [Entry; block_capacity] }

pub type Spans {
  spans: Pool<Span> = Pool.new(),
  blocks: Pool<Block> = Pool.new(),
  layout: ProofOnly<Layout> = proof_only(Layout { extents: Notes.new(none), end: 0 }),
}

pub fn Spans.new() -> Spans {
  claim result.is_valid()

  Spans {}
}

// Adds an empty span directly inside another, which mustn't be cut, or else starts a new B-tree.
pub fn Spans.add(edit self, outer: Id<Span>?) -> Id<Span> {
  proved require @is_valid() and if outer is some(around) { @has(around) and not @was_cut(around) }
  claim @is_valid() and @keeps_other_spans(old self, result)
  claim @has(result) and not (old self).has(result) and not @was_cut(result)
  claim @is_directly_inside(old self, result, outer)

  span = @new_span()
  if outer is some(around) {
    @add_bracket(:opening(around), :opening(span))
  } else {
    @start_tree(:opening(span))
  }

  @add_bracket(:opening(span), :closing(span))
  prove @has_added(old self, span, outer)
  span
}

// Any spans inside it stay where they are.
pub fn Spans.remove(edit self, span: Id<Span>) {
  proved require @is_valid() and @has(span)
  claim @is_valid() and @keeps_other_spans(old self, span)

  @remove_bracket(:opening(span))
  @remove_bracket(:closing(span))
  spec before = self
  @spans.remove(span)
  prove every entry: Entry {
    entry == :opening(span) or entry == :closing(span) or @link_of(entry) == before.link_of(entry)
  }

  prove @same_entries(before, none) and @same_marks(before)
}

// Cuts a span and all those inside it.
pub fn Spans.cut(edit self, span: Id<Span>) {
  proved require @is_valid() and @has(span)
  claim @is_valid() and @same_nesting(old self)
  claim every other: Id<Span> {
    @was_cut(other) == ((old self).was_cut(other) or @is_inside(other, span))
  }

  var low = Entry.opening(span), high = Entry.closing(span)
  @mark_entry(low)
  @mark_entry(high)

  // All brackets are at the same depth, so the two sides climb in step until they meet.
  loop {
    invariant @is_laid_out(none) and @only_marks_differ(old self)
    invariant @has_cut_ends(old self, span, low, high)

    (low_block, low_position) = @place(low)
    (high_block, high_position) = @place(high)
    if low_block == high_block { return @mark(low_block, low_position + 1, high_position) }

    @mark(low_block, low_position + 1, @blocks.at(low_block).size)
    @mark(high_block, 0, high_position)
    low = :block(low_block)
    high = :block(high_block)
  }
}

pub fn Spans.is_cut(self, span: Id<Span>) -> Bool {
  proved require @is_valid() and @has(span)
  claim result == @was_cut(span)

  spec point = @point(:opening(span)) else 0
  spec var entry = Entry.opening(span)
  var link = @spans.at(span).opening
  while not link.is_marked {
    invariant @link_of(entry) == link and @is_clear_below(entry, point)

    parent = link.parent else return false
    spec entry = Entry.block(parent)
    link = @blocks.at(parent).link
  }

  true
}

fn Spans.link(self, entry: Entry) -> edit Link {
  match entry {
    :opening(span) => @spans.at(span).opening
    :closing(span) => @spans.at(span).closing
    :block(block) => @blocks.at(block).link
  }
}

// The block that has this entry, and its position there.
inline fn Spans.place(self, entry: Entry) -> (Id<Block>, Int) {
  claim @parent(entry) == result.0 and @entries_of(result.0).get(result.1) == entry

  id = @link(entry).parent else panic("a root is in no block")
  block = @blocks.at(id)
  for position in 0..Int(block.size) {
    if block.entries[position] == entry { return (id, position) }
  }

  panic("an entry isn't in its parent")
}

fn Spans.mark(edit self, block: Id<Block>, start: Int, end: Int) {
  proved require @is_laid_out(none) and @extent(:block(block)) is not none
  proved require 0 <= start <= end <= @entries_of(block).size
  claim @is_laid_out(none) and @only_marks_differ(old self)
  claim @has_cut(old self, (old self).gap_start(block, start), (old self).gap_end(block, end))

  for position in start..end {
    entry = @blocks.at(block).entries[position]
    prove entry == @entries_of(block)[position]
    @mark_entry(entry)
  }

  proof marking_cuts_the_gap(old self, self, block, start, end)
}

fn Spans.mark_entry(edit self, entry: Entry) {
  claim @only_marks_differ(old self) and @has_marked(old self, [entry])

  @link(entry).is_marked = true
}

fn Spans.new_span(edit self) -> Id<Span> {
  proved require @is_laid_out(none)
  claim @is_laid_out(none) and @same_cuts(old self, none)
  claim @is_new_bracket(:opening(result)) and @is_new_bracket(:closing(result))

  span = @spans.insert(Span {})
  proof {
    prove every entry: Entry {
      @link_of(entry)
        == if entry == :opening(span) or entry == :closing(span) {
          Link {}
        } else {
          (old self).link_of(entry)
        }
    }

    prove (old self).link_of(:opening(span)) is none and (old self).link_of(:closing(span)) is none
    prove @same_entries(old self, none) and @same_marks(old self)
  }

  span
}

// Makes a bracket the root of a new B-tree. This does nothing at run time.
fn Spans.start_tree(edit self, bracket: Entry) {
  proved require @is_laid_out(none) and @is_new_bracket(bracket)
  claim @is_laid_out(none) and @same_marks(old self) and @same_points(old self, bracket)
  claim @point(bracket) == old @layout.end and not @bracket_is_cut(bracket)
  claim @same_links(old self, none) and @same_cuts(old self, bracket)

  @layout = proof_only(
    @layout.with_extent(bracket, Extent { start: @layout.end, end: @layout.end + 1, level: 0 })
  )
}

fn Spans.add_bracket(edit self, neighbor: Entry, bracket: Entry) {
  proved require @is_laid_out(none) and @is_new_bracket(bracket)
  proved require @point(neighbor) is not none and not @bracket_is_cut(neighbor)
  claim @is_laid_out(none) and @has_made_room(old self, neighbor, bracket)
  claim @same_cuts(old self, bracket) and not @bracket_is_cut(bracket)
  claim every other: Entry {
    if other != bracket and (old self).is_new_bracket(other) { @is_new_bracket(other) }
  }

  @layout = proof_only(@layout.with_room(neighbor, bracket))
  proof making_room_keeps_layout(old self, self, neighbor, bracket)
  @insert_after(neighbor, bracket)
}

fn Spans.insert_after(edit self, neighbor: Entry, new_entry: Entry) {
  proved require @is_laid_out(new_entry) and @is_ready_to_follow(new_entry, neighbor)
  proved require @point(neighbor) is some(point) and not @is_cut_at(point)
  claim @is_laid_out(none) and @same_marks(old self) and @same_points(old self, none)
  claim @leaves_new_brackets(old self)

  spec point = @point(neighbor) else 0
  var anchor = neighbor, entry = new_entry
  while @link(anchor).parent is not none {
    invariant @is_laid_out(entry) and @is_ready_to_follow(entry, anchor)
    invariant @same_marks(old self)
      and @same_points(old self, none)
      and @leaves_new_brackets(old self)
    invariant @extent(anchor) is some(left)
      and @extent(entry) is some(right)
      and left.start <= point < right.end

    id = @put_after(anchor, entry)
    if @blocks.at(id).size < block_capacity { return }

    // The block is full, so its second half becomes a new entry of the level above.
    prove (old self).marked_extent(:block(id)) == @marked_extent(:block(id))
      and not @is_marked(:block(id))
    anchor = :block(id)
    entry = :block(@split(id))
  }

  @add_root(anchor, entry)
}

// Adds an entry to its neighbor's block, which is returned.
fn Spans.put_after(edit self, neighbor: Entry, entry: Entry) -> Id<Block> {
  proved require @is_laid_out(entry) and @is_ready_to_follow(entry, neighbor)
  claim @is_laid_out(none) and @same_marks(old self)
  claim @parent(neighbor) == result and @parent(entry) == result
  claim @leaves_new_brackets(old self)

  (id, position) = @place(neighbor)
  @link(entry).parent = id
  @blocks.at(id).insert(position + 1, entry)
  proof {
    prove @link_of(entry) == Link { parent: id, is_marked: (old self).is_marked(entry) }
    inserting_keeps_layout(old self, self, id, position, entry)
  }

  id
}

// Moves the second half of a full block to a new one, which is returned.
fn Spans.split(edit self, id: Id<Block>) -> Id<Block> {
  proved require @is_laid_out(none) and @entries_of(id).size == block_capacity
  proved require not @is_marked(:block(id))
  claim @is_laid_out(:block(result)) and @is_ready_to_follow(:block(result), :block(id))
  claim @same_marks(old self) and @same_points(old self, none)
  claim @extent(:block(id))?.start == (old self).extent(:block(id))?.start
  claim @extent(:block(result))?.end == (old self).extent(:block(id))?.end
  claim @leaves_new_brackets(old self)

  edit block = @blocks.at(id)
  block.size = block_capacity / 2
  entries = block.entries
  prove @same_links(old self, none) and @same_entries(old self, id)
  prove @entries_of(id) == (old self).entries_of(id)[..block_capacity / 2]
  second = @add_block(entries[block_capacity / 2..])
  @layout = proof_only((old self).split_layout(id, second))
  proof splitting_keeps_layout(old self, self, id, second)
  second
}

// Makes a B-tree taller, by putting its root and a new entry in a block.
fn Spans.add_root(edit self, root: Entry, entry: Entry) {
  proved require @is_laid_out(entry) and @is_ready_to_follow(entry, root) and @parent(root) is none
  claim @is_laid_out(none) and @same_marks(old self) and @same_points(old self, none)
  claim @leaves_new_brackets(old self)

  _id = @add_block([root, entry])
  @layout = proof_only(@layout.with_extent(:block(_id), @extent_above(root, entry)))
}

fn Spans.add_block(edit self, entries: [Entry]) -> Id<Block> {
  proved require every entry in entries { @link_of(entry) is not none }
  claim (old self).link_of(:block(result)) is none and @has_adopted(old self, result, entries)
  claim @entries_of(result) == entries and @same_entries(old self, result)

  id = @blocks.insert(Block { size: u8(entries.size), entries: [entries[0]; block_capacity] })
  for position, entry in entries {
    invariant @has_adopted(old self, id, entries[..position]) and @same_entries(old self, id)
    invariant @entries_of(id).size == entries.size
      and every i in 0..position { @entries_of(id)[i] == entries[i] }

    @blocks.at(id).entries[position] = entry
    @link(entry).parent = id
  }

  id
}

// Takes a bracket out of its block, and frees each block that this leaves empty.
fn Spans.remove_bracket(edit self, bracket: Entry) {
  proved require @is_laid_out(none) and @point(bracket) is not none
  claim @is_laid_out(none) and @extent(bracket) is none
  claim @same_points(old self, bracket) and @same_cuts(old self, bracket)

  var id = @take_out(bracket)
  for _ in 0..max_height {
    invariant @is_laid_out(none) and @extent(bracket) is none and @extent(:block(id)) is not none

    if @blocks.at(id).size > 0 { return }

    empty = id
    prove @entries_of(empty).size == 0
    is_root = @blocks.at(id).link.parent is none
    if not is_root { id = @take_out(:block(empty)) }
    @free_block(empty)
    if is_root { return }
  }

  panic("a B-tree is taller than it could have grown")
}

// Removes a bracket or an empty block from its parent, which is returned.
fn Spans.take_out(edit self, entry: Entry) -> Id<Block> {
  proved require @is_laid_out(none) and @extent(entry) is not none
  proved require if entry is :block(empty) { @entries_of(empty).size == 0 }
  claim @is_laid_out(none) and @extent(entry) is none and @extent(:block(result)) is not none
  claim @same_points(old self, entry)
    and @same_cuts(old self, entry)
    and @same_entries(old self, result)

  (id, position) = @place(entry)
  @blocks.at(id).remove(position)
  @layout = proof_only(@layout.with_extent(entry, none))
  proof {
    removing_keeps_layout(old self, self, id, position, entry)
    taking_out_keeps_cuts(old self, self, entry)
  }

  id
}

fn Spans.free_block(edit self, id: Id<Block>) {
  proved require @is_laid_out(none) and @entries_of(id).size == 0
  proved require @extent(:block(id)) is none or @parent(:block(id)) is none
  claim @is_laid_out(none) and @same_points(old self, none) and @same_cuts(old self, none)
  claim every entry: Entry {
    entry == :block(id) or @extent(entry) == (old self).extent(entry)
  }

  @blocks.remove(id)
  @layout = proof_only(@layout.with_extent(:block(id), none))
  proof {
    prove @same_links(old self, :block(id)) and @same_entries(old self, none)
    taking_out_keeps_cuts(old self, self, :block(id))
  }
}

fn Block.insert(edit self, position: Int, entry: Entry) {
  proved require 0 <= position <= @size
  claim is_inserted(@entries[..@size], (old @entries)[..old @size], position, entry)
  claim @link == old @link

  for i in reverse position..Int(@size) { @entries[i + 1] = @entries[i] }

  @entries[position] = entry
  @size += 1
}

fn Block.remove(edit self, position: Int) {
  proved require 0 <= position < @size
  claim is_inserted(
    (old @entries)[..old @size],
    @entries[..@size],
    position,
    (old @entries)[position],
  )
  claim @link == old @link

  @size -= 1
  for i in position..Int(@size) { @entries[i] = @entries[i + 1] }
}
