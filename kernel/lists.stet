// The raw links of the tree's two kinds of list. A family is a node's children, newest first. The
// other kind is a mod's table, or the list of spent nodes. These functions keep just the links
// right (proofs/links.stet), and leave the tree's other rules to their callers.
part of tree

// Puts a new node in the pool, in front of its siblings.
fn Tree.join_family(edit self, node: Node<T>) -> Id<Node<T>> {
  proved require @children_are_linked() and @can_be_first_child(node)
  claim @children_are_linked() and @has_gained(old self, result, node)
  claim @same_listings(old self, result) and (old self).listing(result) is none

  id = @nodes.insert(node)
  @births = proof_only(@births.with_newest(u32(id)))
  if node.next_sibling is some(next) { @nodes.at(next).previous_sibling = id }
  if node.parent is some(parent) { @nodes.at(parent).first_child = id }
  id
}

// Takes a node out of the pool. If it has a child, which must be its only one, that takes its place
// among its siblings. Otherwise they close the gap.
fn Tree.leave_family(edit self, id: Id<Node<T>>) -> Node<T> {
  proved require @children_are_linked()
  proved require @is_leaf(id) or any child: Id<Node<T>> { @is_only_child(child, id) }
  claim @children_are_linked() and @has_removed(old self, id)
  claim @same_listings(old self, id) and @listing(id) is none
  claim identical((old self).record(id), record_of((old self).key_at(id), result))
  claim @nodes.size == old @nodes.size - 1

  proof {
    childless_is_leaf(self, id)
    lone_child_is_only(self, id)
  }

  prove every other: Id<Node<T>> { @family(other)?.parent == @record(other)?.parent }
  node = @nodes.remove(id)
  if node.first_child is some(child) {
    @births = proof_only(@births.with_age_of(u32(child), u32(id)))
    @nodes.at(child).parent = node.parent
    @link_siblings(node.parent, node.previous_sibling, child)
    @link_siblings(node.parent, child, node.next_sibling)
    prove @has_handed_place(old self, id, child)
    proof handing_place_keeps_links(old self, self, id, child)
  } else {
    @link_siblings(node.parent, node.previous_sibling, node.next_sibling)
    proof closing_gap_keeps_links(old self, self, id)
  }

  node
}

// Makes two of a parent's children neighbors. None stands for the start or the end of the list.
fn Tree.link_siblings(edit self, parent: Id<Node<T>>?, previous: Id<Node<T>>?, next: Id<Node<T>>?) {
  claim @same_records(old self, none) and @same_listings(old self, none)

  if next is some(id) { @nodes.at(id).previous_sibling = previous }
  if previous is some(id) {
    @nodes.at(id).next_sibling = next
  } else if parent is some(id) {
    @nodes.at(id).first_child = next
  }
}

// Each node is in one list: that of the spent nodes, or else its holder's table. This makes another
// node the first in that list, and returns the one that was.
fn Tree.replace_first(edit self, member: Id<Node<T>>, first: Id<Node<T>>?) -> Id<Node<T>>? {
  if @nodes.at(member).state == :spent { return replace(edit @first_spent, first) }
  holder = @nodes.at(member).holder
  replace(edit @tables[Int(holder)].first, first)
}

fn Tree.join_list(edit self, id: Id<Node<T>>) {
  proved require @lists_are_linked(id)
  claim @lists_are_linked(none) and @only_lists_differ(old self)

  @joinings = proof_only(@joinings.with_newest(u32(id)))
  next = @replace_first(id, id)
  prove (old self).listing(id) is some(listing) and next == (old self).first_in(listing.list)
  @nodes.at(id).previous_in_list = none
  @nodes.at(id).next_in_list = next
  if next is some(other) {
    @nodes.at(other).previous_in_list = id
  } else if @nodes.at(id).state == :spent {
    @last_spent = id
  }
}

fn Tree.leave_list(edit self, id: Id<Node<T>>) {
  proved require @lists_are_linked(none)
  claim @lists_are_linked(id) and @only_lists_differ(old self)

  previous = @nodes.at(id).previous_in_list
  next = @nodes.at(id).next_in_list
  if next is some(other) {
    @nodes.at(other).previous_in_list = previous
  } else if @last_spent == id {
    @last_spent = previous
  }

  if previous is some(other) {
    @nodes.at(other).next_in_list = next
  } else {
    _ = @replace_first(id, next)
  }
}
