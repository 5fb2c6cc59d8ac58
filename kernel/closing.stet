// What happens to a closed handle, and how any node leaves the tree.
//
// A closed handle stops working at once, and no longer keeps its object. As for its node:
// - If it's a leaf, it's removed.
// - If its only child was sent, and its mod also has a node above it, it's forgotten. It's removed,
//   and that child takes its place. The host's handles are never forgotten.
// - Otherwise it stays, or a mod could hide what it had passed on by closing its own handle. If it
//   later becomes one of the first two kinds, it's spent, and waits in a list for a cleanup step.
//
// A node counts against its holder for as long as it's in the tree. However it leaves, it's
// reported as a Removed, which the kernel passes to `release` to give that room back.
part of tree

// The handle's node is removed if it has no descendants, or if it can be forgotten. Otherwise it
// stays on record, and the result is none.
pub fn Tree.close(edit self, id: Id<Node<T>>) -> ignorable Removed<T>? {
  proved require @is_valid() and @is_usable(id)
  claim @is_valid() and @follows(old self) and @only_loses(old self, id)
  claim (result is none) == (old self).must_stay(id)
  claim if result is some(removed) {
    removed.holder == (old self).holder_at(id)
      and identical(removed.access, (old self).access_at(id))
  }

  claim @has_moved_node(old self, result?.holder, none)

  if @can_go(id) { return @remove_node(id) }

  @nodes.at(id).state = :closed
  prove @same_families(old self)
    and @same_listings(old self, none)
    and @only_record_differs(old self, id)
  prove (old self).record(id) is some(was)
    and identical(@record(id), Record { ..was, state: :closed })
  proof nodes_after_change(old self, self, id)
  none
}

// Whether the node needn't stay once it's closed. That's so if it's a leaf, or if it was only sent
// on, and is neither the host's nor an arrival. Unloading its holder needs an arrival to find what
// came through that mod. A root is one too, so a history keeps its creation.
fn Tree.can_go(self, id: Id<Node<T>>) -> Bool {
  proved require @is_sound()
  claim result == not @must_stay(id)

  proof {
    childless_is_leaf(self, id)
    lone_child_is_only(self, id)
  }

  node = @nodes.at(id)
  first_child = node.first_child else return true
  if node.is_arrival or node.holder == host { return false }
  child = @nodes.at(first_child)
  child.origin == :sent and child.next_sibling is none
}

// Only a change in its children can leave a node spent, so each removal ends with this.
fn Tree.queue_if_spent(edit self, id: Id<Node<T>>) {
  proved require @is_sound() and @spent_are_right(id)
  claim @is_valid() and @follows(old self) and @same_handles(old self)
  claim @same_node_counts(old self) and @work_left() == (old self).work_left()

  if @nodes.at(id).state == :closed and @can_go(id) {
    @mark_spent(id)
    proof spending_keeps_tree(old self, self, id)
  }
}

fn Tree.mark_spent(edit self, id: Id<Node<T>>) {
  proved require @is_linked()
  claim @is_linked() and @only_record_differs(old self, id)
  claim (old self).record(id) is some(was)
    and identical(@record(id), Record { ..was, state: :spent })

  @leave_list(id)
  @nodes.at(id).state = :spent
  @join_list(id)
}

// Removes one spent node, if there is one. That may leave its parent spent, so a long line of
// closed handles goes one call at a time. They go in the order that they became spent, so nothing
// that a mod does later can delay one.
pub fn Tree.remove_spent(edit self) -> ignorable Removed<T>? {
  proved require @is_valid()
  claim @is_valid() and @follows(old self) and @same_handles(old self)
  claim if (old self).has_spent() { @has_shrunk(old self) } else { identical(self, old self) }
  claim result?.access is none and @has_moved_node(old self, result?.holder, none)
  claim Tree.remove_node.calls.size <= 1

  id = try @last_spent
  prove @listing(id) is some(listing) and listing.list is none and @record(id)?.state == :spent
  @remove_node(id)
}

// Removes a handle in a message that will never be delivered, unless it has already gone.
pub fn Tree.discard(edit self, handle: Key<Node<T>>) -> Removed<T>? {
  proved require @is_valid()
  claim @is_valid() and @follows(old self)
  claim if (old self).standing(handle) is some(was) { was.is_in_message and result is not none }
  claim if result is some(removed) {
    (old self).key_at(handle.id) == handle
      and removed.access is not none
      and identical((old self).access_at(handle.id), removed.access)
      and @only_loses(old self, handle.id)
      and @has_shrunk(old self)
  } else {
    identical(self, old self)
  }

  claim @has_moved_node(old self, result?.holder, none)
  claim Tree.remove_node.calls.size <= 1

  id = try @nodes.find(handle)
  if @nodes.at(id).state != :in_message { panic("a delivered handle is in no message") }
  @remove_node(id)
}

// Every node leaves the tree through here. It's a leaf, or else it's being forgotten, and its only
// child takes its place. No other descendant is visited, since they link only to arrivals and their
// own parents. The node may have been cut off, since a step has no time to find that out.
// Without `inline`, closing and revoking are a few percent slower.
inline fn Tree.remove_node(edit self, id: Id<Node<T>>) -> Removed<T> {
  proved require @is_valid() and @can_be_removed(id)
  claim @is_valid() and @follows(old self) and @only_loses(old self, id)
  claim identical(result.access, (old self).access_at(id)) and @has_shrunk(old self)
  claim result.holder == (old self).holder_at(id) and @has_moved_node(old self, result.holder, none)

  @move_walk_off(id)
  @leave_list(id)
  node = @leave_family(id)
  if node.span is some(span) { @spans.remove(span) }
  proof removing_keeps_tree(old self, self, id)
  proof nodes_after_change(old self, self, id)
  if node.parent is some(parent) { @queue_if_spent(parent) }
  access = if node.state is :held | :in_message { some(node.access) } else { none }
  Removed { holder: node.holder, access }
}
