// The words that the kernel's claims use for what a handle can do, and for how that may change.
// None of this exists at run time.
part of tree

// A handle that works: it's in its holder's table, or else in a message from that mod.
pub spec data Standing<T: Plain> {
  access: T,
  holder: ModId,
  is_in_message: Bool,
  lineage: Lineage<T>,
}

// It's none once the handle has been closed, or any revocation has started that covers it.
pub spec fn Tree.standing(self, handle: Key<Node<T>>) -> Standing<T>? {
  Record { key, access, holder, state, .. } = try @record(handle.id)
  if key != handle or state is :closed | :spent or @is_cut_off(handle.id) { return none }
  Standing { access, holder, is_in_message: state == :in_message, lineage: @lineage(handle.id) }
}

// What a mod may do with a handle, if that's in its own table and works.
pub spec fn Tree.access_for(self, mod: ModId, handle: Key<Node<T>>) -> T? {
  Standing { access, holder, is_in_message, .. } = try @standing(handle)
  if holder == mod and not is_in_message { access } else { none }
}

// The handle in this slot, which may be one that a revocation has yet to remove.
pub spec fn Tree.access_at(self, id: Id<Node<T>>) -> T? {
  record = try @record(id)
  if record.state is :held | :in_message { record.access } else { none }
}

// Whom the node in this slot counts against, whether it's held, in a message, closed or revoked.
pub spec fn Tree.holder_at(self, id: Id<Node<T>>) -> ModId? { @record(id)?.holder }

// Whether the mod has a table, or had one until it was unloaded.
pub spec fn Tree.has_had_table(self, mod: ModId) -> Bool { Int(mod) < @tables.size }

pub spec fn Tree.key_at(self, id: Id<Node<T>>) -> Key<Node<T>> { @nodes.key_at(id) }

pub spec fn Tree.is_usable(self, id: Id<Node<T>>) -> Bool {
  @record(id)?.state == :held and not @is_cut_off(id)
}

// Whether the handle has to stay on record even if it's closed.
pub spec fn Tree.must_stay(self, id: Id<Node<T>>) -> Bool {
  not @is_leaf(id) and not @can_be_forgotten(id)
}

// No closed handle is on record that needn't be.
pub spec fn Tree.is_tidy(self) -> Bool {
  every id: Id<Node<T>> {
    if @record(id)?.state is some(:closed | :spent) { @must_stay(id) }
  }
}

spec fn Tree.can_be_forgotten(self, id: Id<Node<T>>) -> Bool {
  @was_only_sent_on(id) and @holder_at(id) != host and @has_come_before(id)
}

// Just one handle on record counts as made directly from this one, and it was sent.
spec fn Tree.was_only_sent_on(self, id: Id<Node<T>>) -> Bool {
  any child: Id<Node<T>> {
    @is_only_child(child, id) and @record(child)?.origin == :sent
  }
}

// Whether the handle's holder also had one of its ancestors.
spec fn Tree.has_come_before(self, id: Id<Node<T>>) -> Bool {
  @record(id) is some(record) and @lineage_below(record.parent).mods.has(record.holder)
}

// What every change keeps to. A handle that has stopped working never works again, one that works
// keeps its access, its ancestors and the mods that it came through, and no revocation is
// forgotten.
pub spec fn Tree.follows(self, before: Tree<T>) -> Bool {
  before.targets.is_prefix_of(@targets)
    and before.finished_count <= @finished_count
    and every handle: Key<Node<T>> {
      if before.has_issued(handle) {
        @has_issued(handle)
          and if @standing(handle) is some(now) {
            before.standing(handle) is some(was)
              and identical(now.access, was.access)
              and now.lineage.handles == was.lineage.handles
              and every mod: ModId { now.lineage.mods.has(mod) or not was.lineage.mods.has(mod) }
          }
      }
    }
}

pub spec fn Tree.same_standings(self, before: Tree<T>, changed: Key<Node<T>>?) -> Bool {
  every handle: Key<Node<T>> {
    handle == changed or identical(@standing(handle), before.standing(handle))
  }
}

pub spec fn Tree.same_accesses(self, before: Tree<T>, changed: Id<Node<T>>?) -> Bool {
  every id: Id<Node<T>> {
    id == changed or identical(@access_at(id), before.access_at(id))
  }
}

pub spec fn Tree.same_handles(self, before: Tree<T>) -> Bool {
  @same_standings(before, none) and @same_accesses(before, none)
}

pub spec fn Tree.only_gains(self, before: Tree<T>, handle: Key<Node<T>>) -> Bool {
  not before.has_issued(handle)
    and before.access_at(handle.id) is none
    and @same_standings(before, handle)
    and @same_accesses(before, handle.id)
}

pub spec fn Tree.only_loses(self, before: Tree<T>, id: Id<Node<T>>) -> Bool {
  @standing(before.key_at(id)) is none
    and @access_at(id) is none
    and @same_standings(before, before.key_at(id))
    and @same_accesses(before, id)
}

// The handle has gone from a message to this mod's table, which is now in its lineage.
pub spec fn Tree.has_delivered(
  self,
  before: Tree<T>,
  handle: Key<Node<T>>,
  receiver: ModId,
) -> Bool {
  was = before.standing(handle) else return false
  now = @standing(handle) else return false
  was.is_in_message
    and not now.is_in_message
    and now.holder == receiver
    and @same_standings(before, handle)
    and @same_accesses(before, none)
    and now.lineage.has_reached(was.lineage, receiver)
}

pub spec fn Lineage.has_reached(self, before: Lineage<T>, receiver: ModId) -> Bool {
  every mod: ModId { @mods.has(mod) == (mod == receiver or before.mods.has(mod)) }
}

// All the handles that the target covers have stopped working, and no other has changed.
pub spec fn Tree.has_revoked(self, before: Tree<T>, target: Target<T>) -> Bool {
  @same_accesses(before, none) and every handle: Key<Node<T>> {
    if before.standing(handle) is some(was) and not was.lineage.is_covered_by(target) {
      identical(@standing(handle), was)
    } else {
      @standing(handle) is none
    }
  }
}

// No handle that the revocation covers is in the tree, whether in a table or in a message.
pub spec fn Tree.has_nothing_left_of(self, revocation: Revocation) -> Bool {
  target = @target_of(revocation) else return true
  every handle: Key<Node<T>> { not @is_under(handle, target) }
}
