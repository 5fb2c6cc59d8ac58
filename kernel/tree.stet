// The derivation tree and the mods' tables, and how handles are made, delivered and looked up.
// closing.stet and revocation.stet have the ways that they end.
//
// Each handle is a node, whose parent is the handle that it was made from. A node is also in one
// list that's threaded through the nodes: its holder's table, or else the list of spent nodes. T is
// what a handle gives access to.
part closing, revocation, lists, standing
part proofs/links, proofs/lineage, proofs/cutoff, proofs/spent, proofs/holders

import ./pool { Id, Key, Pool, slot_count }
import ./proofs/notes { Ages, Notes }
import ./spans { Span, Spans }

pub type ModId = distinct u32

// The game's own table, where regions start. It can't be unloaded.
pub const host: ModId = 0

pub type Origin = created | copied | wrapped | sent | granted

// One entry in a handle's history. The giver is none for the handle that came with the object.
pub data Passing { origin: Origin, giver: ModId?, receiver: ModId }

// A node that has left the tree. It has no access if it was just the record of a closed handle.
pub data Removed<T: Plain> { holder: ModId, access: T? }

// A spent node is a closed one that has since become a leaf, or can now be forgotten, and that's
// waiting for cleanup. A closed node never gains a child, so it can't come to be needed again.
type State = held | in_message | closed | spent

pub type Node<T: Plain> {
  access: T,
  holder: ModId,  // While the handle is in a message, this is the sender.
  origin: Origin,
  state: State,
  is_revoked: Bool = false,  // Only set on the handle where a revocation started.
  span: Id<Span>? = none,
  // A handle is an arrival if its holder held none of its ancestors. Following the links from one
  // arrival to the one before lists each mod in a history once, however long that history is.
  is_arrival: Bool = false,
  earlier_arrival: Id<Node<T>>? = none,
  parent: Id<Node<T>>? = none,
  first_child: Id<Node<T>>? = none,
  next_sibling: Id<Node<T>>? = none,
  previous_sibling: Id<Node<T>>? = none,
  next_in_list: Id<Node<T>>? = none,
  previous_in_list: Id<Node<T>>? = none,
}

type Table<T: Plain> { first: Id<Node<T>>? = none, is_revoked: Bool = false }

pub type Tree<T: Plain> {
  nodes: Pool<Node<T>>,
  tables: List<Table<T>> = [],
  first_spent: Id<Node<T>>? = none,
  last_spent: Id<Node<T>>? = none,  // Nodes join a list at the front, so this has waited longest.
  spans: Spans = Spans.new(),
  pending: Deque<Target<T>>,
  walk: Walk<T>? = none,
  finished_count: Int = 0,
  births: ProofOnly<Ages> = proof_only(Ages.new()),
  joinings: ProofOnly<Ages> = proof_only(Ages.new()),
  lineages: ProofOnly<Notes<Lineage<T>>> = proof_only(Notes.new(Lineage {})),
  targets: ProofOnly<List<Target<T>>> = proof_only([]),
}

pub fn Tree.new() -> Tree<T> {
  claim result.is_valid()
  claim every id: Id<Node<T>> { result.access_at(id) is none }
  claim every mod: ModId { result.nodes_of(mod) == 0 }

  Tree { nodes: Pool.new(), pending: Deque() }
}

pub fn Tree.add_table(edit self) -> ModId {
  proved require @is_valid()
  claim @is_valid() and @follows(old self) and @same_handles(old self)
  claim @has_table(result) and not (old self).has_had_table(result)
  claim every handle: Key<Node<T>> { @access_for(result, handle) is none }
  claim @same_node_counts(old self)

  @tables.push(Table {})
  ModId(u32(@tables.size - 1))
}

// Finds a handle that this mod may use. The methods that take an Id expect one that came from here.
pub fn Tree.find(self, holder: ModId, handle: Key<Node<T>>) -> Id<Node<T>>? {
  proved require @is_valid()
  claim (result is not none) == (@access_for(holder, handle) is not none)
  claim if result is some(id) { id == handle.id and @key_at(id) == handle and @is_usable(id) }

  id = try @nodes.find(handle)
  node = @nodes.at(id)
  if node.state == :held and node.holder == holder and not @is_being_revoked(id) {
    id
  } else {
    none
  }
}

pub fn Tree.access(self, id: Id<Node<T>>) -> T {
  claim if @access_at(id) is some(access) { identical(result, access) }

  @nodes.at(id).access
}

pub fn Tree.holder(self, id: Id<Node<T>>) -> ModId {
  claim result == @holder_at(id)

  @nodes.at(id).holder
}

pub fn Tree.add_root(edit self, holder: ModId, access: T) -> Key<Node<T>> {
  require @has_table(holder)
  proved require @is_valid()
  claim @is_valid() and @follows(old self) and @only_gains(old self, result)
  claim identical(@standing(result), Standing {
    access,
    holder,
    is_in_message: false,
    lineage: Lineage { handles: [result], mods: [holder] },
  })

  claim @has_moved_node(old self, none, holder)

  @nodes.key(@add_leaf(Node { access, holder, origin: :created, state: :held, is_arrival: true }))
}

// Makes a child for the parent's holder. If it's sent or granted, nobody can use it until it's
// delivered.
pub fn Tree.derive(edit self, parent: Id<Node<T>>, origin: Origin, access: T) -> Key<Node<T>> {
  proved require @is_valid() and @is_usable(parent)
  claim @is_valid() and @follows(old self) and @only_gains(old self, result)
  claim (old self).standing((old self).key_at(parent)) is some(giver)
    and identical(@standing(result), Standing {
      access,
      holder: giver.holder,
      is_in_message: origin is :sent | :granted,
      lineage: giver.lineage.with_handle(result, giver.holder),
    })

  claim @has_moved_node(old self, none, (old self).holder_at(parent))

  @ensure_span(parent)
  source = @nodes.at(parent)
  holder = source.holder
  next_sibling = source.first_child
  earlier_arrival = if source.is_arrival { some(parent) } else { source.earlier_arrival }
  state: State = if origin is :sent | :granted { :in_message } else { :held }
  id = @add_leaf(Node { access, holder, origin, state, earlier_arrival, parent, next_sibling })
  @nodes.key(id)
}

// Finds a handle that's in a message, unless it no longer works.
pub fn Tree.find_sent(self, handle: Key<Node<T>>) -> Id<Node<T>>? {
  proved require @is_valid()
  claim (result is not none) == (@standing(handle) is not none)
  claim if result is some(id) {
    id == handle.id and @key_at(id) == handle and @standing(handle)?.is_in_message == true
  }

  id = try @nodes.find(handle)
  if @nodes.at(id).state != :in_message { panic("a handle is only delivered once") }
  if @is_being_revoked(id) { none } else { id }
}

// Moves a handle from a message to the receiver's table.
pub fn Tree.deliver(edit self, id: Id<Node<T>>, receiver: ModId) {
  require @has_table(receiver)
  proved require @is_valid() and @standing(@key_at(id))?.is_in_message == true
  claim @is_valid() and @follows(old self)
  claim @has_delivered(old self, (old self).key_at(id), receiver)
  claim @has_moved_node(old self, (old self).holder_at(id), receiver)

  is_arrival = not @came_through(id, holder => holder == receiver)
  @move_to_table(id, receiver, is_arrival)
  proof delivering_keeps_tree(old self, self, id, receiver)
  proof nodes_after_change(old self, self, id)
}

fn Tree.move_to_table(edit self, id: Id<Node<T>>, holder: ModId, is_arrival: Bool) {
  proved require @is_linked()
  claim @is_linked() and @only_record_differs(old self, id)
  claim @has_new_receiver(old self, id, holder)
  claim (old self).record(id) is some(was)
    and identical(@record(id), Record { ..was, holder, state: :held, is_arrival })

  @leave_list(id)
  edit node = @nodes.at(id)
  node.holder = holder
  node.state = :held
  node.is_arrival = is_arrival
  @join_list(id)
  @note_receiver(id, holder)
}

pub fn Tree.is_idle(self) -> Bool {
  proved require @is_valid()
  claim if result { @is_tidy() }

  proof tidy_without_spent(self)
  @last_spent is none and @pending.is_empty()
}

// The handles that this mod can use, newest first.
pub fn Tree.table(self, holder: ModId) -> List<Key<Node<T>>> {
  proved require @is_valid()

  var handles = List<Key<Node<T>>>(), at = @tables[Int(holder)].first
  while at is some(id) {
    handle = @nodes.key(id)
    if @find(holder, handle) is not none { handles.push(handle) }
    at = @nodes.at(id).next_in_list
  }

  handles
}

// How a handle came to be, starting with the creation of its object.
pub fn Tree.history(self, id: Id<Node<T>>) -> List<Passing> {
  var history = List<Passing>(), at = some(id)
  while at is some(current) {
    node = @nodes.at(current)
    giver = node.parent.map(parent => @nodes.at(parent).holder)
    history.push(Passing { origin: node.origin, giver, receiver: node.holder })
    at = node.parent
  }

  history.reverse()
  history
}

// Whether the handle or any of its ancestors has a holder that passes the test.
fn Tree.came_through(self, id: Id<Node<T>>, matches: fn(ModId) -> Bool) -> Bool {
  proved require @is_a_forest() and @arrivals_are_right()
  claim result == any mod in @lineage(id).mods { matches(mod) }

  var at = id
  while not matches(@nodes.at(at).holder) {
    invariant (any mod in @lineage(at).mods { matches(mod) })
      == any mod in @lineage(id).mods { matches(mod) }

    prove @record(at) is some(record) and @has_its_arrival(record)
    at = @nodes.at(at).earlier_arrival else return false
  }

  prove @record(at) is some(record) and @lineage(at).mods.has(record.holder)
  true
}

fn Tree.add_leaf(edit self, node: Node<T>) -> Id<Node<T>> {
  proved require @is_valid() and @can_add(node) and @can_be_first_child(node)
  claim @is_valid() and @follows(old self) and @only_gains(old self, @key_at(result))
  claim @has_gained(old self, result, node)
    and @has_new_lineage(old self, result)
    and not @is_cut_off(result)
  claim @has_moved_node(old self, none, node.holder)

  id = @join_family(node)
  @join_list(id)
  @note_lineage(id)
  proof adding_keeps_tree(old self, self, id, node)
  proof nodes_after_change(old self, self, id)
  id
}
