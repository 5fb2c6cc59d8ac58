import random
import ./core { Memory }
import ./pool { count_slots, used_ids }

type Handle = Key<Node<Int>>

const ann: ModId = 1
const bo: ModId = 2
const cy: ModId = 3

fn tree_of_three_mods() -> Tree<Int> {
  var tree = Tree<Int>.new()
  for mod in [host, ann, bo, cy] { expect tree.add_table() == mod }
  tree
}

fn Tree.id(self, handle: Key<Node<T>>) -> Id<Node<T>> {
  @nodes.find(handle) else panic("the handle has gone")
}

fn pass(edit tree: Tree<Int>, handle: Handle, receiver: ModId) -> Handle {
  sent = tree.derive(tree.id(handle), :sent, 7)
  tree.deliver(tree.find_sent(sent) else panic("a new handle works"), receiver)
  sent
}

test "a handle works only for its holder, and for nobody while it's in a message" {
  var tree = tree_of_three_mods()
  root = tree.add_root(ann, 7)
  sent = tree.derive(tree.id(root), :sent, 7)
  expect tree.find(bo, root) is none
  expect tree.find(ann, sent) is none and tree.find(bo, sent) is none

  tree.deliver(try tree.find_sent(sent), bo)
  expect tree.table(ann) == [root] and tree.table(bo) == [sent]
}

test "a history includes the handles that have been closed" {
  var tree = tree_of_three_mods()
  root = tree.add_root(ann, 7)
  middle = pass(edit tree, root, bo)
  last = pass(edit tree, middle, cy)
  tree.close(tree.id(middle))

  expect tree.table(bo) == []
  expect tree.history(tree.id(last)) == [
    Passing { origin: :created, giver: none, receiver: ann },
    Passing { origin: :sent, giver: ann, receiver: bo },
    Passing { origin: :sent, giver: bo, receiver: cy },
  ]
}

test "closed handles are removed one at a time, once their last descendant has gone" {
  var tree = tree_of_three_mods(), handle = tree.add_root(ann, 7)
  for _ in 0..5 {
    next = tree.derive(tree.id(handle), :copied, 7)
    tree.close(tree.id(handle))
    handle = next
  }

  expect tree.is_idle()
  tree.close(tree.id(handle))
  for left in reverse 0..5 {
    tree.remove_spent()
    expect tree.nodes.size == left
  }

  expect tree.is_idle()
}

test "a handle in a message is discarded once" {
  var tree = tree_of_three_mods()
  root = tree.add_root(ann, 7)
  sent = tree.derive(tree.id(root), :sent, 8)
  expect tree.discard(sent) == Removed { holder: ann, access: 8 }
  expect tree.discard(sent) is none and tree.find_sent(sent) is none
}

// Returns the number of handles that were removed.
fn finish_cleanup(edit tree: Tree<Int>) -> Int {
  var removed = 0
  while not tree.is_idle() {
    if tree.advance_revocation()?.access is not none { removed += 1 }
    tree.remove_spent()
  }

  removed
}

test "a revocation cuts off one branch at once, and then removes it" {
  var tree = tree_of_three_mods()
  root = tree.add_root(ann, 7)
  lent = pass(edit tree, root, bo)
  passed_on = pass(edit tree, lent, cy)
  in_message = tree.derive(tree.id(passed_on), :sent, 7)
  other_branch = pass(edit tree, root, cy)

  revocation = tree.revoke(tree.id(lent))
  expect tree.table(ann) == [root] and tree.table(bo) == [] and tree.table(cy) == [other_branch]
  expect tree.find_sent(in_message) is none
  expect not tree.has_finished(revocation)

  expect finish_cleanup(edit tree) == 3
  expect tree.has_finished(revocation) and tree.nodes.size == 2
  expect tree.table(ann) == [root] and tree.table(bo) == [] and tree.table(cy) == [other_branch]
}

test "a walk carries on when the leaf that it's on is discarded" (steps: u8) {
  var tree = tree_of_three_mods()
  root = tree.add_root(ann, 7)
  lent = pass(edit tree, root, bo)
  in_message = tree.derive(tree.id(lent), :sent, 7)
  tree.close(tree.id(lent))
  _ = tree.revoke(tree.id(root))

  var removed = 0
  for _ in 0..steps % 7 {
    removed += Int(tree.advance_revocation()?.access is not none)
  }

  removed += Int(tree.discard(in_message) is not none)
  tree.remove_spent()

  // This takes a slot that was just freed, which a walk that hadn't moved would then remove.
  newcomer = tree.add_root(cy, 8)
  expect removed + finish_cleanup(edit tree) == 2
  expect tree.table(cy) == [newcomer] and tree.nodes.size == 1 and spans.is_empty(tree.spans)
}

test "a handle can be revoked while one of its descendants is" {
  var tree = tree_of_three_mods()
  root = tree.add_root(ann, 7)
  lent = pass(edit tree, root, bo)
  _ = pass(edit tree, lent, cy)

  inner = tree.revoke(tree.id(lent))
  _ = tree.advance_revocation()
  outer = tree.revoke(tree.id(root))
  expect finish_cleanup(edit tree) == 3
  expect tree.has_finished(inner) and tree.has_finished(outer) and tree.nodes.size == 0
}

test "revoking a table takes back what its mod passed on, even through a handle that it closed" {
  var tree = tree_of_three_mods()
  root = tree.add_root(ann, 7)
  lent = pass(edit tree, root, bo)
  _ = pass(edit tree, pass(edit tree, lent, cy), ann)
  tree.close(tree.id(lent))
  _ = pass(edit tree, tree.add_root(bo, 8), cy)
  other_branch = pass(edit tree, root, cy)

  revocation = tree.revoke_table(bo)
  expect tree.table(ann) == [root] and tree.table(bo) == [] and tree.table(cy) == [other_branch]
  expect finish_cleanup(edit tree) == 4
  expect tree.has_finished(revocation) and tree.nodes.size == 2
  expect tree.table(ann) == [root] and tree.table(cy) == [other_branch]
}

test "passing a handle back and forth doesn't lengthen the search for an unloaded mod" {
  var tree = tree_of_three_mods(), handle = tree.add_root(ann, 7)
  for round in 0..300 { handle = pass(edit tree, handle, [ann, bo, cy][round % 3]) }

  var arrivals = 0, at = tree.id(handle)
  while tree.nodes.at(at).earlier_arrival is some(earlier) {
    arrivals += 1
    at = earlier
  }

  expect arrivals == 3
}

// Following a link to a node that has been taken out of the pool panics.
test "a check reads only the arrivals in a history, and the handle's parent" {
  var tree = tree_of_three_mods(), history: List<Handle> = [tree.add_root(ann, 7)]
  for round in 1..=300 {
    history.push(pass(edit tree, history[round - 1], [ann, bo, cy][round % 3]))
  }

  newcomer = tree.add_table()
  _ = tree.revoke(tree.id(tree.add_root(ann, 8)))
  for handle in history[3..299] { tree.nodes.remove(tree.id(handle)) }

  expect tree.find(ann, history[300]) is not none
  expect tree.find(newcomer, pass(edit tree, history[300], newcomer)) is not none
  _ = tree.revoke_table(bo)
  expect tree.find(ann, history[300]) is none
}

test "nothing is left behind, whatever was closed or revoked along the way" (seed: u32) {
  var rng = random.new(seed), tree = tree_of_three_mods(), handles = List<(ModId, Handle)>()
  for _ in 0..1000 {
    receiver = [ann, bo, cy][rng.below(3)]
    handles.retain(((holder, handle)) => tree.find(holder, handle) is not none)
    (_, chosen) = rng.choice(handles.last_items(8)) else {
      handles.push((receiver, tree.add_root(receiver, 7)))
      continue
    }

    match rng.below(20) {
      0 => _ = tree.revoke(tree.id(chosen))
      1..=4 => tree.close(tree.id(chosen))
      5..=7 => _ = tree.advance_revocation()
      8 => tree.remove_spent()
      else => handles.push((receiver, pass(edit tree, chosen, receiver)))
    }
  }

  if each(true, false) {
    for mod in [ann, bo, cy] { _ = tree.revoke_table(mod) }
  } else {
    for mod in [ann, bo, cy] {
      for handle in tree.table(mod) { tree.close(tree.id(handle)) }
    }
  }

  _ = finish_cleanup(edit tree)
  expect tree.nodes.size == 0 and spans.is_empty(tree.spans)
}

pub fn measure<T: Plain>(tree: Tree<T>, edit memory: Memory) {
  memory.nodes = count_slots(tree.nodes)
  memory.revocations = tree.pending.size
  spans.measure(tree.spans, edit memory)
}

pub fn count_on_record<T: Plain>(tree: Tree<T>) -> Size { tree.nodes.size }

// The closed handles that cleanup ought to remove or forget, if none is the host's. This goes by
// the nodes' parents, and not by the tree's own list of them.
pub fn owed_removals<T: Plain>(tree: Tree<T>) -> List<Key<Node<T>>> {
  ids = used_ids(tree.nodes)
  ids
    .filter(id => {
      Node { state, holder, .. } = tree.nodes.at(id)
      if state is :held | :in_message { return false }
      match ids.filter(other => tree.nodes.at(other).parent == id) {
        [] => true
        [only] => tree.nodes.at(only).origin == :sent
          and tree.history(id).count(passing => passing.receiver == holder) > 1
        else => false
      }
    })
    .map(id => tree.nodes.key(id))
}
