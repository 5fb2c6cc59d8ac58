type Handle = Key<Node<Int>>

const ann: ModId = 0
const bo: ModId = 1
const cy: ModId = 2

fn tree_of_three_mods() -> Tree<Int> {
  var tree = Tree<Int>.new()
  for _ in 0..3 { _ = tree.add_table() }
  tree
}

fn Tree.id(self, handle: Key<Node<T>>) -> Id<Node<T>> {
  @nodes.find(handle) else panic("the handle has gone")
}

fn pass(edit tree: Tree<Int>, handle: Handle, receiver: ModId) -> Handle {
  sent = tree.derive(tree.id(handle), :sent, 7)
  expect tree.deliver(sent, receiver)
  sent
}

test "a handle works only for its holder, and for nobody while it's in a message" {
  var tree = tree_of_three_mods()
  root = tree.add_root(ann, 7)
  sent = tree.derive(tree.id(root), :sent, 7)
  expect tree.find(bo, root) is none
  expect tree.find(ann, sent) is none and tree.find(bo, sent) is none

  expect tree.deliver(sent, bo)
  expect tree.table(ann) == [root] and tree.table(bo) == [sent]
}

test "a history includes the handles that have been closed" {
  var tree = tree_of_three_mods()
  root = tree.add_root(ann, 7)
  middle = pass(edit tree, root, bo)
  last = pass(edit tree, middle, cy)
  tree.close(tree.id(middle))

  expect tree.table(bo) == []
  expect tree.history(tree.id(last)) == [
    Passing { origin: :created, giver: none, receiver: ann },
    Passing { origin: :sent, giver: ann, receiver: bo },
    Passing { origin: :sent, giver: bo, receiver: cy },
  ]
}

test "closed handles are forgotten one at a time, once their last descendant has gone" {
  var tree = tree_of_three_mods(), handle = tree.add_root(ann, 7)
  for _ in 0..5 {
    next = pass(edit tree, handle, bo)
    tree.close(tree.id(handle))
    handle = next
  }

  expect tree.is_idle()
  tree.close(tree.id(handle))
  for left in reverse 0..5 {
    tree.forget_one()
    expect tree.nodes.size == left
  }

  expect tree.is_idle()
}

test "a handle in a message is discarded once" {
  var tree = tree_of_three_mods()
  root = tree.add_root(ann, 7)
  sent = tree.derive(tree.id(root), :sent, 8)
  expect tree.discard(sent) == 8
  expect tree.discard(sent) is none and not tree.deliver(sent, bo)
}
