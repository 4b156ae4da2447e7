type Step = insert(at: u8, item: u8) | remove(at: u8)

fn to_list(tree: Tree<u8>) -> List<u8> { List.filled_by(tree.size(), at => tree.get(at)) }

fn Subtree.height(self) -> Int {
  :node(node) = self else return 0
  1 + max(node.left.height(), node.right.height())
}

test "a tree agrees with a plain list" (steps: List<Step>) {
  var tree = Tree<u8>.new(), model = List<u8>()
  for step in steps {
    match step {
      :insert(at, item) => {
        position = Int(at) % (model.size + 1)
        tree.insert(position, item)
        model.insert(position, item)
      }
      :remove(at) => if not model.is_empty() {
        position = Int(at) % model.size
        tree.remove(position)
        _ = model.remove(position)
      }
    }

    expect to_list(tree) == model
  }
}

test "the partition point counts the items that pass" (items: List<u8>, limit: u8) {
  var tree = Tree<u8>.new()
  for item in items.sorted() { tree.insert(tree.size(), item) }
  expect tree.partition_point(item => item < limit) == items.count(item => item < limit)
}

type End = front | middle | back

fn End.position(self, last: Size) -> Size {
  match self {
    :front => 0
    :middle => last / 2
    :back => last
  }
}

// Each level has at most three quarters of the weight of the one above it.
fn is_shallow(tree: Tree<Int>) -> Bool {
  (4.0 / 3.0).powi(tree.root.height()) <= F64(tree.size() + 1)
}

test "a tree stays shallow when every change is in one place" {
  (grows_at, shrinks_at) = (each(End.all), each(End.all))
  var tree = Tree<Int>.new()
  for item in 0..2000 { tree.insert(grows_at.position(tree.size()), item) }
  expect is_shallow(tree)

  for _ in 0..1900 { tree.remove(shrinks_at.position(tree.size() - 1)) }
  expect tree.size() == 100 and is_shallow(tree)
}
