// A sequence that's kept in a weight-balanced tree. Each node counts the items below it, and those
// counts do two jobs: they find an item by its position, and they say when to rotate.

pub type Tree<T> { root: Subtree<T> }

type Subtree<T> = empty | node(Node<T>)

type Node<T> { left: Subtree<T>, item: T, right: Subtree<T>, size: Size }
  claim @size == @left.size() + 1 + @right.size()
  claim is_balanced(@left.size(), @right.size())

// Counting the empty places at the leaves, neither side is more than three times the other. So the
// tree's height is at most about 2.4 times the logarithm of its size.
spec fn is_balanced(left: Int, right: Int) -> Bool {
  left + 1 <= 3 * (right + 1) and right + 1 <= 3 * (left + 1)
}

// The items in order, which is all that callers' claims need to know of a tree.
pub spec fn Tree.items(self) -> [T] { @root.items() }

spec fn Subtree.items(self) -> [T] {
  claim result.size == @size()

  match self {
    :empty => []
    :node(node) => node.left.items() + [node.item] + node.right.items()
  }
}

pub fn Tree.new() -> Tree<T> {
  claim result.items().is_empty()

  Tree { root: :empty }
}

pub fn Tree.size(self) -> Size {
  claim result == @items().size

  @root.size()
}

pub fn Tree.get(self, at: Size) -> read T {
  require at < @size()
  claim identical(result, @items()[at])

  @root.get(at)
}

// Returns the position where the items stop passing the test. Those that pass have to come first.
pub fn Tree.partition_point(self, passes: fn(T) -> Bool) -> Size {
  claim is_boundary(@items(), result, passes)

  @root.partition_point(passes)
}

pub spec fn is_boundary<T: Exact>(items: [T], at: Int, passes: fn(T) -> Bool) -> Bool {
  0 <= at <= items.size
    and (at == 0 or passes(items[at - 1]))
    and (at == items.size or not passes(items[at]))
}

pub fn Tree.insert(edit self, at: Size, take item: T) {
  require at <= @size()
  claim identical(@items(), (old self).items()[..at] + [old item] + (old self).items()[at..])

  @root = inserted(replace(edit @root, :empty), at, item)
}

pub fn Tree.remove(edit self, at: Size) {
  require at < @size()
  claim identical(@items(), (old self).items().without(at))

  (rest, _) = removed(replace(edit @root, :empty), at)
  @root = rest
}

fn Subtree.size(self) -> Size {
  match self {
    :empty => 0
    :node(node) => node.size
  }
}

fn Subtree.get(self, at: Size) -> read T {
  proved require at < @size()
  claim identical(result, @items()[at])

  :node(node) = self else panic("an empty tree has no items")
  here = node.left.size()
  if at < here { return node.left.get(at) }
  if at > here { return node.right.get(at - here - 1) }
  node.item
}

fn Subtree.partition_point(self, passes: fn(T) -> Bool) -> Size {
  claim is_boundary(@items(), result, passes)

  :node(node) = self else return 0
  if passes(node.item) {
    node.left.size() + 1 + node.right.partition_point(passes)
  } else {
    node.left.partition_point(passes)
  }
}

fn inserted<T>(take tree: Subtree<T>, at: Size, take new_item: T) -> Subtree<T> {
  proved require at <= tree.size()
  claim identical(
    result.items(),
    (old tree).items()[..at] + [old new_item] + (old tree).items()[at..],
  )

  :node(node) = take tree else return joined(:empty, new_item, :empty)
  Node { left, item, right, .. } = take node
  if at <= left.size() {
    rebalanced(inserted(left, at, new_item), item, right)
  } else {
    at_right = at - left.size() - 1
    rebalanced(left, item, inserted(right, at_right, new_item))
  }
}

// Returns what's left of the tree, and the item that was at that position.
fn removed<T>(take tree: Subtree<T>, at: Size) -> (Subtree<T>, T) {
  proved require at < tree.size()
  claim identical(result.0.items(), (old tree).items().without(at))
  claim identical(result.1, (old tree).items()[at])

  Node { left, item, right, .. } = root_of(tree)
  here = left.size()
  if at < here {
    (rest, gone) = removed(left, at)
    (rebalanced(rest, item, right), gone)
  } else if at > here {
    (rest, gone) = removed(right, at - here - 1)
    (rebalanced(left, item, rest), gone)
  } else if right is :empty {
    (left, item)
  } else {
    (rest, next) = removed(right, 0)
    (rebalanced(left, next, rest), item)
  }
}

// Joins two sides that were in balance until one of them gained or lost an item.
fn rebalanced<T>(take left: Subtree<T>, take item: T, take right: Subtree<T>) -> Subtree<T> {
  proved require is_one_from_balanced(left.size(), right.size())
  claim identical(result.items(), (old left).items() + [old item] + (old right).items())

  if right.size() + 1 > 3 * (left.size() + 1) {
    Node { left: inner, item: top, right: outer, .. } = root_of(right)
    if needs_one_rotation(inner.size(), outer.size()) {
      return joined(joined(left, item, inner), top, outer)
    }

    Node { left: lower, item: middle, right: upper, .. } = root_of(inner)
    joined(joined(left, item, lower), middle, joined(upper, top, outer))
  } else if left.size() + 1 > 3 * (right.size() + 1) {
    Node { left: outer, item: top, right: inner, .. } = root_of(left)
    if needs_one_rotation(inner.size(), outer.size()) {
      return joined(outer, top, joined(inner, item, right))
    }

    Node { left: lower, item: middle, right: upper, .. } = root_of(inner)
    joined(joined(outer, top, lower), middle, joined(upper, item, right))
  } else {
    joined(left, item, right)
  }
}

spec fn is_one_from_balanced(left: Int, right: Int) -> Bool {
  is_balanced(left - 1, right)
    or is_balanced(left + 1, right)
    or is_balanced(left, right - 1)
    or is_balanced(left, right + 1)
}

// The 2 here and the 3 in is_balanced are the only whole numbers for which rotating always restores
// the balance (Hirai and Yamamoto, "Balancing weight-balanced trees", 2011).
fn needs_one_rotation(inner: Size, outer: Size) -> Bool { inner + 1 < 2 * (outer + 1) }

fn joined<T>(take left: Subtree<T>, take item: T, take right: Subtree<T>) -> Subtree<T> {
  proved require is_balanced(left.size(), right.size())
  claim identical(result.items(), (old left).items() + [old item] + (old right).items())

  size = left.size() + 1 + right.size()
  :node(Node { left, item, right, size })
}

fn root_of<T>(take tree: Subtree<T>) -> Node<T> {
  proved require tree is :node(_)

  :node(node) = take tree else panic("an empty tree has no root")
  node
}
