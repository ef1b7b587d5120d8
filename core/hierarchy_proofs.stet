// Why `build` puts each leaf in its place. Sorting brings each branch's leaves together, and a
// subtree depends only on the leaves that are under it.
part of hierarchy

spec fn are_in_order_under(leaves: [Leaf], path: [Text]) -> Bool {
  leaves.sorted((a, b) => a.path < b.path) and every leaf in leaves { is_under(leaf.path, path) }
}

proof fn names_are_in_order(leaves: [Leaf], path: [Text]) {
  require are_in_order_under(leaves, path)
  require leaves.size == 0 or leaves[0].path.size != path.size
  claim every leaf in leaves { leaf.path.size > path.size }
  claim every j in 0..leaves.size {
    every i in 0..j { leaves[i].path[path.size] <= leaves[j].path[path.size] }
  }
}

proof fn run_is_a_branch(leaves: [Leaf], path: [Text], name: Text, start: Int, end: Int) {
  require are_in_order_under(leaves, path) and 0 <= start <= end <= leaves.size
  require every i, leaf in leaves {
    leaf.path.size > path.size and (leaf.path[path.size] == name) == (start <= i < end)
  }

  spec branch = path + [name]
  claim are_in_order_under(leaves[start..end], branch)
  claim leaves_under(leaves, branch) == leaves_under(leaves[start..end], branch)

  filter_none(leaves[..start], leaf => is_under(leaf.path, branch))
  filter_none(leaves[end..], leaf => is_under(leaf.path, branch))
}

proof fn order_is_ignored(root: Node, a: [Leaf], b: [Leaf]) {
  require is_tree_of(root, [], a) and is_permutation(a, b)
  claim is_tree_of(root, [], b)

  other_leaves_are_ignored(root, [], a, b)
}

proof fn other_leaves_are_ignored(node: Node, path: [Text], a: [Leaf], b: [Leaf]) {
  require is_tree_of(node, path, a)
  require is_permutation(leaves_under(a, path), leaves_under(b, path))
  claim is_tree_of(node, path, b)

  at_is_under(a, path)
  permutation_filter(leaves_under(a, path), leaves_under(b, path), leaf => leaf.path == path)
  prove every leaf in b {
    if is_under(leaf.path, path) { a.has(leaf) }
  }

  prove every leaf in a {
    if is_under(leaf.path, path) { b.has(leaf) }
  }

  prove every child in node.children { has_leaf_under(b, path + [child.name]) }
  prove every child in node.children { is_tree_of(child, path + [child.name], b) } by {
    branch = path + [child.name]
    child_is_under(a, path, child.name)
    child_is_under(b, path, child.name)

    // Both lists have the same leaves under this child, since they do under its parent.
    permutation_filter(
      leaves_under(a, path),
      leaves_under(b, path),
      leaf => is_under(leaf.path, branch),
    )
    other_leaves_are_ignored(child, branch, a, b)
  }
}

// Some leaves have only one tree, so it doesn't matter how that was made.
pub proof fn tree_is_unique(a: Node, b: Node, path: [Text], leaves: [Leaf]) {
  require is_tree_of(a, path, leaves) and is_tree_of(b, path, leaves) and a.name == b.name
  claim a == b

  // Each tree has a child for just the names that lead to a leaf.
  names_are_shared(a, b, path, leaves)
  names_are_shared(b, a, path, leaves)  // The same holds the other way round.
  same_members_sorted(names_in(a), names_in(b), (x, y) => x < y)
  prove every i, child in a.children { child == b.children[i] } by {
    tree_is_unique(child, b.children[i], path + [child.name], leaves)
  }
}

spec fn names_in(node: Node) -> [Text] { node.children.map(child => child.name) }

proof fn names_are_shared(a: Node, b: Node, path: [Text], leaves: [Leaf]) {
  require is_tree_of(a, path, leaves) and is_tree_of(b, path, leaves)
  claim every name in names_in(a) { names_in(b).has(name) }
}

proof fn at_is_under(leaves: [Leaf], path: [Text]) {
  claim leaves_at(leaves_under(leaves, path), path) == leaves_at(leaves, path)
}

proof fn child_is_under(leaves: [Leaf], path: [Text], name: Text) {
  claim leaves_under(leaves_under(leaves, path), path + [name])
    == leaves_under(leaves, path + [name])
}

// The leaves that a traversal of the subtree at `path` meets, in that order.
pub spec fn leaves_met(leaves: [Leaf], node: Node, path: [Text]) -> [Leaf] {
  leaves_up_to(leaves, node, path, node.children.size)
}

// The same, for just a node's first `count` children.
pub spec fn leaves_up_to(leaves: [Leaf], node: Node, path: [Text], count: Int) -> [Leaf] {
  if not (0 < count <= node.children.size) { return leaves_at(leaves, path) }
  child = node.children[count - 1]
  leaves_up_to(leaves, node, path, count - 1) + leaves_met(leaves, child, path + [child.name])
}

// Whether `target` is the node's own path, or is under one of its first `count` children.
pub spec fn is_reached(target: [Text], node: Node, path: [Text], count: Int) -> Bool {
  is_under(target, path)
    and (target.size == path.size
      or any i, child in node.children { i < count and child.name == target[path.size] })
}

proof fn next_child_is_new(target: [Text], node: Node, path: [Text], i: Int) {
  require node.children.strictly_sorted((a, b) => a.name < b.name) and 0 <= i < node.children.size

  spec is_under_child = is_under(target, path + [node.children[i].name])

  claim is_reached(target, node, path, i + 1)
    == (is_reached(target, node, path, i) or is_under_child)
  claim not (is_reached(target, node, path, i) and is_under_child)
}

pub proof fn each_leaf_is_met_once(node: Node, path: [Text], leaves: [Leaf]) {
  require is_tree_of(node, path, leaves)
  claim is_permutation(leaves_met(leaves, node, path), leaves_under(leaves, path))

  reached_leaves_are_listed(node, path, leaves, node.children.size)
  filter_same(
    leaves,
    leaf => is_reached(leaf.path, node, path, node.children.size),
    leaf => is_under(leaf.path, path),
  )
}

proof fn reached_leaves_are_listed(node: Node, path: [Text], leaves: [Leaf], count: Int) {
  spec reached = leaves.filter(leaf => is_reached(leaf.path, node, path, count))

  require is_tree_of(node, path, leaves) and 0 <= count <= node.children.size

  claim is_permutation(leaves_up_to(leaves, node, path, count), reached)

  if count == 0 {
    filter_same(leaves, leaf => is_reached(leaf.path, node, path, count), leaf => leaf.path == path)
  } else {
    branch = path + [node.children[count - 1].name]
    reached_leaves_are_listed(node, path, leaves, count - 1)
    each_leaf_is_met_once(node.children[count - 1], branch, leaves)
    prove every leaf in leaves {
      Int(is_reached(leaf.path, node, path, count))
        == Int(is_reached(leaf.path, node, path, count - 1)) + Int(is_under(leaf.path, branch))
    } by {
      next_child_is_new(leaf.path, node, path, count - 1)
    }

    permutation_partition(
      reached,
      leaf => is_reached(leaf.path, node, path, count - 1),
      leaf => is_under(leaf.path, branch),
    )
  }
}
