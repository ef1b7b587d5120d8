// Checks a flat list of leaves, and arranges it as a tree.
import ./characters

part hierarchy_proofs

// A summary's amounts have four decimal places in 64 bits, which reach 922 trillion. An amount can
// be up to twice the sum of the figures' magnitudes, so that sum is limited to this.
const max_total = 400_000_000_000_000

// The search recurses once for each level, so a longer path could overflow the stack.
const max_path_size = 1_000

// One figure that changed. Its path names its ancestors from the top, and then the leaf itself, as
// in ["drinks", "tea", "green"]. The figures are in any one unit, such as cents.
pub data Leaf { path: List<Text>, before: Int, after: Int }

// Why a list of leaves was refused. A case that's about one leaf holds its path.
pub type InvalidLeaves =
  | repeated_path(List<Text>)
  | leaf_is_also_branch(List<Text>)
  | path_too_long(List<Text>)
  | total_too_large

InvalidLeaves is Shown {
  fn text(self) -> Text {
    match self {
      :repeated_path(path) => "two leaves have the path {printable(path)}"
      :leaf_is_also_branch(path) => "{printable(path)} is a leaf, but has other leaves below it"
      :path_too_long(path) => "a path has {path.size} names, and the limit is {max_path_size}"
      :total_too_large => "the figures add up to more than {max_total}, so use a larger unit"
    }
  }
}

// Printing a list escapes some control characters, but passes others on.
fn printable(path: [Text]) -> List<Text> { path.map(name => characters.visible(name)) }

// A node's figures are its own and not its children's, so a branch's are both 0. The children are
// in order of name.
pub data Node { name: Text, before: Int, after: Int, children: List<Node> }

// Returns the root, which has no name. The order of the leaves makes no difference.
pub fn build(leaves: [Leaf]) -> Node fails InvalidLeaves {
  claim succeeds == are_valid(leaves)
  claim if succeeds { result.name == "" and is_tree_of(result, [], leaves) }

  var total: i128 = 0
  for i, leaf in leaves {
    invariant total == leaves[..i].sum(each => magnitude(each)) and total <= max_total

    if leaf.path.size > max_path_size { fail :path_too_long(leaf.path) }
    total += i128(leaf.before).abs() + i128(leaf.after).abs()
    if total > max_total { fail :total_too_large }
  }

  var sorted = copy leaves
  sorted.sort_with((a, b) => a.path < b.path)
  root = subtree("", sorted, 0, proof_only([]))
  proof order_is_ignored(root, sorted, leaves)
  root
}

// Returns the node at `path`, given the leaves at or below it.
fn subtree(name: Str, leaves: [Leaf], depth: Size, path: ProofOnly<List<Text>>) -> Node
    fails InvalidLeaves {
  decreases max_path_size - depth
  require depth <= max_path_size
  proved require path.size == depth and are_in_order_under(leaves, path)
  claim succeeds == are_apart(leaves)
  claim if succeeds { result.name == name and is_tree_of(result, path, leaves) }

  // A path sorts before those that extend it, so if any path ends here, the first one does.
  if leaves.first() is some(leaf) and leaf.path.size == depth {
    other = leaves.get(1)
      else return Node { name, before: leaf.before, after: leaf.after, children: [] }

    if other.path.size == depth { fail :repeated_path(leaf.path) }
    fail :leaf_is_also_branch(leaf.path)
  }

  proof names_are_in_order(leaves, path)
  var children = List<Node>(), start = 0
  while start < leaves.size {
    // Each pass takes all the leaves that have one name, so no name gets two children.
    invariant children.strictly_sorted((a, b) => a.name < b.name)
    invariant every child in children { is_tree_of(child, path + [child.name], leaves) }
    invariant every i in 0..start { children.any(child => child.name == leaves[i].path[depth]) }
    invariant if start < leaves.size {
      every child in children { child.name < leaves[start].path[depth] }
    }

    child_name = leaves[start].path[depth]
    var end = start + 1
    while end < leaves.size and leaves[end].path[depth] == child_name { end += 1 }

    proof run_is_a_branch(leaves, path, child_name, start, end)
    child = subtree(child_name, leaves[start..end], depth + 1, proof_only(path + [child_name]))
    proof other_leaves_are_ignored(child, path + [child_name], leaves[start..end], leaves)
    children.push(child)
    start = end
  }

  Node { name, before: 0, after: 0, children }
}

// Whether these leaves form a hierarchy, and are within the limits.
pub spec fn are_valid(leaves: [Leaf]) -> Bool {
  are_apart(leaves)
    and leaves.sum(leaf => magnitude(leaf)) <= max_total
    and every leaf in leaves { leaf.path.size <= max_path_size }
}

spec fn magnitude(leaf: Leaf) -> Int { leaf.before.abs() + leaf.after.abs() }

// Whether no leaf is at or below another.
spec fn are_apart(leaves: [Leaf]) -> Bool {
  every i, a in leaves {
    every j, b in leaves { i == j or not is_under(a.path, b.path) }
  }
}

// Whether `node` is the subtree at `path` in the hierarchy that these leaves describe. Following a
// leaf's path leads to just one node, which holds that leaf's figures and no other's. Every
// child leads to a leaf.
pub spec fn is_tree_of(node: Node, path: [Text], leaves: [Leaf]) -> Bool {
  own = leaves_at(leaves, path)
  own.size <= 1
    and node.before == own.sum(leaf => leaf.before)
    and node.after == own.sum(leaf => leaf.after)
    and node.children.strictly_sorted((a, b) => a.name < b.name)
    and (every leaf in leaves {
      if is_under(leaf.path, path) and leaf.path.size > path.size {
        node.children.any(child => child.name == leaf.path[path.size])
      }
    })
    and (every child in node.children { has_leaf_under(leaves, path + [child.name]) })
    and every child in node.children { is_tree_of(child, path + [child.name], leaves) }
}

pub spec fn has_leaf_under(leaves: [Leaf], path: [Text]) -> Bool {
  leaves.any(leaf => is_under(leaf.path, path))
}

// Whether `path` is at or below `ancestor`.
pub spec fn is_under(path: [Text], ancestor: [Text]) -> Bool { ancestor.is_prefix_of(path) }

pub spec fn leaves_at(leaves: [Leaf], path: [Text]) -> [Leaf] {
  leaves.filter(leaf => leaf.path == path)
}

pub spec fn leaves_under(leaves: [Leaf], path: [Text]) -> [Leaf] {
  leaves.filter(leaf => is_under(leaf.path, path))
}
