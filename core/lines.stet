// Tells the lines that were there both times from those that came or went.
import ./hierarchy { Leaf, Node, has_leaf_under, is_tree_of, is_under, leaves_at }

part lines_proofs

pub type Kind = continuing | new | dropped | idle

// A branch's own figures are both 0, so it's taken for an idle line.
pub table kind_of(before: Int, after: Int) -> Kind {
  0 | 0 => :idle
  0 | _ => :new
  _ | 0 => :dropped
  _ | _ => :continuing
}

// Leaves the tree that the continuing lines would have made alone. Building that from the leaves
// again would double a search's time when the paths are long.
pub fn keep_continuing(
  edit node: Node,
  path: ProofOnly<List<Text>>,
  leaves: ProofOnly<List<Leaf>>,
) {
  spec continuing = of_kind(leaves, :continuing)
  proved require is_tree_of(node, path, leaves)
  claim terminates
  claim node.name == old node.name and is_tree_of(node, path, continuing)

  if kind_of(node.before, node.after) != :continuing { (node.before, node.after) = (0, 0) }
  proof own_line_is_counted(old node, path, leaves, :continuing)
  for edit child in node.children {
    // allow(deep-input): `build` refuses a path that's too long.
    keep_continuing(edit child, proof_only(path + [child.name]), leaves)
  }

  spec cut = node.children

  // Only a continuing line still has a figure before, and only a branch that leads to one still has
  // children.
  node.children.retain(child => child.before != 0 or not child.children.is_empty())
  proof bare_branches_go(old node, cut, node, path, leaves)
}

pub spec fn of_kind(leaves: [Leaf], kind: Kind) -> [Leaf] {
  leaves.filter(leaf => kind_of(leaf.before, leaf.after) == kind)
}
