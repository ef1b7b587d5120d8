// Tells the lines that were there both times from those that came or went.
import ./hierarchy { Leaf, Node }

pub type Kind = continuing | new | dropped | idle

// A branch's own figures are both 0, so it's taken for an idle line.
pub table kind_of(before: Int, after: Int) -> Kind {
  0 | 0 => :idle
  0 | _ => :new
  _ | 0 => :dropped
  _ | _ => :continuing
}

// Leaves the tree that the continuing lines would have made alone. Building that from the leaves
// again would double a search's time when the paths are long.
pub fn keep_continuing(edit node: Node) {
  if kind_of(node.before, node.after) != :continuing { (node.before, node.after) = (0, 0) }
  for edit child in node.children { keep_continuing(edit child) }
  node.children.retain(child => child.before != 0 or not child.children.is_empty())
}

pub spec fn of_kind(leaves: [Leaf], kind: Kind) -> [Leaf] {
  leaves.filter(leaf => kind_of(leaf.before, leaf.after) == kind)
}
