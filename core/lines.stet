// Tells the lines that were there both times from those that came or went.
import ./hierarchy { Leaf, Node }

pub type Kind = continuing | new | dropped | idle

// A branch's own figures are both 0, so it's taken for an idle line.
pub table kind_of(before: Int, after: Int) -> Kind {
  0 | 0 => :idle
  0 | _ => :new
  _ | 0 => :dropped
  _ | _ => :continuing
}

// Returns the tree that the continuing lines would have made alone. Building that from the leaves
// again would double a search's time when the paths are long.
pub fn continuing_part(take node: Node) -> Node {
  var children = List<Node>()
  for child in take node.children {
    kept = continuing_part(child)
    if kept.before != 0 or not kept.children.is_empty() { children.push(kept) }
  }

  if kind_of(node.before, node.after) == :continuing {
    Node { name: node.name, before: node.before, after: node.after, children }
  } else {
    Node { name: node.name, before: 0, after: 0, children }
  }
}

pub spec fn of_kind(leaves: [Leaf], kind: Kind) -> [Leaf] {
  leaves.filter(leaf => kind_of(leaf.before, leaf.after) == kind)
}
