// Why cutting the other lines out of a tree leaves the tree of the continuing ones.
part of lines

// A node's figures are those of its own line, so they tell what kind that is.
pub proof fn own_line_is_counted(node: Node, path: [Text], leaves: [Leaf], kind: Kind) {
  spec own = leaves_at(of_kind(leaves, kind), path)

  require is_tree_of(node, path, leaves) and kind != :idle

  claim if kind_of(node.before, node.after) == kind {
    own.size == 1 and own[0].before == node.before and own[0].after == node.after
  } else {
    own.is_empty()
  }

  filters_commute(leaves, path, kind)
}

proof fn filters_commute(leaves: [Leaf], path: [Text], kind: Kind) {
  claim leaves_at(of_kind(leaves, kind), path) == of_kind(leaves_at(leaves, path), kind)
}

spec fn is_kept(node: Node) -> Bool { node.before != 0 or not node.children.is_empty() }

proof fn only_a_bare_branch_goes(node: Node, path: [Text], lines: [Leaf]) {
  require is_tree_of(node, path, lines) and every line in lines { line.before != 0 }
  claim is_kept(node) == has_leaf_under(lines, path)
}

// `cut` is the children of `whole`, each with the other lines cut out of it.
proof fn bare_branches_go(whole: Node, cut: [Node], node: Node, path: [Text], leaves: [Leaf]) {
  spec continuing = of_kind(leaves, :continuing)
  spec own = leaves_at(continuing, path)

  require is_tree_of(whole, path, leaves) and cut.size == whole.children.size
  require every i, child in cut { child.name == whole.children[i].name }
  require every child in cut { is_tree_of(child, path + [child.name], continuing) }
  require own.size <= 1
    and node.before == own.sum(leaf => leaf.before)
    and node.after == own.sum(leaf => leaf.after)
  require node.children == cut.filter(child => is_kept(child))

  claim is_tree_of(node, path, continuing)

  prove every child in cut {
    is_kept(child) == has_leaf_under(continuing, path + [child.name])
  } by {
    only_a_bare_branch_goes(child, path + [child.name], continuing)
  }

  prove cut.strictly_sorted((a, b) => a.name < b.name)
  prove every line in continuing {
    if is_under(line.path, path) and line.path.size > path.size {
      node.children.any(child => child.name == line.path[path.size])
    }
  } by {
    if is_under(line.path, path) and line.path.size > path.size {
      prove cut.any(child => child.name == line.path[path.size])
    }
  }
}

pub proof fn kinds_add_up(leaves: [Leaf]) {
  spec continuing = of_kind(leaves, :continuing)

  claim leaves.sum(leaf => leaf.before)
    == continuing.sum(leaf => leaf.before)
      - of_kind(leaves, :dropped).sum(leaf => leaf.after - leaf.before)
  claim leaves.sum(leaf => leaf.after)
    == continuing.sum(leaf => leaf.after)
      + of_kind(leaves, :new).sum(leaf => leaf.after - leaf.before)
}
