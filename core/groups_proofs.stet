// Why each line is in one group. Groups from different children are apart, so if their tallies are
// true and add up to the whole, no line is missed or counted twice.
part of groups

spec fn names_on(trail: Trail) -> [Text] {
  match trail {
    :top => []
    :below(parent, name) => names_on(parent.value) + [name]
  }
}

spec fn place_of(candidate: Candidate) -> [Text] { names_on(candidate.trail.value) }

// Whether these arguments of `gather` belong together.
spec fn is_visit(node: Node, path: [Text], kind: Kind, leaves: [Leaf]) -> Bool {
  opaque
  are_valid(leaves) and is_tree_of(node, path, leaves) and kind is :new | :dropped
}

// Whether each has a true tally, and none is at or below another.
spec fn are_groups(candidates: [Candidate], kind: Kind, leaves: [Leaf]) -> Bool {
  (every each in candidates {
    is_group(place_of(each), each.tally.count, each.tally.change, kind, leaves)
  })
    and every i, a in candidates {
      every j, b in candidates { i == j or not is_under(place_of(a), place_of(b)) }
    }
}

spec fn add_up_to(candidates: [Candidate], leaves: [Leaf]) -> Bool {
  is_tally_of(
    candidates.sum(each => each.tally.count),
    candidates.sum(each => each.tally.change),
    leaves,
  )
}

// Whether these are all under a node's first `count` children.
spec fn are_from_children(candidates: [Candidate], node: Node, path: [Text], count: Int) -> Bool {
  every each in candidates {
    0 < count <= node.children.size
      and place_of(each).size > path.size
      and place_of(each)[path.size] <= node.children[count - 1].name
  }
}

proof fn own_line_is_a_group(node: Node, path: [Text], kind: Kind, leaves: [Leaf]) {
  spec own = of_kind(leaves_up_to(leaves, node, path, 0), kind)

  require is_visit(node, path, kind, leaves)

  claim kind != :continuing
  claim if kind_of(node.before, node.after) == kind {
    node.children.is_empty()
      and is_tally_of(1, node.after - node.before, own)
      and is_group(path, 1, node.after - node.before, kind, leaves)
  } else {
    own.is_empty()
  }

  lines.own_line_is_counted(node, path, leaves, kind)
  prove own == leaves_at(of_kind(leaves, kind), path)
  if kind_of(node.before, node.after) == kind {
    prove leaves.has(own[0]) and own[0].path == path
    if not node.children.is_empty() { prove has_leaf_under(leaves, path + [node.children[0].name]) }
    prove node.children.is_empty()
    met_lines_are_under(node, path, kind, leaves)
    continuing_is_found(node, path, kind, leaves)
  }
}

proof fn child_is_next(node: Node, path: [Text], kind: Kind, leaves: [Leaf], i: Int) {
  require is_visit(node, path, kind, leaves) and 0 <= i < node.children.size

  spec branch = path + [node.children[i].name]

  claim is_visit(node.children[i], branch, kind, leaves)
  claim of_kind(leaves_up_to(leaves, node, path, i + 1), kind)
    == of_kind(leaves_up_to(leaves, node, path, i), kind)
      + of_kind(leaves_met(leaves, node.children[i], branch), kind)
}

proof fn later_groups_follow(
  earlier: [Candidate],
  later: [Candidate],
  node: Node,
  path: [Text],
  kind: Kind,
  leaves: [Leaf],
  i: Int,
) {
  require is_visit(node, path, kind, leaves) and 0 <= i < node.children.size
  require are_groups(earlier, kind, leaves) and are_from_children(earlier, node, path, i)
  require are_groups(later, kind, leaves)
    and every each in later { is_under(place_of(each), path + [node.children[i].name]) }
  claim are_groups(earlier + later, kind, leaves)
    and are_from_children(earlier + later, node, path, i + 1)
  claim every each in later { is_under(place_of(each), path) }

  prove every each in earlier { place_of(each)[path.size] < node.children[i].name }
}

proof fn met_lines_are_under(node: Node, path: [Text], kind: Kind, leaves: [Leaf]) {
  spec met = of_kind(leaves_met(leaves, node, path), kind)
  spec under = leaves_under(of_kind(leaves, kind), path)

  require is_visit(node, path, kind, leaves)

  claim is_tally_of(met.size, met.sum(leaf => leaf.after - leaf.before), under)

  hierarchy.each_leaf_is_met_once(node, path, leaves)
  prove is_permutation(met, under)
}

proof fn continuing_is_found(node: Node, path: [Text], kind: Kind, leaves: [Leaf]) {
  spec continuing = of_kind(leaves, :continuing)

  require is_visit(node, path, kind, leaves)

  claim has_leaf_under(continuing, path)
    == (kind_of(node.before, node.after) == :continuing or any j in 0..node.children.size {
      has_leaf_under(continuing, path + [node.children[j].name])
    })

  lines.own_line_is_counted(node, path, leaves, :continuing)
  if leaves_at(continuing, path).is_empty()
      and continuing.first_where(line => is_under(line.path, path)) is some(line) {
    // A line further down is under one of the children.
    prove node.children.any(child => child.name == line.path[path.size])
  }
}

proof fn order_is_ignored(a: [Candidate], b: [Candidate], kind: Kind, leaves: [Leaf]) {
  require is_permutation(a, b) and are_groups(a, kind, leaves)
  claim are_groups(b, kind, leaves)
}

// `groups` are the first of the candidates.
proof fn rest_is_unnamed(candidates: [Candidate], groups: [Group], kind: Kind, leaves: [Leaf]) {
  spec all = of_kind(leaves, kind)

  require are_groups(candidates, kind, leaves) and add_up_to(candidates, all)
  require groups.size <= candidates.size
    and every i, group in groups { group.path == place_of(candidates[i]) }

  claim add_up_to(candidates[groups.size..], unnamed(all, groups))

  if groups.last() is some(last) {
    earlier = groups[..groups.size - 1]
    rest_is_unnamed(candidates, earlier, kind, leaves)
    prove every i, group in earlier {
      not is_under(group.path, last.path) and not is_under(last.path, group.path)
    }

    naming_takes_its_lines(all, earlier, last)
    prove earlier + [last] == groups
    prove candidates[earlier.size..] == [candidates[earlier.size]] + candidates[groups.size..]
  } else {
    prove unnamed(all, groups) == all
  }
}

proof fn naming_takes_its_lines(leaves: [Leaf], earlier: [Group], next: Group) {
  spec before = unnamed(leaves, earlier)
  spec after = unnamed(leaves, earlier + [next])
  spec taken = leaves_under(leaves, next.path)

  require every group in earlier {
    not is_under(group.path, next.path) and not is_under(next.path, group.path)
  }

  claim before.size == after.size + taken.size
  claim before.sum(leaf => leaf.after - leaf.before)
    == after.sum(leaf => leaf.after - leaf.before) + taken.sum(leaf => leaf.after - leaf.before)

  if leaves.last() is some(leaf) {
    naming_takes_its_lines(leaves[..leaves.size - 1], earlier, next)
    prove every group in earlier {
      not (is_under(leaf.path, group.path) and is_under(leaf.path, next.path))
    }
  }
}
