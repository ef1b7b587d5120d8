// Why `describe` gives each statement the right leaves. On the way up the tree, it carries the
// totals of the leaves that no statement has claimed yet.
part of reports

// The leaves that have no statement at `depth` or deeper.
spec fn unclaimed(leaves: [Leaf], picks: [Pick], depth: Int) -> [Leaf] {
  leaves.filter(leaf => is_unclaimed(leaf, picks, depth))
}

spec fn is_unclaimed(leaf: Leaf, picks: [Pick], depth: Int) -> Bool {
  if nearest_pick(picks, leaf.path) is some(pick) { pick.path.size < depth } else { true }
}

// Whether these arguments of `describe` belong together.
spec fn is_visit(
  node: Node,
  chosen: Plan,
  inherited: Factor,
  path: [Text],
  leaves: [Leaf],
  picks: [Pick],
) -> Bool {
  opaque
  is_tree_of(node, path, leaves)
    and agrees(chosen, node, path, picks)
    and (chosen.factor else inherited) == factor_of(picks, path)
}

// A node's own leaf follows the node's factor, and no statement below it.
proof fn own_leaf_is_unclaimed(
  node: Node,
  chosen: Plan,
  inherited: Factor,
  path: [Text],
  leaves: [Leaf],
  picks: [Pick],
) {
  spec own = leaves_up_to(leaves, node, path, 0)
  spec miss = plan.exact_miss(node, chosen.factor else inherited)

  require is_visit(node, chosen, inherited, path, leaves, picks)

  claim unclaimed(own, picks, path.size + 1) == own
  claim own.sum(leaf => leaf.before) == node.before and own.sum(leaf => leaf.after) == node.after
  claim own.sum(leaf => miss_of(picks, leaf)) == miss and total_error(picks, own) == miss.abs()
  claim gaps_of(picks, own) == if miss == 0 { [] } else { [Gap { path, units: miss }] }

  filter_all(own, leaf => is_unclaimed(leaf, picks, path.size + 1))
}

proof fn child_is_next(
  node: Node,
  chosen: Plan,
  inherited: Factor,
  path: [Text],
  leaves: [Leaf],
  picks: [Pick],
  i: Int,
) {
  require is_visit(node, chosen, inherited, path, leaves, picks)
  require 0 <= i < node.children.size and i < chosen.children.size

  spec branch = path + [node.children[i].name]
  spec earlier = leaves_up_to(leaves, node, path, i)
  spec next = leaves_met(leaves, node.children[i], branch)
  spec both = leaves_up_to(leaves, node, path, i + 1)

  claim is_visit(
    node.children[i],
    chosen.children[i],
    chosen.factor else inherited,
    branch,
    leaves,
    picks,
  )
  claim both == earlier + next
    and gaps_of(picks, both) == gaps_of(picks, earlier) + gaps_of(picks, next)
  claim unclaimed(both, picks, path.size + 1)
    == unclaimed(earlier, picks, path.size + 1) + unclaimed(next, picks, path.size + 1)
}

// A statement at a node takes all the leaves that its children left unclaimed, and no others.
proof fn statement_claims_the_rest(
  node: Node,
  chosen: Plan,
  inherited: Factor,
  path: [Text],
  leaves: [Leaf],
  picks: [Pick],
  rest: Totals,
) {
  spec met = leaves_met(leaves, node, path)

  require is_visit(node, chosen, inherited, path, leaves, picks)
  require are_totals_of(rest, unclaimed(met, picks, path.size + 1), picks)

  claim if chosen.factor is some(factor) {
    are_totals_of(rest, followers(leaves, picks, Pick { path, factor }), picks)
      and unclaimed(met, picks, path.size).is_empty()
  } else {
    are_totals_of(rest, unclaimed(met, picks, path.size), picks)
  }

  hierarchy.each_leaf_is_met_once(node, path, leaves)
  prove every leaf in met { is_under(leaf.path, path) }
  prove chosen.factor == pick_at(picks, path)?.factor
  if pick_at(picks, path) is some(pick) {
    filter_none(met, leaf => is_unclaimed(leaf, picks, path.size))
    followers_are_unclaimed_below(pick, picks, leaves)
    order_is_ignored(
      rest,
      unclaimed(met, picks, path.size + 1),
      followers(leaves, picks, pick),
      picks,
    )
  } else {
    filter_same(
      met,
      leaf => is_unclaimed(leaf, picks, path.size),
      leaf => is_unclaimed(leaf, picks, path.size + 1),
    )
  }
}

proof fn followers_are_unclaimed_below(pick: Pick, picks: [Pick], leaves: [Leaf]) {
  spec path = pick.path

  require pick_at(picks, path) == pick

  claim followers(leaves, picks, pick)
    == unclaimed(leaves_under(leaves, path), picks, path.size + 1)

  if leaves.last() is some(leaf) {
    followers_are_unclaimed_below(pick, picks, leaves[..leaves.size - 1])
    if is_under(leaf.path, path) and is_unclaimed(leaf, picks, path.size + 1) {
      nearest_pick_is_inherited(picks, leaf.path, path)
    }
  }
}

proof fn nearest_pick_is_inherited(picks: [Pick], path: [Text], ancestor: [Text]) {
  decreases path.size
  require is_under(path, ancestor)
  require if nearest_pick(picks, path) is some(pick) { pick.path.size <= ancestor.size }
  claim nearest_pick(picks, path) == nearest_pick(picks, ancestor)

  if path.size > ancestor.size {
    nearest_pick_is_inherited(picks, path[..path.size - 1], ancestor)
  }
}

proof fn root_covers_all_leaves(
  root: Node,
  whole: Totals,
  uncovered: Totals,
  picks: [Pick],
  leaves: [Leaf],
) {
  spec met = leaves_met(leaves, root, [])

  require is_tree_of(root, [], leaves)
  require are_totals_of(whole, met, picks)
    and are_totals_of(uncovered, unclaimed(met, picks, 0), picks)

  claim are_totals_of(whole, leaves, picks)
    and are_totals_of(uncovered, followers(leaves, picks, none), picks)
  claim is_permutation(gaps_of(picks, met), gaps_of(picks, leaves))

  hierarchy.each_leaf_is_met_once(root, [], leaves)
  filter_all(leaves, leaf => is_under(leaf.path, []))
  order_is_ignored(uncovered, unclaimed(met, picks, 0), followers(leaves, picks, none), picks)
}

proof fn order_is_ignored(group: Totals, a: [Leaf], b: [Leaf], picks: [Pick]) {
  require is_permutation(a, b) and are_totals_of(group, a, picks)
  claim are_totals_of(group, b, picks) and is_permutation(gaps_of(picks, a), gaps_of(picks, b))
}
