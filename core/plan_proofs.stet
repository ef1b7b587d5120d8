// Why the best plan for the tree is the best summary of the leaves. A plan and a list of statements
// that agree have the same error, each plan has such a list, and each list has such a plan.
part of plan

pub proof fn best_plan_has_best_picks(
  chosen: Plan,
  root: Node,
  leaves: [Leaf],
  factors: [Factor],
  size: Int,
) {
  spec picks = picks_of(chosen, root, [])

  require is_tree_of(root, [], leaves) and is_best(chosen, root, factors, size)

  claim agrees(chosen, root, [], picks) and meaning.are_best(picks, leaves, factors, size)
  claim size_of(chosen) == picks.size

  picks_are_allowed(chosen, root, [], factors)
  plan_agrees_with_its_picks(chosen, root, [], picks, leaves, factors)
  whole_errors_are_equal(chosen, root, picks, leaves)
  prove every rival: meaning.Rival {
    if meaning.are_allowed(rival.picks, factors, size) { meaning.beats(picks, rival.picks, leaves) }
  } by {
    no_rival_beats_the_plan(chosen, root, leaves, factors, size, rival)
  }
}

proof fn no_rival_beats_the_plan(
  chosen: Plan,
  root: Node,
  leaves: [Leaf],
  factors: [Factor],
  size: Int,
  rival: meaning.Rival,
) {
  spec error = error_of(chosen, root, unchanged)
  spec rival_error = total_error(rival.picks, leaves)

  require is_tree_of(root, [], leaves) and is_best(chosen, root, factors, size)

  claim if meaning.are_allowed(rival.picks, factors, size) {
    error <= rival_error and if rival.picks.size < size_of(chosen) { error < rival_error }
  }

  if meaning.are_allowed(rival.picks, factors, size) {
    picks_have_a_plan(rival.picks, root, [], leaves, factors)
    whole_errors_are_equal(plan_for(rival.picks, root, [], factors), root, rival.picks, leaves)
  }
}

proof fn whole_errors_are_equal(chosen: Plan, root: Node, picks: [Pick], leaves: [Leaf]) {
  require is_tree_of(root, [], leaves) and agrees(chosen, root, [], picks)
  claim error_of(chosen, root, unchanged) == total_error(picks, leaves)

  filter_all(leaves, leaf => is_under(leaf.path, []))
  hierarchy.each_leaf_is_met_once(root, [], leaves)
  errors_are_equal(chosen, root, [], unchanged, picks, leaves)
}

proof fn errors_are_equal(
  chosen: Plan,
  node: Node,
  path: [Text],
  inherited: Factor,
  picks: [Pick],
  leaves: [Leaf],
) {
  require is_tree_of(node, path, leaves) and agrees(chosen, node, path, picks)
  require (chosen.factor else inherited) == factor_of(picks, path)
  claim error_of(chosen, node, inherited) == total_error(picks, leaves_met(leaves, node, path))

  errors_are_equal_up_to(chosen, node, path, picks, leaves, node.children.size)
}

proof fn errors_are_equal_up_to(
  chosen: Plan,
  node: Node,
  path: [Text],
  picks: [Pick],
  leaves: [Leaf],
  count: Int,
) {
  spec factor = factor_of(picks, path)

  require is_tree_of(node, path, leaves) and agrees(chosen, node, path, picks)
  require 0 <= count <= node.children.size

  claim error_up_to(chosen.children, node, factor, count)
    == total_error(picks, leaves_up_to(leaves, node, path, count))

  if count > 0 {
    child = node.children[count - 1]
    errors_are_equal_up_to(chosen, node, path, picks, leaves, count - 1)
    errors_are_equal(chosen.children[count - 1], child, path + [child.name], factor, picks, leaves)
  }
}

spec fn picks_under(picks: [Pick], path: [Text]) -> [Pick] {
  picks.filter(pick => is_under(pick.path, path))
}

proof fn picks_under_child(picks: [Pick], path: [Text], name: Text) {
  claim picks_under(picks_under(picks, path), path + [name]) == picks_under(picks, path + [name])
}

proof fn picks_are_allowed(chosen: Plan, node: Node, path: [Text], factors: [Factor]) {
  require is_allowed(chosen, node, factors)
  claim picks_of(chosen, node, path).size == size_of(chosen)
  claim every pick in picks_of(chosen, node, path) {
    factors.has(pick.factor) and is_under(pick.path, path)
  }

  picks_are_allowed_up_to(chosen, node, path, factors, node.children.size)
}

proof fn picks_are_allowed_up_to(
  chosen: Plan,
  node: Node,
  path: [Text],
  factors: [Factor],
  count: Int,
) {
  spec picks = picks_up_to(chosen.children, node, path, count)

  require is_allowed(chosen, node, factors) and 0 <= count <= node.children.size

  claim picks.size == chosen.children[..count].sum(each => size_of(each))
  claim every pick in picks {
    factors.has(pick.factor) and is_under(pick.path, path) and pick.path.size > path.size
  }

  if count > 0 {
    child = node.children[count - 1]
    picks_are_allowed_up_to(chosen, node, path, factors, count - 1)
    picks_are_allowed(chosen.children[count - 1], child, path + [child.name], factors)
  }
}

proof fn plan_agrees_with_its_picks(
  chosen: Plan,
  node: Node,
  path: [Text],
  picks: [Pick],
  leaves: [Leaf],
  factors: [Factor],
) {
  require is_tree_of(node, path, leaves) and is_allowed(chosen, node, factors)
  require picks_under(picks, path) == picks_of(chosen, node, path)
  claim agrees(chosen, node, path, picks)

  picks_are_allowed_up_to(chosen, node, path, factors, node.children.size)

  prove every i, child in node.children {
    agrees(chosen.children[i], child, path + [child.name], picks)
  } by {
    branch = path + [child.name]
    child_has_its_own_picks(chosen, node, path, factors, i, node.children.size)
    picks_under_child(picks, path, child.name)
    plan_agrees_with_its_picks(chosen.children[i], child, branch, picks, leaves, factors)
  }
}

proof fn child_has_its_own_picks(
  chosen: Plan,
  node: Node,
  path: [Text],
  factors: [Factor],
  i: Int,
  count: Int,
) {
  require is_allowed(chosen, node, factors)
    and node.children.strictly_sorted((a, b) => a.name < b.name)
  require 0 <= i < node.children.size and 0 <= count <= node.children.size

  spec branch = path + [node.children[i].name]

  claim picks_under(picks_up_to(chosen.children, node, path, count), branch)
    == if i < count { picks_of(chosen.children[i], node.children[i], branch) } else { [] }

  if count > 0 {
    child = node.children[count - 1]
    last = picks_of(chosen.children[count - 1], child, path + [child.name])
    child_has_its_own_picks(chosen, node, path, factors, i, count - 1)
    picks_are_allowed(chosen.children[count - 1], child, path + [child.name], factors)
    if i == count - 1 {
      filter_all(last, pick => is_under(pick.path, branch))
    } else {
      filter_none(last, pick => is_under(pick.path, branch))
    }
  }
}

// The plan that makes these statements, apart from any that name no node or no candidate.
spec fn plan_for(picks: [Pick], node: Node, path: [Text], factors: [Factor]) -> Plan {
  Plan {
    factor: factors.first_where(factor => pick_at(picks, path)?.factor == factor),
    children: node.children.map(child => plan_for(picks, child, path + [child.name], factors)),
  }
}

proof fn picks_have_a_plan(
  picks: [Pick],
  node: Node,
  path: [Text],
  leaves: [Leaf],
  factors: [Factor],
) {
  spec found = plan_for(picks, node, path, factors)

  require is_tree_of(node, path, leaves) and every pick in picks { factors.has(pick.factor) }

  claim agrees(found, node, path, picks) and is_allowed(found, node, factors)
  claim size_of(found) <= picks.count(pick => is_under(pick.path, path))

  prove every i, child in node.children {
    branch = path + [child.name]
    agrees(found.children[i], child, branch, picks)
      and is_allowed(found.children[i], child, factors)
      and size_of(found.children[i]) <= picks.count(pick => is_under(pick.path, branch))
  } by {
    picks_have_a_plan(picks, child, path + [child.name], leaves, factors)
  }

  no_pick_is_counted_twice(picks, found, node, path, node.children.size)
}

proof fn no_pick_is_counted_twice(
  picks: [Pick],
  found: Plan,
  node: Node,
  path: [Text],
  count: Int,
) {
  require node.children.strictly_sorted((a, b) => a.name < b.name)
  require 0 <= count <= node.children.size and found.children.size == node.children.size
  require found.factor == pick_at(picks, path)?.factor
  require every i, child in node.children {
    size_of(found.children[i]) <= picks.count(pick => is_under(pick.path, path + [child.name]))
  }

  claim Int(found.factor is not none) + found.children[..count].sum(each => size_of(each))
    <= picks.count(pick => is_reached(pick.path, node, path, count))

  if count > 0 {
    branch = path + [node.children[count - 1].name]
    no_pick_is_counted_twice(picks, found, node, path, count - 1)
    prove every pick in picks {
      Int(is_reached(pick.path, node, path, count))
        == Int(is_reached(pick.path, node, path, count - 1)) + Int(is_under(pick.path, branch))
    }
  }
}
