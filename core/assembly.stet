// Puts the reports together. A plan becomes nested statements, each with its share of the change.
part of reports

pub fn summary_of(root: Node, chosen: Plan, leaves: ProofOnly<List<Leaf>>) -> Summary {
  spec picks = picks_of(chosen, root, [])
  proved require is_tree_of(root, [], leaves) and agrees(chosen, root, [], picks)
  claim picks_in(result.statements) == picks and result.size == size_of(chosen)
  claim is_true_summary(result, leaves)

  var path = List<Text>(), misses = List<Miss>()
  Part { statements, size, whole, uncovered } =
    describe(root, chosen, unchanged, edit path, edit misses, leaves, proof_only(picks))
  proof root_covers_all_leaves(root, whole, uncovered, picks, leaves)
  spec unsorted = misses
  misses.sort_by_int(each => negated_magnitude(each.unexplained.units))
  prove is_permutation(gaps_in(misses), gaps_in(unsorted))
  Summary { statements, size, totals: whole, uncovered, misses }
}

// Unlike `-n.abs()`, this can't overflow.
fn negated_magnitude(n: Int) -> Int {
  if n > 0 { -n } else { n }
}

// The summary of one subtree. `uncovered` is for the leaves that follow the factor that it
// inherits.
data Part { statements: List<Statement>, size: Int, whole: Totals, uncovered: Totals }

// Summarizes the subtree at `path`, and adds its misses to the list.
fn describe(
  node: Node,
  chosen: Plan,
  inherited: Factor,
  edit path: List<Text>,
  edit misses: List<Miss>,
  leaves: ProofOnly<List<Leaf>>,
  picks: ProofOnly<List<Pick>>,
) -> Part {
  spec mine = leaves_met(leaves, node, old path)
  require chosen.children.size == node.children.size
  proved require is_visit(node, chosen, inherited, path, leaves, picks)
  claim path == old path and picks_in(result.statements) == picks_of(chosen, node, path)
  claim result.size == result.statements.sum(statement => count_within(statement))
  claim result.size == size_of(chosen)
  claim are_side_by_side(result.statements)
    and every statement in result.statements { is_under(statement.path, path) }
  claim are_totals_of(result.whole, mine, picks)
  claim are_totals_of(result.uncovered, unclaimed(mine, picks, path.size), picks)
  claim every statement in result.statements { counts_its_followers(statement, leaves, picks) }
  claim gaps_in(misses) == gaps_in(old misses) + gaps_of(picks, mine)
  claim follows(result.uncovered, inherited)
    and adds_up(result.whole, result.uncovered, result.statements)
  claim misses.sum(each => each.unexplained.units)
    == (old misses).sum(each => each.unexplained.units) + result.whole.unexplained.units

  factor = chosen.factor else inherited
  own = totals.of_node(node, factor)
  if own.unexplained != 0 { misses.push(Miss { path, unexplained: own.unexplained }) }

  proof own_leaf_is_unclaimed(node, chosen, inherited, path, leaves, picks)
  var statements = List<Statement>(), size = 0, whole = own, following = own
  for i, child in node.children {
    invariant path == old path
      and picks_in(statements) == plan.picks_up_to(chosen.children, node, path, i)
    invariant size == chosen.children[..i].sum(each => size_of(each))
    invariant are_side_by_side(statements) and are_from_children(statements, node, path, i)
    invariant are_totals_of(whole, leaves_up_to(leaves, node, path, i), picks)
    invariant are_totals_of(
      following,
      unclaimed(leaves_up_to(leaves, node, path, i), picks, path.size + 1),
      picks,
    )
    invariant every statement in statements { counts_its_followers(statement, leaves, picks) }
    invariant gaps_in(misses)
      == gaps_in(old misses) + gaps_of(picks, leaves_up_to(leaves, node, path, i))
    invariant misses.sum(each => each.unexplained.units)
      == (old misses).sum(each => each.unexplained.units) + whole.unexplained.units

    proof child_is_next(node, chosen, inherited, path, leaves, picks, i)
    path.push(child.name)
    below = describe(child, chosen.children[i], factor, edit path, edit misses, leaves, picks)
    _ = path.pop()
    proof later_statements_follow(
      statements, below.statements, node, chosen, inherited, path, leaves, picks, i,
    )
    size += below.size
    whole = totals.sum(whole, below.whole)
    following = totals.sum(following, below.uncovered)
    statements.append(below.statements)
  }

  proof statement_claims_the_rest(node, chosen, inherited, path, leaves, picks, following)
  if chosen.factor is none {
    return Part { statements, size, whole, uncovered: following }
  }

  statement = Statement { path, factor, totals: following, exceptions: statements }
  Part { statements: [statement], size: size + 1, whole, uncovered: totals.empty() }
}

// Only dropped lines add to the total before, and only new ones to the total after.
pub fn bridge_of(take like_for_like: Summary, take new: Side, take dropped: Side) -> Bridge {
  before = like_for_like.totals.before - dropped.change
  after = like_for_like.totals.after + new.change
  Bridge { before, after, like_for_like, new, dropped }
}
