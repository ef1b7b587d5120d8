// Turns a plan into what a caller reads: nested statements, each with its share of the change.
import ./factor { Factor, unchanged }
import ./hierarchy {
  Leaf, Node, is_tree_of, is_under, leaves_at, leaves_met, leaves_under, leaves_up_to,
}
import ./meaning {
  Gap, Pick, factor_of, followers, gaps_of, miss_of, nearest_pick, pick_at, total_error,
}
import ./plan { Plan, agrees, picks_of, size_of }
import ./rounding { Subtotal }
import ./scale { Scale }
import ./totals { Amount, Totals }
import ./wording

part summary_proofs, nesting_proofs

// Says that the leaves at or below `path` were multiplied by `factor`, apart from the exceptions.
// An empty path means everything.
pub type Statement {
  pub readonly path: List<Text>,
  pub readonly factor: Factor,
  // Covers the leaves that follow this statement, and so leaves out its exceptions.
  pub readonly totals: Totals,
  pub readonly exceptions: List<Statement>,
}
  claim follows(@totals, @factor)
  claim are_side_by_side(@exceptions) and are_below(@exceptions, @path)

// A leaf that the summary doesn't get exactly right. `unexplained` is positive if it ended up
// higher than the summary says.
pub data Miss { path: List<Text>, unexplained: Amount }

pub type Summary {
  // The outermost statements, in order of path.
  pub readonly statements: List<Statement>,
  // The number of statements, including all of their exceptions.
  pub readonly size: Int,
  // Covers every leaf.
  pub readonly totals: Totals,
  // Covers the leaves that follow no statement, which are taken as unchanged.
  pub readonly uncovered: Totals,
  // The largest come first, whether they're too high or too low.
  pub readonly misses: List<Miss>,
}
  claim @size == @statements.sum(statement => count_within(statement))
  claim are_side_by_side(@statements)
  claim follows(@uncovered, unchanged)
  claim adds_up(@totals, @uncovered, @statements)
  claim @totals.unexplained.units == @misses.sum(each => each.unexplained.units)
  claim @misses.sorted((a, b) => a.unexplained.units.abs() > b.unexplained.units.abs())

pub Statement is Equal
pub Summary is Equal

// One row without the exceptions, such as "drinks / tea down 50%".
pub Statement is Shown {
  fn text(self) -> Text { "{wording.place(@path)} {wording.growth(@factor)}" }
}

// Such as "drinks / juice -5".
pub Miss is Shown {
  fn text(self) -> Text { "{wording.place(@path)} {wording.signed(@unexplained)}" }
}

pub Summary is Shown {
  fn text(self) -> Text { text_of(self, :exact) }
}

// Returns the text with each amount as a whole number of `unit`, such as 1,000 for thousands.
pub fn Summary.text_in_units(self, unit: Int) -> Text {
  require unit >= 1

  text_of(self, :in_units(unit))
}

// A row for each statement with the change that it explains, and then one for the totals.
fn text_of(summary: Summary, scale: Scale) -> Text {
  balance = scale.balance(summary.totals)
  explained = Subtotal { exact: summary.totals.explained, printed: balance.explained }
  var out = ""
  add_statement_rows(edit out, summary.statements, explained, scale, "")
  out + "change {wording.balance(balance)}"
}

// Adds a row for each statement and its exceptions. Each row begins with `margin`.
pub fn add_statement_rows(
  edit out: Text,
  statements: [Statement],
  explained: Subtotal,
  scale: Scale,
  margin: Str,
  depth: Size = 0,
) {
  for statement in statements {
    out.add(margin)
    if depth > 0 { out.add("{"  ".repeat(depth)}except ") }
    out.add("{statement} ({wording.signed(scale.row(statement.totals.explained, explained))})\n")
    add_statement_rows(edit out, statement.exceptions, explained, scale, margin, depth + 1)
  }
}

// Returns the factor of the nearest statement at or above `path`, or 1 if there's none.
pub fn Summary.factor_for(self, path: [Text]) -> Factor {
  claim result == factor_of(picks_in(@statements), path)

  factor_among(@statements, path, unchanged)
}

fn factor_among(statements: [Statement], path: [Text], inherited: Factor) -> Factor {
  proved require are_side_by_side(statements)
  claim result == (nearest_pick(picks_in(statements), path)?.factor else inherited)

  for i, statement in statements {
    if path.first_items(statement.path.size) == statement.path {
      proof nearest_pick_is_within(statements, i, path)
      return factor_among(statement.exceptions, path, statement.factor)
    }
  }

  proof no_pick_is_above(statements, path)
  inherited
}

pub fn of_plan(root: Node, chosen: Plan, leaves: ProofOnly<List<Leaf>>) -> Summary {
  spec picks = picks_of(chosen, root, [])
  proved require is_tree_of(root, [], leaves) and agrees(chosen, root, [], picks)
  claim picks_in(result.statements) == picks and result.size == size_of(chosen)
  claim is_true_report(result, leaves)

  var path = List<Text>(), misses = List<Miss>()
  Part { statements, size, whole, uncovered } =
    describe(root, chosen, unchanged, edit path, edit misses, leaves, proof_only(picks))
  proof root_covers_all_leaves(root, whole, uncovered, picks, leaves)
  spec unsorted = misses
  misses.sort_by_int(each => negated_magnitude(each.unexplained.units))
  prove is_permutation(gaps_in(misses), gaps_in(unsorted))
  Summary { statements, size, totals: whole, uncovered, misses }
}

// Unlike `-n.abs()`, this can't overflow.
fn negated_magnitude(n: Int) -> Int {
  if n > 0 { -n } else { n }
}

// The summary of one subtree. `uncovered` is for the leaves that follow the factor that it
// inherits.
data Part { statements: List<Statement>, size: Int, whole: Totals, uncovered: Totals }

// Summarizes the subtree at `path`, and adds its misses to the list.
fn describe(
  node: Node,
  chosen: Plan,
  inherited: Factor,
  edit path: List<Text>,
  edit misses: List<Miss>,
  leaves: ProofOnly<List<Leaf>>,
  picks: ProofOnly<List<Pick>>,
) -> Part {
  spec mine = leaves_met(leaves, node, old path)
  require chosen.children.size == node.children.size
  proved require is_visit(node, chosen, inherited, path, leaves, picks)
  claim path == old path and picks_in(result.statements) == picks_of(chosen, node, path)
  claim result.size == result.statements.sum(statement => count_within(statement))
  claim result.size == size_of(chosen)
  claim are_side_by_side(result.statements)
    and every statement in result.statements { is_under(statement.path, path) }
  claim are_totals_of(result.whole, mine, picks)
  claim are_totals_of(result.uncovered, unclaimed(mine, picks, path.size), picks)
  claim every statement in result.statements { counts_its_followers(statement, leaves, picks) }
  claim gaps_in(misses) == gaps_in(old misses) + gaps_of(picks, mine)
  claim follows(result.uncovered, inherited)
    and adds_up(result.whole, result.uncovered, result.statements)
  claim misses.sum(each => each.unexplained.units)
    == (old misses).sum(each => each.unexplained.units) + result.whole.unexplained.units

  factor = chosen.factor else inherited
  own = totals.of_node(node, factor)
  if own.unexplained != 0 { misses.push(Miss { path, unexplained: own.unexplained }) }

  proof own_leaf_is_unclaimed(node, chosen, inherited, path, leaves, picks)
  var statements = List<Statement>(), size = 0, whole = own, following = own
  for i, child in node.children {
    invariant path == old path
      and picks_in(statements) == plan.picks_up_to(chosen.children, node, path, i)
    invariant size == chosen.children[..i].sum(each => size_of(each))
    invariant are_side_by_side(statements) and are_from_children(statements, node, path, i)
    invariant are_totals_of(whole, leaves_up_to(leaves, node, path, i), picks)
    invariant are_totals_of(
      following,
      unclaimed(leaves_up_to(leaves, node, path, i), picks, path.size + 1),
      picks,
    )
    invariant every statement in statements { counts_its_followers(statement, leaves, picks) }
    invariant gaps_in(misses)
      == gaps_in(old misses) + gaps_of(picks, leaves_up_to(leaves, node, path, i))
    invariant misses.sum(each => each.unexplained.units)
      == (old misses).sum(each => each.unexplained.units) + whole.unexplained.units

    proof child_is_next(node, chosen, inherited, path, leaves, picks, i)
    path.push(child.name)
    below = describe(child, chosen.children[i], factor, edit path, edit misses, leaves, picks)
    _ = path.pop()
    proof later_statements_follow(
      statements, below.statements, node, chosen, inherited, path, leaves, picks, i,
    )
    size += below.size
    whole = totals.sum(whole, below.whole)
    following = totals.sum(following, below.uncovered)
    statements.append(below.statements)
  }

  proof statement_claims_the_rest(node, chosen, inherited, path, leaves, picks, following)
  if chosen.factor is none {
    return Part { statements, size, whole, uncovered: following }
  }

  statement = Statement { path, factor, totals: following, exceptions: statements }
  Part { statements: [statement], size: size + 1, whole, uncovered: totals.empty() }
}

// Whether a summary is a true report of the best statements about these leaves. proved.stet draws
// the consequences.
pub spec fn is_best(summary: Summary, leaves: [Leaf], factors: [Factor], size: Size) -> Bool {
  picks = picks_in(summary.statements)
  meaning.are_best(picks, leaves, factors, size)
    and summary.size == picks.size
    and is_true_report(summary, leaves)
}

// Whether each number in a summary is what its statements make of these leaves.
spec fn is_true_report(summary: Summary, leaves: [Leaf]) -> Bool {
  picks = picks_in(summary.statements)
  are_totals_of(summary.totals, leaves, picks)
    and are_totals_of(summary.uncovered, followers(leaves, picks, none), picks)
    and (every statement in summary.statements { counts_its_followers(statement, leaves, picks) })
    and is_permutation(gaps_in(summary.misses), gaps_of(picks, leaves))
}

// Whether a statement's totals are those of the leaves that follow it, and so are its exceptions'.
pub spec fn counts_its_followers(statement: Statement, leaves: [Leaf], picks: [Pick]) -> Bool {
  leader = Pick { path: statement.path, factor: statement.factor }
  are_totals_of(statement.totals, followers(leaves, picks, leader), picks)
    and every exception in statement.exceptions { counts_its_followers(exception, leaves, picks) }
}

// This settles `explained` too, which in any Totals is the rest of the change.
pub spec fn are_totals_of(group: Totals, leaves: [Leaf], picks: [Pick]) -> Bool {
  group.before == leaves.sum(leaf => leaf.before)
    and group.after == leaves.sum(leaf => leaf.after)
    and group.unexplained.units == leaves.sum(leaf => miss_of(picks, leaf))
    and group.error.units == total_error(picks, leaves)
}

pub spec fn gaps_in(misses: [Miss]) -> [Gap] {
  misses.map(each => Gap { path: each.path, units: each.unexplained.units })
}

// Whether these statements are in order of path, and none is at or below another.
pub spec fn are_side_by_side(statements: [Statement]) -> Bool {
  every j, later in statements {
    every i in 0..j {
      statements[i].path < later.path and not is_under(later.path, statements[i].path)
    }
  }
}

pub spec fn are_below(statements: [Statement], path: [Text]) -> Bool {
  every statement in statements {
    is_under(statement.path, path) and statement.path.size > path.size
  }
}

// Lists these statements, each followed by its exceptions.
pub spec fn picks_in(statements: [Statement]) -> [Pick] {
  statements.flat_map(each => picks_within(each))
}

spec fn picks_within(statement: Statement) -> [Pick] {
  [Pick { path: statement.path, factor: statement.factor }]
    + statement.exceptions.flat_map(each => picks_within(each))
}

// Whether what's explained is just what this factor predicts.
spec fn follows(group: Totals, factor: Factor) -> Bool {
  group.explained.units == group.before * (factor.units - 10_000)
}

// Whether the statements and the leaves outside them account for all of the whole.
spec fn adds_up(whole: Totals, uncovered: Totals, statements: [Statement]) -> Bool {
  whole.explained.units
      == uncovered.explained.units + statements.sum(each => explained_within(each))
    and whole.unexplained.units
      == uncovered.unexplained.units + statements.sum(each => unexplained_within(each))
}

// These three cover a statement and all that's nested in it.
spec fn count_within(statement: Statement) -> Int {
  1 + statement.exceptions.sum(each => count_within(each))
}

spec fn explained_within(statement: Statement) -> Int {
  statement.totals.explained.units + statement.exceptions.sum(each => explained_within(each))
}

spec fn unexplained_within(statement: Statement) -> Int {
  statement.totals.unexplained.units + statement.exceptions.sum(each => unexplained_within(each))
}
