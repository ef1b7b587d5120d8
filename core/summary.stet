// Turns a plan into what a caller reads: nested statements, each with its share of the change.
import ./hierarchy { Leaf, Node, total_after, total_before }
import ./meaning { Pick }
import ./plan { Factor, Plan, error_of, error_up_to, size_of, unchanged }
import ./totals { Amount, Totals }
import ./wording

// Says that the leaves at or below `path` were multiplied by `factor`, apart from the exceptions.
// An empty path means everything.
pub type Statement {
  pub readonly path: List<Text>,
  pub readonly factor: Factor,
  // Covers the leaves that follow this statement, and so leaves out its exceptions.
  pub readonly totals: Totals,
  pub readonly exceptions: List<Statement>,
}
  claim follows(@totals, @factor)

// A leaf that the summary doesn't get exactly right. `unexplained` is positive if it ended up
// higher than the summary says.
pub data Miss { path: List<Text>, unexplained: Amount }

pub type Summary {
  // The outermost statements, in order of path.
  pub readonly statements: List<Statement>,
  // The number of statements, including all of their exceptions.
  pub readonly size: Int,
  // Covers every leaf.
  pub readonly totals: Totals,
  // Covers the leaves that follow no statement, which are taken as unchanged.
  pub readonly uncovered: Totals,
  // The largest come first, whether they're too high or too low.
  pub readonly misses: List<Miss>,
}
  claim @size == @statements.sum(statement => count_within(statement))
  claim follows(@uncovered, unchanged)
  claim adds_up(@totals, @uncovered, @statements)
  claim @totals.unexplained.units == @misses.sum(each => each.unexplained.units)

pub Statement is Equal
pub Summary is Equal

// One line without the exceptions, such as "drinks / tea down 50%".
pub Statement is Shown {
  fn text(self) -> Text { "{wording.place(@path)} {wording.growth(@factor)}" }
}

// Such as "drinks / juice -5".
pub Miss is Shown {
  fn text(self) -> Text { "{wording.place(@path)} {wording.signed(@unexplained)}" }
}

// A line for each statement with the change that it explains, and then one for the totals.
pub Summary is Shown {
  fn text(self) -> Text {
    var out = ""
    add_lines(edit out, @statements, 0)
    out + wording.balance(@totals)
  }
}

fn add_lines(edit out: Text, statements: [Statement], depth: Size) {
  for statement in statements {
    if depth > 0 { out.add("{"  ".repeat(depth)}except ") }
    out.add("{statement} ({wording.signed(statement.totals.explained)})\n")
    add_lines(edit out, statement.exceptions, depth + 1)
  }
}

// Returns the factor of the nearest statement at or above `path`, or 1 if there's none.
pub fn Summary.factor_for(self, path: [Text]) -> Factor {
  nearest_factor(@statements, path, unchanged)
}

fn nearest_factor(statements: [Statement], path: [Text], inherited: Factor) -> Factor {
  for statement in statements {
    if path.first_items(statement.path.size) == statement.path {
      return nearest_factor(statement.exceptions, path, statement.factor)
    }
  }

  inherited
}

pub fn of_plan(root: Node, chosen: Plan) -> Summary {
  claim reports(result, chosen, root)

  var path = List<Text>(), misses = List<Miss>()
  Part { statements, size, whole, uncovered } =
    describe(root, chosen, unchanged, edit path, edit misses)
  misses.sort_by_int(each => -each.unexplained.abs().units)
  Summary { statements, size, totals: whole, uncovered, misses }
}

// The summary of one subtree. `uncovered` is for the leaves that follow the factor that it
// inherits.
data Part { statements: List<Statement>, size: Int, whole: Totals, uncovered: Totals }

// Summarizes the subtree at `path`, and adds its misses to the list.
fn describe(
  node: Node,
  chosen: Plan,
  inherited: Factor,
  edit path: List<Text>,
  edit misses: List<Miss>,
) -> Part {
  require chosen.children.size == node.children.size
  claim path == old path and picks_in(result.statements) == plan.picks_of(chosen, node, path)
  claim result.size == result.statements.sum(statement => count_within(statement))
  claim result.size == size_of(chosen)
    and result.whole.error.units == error_of(chosen, node, inherited)
  claim result.whole.before == total_before(node) and result.whole.after == total_after(node)
  claim follows(result.uncovered, inherited)
    and adds_up(result.whole, result.uncovered, result.statements)
  claim misses.sum(each => each.unexplained.units)
    == (old misses).sum(each => each.unexplained.units) + result.whole.unexplained.units

  factor = chosen.factor else inherited
  own = totals.of_node(node, factor)
  if own.unexplained != 0 { misses.push(Miss { path, unexplained: own.unexplained }) }

  var statements = List<Statement>(), size = 0, whole = own, following = own
  for i, child in node.children {
    invariant path == old path
      and picks_in(statements) == plan.picks_up_to(chosen.children, node, path, i)
    invariant size == chosen.children[..i].sum(each => size_of(each))
    invariant whole.error.units == error_up_to(chosen.children, node, factor, i)
    invariant whole.before == node.before + node.children[..i].sum(each => total_before(each))
    invariant whole.after == node.after + node.children[..i].sum(each => total_after(each))
    invariant misses.sum(each => each.unexplained.units)
      == (old misses).sum(each => each.unexplained.units) + whole.unexplained.units

    path.push(child.name)
    below = describe(child, chosen.children[i], factor, edit path, edit misses)
    _ = path.pop()
    size += below.size
    whole = totals.sum(whole, below.whole)
    following = totals.sum(following, below.uncovered)
    statements.append(below.statements)
  }

  if chosen.factor is none {
    return Part { statements, size, whole, uncovered: following }
  }

  statement = Statement { path, factor, totals: following, exceptions: statements }
  Part { statements: [statement], size: size + 1, whole, uncovered: totals.empty() }
}

// Whether a summary is a true report of the best statements about these leaves. proved.stet draws
// the consequences.
pub spec fn is_best(summary: Summary, leaves: [Leaf], factors: [Factor], size: Size) -> Bool {
  picks = picks_in(summary.statements)
  meaning.are_best(picks, leaves, factors, size)
    and summary.size == picks.size
    and summary.totals.error.units == meaning.total_error(picks, leaves)
    and summary.totals.before == leaves.sum(leaf => leaf.before)
    and summary.totals.after == leaves.sum(leaf => leaf.after)
}

// Whether a summary gives this plan's statements and error, and this tree's figures.
spec fn reports(summary: Summary, chosen: Plan, root: Node) -> Bool {
  picks_in(summary.statements) == plan.picks_of(chosen, root, [])
    and summary.size == size_of(chosen)
    and summary.totals.error.units == error_of(chosen, root, unchanged)
    and summary.totals.before == total_before(root)
    and summary.totals.after == total_after(root)
}

// Lists these statements, each followed by its exceptions.
pub spec fn picks_in(statements: [Statement]) -> [Pick] {
  statements.flat_map(each => picks_within(each))
}

spec fn picks_within(statement: Statement) -> [Pick] {
  [Pick { path: statement.path, factor: statement.factor }]
    + statement.exceptions.flat_map(each => picks_within(each))
}

// Whether what's explained is just what this factor predicts.
spec fn follows(group: Totals, factor: Factor) -> Bool {
  group.explained.units == group.before * (factor.units - 10_000)
}

// Whether the statements and the leaves outside them account for all of the whole.
spec fn adds_up(whole: Totals, uncovered: Totals, statements: [Statement]) -> Bool {
  whole.explained.units
      == uncovered.explained.units + statements.sum(each => explained_within(each))
    and whole.unexplained.units
      == uncovered.unexplained.units + statements.sum(each => unexplained_within(each))
}

// These three cover a statement and all that's nested in it.
spec fn count_within(statement: Statement) -> Int {
  1 + statement.exceptions.sum(each => count_within(each))
}

spec fn explained_within(statement: Statement) -> Int {
  statement.totals.explained.units + statement.exceptions.sum(each => explained_within(each))
}

spec fn unexplained_within(statement: Statement) -> Int {
  statement.totals.unexplained.units + statement.exceptions.sum(each => unexplained_within(each))
}
