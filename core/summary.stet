// Turns a plan into what a caller reads: nested statements, each with its share of the change.
import ./hierarchy { Node }
import ./plan { Factor, Plan, unchanged }
import ./totals { Amount, Totals }
import ./wording

// Says that the leaves at or below `path` were multiplied by `factor`, apart from the exceptions.
// An empty path means everything.
pub type Statement {
  pub readonly path: List<Text>,
  pub readonly factor: Factor,
  // Covers the leaves that follow this statement, and so leaves out its exceptions.
  pub readonly totals: Totals,
  pub readonly exceptions: List<Statement>,
}

// A leaf that the summary doesn't get exactly right. `unexplained` is positive if it ended up
// higher than the summary says.
pub data Miss { path: List<Text>, unexplained: Amount }

pub type Summary {
  // The outermost statements, in order of path.
  pub readonly statements: List<Statement>,
  // The number of statements, including all of their exceptions.
  pub readonly size: Int,
  // Covers every leaf.
  pub readonly totals: Totals,
  // Covers the leaves that follow no statement, which are taken as unchanged.
  pub readonly uncovered: Totals,
  // The largest come first, whether they're too high or too low.
  pub readonly misses: List<Miss>,
}

pub Statement is Equal
pub Summary is Equal

// One line without the exceptions, such as "drinks / tea down 50%".
pub Statement is Shown {
  fn text(self) -> Text { "{wording.place(@path)} {wording.growth(@factor)}" }
}

// A line for each statement with the change that it explains, and then one for the totals.
pub Summary is Shown {
  fn text(self) -> Text {
    var out = ""
    add_lines(edit out, @statements, 0)
    out + wording.balance(@totals)
  }
}

fn add_lines(edit out: Text, statements: [Statement], depth: Size) {
  for statement in statements {
    if depth > 0 { out.add("{"  ".repeat(depth)}except ") }
    out.add("{statement} ({wording.signed(statement.totals.explained)})\n")
    add_lines(edit out, statement.exceptions, depth + 1)
  }
}

// Returns the factor of the nearest statement at or above `path`, or 1 if there's none.
pub fn Summary.factor_for(self, path: [Text]) -> Factor {
  nearest_factor(@statements, path, unchanged)
}

fn nearest_factor(statements: [Statement], path: [Text], inherited: Factor) -> Factor {
  for statement in statements {
    if path.first_items(statement.path.size) == statement.path {
      return nearest_factor(statement.exceptions, path, statement.factor)
    }
  }

  inherited
}

pub fn of_plan(root: Node, chosen: Plan) -> Summary {
  var path = List<Text>(), misses = List<Miss>()
  Part { statements, size, whole, uncovered } =
    describe(root, chosen, unchanged, edit path, edit misses)
  misses.sort_by_int(each => -each.unexplained.abs().units)
  Summary { statements, size, totals: whole, uncovered, misses }
}

// The summary of one subtree. `uncovered` is for the leaves that follow the factor that it
// inherits.
data Part { statements: List<Statement>, size: Int, whole: Totals, uncovered: Totals }

// Summarizes the subtree at `path`, and adds its misses to the list.
fn describe(
  node: Node,
  chosen: Plan,
  inherited: Factor,
  edit path: List<Text>,
  edit misses: List<Miss>,
) -> Part {
  factor = chosen.factor else inherited
  own = totals.of_node(node, factor)
  if own.unexplained != 0 { misses.push(Miss { path, unexplained: own.unexplained }) }

  var statements = List<Statement>(), size = 0, whole = own, following = own
  for i, child in node.children {
    path.push(child.name)
    below = describe(child, chosen.children[i], factor, edit path, edit misses)
    _ = path.pop()
    size += below.size
    whole = totals.sum(whole, below.whole)
    following = totals.sum(following, below.uncovered)
    statements.append(below.statements)
  }

  if chosen.factor is none {
    return Part { statements, size, whole, uncovered: following }
  }

  statement = Statement { path, factor, totals: following, exceptions: statements }
  Part { statements: [statement], size: size + 1, whole, uncovered: totals.empty() }
}
