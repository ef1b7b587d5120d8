// A slow, plain model of what a summary says. It works on the caller's own paths, and calls nothing
// of the package's.
import branches { Factor, Leaf, Statement, Summary, Totals }

pub data Pick { path: List<Text>, factor: Factor }

pub fn is_under(path: [Text], ancestor: [Text]) -> Bool {
  ancestor.size <= path.size and path[..ancestor.size] == ancestor
}

fn nearest_pick(picks: [Pick], leaf: Leaf) -> Pick? {
  picks.filter(pick => is_under(leaf.path, pick.path)).max_by(pick => pick.path.size)
}

fn factor_of(picks: [Pick], leaf: Leaf) -> Factor { nearest_pick(picks, leaf)?.factor else 1 }

fn miss_of(picks: [Pick], leaf: Leaf) -> Int {
  leaf.after * 10_000 - leaf.before * factor_of(picks, leaf).units
}

pub fn error_of(picks: [Pick], leaves: [Leaf]) -> Int {
  leaves.sum(leaf => miss_of(picks, leaf).abs())
}

pub fn nodes_of(leaves: [Leaf]) -> List<List<Text>> {
  var nodes = List<List<Text>>()
  for leaf in leaves {
    for size in 0..=leaf.path.size { nodes.push_unique(copy leaf.path[..size]) }
  }

  nodes
}

fn flattened(statements: [Statement]) -> List<Statement> {
  statements.flat_map(statement => [statement] + flattened(statement.exceptions))
}

pub fn picks_in(summary: Summary) -> List<Pick> {
  flattened(summary.statements).map(each => Pick { path: each.path, factor: each.factor })
}

fn expect_totals(totals: Totals, picks: [Pick], leaves: [Leaf]) {
  expect totals.before == leaves.sum(leaf => leaf.before)
  expect totals.after == leaves.sum(leaf => leaf.after)
  expect totals.explained.units
    == leaves.sum(leaf => (factor_of(picks, leaf) - 1).units * leaf.before)
  expect totals.unexplained.units == leaves.sum(leaf => miss_of(picks, leaf))
  expect totals.error.units == leaves.sum(leaf => miss_of(picks, leaf).abs())
  expect totals.explained + totals.unexplained == totals.change()
}

// Checks that each statement is listed directly inside the nearest one above it.
fn expect_nesting(statements: [Statement], picks: [Pick], depth: Int) {
  expect statements.map(statement => statement.path).is_sorted()
  for statement in statements {
    expect picks.count(pick => is_under(statement.path, pick.path)) == depth + 1
    expect statement.exceptions.all(exception => is_under(exception.path, statement.path))
    expect_nesting(statement.exceptions, picks, depth + 1)
  }
}

// Works out every number in a summary again, from its statements' paths and factors alone.
pub fn expect_true_report(summary: Summary, leaves: [Leaf], factors: [Factor]) {
  statements = flattened(summary.statements)
  picks = picks_in(summary)
  expect summary.size == picks.size and picks.all(pick => factors.has(pick.factor))
  expect_nesting(summary.statements, picks, 0)

  expect_totals(summary.totals, picks, leaves)
  expect_totals(summary.uncovered, picks, leaves.filter(leaf => nearest_pick(picks, leaf) is none))
  for statement in statements {
    followers = leaves.filter(leaf => nearest_pick(picks, leaf)?.path == statement.path)
    expect not followers.is_empty()
    expect_totals(statement.totals, picks, followers)
  }

  expect leaves.all(leaf => summary.factor_for(leaf.path) == factor_of(picks, leaf))
  missed = leaves
    .map(leaf => (leaf.path, miss_of(picks, leaf)))
    .filter(((_, miss)) => miss != 0)
    .sorted_by(((path, miss)) => (-miss.abs(), path))
  expect summary.misses.map(miss => (miss.path, miss.unexplained.units)) == missed
}

// Adds the leaf unless its path is above, below or the same as another's.
pub fn add_if_apart(edit leaves: List<Leaf>, leaf: Leaf) {
  if not leaves.any(other => is_under(leaf.path, other.path) or is_under(other.path, leaf.path)) {
    leaves.push(leaf)
  }
}
