// Compares the package with trying every possible summary. The model works on the caller's own
// paths, and calls nothing of the package's.
import branches { Factor, Leaf, Statement, Summaries, Summary, Totals }
import random

data Pick { path: List<Text>, factor: Factor }

fn is_under(path: [Text], ancestor: [Text]) -> Bool {
  ancestor.size <= path.size and path[..ancestor.size] == ancestor
}

fn nearest(picks: [Pick], leaf: Leaf) -> Pick? {
  picks.filter(pick => is_under(leaf.path, pick.path)).max_by(pick => pick.path.size)
}

fn factor_of(picks: [Pick], leaf: Leaf) -> Factor { nearest(picks, leaf)?.factor else 1 }

fn miss_of(picks: [Pick], leaf: Leaf) -> Int {
  leaf.after * 10_000 - leaf.before * factor_of(picks, leaf).units
}

// The least error of any summary that has `picks` and up to `room` more statements about `nodes`.
fn least_error(
  leaves: [Leaf],
  factors: [Factor],
  nodes: [List<Text>],
  edit picks: List<Pick>,
  room: Int,
) -> Int {
  var least = leaves.sum(leaf => miss_of(picks, leaf).abs())
  if room == 0 { return least }
  for i, path in nodes {
    for factor in factors {
      picks.push(Pick { path, factor })
      least = min(least, least_error(leaves, factors, nodes[i + 1..], edit picks, room - 1))
      _ = picks.pop()
    }
  }

  least
}

fn nodes_of(leaves: [Leaf]) -> List<List<Text>> {
  var nodes = List<List<Text>>()
  for leaf in leaves {
    for size in 0..=leaf.path.size { nodes.push_unique(copy leaf.path[..size]) }
  }

  nodes
}

fn flattened(statements: [Statement]) -> List<Statement> {
  statements.flat_map(statement => [statement] + flattened(statement.exceptions))
}

fn expect_totals(totals: Totals, picks: [Pick], leaves: [Leaf]) {
  expect totals.before == leaves.sum(leaf => leaf.before)
  expect totals.after == leaves.sum(leaf => leaf.after)
  expect totals.explained.units
    == leaves.sum(leaf => (factor_of(picks, leaf) - 1).units * leaf.before)
  expect totals.unexplained.units == leaves.sum(leaf => miss_of(picks, leaf))
  expect totals.error.units == leaves.sum(leaf => miss_of(picks, leaf).abs())
  expect totals.explained + totals.unexplained == totals.change()
}

// Checks that each statement is listed directly inside the nearest one above it.
fn expect_nesting(statements: [Statement], picks: [Pick], depth: Int) {
  expect statements.map(statement => statement.path).is_sorted()
  for statement in statements {
    expect picks.count(pick => is_under(statement.path, pick.path)) == depth + 1
    expect statement.exceptions.all(exception => is_under(exception.path, statement.path))
    expect_nesting(statement.exceptions, picks, depth + 1)
  }
}

// Works out every number in a summary again, from its statements' paths and factors alone.
fn expect_true_report(summary: Summary, leaves: [Leaf], factors: [Factor]) {
  statements = flattened(summary.statements)
  picks = statements.map(statement => Pick { path: statement.path, factor: statement.factor })
  expect summary.size == picks.size and picks.all(pick => factors.has(pick.factor))
  expect_nesting(summary.statements, picks, 0)

  expect_totals(summary.totals, picks, leaves)
  expect_totals(summary.uncovered, picks, leaves.filter(leaf => nearest(picks, leaf) is none))
  for statement in statements {
    followers = leaves.filter(leaf => nearest(picks, leaf)?.path == statement.path)
    expect not followers.is_empty()
    expect_totals(statement.totals, picks, followers)
  }

  expect leaves.all(leaf => summary.factor_for(leaf.path) == factor_of(picks, leaf))
  missed = leaves
    .map(leaf => (leaf.path, miss_of(picks, leaf)))
    .filter(((_, miss)) => miss != 0)
    .sorted_by(((path, miss)) => (-miss.abs(), path))
  expect summary.misses.map(miss => (miss.path, miss.unexplained.units)) == missed
}

fn expect_best(leaves: [Leaf], factors: [Factor], limit: Size) {
  summaries = Summaries.new(leaves, limit, factors)
  var least = List<Int>(), picks = List<Pick>()
  for size in 0..=limit {
    least.push(least_error(leaves, factors, nodes_of(leaves), edit picks, size))
    summary = summaries.best(size)
    expect summary.totals.error.units == least[size]
    expect summary.size == least.find(least[size])
    expect summary == branches.summarize(leaves.reversed(), size, factors)
    expect_true_report(summary, leaves, factors)
  }
}

// Adds the leaf unless its path is above, below or the same as another's.
fn add_if_apart(edit leaves: List<Leaf>, leaf: Leaf) {
  if not leaves.any(other => is_under(leaf.path, other.path) or is_under(other.path, leaf.path)) {
    leaves.push(leaf)
  }
}

type Name = a | b | c
type Names = List<Name> where it.size <= 3
type Rows = List<(Names, i8, i8)> where it.size <= 6
type Tenths = List<i8> where it.size <= 3

test "no summary fits better, whatever the signs, ties and repeated factors" (
  rows: Rows,
  tenths: Tenths,
) {
  var leaves = List<Leaf>()
  for (names, before, after) in rows {
    add_if_apart(edit leaves, Leaf { path: names.map(name => Text(name.name)), before, after })
  }

  expect_best(leaves, tenths.map(n => Factor.units(Int(n) * 1_000)), 3)
}

// Generated figures seldom follow any factor, so these are made to, with a little noise.
test "no summary fits better when exceptions are nested" (seed: u64) {
  factors: List<Factor> = [0.5, 1, 1.5]
  var rng = random.new(seed), leaves = List<Leaf>()
  for _ in 0..7 {
    path = List.filled_by(2 + rng.below(2), _ => "n{rng.below(2)}")
    before = 2 * rng.below(20)
    after = before * (1 + rng.below(3)) / 2 + rng.below(3) - 1
    add_if_apart(edit leaves, Leaf { path, before, after })
  }

  expect_best(leaves, factors, 3)
}

type Paths = List<Names> where it.size <= 4

test "leaves are refused exactly when one's path is at or below another's" (paths: Paths) {
  all_leaves =
    paths.map(names => Leaf { path: names.map(name => Text(name.name)), before: 1, after: 2 })
  var apart = List<Leaf>()
  for leaf in all_leaves { add_if_apart(edit apart, leaf) }

  if apart.size == all_leaves.size {
    expect branches.summarize(all_leaves, 1) succeeds
  } else {
    expect branches.summarize(all_leaves, 1) fails :repeated_path(_) | :leaf_is_also_branch(_)
  }
}
