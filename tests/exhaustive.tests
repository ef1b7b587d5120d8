// Compares the package with trying every possible summary.
import branches { Factor, Leaf, Summaries }
import random
import ./model { Pick, add_if_apart, error_of, expect_true_report, is_under, nodes_of }

// The least error of any summary that has `picks` and up to `room` more statements about `nodes`.
fn least_error(
  leaves: [Leaf],
  factors: [Factor],
  nodes: [List<Text>],
  edit picks: List<Pick>,
  room: Int,
) -> Int {
  var least = error_of(picks, leaves)
  if room == 0 { return least }
  for i, path in nodes {
    for factor in factors {
      picks.push(Pick { path, factor })
      least = min(least, least_error(leaves, factors, nodes[i + 1..], edit picks, room - 1))
      _ = picks.pop()
    }
  }

  least
}

fn expect_best(leaves: [Leaf], factors: [Factor], limit: Size) {
  summaries = Summaries.new(leaves, limit, factors)
  var least = List<Int>(), picks = List<Pick>()
  for size in 0..=limit {
    least.push(least_error(leaves, factors, nodes_of(leaves), edit picks, size))
    summary = summaries.best(size)
    expect summary.totals.error.units == least[size]
    expect summary.size == least.find(least[size])
    expect summary == branches.summarize(leaves.reversed(), size, factors)
    expect_true_report(summary, leaves, factors)
  }
}

// Names that are easily confused: one begins another, or differs from it only in case.
table Name | spelling: Str {
  blank    | ""
  short    | "a"
  long     | "ab"
  capital  | "A"
}

fn path_of(names: [Name]) -> List<Text> { names.map(name => Text(name.spelling)) }

type Names = List<Name> where it.size <= 3
type Entries = List<(Names, i8, i8)> where it.size <= 6
type Tenths = List<i8> where it.size <= 3

test "no summary fits better, whatever the signs, ties and repeated factors" (
  entries: Entries,
  tenths: Tenths,
) {
  var leaves = List<Leaf>()
  for (names, before, after) in entries {
    add_if_apart(edit leaves, Leaf { path: path_of(names), before, after })
  }

  expect_best(leaves, tenths.map(n => Factor.units(Int(n) * 1_000)), 3)
}

// Generated figures seldom follow any factor, so these are made to, with a little noise.
test "no summary fits better when exceptions are nested" (seed: u64) {
  factors: List<Factor> = [0.5, 1, 1.5]
  var rng = random.new(seed), leaves = List<Leaf>()
  for _ in 0..7 {
    path = List.filled_by(2 + rng.below(2), _ => "n{rng.below(2)}")
    before = 2 * rng.below(20)
    after = before * (1 + rng.below(3)) / 2 + rng.below(3) - 1
    add_if_apart(edit leaves, Leaf { path, before, after })
  }

  expect_best(leaves, factors, 3)
}

type Paths = List<Names> where it.size <= 4

test "leaves are refused exactly when one's path is at or below another's" (paths: Paths) {
  all_leaves = paths.map(names => Leaf { path: path_of(names), before: 1, after: 2 })
  var apart = List<Leaf>()
  for leaf in all_leaves { add_if_apart(edit apart, leaf) }

  if apart.size == all_leaves.size {
    expect branches.summarize(all_leaves, 1) succeeds
  } else {
    expect branches.summarize(all_leaves, 1) fails :repeated_path(_) | :leaf_is_also_branch(_)
  }
}

test "a refusal names a path that has the fault that it says" (paths: Paths) {
  leaves = paths.map(names => Leaf { path: path_of(names), before: 1, after: 2 })
  _ = branches.summarize(leaves, 1) catch e {
    expect match e {
      :repeated_path(path) => leaves.count(leaf => leaf.path == path) > 1
      :leaf_is_also_branch(path) => leaves.any(leaf => leaf.path == path)
        and leaves.any(leaf => leaf.path != path and is_under(leaf.path, path))
      :path_too_long(_) | :total_too_large => false
    }
  }
}
