// Hierarchies that are too large for trying every summary. Each summary is worked out again by the
// model, and compared with those that differ from it in one statement.
import branches { Factor, Leaf, Summaries }
import random
import ./model { Pick, add_if_apart, error_of, expect_true_report, is_under, nodes_of, picks_in }

// Some begin others, and some would be the same if they were joined, trimmed or normalized.
const names: List<Text> = ["", "a", "A", "a ", "ab", "a / b", "b", "\u{e9}", "e\u{301}"]

// Makes about 30 leaves at depths of 1 to 6. A branch often has a factor of its own, so exceptions
// nest, and the figures are small, so there are many ties.
fn made_up_leaves(edit rng: random.Rng, factors: [Factor]) -> List<Leaf> {
  var leaves = List<Leaf>(), truth = Map<List<Text>, Factor>()
  first_name = rng.below(names.size)
  for _ in 0..45 {
    path = List.filled_by(2 + rng.below(5) - Int(rng.below(20) == 0), _ => {
      names[(first_name + rng.below(3)) % names.size]
    })

    var factor: Factor = 1
    for size in 0..=path.size {
      if rng.below(2) == 0 { factor = factors[rng.below(factors.size)] }
      factor = truth.get_or_insert(copy path[..size], factor)
    }

    before = 4 * (rng.below(7) - 1)
    noise = if rng.below(4) == 0 { rng.below(7) - 3 } else { 0 }
    add_if_apart(edit leaves, Leaf { path, before, after: before * factor.units / 10_000 + noise })
  }

  leaves
}

fn made_up_factors(edit rng: random.Rng) -> List<Factor> {
  var factors: List<Factor> = [-1, 0, 0.5, 0.75, 1, 1.25, 1.5, 3]
  rng.shuffle(edit factors)
  factors
}

test "each size's report is true, and doesn't depend on the order of the leaves" (seed: u64) {
  var rng = random.new(seed)
  factors = made_up_factors(edit rng)
  var leaves = made_up_leaves(edit rng, factors)
  summaries = Summaries.new(leaves, 20, factors)
  rng.shuffle(edit leaves)
  for size in [rng.below(5), 5 + rng.below(10), 20] {
    summary = summaries.best(size)
    expect summary.size <= size
    expect summary == branches.summarize(leaves, size, factors)
    expect_true_report(summary, leaves, factors)
  }
}

fn is_earlier_sibling(path: [Text], other: [Text]) -> Bool {
  path.size == other.size
    and is_under(path, other.first_items(max(other.size - 1, 0)))
    and path < other
}

// Whether NOTES.md says that `rival` wins over `pick`, if they fit equally well.
fn wins_tie(rival: Pick, pick: Pick, factors: [Factor]) -> Bool {
  if rival.path == pick.path {
    return factors.first_where(factor => factor == rival.factor or factor == pick.factor)
      != pick.factor
  }

  is_under(rival.path, pick.path) or is_earlier_sibling(rival.path, pick.path)
}

test "a tie goes further down, to the first sibling, and to the first factor" (seed: u64) {
  var rng = random.new(seed)
  factors = made_up_factors(edit rng)
  var leaves = made_up_leaves(edit rng, factors)
  leaves.truncate(12)
  picks = picks_in(branches.summarize(leaves, 1 + rng.below(6), factors))
  error = error_of(picks, leaves)
  for i, pick in picks {
    var changed = copy picks
    for path in nodes_of(leaves) {
      if path != pick.path and picks.any(other => other.path == path) { continue }
      for factor in factors {
        changed[i] = Pick { path, factor }
        if wins_tie(changed[i], pick, factors) { expect error_of(changed, leaves) > error }
      }
    }
  }
}

test "the report is true when each of 12 statements is an exception to the one before" {
  factors: List<Factor> = [0.5, 1, 2]
  var leaves = List<Leaf>()
  for depth in 0..12 {
    for name in ["a", "aa", "b"] {
      after = factors[(depth + 2) % 3].units + depth
      leaves.push(Leaf { path: List.filled(depth, Text("ab")) + [name], before: 10_000, after })
    }
  }

  summary = branches.summarize(leaves, 12, factors)
  expect picks_in(summary).map(pick => pick.path.size) == List.filled_by(12, depth => depth)
  expect_true_report(summary, leaves, factors)
}
