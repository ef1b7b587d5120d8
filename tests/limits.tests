// The largest figures, factors and paths, and the refusals beyond them.
import branches { Factor, Leaf, summarize }
import ./helpers { Shares, leaf_at, leaves_at_the_limit, max_total, refusal }
import ./model { expect_true_report }

test "the largest figures and the most extreme factors don't overflow" {
  factors = [Factor.units(Int.min_value()), Factor.units(Int.max_value()), -1, 0]
  leaves = [
    Leaf { path: ["a"], before: max_total / 2 * each(1, -1), after: 0 },
    Leaf { path: ["b"], before: each(0, 1, -1), after: (max_total / 2 - 1) * each(1, -1) },
  ]

  story = summarize(leaves, each(0..4), factors)
  expect story.totals.explained + story.totals.unexplained == story.totals.change()
  expect story.totals.after == leaves[1].after
}

test "a figure of 1 can grow to the limit, and be explained exactly" {
  leaves = [Leaf { path: ["a"], before: 1, after: max_total - 1 }]
  expect summarize(leaves, 1, [Factor(max_total - 1)]).totals.error == 0
}

type Units = List<Int> where it.size <= 3

test "figures that reach the limit together are reported and printed, with any factors" (
  shares: Shares,
  units: Units,
) {
  leaves = leaves_at_the_limit(shares, i => ["{i % 2}", "{i}"])
  factors = units.map(n => Factor.units(n)) + [-100, -1, 0, 1, 2, 100]
  story = summarize(leaves, each(1, 3), factors)
  expect_true_report(story, leaves, factors)
  expect "{story}".lines().size == story.size + 1
}

test "the largest change and the largest factors print exactly" {
  expect "{summarize([Leaf { path: ["a"], before: max_total, after: 0 }], 0)}"
    == "change -400,000,000,000,000: explained 0, unexplained -400,000,000,000,000, "
      + "error 400,000,000,000,000"

  leaves = [Leaf { path: ["a"], before: 1, after: 1 - max_total }]
  expect "{summarize(leaves, 1, [Factor(1 - max_total)]).statements[0]}"
    == "a down 40,000,000,000,000,000%"
}

test "a refusal for size gives the limit" {
  expect refusal([leaf_at(List.filled(1_001, Text("a")), 1, 1)])
    == "a path has 1001 names, and the limit is 1000"
  expect refusal([leaf_at(["a"], 400_000_000_000_000, 1)])
    == "the figures add up to more than 400000000000000, so use a larger unit"
}
