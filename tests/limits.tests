import branches { Factor, Leaf, summarize }

const max_total = 400_000_000_000_000

test "the largest figures and the most extreme factors don't overflow" {
  factors = [Factor.units(Int.min_value()), Factor.units(Int.max_value()), -1, 0]
  leaves = [
    Leaf { path: ["a"], before: max_total / 2 * each(1, -1), after: 0 },
    Leaf { path: ["b"], before: each(0, 1, -1), after: (max_total / 2 - 1) * each(1, -1) },
  ]

  story = summarize(leaves, each(0..4), factors)
  expect story.totals.explained + story.totals.unexplained == story.totals.change()
  expect story.totals.after == leaves[1].after
}

test "a figure of 1 can grow to the limit, and be explained exactly" {
  leaves = [Leaf { path: ["a"], before: 1, after: max_total - 1 }]
  expect summarize(leaves, 1, [Factor(max_total - 1)]).totals.error == 0
}
