// What the default factors can tell, and what needs factors of the caller's own.
import branches { Leaf, Summaries, default_factors, summarize }
import ./helpers { leaf }

// Prints the summary, which has to be the same from both kinds of search.
fn story(leaves: [Leaf], size: Size) -> Text {
  summary = summarize(leaves, size)
  expect Summaries.new(leaves, size).best(size) == summary
  "{summary}"
}

test "the default factors are 0 to 2 by 0.05, with 0.75 to 1.25 by 0.01, and five larger ones" {
  expect default_factors.map(factor => factor.text().without_trailing_zeros()).join(" ")
    == "0 0.05 0.1 0.15 0.2 0.25 0.3 0.35 0.4 0.45 0.5 0.55 0.6 0.65 0.7 "
      + "0.75 0.76 0.77 0.78 0.79 0.8 0.81 0.82 0.83 0.84 0.85 0.86 0.87 0.88 0.89 "
      + "0.9 0.91 0.92 0.93 0.94 0.95 0.96 0.97 0.98 0.99 "
      + "1 1.01 1.02 1.03 1.04 1.05 1.06 1.07 1.08 1.09 "
      + "1.1 1.11 1.12 1.13 1.14 1.15 1.16 1.17 1.18 1.19 1.2 1.21 1.22 1.23 1.24 1.25 "
      + "1.3 1.35 1.4 1.45 1.5 1.55 1.6 1.65 1.7 1.75 1.8 1.85 1.9 1.95 "
      + "2 2.5 3 4 5 10"
}

test "both kinds of search try every default factor, if they're given none" {
  factor = default_factors[each(0..86)]
  leaves = [leaf("tea", 10_000, factor.units)]
  expect summarize(leaves, 1).factor_for(["tea"]) == factor
  expect Summaries.new(leaves, 1).best(1).factor_for(["tea"]) == factor
}

test "everything is up 3%, except drinks down 2%" {
  leaves = [
    leaf("food bread", 1_000, 1_030),
    leaf("drinks coffee", 400, 392),
    leaf("drinks tea", 100, 98),
    leaf("soap", 600, 618),
  ]

  expect story(leaves, 3) == """
    everything up 3% (+48)
      except drinks down 2% (-10)
    change +38: explained +38, unexplained 0, error 0
    """
}

test "a rise of 2% everywhere takes one statement" {
  leaves = [leaf("food bread", 1_000, 1_020), leaf("drinks tea", 500, 510), leaf("soap", 600, 612)]

  expect story(leaves, 3) == """
    everything up 2% (+42)
    change +42: explained +42, unexplained 0, error 0
    """
}

test "the steps of 1% end at 25% each way" {
  leaves = [
    leaf("a", 1_000, 1_240),
    leaf("b", 1_000, 1_270),
    leaf("c", 1_000, 760),
    leaf("d", 1_000, 730),
  ]

  expect story(leaves, 4) == """
    a up 24% (+240)
    b up 25% (+250)
    c down 24% (-240)
    d down 25% (-250)
    change 0: explained 0, unexplained 0, error 40
    """
}

test "the smaller of two default factors wins a tie" {
  expect story([leaf("tea", 1_000, 1_015)], 1) == """
    tea up 1% (+10)
    change +15: explained +10, unexplained +5, error 5
    """

  expect story([leaf("tea", 1_000, 985)], 1) == """
    tea down 2% (-20)
    change -15: explained -20, unexplained +5, error 5
    """
}

test "no default factor beats saying nothing about half a percent" {
  expect story([leaf("tea", 1_000, 1_005)], 1) == "change +5: explained 0, unexplained +5, error 5"
  expect story([leaf("tea", 1_000, 995)], 1) == "change -5: explained 0, unexplained -5, error 5"
}

test "a loss that grows is up, and its amount is negative" {
  expect story([leaf("returns", -100, -103)], 1) == """
    returns up 3% (-3)
    change -3: explained -3, unexplained 0, error 0
    """

  expect story([leaf("returns", -100, -200)], 1) == """
    returns up 100% (-100)
    change -100: explained -100, unexplained 0, error 0
    """
}

test "a figure that changes sign is down 100%, unless it's given a negative factor" {
  leaves = [leaf("shop", -1_000, 800)]
  expect story(leaves, 1) == """
    shop down 100% (+1,000)
    change +1,800: explained +1,000, unexplained +800, error 800
    """

  expect "{summarize(leaves, 1, [-0.8, 1])}" == """
    shop down 180% (+1,800)
    change +1,800: explained +1,800, unexplained 0, error 0
    """
}

test "a figure that started at 0 is a miss, even if it's the whole change" {
  summary = summarize([leaf("soap", 600, 600), leaf("tea", 0, 100)], 2)
  expect summary.size == 0 and summary.misses.map(miss => "{miss}") == ["tea +100"]
}

test "factors that are passed are the only ones used" {
  leaves = [leaf("tea", 1_000, 1_020)]
  summary = summarize(leaves, 1, [0.5, 1, 1.1])
  expect "{summary}" == "change +20: explained 0, unexplained +20, error 20"
  expect Summaries.new(leaves, 1, [0.5, 1, 1.1]).best(1) == summary
}

test "the same whole percent everywhere is one statement, even with losses and zeros" {
  percent = each(-25..=25)
  leaves = List.filled_by(6, i => leaf("{i % 2} {i}", 100 * (i - 2), (100 + percent) * (i - 2)))
  summary = summarize(leaves, each(1, 5))
  expect summary.totals.error == 0 and summary.size == Int(percent != 0)
}
