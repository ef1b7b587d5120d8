// Reads the numbers back out of a report in a unit, and compares them with the exact report's.
import branches { Amount, Factor, Leaf, bridge, summarize }
import random
import ./helpers { Shares, leaves_at_the_limit, max_total }

// One amount, as the two texts give it. `label` is the word before it, and `exact` is in
// ten-thousandths.
data Reading { label: Text, exact: Int, printed: Int }

fn bare(word: Str) -> Text { word.trim_chars(ascii_set("(),:")) }

fn amount_in(word: Str) -> Amount? { Amount.read(bare(word).trim_prefix("+").replace(",", "")) }

// Also checks each number's sign and commas, and that the rest of the text is the same.
fn readings_of(exact_text: Str, text: Str) -> List<Reading> {
  exact_words = exact_text.replace("\n", " \n ").split(' ').list()
  words = text.replace("\n", " \n ").split(' ').list()
  expect words.size == exact_words.size

  var readings = List<Reading>()
  for i, word in exact_words {
    if i > 0 and exact_words[i - 1] != "in" and amount_in(word) is some(exact) {
      label = exact_words[i - 1]
      printed = (amount_in(words[i]) else panic("{words[i]} isn't a number")).to_int(:down)
      sign = if printed > 0 and label is not "before" | "after" | "error" { "+" } else { "" }
      expect words[i] == word.replace(bare(word), "{sign}{printed.with_commas()}")
      readings.push(Reading { label, exact: exact.units, printed })
    } else {
      expect words[i] == word
    }
  }

  readings
}

// A bridge has no row for a side without lines.
fn labeled(readings: [Reading], label: Str) -> Reading {
  readings.first_where(each => each.label == label) else Reading { label, exact: 0, printed: 0 }
}

fn gap(number: Int, exact: Int, unit: Int) -> i128 { (i128(number) * unit * 10_000 - exact).abs() }

// The one or two numbers that are less than a unit from an amount.
fn allowed(exact: Int, unit: Int) -> List<Int> {
  whole = exact / 10_000 / unit
  [whole - 1, whole, whole + 1].filter(number => gap(number, exact, unit) < i128(unit) * 10_000)
}

fn nearest_number(exact: Int, unit: Int) -> Int {
  allowed(exact, unit).min_by(number => (gap(number, exact, unit), -number.abs()))
    else panic("no number is close")
}

type Way = List<Int>

// Every way to round these amounts.
fn ways_to_round(readings: [Reading], unit: Int) -> List<Way> {
  var ways: List<Way> = [[]]
  for reading in readings {
    ways = ways.flat_map(way => allowed(reading.exact, unit).map(number => way + [number]))
  }

  ways
}

// Keeps the ways in which nothing is more than three quarters of a unit off. If there are none, it
// keeps those whose farthest amount is the closest.
fn close_enough(ways: [Way], readings: [Reading], unit: Int) -> List<Way> {
  close = ways.filter(way => farthest(way, readings, unit) * 4 <= i128(unit) * 10_000 * 3)
  if not close.is_empty() { return close }
  ways.filter(way => {
    ways.all(other => farthest(way, readings, unit) <= farthest(other, readings, unit))
  })
}

fn farthest(way: [Int], readings: [Reading], unit: Int) -> i128 {
  List.filled_by(way.size, i => gap(way[i], readings[i].exact, unit)).max() else panic("no amounts")
}

// Keeps the ways that leave the most of a bridge's two totals at their nearest.
fn sparing_totals(ways: [Way], readings: [Reading], unit: Int) -> List<Way> {
  most = ways.map(way => totals_spared(way, readings, unit)).max()
  ways.filter(way => totals_spared(way, readings, unit) == most)
}

fn totals_spared(way: [Int], readings: [Reading], unit: Int) -> Int {
  var spared = 0
  for i, reading in readings {
    spared += Int(
      reading.label is "before" | "after" and way[i] == nearest_number(reading.exact, unit)
    )
  }

  spared
}

// Checks that the printed way is one of these, and that none of the others beats it.
fn expect_best(ways: [Way], readings: [Reading], unit: Int) {
  printed = readings.map(each => each.printed)
  expect ways.has(printed)
  for way in ways {
    expect cost(printed, readings, unit) <= cost(way, readings, unit)
  }
}

fn cost(way: [Int], readings: [Reading], unit: Int) -> (Int, i128) {
  var moved = 0, distance: i128 = 0
  for i, reading in readings {
    moved += Int(way[i] != nearest_number(reading.exact, unit))
    distance += gap(way[i], reading.exact, unit)
  }

  (moved, distance)
}

// A row has to be on the right side of its total, and is otherwise the nearest number.
fn expect_rows(rows: [Reading], subtotal: Reading, unit: Int) {
  for row in rows {
    numbers = allowed(row.exact, unit).filter(number => {
      (row.exact > subtotal.exact or number <= subtotal.printed)
        and (row.exact < subtotal.exact or number >= subtotal.printed)
    })

    expect numbers.has(row.printed)
    near = nearest_number(row.exact, unit)
    expect row.printed == if numbers.has(near) { near } else { subtotal.printed }
  }
}

fn expect_summary(leaves: [Leaf], size: Size, factors: [Factor], unit: Int) {
  story = summarize(leaves, size, factors)
  readings = readings_of("{story}", story.text_in_units(unit))
  [change, explained, unexplained, error] = readings[story.size..] else panic("no totals")
  expect change.printed == nearest_number(change.exact, unit)
  ways = ways_to_round([explained, unexplained], unit).filter(way => way.sum() == change.printed)
  expect_best(ways, [explained, unexplained], unit)
  expect_rows(readings[..story.size], explained, unit)
  expect allowed(error.exact, unit).has(error.printed)
  expect error.printed == max(nearest_number(error.exact, unit), unexplained.printed.abs())
}

fn expect_bridge(leaves: [Leaf], size: Size, factors: [Factor], unit: Int) {
  report = bridge(leaves, size, factors)
  text = report.text_in_units(unit)
  readings = readings_of("{report}", text)
  like_for_like = labeled(readings, "explained").printed + labeled(readings, "unexplained").printed
  steps = ["before", "new", "dropped", "change", "after"].map(label => labeled(readings, label))
  ways = ways_to_round(steps, unit).filter(way => {
    [before, new, dropped, change, after] = way else panic("a step is missing")
    before + like_for_like + new + dropped == after and after - before == change
  })

  expect_best(sparing_totals(close_enough(ways, steps, unit), steps, unit), steps, unit)

  for (label, side) in [("new", report.new), ("dropped", report.dropped)] {
    at = readings.find_where(each => each.label == label) else continue
    expect_rows(readings[at + 1..at + 1 + side.groups.size], readings[at], unit)
  }

  // The like-for-like rows are the summary's own, with its last row first.
  continuing = leaves.filter(leaf => leaf.before != 0 and leaf.after != 0)
  alone = summarize(continuing, size, factors).text_in_units(unit)
  rows = alone.lines()
  expect text.lines()[1] == rows[rows.size - 1].replace("change", "like for like")
  for i, row in rows[..rows.size - 1] { expect text.lines()[2 + i] == "  {row}" }
  expect_summary(continuing, size, factors, unit)
}

const some_factors: List<Factor> = [-1, 0, 0.5, 1, 1.1, 1.25, 1.3333, 2]

// No name can be taken for a number or a label.
fn path_for(i: Int) -> List<Text> { ["aisle{i % 3}", "item{i}"] }

test "reports in a unit match the model" (seed: u64) {
  var rng = random.new(seed)
  limit = each(6, 3_000)
  leaves = List.filled_by(rng.below(9), i => {
    before = if rng.below(4) == 0 { 0 } else { rng.below(3 * limit) - limit }
    after = if rng.below(4) == 0 { 0 } else { rng.below(3 * limit) - limit }
    Leaf { path: path_for(i), before, after }
  })

  size = rng.below(5)
  for unit in [1, 2, 3, 4, 10, 1 + rng.below(2_000)] {
    expect_summary(leaves, size, some_factors, unit)
    expect_bridge(leaves, size, some_factors, unit)
  }
}

// In quarters, that's every way for a step to be whole, a half, or on either side of a half.
test "every small walk matches the model" {
  before = each(-4..4)
  change = each(-3..=3)
  for new in -3..=3 {
    for dropped in -3..=3 {
      leaves = [
        Leaf { path: ["tea"], before, after: before + change },
        Leaf { path: ["cake"], before: 0, after: new },
        Leaf { path: ["cola"], before: dropped, after: 0 },
      ]

      expect_bridge(leaves, 1, some_factors, 4)
    }
  }
}

// Quarters never put an amount more than three quarters off, so these are in tenths and in eighths.
test "every walk in finer steps matches the model" {
  unit = each(8, 10)
  before = each(unit..2 * unit)
  change = each(0..unit)
  for new in 0..unit {
    for dropped in 0..unit {
      leaves = [
        Leaf { path: ["tea"], before, after: before + change },
        Leaf { path: ["cake"], before: 0, after: new },
        Leaf { path: ["cola"], before: dropped, after: 0 },
      ]

      expect_bridge(leaves, 0, [], unit)
    }
  }
}

test "figures that reach the limit together print in any unit" (shares: Shares, any_unit: u32) {
  leaves = leaves_at_the_limit(shares, path_for)
  for unit in [1, Int(any_unit) + 1, max_total / 3, max_total * 2, Int.max_value()] {
    expect_summary(leaves, 3, some_factors + [-100, 100], unit)
    expect_bridge(leaves, 3, some_factors + [-100, 100], unit)
  }
}
