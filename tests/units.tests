// The text of a report in whole units, such as thousands.
import branches { Leaf, summarize }
import sim
import tasks

fn leaf(path: Str, before: Int, after: Int) -> Leaf {
  Leaf { path: path.words().map(word => Text(word)), before, after }
}

const shop: List<Leaf> = [
  leaf("food bread", 1_000, 1_103),
  leaf("drinks coffee", 400, 200),
  leaf("drinks juice", 200, 95),
  leaf("drinks tea", 100, 100),
  leaf("soap", 600, 660),
]

test "a unit of 1 loses the decimals, but only from that text" {
  story = summarize([leaf("bread", 1_003, 1_103), leaf("soap", 604, 665)], 1)
  expect story.text_in_units(1) == """
    everything up 10% (+161)
    change +161: explained +161, unexplained 0, error 1
    """
  expect "{story}" == """
    everything up 10% (+160.7)
    change +161: explained +160.7, unexplained +0.3, error 0.9
    """
}

test "a half goes away from zero" {
  expect summarize([leaf("tea", 1_000, 750)], 1).text_in_units(100) == """
    tea down 25% (-3)
    change -3: explained -3, unexplained 0, error 0
    """
  expect summarize([leaf("tea", 1_000, 1_250)], 1).text_in_units(100) == """
    tea up 25% (+3)
    change +3: explained +3, unexplained 0, error 0
    """
}

test "in a huge unit, every row stays and no 0 has a sign" {
  expect summarize(shop, 3).text_in_units(each(1_000_000_000_000_000_000, Int.max_value())) == """
    everything up 10% (0)
      except drinks down 50% (0)
        except drinks / tea unchanged (0)
    change 0: explained 0, unexplained 0, error 0
    """
}

test "commas go by the number that's printed, and a percentage keeps its decimals" {
  story = summarize([leaf("tea", 7_996_000, 6_996_500)], 1, [0.875])
  expect story.text_in_units(1_000) == """
    tea down 12.5% (-1,000)
    change -1,000: explained -1,000, unexplained 0, error 0
    """
}

test "of two halves that would add up to too much, the unexplained one gives way" {
  expect summarize([leaf("tea", 1_605, 1_766)], 1).text_in_units(1) == """
    tea up 10% (+161)
    change +161: explained +161, unexplained 0, error 1
    """
}

test "if what's explained is closer to a half, it moves, and so does a row that repeats it" {
  // That's +10,450 explained and +100 unexplained.
  expect summarize([leaf("tea", 104_500, 115_050)], 1).text_in_units(1_000) == """
    tea up 10% (+11)
    change +11: explained +11, unexplained 0, error 0
    """
}

test "the error never prints as less than what's unexplained" {
  // That's -50,200 explained and -400 unexplained.
  expect summarize([leaf("tea", 100_400, 49_800)], 1).text_in_units(1_000) == """
    tea down 50% (-50)
    change -51: explained -50, unexplained -1, error 1
    """
}

test "statements aren't moved to add up to what's explained" {
  expect summarize([leaf("a", 400, 800), leaf("b", 200, 600)], 2).text_in_units(1_000) == """
    a up 100% (0)
    b up 200% (0)
    change +1: explained +1, unexplained 0, error 0
    """
}

test "a unit below 1 stops a summary" {
  sim.allow_panics(1)
  unit = each(0, -1_000, Int.min_value())
  story = summarize(each(shop, []), 3)
  expect tasks.isolated(() => story.text_in_units(unit)) fails tasks.StopReport {
    reason: :panic,
    ..,
  }
}
