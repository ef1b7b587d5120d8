// The text of a report in whole units, such as thousands.
import branches { bridge, summarize }
import sim
import tasks
import ./helpers { changed_shop, leaf, shop }

test "a unit of 1 loses the decimals, but only from that text" {
  story = summarize([leaf("bread", 1_003, 1_103), leaf("soap", 604, 665)], 1)
  expect story.text_in_units(1) == """
    everything up 10% (+161)
    change +161: explained +161, unexplained 0, error 1
    """
  expect "{story}" == """
    everything up 10% (+160.7)
    change +161: explained +160.7, unexplained +0.3, error 0.9
    """
}

test "a half goes away from zero" {
  expect summarize([leaf("tea", 1_000, 750)], 1).text_in_units(100) == """
    tea down 25% (-3)
    change -3: explained -3, unexplained 0, error 0
    """
  expect summarize([leaf("tea", 1_000, 1_250)], 1).text_in_units(100) == """
    tea up 25% (+3)
    change +3: explained +3, unexplained 0, error 0
    """
}

test "in a huge unit, every row stays and no 0 has a sign" {
  expect summarize(shop, 3).text_in_units(each(1_000_000_000_000_000_000, Int.max_value())) == """
    everything up 10% (0)
      except drinks down 50% (0)
        except drinks / tea unchanged (0)
    change 0: explained 0, unexplained 0, error 0
    """
}

test "commas go by the number that's printed, and a percentage keeps its decimals" {
  story = summarize([leaf("tea", 7_996_000, 6_996_500)], 1, [0.875])
  expect story.text_in_units(1_000) == """
    tea down 12.5% (-1,000)
    change -1,000: explained -1,000, unexplained 0, error 0
    """
}

test "of two halves that would add up to too much, the unexplained one gives way" {
  expect summarize([leaf("tea", 1_605, 1_766)], 1).text_in_units(1) == """
    tea up 10% (+161)
    change +161: explained +161, unexplained 0, error 1
    """
}

test "if what's explained is closer to a half, it moves, and so does a row that repeats it" {
  // That's +10,450 explained and +100 unexplained.
  expect summarize([leaf("tea", 104_500, 115_050)], 1).text_in_units(1_000) == """
    tea up 10% (+11)
    change +11: explained +11, unexplained 0, error 0
    """
}

test "the error never prints as less than what's unexplained" {
  // That's -50,200 explained and -400 unexplained.
  expect summarize([leaf("tea", 100_400, 49_800)], 1).text_in_units(1_000) == """
    tea down 50% (-50)
    change -51: explained -50, unexplained -1, error 1
    """
}

test "statements aren't moved to add up to what's explained" {
  expect summarize([leaf("a", 400, 800), leaf("b", 200, 600)], 2).text_in_units(1_000) == """
    a up 100% (0)
    b up 200% (0)
    change +1: explained +1, unexplained 0, error 0
    """
}

test "many small statements can sum to several units away from what's explained" {
  leaves = List.filled_by(10, i => leaf("line{i}", 400, 800)) + [leaf("soap", 9_000, 9_000)]
  rows = summarize(leaves, 10, [2]).text_in_units(1_000)
  expect rows.count("up 100% (0)") == 10
  expect rows.ends_with("change +4: explained +4, unexplained 0, error 0")
}

test "a statement doesn't print as more than what's explained" {
  leaves = [leaf("bread", 1_000, 1_550), leaf("soap", 100, 120), leaf("tea", 0, 700)]
  expect summarize(leaves, 2).text_in_units(1_000) == """
    bread up 55% (0)
    soap up 20% (0)
    change +1: explained 0, unexplained +1, error 1
    """
}

test "a statement that's above what's explained doesn't print below it" {
  // What's explained is +450, which is rounded up, and bread is +470.
  leaves = [leaf("bread", 4_700, 5_170), leaf("soap", 100, 80), leaf("tea", 0, 100)]
  expect summarize(leaves, 2).text_in_units(1_000) == """
    bread up 10% (+1)
    soap down 20% (0)
    change +1: explained +1, unexplained 0, error 0
    """
}

test "a unit below 1 stops a summary" {
  sim.allow_panics(1)
  unit = each(0, -1_000, Int.min_value())
  story = summarize(each(shop, []), 3)
  expect tasks.isolated(() => story.text_in_units(unit)) fails tasks.StopReport {
    reason: :panic,
    ..,
  }
}

test "a bridge prints in thousands, and its values stay exact" {
  leaves = [
    leaf("food bread", 1_000_400, 1_103_100),
    leaf("drinks coffee", 400_200, 200_100),
    leaf("drinks juice", 199_800, 94_700),
    leaf("drinks tea", 100_000, 100_000),
    leaf("soap", 600_000, 660_440),
    leaf("online books", 0, 1_500_200),
    leaf("online music", 0, 299_900),
    leaf("food cake", 0, 99_700),
    leaf("drinks cola", 299_900, 0),
  ]

  report = bridge(leaves, 3)
  expect report.text_in_units(1_000) == """
    before 2,600
    like for like -142: explained -140, unexplained -2, error 8
      everything up 10% (+160)
        except drinks down 50% (-300)
          except drinks / tea unchanged (0)
    new +1,900 in 3 lines
      including online +1,800 in 2 lines
      including food / cake +100 in 1 line
    dropped -300 in 1 line
      including drinks / cola -300 in 1 line
    after 4,058, change +1,458
    """
  expect report.after == 4_058_140 and report == bridge(leaves, 3)
  expect "{report.new.groups[0]}" == "online +1,800,100 in 2 lines"
}

test "a bridge keeps the rows whose amounts print as 0" {
  expect bridge([leaf("soap", 10_000, 9_900), leaf("cake", 0, 40)], 1).text_in_units(1_000) == """
    before 10
    like for like 0: explained 0, unexplained 0, error 0
      soap down 1% (0)
    new 0 in 1 line
      including cake 0 in 1 line
    after 10, change 0
    """
}

test "a bridge that has only whole amounts is the same in a unit of 1" {
  report = bridge(changed_shop, 3)
  expect report.text_in_units(1) == "{report}"
}

test "a count of lines isn't an amount, and a total has a sign only if it prints as negative" {
  fees = List.filled_by(1_200, i => leaf("fees {i}", 0, -2))
  expect bridge(fees + [leaf("returns", -40, -40)], 1).text_in_units(1_000) == """
    before 0
    like for like 0: explained 0, unexplained 0, error 0
    new -2 in 1,200 lines
      including fees -2 in 1,200 lines
    after -2, change -2
    """
}

test "an amount goes as far as three quarters of a unit to spare a total" {
  soap = each(10_300, 10_450)
  expect bridge([leaf("soap", soap, soap), leaf("cake", 0, 250)], 1).text_in_units(1_000) == """
    before 10
    like for like 0: explained 0, unexplained 0, error 0
    new +1 in 1 line
      including cake +1 in 1 line
    after 11, change +1
    """
}

test "if it would go any farther, the total that's closer to a half moves" {
  expect bridge([leaf("soap", 10_300, 10_300), leaf("cake", 0, 249)], 1).text_in_units(1_000) == """
    before 10
    like for like 0: explained 0, unexplained 0, error 0
    new 0 in 1 line
      including cake 0 in 1 line
    after 10, change 0
    """
  expect bridge([leaf("soap", 10_450, 10_450), leaf("cake", 0, 249)], 1).text_in_units(1_000) == """
    before 11
    like for like 0: explained 0, unexplained 0, error 0
    new 0 in 1 line
      including cake 0 in 1 line
    after 11, change 0
    """
}

test "a change that's a whole number of units stays exact, even between two halves" {
  expect bridge([leaf("tea", -500, 500)], 0).text_in_units(1_000) == """
    before -1
    like for like +1: explained 0, unexplained +1, error 1
    after 0, change +1
    """
}

test "new lines don't alter how like for like prints, even if it's the closest to a half" {
  // Like for like is +490. The new line is +300, and so its group moves with it.
  tea = leaf("tea", 49_000, 49_490)
  expect bridge([tea, leaf("cake", 0, 300)], 1).text_in_units(1_000) == """
    before 49
    like for like 0: explained 0, unexplained 0, error 0
      tea up 1% (0)
    new +1 in 1 line
      including cake +1 in 1 line
    after 50, change +1
    """
}

test "in a tie, the dropped lines move before the new ones" {
  leaves = [leaf("soap", 1_500, 1_500), leaf("cake", 0, 500), leaf("refunds", -500, 0)]
  expect bridge(leaves, 1).text_in_units(1_000) == """
    before 1
    like for like 0: explained 0, unexplained 0, error 0
    new +1 in 1 line
      including cake +1 in 1 line
    dropped 0 in 1 line
      including refunds 0 in 1 line
    after 2, change +1
    """
}

test "a line that's close to a whole number of units prints as that number" {
  soap = leaf("soap", 4_540, 2_043)
  expect bridge([soap, leaf("cola", 5, 0)], 1).text_in_units(1_000) == """
    before 4
    like for like -2: explained -2, unexplained 0, error 0
      soap down 55% (-2)
    dropped 0 in 1 line
      including cola 0 in 1 line
    after 2, change -2
    """
  expect bridge([soap, leaf("cola", 1_005, 0)], 1).text_in_units(1_000) == """
    before 5
    like for like -2: explained -2, unexplained 0, error 0
      soap down 55% (-2)
    dropped -1 in 1 line
      including cola -1 in 1 line
    after 2, change -3
    """
}

test "if no way stays within three quarters of a unit, the farthest amount is as close as can be" {
  // The new and the dropped would each be 0.8 off, and the change 0.88.
  leaves = [leaf("soap", 14_800, 16_280), leaf("cake", 0, 2_200), leaf("cola", 1_800, 0)]
  expect bridge(leaves, 1).text_in_units(1_000) == """
    before 17
    like for like +1: explained +1, unexplained 0, error 0
      soap up 10% (+1)
    new +2 in 1 line
      including cake +2 in 1 line
    dropped -1 in 1 line
      including cola -1 in 1 line
    after 19, change +2
    """
}

test "an amount is seven eighths of a unit off if every way has one that is" {
  // Two of the ways spare both totals. They tie, so the dropped moves.
  leaves = [leaf("soap", 1_750, 2_250), leaf("cake", 0, 875), leaf("cola", 125, 0)]
  expect bridge(leaves, 0).text_in_units(1_000) == """
    before 2
    like for like +1: explained 0, unexplained +1, error 1
    new +1 in 1 line
      including cake +1 in 1 line
    dropped -1 in 1 line
      including cola -1 in 1 line
    after 3, change +1
    """
}

test "a total isn't moved if other amounts can move instead" {
  leaves = [leaf("soap", 10_000, 11_200), leaf("cake", 0, 2_450), leaf("cola", 1_250, 0)]
  expect bridge(leaves, 1).text_in_units(1_000) == """
    before 11
    like for like +1: explained +1, unexplained 0, error 0
      soap up 12% (+1)
    new +3 in 1 line
      including cake +3 in 1 line
    dropped -1 in 1 line
      including cola -1 in 1 line
    after 14, change +3
    """
}

test "a total is moved if nothing else can be" {
  expect bridge([leaf("soap", 10_400, 10_600)], 1).text_in_units(1_000) == """
    before 10
    like for like 0: explained 0, unexplained 0, error 0
      soap up 2% (0)
    after 10, change 0
    """
}

test "a group doesn't print as more than its side" {
  leaves = [
    leaf("soap", 10_000, 9_100),
    leaf("cake", 0, 400),
    leaf("cola", 590, 0),
    leaf("gum", 10, 0),
  ]

  expect bridge(leaves, 1).text_in_units(1_000) == """
    before 11
    like for like -1: explained -1, unexplained 0, error 0
      soap down 9% (-1)
    new 0 in 1 line
      including cake 0 in 1 line
    dropped 0 in 2 lines
      including cola 0 in 1 line
      including gum 0 in 1 line
    after 10, change -1
    """
}

test "a unit below 1 stops a bridge" {
  sim.allow_panics(1)
  unit = each(0, -1_000, Int.min_value())
  report = bridge(each(shop, []), 3)
  expect tasks.isolated(() => report.text_in_units(unit)) fails tasks.StopReport {
    reason: :panic,
    ..,
  }
}
