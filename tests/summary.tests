// Examples of a summary: its values and its exact text.
import branches { Miss, Summaries, summarize }
import sim
import tasks
import ./helpers { leaf, shop }

test "everything is up a tenth, except drinks down by half, except tea unchanged" {
  story = summarize(shop, 3)
  expect story.size == 3 and story.statements.size == 1
  everything = story.statements[0]
  expect everything.path.is_empty() and everything.factor == 1.1
  drinks = everything.exceptions[0]
  expect drinks.path == ["drinks"] and drinks.factor == 0.5
  tea = drinks.exceptions[0]
  expect tea.path == ["drinks", "tea"] and tea.factor == 1

  expect drinks.totals.before == 600 and drinks.totals.explained == -300
  expect story.totals.change() == -142 and story.totals.explained == -140
  expect story.totals.unexplained == -2 and story.totals.error == 8
}

test "the misses are listed with the largest first" {
  expect summarize(shop, 3).misses == [
    Miss { path: ["drinks", "juice"], unexplained: -5 },
    Miss { path: ["food", "bread"], unexplained: 3 },
  ]
}

test "a path follows its nearest statement, even if it wasn't in the data" {
  story = summarize(shop, 3)
  expect story.factor_for(["drinks", "tea", "green"]) == 1
  expect story.factor_for(["drinks", "teacake"]) == 0.5
  expect story.factor_for(["toys"]) == 1.1 and story.factor_for([]) == 1.1
}

test "leaves under no statement are taken as unchanged" {
  story = summarize(shop, 1)
  expect story.factor_for(["soap"]) == 1
  expect story.uncovered.explained == 0 and story.uncovered.unexplained == 163
}

test "one search gives the best summary of each size" {
  summaries = Summaries.new(shop, 5)
  expect List.filled_by(6, size => summaries.best(size).totals.error) == [468, 218, 58, 8, 8, 8]
  expect summaries.best(5).size == 3
}

test "a search gives no summary above its limit, even if fewer statements were enough" {
  sim.allow_panics(1)
  summaries = Summaries.new([leaf("soap", 100, 110)], 2)
  expect summaries.best(2).size == 1
  expect tasks.isolated(() => summaries.best(3)) fails tasks.StopReport { reason: :panic, .. }
}

test "there's nothing to say about no leaves" {
  story = summarize([], 5)
  expect story.size == 0 and story.totals.change() == 0 and story.misses.is_empty()
}

test "a loss that doubles has a factor of 2" {
  expect summarize([leaf("returns", -50, -100)], 1).factor_for(["returns"]) == 2
}

test "allowing far more statements than there are nodes costs nothing" {
  expect summarize(shop, 1 << 56) == summarize(shop, 3)
}

expect summarize([leaf("a", 1, 2), leaf("a", 3, 4)], 1) fails :repeated_path(["a"])

test "a summary prints with its exceptions indented" {
  expect "{summarize(shop, 3)}" == """
    everything up 10% (+160)
      except drinks down 50% (-300)
        except drinks / tea unchanged (0)
    change -142: explained -140, unexplained -2, error 8
    """
}

expect "{summarize(shop, 0)}" == "change -142: explained 0, unexplained -142, error 468"

expect "{summarize(shop, 3).misses[0]}" == "drinks / juice -5"
