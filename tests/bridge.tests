// Examples of a bridge: its values and its exact text.
import branches { Amount, Bridges, Group, Leaf, Tally, bridge, summarize }
import sim
import tasks
import ./helpers { changed_shop, leaf, shop }

test "the like-for-like part is the summary of the continuing lines alone" {
  story = bridge(changed_shop, 3).like_for_like
  expect story == summarize(shop, 3)
  expect story.misses.map(miss => "{miss}") == ["drinks / juice -5", "food / bread +3"]
}

test "one search gives the bridge for each number of statements" {
  bridges = Bridges.new(changed_shop, 5)
  size = each(0..=5)
  expect bridges.max_statements() == 5
  expect bridges.best(size) == bridge(changed_shop, size)
  expect bridges.best(size).like_for_like == summarize(shop, size)
}

test "a search gives no bridge above its limit, even if fewer statements were enough" {
  sim.allow_panics(1)
  bridges = Bridges.new([leaf("soap", 100, 110)], 2)
  expect bridges.best(2).like_for_like.size == 1
  expect tasks.isolated(() => bridges.best(3)) fails tasks.StopReport { reason: :panic, .. }
}

test "a bridge is refused just as its summary is, for a fault in any kind of line" {
  twice = [leaf("tea", 100, 0), leaf("tea", 0, 120)]
  expect bridge(twice, 3) fails :repeated_path(["tea"])
  expect summarize(twice, 3) fails :repeated_path(["tea"])

  nested = [leaf("drinks", 0, 0), leaf("drinks tea", 100, 110)]
  expect bridge(nested, 3) fails :leaf_is_also_branch(["drinks"])
  expect summarize(nested, 3) fails :leaf_is_also_branch(["drinks"])

  large = [leaf("soap", 100, 110), leaf("tea", 0, 400_000_000_000_000)]
  expect bridge(large, 3) fails :total_too_large
  expect summarize(large, 3) fails :total_too_large

  long = [leaf("soap", 100, 110), leaf("a ".repeat(1_001), 0, 0)]
  expect bridge(long, 3) fails :path_too_long(_)
  expect summarize(long, 3) fails :path_too_long(_)
}

test "a bridge walks from the total before to the total after" {
  report = bridge(changed_shop, 3)
  expect report.before == 2_600 and report.after == 3_058 and report.change() == 458
  expect report.new.count == 3 and report.new.change == 900
  expect report.new.groups == [
    Group { path: ["online"], count: 2, change: 800 },
    Group { path: ["food", "cake"], count: 1, change: 100 },
  ]

  expect report.dropped.count == 1 and report.dropped.change == -300
  expect report.dropped.groups == [Group { path: ["drinks", "cola"], count: 1, change: -300 }]

  totals = report.like_for_like.totals
  came_and_went = Amount(report.new.change + report.dropped.change)
  expect Amount(report.before) + totals.explained + totals.unexplained + came_and_went == 3_058
}

const scattered = [
  leaf("soap", 100, 110),
  leaf("a", 0, 50),
  leaf("B", 0, 50),
  leaf("c", 0, -80),
  leaf("d", 0, 20),
  leaf("refunds", -30, 0),
]

test "lines in no named group are among the rest" {
  expect bridge(scattered, 0, max_groups: 2).new.rest == Tally { count: 2, change: 70 }

  unnamed = bridge(scattered, 0, max_groups: 0)
  expect unnamed.new.groups.is_empty() and unnamed.new.rest == Tally { count: 4, change: 40 }
  expect unnamed.dropped.groups.is_empty()
  expect unnamed.dropped.rest == Tally { count: 1, change: 30 }

  all_named = bridge(scattered, 0, max_groups: 1 << 56)
  expect all_named.new.groups.size == 4 and all_named.new.rest == Tally { count: 0, change: 0 }
}

test "both kinds of search name three groups on each side, if they're given no number" {
  leaves = scattered[..] + [leaf("x", 9, 0), leaf("y", 50, 0), leaf("z", 30, 0)]
  report = each(bridge(leaves, 1), Bridges.new(leaves, 1).best(1))
  expect report.new.groups.map(group => group.path.join(" ")) == ["c", "B", "a"]
  expect report.dropped.groups.map(group => group.path.join(" ")) == ["y", "refunds", "z"]
}

test "a bridge prints a row for each step, with its statements and groups indented" {
  expect "{bridge(changed_shop, 3)}" == """
    before 2,600
    like for like -142: explained -140, unexplained -2, error 8
      everything up 10% (+160)
        except drinks down 50% (-300)
          except drinks / tea unchanged (0)
    new +900 in 3 lines
      including online +800 in 2 lines
      including food / cake +100 in 1 line
    dropped -300 in 1 line
      including drinks / cola -300 in 1 line
    after 3,058, change +458
    """
}

test "a dropped line takes a statement in a summary, but not in a bridge" {
  leaves = [leaf("food bread", 1_000, 1_020), leaf("soap", 500, 510), leaf("food rolls", 900, 0)]
  expect "{bridge(leaves, 3)}" == """
    before 2,400
    like for like +30: explained +30, unexplained 0, error 0
      everything up 2% (+30)
    dropped -900 in 1 line
      including food / rolls -900 in 1 line
    after 1,530, change -870
    """
  expect "{summarize(leaves, 3)}" == """
    everything up 2% (+30)
      except food / rolls down 100% (-900)
    change -870: explained -870, unexplained 0, error 0
    """
}

test "a branch whose lines were all replaced is down 100% in a summary, but not in a bridge" {
  leaves = [
    leaf("drinks a", 100, 0),
    leaf("drinks b", 100, 0),
    leaf("drinks c", 0, 100),
    leaf("drinks d", 0, 100),
    leaf("soap", 100, 100),
  ]

  expect "{summarize(leaves, 1)}" == """
    drinks down 100% (-200)
    change 0: explained -200, unexplained +200, error 200
    """
  expect "{bridge(leaves, 1)}" == """
    before 300
    like for like 0: explained 0, unexplained 0, error 0
    new +200 in 2 lines
      including drinks +200 in 2 lines
    dropped -200 in 2 lines
      including drinks -200 in 2 lines
    after 300, change 0
    """
}

test "a group is named by the deepest path that's above all of its own lines" {
  leaves = [
    leaf("soap", 100, 100),
    leaf("toys dolls a", 0, 70),
    leaf("toys kites b", 0, 50),
    leaf("toys kites c", 40, 0),
    leaf("toys kites d", 60, 0),
    leaf("toys yoyos e", 0, 0),
    leaf("web uk a", 0, 10),
    leaf("web uk b", 0, 20),
    leaf("web us c", 0, 0),
  ]

  expect "{bridge(leaves, 1)}" == """
    before 200
    like for like 0: explained 0, unexplained 0, error 0
    new +150 in 4 lines
      including toys +120 in 2 lines
      including web / uk +30 in 2 lines
    dropped -100 in 2 lines
      including toys / kites -100 in 2 lines
    after 250, change +50
    """
}

test "groups are listed by magnitude and then by path, up to the number allowed" {
  expect "{bridge(scattered, 0, max_groups: 2)}" == """
    before 70
    like for like +10: explained 0, unexplained +10, error 10
    new +40 in 4 lines
      including c -80 in 1 line
      including B +50 in 1 line
    dropped +30 in 1 line
      including refunds +30 in 1 line
    after 150, change +80
    """
  expect "{bridge(scattered, 0, max_groups: 0)}" == """
    before 70
    like for like +10: explained 0, unexplained +10, error 10
    new +40 in 4 lines
    dropped +30 in 1 line
    after 150, change +80
    """
}

test "lines that cancel are still a group, which may be everything" {
  expect "{bridge([leaf("tea", 0, 40), leaf("fees", 0, -40), leaf("cola", 25, 0)], 5)}" == """
    before 25
    like for like 0: explained 0, unexplained 0, error 0
    new 0 in 2 lines
      including everything 0 in 2 lines
    dropped -25 in 1 line
      including cola -25 in 1 line
    after 0, change -25
    """
}

test "a bridge uses the factors that it's given, and quotes a name that could be misread" {
  leaves = [
    leaf("everything", 0, 5),
    leaf("online pilot", 10, 15),
    leaf("online books", 0, 500),
    leaf("online music", 0, 300),
  ]

  expect "{bridge(leaves, 1, [0.5, 1, 1.4])}" == """
    before 10
    like for like +5: explained +4, unexplained +1, error 1
      online / pilot up 40% (+4)
    new +805 in 3 lines
      including online / books +500 in 1 line
      including online / music +300 in 1 line
      including "everything" +5 in 1 line
    after 820, change +810
    """
}

test "a bridge of no lines has only its totals" {
  expect "{bridge([], 3)}" == """
    before 0
    like for like 0: explained 0, unexplained 0, error 0
    after 0, change 0
    """
}

test "a line with an empty path is everything" {
  expect "{bridge([leaf("", 1_000, 1_100)], 1)}" == """
    before 1,000
    like for like +100: explained +100, unexplained 0, error 0
      everything up 10% (+100)
    after 1,100, change +100
    """
}

test "counts have commas, negative totals have a sign, and control characters are replaced" {
  fees = List.filled_by(1_200, i => Leaf { path: ["late\nfees", "{i}"], before: 0, after: -2 })
  expect "{bridge(fees + [leaf("returns", -1_000, -1_000)], 1)}" == """
    before -1,000
    like for like 0: explained 0, unexplained 0, error 0
    new -2,400 in 1,200 lines
      including late\u{fffd}fees -2,400 in 1,200 lines
    after -3,400, change -2,400
    """
}
