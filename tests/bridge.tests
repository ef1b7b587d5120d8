import branches { Amount, Bridges, Group, Leaf, Tally, bridge, summarize }

fn leaf(path: Str, before: Int, after: Int) -> Leaf {
  Leaf { path: path.words().map(word => Text(word)), before, after }
}

const shop: List<Leaf> = [
  leaf("food bread", 1_000, 1_103),
  leaf("drinks coffee", 400, 200),
  leaf("drinks juice", 200, 95),
  leaf("drinks tea", 100, 100),
  leaf("soap", 600, 660),
]

const changed_shop = shop + [
  leaf("online books", 0, 500),
  leaf("online music", 0, 300),
  leaf("food cake", 0, 100),
  leaf("drinks cola", 300, 0),
]

test "the like-for-like part is the summary of the continuing lines alone" {
  story = bridge(changed_shop, 3).like_for_like
  expect story == summarize(shop, 3)
  expect story.misses.map(miss => "{miss}") == ["drinks / juice -5", "food / bread +3"]
}

test "one search gives the bridge for each number of statements" {
  bridges = Bridges.new(changed_shop, 5)
  size = each(0..=5)
  expect bridges.max_statements() == 5
  expect bridges.best(size) == bridge(changed_shop, size)
  expect bridges.best(size).like_for_like == summarize(shop, size)
}

test "a bridge is refused just as its summary is, for a fault in any kind of line" {
  twice = [leaf("tea", 100, 0), leaf("tea", 0, 120)]
  expect bridge(twice, 3) fails :repeated_path(["tea"])
  expect summarize(twice, 3) fails :repeated_path(["tea"])

  nested = [leaf("drinks", 0, 0), leaf("drinks tea", 100, 110)]
  expect bridge(nested, 3) fails :leaf_is_also_branch(["drinks"])
  expect summarize(nested, 3) fails :leaf_is_also_branch(["drinks"])

  large = [leaf("soap", 100, 110), leaf("tea", 0, 400_000_000_000_000)]
  expect bridge(large, 3) fails :total_too_large
  expect summarize(large, 3) fails :total_too_large

  long = [leaf("soap", 100, 110), leaf("a ".repeat(1_001), 0, 0)]
  expect bridge(long, 3) fails :path_too_long(_)
  expect summarize(long, 3) fails :path_too_long(_)
}

test "a bridge walks from the total before to the total after" {
  report = bridge(changed_shop, 3)
  expect report.before == 2_600 and report.after == 3_058 and report.change() == 458
  expect report.new.count == 3 and report.new.change == 900
  expect report.new.groups == [
    Group { path: ["online"], count: 2, change: 800 },
    Group { path: ["food", "cake"], count: 1, change: 100 },
  ]

  expect report.dropped.count == 1 and report.dropped.change == -300
  expect report.dropped.groups == [Group { path: ["drinks", "cola"], count: 1, change: -300 }]

  totals = report.like_for_like.totals
  came_and_went = Amount(report.new.change + report.dropped.change)
  expect Amount(report.before) + totals.explained + totals.unexplained + came_and_went == 3_058
}

const scattered = [
  leaf("soap", 100, 110),
  leaf("a", 0, 50),
  leaf("B", 0, 50),
  leaf("c", 0, -80),
  leaf("d", 0, 20),
  leaf("refunds", -30, 0),
]

test "lines in no named group are among the rest" {
  expect bridge(scattered, 0, max_groups: 2).new.rest == Tally { count: 2, change: 70 }

  unnamed = bridge(scattered, 0, max_groups: 0)
  expect unnamed.new.groups.is_empty() and unnamed.new.rest == Tally { count: 4, change: 40 }
  expect unnamed.dropped.groups.is_empty()
  expect unnamed.dropped.rest == Tally { count: 1, change: 30 }

  all_named = bridge(scattered, 0, max_groups: 1 << 56)
  expect all_named.new.groups.size == 4 and all_named.new.rest == Tally { count: 0, change: 0 }
}

test "both kinds of search name three groups on each side, if they're given no number" {
  leaves = scattered[..] + [leaf("x", 9, 0), leaf("y", 50, 0), leaf("z", 30, 0)]
  report = each(bridge(leaves, 1), Bridges.new(leaves, 1).best(1))
  expect report.new.groups.map(group => group.path.join(" ")) == ["c", "B", "a"]
  expect report.dropped.groups.map(group => group.path.join(" ")) == ["y", "refunds", "z"]
}
