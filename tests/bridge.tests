import branches { Bridges, Leaf, bridge, summarize }

fn leaf(path: Str, before: Int, after: Int) -> Leaf {
  Leaf { path: path.words().map(word => Text(word)), before, after }
}

const shop: List<Leaf> = [
  leaf("food bread", 1_000, 1_103),
  leaf("drinks coffee", 400, 200),
  leaf("drinks juice", 200, 95),
  leaf("drinks tea", 100, 100),
  leaf("soap", 600, 660),
]

const changed_shop = shop + [
  leaf("online books", 0, 500),
  leaf("online music", 0, 300),
  leaf("food cake", 0, 100),
  leaf("drinks cola", 300, 0),
]

test "the like-for-like part is the summary of the continuing lines alone" {
  story = bridge(changed_shop, 3).like_for_like
  expect story == summarize(shop, 3)
  expect story.misses.map(miss => "{miss}") == ["drinks / juice -5", "food / bread +3"]
}

test "one search gives the bridge for each number of statements" {
  bridges = Bridges.new(changed_shop, 5)
  size = each(0..=5)
  expect bridges.max_statements() == 5
  expect bridges.best(size) == bridge(changed_shop, size)
  expect bridges.best(size).like_for_like == summarize(shop, size)
}

test "a bridge is refused just as its summary is, for a fault in any kind of line" {
  twice = [leaf("tea", 100, 0), leaf("tea", 0, 120)]
  expect bridge(twice, 3) fails :repeated_path(["tea"])
  expect summarize(twice, 3) fails :repeated_path(["tea"])

  nested = [leaf("drinks", 0, 0), leaf("drinks tea", 100, 110)]
  expect bridge(nested, 3) fails :leaf_is_also_branch(["drinks"])
  expect summarize(nested, 3) fails :leaf_is_also_branch(["drinks"])

  large = [leaf("soap", 100, 110), leaf("tea", 0, 400_000_000_000_000)]
  expect bridge(large, 3) fails :total_too_large
  expect summarize(large, 3) fails :total_too_large

  long = [leaf("soap", 100, 110), leaf("a ".repeat(1_001), 0, 0)]
  expect bridge(long, 3) fails :path_too_long(_)
  expect summarize(long, 3) fails :path_too_long(_)
}
