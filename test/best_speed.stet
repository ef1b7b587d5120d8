// Reading five statements out of a search has to take less time than the search, which tries all
// 46 factors at every node. Both are timed here, so a slow machine doesn't matter.
import branches { Factor, Leaf, Summaries }
import ./paths { down }

// These aren't the defaults, since each factor that's added there would let `best` take longer.
const factors: List<Factor> = List.filled_by(41, i => Factor.units(i * 500)) + [2.5, 3, 4, 5, 10]

fn time_to_read(summaries: Summaries) -> Duration {
  start = Clock.monotonic()
  if summaries.best(5).size != 5 { panic("the figures should call for five statements") }
  Clock.monotonic() - start
}

fn check(shape: Str, paths: [List<Text>]) {
  leaves =
    List.filled_by(paths.size, i => Leaf { path: paths[i], before: 100, after: i * 37 % 200 })
  start = Clock.monotonic()
  summaries = Summaries.new(leaves, 5, factors)
  searching = Clock.monotonic() - start

  // The machine may pause, so one quick try is enough.
  var reading = time_to_read(summaries)
  for _ in 0..2 { reading = min(reading, time_to_read(summaries)) }
  if reading > searching {
    panic("{shape}: the search took {searching}, and `best` {reading}")
  }
}

// Makes about 50,000 nodes. The paths go down a shared trunk, and then part into separate twigs.
// With `is_leafy`, each level of the trunk has a leaf too, so that it's no mere chain.
fn tree(trunk: Size, twig: Size, is_leafy: Bool) -> List<List<Text>> {
  twigs = List.filled_by(50_000 / twig, i => down(trunk) + ["line {i}"] + down(twig - 1))
  if is_leafy {
    twigs + List.filled_by(trunk, level => down(level) + ["side"])
  } else {
    twigs
  }
}

fn main() {
  check("long paths", List.filled_by(100, i => [Text("line {i}")] + down(999)))

  for (trunk, twig) in [(0, 1), (3, 3), (30, 30), (100, 900), (500, 500), (900, 100)] {
    check("a bare trunk of {trunk} with twigs of {twig}", tree(trunk, twig, false))
    check("a leafy trunk of {trunk} with twigs of {twig}", tree(trunk, twig, true))
  }
}
