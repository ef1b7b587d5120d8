// Reading five statements out of a search has to take less time than the search, which tries all
// 46 default factors at every node. Both are timed here, so a slow machine doesn't matter.
import branches { Leaf, Summaries }

fn time_to_read(summaries: Summaries) -> Duration {
  start = Clock.monotonic()
  if summaries.best(5).size != 5 { panic("the figures should call for five statements") }
  Clock.monotonic() - start
}

fn check(shape: Str, paths: [List<Text>]) {
  leaves =
    List.filled_by(paths.size, i => Leaf { path: paths[i], before: 100, after: i * 37 % 200 })
  start = Clock.monotonic()
  summaries = Summaries.new(leaves, 5)
  searching = Clock.monotonic() - start

  // The machine may pause, so one quick try is enough.
  var reading = time_to_read(summaries)
  for _ in 0..2 { reading = min(reading, time_to_read(summaries)) }
  if reading > searching {
    panic("{shape}: the search took {searching}, and `best` {reading}")
  }
}

fn down(levels: Size) -> List<Text> { List.filled(levels, Text("down")) }

fn main() {
  check("long paths", List.filled_by(100, i => [Text("line {i}")] + down(999)))
}
