// A bridge may take up to half as long again as a summary of the same leaves. Both are timed here,
// so a slow machine doesn't matter.
import branches { Factor, Leaf }
import ./paths { down }

// With just one factor, the search is too quick to hide the time that a bridge adds.
const factors: List<Factor> = [0]

fn check(shape: Str, leaves: [Leaf]) {
  var summarizing: Duration = 1h, bridging: Duration = 1h

  // The machine may pause, so each is taken at its quickest.
  for attempt in 0..10 {
    start = Clock.monotonic()
    totals = branches.summarize(leaves, 1, factors).totals
    middle = Clock.monotonic()
    report = branches.bridge(leaves, 1, factors)
    summarizing = min(summarizing, middle - start)
    bridging = min(bridging, Clock.monotonic() - middle)

    is_right = report.before == totals.before
      and report.after == totals.after
      and report.new.count == leaves.count(leaf => leaf.before == 0)
      and report.dropped.count == leaves.count(leaf => leaf.after == 0)
    if not is_right {
      panic("{shape}: the bridge doesn't cover the leaves:\n{report}")
    }

    if attempt > 0 and bridging * 2 <= summarizing * 3 { return }
  }

  panic("{shape}: a summary took {summarizing}, and a bridge {bridging}")
}

fn check_each_mix(shape: Str, paths: [List<Text>]) {
  check("{shape}, all continuing", List.filled_by(paths.size, i => {
    Leaf { path: paths[i], before: 100, after: 1 + i % 200 }
  }))

  // One line continues, so that the others aren't all in one group.
  check("{shape}, new and dropped", List.filled_by(paths.size, i => {
    Leaf {
      path: paths[i],
      before: if i % 8 == 1 { 0 } else { i + 1 },
      after: Int(i % 8 == 1 or i == 0),
    }
  }))
}

fn main() {
  check_each_mix("a million lines", List.filled_by(1_000_000, i => [Text("line {i}")]))
  check_each_mix("a long trunk", List.filled_by(3_000, i => down(999) + ["line {i}"]))
  check_each_mix("long twigs", List.filled_by(200, i => [Text("line {i}")] + down(999)))
  check_each_mix("a leaf at each depth", List.filled_by(1_000, depth => down(depth) + ["here"]))
}
