// Compares a bridge with a slow, plain model, which works on the caller's own paths.
import branches { Amount, Bridge, Bridges, Factor, Group, Leaf, Side, Tally, bridge, summarize }
import random
import ./model { add_if_apart, is_under, nodes_of }

fn is_continuing(leaf: Leaf) -> Bool { leaf.before != 0 and leaf.after != 0 }
fn is_new(leaf: Leaf) -> Bool { leaf.before == 0 and leaf.after != 0 }
fn is_dropped(leaf: Leaf) -> Bool { leaf.before != 0 and leaf.after == 0 }

fn under(leaves: [Leaf], path: [Text]) -> List<Leaf> {
  leaves.filter(leaf => is_under(leaf.path, path))
}

fn change_of(leaves: [Leaf]) -> Int { leaves.sum(leaf => leaf.after - leaf.before) }

// Every group of these lines, which are the new or the dropped ones among the leaves.
fn groups_of(lines: [Leaf], leaves: [Leaf]) -> List<Group> {
  clear = nodes_of(leaves).filter(path => not under(leaves, path).any(is_continuing))
  var groups = List<Group>()
  for branch in clear {
    if clear.any(other => other != branch and is_under(branch, other)) { continue }
    members = under(lines, branch)
    above_all = nodes_of(members).filter(path => under(members, path) == members)
    if above_all.max_by(path => path.size) is some(path) {
      groups.push(Group { path, count: members.size, change: change_of(members) })
    }
  }

  groups.sorted_by(group => (-group.change.abs(), group.path))
}

fn expect_side(side: Side, lines: [Leaf], leaves: [Leaf], max_groups: Size) {
  expect side.count == lines.size and side.change == change_of(lines)
  expect side.groups == groups_of(lines, leaves).first_items(max_groups)
  rest = lines.filter(line => not side.groups.any(group => is_under(line.path, group.path)))
  expect side.rest == Tally { count: rest.size, change: change_of(rest) }
}

fn expect_true_bridge(report: Bridge, leaves: [Leaf], max_groups: Size) {
  expect report.before == leaves.sum(leaf => leaf.before)
  expect report.after == leaves.sum(leaf => leaf.after) and report.change() == change_of(leaves)
  expect_side(report.new, leaves.filter(is_new), leaves, max_groups)
  expect_side(report.dropped, leaves.filter(is_dropped), leaves, max_groups)

  totals = report.like_for_like.totals
  expect Amount(report.before + report.new.change + report.dropped.change)
      + (totals.explained + totals.unexplained)
    == Amount(report.after)
}

// Some begin others, and some would sort differently if paths were joined.
const names: List<Text> = ["", "a", "A", "a ", "a / b", "b"]
const factors: List<Factor> = [2, 1, 0, -1, 0.5]

// Makes up to 30 lines, of which none, a few or most are continuing. The figures are small, so many
// groups tie or cancel.
fn made_up_leaves(edit rng: random.Rng) -> List<Leaf> {
  var leaves = List<Leaf>()
  first_name = rng.below(names.size)
  continuing_share = rng.below(8)
  for _ in 0..rng.below(31) {
    path = List.filled_by(2 + rng.below(4) - Int(rng.below(10) == 0), _ => {
      names[(first_name + rng.below(3)) % names.size]
    })

    var before = rng.below(7) - 2, after = rng.below(7) - 2
    if rng.below(10) >= continuing_share {
      if rng.below(2) == 0 { before = 0 } else { after = 0 }
    }

    add_if_apart(edit leaves, Leaf { path, before, after })
  }

  leaves
}

test "a bridge matches the model, whatever the order of the leaves" (seed: u64) {
  var rng = random.new(seed)
  var leaves = made_up_leaves(edit rng)
  max_groups = each(rng.below(5), 30)
  size = rng.below(6)
  report = Bridges.new(leaves, 5, factors, max_groups).best(size)
  expect_true_bridge(report, leaves, max_groups)
  expect report.like_for_like == summarize(leaves.filter(is_continuing), size, factors)

  rng.shuffle(edit leaves)
  expect report == bridge(leaves, size, factors, max_groups)
}

test "idle lines make no difference to a bridge" (seed: u64) {
  var rng = random.new(seed)
  leaves = made_up_leaves(edit rng)
  active = leaves.filter(leaf => leaf.before != 0 or leaf.after != 0)
  expect bridge(leaves, 3, factors, 30) == bridge(active, 3, factors, 30)
}

// A path in a tree whose branches each have two children.
type Forks = List<Bool> where it.size <= 3
type Entries = List<(Forks, Bool, Bool)> where it.size <= 4

test "a bridge is refused when its summary is, with the same reason and path" (entries: Entries) {
  leaves = entries.map(((forks, was_there, is_there)) => {
    Leaf { path: forks.map(fork => "{fork}"), before: Int(was_there), after: Int(is_there) }
  })

  _ = summarize(leaves, 1) catch refusal {
    _ = bridge(leaves, 1) catch e {
      expect e == refusal
      return
    }

    panic("the bridge wasn't refused")
  }

  expect_true_bridge(bridge(leaves, 1), leaves, 3)
}

test "figures of any kind can reach the limit together" {
  half = 200_000_000_000_000
  leaves = [
    Leaf { path: ["a", "x"], before: each(half, -half), after: 0 },
    Leaf { path: ["a", "y"], before: each(0, 1), after: each(half - 1, 1 - half) },
  ]

  report = bridge(leaves, 1)
  expect_true_bridge(report, leaves, 3)
  expect "{report}".ends_with("{report.change().abs().with_commas()}")
}

test "many groups of the same magnitude are in order of path" {
  lines = List.filled_by(300, i => Leaf { path: ["{i}"], before: 0, after: 1 - 2 * (i % 2) })
  leaves = lines + [Leaf { path: ["soap"], before: 1, after: 1 }]
  expect_true_bridge(bridge(leaves, 1, max_groups: 200), leaves, 200)
}
