// Why some way of rounding a walk's steps always leaves every amount close, why the eight choices
// are all the ways that there are, and why an amount has only one nearest number.
part of rounding

// How far above an amount its nearest or its farther neighbor is, in ten-thousandths.
spec fn excess(exact: Int, unit: Unit, is_farther: Bool) -> Int {
  past = exact.floor_mod(unit * 10_000)
  is_nearest_below = past < unit * 5_000 or (past == unit * 5_000 and exact < 0)
  if past == 0 or is_nearest_below != is_farther { -past } else { unit * 10_000 - past }
}

spec fn is_neighbor(printed: Int, exact: Int, unit: Unit, is_farther: Bool) -> Bool {
  printed % 10_000 == 0 and printed * unit - exact == excess(exact, unit, is_farther)
}

spec fn is_candidate(printed: Walk, exact: Walk, unit: Unit, choice: Int) -> Bool {
  is_neighbor(printed.like_for_like.units, exact.like_for_like.units, unit, false)
    and is_neighbor(printed.before.units, exact.before.units, unit, choice / 4 % 2 == 1)
    and is_neighbor(printed.new.units, exact.new.units, unit, choice / 2 % 2 == 1)
    and is_neighbor(printed.dropped.units, exact.dropped.units, unit, choice % 2 == 1)
}

// Whether this choice leaves the steps and their sums at most seven eighths of a unit off.
spec fn is_sure(exact: Walk, unit: Unit, choice: Int) -> Bool {
  before = excess(exact.before.units, unit, choice / 4 % 2 == 1)
  new = excess(exact.new.units, unit, choice / 2 % 2 == 1)
  dropped = excess(exact.dropped.units, unit, choice % 2 == 1)
  change = excess(exact.like_for_like.units, unit, false) + new + dropped
  limit = unit * 8_750
  before.abs() <= limit
    and new.abs() <= limit
    and dropped.abs() <= limit
    and change.abs() <= limit
    and (before + change).abs() <= limit
}

spec fn sure_choice(exact: Walk, unit: Unit) -> Int {
  claim 0 <= result < 8 and is_sure(exact, unit, result)

  [0, 1, 2, 3, 4, 5, 6].find_where(choice => is_sure(exact, unit, choice)) else 7
}

proof fn sure_choice_is_close(printed: Walk, exact: Walk, unit: Unit) {
  require is_candidate(printed, exact, unit, sure_choice(exact, unit))
  claim is_rounded_walk(printed, exact, unit) and farthest(printed, exact, unit) <= unit * 8_750
}

// The choice that rounds each step as `printed` does.
spec fn choice_of(printed: Walk, exact: Walk, unit: Unit) -> Int {
  claim 0 <= result < 8

  before = not is_neighbor(printed.before.units, exact.before.units, unit, false)
  new = not is_neighbor(printed.new.units, exact.new.units, unit, false)
  dropped = not is_neighbor(printed.dropped.units, exact.dropped.units, unit, false)
  4 * Int(before) + 2 * Int(new) + Int(dropped)
}

proof fn no_way_is_missed(way: Walk, tried: Walk, exact: Walk, unit: Unit) {
  require is_rounded_walk(way, exact, unit)
  require is_candidate(tried, exact, unit, choice_of(way, exact, unit))
  claim way == tried

  close_is_a_neighbor(way.before.units, exact.before.units, unit)
  close_is_a_neighbor(way.like_for_like.units, exact.like_for_like.units, unit)
  close_is_a_neighbor(way.new.units, exact.new.units, unit)
  close_is_a_neighbor(way.dropped.units, exact.dropped.units, unit)
}

proof fn close_is_a_neighbor(printed: Int, exact: Int, unit: Unit) {
  require is_within_one(printed, exact, unit)
  claim is_neighbor(printed, exact, unit, not is_nearest(printed, exact, unit))
}

pub proof fn nearest_is_unique(a: Int, b: Int, exact: Int, unit: Unit) {
  require is_nearest(a, exact, unit) and is_nearest(b, exact, unit)
  claim a == b
}
