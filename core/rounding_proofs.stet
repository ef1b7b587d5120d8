// Why some way of rounding a walk's steps always leaves its sums less than a unit off, and why
// an amount has only one nearest number.
part of rounding

// How far above an amount its nearest or its farther neighbor is, in ten-thousandths.
spec fn excess(exact: Int, unit: Unit, is_farther: Bool) -> Int {
  past = exact.floor_mod(unit * 10_000)
  is_nearest_below = past < unit * 5_000 or (past == unit * 5_000 and exact < 0)
  if past == 0 or is_nearest_below != is_farther { -past } else { unit * 10_000 - past }
}

spec fn is_neighbor(printed: Int, exact: Int, unit: Unit, is_farther: Bool) -> Bool {
  printed % 10_000 == 0 and printed * unit - exact == excess(exact, unit, is_farther)
}

spec fn is_candidate(printed: Walk, exact: Walk, unit: Unit, choice: Int) -> Bool {
  is_neighbor(printed.like_for_like.units, exact.like_for_like.units, unit, false)
    and is_neighbor(printed.before.units, exact.before.units, unit, choice / 4 % 2 == 1)
    and is_neighbor(printed.new.units, exact.new.units, unit, choice / 2 % 2 == 1)
    and is_neighbor(printed.dropped.units, exact.dropped.units, unit, choice % 2 == 1)
}

// Rounds each step against the drift of those before it, so the drift never reaches a unit.
spec fn sure_choice(exact: Walk, unit: Unit) -> Int {
  claim 0 <= result < 8

  first = excess(exact.like_for_like.units, unit, false)
  new = (first > 0) == (excess(exact.new.units, unit, false) > 0)
  second = first + excess(exact.new.units, unit, new)
  dropped = (second > 0) == (excess(exact.dropped.units, unit, false) > 0)
  third = second + excess(exact.dropped.units, unit, dropped)
  before = (third > 0) == (excess(exact.before.units, unit, false) > 0)
  4 * Int(before) + 2 * Int(new) + Int(dropped)
}

proof fn sure_choice_is_close(printed: Walk, exact: Walk, unit: Unit) {
  require is_candidate(printed, exact, unit, sure_choice(exact, unit))
  claim is_rounded_walk(printed, exact, unit)
}

pub proof fn nearest_is_unique(a: Int, b: Int, exact: Int, unit: Unit) {
  require is_nearest(a, exact, unit) and is_nearest(b, exact, unit)
  claim a == b
}
