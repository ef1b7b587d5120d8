// Why some way of rounding a walk leaves no amount more than seven eighths of a unit off, and why
// `all_moves` gives all the ways that there are.
part of rounding

// How far above an amount its nearest or its farther neighbor is, in ten-thousandths.
spec fn excess(exact: Int, unit: Unit, is_farther: Bool) -> Int {
  past = exact.floor_mod(unit * 10_000)
  is_nearest_below = past < unit * 5_000 or (past == unit * 5_000 and exact < 0)
  if past == 0 or is_nearest_below != is_farther { -past } else { unit * 10_000 - past }
}

spec fn is_neighbor(printed: Int, exact: Int, unit: Unit, is_farther: Bool) -> Bool {
  printed % 10_000 == 0 and printed * unit - exact == excess(exact, unit, is_farther)
}

spec fn has_moves(printed: Walk, exact: Walk, unit: Unit, moves: Moves) -> Bool {
  is_neighbor(printed.like_for_like.units, exact.like_for_like.units, unit, false)
    and is_neighbor(printed.before.units, exact.before.units, unit, moves.before)
    and is_neighbor(printed.new.units, exact.new.units, unit, moves.new)
    and is_neighbor(printed.dropped.units, exact.dropped.units, unit, moves.dropped)
}

// Whether these moves leave the steps and their sums at most seven eighths of a unit off.
spec fn is_sure(exact: Walk, unit: Unit, moves: Moves) -> Bool {
  before = excess(exact.before.units, unit, moves.before)
  new = excess(exact.new.units, unit, moves.new)
  dropped = excess(exact.dropped.units, unit, moves.dropped)
  change = excess(exact.like_for_like.units, unit, false) + new + dropped
  limit = seven_eighths_of(unit)
  before.abs() <= limit
    and new.abs() <= limit
    and dropped.abs() <= limit
    and change.abs() <= limit
    and (before + change).abs() <= limit
}

// Some moves always do, which is what the claim says.
spec fn sure_moves(exact: Walk, unit: Unit) -> Moves {
  claim is_sure(exact, unit, result)

  all_moves.first_where(moves => is_sure(exact, unit, moves)) else Moves {}
}

spec fn position_of(moves: Moves) -> Int {
  claim 0 <= result < all_moves.size and all_moves[result] == moves

  all_moves.find(moves) else 0
}

proof fn sure_way_is_within_seven_eighths(printed: Walk, exact: Walk, unit: Unit) {
  require has_moves(printed, exact, unit, sure_moves(exact, unit))
  claim is_rounded_walk(printed, exact, unit)
    and farthest(printed, exact, unit) <= seven_eighths_of(unit)
}

// The moves that round each step as `printed` does.
spec fn moves_in(printed: Walk, exact: Walk, unit: Unit) -> Moves {
  Moves {
    before: not is_neighbor(printed.before.units, exact.before.units, unit, false),
    new: not is_neighbor(printed.new.units, exact.new.units, unit, false),
    dropped: not is_neighbor(printed.dropped.units, exact.dropped.units, unit, false),
  }
}

proof fn no_way_is_missed(way: Walk, tried: Walk, exact: Walk, unit: Unit) {
  require is_rounded_walk(way, exact, unit)
  require has_moves(tried, exact, unit, moves_in(way, exact, unit))
  claim way == tried

  only_neighbors_are_within_one(way.before.units, exact.before.units, unit)
  only_neighbors_are_within_one(way.like_for_like.units, exact.like_for_like.units, unit)
  only_neighbors_are_within_one(way.new.units, exact.new.units, unit)
  only_neighbors_are_within_one(way.dropped.units, exact.dropped.units, unit)
}

proof fn only_neighbors_are_within_one(printed: Int, exact: Int, unit: Unit) {
  require is_within_one(printed, exact, unit)
  claim is_neighbor(printed, exact, unit, not is_nearest(printed, exact, unit))
}
