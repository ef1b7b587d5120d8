// Rounds a bridge's walk from its total before to its total after. If the nearest numbers don't add
// up, it tries each way of moving the steps, and takes the one that costs least.
part of rounding

// A bridge's steps from the total before to the total after.
pub data Walk { before: Amount, like_for_like: Amount, new: Amount, dropped: Amount }

pub fn Walk.change(self) -> Amount { @like_for_like + @new + @dropped }
pub fn Walk.after(self) -> Amount { @before + @change() }

// The steps are rounded so that their sums are less than a unit off too. The like-for-like change
// is always the nearest, since new and dropped lines mustn't alter it.
pub fn walk(exact: Walk, unit: Unit) -> Walk {
  claim is_rounded_walk(result, exact, unit)

  // Nothing is moved unless it has to be.
  claim if nearest_number(exact.like_for_like, unit).units
          + nearest_number(exact.new, unit).units
          + nearest_number(exact.dropped, unit).units
        == nearest_number(exact.change(), unit).units
      and nearest_number(exact.before, unit).units + nearest_number(exact.change(), unit).units
        == nearest_number(exact.after(), unit).units {
    is_nearest_walk(result, exact, unit)
  }

  // Otherwise, three quarters of a unit comes first, and then the totals that readers know.
  claim keeps_to_three_quarters(result, exact, unit)
  claim spares_totals(result, exact, unit)

  // An amount that's nearly whole, such as a tiny line's, is never rounded the long way. Seven
  // eighths is as good as can be promised, since a few walks need it.
  claim farthest(result, exact, unit) <= seven_eighths_of(unit)

  near = with_moves(exact, unit, Moves {})
  adds_up = near.change() == nearest_number(exact.change(), unit)
    and near.after() == nearest_number(exact.after(), unit)
  if adds_up { near } else { best_walk(exact, unit) }
}

fn best_walk(exact: Walk, unit: Unit) -> Walk {
  claim is_rounded_walk(result, exact, unit) and keeps_to_three_quarters(result, exact, unit)
  claim spares_totals(result, exact, unit)
    and farthest(result, exact, unit) <= seven_eighths_of(unit)

  ways_to_round(exact, unit).min_by(each => cost(each, exact, unit)) else never
}

// Every way to round the steps that leaves their sums less than a unit off.
fn ways_to_round(exact: Walk, unit: Unit) -> List<Walk> {
  claim every each in result { is_rounded_walk(each, exact, unit) }
  claim every other: Walk {
    if is_rounded_walk(other, exact, unit) { result.has(other) }
  }

  claim any each in result { farthest(each, exact, unit) <= seven_eighths_of(unit) }

  tried = all_moves.map(moves => with_moves(exact, unit, moves))
  ways = tried.filter(each => are_sums_within_one(each, exact, unit))
  spec sure = tried[position_of(sure_moves(exact, unit))]
  proof sure_way_is_within_seven_eighths(sure, exact, unit)
  prove ways.has(sure)
  prove every other: Walk {
    if is_rounded_walk(other, exact, unit) { ways.has(other) }
  } by {
    no_way_is_missed(other, tried[position_of(moves_in(other, exact, unit))], exact, unit)
  }

  ways
}

// Which steps are moved, which means rounded away from their nearest number. The like-for-like
// change never is.
data Moves { before: Bool = false, new: Bool = false, dropped: Bool = false }

// The order doesn't matter, since no two ways have the same Cost.
const all_moves = [
  Moves {},
  Moves { before: true },
  Moves { new: true },
  Moves { dropped: true },
  Moves { before: true, new: true },
  Moves { before: true, dropped: true },
  Moves { new: true, dropped: true },
  Moves { before: true, new: true, dropped: true },
]

fn with_moves(exact: Walk, unit: Unit, moves: Moves) -> Walk {
  claim has_moves(result, exact, unit, moves) and are_steps_within_one(result, exact, unit)

  Walk {
    before: neighbor(exact.before, unit, moves.before),
    like_for_like: nearest_number(exact.like_for_like, unit),
    new: neighbor(exact.new, unit, moves.new),
    dropped: neighbor(exact.dropped, unit, moves.dropped),
  }
}

// Whether the whole change and the total after are less than a unit off, as each step already is.
fn are_sums_within_one(printed: Walk, exact: Walk, unit: Unit) -> Bool {
  claim if are_steps_within_one(printed, exact, unit) {
    result == is_rounded_walk(printed, exact, unit)
  }

  distance(printed.change(), exact.change(), unit) < span(unit)
    and distance(printed.after(), exact.after(), unit) < span(unit)
}

// What's wrong with a way of rounding. Costs are compared field by field, so the worst is first.
//
// Once the totals are spared, as few amounts as possible have to move, but that needs no field. If
// two ways move as many totals, one can only move more amounts by moving both the new and the
// dropped, in opposite directions. Leaving those two alone adds up as well, and costs less.
data Cost {
  // How far off the farthest amount is. Anything within three quarters of a unit counts as that.
  farthest: i128,
  // How many of the totals before and after are moved.
  moved_totals: Int,
  // How far off the amounts are in all.
  distance: i128,
  // In a tie, the total before is the last to move, and the new is the last but one.
  is_before_moved: Bool,
  is_new_moved: Bool,
}

Cost is Ordered

fn cost(printed: Walk, exact: Walk, unit: Unit) -> Cost {
  claim result.farthest == max(three_quarters_of(unit), farthest(printed, exact, unit))
  claim result.moved_totals == 2 - nearest_totals(printed, exact, unit)

  distances = [
    distance(printed.before, exact.before, unit),
    distance(printed.new, exact.new, unit),
    distance(printed.dropped, exact.dropped, unit),
    distance(printed.change(), exact.change(), unit),
    distance(printed.after(), exact.after(), unit),
  ]

  is_before_moved = is_moved(printed.before, exact.before, unit)
  Cost {
    farthest: max(distances.max() else never, span(unit) * 3 / 4),
    moved_totals: Int(is_before_moved) + Int(is_moved(printed.after(), exact.after(), unit)),
    distance: distances.sum(),
    is_before_moved,
    is_new_moved: is_moved(printed.new, exact.new, unit),
  }
}

fn is_moved(printed: Amount, exact: Amount, unit: Unit) -> Bool {
  claim result != is_nearest(printed.units, exact.units, unit)

  printed != nearest_number(exact, unit)
}

spec fn are_steps_within_one(printed: Walk, exact: Walk, unit: Int) -> Bool {
  is_nearest(printed.like_for_like.units, exact.like_for_like.units, unit)
    and is_within_one(printed.before.units, exact.before.units, unit)
    and is_within_one(printed.new.units, exact.new.units, unit)
    and is_within_one(printed.dropped.units, exact.dropped.units, unit)
}

spec fn is_rounded_walk(printed: Walk, exact: Walk, unit: Int) -> Bool {
  are_steps_within_one(printed, exact, unit)
    and is_within_one(change_of(printed), change_of(exact), unit)
    and is_within_one(
      printed.before.units + change_of(printed),
      exact.before.units + change_of(exact),
      unit,
    )
}

// How far off an amount may be so that a total is spared, in ten-thousandths.
spec fn three_quarters_of(unit: Int) -> Int { unit * 7_500 }

// How far off an amount can ever have to be, in ten-thousandths.
spec fn seven_eighths_of(unit: Int) -> Int { unit * 8_750 }

// How far off the worst of the amounts that may move is, in ten-thousandths.
spec fn farthest(printed: Walk, exact: Walk, unit: Int) -> Int {
  before = printed.before.units * unit - exact.before.units
  new = printed.new.units * unit - exact.new.units
  dropped = printed.dropped.units * unit - exact.dropped.units
  change = change_of(printed) * unit - change_of(exact)
  max(max(before.abs(), (before + change).abs()), max(change.abs(), max(new.abs(), dropped.abs())))
}

// Whether nothing is more than three quarters of a unit off, or else no way does any better.
spec fn keeps_to_three_quarters(printed: Walk, exact: Walk, unit: Int) -> Bool {
  every other: Walk {
    if is_rounded_walk(other, exact, unit) {
      farthest(printed, exact, unit) <= max(three_quarters_of(unit), farthest(other, exact, unit))
    }
  }
}

// Whether no other way that keeps to that limit leaves more of the two totals at their nearest.
spec fn spares_totals(printed: Walk, exact: Walk, unit: Int) -> Bool {
  limit = max(three_quarters_of(unit), farthest(printed, exact, unit))
  every other: Walk {
    if is_rounded_walk(other, exact, unit) and farthest(other, exact, unit) <= limit {
      nearest_totals(other, exact, unit) <= nearest_totals(printed, exact, unit)
    }
  }
}

// How many of the totals before and after are the nearest numbers.
spec fn nearest_totals(printed: Walk, exact: Walk, unit: Int) -> Int {
  after = printed.before.units + change_of(printed)
  Int(is_nearest(printed.before.units, exact.before.units, unit))
    + Int(is_nearest(after, exact.before.units + change_of(exact), unit))
}

spec fn is_nearest_walk(printed: Walk, exact: Walk, unit: Int) -> Bool {
  is_nearest(printed.like_for_like.units, exact.like_for_like.units, unit)
    and is_nearest(printed.before.units, exact.before.units, unit)
    and is_nearest(printed.new.units, exact.new.units, unit)
    and is_nearest(printed.dropped.units, exact.dropped.units, unit)
    and is_nearest(change_of(printed), change_of(exact), unit)
    and is_nearest(
      printed.before.units + change_of(printed),
      exact.before.units + change_of(exact),
      unit,
    )
}

spec fn change_of(steps: Walk) -> Int {
  steps.like_for_like.units + steps.new.units + steps.dropped.units
}
