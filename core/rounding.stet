// Works out the numbers that a report prints. With a unit, they're whole numbers of it that still
// add up. With none, they're the exact amounts.
import ./totals { Amount, Totals }

// How much of a figure prints as 1, such as 1,000 for thousands.
pub type Unit = Int where it >= 1

// The numbers in a summary's last row.
pub data Balance { explained: Amount, unexplained: Amount, error: Amount }

pub fn Balance.change(self) -> Amount { @explained + @unexplained }

// The change is always the nearest. If its parts don't add up to that, the one that's closer to a
// half is rounded the other way.
pub fn balance(exact: Totals, wanted: Unit?) -> Balance {
  unit = wanted else return Balance {
    explained: exact.explained,
    unexplained: exact.unexplained,
    error: exact.error,
  }

  var explained = nearest(exact.explained, unit), unexplained = nearest(exact.unexplained, unit)
  shortfall = nearest(exact.change(), unit) - (explained + unexplained)
  if distance(explained + shortfall, exact.explained, unit)
      < distance(unexplained + shortfall, exact.unexplained, unit) {
    explained += shortfall
  } else {
    unexplained += shortfall
  }

  // The error includes all that's unexplained, so it can't be shown as less.
  Balance { explained, unexplained, error: max(nearest(exact.error, unit), unexplained.abs()) }
}

// A bridge's steps from the total before to the total after.
pub data Walk { before: Amount, like_for_like: Amount, new: Amount, dropped: Amount }

pub fn Walk.change(self) -> Amount { @like_for_like + @new + @dropped }
pub fn Walk.after(self) -> Amount { @before + @change() }

// The steps are rounded so that their sums are less than a unit off too. The like-for-like change
// is always the nearest, since new and dropped lines mustn't alter it.
pub fn walk(exact: Walk, wanted: Unit?) -> Walk {
  unit = wanted else return exact
  List
      .filled_by(8, choice => candidate(exact, unit, choice))
      .filter(each => is_close(each, exact, unit))
      .min_by(each => cost(each, exact, unit))
    else panic("some way of rounding the steps is always close")
}

// Each bit of `choice` rounds one step the other way. The lowest choice wins a tie.
fn candidate(exact: Walk, unit: Unit, choice: Int) -> Walk {
  Walk {
    before: neighbor(exact.before, unit, choice / 4 % 2 == 1),
    like_for_like: nearest(exact.like_for_like, unit),
    new: neighbor(exact.new, unit, choice / 2 % 2 == 1),
    dropped: neighbor(exact.dropped, unit, choice % 2 == 1),
  }
}

// Each step is close already, so this only looks at the sums.
fn is_close(printed: Walk, exact: Walk, unit: Unit) -> Bool {
  distance(printed.change(), exact.change(), unit) < span(unit)
    and distance(printed.after(), exact.after(), unit) < span(unit)
}

// How many numbers aren't the nearest, and then how far off they all are.
fn cost(printed: Walk, exact: Walk, unit: Unit) -> (Int, i128) {
  pairs = [
    (printed.before, exact.before),
    (printed.new, exact.new),
    (printed.dropped, exact.dropped),
    (printed.change(), exact.change()),
    (printed.after(), exact.after()),
  ]

  moved = pairs.count(((number, amount)) => number != nearest(amount, unit))
  (moved, pairs.sum(((number, amount)) => distance(number, amount, unit)))
}

// A total that has rows of its own: what's explained, or the change on one side of a bridge.
pub data Heading { exact: Amount, printed: Amount, unit: Unit? }

// The number for one of those rows. A row that repeats the total has to print as it does.
pub fn Heading.row(self, amount: Amount) -> Amount {
  unit = @unit else return amount
  if amount == @exact { @printed } else { nearest(amount, unit) }
}

// The nearest whole number of units, with a half going away from zero.
fn nearest(amount: Amount, unit: Unit) -> Amount {
  magnitude = Int((i128(amount.units).abs() + span(unit) / 2) / span(unit))
  Amount(if amount < 0 { -magnitude } else { magnitude })
}

// The whole number of units on one side of an amount or the other. If the amount is a whole number
// of units, that's the only one.
fn neighbor(amount: Amount, unit: Unit, is_farther: Bool) -> Amount {
  near = nearest(amount, unit)
  direction = Int((amount.units - i128(near.units) * unit).sign())
  if is_farther { near + Amount(direction) } else { near }
}

// How far a number of units is from an amount. Like `span`, it's in ten-thousandths.
fn distance(printed: Amount, exact: Amount, unit: Unit) -> i128 {
  (i128(printed.units) * unit - exact.units).abs()
}

fn span(unit: Unit) -> i128 { i128(unit) * 10_000 }
