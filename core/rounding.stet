// Rounds the amounts of a report to whole numbers of a unit that still add up. A bridge's walk
// takes the most work, and is in walks.stet.
import ./totals { Amount, Totals }

part walks, walks_proofs

// How much of a figure prints as 1, such as 1,000 for thousands.
pub type Unit = Int where it >= 1

// The numbers in a summary's last row.
pub data Balance { explained: Amount, unexplained: Amount, error: Amount }

pub fn Balance.change(self) -> Amount { @explained + @unexplained }

// The change is always the nearest. If its parts don't add up to that, the one that's closer to a
// half is rounded the other way.
pub fn balance(exact: Totals, unit: Unit) -> Balance {
  claim is_rounded_balance(result, exact, unit)

  // Nothing is moved unless it has to be.
  claim if nearest_number(exact.explained, unit).units
        + nearest_number(exact.unexplained, unit).units
      == nearest_number(exact.change(), unit).units {
    is_nearest(result.explained.units, exact.explained.units, unit)
      and is_nearest(result.unexplained.units, exact.unexplained.units, unit)
      and is_nearest(result.error.units, exact.error.units, unit)
  }

  var explained = nearest_number(exact.explained, unit)
  var unexplained = nearest_number(exact.unexplained, unit)
  shortfall = nearest_number(exact.change(), unit) - (explained + unexplained)
  if distance(explained + shortfall, exact.explained, unit)
      < distance(unexplained + shortfall, exact.unexplained, unit) {
    explained += shortfall
  } else {
    unexplained += shortfall
  }

  // The error includes all that's unexplained, so it can't be shown as less.
  Balance {
    explained,
    unexplained,
    error: max(nearest_number(exact.error, unit), unexplained.abs()),
  }
}

// A total that has rows of its own: what's explained, or the change on one side of a bridge.
pub data Subtotal { exact: Amount, printed: Amount }

// The number for one of those rows. It can't pass the subtotal, which may have been moved.
pub fn Subtotal.row(self, amount: Amount, unit: Unit) -> Amount {
  claim if is_within_one(@printed.units, @exact.units, unit) {
    is_within_one(result.units, amount.units, unit)
  }

  // A row is never on the wrong side of its subtotal.
  claim if amount <= @exact { result <= @printed }
  claim if amount >= @exact { result >= @printed }

  // It's the nearest number unless that's on the wrong side, and then it's the subtotal's.
  claim if nearest_number(amount, unit) returns near {
    passes = (amount <= @exact and near > @printed) or (amount >= @exact and near < @printed)
    result == if passes { @printed } else { near }
  }

  if amount == @exact { return @printed }
  near = nearest_number(amount, unit)
  if amount < @exact { min(near, @printed) } else { max(near, @printed) }
}

// The nearest whole number of units, with a half going away from zero.
fn nearest_number(amount: Amount, unit: Unit) -> Amount {
  claim is_nearest(result.units, amount.units, unit)

  magnitude = Int((i128(amount.units).abs() + span(unit) / 2) / span(unit))
  Amount(if amount < 0 { -magnitude } else { magnitude })
}

// The whole number of units on one side of an amount or the other. If the amount is a whole number
// of units, that's the only one.
fn neighbor(amount: Amount, unit: Unit, is_farther: Bool) -> Amount {
  claim is_neighbor(result.units, amount.units, unit, is_farther)
  claim is_within_one(result.units, amount.units, unit)
  claim is_farther or is_nearest(result.units, amount.units, unit)

  near = nearest_number(amount, unit)
  direction = Int((amount.units - i128(near.units) * unit).sign())
  if is_farther { near + Amount(direction) } else { near }
}

// How far a number of units is from an amount. Like `span`, it's in ten-thousandths.
fn distance(printed: Amount, exact: Amount, unit: Unit) -> i128 {
  (i128(printed.units) * unit - exact.units).abs()
}

fn span(unit: Unit) -> i128 { i128(unit) * 10_000 }

// Whether a printed number is whole, and less than one unit from the exact amount. Both are in
// ten-thousandths, here and in `is_nearest`.
pub spec fn is_within_one(printed: Int, exact: Int, unit: Int) -> Bool {
  printed % 10_000 == 0 and (printed * unit - exact).abs() < unit * 10_000
}

pub spec fn is_nearest(printed: Int, exact: Int, unit: Int) -> Bool {
  gap = (printed * unit - exact).abs()
  printed % 10_000 == 0
    and (gap < unit * 5_000 or (gap == unit * 5_000 and (printed * unit).abs() > exact.abs()))
}

spec fn is_rounded_balance(printed: Balance, exact: Totals, unit: Int) -> Bool {
  is_nearest(
    printed.explained.units + printed.unexplained.units,
    (exact.after - exact.before) * 10_000,
    unit,
  )
    and is_within_one(printed.explained.units, exact.explained.units, unit)
    and is_within_one(printed.unexplained.units, exact.unexplained.units, unit)
    and is_within_one(printed.error.units, exact.error.units, unit)
    and printed.unexplained.units.abs() <= printed.error.units
}

pub proof fn nearest_number_is_unique(a: Int, b: Int, exact: Int, unit: Unit) {
  require is_nearest(a, exact, unit) and is_nearest(b, exact, unit)
  claim a == b
}
