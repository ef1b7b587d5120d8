// Works out the numbers that a report prints. With a unit, they're whole numbers of it that still
// add up. With none, they're the exact amounts.
import ./totals { Amount, Totals }

// How much of a figure prints as 1, such as 1,000 for thousands.
pub type Unit = Int where it >= 1

// The numbers in a summary's last row.
pub data Balance { explained: Amount, unexplained: Amount, error: Amount }

pub fn Balance.change(self) -> Amount { @explained + @unexplained }

// The change is always the nearest. If its parts don't add up to that, the one that's closer to a
// half is rounded the other way.
pub fn balance(exact: Totals, wanted: Unit?) -> Balance {
  unit = wanted else return Balance {
    explained: exact.explained,
    unexplained: exact.unexplained,
    error: exact.error,
  }

  var explained = nearest(exact.explained, unit), unexplained = nearest(exact.unexplained, unit)
  shortfall = nearest(exact.change(), unit) - (explained + unexplained)
  if distance(explained + shortfall, exact.explained, unit)
      < distance(unexplained + shortfall, exact.unexplained, unit) {
    explained += shortfall
  } else {
    unexplained += shortfall
  }

  // The error includes all that's unexplained, so it can't be shown as less.
  Balance { explained, unexplained, error: max(nearest(exact.error, unit), unexplained.abs()) }
}

// A total that has rows of its own: what's explained, or the change on one side of a bridge.
pub data Heading { exact: Amount, printed: Amount, unit: Unit? }

// The number for one of those rows. A row that repeats the total has to print as it does.
pub fn Heading.row(self, amount: Amount) -> Amount {
  unit = @unit else return amount
  if amount == @exact { @printed } else { nearest(amount, unit) }
}

// The nearest whole number of units, with a half going away from zero.
fn nearest(amount: Amount, unit: Unit) -> Amount {
  magnitude = Int((i128(amount.units).abs() + span(unit) / 2) / span(unit))
  Amount(if amount < 0 { -magnitude } else { magnitude })
}

// How far a number of units is from an amount. Like `span`, it's in ten-thousandths.
fn distance(printed: Amount, exact: Amount, unit: Unit) -> i128 {
  (i128(printed.units) * unit - exact.units).abs()
}

fn span(unit: Unit) -> i128 { i128(unit) * 10_000 }
