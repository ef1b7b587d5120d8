// Chooses between a report's exact amounts and its rounded ones, so that neither the rounding nor
// the printing has to ask whether there's a unit.
import ./rounding { Balance, Subtotal, Unit, Walk }
import ./totals { Amount, Totals }

pub type Scale = exact | in_units(Unit)

pub fn Scale.balance(self, totals: Totals) -> Balance {
  match self {
    :exact => Balance {
      explained: totals.explained,
      unexplained: totals.unexplained,
      error: totals.error,
    }
    :in_units(unit) => rounding.balance(totals, unit)
  }
}

pub fn Scale.walk(self, walk: Walk) -> Walk {
  match self {
    :exact => walk
    :in_units(unit) => rounding.walk(walk, unit)
  }
}

pub fn Scale.row(self, amount: Amount, subtotal: Subtotal) -> Amount {
  match self {
    :exact => amount
    :in_units(unit) => subtotal.row(amount, unit)
  }
}
