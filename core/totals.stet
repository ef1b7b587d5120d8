// The change in a group of leaves, split into what their factors explain and what they don't.
import ./factor { Factor, unchanged }
import ./hierarchy { Node }
import ./plan { miss }

// An amount in the figures' own unit. Four places hold any figure times any factor exactly.
pub type Amount = Decimal(4)

pub type Totals {
  pub readonly before: Int = 0,
  pub readonly after: Int = 0,
  // The change that the leaves' factors predict.
  pub readonly explained: Amount = 0,
  // The rest of the change. Leaves that ended up too high and too low cancel out here.
  pub readonly unexplained: Amount = 0,
  // The sum of how far each leaf is from its prediction, so nothing cancels out.
  pub readonly error: Amount = 0,
}
  claim @explained.units + @unexplained.units == (@after - @before) * 10_000
  claim @unexplained.units.abs() <= @error.units

pub Totals is Equal

// The real change, which is exactly `explained + unexplained`.
pub fn Totals.change(self) -> Amount {
  claim result == @explained + @unexplained

  Amount(@after - @before)
}

// The totals of no leaves.
pub fn empty() -> Totals { Totals {} }

// The totals of a node's own figure, if it follows this factor.
pub fn of_node(node: Node, factor: Factor) -> Totals {
  unexplained = Amount.units(Int(miss(node, factor)))
  Totals {
    before: node.before,
    after: node.after,
    explained: Amount.units(Int(i128(node.before) * (i128(factor.units) - unchanged.units))),
    unexplained,
    error: unexplained.abs(),
  }
}

pub fn sum(a: Totals, b: Totals) -> Totals {
  Totals {
    before: a.before + b.before,
    after: a.after + b.after,
    explained: a.explained + b.explained,
    unexplained: a.unexplained + b.unexplained,
    error: a.error + b.error,
  }
}
