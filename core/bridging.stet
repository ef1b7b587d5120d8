// A report that walks from the total before to the total after.
import ./factor { Factor }
import ./groups { Side, is_true_side }
import ./hierarchy { Leaf }
import ./lines { of_kind }
import ./rounding { Subtotal, Walk }
import ./scale { Scale }
import ./summary { Summary }
import ./totals { Amount }
import ./wording

pub type Bridge {
  // These two cover every line.
  pub readonly before: Int,
  pub readonly after: Int,
  // The summary of the continuing lines alone.
  pub readonly like_for_like: Summary,
  pub readonly new: Side,
  pub readonly dropped: Side,
}
  claim (@before + @new.change + @dropped.change) * 10_000
      + @like_for_like.totals.explained.units
      + @like_for_like.totals.unexplained.units
    == @after * 10_000

pub Bridge is Equal

pub Bridge is Shown {
  fn text(self) -> Text { text_of(self, :exact) }
}

// Returns the text with each amount as a whole number of `unit`, such as 1,000 for thousands.
pub fn Bridge.text_in_units(self, unit: Int) -> Text {
  require unit >= 1

  text_of(self, :in_units(unit))
}

// A row for each step of the walk, with its statements or its named groups below it.
fn text_of(bridge: Bridge, scale: Scale) -> Text {
  totals = bridge.like_for_like.totals
  balance = scale.balance(totals)
  explained = Subtotal { exact: totals.explained, printed: balance.explained }
  walk = scale.walk(walk_of(bridge))

  var out = "before {wording.total(walk.before)}\n"
  out.add("like for like {wording.balance(balance)}\n")
  summary.add_statement_rows(edit out, bridge.like_for_like.statements, explained, scale, "  ")
  add_side(edit out, "new", bridge.new, walk.new, scale)
  add_side(edit out, "dropped", bridge.dropped, walk.dropped, scale)
  out + "after {wording.total(walk.after())}, change {wording.signed(walk.change())}"
}

pub fn walk_of(bridge: Bridge) -> Walk {
  Walk {
    before: Amount(bridge.before),
    like_for_like: bridge.like_for_like.totals.change(),
    new: Amount(bridge.new.change),
    dropped: Amount(bridge.dropped.change),
  }
}

fn add_side(edit out: Text, label: Str, side: Side, printed: Amount, scale: Scale) {
  if side.count == 0 { return }
  subtotal = Subtotal { exact: Amount(side.change), printed }
  out.add("{label} {wording.change_in_lines(printed, side.count)}\n")
  for group in side.groups {
    change = scale.row(Amount(group.change), subtotal)
    out.add("  including {wording.group(group.path, change, group.count)}\n")
  }
}

// The whole change, which is exactly the like-for-like change plus the new and the dropped.
pub fn Bridge.change(self) -> Int {
  claim result * 10_000
    == @like_for_like.totals.explained.units
      + @like_for_like.totals.unexplained.units
      + (@new.change + @dropped.change) * 10_000

  @after - @before
}

// Only dropped lines add to the total before, and only new ones to the total after.
pub fn of_parts(take like_for_like: Summary, take new: Side, take dropped: Side) -> Bridge {
  before = like_for_like.totals.before - dropped.change
  after = like_for_like.totals.after + new.change
  Bridge { before, after, like_for_like, new, dropped }
}

// Whether a bridge is a true report of these leaves. proved.stet draws the consequences.
pub spec fn is_true_bridge(
  bridge: Bridge,
  leaves: [Leaf],
  factors: [Factor],
  size: Size,
  max_groups: Size,
) -> Bool {
  bridge.before == leaves.sum(leaf => leaf.before)
    and bridge.after == leaves.sum(leaf => leaf.after)
    and summary.is_best(bridge.like_for_like, of_kind(leaves, :continuing), factors, size)
    and is_true_side(bridge.new, leaves, :new, max_groups)
    and is_true_side(bridge.dropped, leaves, :dropped, max_groups)
}
