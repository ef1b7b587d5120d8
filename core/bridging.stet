// A report that walks from the total before to the total after.
import ./groups { Side, is_true_side }
import ./hierarchy { Leaf }
import ./lines { of_kind }
import ./plan { Factor }
import ./rounding { Heading }
import ./summary { Summary }
import ./totals { Amount }
import ./wording

pub type Bridge {
  // These two cover every line.
  pub readonly before: Int,
  pub readonly after: Int,
  // The summary of the continuing lines alone.
  pub readonly like_for_like: Summary,
  pub readonly new: Side,
  pub readonly dropped: Side,
}
  claim (@before + @new.change + @dropped.change) * 10_000
      + @like_for_like.totals.explained.units
      + @like_for_like.totals.unexplained.units
    == @after * 10_000

pub Bridge is Equal

// A row for each step of the walk, with its statements or its named groups below it.
pub Bridge is Shown {
  fn text(self) -> Text {
    totals = @like_for_like.totals
    explained = Heading { exact: totals.explained, printed: totals.explained, unit: none }
    var out = "before {@before.with_commas()}\n"
    out.add("like for like {wording.balance(rounding.balance(totals, none))}\n")
    summary.add_lines(edit out, @like_for_like.statements, explained, "  ")
    add_side(edit out, "new", @new)
    add_side(edit out, "dropped", @dropped)
    out + "after {@after.with_commas()}, change {wording.signed(Amount(@change()))}"
  }
}

fn add_side(edit out: Text, label: Str, side: Side) {
  if side.count == 0 { return }
  out.add("{label} {wording.change_in_lines(side.change, side.count)}\n")
  for group in side.groups { out.add("  including {group}\n") }
}

// The whole change, which is exactly the like-for-like change plus the new and the dropped.
pub fn Bridge.change(self) -> Int {
  claim result * 10_000
    == @like_for_like.totals.explained.units
      + @like_for_like.totals.unexplained.units
      + (@new.change + @dropped.change) * 10_000

  @after - @before
}

// Only dropped lines add to the total before, and only new ones to the total after.
pub fn of_parts(take like_for_like: Summary, take new: Side, take dropped: Side) -> Bridge {
  before = like_for_like.totals.before - dropped.change
  after = like_for_like.totals.after + new.change
  Bridge { before, after, like_for_like, new, dropped }
}

// Whether a bridge is a true report of these leaves. proved.stet draws the consequences.
pub spec fn is_true_bridge(
  bridge: Bridge,
  leaves: [Leaf],
  factors: [Factor],
  size: Size,
  max_groups: Size,
) -> Bool {
  bridge.before == leaves.sum(leaf => leaf.before)
    and bridge.after == leaves.sum(leaf => leaf.after)
    and summary.is_best(bridge.like_for_like, of_kind(leaves, :continuing), factors, size)
    and is_true_side(bridge.new, leaves, :new, max_groups)
    and is_true_side(bridge.dropped, leaves, :dropped, max_groups)
}
