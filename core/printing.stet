// Lays out a summary or a bridge as rows of text. wording.stet has the words and numbers in a row.
part of reports

// One row without the exceptions, such as "drinks / tea down 50%".
pub Statement is Shown {
  fn text(self) -> Text { "{wording.place(@path)} {wording.growth(@factor)}" }
}

// Such as "drinks / juice -5".
pub Miss is Shown {
  fn text(self) -> Text { "{wording.place(@path)} {wording.signed(@unexplained)}" }
}

pub Summary is Shown {
  fn text(self) -> Text { summary_text(self, :exact) }
}

// Returns the text with each amount as a whole number of `unit`, such as 1,000 for thousands.
pub fn Summary.text_in_units(self, unit: Int) -> Text {
  require unit >= 1

  summary_text(self, :in_units(unit))
}

pub Bridge is Shown {
  fn text(self) -> Text { bridge_text(self, :exact) }
}

// Returns the text with each amount as a whole number of `unit`, such as 1,000 for thousands.
pub fn Bridge.text_in_units(self, unit: Int) -> Text {
  require unit >= 1

  bridge_text(self, :in_units(unit))
}

// A row for each statement with the change that it explains, and then one for the totals.
fn summary_text(summary: Summary, scale: Scale) -> Text {
  PrintedTotals { balance, explained } = printed_totals(summary, scale)
  var out = ""
  add_statement_rows(edit out, summary.statements, explained, scale, "")
  out + "change {wording.balance(balance)}"
}

// A row for each step of the walk, with its statements or its named groups below it.
fn bridge_text(bridge: Bridge, scale: Scale) -> Text {
  PrintedTotals { balance, explained } = printed_totals(bridge.like_for_like, scale)
  walk = scale.walk(walk_of(bridge))

  var out = "before {wording.total(walk.before)}\n"
  out.add("like for like {wording.balance(balance)}\n")
  add_statement_rows(edit out, bridge.like_for_like.statements, explained, scale, "  ")
  add_side_rows(edit out, "new", bridge.new, walk.new, scale)
  add_side_rows(edit out, "dropped", bridge.dropped, walk.dropped, scale)
  out + "after {wording.total(walk.after())}, change {wording.signed(walk.change())}"
}

// A summary's totals, which print the same whether it's alone or in a bridge. `explained` is the
// subtotal for its statements' rows.
data PrintedTotals { balance: Balance, explained: Subtotal }

fn printed_totals(summary: Summary, scale: Scale) -> PrintedTotals {
  balance = scale.balance(summary.totals)
  explained = Subtotal { exact: summary.totals.explained, printed: balance.explained }
  PrintedTotals { balance, explained }
}

// Adds a row for each statement and its exceptions. Each row begins with `margin`.
fn add_statement_rows(
  edit out: Text,
  statements: [Statement],
  explained: Subtotal,
  scale: Scale,
  margin: Str,
  depth: Size = 0,
) {
  for statement in statements {
    out.add(margin)
    if depth > 0 { out.add("{"  ".repeat(depth)}except ") }
    out.add("{statement} ({wording.signed(scale.row(statement.totals.explained, explained))})\n")
    add_statement_rows(edit out, statement.exceptions, explained, scale, margin, depth + 1)
  }
}

pub fn walk_of(bridge: Bridge) -> Walk {
  Walk {
    before: Amount(bridge.before),
    like_for_like: bridge.like_for_like.totals.change(),
    new: Amount(bridge.new.change),
    dropped: Amount(bridge.dropped.change),
  }
}

fn add_side_rows(edit out: Text, label: Str, side: Side, printed: Amount, scale: Scale) {
  if side.count == 0 { return }
  subtotal = Subtotal { exact: Amount(side.change), printed }
  out.add("{label} {wording.change_in_lines(printed, side.count)}\n")
  for group in side.groups {
    change = scale.row(Amount(group.change), subtotal)
    out.add("  including {wording.group(group.path, change, group.count)}\n")
  }
}
