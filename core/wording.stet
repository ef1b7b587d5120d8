// The English for a summary's parts.
import printf
import ./plan { Factor, unchanged }
import ./totals { Amount, Totals }

type Percent = Decimal(2)

// Control characters are replaced, so that a line break in a name can't pass for a statement.
pub fn place(path: [Text]) -> Text {
  if path.is_empty() { "everything" } else { printf.replace_control_chars(path.join(" / ")) }
}

pub fn growth(factor: Factor) -> Text {
  if factor == unchanged { return "unchanged" }
  direction = if factor > unchanged { "up" } else { "down" }
  percent = Percent.units((factor - unchanged).abs().units)
  "{direction} {readable(percent.text())}%"
}

pub fn signed(amount: Amount) -> Text {
  "{if amount > 0 { "+" } else { "" }}{readable(amount.text())}"
}

pub fn balance(totals: Totals) -> Text {
  "change {signed(totals.change())}: explained {signed(totals.explained)}, "
    + "unexplained {signed(totals.unexplained)}, error {readable(totals.error.text())}"
}

fn readable(number: Str) -> Text { number.without_trailing_zeros().with_commas() }
