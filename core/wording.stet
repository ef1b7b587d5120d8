// The English for the parts of a summary or a bridge.
import unicode
import ./characters
import ./factor { Factor, unchanged }
import ./rounding { Balance }
import ./totals { Amount }

type Percent = Decimal(2)

const root_name = "everything"
const separator = " / "

pub fn place(path: [Text]) -> Text {
  if path.is_empty() { root_name } else { path.map(name => printed_name(name)).join(separator) }
}

fn printed_name(name: Str) -> Text {
  safe = characters.visible(name)
  if could_be_misread(safe) { "\"{safe.replace("\"", "\"\"")}\"" } else { safe }
}

// Whether a name without quotes could pass for another place, or for none.
fn could_be_misread(name: Str) -> Bool {
  name.is_empty()
    or name != unicode.trim(name)
    or name.equals_no_case_ascii(root_name)
    // A slash that's a word of its own looks like the separator, or at either end could join the
    // real one. Most names have no slash, and splitting them all doubles the time for long paths.
    or (name.has('/') and unicode.words(name).has("/"))
    or name.starts_with("\"")
}

pub fn growth(factor: Factor) -> Text {
  if factor == unchanged { return "unchanged" }
  direction = if factor > unchanged { "up" } else { "down" }
  percent = Percent.units((factor - unchanged).abs().units)
  "{direction} {readable(percent.text())}%"
}

pub fn total(amount: Amount) -> Text { readable(amount.text()) }

pub fn signed(amount: Amount) -> Text { "{if amount > 0 { "+" } else { "" }}{total(amount)}" }

// Such as "+900 in 3 lines".
pub fn change_in_lines(change: Amount, count: Int) -> Text {
  "{signed(change)} in {count.with_noun("line")}"
}

pub fn group(path: [Text], change: Amount, count: Int) -> Text {
  "{place(path)} {change_in_lines(change, count)}"
}

pub fn balance(totals: Balance) -> Text {
  "{signed(totals.change())}: explained {signed(totals.explained)}, "
    + "unexplained {signed(totals.unexplained)}, error {total(totals.error)}"
}

fn readable(number: Str) -> Text { number.without_trailing_zeros().with_commas() }
