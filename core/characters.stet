// Makes a name from the caller's data safe to print, in a report or a refusal.
import printf

// A byte-order mark, a zero-width space, a word joiner and a soft hyphen. The joiners U+200C and
// U+200D aren't here, since real words need them.
const invisible = ["\u{feff}", "\u{200b}", "\u{2060}", "\u{ad}"]

// Replaces each control character with U+FFFD, so that a line break can't pass for a statement. It
// does the same to each invisible one, which would make two names print alike.
pub fn visible(name: Str) -> Text {
  var shown = printf.replace_control_chars(name)

  // No invisible character is ASCII, so most names can skip the searches for them.
  if name.is_ascii() { return shown }
  for each in invisible {
    if shown.contains(each) { shown = shown.replace(each, "\u{fffd}") }
  }

  shown
}
