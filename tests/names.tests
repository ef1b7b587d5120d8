// Names come from the caller's data, so no text that's printed may pass on a character that could
// start a row, or move a terminal's cursor, and no name may pass for another place.
import branches { bridge, summarize }
import ./helpers { leaf_at, refusal }

// A line break, a return, a tab, an escape, a delete, a next-line and a change of direction.
const controls = ["\n", "\r", "\t", "\u{1b}", "\u{7f}", "\u{85}", "\u{202e}"]

test "a control character is replaced in a summary, a statement and a miss" {
  control = controls[each(0..controls.size)]
  story = summarize([leaf_at(["hot{control}drinks", "tea{control}"], 100, 201)], 1)
  expect "{story.statements[0]}" == "hot\u{fffd}drinks / tea\u{fffd} up 100%"
  expect "{story.misses[0]}" == "hot\u{fffd}drinks / tea\u{fffd} +1"
  expect "{story}" == """
    hot\u{fffd}drinks / tea\u{fffd} up 100% (+100)
    change +101: explained +100, unexplained +1, error 1
    """
}

test "a name can't pass for the whole hierarchy, for a path or for nothing" {
  leaves = [
    leaf_at(["everything"], 100, 50),
    leaf_at(["beer / wine"], 100, 50),
    leaf_at(["beer", "wine"], 100, 200),
    leaf_at([""], 100, 110),
    leaf_at(["soap"], 9_000, 9_000),
  ]

  expect "{summarize(leaves, 4)}" == """
    "" up 10% (+10)
    beer / wine up 100% (+100)
    "beer / wine" down 50% (-50)
    "everything" down 50% (-50)
    change +10: explained +10, unexplained 0, error 0
    """
}

test "a name with no-break spaces around a slash can't pass for a path" {
  leaves = [leaf_at(["beer\u{a0}/\u{a0}wine"], 100, 50), leaf_at(["beer", "wine"], 100, 200)]
  expect "{summarize(leaves, 2)}" == """
    beer / wine up 100% (+100)
    "beer\u{a0}/\u{a0}wine" down 50% (-50)
    change +50: explained +50, unexplained 0, error 0
    """
}

// Checks how a name prints in a statement, a miss and a group.
fn expect_printed(name: Str, printed: Str) {
  story = summarize([leaf_at([name], 100, 201)], 1, [2])
  expect "{story.statements[0]}" == "{printed} up 100%"
  expect "{story.misses[0]}" == "{printed} +1"
  expect "{bridge([leaf_at([name], 0, 5)], 1).new.groups[0]}" == "{printed} +5 in 1 line"
}

test "a slash is quoted only as a word of its own, whatever the spaces" {
  for name in ["beer\u{3000}/\u{202f}wine", "/\u{a0}wine"] { expect_printed(name, "\"{name}\"") }
  for name in ["beer\u{a0}/wine", "red\u{a0}wine"] { expect_printed(name, name) }
}

// Every name of up to three of these pieces, which are all that a printed place is made of.
fn confusable_names() -> List<Text> {
  pieces = ["", "a", " ", "/", " / ", "\"", "everything"]
  var names = Set<Text>()
  for a in pieces {
    for b in pieces {
      for c in pieces { names.add("{a}{b}{c}") }
    }
  }

  names.keys()
}

test "no two paths read the same, in a statement or in a miss" {
  names = confusable_names()
  var paths: List<List<Text>> = [[]]
  for name in names {
    paths.push([name])
    for other in names { paths.push([name, other]) }
  }

  var path_by_row = Map<Text, List<Text>>()
  for path in paths {
    story = summarize([leaf_at(path, 100, 201)], 1, [2])
    for row in ["{story.statements[0]}", "{story.misses[0]}"] {
      // A reader takes leading spaces for indentation.
      expect path_by_row.get_or_insert(row.trim(), path) == path
    }
  }
}

fn all_chars() -> List<Char> {
  List.filled_by(0x110000, code => Char.of(u32(code))).filter_map(each => each)
}

fn statement_about(name: Str) -> Text {
  "{summarize([leaf_at([name], 100, 200)], 1, [2]).statements[0]}"
}

// A reader can't tell one kind of space from another, so the test above has to hold for them all.
test "a name prints the same way with any kind of space" {
  for space in all_chars().filter(c => c.is_space() and not c.is_unsafe_to_print()) {
    pieces = ["", "a", " ", "{space}", "/"].map(piece => Text(piece))
    halves = pieces.flat_map(a => pieces.map(b => "{a}{b}"))
    for name in halves.flat_map(a => halves.map(b => "{a}{b}")) {
      expect statement_about(name).replace("{space}", " ")
        == statement_about(name.replace("{space}", " "))
    }
  }
}

test "a control character is replaced in a refusal" {
  name = "tea{controls[each(0..controls.size)]}"
  expect refusal([leaf_at([name], 1, 1), leaf_at([name], 1, 1)])
    == "two leaves have the path [\"tea\u{fffd}\"]"
  expect refusal([leaf_at([name], 1, 1), leaf_at([name, "green"], 1, 1)])
    == "[\"tea\u{fffd}\"] is a leaf, but has other leaves below it"
}

test "a byte-order mark doesn't make two branches print alike" {
  leaves = [leaf_at(["\u{feff}drinks", "tea"], 100, 50), leaf_at(["drinks", "tea"], 100, 200)]
  story = summarize(leaves, 2)
  expect "{story}" == """
    drinks / tea up 100% (+100)
    \u{fffd}drinks / tea down 50% (-50)
    change +50: explained +50, unexplained 0, error 0
    """
  expect story.statements[1].path == ["\u{feff}drinks", "tea"]
}

test "two spellings of a name are two lines, and each prints as it's spelled" {
  leaves = [leaf_at(["caf\u{e9}"], 500, 0), leaf_at(["cafe\u{301}"], 0, 550)]
  expect "{bridge(leaves, 1)}" == """
    before 500
    like for like 0: explained 0, unexplained 0, error 0
    new +550 in 1 line
      including cafe\u{301} +550 in 1 line
    dropped -500 in 1 line
      including caf\u{e9} -500 in 1 line
    after 550, change +50
    """
}

test "an invisible character is shown, but a joiner stays" {
  expect_printed("everything\u{200b}", "everything\u{fffd}")
  expect_printed("a\u{200d}b", "a\u{200d}b")
}

test "an invisible character is shown in a refusal" {
  tea = leaf_at(["\u{feff}tea"], 1, 1)
  expect refusal([tea, tea]) == "two leaves have the path [\"\u{fffd}tea\"]"
}

// Every kind of text that has a name in it.
fn texts_about(name: Str) -> List<Text> {
  twice = [leaf_at([name], 1, 1), leaf_at([name], 1, 1)]
  story = summarize([leaf_at([name], 100, 201)], 1, [2])
  report = bridge(
    [leaf_at([name, "a"], 1, 2), leaf_at([name, "b"], 0, 1), leaf_at([name, "c"], 1, 0)],
    1,
    [2],
  )
  [
    "{story}",
    story.text_in_units(10),
    "{story.statements[0]}",
    "{story.misses[0]}",
    "{report}",
    report.text_in_units(10),
    "{report.new.groups[0]}",
    refusal(twice),
    refusal([leaf_at([name], 1, 1), leaf_at([name, "a"], 1, 1)]),
  ]
}

test "in every text, just the control and the invisible characters are replaced" {
  invisible: List<Char> = ['\u{feff}', '\u{200b}', '\u{2060}', '\u{ad}']
  plain = texts_about("NAME")

  // A quote or a backslash is escaped in a refusal.
  for chars in all_chars().filter(c => c is not '"' | '\\').chunks(200) {
    var name = "<", shown = "<"
    for c in chars {
      name.push_char(c)
      shown.push_char(if c.is_unsafe_to_print() or invisible.has(c) { '\u{fffd}' } else { c })
    }

    expect texts_about("{name}>") == plain.map(text => text.replace("NAME", "{shown}>"))
  }
}
