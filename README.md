# branches

When thousands of figures have changed, this Stet package tells the story in a few statements, such as "everything up 10%, except drinks down 50%". Give it each figure's place in a hierarchy and its value before and after. It picks the branches and growth factors that fit best, with exceptions nested inside, and reports what's left unexplained.

## A first summary

Each figure is a **leaf**, whose path names the branches above it and then the leaf itself. This program asks for a summary of five leaves in at most three statements. To run it, add the package to a Stet project with `stet add PATH/TO/THIS/FOLDER local/branches`, save the program there as sales.stet, and run `stet run sales.stet`. The other examples run in the same way.

```stet
import local/branches { Leaf }

fn main() {
  sales = [
    Leaf { path: ["food", "bread"], before: 1_000, after: 1_103 },
    Leaf { path: ["drinks", "coffee"], before: 400, after: 200 },
    Leaf { path: ["drinks", "juice"], before: 200, after: 95 },
    Leaf { path: ["drinks", "tea"], before: 100, after: 100 },
    Leaf { path: ["soap"], before: 600, after: 660 },
  ]

  Console.print("{branches.summarize(sales, 3)}")
}
```
```text
everything up 10% (+160)
  except drinks down 50% (-300)
    except drinks / tea unchanged (0)
change -142: explained -140, unexplained -2, error 8
```

A statement gives a branch a **factor**, such as 1.1 for up 10%. Each leaf follows the nearest statement at or above it, and is taken as unchanged if there's none. The number in parentheses is the change that a statement explains, leaving out its exceptions. Juice is 5 below what the summary says and bread is 3 above. Those are the **misses**, and together they leave -2 **unexplained**. The **error** adds up the misses without their signs, which makes 8, and that's what the search minimizes.

demo/main.stet finds the story in 4,000 product lines, and shows how the error falls with each statement. Run it from this folder with `stet run demo/main.stet`.

## Bridges

A **bridge** is a report that walks from the total before to the total after. Prefer one when lines, such as products, come and go. No factor explains a new line, so a summary can't mention one, and dropped lines use up its statements. A bridge keeps both apart from like-for-like growth. Here the same shop has also gained three lines and lost one:

```stet
import local/branches { Leaf }

fn main() {
  sales = [
    Leaf { path: ["food", "bread"], before: 1_000, after: 1_103 },
    Leaf { path: ["drinks", "coffee"], before: 400, after: 200 },
    Leaf { path: ["drinks", "juice"], before: 200, after: 95 },
    Leaf { path: ["drinks", "tea"], before: 100, after: 100 },
    Leaf { path: ["soap"], before: 600, after: 660 },
    Leaf { path: ["online", "books"], before: 0, after: 500 },
    Leaf { path: ["online", "music"], before: 0, after: 300 },
    Leaf { path: ["food", "cake"], before: 0, after: 100 },
    Leaf { path: ["drinks", "cola"], before: 300, after: 0 },
  ]

  Console.print("{branches.bridge(sales, 3)}")
}
```
```text
before 2,600
like for like -142: explained -140, unexplained -2, error 8
  everything up 10% (+160)
    except drinks down 50% (-300)
      except drinks / tea unchanged (0)
new +900 in 3 lines
  including online +800 in 2 lines
  including food / cake +100 in 1 line
dropped -300 in 1 line
  including drinks / cola -300 in 1 line
after 3,058, change +458
```

Each leaf is a line. It's **continuing** if neither figure is 0, **new** if only its figure before is 0, and **dropped** if only its figure after is 0. One that's 0 both times is **idle**, and is checked with the rest but not counted. The like-for-like part is the summary of the continuing lines alone.

In each largest branch that has no continuing line, the new lines are one **group** and the dropped lines are another. A group is named by the deepest path that's at or above all of its lines. The three largest on each side are named, whether they're up or down, and they use up no statements. For another number, write `bridge(sales, 3, max_groups: 10)`.

**A line that was renamed or moved shows as one dropped and one new,** and its growth is left out of like for like. To avoid that, pass it as one leaf that has both figures.

## Whole units

To make long amounts easier to take in, ask a summary or a bridge for its text in a unit. Use 1,000 for thousands, 100 if your figures are in cents, or 1 just to lose the decimals.

```stet
import local/branches { Leaf }

fn main() {
  sales = [
    Leaf { path: ["food", "bread"], before: 1_000_400, after: 1_103_100 },
    Leaf { path: ["drinks", "coffee"], before: 400_200, after: 200_100 },
    Leaf { path: ["drinks", "juice"], before: 199_800, after: 94_700 },
    Leaf { path: ["drinks", "tea"], before: 100_000, after: 100_000 },
    Leaf { path: ["soap"], before: 600_000, after: 660_440 },
    Leaf { path: ["online", "books"], before: 0, after: 1_500_200 },
    Leaf { path: ["online", "music"], before: 0, after: 299_900 },
    Leaf { path: ["food", "cake"], before: 0, after: 99_700 },
    Leaf { path: ["drinks", "cola"], before: 299_900, after: 0 },
  ]

  Console.print(branches.bridge(sales, 3).text_in_units(1_000))
}
```
```text
before 2,600
like for like -142: explained -140, unexplained -2, error 8
  everything up 10% (+160)
    except drinks down 50% (-300)
      except drinks / tea unchanged (0)
new +1,900 in 3 lines
  including online +1,800 in 2 lines
  including food / cake +100 in 1 line
dropped -300 in 1 line
  including drinks / cola -300 in 1 line
after 4,058, change +1,458
```

The text doesn't name the unit, and the values that you read stay exact, so this bridge's `after` is still 4,058,140.

Each amount is normally the nearest whole number, with a half going away from zero. **If the totals then wouldn't add up, an amount is rounded the other way,** and is still less than one unit off. So in a unit of 1, +160.5 explained and +0.5 unexplained print as +161 and 0, for a change of +161. A bridge still walks from its total before to its total after, and its like-for-like part prints the same numbers as that summary would alone.

To add up, a bridge keeps every amount within three quarters of a unit if it can, and then leaves its two totals at their nearest if it can. **A total before or after can still be 1 away from its nearest number,** and so differ from the same total in another report. In thousands, one line that goes from 10,400 to 10,600 prints as "before 10" and "after 10", since its change is 0.

A statement belongs to what's explained, and a group to the new or the dropped. Each gets its nearest number, unless that would pass the printed total, and then it prints as that total does. They aren't moved to add up, so **many small rows can sum to several units away from their total.** In thousands, ten statements of +400 each print as 0, though what's explained is +4.

## Factors

There are 86 `default_factors`, in rising order: 0 to 0.7 in steps of 0.05, 0.75 to 1.25 in steps of 0.01, 1.3 to 2 in steps of 0.05, and then 2.5, 3, 4, 5 and 10. Of two that fit equally well, the smaller wins. A change of half a percent or less needs factors of your own. To pass them, write `summarize(sales, 3, [0.995, 1, 1.005])`, and only those are used. Include 1 if an exception may say "unchanged".

"Up" and "down" describe the factor, and the amount beside them shows which way the money went. So if returns go from -100 to -200, the loss has doubled, and that prints as `returns up 100% (-100)`.

**"Down 100%" doesn't always mean that a branch fell to 0.** It can also appear in these two cases:

- **A figure changed sign.** No default factor is negative, so a shop that goes from -1,000 to 800 prints as `shop down 100% (+1,000)`, with +800 unexplained. Pass a negative factor to explain it. With `summarize(sales, 1, [-0.8, 1])`, it prints as `shop down 180% (+1,800)`, with no error.
- **A branch's lines were all replaced.** If drinks drops two lines of 100 and gains two others of 100, a summary prints `drinks down 100% (-200)`, and the new lines show only as +200 unexplained. Use a bridge, which prints drinks as +200 new and -200 dropped.

## Names

Names are compared exactly. **Names that only look alike, such as two Unicode spellings of "café", are different names and may print alike.**

A statement, a miss or a group prints its path with " / " between the names, and an empty path as "everything". **A name is put in double quotes if it could be misread,** and any quote inside it is then doubled. That happens in these cases:

- It's empty, or it's "everything" in capitals, small letters or a mix.
- It begins with a double quote.
- It begins or ends with a space.
- It has a slash as a word of its own. So "beer / wine" is quoted, but beer/wine isn't.

Any of Unicode's spaces counts as a space here, such as a no-break space. A refusal quotes every name that it prints.

In all printed text, a control character or a direction mark in a name is shown as U+FFFD. So are four invisible characters: a byte-order mark (U+FEFF), a zero-width space (U+200B), a word joiner (U+2060) and a soft hyphen (U+00AD). The joiners U+200C and U+200D stay, since real words need them. The paths that you read keep every character.

## Choosing `max_statements`

Allow only as many statements as you'll show. The search's time depends on how many you allow, even if the summary turns out to need fewer. It also grows with the number of leaves, the names in their paths and the number of factors. These times are for the default factors, and were measured by hand:

| Leaves | Names in each path | `max_statements` | Time |
|-:|-:|-:|-:|
| 4,000 | 3 | 5 | under 0.1 s |
| 4,000 | 12 | 5 | 0.3 s |
| 4,000 | 12 | 50 | 1 s |
| 4,000 | 1 | 4,000 | 5 s |
| 4,000 | 6 | 4,000 | 13 s |
| 4,000 | 12 | 4,000 | 37 s |
| 4,000 | 12 | 1,000,000 | 173 s |
| 1,000,000 | 3 | 5 | 7 s |

**Don't pass a huge number to mean "no limit".** It can turn a search of under a second into one of minutes. It can take a lot of memory too: a million leaves need about 600 MB for five statements, but 20,000 leaves in one branch need 3 GB for 20,000.

If you don't know how many you need, call `Summaries.new` with a modest number such as 20, and see where the error of `best(size)` stops falling, as the demo does. A bridge takes about as long as a summary. Either is slower if its exceptions nest deeply, and 1,000 of them, each inside the last, take about 10 s.

## Calls

| Call | What it does |
|-|-|
| `summarize(leaves, max_statements, factors)` | Returns the best `Summary` with at most that many statements. `factors` may be left out. |
| `Summaries.new(leaves, max_statements, factors)` | Searches once for every size up to that one. |
| `summaries.best(size)` | Returns the best `Summary` with at most `size` statements. It panics if `size` is above `summaries.max_statements()`. |
| `summary.factor_for(path)` | Returns the factor that a path follows. |
| `bridge(leaves, max_statements, factors, max_groups)` | Returns a `Bridge`. `factors` and `max_groups` may be left out. |
| `Bridges.new(leaves, max_statements, factors, max_groups)` | Searches once for every number of statements up to that one. |
| `bridges.best(size)` | Returns the `Bridge` with at most `size` statements. It panics if `size` is above `bridges.max_statements()`. |
| `summary.text_in_units(unit)`, `bridge.text_in_units(unit)` | Returns the text with each amount as a whole number of `unit`. It panics if `unit` is below 1. |

| Type | What it holds |
|-|-|
| `Summary` | The outermost `statements`, their number with all exceptions (`size`), the `totals` of all leaves and of those under no statement (`uncovered`), and the `misses`, largest first. |
| `Statement` | A `path`, a `factor`, the `totals` of the leaves that follow it, and its `exceptions`. |
| `Totals` | `before`, `after`, `change()`, `explained`, `unexplained` and `error`. |
| `Miss` | A leaf's `path`, and how much of its change is `unexplained`. |
| `Bridge` | The totals `before` and `after`, their `change()`, the `like_for_like` summary, and a `Side` each for `new` and `dropped`. |
| `Side` | The `count` and `change` of its lines, the named `groups`, largest first, and a `Tally` of the `rest`. |
| `Group` | A `path`, and the `count` and `change` of its lines. |
| `Tally` | A `count` of lines, and their `change`. |

Figures are whole numbers in any one unit, such as cents, and may be negative. A `Factor` has four decimal places, and so does an `Amount` such as `explained`, so no value is ever rounded. A bridge's own totals and changes are whole numbers. No factor explains a figure that started at 0, so its change is a miss.

A search fails with `InvalidLeaves` if two leaves have the same path, a leaf has others below it, a path has over 1,000 names, or the magnitudes of all the figures add up to over 400 trillion. For a bridge, that covers lines of every kind.

## What's proved

These hold whenever a call returns, for `summarize` and for each size of `Summaries`. They're about the leaves that you passed in. proved.stet states most of them, in terms that core/meaning.stet and core/report_meaning.stet define.

- A summary has no more statements than you allowed, counting its exceptions, and uses only your factors.
- The error that it reports is the real error of its statements, with each leaf following the nearest one at or above it.
- No other summary with your factors and within your limit has less error, and any shorter one has more.
- Allowing more statements never increases the error.
- The explained and the unexplained change add up exactly to the change in your leaves.
- Each leaf is counted once. A statement's totals are those of the leaves that follow it, `uncovered` has the rest, and `totals` has them all. What a statement explains is its `before` total times its growth.
- Each statement is listed once, directly inside the nearest one above it, and in order of path.
- `misses` has each leaf that isn't predicted exactly, once, with its path and amount, and nothing else. The largest come first.
- `factor_for` returns the factor of the nearest statement at or above any path, or 1 if there's none.
- A search fails with `InvalidLeaves` exactly when one of the four reasons under Calls applies.

Two more are proved for `summarize` with the default factors:

- If every figure changed by the same whole percent, from down 25% to up 25%, and you allow one statement or more, the summary has no error and at most one statement.
- The error is never more than with just these 46 factors: 0 to 2 in steps of 0.05, and 2.5, 3, 4, 5 and 10.

These are proved for `bridge` and for each size of `Bridges`:

- `before` and `after` are the totals of all your leaves. The total before, plus the explained and unexplained like-for-like change, plus the new and the dropped, is exactly the total after.
- Every new or dropped line is counted once on its side. A named group has just that side's lines at or below its path, no two on a side overlap, and `rest` has the others. No group's path has a continuing line at or below it.
- No group is empty, and a side names no more than you allowed. If it names fewer, no line is left among the rest.
- The like-for-like part equals the summary of the continuing lines alone, ties included. So adding, removing or changing a new, dropped or idle line never alters it.
- A bridge fails exactly when a summary of all the same leaves does.

For `text_in_units`, only the rounding is proved, in core/rounding.stet and core/walks.stet. Giving it the right amounts and your unit, and printing each number in its place, are only tested.

- Each rounded amount is a whole number, and less than one unit from the exact amount.
- The explained and the unexplained add up to a summary's change, which is always the nearest number. The error is never less than the magnitude of the unexplained.
- A bridge's total before, plus the explained, the unexplained, the new and the dropped, is its total after. Its change is the difference between those two totals.
- A summary's explained, unexplained and error are the nearest numbers, unless the first two then wouldn't add up to its change.
- A bridge's totals before and after, its new and dropped, and its whole change are the nearest numbers, unless they then wouldn't add up.
- None of those five is more than three quarters of a unit off, unless every way to add up with that like-for-like change has one that's at least as far off. None is ever more than seven eighths off.
- No other such way that's within three quarters of a unit, or whose farthest amount is at least as close, leaves more of the two totals at their nearest.
- Counting signs, a statement or a group whose exact amount is at or below its total's never gets a number above that total's, and one at or above never gets one below. It gets its nearest number unless that would break this rule, and then it gets the total's.

The proofs assume the claims of Stet's standard library, such as that a sort sorts. They cover that rounding and the values in a `Summary` or a `Bridge`. They say nothing about printed text, or about a call that panics.

## What's only tested

Tests check each of these, but no proof covers them.

- Valid input never panics. Arithmetic, indexes, the size that's passed to `best` and the unit are checked as the code runs. Tests try figures that reach the limit, the most extreme factors, the longest paths and 1,000 nested statements.
- The text is printed as this page shows. No control character in a name gets through, nor any of the four invisible ones under Names. A name such as "everything" or "beer / wine" can't pass for another place, whatever kind of spaces it has.
- A text in a unit differs only in its amounts, and new and dropped lines don't alter its like-for-like rows. Where the rules above leave a choice, amounts are rounded as NOTES.md says. The text is read back and compared with a slow, plain model.
- A refusal gives the right reason and path, and a bridge's are the same as its summary's.
- Ties among summaries and among misses are broken as NOTES.md says, whatever the order of the leaves.
- `default_factors` has just the factors under Factors, in that order, and `Summaries.new` and bridges use it too.
- A group takes in all of a largest branch with no continuing line, and has the deepest path that it can. The largest groups are the ones that are named, in order, whatever the order of the leaves and any idle lines. These are compared with a slow, plain model.
- Reading five statements with `best` is quicker than searching for them with 46 factors, however long the paths are.
- A bridge takes at most half as long again as a summary, with one factor and one statement, for a million lines and for the longest paths.
