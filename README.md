# branches

Thousands of figures changed, and someone wants the story in five statements. Give this package each figure's place in a hierarchy and its value before and after. It picks the branches and growth factors that fit best, with exceptions nested inside, and reports what's left unexplained.

Add it to a Stet project with `stet add PATH/TO/THIS/FOLDER local/branches`, and then:

```stet
import local/branches { Leaf }

fn main() {
  sales = [
    Leaf { path: ["food", "bread"], before: 1_000, after: 1_103 },
    Leaf { path: ["drinks", "coffee"], before: 400, after: 200 },
    Leaf { path: ["drinks", "juice"], before: 200, after: 95 },
    Leaf { path: ["drinks", "tea"], before: 100, after: 100 },
    Leaf { path: ["soap"], before: 600, after: 660 },
  ]

  Console.print("{branches.summarize(sales, 3)}")
}
```
```text
everything up 10% (+160)
  except drinks down 50% (-300)
    except drinks / tea unchanged (0)
change -142: explained -140, unexplained -2, error 8
```

Each leaf follows the nearest statement at or above it, and is taken as unchanged if there's none. The number in parentheses is the change that a statement explains, leaving out its exceptions. Juice is 5 below what the summary says and bread is 3 above, so -2 is **unexplained**. The **error** counts both as positive, which makes 8, and that's what the search minimizes.

"Up" and "down" describe the factor, and the amount beside them shows which way the money went. So if returns go from -100 to -200, the loss has doubled, and that prints as `returns up 100% (-100)`.

demo/main.stet finds the story in 4,000 product lines, and shows how the error falls with each statement. Run it with `stet run demo/main.stet`.

## Bridges

Prefer a bridge when lines come and go. No factor explains a new line, so a summary can't mention one, and dropped lines use up its statements. A bridge keeps both apart from like-for-like growth, and walks from the total before to the total after. With the `sales` above:

```stet
changes = [
  Leaf { path: ["online", "books"], before: 0, after: 500 },
  Leaf { path: ["online", "music"], before: 0, after: 300 },
  Leaf { path: ["food", "cake"], before: 0, after: 100 },
  Leaf { path: ["drinks", "cola"], before: 300, after: 0 },
]

Console.print("{branches.bridge(sales[..] + changes, 3)}")
```
```text
before 2,600
like for like -142: explained -140, unexplained -2, error 8
  everything up 10% (+160)
    except drinks down 50% (-300)
      except drinks / tea unchanged (0)
new +900 in 3 lines
  including online +800 in 2 lines
  including food / cake +100 in 1 line
dropped -300 in 1 line
  including drinks / cola -300 in 1 line
after 3,058, change +458
```

Each leaf is a line. It's **continuing** if neither figure is 0, **new** if only its figure before is 0, and **dropped** if only its figure after is 0. One that's 0 both times is **idle**, and is checked with the rest but not counted. The like-for-like part is the summary of the continuing lines alone.

In each largest branch that has no continuing line, the new lines are one **group** and the dropped lines are another. A group is named by the deepest path that's at or above all of its lines. The three largest on each side are named, whether they're up or down, and they use up no statements. For another number, write `bridge(sales, 3, max_groups: 10)`.

**A line that was renamed or moved shows as one dropped and one new,** and its growth is left out of like for like. To avoid that, pass it as one leaf that has both figures.

## Whole units

To make long amounts easier to take in, ask a summary or a bridge for its text in a unit: 1,000 for thousands, 100 if your figures are in cents, or 1 just to lose the decimals.

```stet
sales = [
  Leaf { path: ["food", "bread"], before: 1_000_400, after: 1_103_100 },
  Leaf { path: ["drinks", "coffee"], before: 400_200, after: 200_100 },
  Leaf { path: ["drinks", "juice"], before: 199_800, after: 94_700 },
  Leaf { path: ["drinks", "tea"], before: 100_000, after: 100_000 },
  Leaf { path: ["soap"], before: 600_000, after: 660_440 },
  Leaf { path: ["online", "books"], before: 0, after: 1_500_200 },
  Leaf { path: ["online", "music"], before: 0, after: 299_900 },
  Leaf { path: ["food", "cake"], before: 0, after: 99_700 },
  Leaf { path: ["drinks", "cola"], before: 299_900, after: 0 },
]

Console.print(branches.bridge(sales, 3).text_in_units(1_000))
```
```text
before 2,600
like for like -142: explained -140, unexplained -2, error 8
  everything up 10% (+160)
    except drinks down 50% (-300)
      except drinks / tea unchanged (0)
new +1,900 in 3 lines
  including online +1,800 in 2 lines
  including food / cake +100 in 1 line
dropped -300 in 1 line
  including drinks / cola -300 in 1 line
after 4,058, change +1,458
```

The text doesn't name the unit, and the values that you read stay exact, so this bridge's `after` is still 4,058,140.

Each amount is normally the nearest whole number, with a half going away from zero. **If the totals then wouldn't add up, an amount is rounded the other way,** and is still less than one unit off. So in a unit of 1, +160.5 explained and +0.5 unexplained print as +161 and 0, for a change of +161. A bridge still walks from its total before to its total after, and its like-for-like part prints the same numbers as that summary would alone.

To add up, a bridge keeps every amount within three quarters of a unit if it can, and then leaves its two totals at their nearest if it can. **A total before or after can still be 1 away from its nearest number,** and so differ from the same total in another report. In thousands, one line that goes from 10,400 to 10,600 prints as "before 10" and "after 10", since its change is 0.

A statement belongs to what's explained, and a group to the new or the dropped. Each gets its nearest number, unless that would pass the printed total, and then it prints as that total does. They aren't moved to add up, so **many small rows can sum to several units away from their total.** In thousands, ten statements of +400 each print as 0, though what's explained is +4.

## Calls

| Call | What it does |
|-|-|
| `summarize(leaves, max_statements, factors)` | Returns the best `Summary` with at most that many statements. `factors` may be left out. |
| `Summaries.new(leaves, max_statements, factors)` | Searches once for every size up to that one. |
| `summaries.best(size)` | Returns the best `Summary` with at most `size` statements. It panics if `size` is above `summaries.max_statements()`. |
| `summary.factor_for(path)` | Returns the factor that a path follows. |
| `bridge(leaves, max_statements, factors, max_groups)` | Returns a `Bridge`. `factors` and `max_groups` may be left out. |
| `Bridges.new(leaves, max_statements, factors, max_groups)` | Searches once for every number of statements up to that one. |
| `bridges.best(size)` | Returns the `Bridge` with at most `size` statements. It panics if `size` is above `bridges.max_statements()`. |
| `summary.text_in_units(unit)`, `bridge.text_in_units(unit)` | Returns the text with each amount as a whole number of `unit`. It panics if `unit` is below 1. |

| Type | What it holds |
|-|-|
| `Summary` | The outermost `statements`, their number with all exceptions (`size`), the `totals` of all leaves and of those under no statement (`uncovered`), and the `misses`, largest first. |
| `Statement` | A `path`, a `factor`, the `totals` of the leaves that follow it, and its `exceptions`. |
| `Totals` | `before`, `after`, `change()`, `explained`, `unexplained` and `error`. |
| `Miss` | A leaf's `path`, and how much of its change is `unexplained`. |
| `Bridge` | The totals `before` and `after`, their `change()`, the `like_for_like` summary, and a `Side` each for `new` and `dropped`. |
| `Side` | The `count` and `change` of its lines, the named `groups`, largest first, and a `Tally` of the `rest`. |
| `Group` | A `path`, and the `count` and `change` of its lines. |
| `Tally` | A `count` of lines, and their `change`. |

Figures are whole numbers in any one unit, such as cents, and may be negative. A `Factor` has four decimal places, and so does an `Amount` such as `explained`, so no value is ever rounded. A bridge's own totals and changes are whole numbers. No factor explains a figure that started at 0, so its change is a miss.

There are 86 `default_factors`, in rising order: 0 to 0.7 in steps of 0.05, 0.75 to 1.25 in steps of 0.01, 1.3 to 2 in steps of 0.05, and then 2.5, 3, 4, 5 and 10. Of two that fit equally well, the smaller wins. A change of half a percent or less needs factors of your own. To pass them, write `summarize(sales, 3, [0.995, 1, 1.005])`, and only those are used. Include 1 if an exception may say "unchanged".

Names are compared exactly. **Names that only look alike, such as two Unicode spellings of "café", are different names and may print alike.** In printed text, a control character is shown as U+FFFD, and so are four invisible ones: a byte-order mark (U+FEFF), a zero-width space (U+200B), a word joiner (U+2060) and a soft hyphen (U+00AD). The paths that you read keep them.

A search fails with `InvalidLeaves` if two leaves have the same path, a leaf has others below it, a path has over 1,000 names, or the magnitudes of all the figures add up to over 400 trillion. For a bridge, that covers lines of every kind.

Time grows with nodes × factors × statements. With the default factors and five statements, 4,000 leaves take about 20 ms, and a million take about 5 s and 510 MB. Allowing 4,000 statements about 4,000 leaves takes up to about 4 s and 130 MB. Each call of `best` adds about a tenth of the search's time, and more if exceptions nest deeply: 1,000 of them, each inside the last, take about 8 s.

Memory also grows with a branch's children × statements, so set `max_statements` no higher than you need. Allowing 20,000 statements about 20,000 leaves in one branch takes about 95 s and 3 GB.

A bridge takes about as long as a summary of the same leaves, even with a million of them or the longest paths. With just one factor it takes up to about 1.3 times as long, or about 1.5 if it also names thousands of groups with the longest paths. It can take longer if its exceptions nest deeply and the summary's don't, since those are slower to read out. With the default factors, 50 nested statements took 1.4 times as long, and 1,000 took 4 times. With four factors, 10 took 1.6 times, and 1,000 took 32 times.

## What's proved

These hold whenever a call returns, for `summarize` and for each size of `Summaries`. They're about the leaves that you passed in. proved.stet states most of them, in terms that core/meaning.stet and core/summary.stet define.

- A summary has no more statements than you allowed, counting its exceptions, and uses only your factors.
- The error that it reports is the real error of its statements, with each leaf following the nearest one at or above it.
- No other summary with your factors and within your limit has less error, and any shorter one has more.
- Allowing more statements never increases the error.
- The explained and the unexplained change add up exactly to the change in your leaves.
- Each leaf is counted once. A statement's totals are those of the leaves that follow it, `uncovered` has the rest, and `totals` has them all. What a statement explains is its `before` total times its growth.
- Each statement is listed once, directly inside the nearest one above it, and in order of path.
- `misses` has each leaf that isn't predicted exactly, once, with its path and amount, and nothing else. The largest come first.
- `factor_for` returns the factor of the nearest statement at or above any path, or 1 if there's none.
- A search fails with `InvalidLeaves` exactly when one of the four reasons under Calls applies.

Two more are proved for `summarize` with the default factors:

- If every figure changed by the same whole percent, from down 25% to up 25%, and you allow one statement or more, the summary has no error and at most one statement.
- The error is never more than with just these 46 factors: 0 to 2 in steps of 0.05, and 2.5, 3, 4, 5 and 10.

These are proved for `bridge` and for each size of `Bridges`:

- `before` and `after` are the totals of all your leaves. The total before, plus the explained and unexplained like-for-like change, plus the new and the dropped, is exactly the total after.
- Every new or dropped line is counted once on its side. A named group has just that side's lines at or below its path, no two on a side overlap, and `rest` has the others. No group's path has a continuing line at or below it.
- No group is empty, and a side names no more than you allowed. If it names fewer, no line is left among the rest.
- The like-for-like part equals the summary of the continuing lines alone, ties included. So adding, removing or changing a new, dropped or idle line never alters it.
- A bridge fails exactly when a summary of all the same leaves does.

For `text_in_units`, only the rounding is proved, in core/rounding.stet. That it's given the right amounts and your unit, and that each number is printed in its place, is only tested.

- Each rounded amount is a whole number, and less than one unit from the exact amount.
- The explained and the unexplained add up to a summary's change, which is always the nearest number. The error is never less than the magnitude of the unexplained.
- A bridge's total before, plus the explained, the unexplained, the new and the dropped, is its total after. Its change is the difference between those two totals.
- A summary's explained, unexplained and error are the nearest numbers, unless the first two then wouldn't add up to its change.
- A bridge's totals before and after, its new and dropped, and its whole change are the nearest numbers, unless they then wouldn't add up.
- None of those five is more than three quarters of a unit off, unless every way to add up with that like-for-like change has one that's at least as far off. None is ever more than seven eighths off.
- No other such way that's within three quarters of a unit, or whose farthest amount is at least as close, leaves more of the two totals at their nearest.
- Counting signs, a statement or a group whose exact amount is at or below its total's never gets a number above that total's, and one at or above never gets one below. It gets its nearest number unless that would break this rule, and then it gets the total's.

The proofs assume the claims of Stet's standard library, such as that a sort sorts. They cover that rounding and the values in a `Summary` or a `Bridge`. They say nothing about printed text, or about a call that panics.

## What's only tested

- That valid input never panics. Arithmetic, indexes, the size that's passed to `best` and the unit are checked as the code runs. Tests try figures that reach the limit, the most extreme factors, the longest paths and 1,000 nested statements.
- The printed text, including that no control character in a name gets through, nor any of the four invisible ones under Calls, and that a name such as "everything" or "beer / wine" can't pass for another place, whatever kind of spaces it has.
- That a text in a unit differs only in its amounts, which amounts are rounded the other way where the rules above leave a choice, and that new and dropped lines don't alter the like-for-like rows. The text is read back and compared with a slow, plain model.
- Which reason and path a refusal gives, and that a bridge's are the same as its summary's.
- How ties are broken, among summaries and among misses, and that the order of the leaves doesn't affect that.
- The exact list of `default_factors`, its order, and that `Summaries.new` and bridges use it too.
- That `best` is quicker than a search of 46 factors for five statements, however long the paths are.
- That a group takes in all of a largest branch with no continuing line, and has the deepest path that it can. Also which groups are named, their order, and that the order of the leaves and any idle lines don't affect them. These are compared with a slow, plain model.
- That a bridge takes at most half as long again as a summary, with one factor and one statement, for a million lines and for the longest paths.

The figures for time and memory were measured by hand.
