# branches

Thousands of figures changed, and someone wants the story in five statements. Give this package each figure's place in a hierarchy and its value before and after. It picks the branches and growth factors that fit best, with exceptions nested inside, and reports what's left unexplained.

Add it to a Stet project with `stet add PATH/TO/THIS/FOLDER local/branches`, and then:

```stet
import local/branches { Leaf }

fn main() {
  sales = [
    Leaf { path: ["food", "bread"], before: 1_000, after: 1_103 },
    Leaf { path: ["drinks", "coffee"], before: 400, after: 200 },
    Leaf { path: ["drinks", "juice"], before: 200, after: 95 },
    Leaf { path: ["drinks", "tea"], before: 100, after: 100 },
    Leaf { path: ["soap"], before: 600, after: 660 },
  ]

  Console.print("{branches.summarize(sales, 3)}")
}
```
```text
everything up 10% (+160)
  except drinks down 50% (-300)
    except drinks / tea unchanged (0)
change -142: explained -140, unexplained -2, error 8
```

Each leaf follows the nearest statement at or above it, and is taken as unchanged if there's none. The number in parentheses is the change that a statement explains, leaving out its exceptions. Juice is 5 below what the summary says and bread is 3 above, so -2 is **unexplained**. The **error** counts both as positive, which makes 8, and that's what the search minimizes.

demo/main.stet finds the story in 4,000 product lines, and shows how the error falls with each statement. Run it with `stet run demo/main.stet`.

## Calls

| Call | What it does |
|-|-|
| `summarize(leaves, max_statements, factors)` | Returns the best `Summary` with at most that many statements. `factors` may be left out. |
| `Summaries.new(leaves, max_statements, factors)` | Searches once for every size up to that one. |
| `summaries.best(size)` | Returns the best `Summary` with at most `size` statements. It panics if `size` is above `summaries.max_statements()`. |
| `summary.factor_for(path)` | Returns the factor that a path follows. |

| Type | What it holds |
|-|-|
| `Summary` | The outermost `statements`, their number with all exceptions (`size`), the `totals` of all leaves and of those under no statement (`uncovered`), and the `misses`, largest first. |
| `Statement` | A `path`, a `factor`, the `totals` of the leaves that follow it, and its `exceptions`. |
| `Totals` | `before`, `after`, `change()`, `explained`, `unexplained` and `error`. |
| `Miss` | A leaf's `path`, and how much of its change is `unexplained`. |

Figures are whole numbers in any one unit, such as cents, and may be negative. A `Factor` has four decimal places, and so does an `Amount` such as `explained`, so nothing is ever rounded. No factor explains a figure that started at 0.

The `default_factors` are 0 to 2 in steps of 0.05, and then 2.5, 3, 4, 5 and 10. To pass your own, write `summarize(sales, 3, [0.5, 1, 1.1])`. Include 1 if an exception may say "unchanged".

A search fails with `InvalidLeaves` if two leaves have the same path, a leaf has others below it, a path has over 1,000 names, or the magnitudes of all the figures add up to over 400 trillion.

Time grows with nodes × factors × statements. With the default factors and five statements, 4,000 leaves take about 30 ms, and a million take about 6 s and 700 MB. Allowing 4,000 statements about 4,000 leaves takes a few seconds.

## What's proved

These hold whenever a call returns a summary. proved.stet states them for `summarize`, and core/plan.stet defines their terms.

- A summary has no more statements than you allowed, and uses only your factors.
- The error that it reports is the real error of its statements on the hierarchy. No other choice of that many nodes and factors has less, and any shorter one has more.
- Allowing more statements never increases the error.
- The explained and the unexplained change add up exactly to the change in the leaves that you passed in.
- The statements and the uncovered leaves account for all of both amounts, and the misses add up to what's unexplained. What a statement explains is its `before` total times its growth.

## What's only tested

- That each leaf is put at the right place in the hierarchy. Only the hierarchy's totals are proved to match the leaves.
- Which leaves go into each statement's totals, how the statements are nested, each single miss, and `factor_for`. These and the point above are compared with a model that tries every summary of small hierarchies.
- That valid input is never refused and never panics. Arithmetic and indexes are checked as the code runs, and tests try the largest figures, the most extreme factors and the longest paths.
- The printed text, and how ties are broken.
