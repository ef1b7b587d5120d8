# Notes

## Open questions about the spec
- **What is "the error"?** SPEC.md doesn't say. Here it's the sum, over the leaves, of how far each real figure is from its old figure times its factor. That's in the figures' own unit, and one wild leaf can't drag a whole branch's factor along, as it would with squares.
- **What does a leaf follow if none of its ancestors is chosen?** Here it's taken as unchanged, which costs no statement. "Everything up a tenth" costs one.
- **Does a summary "of each size" have exactly that many statements?** Here it has at most that many, since a forced statement could raise the error.
- **Should a new product line be part of the story?** No factor explains a figure that started at 0, so here it's only a miss, even if it's the whole change. The alternative is a second kind of statement, such as "tea is new".
- **How should a loss be worded?** Here "up" and "down" describe the factor, so a figure that goes from -100 to -200 prints as "up 100% (-100)". The alternative is to word it by the change, or as "×2".

## Rules that must always hold
1. A summary never has more statements than I allowed, counting its exceptions, and uses only my candidate factors.
2. No other summary of that size, with those factors, fits better.
3. Allowing more statements never increases the error.
4. The explained and the unexplained change add up exactly to the real change.
5. Each leaf is counted once, and follows the nearest statement at or above it.
6. No statement is padding: a shorter summary would fit worse.

## Other rules that a user would notice
- The order of the leaves makes no difference to the summary. Names are compared exactly, byte by byte.
- If a statement fits equally well on a branch or further down, it goes further down, so a branch with one child is never named in place of that child.
- Between equally good factors, the one that's listed first wins. Between equally good siblings, it's the one whose name sorts first.
- Statements are listed in order of path, and so are misses of equal magnitude. A leaf that's predicted exactly isn't a miss.
- A factor may be negative, for figures that changed sign. With no factors or no leaves, the summary has no statements.
- A single leaf may have an empty path, and is then the whole hierarchy.
- In printed text, including a refusal's, a control character or a direction mark in a name is replaced with U+FFFD.
- In a printed statement or miss, a name is put in double quotes if it could be misread: if it's empty or "everything" in any case, begins with a quote, begins or ends with a space, or has a slash as a word of its own. A quote inside it is then doubled.
