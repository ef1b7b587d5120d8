# Notes

## Rules that must always hold
1. A summary never has more statements than I allowed, counting its exceptions, and uses only my candidate factors.
2. No other summary of that size, with those factors, fits better.
3. Allowing more statements never increases the error.
4. The explained and the unexplained change add up exactly to the real change.
5. Each leaf is counted once, and follows the nearest statement at or above it.
6. No statement is padding: a shorter summary would fit worse.
7. With the default factors, if every figure changed by the same whole percent, from down 25% to up 25%, one statement is enough to leave no error.
8. No summary with the default factors has more error than it would with just these 46 of them: 0 to 2 in steps of 0.05, and 2.5, 3, 4, 5 and 10.
9. Factors that I pass are the only ones used.

## Other rules that a user would notice
- The error is the sum of the leaves' absolute misses.
- A search that allows thousands of statements may be slow, and there's no call for the errors alone.
- The order of the leaves makes no difference to the summary. Names are compared exactly, byte by byte.
- If a statement fits equally well on a branch or further down, it goes further down, so a branch with one child is never named in place of that child.
- Between equally good factors, the one that's listed first wins, which among the defaults is the smaller. Between equally good siblings, it's the one whose name sorts first.
- Statements are listed in order of path, and so are misses of equal magnitude. A leaf that's predicted exactly isn't a miss.
- A factor may be negative, for figures that changed sign. With no factors or no leaves, the summary has no statements.
- A single leaf may have an empty path, and is then the whole hierarchy.
- In printed text, including a refusal's, a control character or a direction mark in a name is replaced with U+FFFD.
- In a printed statement or miss, a name is put in double quotes if it could be misread: if it's empty or "everything" in any case, begins with a quote, begins or ends with a space, or has a slash as a word of its own. A quote inside it is then doubled.
