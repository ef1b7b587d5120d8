# Notes

## Rules that must always hold
1. A summary never has more statements than I allowed, counting its exceptions, and uses only my candidate factors.
2. No other summary of that size, with those factors, fits better.
3. Allowing more statements never increases the error.
4. The explained and the unexplained change add up exactly to the real change. Printed in a unit, they add up to the printed change.
5. Each leaf is counted once, and follows the nearest statement at or above it.
6. No statement is padding: a shorter summary would fit worse.
7. With the default factors, if every figure changed by the same whole percent, from down 25% to up 25%, one statement is enough to leave no error.
8. No summary with the default factors has more error than it would with just these 46 of them: 0 to 2 in steps of 0.05, and 2.5, 3, 4, 5 and 10.
9. Factors that I pass are the only ones used.
10. In a bridge, the total before, plus the explained and unexplained like-for-like change, plus the new and the dropped, is exactly the total after. That goes for the numbers that are printed in a unit too.
11. Every new or dropped line is counted once on its side, in one named group or among the rest, and no group's path has a continuing line at or below it.
12. A bridge's like-for-like part is exactly the summary of the continuing lines alone. Adding, removing or changing a new, dropped or idle line never alters it, or how it prints in a unit.
13. Every printed amount is less than one unit from the exact amount.
14. A unit affects only that text. The values that I can read stay exact, and so does a report that's printed without a unit.
15. No statement or group prints on the wrong side of its total, which is the explained change or its side's change. Counting signs, one whose exact amount is at or below the total's never prints above it, and one at or above never prints below.

## Other rules that a user would notice
- The error is the sum of the leaves' absolute misses.
- A search that allows thousands of statements may be slow, and there's no call for the errors alone.
- The order of the leaves makes no difference to the summary. Names are compared exactly, byte by byte.
- If a statement fits equally well on a branch or further down, it goes further down, so a branch with one child is never named in place of that child.
- Between equally good factors, the one that's listed first wins, which among the defaults is the smaller. Between equally good siblings, it's the one whose name sorts first.
- Statements are listed in order of path, and so are misses of equal magnitude. A leaf that's predicted exactly isn't a miss.
- A factor may be negative, for figures that changed sign. With no factors or no leaves, the summary has no statements.
- A single leaf may have an empty path, and is then the whole hierarchy.
- In printed text, including a refusal's, a control character or a direction mark in a name is replaced with U+FFFD. So are the invisible U+FEFF, U+200B, U+2060 and U+00AD, but not the joiners U+200C and U+200D.
- In a printed statement or miss, a name is put in double quotes if it could be misread: if it's empty or "everything" in any case, begins with a quote, begins or ends with a space, or has a slash as a word of its own. A quote inside it is then doubled. Any of Unicode's spaces counts as one, such as a no-break space.
- A bridge is refused exactly when a summary of all the same leaves is, with the same reason and path. So an idle line can get it refused, though it makes no other difference.
- Lines that cancel to 0 are still a group. Groups whose changes have equal magnitude are listed in order of path.
- The order of the leaves makes no difference to a bridge.
- A printed bridge leaves out its "new" or "dropped" row only if there are no such lines, and has no row for the lines in no named group. Names and numbers print as in a summary, and counts have commas. A change has a sign unless it's 0, and a total only if it's negative.
- A bridge may take up to half as long again as a summary of the same leaves, even with a million of them, or with the longest paths. It may take longer where its exceptions nest deeply and the summary's don't.
- If a summary in a unit wouldn't add up, whichever of the explained and the unexplained is closer to a half is rounded the other way, and in a tie that's the unexplained.
- If the rest of a bridge then wouldn't add up, its totals before and after, its new and dropped, and its whole change are rounded in one of the ways that do. These steps choose it, in order:
  - Keep the ways in which none of those five is more than three quarters of a unit off. If there are none, keep those whose farthest amount is the closest.
  - Keep those that leave the most of the two totals at their nearest.
  - Keep those that round the fewest of the five the other way, and then those that are closest to the exact amounts in all.
  - In a tie, the total before is the last to move, and the new is the last but one.
- In a unit, a statement or a group gets its nearest number, unless that would break rule 15, and then it prints as its total does.
- An error that would print as less than the magnitude of the unexplained change is rounded up.
- In a unit, commas and signs go by the number that's printed, and a row whose amount prints as 0 stays.
