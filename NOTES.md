# Notes

## Rules that must always hold
1. A summary never has more statements than the caller allowed, counting its exceptions. It uses only the factors that the caller passed, or the defaults if the caller left them out.
2. No other summary of that size, with those factors, fits better. No statement is padding: a shorter summary would fit worse.
3. Allowing more statements never increases the error.
4. The explained and the unexplained change add up exactly to the real change. Printed in a unit, they add up to the printed change.
5. Each leaf is counted once, and follows the nearest statement at or above it.
6. With the default factors, if every figure changed by the same whole percent, from down 25% to up 25%, one statement is enough to leave no error.
7. No summary with the default factors has more error than it would with just these 46 of them: 0 to 2 in steps of 0.05, and 2.5, 3, 4, 5 and 10.
8. In a bridge, the total before, plus the explained and unexplained like-for-like change, plus the new and the dropped, is exactly the total after. That goes for the numbers that are printed in a unit too.
9. Every new or dropped line is counted once on its side, in one named group or among the rest, and no group's path has a continuing line at or below it.
10. A bridge's like-for-like part is exactly the summary of the continuing lines alone. Adding, removing or changing a new, dropped or idle line never alters it, or how it prints in a unit.
11. Every amount that's printed in a unit is less than one unit from the exact amount. The values that a caller reads are exact, and so is a report that's printed without a unit.
12. No statement or group prints on the wrong side of its total, which is the explained change or its side's change. Counting signs, one whose exact amount is at or below the total's never prints above it, and one at or above never prints below. In a unit, it gets its nearest number unless that would break this rule, and then it prints as its total does.

## Other rules that a user would notice
- The order of the leaves makes no difference to a summary or a bridge.
- If a statement fits equally well on a branch or further down, it goes further down, so a branch with one child is never named in place of that child.
- Between equally good factors, the one that's listed first wins. Between equally good siblings, it's the one whose name sorts first, byte by byte.
- Misses of equal magnitude are listed in order of path, and so are groups whose changes have equal magnitude.
- With no factors or no leaves, the summary has no statements.
- A single leaf may have an empty path, and is then the whole hierarchy.
- Lines that cancel to 0 are still a group.
- A printed bridge leaves out its "new" or "dropped" row only if there are no such lines, and has no row for the lines in no named group. Names and numbers print as in a summary, and counts have commas. A change has a sign unless it's 0, and a total only if it's negative.
- A bridge may take up to half as long again as a summary of the same leaves, even with a million of them, or with the longest paths. It may take longer where its exceptions nest deeply and the summary's don't.
- If a summary in a unit wouldn't add up, whichever of the explained and the unexplained is closer to a half is rounded the other way, and in a tie that's the unexplained. An error that would then print as less than the magnitude of the unexplained is rounded up.
- A bridge in a unit may have several ways to add up that stay as close and spare as many totals as README.md says. It takes the one that rounds the fewest amounts the other way, among its totals before and after, its new and dropped, and its whole change. Next, it takes the one in which those five are closest to the exact amounts in all. In a tie, the total before is the last to move, and the new is the last but one.
- In a unit, commas and signs go by the number that's printed, and a row whose amount prints as 0 stays.
