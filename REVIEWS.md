# Reviews

## 2027-01-09, of commit 6aae05e

I found one small bug, in how a name prints, and no wrong number, panic or undue delay.

### Bug: a name with no-break spaces around a slash passes for another place
- **Input:** `summarize(leaves, 2)`, where one leaf has the path `["beer\u{a0}/\u{a0}wine"]` and goes from 100 to 50, and another has `["beer", "wine"]` and goes from 100 to 200. Such spaces come with names that were pasted from a web page. U+202F and U+3000 do the same.
- **Right answer:** the first name in quotes, as it is with plain spaces. NOTES.md quotes a name that "has a slash as a word of its own", and README.md says that a name such as "beer / wine" can't pass for another place. A no-break space at the start of a name already counts as a space.
- **What it did:** no quotes, so one place seems both to double and to halve. A bridge's groups aren't quoted either.
  ```text
  beer / wine up 100% (+100)
  beer / wine down 50% (-50)
  change +50: explained +50, unexplained 0, error 0
  ```

### For the owner to decide
I saw each of these. None breaks a rule.
1. **A bridge's total before or after may not be the nearest number.** In thousands, one line that goes from 10,400 to 10,600 prints "before 10" and "after 10". With 1,490 to 1,690 and a new line of 200, it prints "before 2". A reader who knows those totals will see that they're off, and one report's "after" can differ from the next one's "before". This is the open question in NOTES.md.
2. **Rows in a unit can be far from their total.** Five lines with different growth that each gain 400 print, in thousands, as five statements of "(0)" above "explained +2". Three new lines of 500 print as +1 each, under "new +2".
3. **Invisible characters in a name aren't shown.** A byte-order mark, as at the start of a CSV file, makes `"\u{feff}drinks"` a second branch that prints just like `drinks`. "everything" with a zero-width space isn't quoted. Nor is "except tea", which prints as `except tea down 50%`.
4. **A tie takes the smallest factor, which leans downward.** Four lines of 1,000, two up 10% and two up 30%, give "everything up 10%" as their one statement, though the total rose 20%. The other half shows as unexplained.
5. **The default factors miss some plain stories.** If every line rises 0.5% there's no statement, and 100 to 2,000 reads "up 900%". The rest shows as unexplained.
6. **Large new lines that cancel can go unmentioned.** New lines of +1,000,000 and -1,000,000 in one new branch are a group of 0, which ranks below three new lines of 5.
7. **Thousands of statements are costly,** as README.md warns. 20,000 about 20,000 siblings took 70 s and 3 GB, and a bridge with 1,000 nested ones took 8 s. It doesn't mention `factor_for`: asking for each of 4,000 paths of 1,000 names took 22 s, with 3,722 statements.

### What I tried
All of it was through a separate project that added the package.
- README.md's three examples, which print just what it shows.
- 32,000 generated inputs, as summaries and as bridges, against a model in Python. They had many ties, negative and zero figures, figures near the limit, and empty, repeated and extreme lists of factors. I compared the tie rules, the misses, the groups, `best` from a larger search, and the whole text, both exact and in seven units up to the largest Int. The small ones were also compared with every possible summary.
- The order of tied misses and groups, with up to 100,000 shuffled leaves.
- No leaves, an empty path, a repeated path, figures over the limit, a unit of 0, and 20 odd names.
- A million leaves in five shapes (3 to 4 s each), the longest paths, long names and 20,001 factors. With up to five statements, a bridge took at most 1.42 times as long as its summary, even with every group named.

## 2027-01-09, a second review, of commit 6f09301

I found no new bug. The code hasn't changed since the review above, so its bug is still open.

### For the owner to decide
I saw each of these. None breaks a rule in NOTES.md, though the first shows that a time in README.md is too low.
1. **Many statements cost far more than README.md says, once paths are longer.** It gives "up to about 4 s" for 4,000 statements about 4,000 leaves. In one branch, that took 3 to 6 s here. With 6 names in each path it took 7 to 12 s, and with 12 it took 33 to 43 s. The last name was the line's own, and each other was one of ten at random. Allowing 1,000,000 statements, to mean "no limit", made that last search take 3 minutes, for a summary of the same size. Five statements took 0.4 s.
2. **In a unit, a single line can print almost a whole unit off.** In thousands, soap 4,540 to 2,043 and cola 1,005 to 0 print "including cola -2". With cola 5 to 0, it's "including cola -1". NOTES.md moves as few amounts as it can, however far. In the first case, "before 5", "dropped -1" and "change -3" would also add up, with no amount more than 0.55 off.
3. **In a unit, a part can print as more than its whole,** though all the parts have one sign. In thousands, soap 10,000 to 9,100, cake 0 to 400, cola 590 to 0 and gum 10 to 0 print "dropped 0 in 2 lines" above "including cola -1 in 1 line". A statement can exceed what's explained in the same way. This and the last belong with the open question in NOTES.md.
4. **A summary can say "down 100%" of a branch that didn't fall.** If drinks drops two lines of 100 and gains two new ones of 100, beside an unchanged soap, it says "drinks down 100% (-200)". With every line renamed and up 10%, it says "everything down 100%". The new lines show only as unexplained. A bridge gets both right, and README.md does recommend one.
5. **A figure that changes sign reads as if it went to 0,** since no default factor is negative. A loss of 1,000 that becomes a profit of 800 prints "shop down 100% (+1,000)", with +800 unexplained. A bridge says the same. README.md covers a loss that grows, but not this.
6. **One name in two Unicode spellings is two lines that print alike.** `"caf\u{e9}"` from 500 to 0 and `"cafe\u{301}"` from 0 to 550 give a bridge with "café +550" as new and "café -500" as dropped. That can happen when the two periods come from different systems.

### What I tried
All of it was on a clone, or through a separate project that added it.
- `stet release` of the package, which passes. From the other project, I also used README.md's optional arguments, printed lists of misses, statements and groups, and let a refusal end `main`.
- The tie rules without a model of the search: on 30,000 small hierarchies full of ties, no statement could move further down, go to an earlier sibling or take an earlier factor and fit as well.
- 136,000 bridges in thousands, read back from their text. They had every mix of tenths of a unit for the total before, the like-for-like change, the new and the dropped, and random figures of both signs. Each added up, and no amount was a unit off or had the wrong sign.
- Six tasks reading one `Bridges` at once, with 1,000 nested statements, each compared with a fresh bridge in an isolated task. It worked both built and under `stet run`.
- A bridge with up to 200,000 misses where its summary has 60, with paths of 6 to 1,000 names. It took at most 1.3 times as long.
- Data as it comes from a spreadsheet: paths padded with blank names, a "Total" row (which counts as one more line), costs that cancel sales, only idle lines, right-to-left names, and the smallest Int.
