# Reviews

## 2027-01-09, of commit 6aae05e

I found one small bug, in how a name prints, and no wrong number, panic or undue delay.

### Bug: a name with no-break spaces around a slash passes for another place
- **Input:** `summarize(leaves, 2)`, where one leaf has the path `["beer\u{a0}/\u{a0}wine"]` and goes from 100 to 50, and another has `["beer", "wine"]` and goes from 100 to 200. Such spaces come with names that were pasted from a web page. U+202F and U+3000 do the same.
- **Right answer:** the first name in quotes, as it is with plain spaces. NOTES.md quotes a name that "has a slash as a word of its own", and README.md says that a name such as "beer / wine" can't pass for another place. A no-break space at the start of a name already counts as a space.
- **What it did:** no quotes, so one place seems both to double and to halve. A bridge's groups aren't quoted either.
  ```text
  beer / wine up 100% (+100)
  beer / wine down 50% (-50)
  change +50: explained +50, unexplained 0, error 0
  ```

### For the owner to decide
I saw each of these. None breaks a rule.
1. **A bridge's total before or after may not be the nearest number.** In thousands, one line that goes from 10,400 to 10,600 prints "before 10" and "after 10". With 1,490 to 1,690 and a new line of 200, it prints "before 2". A reader who knows those totals will see that they're off, and one report's "after" can differ from the next one's "before". This is the open question in NOTES.md.
2. **Rows in a unit can be far from their total.** Five lines with different growth that each gain 400 print, in thousands, as five statements of "(0)" above "explained +2". Three new lines of 500 print as +1 each, under "new +2".
3. **Invisible characters in a name aren't shown.** A byte-order mark, as at the start of a CSV file, makes `"\u{feff}drinks"` a second branch that prints just like `drinks`. "everything" with a zero-width space isn't quoted. Nor is "except tea", which prints as `except tea down 50%`.
4. **A tie takes the smallest factor, which leans downward.** Four lines of 1,000, two up 10% and two up 30%, give "everything up 10%" as their one statement, though the total rose 20%. The other half shows as unexplained.
5. **The default factors miss some plain stories.** If every line rises 0.5% there's no statement, and 100 to 2,000 reads "up 900%". The rest shows as unexplained.
6. **Large new lines that cancel can go unmentioned.** New lines of +1,000,000 and -1,000,000 in one new branch are a group of 0, which ranks below three new lines of 5.
7. **Thousands of statements are costly,** as README.md warns. 20,000 about 20,000 siblings took 70 s and 3 GB, and a bridge with 1,000 nested ones took 8 s. It doesn't mention `factor_for`: asking for each of 4,000 paths of 1,000 names took 22 s, with 3,722 statements.

### What I tried
All of it was through a separate project that added the package.
- README.md's three examples, which print just what it shows.
- 32,000 generated inputs, as summaries and as bridges, against a model in Python. They had many ties, negative and zero figures, figures near the limit, and empty, repeated and extreme lists of factors. I compared the tie rules, the misses, the groups, `best` from a larger search, and the whole text, both exact and in seven units up to the largest Int. The small ones were also compared with every possible summary.
- The order of tied misses and groups, with up to 100,000 shuffled leaves.
- No leaves, an empty path, a repeated path, figures over the limit, a unit of 0, and 20 odd names.
- A million leaves in five shapes (3 to 4 s each), the longest paths, long names and 20,001 factors. With up to five statements, a bridge took at most 1.42 times as long as its summary, even with every group named.
