# Reviews

## 2027-01-07, of cc4630a
**No bug was found.** Some gaps that README.md or NOTES.md names can hurt, and are listed below.

### What was tried
- 3,000 random mills, with ties, overlapping runs, swaps on one day, flat and steep lines, up to seven
  causes, and age limits within a day of a bearing's age plus the season. The lives, chances, marks,
  the advice's counts and the number of dots all matched a separate calculation. The owner's 24 cases
  match too.
- 303 plots in a browser. No text left the page, and the only overlap is item 4 below.
- Odd files: UTF-16, Windows-1252, mixed encodings, a byte-order mark, CR and CRLF, a file cut short or
  pasted twice, ditto marks, notes with dates, control characters, markup, and short or ancient years.
  Each was read or refused with a line. Also odd values of `--max-age`, input from pipes, and `-o`
  through a link to an input.
- A million bearings under twelve causes, with an age limit and a plot, took 19 s.

### For the owner to decide
The worst is first. The runs are example/runs.csv, and today is 2027-01-07.

1. **A worn bearing can pass the age limit under an all-clear, only because chances are rounded.**
   With these bearings and `--max-age 800`, E is 629 days old, and would reach 855:

       position,installed,removed,reason
       A,2019-01-10,2025-07-01,wear
       B,2019-01-10,2025-10-01,wear
       C,2019-01-10,2026-06-01,wear
       D,2019-01-10,2026-09-01,wear
       E,2024-01-10,,

   The report says "Wear: risk rises with age", "No installed bearing is due for replacement before
   the next season" and "Age limit 800 days". The ticket would mark E, and say "Replace 1 bearing that
   would pass 800 days." SPEC.md allows that, since there's wear. A new bearing really is better, at
   over 99.999% against 99.95%, but both show 99%, and NOTES.md's rule 4 goes by what's shown. So the
   more cautious the limit, the likelier it is to miss a bearing. This case could be settled apart
   from item 2, with no exception to SPEC.md.
2. **Other bearings pass the limit with no mark or caution.** example/mounting.csv with
   `--max-age 400` has 13 that would pass it. None is marked, since one line shows no wear. With
   `--by-cause` five are still unmarked, since a new bearing's chance is worse. That follows SPEC.md and
   rule 4, but the shop still has to add up ages by hand, and the report doesn't say so. It's the open
   question in NOTES.md.
3. **One missing run can give an all-clear.** For example/bearings.csv, leave out the run
   `12/05/2026;15/10/2026`, or type 2016 for both of its years. The season falls from 226 days to 69,
   and "Replace 10 bearings" becomes "No installed bearing is due", with no caution. The gap is under
   240 days, a limit that the owner has already chosen to keep.
4. **A position in capitals can hide its age on the plot.** In example/bearings.csv, rename
   `Redutor terno 4 LA` to `MOENDA 4º TERNO MANCAL ACOPLAMENTO nº 2`. Without `--by-cause`, "nº 2" and
   "1450" are printed over each other, and neither can be read. The report is right.

Two stray quotes still hide a row that also lacks cells, which the owner has accepted.

## 2027-01-07, of 0dac99f
**No bug was found.** The review above checked the arithmetic. This one asked whether the verdicts are
true of mills whose curves are known, and what slips in the bearings' file get through.

### What was tried
- 8,000 simulated mills, with eight seasons each. With one line, about 45 failures and true dates, the
  slope's range held the true slope in 94% to 97% of them, and constant risk was called wear in 2%. No
  run crashed, no line was missing, and no dot was off the paper.
- Every other year from 2019 to 2026, in each date of example/bearings.csv: 714 slips.
- Odd spaces, decomposed accents, inch marks, titles, one file inside the other, the line numbers of
  mistakes after long notes, 16,384 columns, a million blank rows, and a run for each day of 36 years.
- Saving through hard, dangling and looping links, over a redirected input, past a limit on file size,
  with standard output closed, and eight times at once. Also piping the command into itself.
- 500 causes over 5,000 bearings took 2.5 s. 2,000 over 20,000, far more than a shop has, took 38 s.

### For the owner to decide
None of these breaks SPEC.md, README.md or NOTES.md, but none is among README.md's limits. The worst is
first.

1. **Failures that are found in the off-season look like wear.** Such a bearing is taken to have
   lasted until the season's last day, so no short life is seen. I simulated mills with a constant risk
   (η of 900 days, seasons of 215), where replacing by age gains nothing, and dated some failures to
   the next 10 December. This is how many of 500 mills got "Wear" and "Replace":

   | Positions | Dated in December | Told to replace | Of those, with no caution |
   |-|-|-|-|
   | 24 | none | 12 | 12 |
   | 24 | half | 114 | 107 |
   | 24 | all | 397 | 125 |
   | 100 | half | 357 | 321 |

   The fit does show wear, so SPEC.md is met. But README.md says that failures are often found in the
   off-season, and nothing warns of this.
2. **A position can stand empty while the mill runs, so a slip can hide the worst bearing.** In
   example/bearings.csv, change `Redutor terno 4 LA;21/01/2020;;` to 2026. The position is then empty
   for six seasons. Its bearing goes from 45% and "replace" to 91% and no mark, with no caution. If the
   row is left out, the position gets no chance at all, again with no caution. Of the 714 slips, 449
   were refused and 265 passed with no caution, of which 22 took a mark away.
3. **Each cause is another chance of a false "Wear".** With a constant risk and reasons drawn at random,
   `--by-cause` told 41 of 500 mills to replace bearings when there were 4 causes, and 55 when there
   were 12. One line told 12. Each cause has its own 95% range, as the owner asked.
4. **A dot can hide another cause's dot completely.** Only dots in the very same place get a ring. With
   example/runs.csv and `--by-cause`, these rows and 200 more like `P1,2024-01-10,,` give a key that
   says "Failed: seized (1)", but no dot of that color can be seen. The report is right.

       position,installed,removed,reason
       A,2024-01-10,2026-07-01,wear
       B,2024-01-10,2026-10-01,wear
       C,2024-01-10,2026-07-02,seized
       Q,2026-11-20,,

   With four causes, a dot was within a pixel of another cause's in 52 of 500 mills of 24 positions.
5. **The "likeliest" line isn't the textbook's maximum-likelihood line.** It's flatter on purpose, and
   only a comment in the code says so. For README.md's two failures at 500 and 600 days and eight
   bearings at 856, the slope is 1.28 and the chance over 214 days is 93%. The textbook's are 2.42 and
   84%. For example/bearings.csv the slopes are 2.40 and 2.45. Someone who checks a report with another
   program will find the difference.
6. **A mistyped overrule is ignored.** For example/bearings.csv, `--healthy desgaste` marks 3 bearings.
   `--healthy desgate` matches no row, says nothing, and marks the usual 10.
