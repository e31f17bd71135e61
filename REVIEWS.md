# Reviews

## 2027-01-07, of cc4630a
**No bug was found.** Some gaps that README.md or NOTES.md names can hurt, and are listed below.

### What was tried
- 3,000 random mills, with ties, overlapping runs, swaps on one day, flat and steep lines, up to seven
  causes, and age limits within a day of a bearing's age plus the season. The lives, chances, marks,
  the advice's counts and the number of dots all matched a separate calculation. The owner's 24 cases
  match too.
- 303 plots in a browser. No text left the page, and the only overlap is item 4 below.
- Odd files: UTF-16, Windows-1252, mixed encodings, a byte-order mark, CR and CRLF, a file cut short or
  pasted twice, ditto marks, notes with dates, control characters, markup, and short or ancient years.
  Each was read or refused with a line. Also odd values of `--max-age`, input from pipes, and `-o`
  through a link to an input.
- A million bearings under twelve causes, with an age limit and a plot, took 19 s.

### For the owner to decide
The worst is first. The runs are example/runs.csv, and today is 2027-01-07.

1. **A worn bearing can pass the age limit under an all-clear, only because chances are rounded.**
   With these bearings and `--max-age 800`, E is 629 days old, and would reach 855:

       position,installed,removed,reason
       A,2019-01-10,2025-07-01,wear
       B,2019-01-10,2025-10-01,wear
       C,2019-01-10,2026-06-01,wear
       D,2019-01-10,2026-09-01,wear
       E,2024-01-10,,

   The report says "Wear: risk rises with age", "No installed bearing is due for replacement before
   the next season" and "Age limit 800 days". The ticket would mark E, and say "Replace 1 bearing that
   would pass 800 days." SPEC.md allows that, since there's wear. A new bearing really is better, at
   over 99.999% against 99.95%, but both show 99%, and NOTES.md's rule 4 goes by what's shown. So the
   more cautious the limit, the likelier it is to miss a bearing. This case could be settled apart
   from item 2, with no exception to SPEC.md.
2. **Other bearings pass the limit with no mark or caution.** example/mounting.csv with
   `--max-age 400` has 13 that would pass it. None is marked, since one line shows no wear. With
   `--by-cause` five are still unmarked, since a new bearing's chance is worse. That follows SPEC.md and
   rule 4, but the shop still has to add up ages by hand, and the report doesn't say so. It's the open
   question in NOTES.md.
3. **One missing run can give an all-clear.** For example/bearings.csv, leave out the run
   `12/05/2026;15/10/2026`, or type 2016 for both of its years. The season falls from 226 days to 69,
   and "Replace 10 bearings" becomes "No installed bearing is due", with no caution. The gap is under
   240 days, a limit that the owner has already chosen to keep.
4. **A position in capitals can hide its age on the plot.** In example/bearings.csv, rename
   `Redutor terno 4 LA` to `MOENDA 4º TERNO MANCAL ACOPLAMENTO nº 2`. Without `--by-cause`, "nº 2" and
   "1450" are printed over each other, and neither can be read. The report is right.

Two stray quotes still hide a row that also lacks cells, which the owner has accepted.
