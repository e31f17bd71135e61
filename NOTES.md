# Notes

## Rules that must always hold
1. A day when the mill stood idle never counts toward a bearing's life, and a day when it ran counts
   once.
2. Every bearing that ran and failed is one dot, which by cause is under exactly one cause. A bearing
   that's still running, or was removed healthy, is never a dot, but it counts in the dots' ranks.
3. Each line accounts for its failures: (age / η)^β, summed over all bearings, equals the number of
   its dots.
4. If there's a fit, every installed bearing is shown with just one chance. It allows for the days
   that the bearing has already run, and is never above its chance against any one cause.
5. We're never told to replace a bearing for its age, even by the age limit, unless some line shows
   risk rising with age and a new bearing would have a better chance against all causes.
6. When we're told to replace some number of bearings, just that many are marked.
7. The age limit never changes a rank, a line or a chance, and never takes a mark away. Every
   installed bearing that would pass it is either marked or named in a caution, and never both.
8. With just one cause, the ranks, chances and marks are the same with and without `--by-cause`.
9. A caution never changes a life, a rank, a line, a chance, a mark or the advice.
10. A record that can't be understood is refused, with its line. It's never guessed at or skipped.
11. No accepted run is longer than 365 days, counting both dates, and runs that overlap never pass
    without a caution.
12. With `--today`, the same records and options give the same report and plot on any later day.

## Other rules
### The files
- The headings are the first row that isn't blank. Only a column that's used has to be headed once.
- A quoted cell may have several lines. It's refused if two lines would be whole rows without its
  quotes, or if it has a row's worth of cells with a date among them. That's taken for rows caught
  between two stray quotes, such as ditto marks.
- Two bearings in one position at the same time are refused, but two stays may share the day of a
  swap.
- `--failure` and `--healthy` overrule the known reasons. Giving one reason to both is refused.
- The plot is never saved over either of the input files.

### Lives, ranks and figures
- The days of installation and removal both count if the mill ran, so the day of a swap counts for
  both bearings. An installed bearing's age runs to the last running day that's listed.
- A bearing with no running days is left out of the ranks and the fit.
- At equal ages, failures are ranked before bearings that hadn't failed.
- Without a fit, the lives and the dots are still shown, and the command succeeds. With `--max-age`,
  the figures end with "Age limit", even if there's no fit.
- Chances are rounded down to whole percents, and are never above 99%. The poorest comes first.
- A fitted age above 99,999 days is shown as "over 99999 days". A slope from 100 up has no decimals.
- The advice only names the age limit if some bearing is marked for that alone. One that's also below
  the target is counted as below the target.

### Causes
- Whether there's a fit goes by all the failures together. If there's none, they aren't shown by cause.
- In a cause's ranks and line, other causes' failures count like healthy removals. Everywhere else
  they're still failures.
- A cause without dots at two different ages gets a constant risk, and is "too few to tell". Its slope
  is 1, and η is all the bearings' running days divided by its dots.
- A bearing's chance is the product of its chances against every cause.
- A cause is spelled as in its first NAME, or else its first dot in the file. Causes come in order of
  most dots, and then of their first dot in the file. One with no dot isn't shown.
- In `--cause`, REASON has to mean failure, and can't be given two names. NAME may be another reason,
  but isn't looked up again. Spaces around both are dropped, and two names that differ only in case or
  accents are the same name. A wrong `--cause` is refused even if there's no fit.
- On the plot, a cause's dots and line share a color, and causes after the fifth are gray. A dot
  that's in the very same place as another cause's is a ring around it. The dotted line of slope 1
  crosses the first cause's line.

### Cautions
- A run that repeats another overlaps it. One caution gives the earliest date on which an overlap
  begins.
- A failure that's dated on a running day is never late, even on a season's first day. One caution
  counts the late ones among all the dots, and gives the first of their lines in the file.
- A position is empty until its next bearing, or else the end of the runs. The days of removal and
  installation aren't empty. Each time gets a caution, and the earliest removal comes first.
- If several bearings come out of a position on one day and leave it empty, there's one caution. It's
  for the last to go in, or else the last in the file.
- Empty positions with one date of removal, and unmarked bearings of one age, come as in the file.
- Each reason that no row has gets one caution, as it was first spelled. Those of `--failure` come
  before those of `--healthy`, each in the order given. No row has a blank reason.
