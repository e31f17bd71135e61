# Notes

## Open questions for the owner
- **Should runs that overlap, or last over a year, be refused?** They're accepted with no caution, so
  a mistyped year turns off-seasons into running days. In the example, 22/04/2015 for 22/04/2025
  leaves 2 bearings marked instead of 10. Refusing them would also refuse a run that's listed twice.
- **Should a worn bearing be marked when a new one won't last the season either?** If both chances
  are under 1%, it isn't, and the advice says that the target is missed. A new one would still run
  longer before it failed.
- **Should the line always be fitted by likelihood?** The line through the ranks is kept if the lives
  allow its slope, but its scale isn't checked. In about 1 in 140 simulated mills with wear, the lives
  ruled that scale out. One such line marked 50 bearings, and 40 with the likeliest scale.
- **Are the runs up to date?** Missing runs only get a caution once the gap is over 240 days, even if
  a bearing failed in it. The alternative is a caution for any failure after the last listed run.
- **Are all the bearings in one file alike?** One line is fitted to the whole file. Bearings of
  different kinds or duties should be in different files.
- **How much risk is too much?** The spec gives no costs. Under wear, a bearing is marked for
  replacement if its chance of lasting the season is below a target, which is 80% unless it's set.
- **When does a fit "show" rising risk?** A slope just above 1 is often luck. So the whole 95% range
  of the slope has to be above 1 as well.
- **How long is the next season?** Unless it's set, it has as many running days as the last 365 days
  of the mill's record. So a record of only 20 days gives a season of 20 days, with no caution.
- **Is a bearing ever put back?** Each row is taken to be a new bearing, whose life starts at zero.
- **Should the output be in Portuguese?** It's in English, like the spec. The input may be in either.

## Rules that must always hold
1. A day when the mill stood idle never counts toward a bearing's life, and a day when it ran counts
   once.
2. A bearing that's still running, or was removed healthy, is never plotted as a failure. Every
   bearing that ran and failed is.
3. Bearings that haven't failed still count in the ranks of those that did.
4. We're never told to replace a bearing for its age unless the fit shows risk rising with age, and
   a new bearing would have a better chance.
5. If there's a fit, every installed bearing is shown with just one chance, which allows for the days
   it has already run.
6. A record that can't be understood is refused, with its line. It's never guessed at or skipped.

## Other rules
- The days of installation and removal both count if the mill ran, so the day of a swap counts for
  both bearings.
- An installed bearing's age runs to the last running day that's listed.
- A bearing with no running days is left out of the ranks and the fit. If it failed, a caution says so.
- At equal ages, failures are ranked before bearings that hadn't failed.
- A line needs failures at two different ages. Without one, the lives and points are still shown, but
  no chances are, and the command succeeds.
- Chances are rounded down to whole percents, and are never above 99%. The advice goes by that number.
- Under wear, if bearings miss the target but a new one's chance is no better, the advice says so.
- A fitted age above 99,999 days is shown as "over 99999 days". A slope from 100 up has no decimals.
- A date after today (in UTC) is refused, so a planned season can't age a bearing.
- Two bearings in one position at the same time are refused. Two stays may share the day of a swap.
  So if a bearing went in and came out on one day, a repeat of its row counts, with a caution.
- Runs may overlap.
- The headings are the first row that isn't blank. Only a column that's used has to be headed once.
- A quoted cell may have several lines. It's refused if two lines would be whole rows without its
  quotes, or if it has a row's worth of cells with a date among them. That's taken for rows caught
  between two stray quotes, such as ditto marks. A caught row that also lacks cells passes for a note.
- `--failure` and `--healthy` overrule the known reasons. Giving one reason to both is refused.
- The plot is never saved over either of the input files.
- The report always goes to standard output, so with `-o /dev/stdout` it follows the SVG.
- There's a caution for more than 240 days in a row with no run. While a bearing is installed, that
  includes the days from the last listed run to today.
- There are also cautions for fewer than 10 plotted failures and, under wear, for a target that even
  a new bearing misses.
