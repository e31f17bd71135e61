# Bearing Life on Weibull Paper

This command helps a sugar mill's repair shop decide which bearings to replace before the next
crushing season. It works out each bearing's life in running days, and plots the failures on Weibull
paper. It then says whether they're early failures or wear, and gives each installed bearing's chance
of lasting another season.

## Running it
Build the program, and give it a file of bearings and a file of the days when the mill ran. The
records in example/ are made up, and `--today` makes them give the same answer on any later day.

```sh
stet build
tmp/main example/bearings.csv example/runs.csv --today 2027-01-05 -o tmp/plot.svg
```

That saves the plot, and prints a report with the chances, the ranks and the lives. It begins:

```text
Wear: risk rises with age
Replace 10 bearings whose chance of lasting the next season is below 80%.
```

| Option | What it does |
|-|-|
| `-o FILE` | It saves the plot as SVG. |
| `--season DAYS` | It sets the next season's running days. The default is as many as in the record's last 365 days. |
| `--target PERCENT` | It sets the chance that each bearing should have. The default is 80. |
| `--max-age DAYS` | It sets the shop's age limit, from 1 to 99999 running days. |
| `--failure REASON`, `--healthy REASON` | They say what a reason for removal means, and can be repeated. |
| `--by-cause` | It fits a separate line to each cause of failure. |
| `--cause REASON=NAME` | It puts a reason under the cause NAME, and implies `--by-cause`. It can be repeated. |
| `--today DATE` | It makes the report as of that date, which can't be in the future. The default is today, in UTC. |

The command exits with 1 for a mistake in the records, with 2 for a wrong command or a file that can't
be read, and with 3 if the output couldn't be written.

## The two files
Both files are CSV, with commas or semicolons, in UTF-8, Windows-1252 or Latin-1. Dates are written
as `2026-04-30` or `30/04/2026`, and can't be after today. Case and accents don't matter in headings
and reasons, and other columns are ignored.

The first file has a row for each bearing. One that's still installed has no removal date and no
reason. The headings may also be `posição`, `instalação`, `remoção` and `motivo`.

```csv
position,installed,removed,reason
Shredder drive end,2025-02-10,2026-06-03,seized
Shredder drive end,2026-06-03,,
```

The second has a row for each stretch that the mill ran, including both dates. Every other day was
idle. The headings may also be `início` and `fim`. A run of more than 365 days is refused as a
mistyped year, so split it if the mill really never stopped.

```csv
from,to
2025-04-14,2025-11-20
2026-04-09,2026-11-26
```

A reason that isn't in these lists is refused until `--failure` or `--healthy` names it.
- These mean that the bearing had failed: failed, failure, broken, seized, spalling, fatigue, wear,
  overheating, falhou, falha, quebra, travamento, lascamento, fadiga, desgaste and superaquecimento.
- These mean that it was healthy: healthy, preventive, scheduled, overhaul, bom estado, preventiva,
  programada and revisão.

## Reading the answer
Each dot on the plot is a failure, colored by its reason. Bearings that haven't failed are marks below
the paper. The line is fitted to all the lives, so it can pass beside the dots. It needs failures at
two different ages, and without it there are no chances.

A slope above 1 means wear, and one below 1 means early failures. Either is only stated if the slope's
whole 95% range is on that side of 1.

A bearing is marked "replace" when all three of these hold:
- Some line shows wear.
- A new bearing's chance is better, in the whole percents that are shown.
- Its own chance is below the target, or it would pass the age limit. That means that its age plus the
  next season's running days is more than `--max-age`.

```sh
tmp/main example/bearings.csv example/runs.csv --today 2027-01-05 --max-age 600
```

With that limit, the advice is:

```text
Replace 14 bearings: 10 below the 80% target, and 4 more that would pass 600 days.
```

### Fitting each cause apart
When some bearings seize within weeks and the rest wear out, one line hides the wear. It finds no
clear link between age and risk in example/mounting.csv, where `--by-cause` finds both kinds of
failure. A line with few failures can miss wear too, so use `--cause` to pool the words that mean the
same:

```sh
tmp/main example/mounting.csv example/runs.csv --today 2027-01-05 \
  --cause lascamento=desgaste --cause fadiga=desgaste
```

The report then has this table. B10 is the age by which 10% fail, and η is the age by which 63.2% do.

```text
Causes of failure
Cause       Failures  Slope (β)     95% range       B10                η  Shows
desgaste          30       4.72  3.47 to 6.20  535 days         861 days  wear
travamento        12       0.23  0.12 to 0.39   19 days  over 99999 days  early failures
```

## Cautions
A caution gives a reason to doubt the answer, but never changes it. The report and the plot show the
cautions below the advice, in this order.

1. **Two runs overlap,** by two days or more. Each day still counts once.
2. **No run is listed for more than 240 days in a row,** so a season may be missing. While a bearing
   is installed, that includes the days from the last run to today.
3. **A row repeats an earlier one,** for a bearing that went in and came out on one day.
4. **A bearing failed with no running days,** so it can't be plotted.
5. **A line is doubtful.** Either it rests on fewer than 10 failures, or a line through its dots has a
   slope outside its 95% range, which suggests a bad batch or a second cause.
6. **Even a new bearing falls short of the target.** This is only said if some line shows wear.
7. **Plotted failures are dated over 7 days after the mill last ran.** They seem to have lasted until
   the season's end, which can look like wear.
8. **A position stands empty for more than 7 running days** after a removal. A wrong year or a missing
   row may be hiding an old bearing.
9. **Some bearings would pass the age limit, but aren't marked.** They're all named, oldest first.
10. **No row has a reason that `--failure` or `--healthy` names,** so it may be mistyped.

## Limits
- Each line is fitted to the whole file, so keep bearings of different kinds or duties in different
  files. Each row is a new bearing, whose life starts at zero.
- The line is flatter than the textbook's maximum-likelihood line, on purpose. For two failures at 500
  and 600 days and eight bearings at 856, the slope is 1.28 and not 2.42. With many failures the two
  are close.
- The causes are taken to be independent, and each failure to have just the cause that's recorded.
- Each cause is another chance of a false "Wear", since each has its own 95% range.
- A worn bearing stays unmarked when a new one's chance is no better, as when both are under 1%. If
  that leaves none marked, the advice says that the target is missed.
- The 80% target doesn't weigh any costs, and wear is only stated once the 95% range shows it.
- The season comes from the record's last 365 days even if the record is shorter. So a record of 20
  days gives a season of 20 days, with no caution.
- Runs that are out of date by 240 days or less are only noticed if they make a failure late.
- A late failure's life is still counted to its removal, since the records can't say when it failed.
  So the line can still show wear that isn't there.
- A run with the wrong year in both dates is only noticed if it overlaps another, leaves a gap of more
  than 240 days or makes a failure late. A run that's long before every bearing isn't noticed.
- The days before a position's first bearing aren't checked, so a wrong year in its first installation,
  or a missing first row, can pass unnoticed.
- A position that's no longer used, or was renamed, still stands empty after its last removal.
- Rows that are caught between two stray quotes are refused, but one that also lacks cells passes for
  a note.
- A dot can hide a nearby dot of another cause.
- Causes that have a constant risk and as many dots have the same line, so only the first one's color
  shows on it.
- The plot leaves room for names by Helvetica's or Arial's widths, so in a much wider font they can
  overlap.
- The report always goes to standard output, so with `-o /dev/stdout` it follows the SVG.
- The output is in English.

## What's proved and what's only tested
`stet prove` checks the proofs, and `stet test --scripts` runs the tests. The proofs begin once a file
is split into rows, and end before anything is printed or drawn. They don't rule out a crash.

**These are proved:**
- Each row of an accepted file becomes one bearing or one run, with no date after today and no run
  over 365 days. A bearing is only taken to be installed if it has no removal date and no reason.
- A life is the number of days in the bearing's stay that are in a listed run, so idle days never count.
- Every bearing that ran and failed is one dot, under exactly one cause if they're fitted apart. No
  other bearing is a dot. There's a fit exactly when two dots have different ages.
- With one line, the ranks follow Johnson's rule, which counts the bearings that haven't failed, and
  the shares follow Benard's. With just one cause, `--by-cause` changes no rank, line, chance or mark.
- If there's a fit, each installed bearing gets just one chance, for its own age. It's never above the
  bearing's chance against any one cause.
- A bearing is marked exactly when the three conditions above hold. The advice begins with "Replace"
  exactly when some are, and its first number is how many. It never says that no bearing is due while
  a chance is below the target.
- The headline names wear exactly when some line shows it, and likewise early failures.
- The age limit never changes a rank, a line or a chance, and never takes a mark away. Every installed
  bearing that would pass it is either marked or listed for its caution, and never both.
- Runs that overlap always get the first caution. No caution changes a life, rank, line, chance or mark.
- A `--today` date means the same whenever the command is run, and the clock is only read at the start.

It's checked on every run that each chance is a number from 0 to 100%.

**These are only tested:**
- The files are split into rows correctly, each date, reason and option is read correctly, and two
  bearings in one position are refused.
- The slopes, their ranges and the chances have the right values. The lines are compared with lives
  drawn from known curves, and each has to account for as many failures as it has dots.
- Each reason is under the right cause, and with several causes, each has the right ranks.
- The other cautions are given when they should be. Late failures and empty positions are compared
  with a count made day by day.
- The rest of the words are right, and the report's tables agree with a plain count.
- The plot is true. Tests read its dots, lines and bars back to a quarter of a pixel, and check that
  no text overlaps or leaves the page. No test shows it in a browser.
- The next season has the right length, the plot is saved whole, and every rule goes by `--today`.

NOTES.md has the finer rules. In src/, study.stet takes the records through every step, and the tests
of the whole command are in main.tests and command/.
