# Bearing Life on Weibull Paper

Helps a sugar mill's repair shop decide which bearings to replace before the next crushing season.
It works out each bearing's life in running days, plots the failures on Weibull paper, says whether
they're early failures or wear, and gives each installed bearing's chance of lasting another season.

    stet build
    tmp/main example/bearings.csv example/runs.csv -o tmp/plot.svg

That saves the plot, and prints a report with the chances, the ranks and the lives. The example's
records are made up, and its report begins:

    Wear: risk rises with age
    Replace 10 bearings whose chance of lasting the next season is below 80%.

| Option | Meaning |
|-|-|
| `-o FILE` | Saves the plot as SVG. |
| `--season DAYS` | The running days in the next season. By default, as many as in the record's last 365 days. |
| `--target PERCENT` | Under wear, a bearing with less chance than this is marked "replace". It's 80 by default. |
| `--max-age DAYS` | The shop's age limit, from 1 to 99999 running days. Under wear, a bearing that would pass it in the next season is marked "replace" too. |
| `--failure REASON`, `--healthy REASON` | Says what one of the shop's reasons for removal means. Each can be repeated. |
| `--by-cause` | Fits a line to each cause of failure apart. |
| `--cause REASON=NAME` | Puts a reason that means failure under the cause NAME, and implies `--by-cause`. It can be repeated, but can't give one reason two names. NAME may be another reason, but isn't looked up again. |
| `--today DATE` | Stands for today in every rule, so that a report can be made again later. A record with a later date is refused. It's in either of the records' date forms, and can't be after the real today (in UTC), which is the default. |

It exits with 1 for a mistake in the records, 2 for a wrong command or a file that can't be read,
and 3 if the output couldn't be written.

## The two files
Both are CSV, with commas or semicolons, in UTF-8, Windows-1252 or Latin-1. Dates are `2026-04-30`
or `30/04/2026`. Case and accents don't matter in headings and reasons, and other columns are ignored.

The first has a row for each bearing. One that's still installed has no removal date and no reason.
The headings may also be `posição`, `instalação`, `remoção` and `motivo`.

    position,installed,removed,reason
    Shredder drive end,2025-02-10,2026-06-03,seized
    Shredder drive end,2026-06-03,,

The second has a row for each stretch that the mill ran, including both dates. Every other day was
idle. The headings may also be `início` and `fim`. A run of more than 365 days is refused as a
mistyped year, so split it if the mill really never stopped.

    from,to
    2025-04-14,2025-11-20
    2026-04-09,2026-11-26

Two runs overlap if they share two days or more, even if one repeats the other. They're accepted, and
each day counts once, but the first caution gives the earliest date on which an overlap begins.

These reasons are known. Any other is refused until `--failure` or `--healthy` names it.
- **Failed:** failed, failure, broken, seized, spalling, fatigue, wear, overheating, falhou, falha,
  quebra, travamento, lascamento, fadiga, desgaste, superaquecimento.
- **Healthy:** healthy, preventive, scheduled, overhaul, bom estado, preventiva, programada, revisão.

## Reading the plot
Each dot is a failure, colored by its reason. Bearings that haven't failed are marks below the paper.
A slope above 1 means wear, and one below 1 means early failures, but either is only stated if the
slope's whole 95% range is on that side of 1.

The dots' ranks are Johnson's, with Benard's approximation. The line is the likeliest one for all the
lives, and the figures, the chances and the advice all come from it. The slope's range comes from the
same likelihood.

**The line can pass beside the dots,** because it isn't drawn through them. A dot's rank only knows
which bearings outlived that failure, and not by how long. The line uses every bearing's age. If two
fail at 500 and 600 days while eight still run at 856, a line through the two dots would have most of
the eight failed already, so the likeliest line is much flatter. If the least-squares slope through
the dots is outside the range, a caution says to look for a bad batch or a second cause.

## Fitting each cause apart
When some bearings seize within weeks and the rest wear out, one line hides the wear. For the made-up
records in example/mounting.csv, it says "No clear link between age and risk", and marks no bearing.
With `--by-cause`, each reason that means failure gets its own line, and the report begins:

    tmp/main example/mounting.csv example/runs.csv --by-cause

    Wear and early failures
    Replace 8 bearings whose chance of lasting the next season is below 80%. Also look at mounting, alignment and lubrication.

**Pool the words that mean the same.** This shop has three words for wear, so one of its lines rests
on only 6 failures. A line with few failures has a wide range, and may not show wear that's there.

    tmp/main example/mounting.csv example/runs.csv --cause lascamento=desgaste --cause fadiga=desgaste

    Causes of failure
    Cause       Failures  Slope (β)     95% range       B10                η  Shows
    desgaste          30       4.72  3.47 to 6.20  535 days         861 days  wear
    travamento        12       0.23  0.12 to 0.39   19 days  over 99999 days  early failures

- In a cause's ranks and line, other causes' failures count like healthy removals. Everywhere else
  they're still failures.
- A cause without dots at two different ages gets a constant risk, and is "too few to tell". Its slope
  is 1, and η is all the bearings' running days divided by its dots.
- A bearing's chance is the product of its chances against every cause. It's marked "replace" when
  some cause shows wear, that chance is below a new bearing's, and it misses the target or would pass
  the age limit. So an old bearing stays if a new one is likelier to seize than it is to wear out.
- On the plot, a cause's dots and line share a color, and causes after the fifth are gray. A dot
  that's in the very same place as another cause's is a ring around it. The dotted line of slope 1
  crosses the first cause's line.
- If all the failures together are too few for a fit, these options change nothing.

## An age limit
A bearing would pass the limit if its age plus the next season's running days is more than DAYS.
Reaching it exactly isn't passing it. The figures end with "Age limit", and the advice counts the
bearings that are marked only for the limit:

    tmp/main example/bearings.csv example/runs.csv --max-age 600

    Wear: risk rises with age
    Replace 14 bearings: 10 below the 80% target, and 4 more that would pass 600 days.

**The limit doesn't mark every bearing that would pass it.** A bearing is never replaced for its age
unless some line shows wear and a new bearing's chance is better, in the whole percents that are shown.
So the limit marks nothing without a fit or without wear, nor a bearing at 99% when a new one has 99%
too. A caution names all those that are left unmarked.

## Cautions for likely slips
These follow the other cautions, in this order, with or without a fit. They're in the report and on
the plot, and change no life, rank, line, chance, mark or advice.

**Late failures.** A bearing that's found failed in the off-season seems to have lasted until the
season's last day, and many of those make a constant risk look like wear. The 4 here is all the plotted
failures, and the line is the first in the file:

    Caution: Failures dated over 7 days after the mill last ran: 2 of 4, first on line 7. Late dates can look like wear, or a run may be missing.

**Empty positions.** A wrong year or a missing row can hide an old bearing. There's a caution each time
that more than 7 running days pass between a removal and the position's next bearing, or the end of the
runs. The days of removal and installation aren't empty. The earliest removal comes first:

    Caution: Pump stands empty for 8 running days after 2025-11-26. Check for a missing row or a wrong date.

**Unmarked bearings that would pass `--max-age`.** All of them are named, oldest first:

    Caution: Not marked, but would pass 400 days: Crane, Pump, Knife. The records don't show that a new bearing is better.

**Mistyped overrules.** There's one caution for each reason of `--failure`, and then of `--healthy`,
that no row has:

    Caution: No row has the reason "desgate".

## Limits
- Each line is fitted to the whole file, so keep bearings of different kinds or duties in different
  files. Each row is a new bearing, whose life starts at zero.
- The causes are taken to be independent, and each failure to have just the cause that's recorded.
- Causes that have a constant risk and as many dots have the same line, so only the first one's color
  shows on it.
- The plot leaves room for names by Helvetica's or Arial's widths, so in a much wider font they can
  overlap.
- A worn bearing stays unmarked when a new one's chance is no better, as when both are under 1%. If
  that leaves none marked, the advice says that the target is missed.
- The 80% target doesn't weigh any costs, and wear is only stated once the 95% range shows it.
- The season comes from the record's last 365 days even if the record is shorter. So a record of 20
  days gives a season of 20 days, with no caution.
- There's a caution for more than 240 days in a row with no run. While a bearing is installed, that
  includes the days from the last listed run to today. Runs that are less out of date only get a
  caution if they make a failure late.
- A late failure's life is still counted to its removal, since the records can't say when it failed.
  So the line can still show wear that isn't there.
- A run with the wrong year in both dates is only noticed if it overlaps another, leaves such a gap or
  makes a failure late. A run that's long before every bearing gets no caution.
- The days before a position's first bearing aren't checked, so a wrong year in its first installation,
  or a missing first row, can pass with no caution.
- A position that's no longer used, or was renamed, still stands empty after its last removal.
- Rows that are caught between two stray quotes are refused, but one that also lacks cells passes for
  a note.
- The report always goes to standard output, so with `-o /dev/stdout` it follows the SVG.
- The output is in English.

## How sure it is
The proofs begin once a file is split into rows, and end before anything is printed or drawn. They
don't rule out a crash. They take on trust that each date, reason and option was read correctly, and
that the lines and chances have the right values. Those are only tested.

**Proved, about the records:**
- If a file is accepted, each of its rows has become one bearing or one run, with no date after
  today. A bearing is only taken to be installed if its row has no removal date and no reason.
- No accepted run is longer than 365 days.
- If two runs overlap, the first caution says so. The earliest day of an overlap is found, but that
  the caution gives that day is only tested.
- A life is the number of days in the bearing's stay that are in a listed run. Idle days add nothing,
  and a day that's listed twice counts once.
- A `--today` date means the same whenever the command is run, and is refused if it's in the future.
  The clock is only read at the start.

**Proved, about the dots and lines:**
- Every bearing that ran and failed is one dot. With `--by-cause` and a fit, it's under exactly one
  cause. A bearing that's still running or was removed healthy is never a dot.
- There's a fit exactly when two bearings that ran have failed at different ages, with or without
  `--by-cause`.
- With one line, each dot's rank follows Johnson's rule, and its share failed follows Benard's. A
  bearing that hasn't failed counts in the rank of every failure up to and including its own age. With
  several causes, the ranks are only tested.
- Those ranks rise by at least 1 each, and never pass the number of bearings that ran, give or take
  0.01. Each share is between 0 and 100%. This is for up to two million bearings.
- If there's just one cause, `--by-cause` changes no rank, line, chance or mark.

**Proved, about the chances and advice:**
- If there's a fit, each installed bearing gets just one chance, the one for its own age. The poorest
  comes first.
- No bearing's chance is above its chance against any one cause.
- A bearing is marked "replace" exactly when all three of these hold:
  - Some line shows wear: its slope and the low end of its range are above 1.
  - The bearing's chance is below a new bearing's, in the whole percents that are shown.
  - Its chance is below the target, or it would pass the age limit.
- The age limit never changes a rank, a line or a chance, and never takes a mark away.
- Every installed bearing that would pass the age limit is either marked or listed for the caution,
  and never both. No other bearing is listed, the oldest comes first, and the caution is given if any
  is listed. Turning that list into words is only tested.
- A caution changes no life, rank, line, chance, mark or advice. The compiler only lets the cautions
  read those, and it's proved that the reasons kept for "No row has the reason" change none of the
  first five. That they don't change the advice's words is only tested.
- The advice begins with "Replace" exactly when a bearing is marked, and its first number is how many
  are. How it splits them between the target and the limit is only tested.
- The advice never says "No installed bearing is due" while a chance is below the target. But it can
  say so while the caution names a bearing that would pass the age limit.
- The headline names wear exactly when some line shows it, and likewise early failures. A line shows
  those when its slope and the high end of its range are below 1.

**Only tested:**
- Splitting a file into rows, that each bearing and run has the dates that its row gives, what each
  reason means, refusing two bearings in one position, and that good records are accepted.
- The values of the slope, its range and the chances. The line is compared with lives drawn from known
  curves, and the slope through the dots with a textbook's example too. That Johnson's rule gives the
  right ranks is tested against a count of every possible order of failure.
- That each line accounts for its failures: (age / η)^β, summed over all bearings, equals the number
  of its dots, to one part in a million.
- Which cause a reason is under, the causes' spelling and order, the constant risk, and that a chance
  is the product of those against each cause. With several causes, each one's ranks and line are
  compared with a study in which the other failures really were healthy.
- Late failures and empty positions, which are compared with a count made day by day, and finding the
  reasons that no row has.
- The other cautions, the rest of the words, and the report, whose tables are compared with a plain
  count.
- The plot. Tests read its dots, marks and lines back by the labels on its axes, to a quarter of a
  pixel, and read its words, cautions, table and bars too. They check that no text overlaps or leaves
  the page, with twelve causes, long names and names of any characters. No test shows it in a
  browser.
- The options, the length of the next season, and saving the plot. That includes that every rule goes
  by `--today`, so that it gives the same report and plot on a later day.

**Checked at run time:** that each chance, against each cause, is a number from 0 to 100%.
