#!/bin/sh
# Runs the built program, $PROGRAM, on far more bearings than a mill has.
set -eu

# Each of 100,000 positions had a failure between 2001 and 2019, and has held its bearing since.
awk 'BEGIN {
  print "position,installed,removed,reason"
  for (i = 0; i < 100000; i++) {
    day = sprintf("%d-%02d-%02d", 2001 + i % 19, 5 + i % 6, 1 + i % 28)
    print "P" i ",2000-01-10," day ",wear"
    print "P" i "," day ",,"
  }
}' > bearings.csv
awk 'BEGIN { print "from,to"; for (y = 2000; y < 2020; y++) print y "-04-15," y "-11-15" }' > runs.csv

"$PROGRAM" bearings.csv runs.csv -o plot.svg > report
grep -q '^Next season  *215 days$' report
[ "$(grep -c "<circle class='failure" plot.svg)" = 100000 ]
[ "$(grep -c "class='track'" plot.svg)" = 100000 ]
[ "$(tail -n 1 plot.svg)" = '</svg>' ]

# The same failures, shared among twelve causes.
awk -F, -v OFS=, '
  BEGIN { split("failed failure broken seized spalling fatigue wear overheating falhou falha quebra fadiga", words, " ") }
  $4 == "wear" { $4 = words[1 + count++ % 12] }
  { print }
' bearings.csv > causes.csv

"$PROGRAM" causes.csv runs.csv --by-cause -o plot.svg > report
[ "$(grep -c '^Failures, as plotted: ' report)" = 12 ]
[ "$(grep -c "<circle class='failure" plot.svg)" = 100000 ]
[ "$(grep -c "class='track'" plot.svg)" = 100000 ]
[ "$(tail -n 1 plot.svg)" = '</svg>' ]

# With an age limit, just as many bearings are marked as the advice says.
"$PROGRAM" bearings.csv runs.csv --target 90 --max-age 1500 -o plot.svg > report
told=$(sed -n 's/^Replace \([0-9]*\) bearings: .* more that would pass 1500 days\.$/\1/p' report)
[ "$(grep -c ' replace$' report)" = "$told" ]
[ "$(grep -c '>replace<' plot.svg)" = "$told" ]

# Every failure is dated in December, and every position then waits a year for its next bearing.
awk 'BEGIN {
  print "position,installed,removed,reason"
  for (i = 0; i < 100000; i++) {
    print "P" i ",2000-01-10," 2001 + i % 18 "-12-10,wear"
    print "P" i "," 2002 + i % 18 "-12-10,,"
  }
}' > slips.csv

# Each of those bearings would pass the limit, so it's either marked or named.
"$PROGRAM" slips.csv runs.csv --season 2 --max-age 1 --healthy desgate -o plot.svg > report
named=$(grep '^Caution: Not marked' report | grep -o ' P[0-9]*[,.]' | wc -l)
marked=$(grep ' replace$' report | wc -l)
[ $((named + marked)) = 100000 ]
for shown in report plot.svg; do
  grep -q 'last ran: 100000 of 100000, first on line 2\.' $shown
  [ "$(grep -c 'stands empty for 215 running days' $shown)" = 100000 ]
  grep -q 'No row has the reason .*desgate' $shown
done
