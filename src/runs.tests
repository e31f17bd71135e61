import time

type Start = Int where 18_000 <= it <= 20_000
type Length = Int where 1 <= it <= 365
type Slip = Int where -20 <= it <= 20 and it != 0

// Late enough that no run is refused for being in the future.
const today = 30_000

test "any run of up to 365 days is read, but not with a wrong year in one date" (
  first: Start,
  drawn: Length,
  years: Slip,
) {
  last = first + each(1, drawn, 365) - 1
  dates = [first, last].map(day => time.Date.from_day_number(day))
  expect read("from,to\n{dates[0]},{dates[1]}\n", today).runs == [Run { first, last }]

  var typed = dates.map(date => "{date}")
  at = each(0, 1)
  typed[at] = "{dates[at].year + years}{typed[at][4..]}"
  expect read("from,to\n{typed[0]},{typed[1]}\n", today) fails Problem { line: 2, .. }
}
