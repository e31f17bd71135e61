fn read_rows(rows: Str) -> List<Bearing> {
  read("position,installed,removed,reason\n{rows}\n", Reasons([], []), 100)
}

fn refusal(rows: Str) -> Text {
  _ = read_rows(rows) catch Problem(problem) { return "{problem.line}: {problem.message}" }
  "accepted"
}

test "a bearing has failed, was removed healthy or is still installed" {
  found =
    read_rows("A,1970-01-01,1970-01-05,Seized\nA,1970-01-05,1970-01-09,overhaul\nA,9/1/1970,,")
  expect found.map(bearing => bearing.installed) == [0, 4, 8]
  expect found[0].removal == Removal { day: 4, reason: "Seized", meaning: :failure }
  expect found[1].removal == Removal { day: 8, reason: "overhaul", meaning: :healthy }
  expect found[2].removal is none
}

test "a row that can't be understood is refused" {
  expect refusal("") == "1: no bearings are listed"
  expect refusal(",1970-01-01,,") == "2: the position is blank"
  expect refusal("A,,,") == `2: expected a date such as 2026-04-30 or 30/04/2026, but found ""`
  expect refusal("A,1970-01-01,,seized") == "2: there's a reason for removal, but no date"
  expect refusal("A,1970-01-01,1970-01-02,") == "2: there's a date of removal, but no reason"
  expect refusal("A,1970-01-02,1970-01-01,seized")
    == "2: the bearing was removed before it was installed"
  expect refusal("A,1970-01-01,1971-01-01,seized") == "2: 1971-01-01 is in the future"
  expect refusal("A,1970-01-01,1970-01-02,noise")
    == `2: is "noise" a failure? Name it with --failure or --healthy`
}

test "a position holds one bearing at a time" {
  expect refusal("a,1970-02-01,,\nB,1970-01-01,,\nA,1970-01-01,,")
    == `2: "a" still held the bearing from line 4`
  expect refusal("A,1970-01-01,1970-01-05,wear\nA,1970-01-01,1970-01-05,wear")
    == `3: "A" still held the bearing from line 2`
}

test "a bearing can be put in, fail and be replaced on one day" {
  expect refusal("A,1970-01-05,,\nA,1970-01-05,1970-01-05,wear\nA,1970-01-01,1970-01-05,wear")
    == "accepted"
}

type Date = Int where 1 <= it <= 6
type Place = drive_end | free_end
type Stays = List<(Place, Date, Date?)> where 1 <= it.size <= 4

test "rows are refused just when two bearings are in one position at once" (stays: Stays) {
  rows = stays.map(((place, one, other)) => {
    if other is some(day) {
      "{place},1970-01-0{min(one, day)},1970-01-0{max(one, day)},wear"
    } else {
      "{place},1970-01-0{one},,"
    }
  })

  // Two stays may share the day of a swap, and no more.
  spans =
    stays.map(((place, one, other)) => (place, min(one, other else 99), max(one, other else 99)))
  var clashes = false
  for at, (place, from, to) in spans {
    for (other_place, other_from, other_to) in spans[..at] {
      if place == other_place and from < other_to and other_from < to { clashes = true }
    }
  }

  answer = refusal(rows.join("\n"))
  expect if clashes { answer.contains("still held the bearing") } else { answer == "accepted" }
}
