type Age = Int where 1 <= it <= 3_000_000
type Millionths = Int where 1 <= it <= 999_999

const usual = Paper { youngest: 20, oldest: 2000, lowest: 0.01, highest: 0.99 }

expect Paper([26, 1450], [0.012, 0.8]) == usual

expect usual.age_rules().filter_map(rule => rule.label)
  == ["20", "50", "100", "200", "500", "1000", "2000"]

expect Paper([5], [0.002])
    .share_rules()
    .sorted_by(rule => -rule.at)
    .filter_map(rule => rule.label)
    .join(" ")
  == "0.1% 0.2% 0.5% 1% 2% 5% 10% 20% 30% 50% 70% 90% 99%"

test "the rules without labels are at round shares too" {
  unlabeled = usual.share_rules().filter(rule => rule.label is none).map(rule => rule.at).sorted()
  percents = [95, 80, 60, 40, 9, 8, 7, 6, 4, 3]
  expect unlabeled.size == percents.size
  for at, round in percents {
    expect unlabeled[at].is_near(usual.y(F64(round) / 100.0), 1e-9)
  }
}

test "everything falls inside the frame" (ages: List<Age>, parts: List<Millionths>) {
  shares = parts.map(part => F64(part) / 1e6)
  paper = Paper(ages.map(age => Size(age)), shares)
  for age in ages { expect 0.0 <= paper.x(F64(age)) < width }
  for share in shares { expect 0.0 <= paper.y(share) <= height }
  for rule in paper.age_rules() { expect -0.01 < rule.at < width + 0.01 }
  for rule in paper.share_rules() { expect -0.01 < rule.at < height + 0.01 }
}

test "the paper straightens a Weibull curve, and the drawn line lies on it" {
  line = Line { slope: each(0.5, 1.0, 4.0), scale: 400.0 }
  drawn = usual.segment(line, 20, 2000) else panic("the line crosses the paper")
  expect drawn.x1 > -0.01 and drawn.x2 < width + 0.01
  expect drawn.y2 > -0.01 and drawn.y1 < height + 0.01

  age = each(150.0, 400.0, 550.0)
  share = 1.0 - (-(age / 400.0).pow(line.slope)).exp()
  along = (usual.x(age) - drawn.x1) / (drawn.x2 - drawn.x1)
  expect usual.y(share).is_near(drawn.y1 + along * (drawn.y2 - drawn.y1), 1e-6)
}

expect usual.segment(Line { slope: 9.0, scale: 1000.0 }, 20, 50) is none
