// Chooses the color of each cause or reason, for the chart, its key and the table of causes.
import ./ranks { Point }
import ./sheet

// style.html has this many colors for causes of failure, and rarer causes share a gray. A color's
// class sets the `currentColor` that both a dot and a fitted line are painted with.
pub const cause_colors = 5

// The keys of the reasons that get a color, commonest first.
pub fn common_reasons(points: [Point]) -> List<Text> {
  var counts = Map<Text, Int>()
  for point in points { counts.increment(sheet.key(point.life.reason())) }
  counts.entry_list()
    .sorted_by(entry => -entry.value)
    .first_items(cause_colors)
    .map(entry => entry.key)
}

// The class for the cause or reason that's in this place, counting from the commonest.
pub fn color(place: Int?) -> Text {
  if place is some(at) and at < cause_colors { "cause{at}" } else { "other" }
}
