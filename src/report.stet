// What the game reports at closing time.
import ./boarding { Cut }
import ./day { Day }
import ./score
import ./visitor { Mood }

const label_width = 26

const names = [
  "Ada", "Boris", "Carmen", "Dev", "Edith", "Femi", "Gus", "Hana", "Ivo", "June", "Kofi", "Lupe",
  "Mabel", "Nils", "Opal", "Priya", "Quentin", "Rosa", "Sven", "Tariq", "Una", "Vic", "Wen",
]

table verdict(stars: Int) -> Str {
  5    => "Nobody even noticed that it was a line."
  4    => "The manager nods. That's a lot, from her."
  3    => "A fair day, with some sighing."
  2    => "The suggestion box is full."
  1    => "The suggestion box is on fire."
  else => "You start in the parking lot tomorrow."
}

pub fn lines(today: Day) -> List<Text> {
  stars = score.stars(today)
  moods = Mood.all.map(mood => "{score.riders_in(today, mood)} {mood.name}")
  var rows: List<Text> = [
    tally("Riders served", today.boarding.order.size) + " of {today.arrivals}",
    "  {moods.join(", ")}",
    tally("Spills onto the midway", today.spills),
    tally("Still in line at closing", today.line.visitors.size),
    tally("Empty seats", score.empty_seats(today)),
    tally("Grievances", today.boarding.grievances),
  ]

  if today.timetable.mishaps.any(each => each.kind is :cleanup(_)) {
    rows.push(tally("Crew kept waiting", today.crew_waits))
  }

  rows + [
    "",
    "Worst case of cutting",
    "  {describe(today.boarding.worst_cut)}",
    "",
    tally("Score", score.points(today)) + " of {score.perfect_points(today)}",
    "{"★".repeat(stars)}{"☆".repeat(score.max_stars - stars)}  {verdict(stars)}",
  ]
}

fn tally(label: Str, value: Int) -> Text { label.pad_end(label_width) + "{value}".pad_start(4) }

fn describe(worst: Cut?) -> Text {
  cut = worst else return "None. Every rider boarded in turn."
  cutters = cut.cutters.with_noun("later arrival", "later arrivals")
  "{names[cut.victim % names.size]}, visitor {cut.victim + 1}, saw {cutters} board first."
}
