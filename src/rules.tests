// Plays whole days with ropes changed at random, and checks the rules in NOTES.md at every minute.
// The checks are written from the rules' words, and share no code with the game.
import random
import ./day { Day }
import ./level { Level }
import ./mishap
import ./pen { Column, Rope, Row, Square }
import ./timetable { Timetable }

pub const way_in = Square { column: 0, row: 0 }
pub const way_out = Square { column: 11, row: 0 }

// Every pair of squares that touch and have no rope between them, both ways round, unless one of
// them is closed.
pub fn openings(ropes: Set<Rope>, closed: Square?) -> List<(Square, Square)> {
  var pairs = List<(Square, Square)>()
  for column in 0..12 {
    for row in 0..6 {
      here = Square { column, row }
      if column < 11 and not ropes.has(:right_of(here)) {
        pairs.push((here, Square { column: column + 1, row }))
      }

      if row < 5 and not ropes.has(:below(here)) {
        pairs.push((here, Square { column, row: row + 1 }))
      }
    }
  }

  pairs.retain(((a, b)) => closed != a and closed != b)
  pairs + pairs.map(((a, b)) => (b, a))
}

// Shortens the known ways until none can be.
pub fn plain_distances(ropes: Set<Rope>, closed: Square?) -> Map<Square, Int> {
  pairs = openings(ropes, closed)
  var known = Map.of_pairs([(way_out, 0)]), has_improved = true
  while has_improved {
    has_improved = false
    for (from, to) in pairs {
      onward = known.get(to) else continue
      if known.get(from) is some(best) and best <= onward + 1 { continue }
      known[from] = onward + 1
      has_improved = true
    }
  }

  known
}

fn check_rope_change(edit today: Day, rope: Rope) {
  before = copy today
  var wanted = copy today.line.pen.ropes
  if wanted.has(rope) { wanted.retain(other => other != rope) } else { wanted.add(rope) }
  ways = plain_distances(wanted, today.line.pen.closed)
  if ways.has(way_in) and today.line.visitors.all(each => ways.has(each.square)) {
    expect today.toggle(rope) succeeds
    expect today.line.pen.ropes == wanted and today.line.visitors == before.line.visitors
  } else {
    expect today.toggle(rope) fails _
    expect today == before
  }
}

// Puts the ropes back on two copies of the day, all at once and by hand. Unhooking comes first, so
// that a hand is refused only if the opening ropes themselves would seal someone in.
fn check_putting_back(before: Day, opening: Set<Rope>) {
  var today = copy before, by_hand = copy before
  toggle_all(edit by_hand, before.line.pen.ropes.difference(opening))
  missing = opening.difference(before.line.pen.ropes)
  if before.line.pen.closed is none {
    toggle_all(edit by_hand, missing)
    expect today.put_ropes_back() succeeds
    expect today == by_hand and today.forecast() == by_hand.forecast()
  } else {
    expect toggle_all(edit by_hand, missing) fails _
    expect today.put_ropes_back() fails _
    expect today == before
  }
}

fn toggle_all(edit today: Day, ropes: Set<Rope>) {
  for rope in ropes { today.toggle(rope) }
}

fn check_minute(before: Day, after: Day) {
  ways = plain_distances(before.line.pen.ropes, before.line.pen.closed)
  pairs = openings(before.line.pen.ropes, before.line.pen.closed)
  present = after.line.visitors
  expect Set.of(present.map(each => each.square)).size == present.size
  expect after.line.pen.ropes == before.line.pen.ropes
  if after.line.pen.closed is some(closed) {
    left = plain_distances(after.line.pen.ropes, closed)
    expect left.has(way_in) and present.all(each => each.square != closed and left.has(each.square))
  }

  for was in before.line.visitors {
    now = present.first_where(each => each.ticket == was.ticket) else {
      expect was.square == way_out and after.boarding.order == before.boarding.order + [was.ticket]
      continue
    }

    steps = pairs.filter(((from, to)) => from == was.square and ways[to] == ways[from] - 1)
    if now.square == was.square {
      expect steps.all(((_, to)) => present.any(other => other.square == to))
      expect was.square != way_out or before.loading.size == 6
      expect now.fume() > was.fume()
    } else {
      expect steps.has((was.square, now.square))
      expect now.minutes_stood == was.minutes_stood
    }

    passers = present
      .filter(other => other.ticket > now.ticket and other.ticket < before.arrivals)
      .filter(other => ways[other.square] < ways[now.square])
      .map(other => other.ticket)
    expect now.overtaken_by.sorted() == Set.of(was.overtaken_by + passers).keys().sorted()
  }

  // Nobody boards ahead of an earlier arrival without upsetting them.
  if after.boarding.order.last() is some(rider) {
    expect present.all(each => each.ticket > rider or each.overtaken_by.has(rider))
  }
}

fn check_totals(today: Day) {
  order = today.boarding.order
  tickets = order + today.line.visitors.map(each => each.ticket)
  expect Set.of(tickets).size == tickets.size and tickets.size + today.spills == today.arrivals
  expect today.arrivals
    == today.timetable.strollers.size + today.timetable.buses.sum(bus => bus.passengers)
  expect today.departed.all(train => train.size <= 6)
  expect today.departed.sum(train => train.size) == order.size

  var pairs = 0
  for first in 0..order.size {
    for second in first + 1..order.size {
      if order[first] > order[second] { pairs += 1 }
    }
  }

  expect today.boarding.grievances == pairs
}

test "the rules hold all day, however the ropes are changed" (seed: Int, number: u8, level: Level) {
  set_time_limit(120s)
  schedule = Timetable { ..Timetable.for_seed(seed), mishaps: mishap.for_day(number, level) }
  var today = Day.new(schedule), rng = random.new(seed)
  opening = copy today.line.pen.ropes
  while not today.is_closed() {
    // The top rows are chosen most, since that's where the visitors are.
    square = Square { column: Column(rng.below(12)), row: Row(rng.below(1 + rng.below(6))) }
    check_rope_change(edit today, if rng.chance(0.5) { :right_of(square) } else { :below(square) })
    if today.minute % 100 == 99 { check_putting_back(today, opening) }
    before = copy today
    today.pass_minute()
    check_minute(before, today)
  }

  check_totals(today)
}
