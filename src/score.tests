import ./fixtures { one_bus, run_day_until, switchback }
import ./timetable { Bus, Timetable, closing_time }

// Plays a whole day with this many switchbacks, and never touches a rope again.
fn left_alone(take schedule: Timetable, switchbacks: Int) -> Day {
  var today = Day.new(schedule)
  for number in 0..switchbacks { today.toggle(switchback(number)) }
  run_day_until(edit today, closing_time)
  today
}

// Plays as the instructions advise. It hooks a switchback in front of someone who is going to
// stand, and unhooks each one when it's empty.
fn played_well(take schedule: Timetable) -> Day {
  var today = Day.new(schedule)
  while not today.is_closed() {
    for number in 0..6 {
      if wants_switchback(today, number) != today.line.pen.ropes.has(switchback(number)) {
        today.toggle(switchback(number))
      }
    }

    today.pass_minute()
  }

  today
}

fn wants_switchback(today: Day, number: Int) -> Bool {
  nearby = today.line.visitors.filter(each => each.square.column / 2 == number)
  if nearby.any(each => each.square.row > 0) { return true }
  next = nearby.first_where(each => each.square.column % 2 == 0) else return false
  today.forecast().waits.get(next.ticket) is some(wait) and wait >= 5
}

test "riders score by their mood, and spills cost points" {
  today = left_alone(one_bus(40), 0)
  expect Mood.all.map(mood => riders_in(today, mood)) == [6, 6, 12, 0] and today.spills == 16
  expect points(today) == 18 + 12 + 12 - 32 and perfect_points(today) == 120
  expect empty_seats(today) == 38 * 6 - 24 and stars(today) == 0
}

test "a grievance costs a point" {
  var today = Day.new(Timetable { strollers: [0, 5] })
  today.toggle(switchback(0))
  run_day_until(edit today, 6)
  today.toggle(switchback(0))
  run_day_until(edit today, closing_time)
  expect today.boarding.grievances == 1 and points(today) == 3 + 2 - 1
}

test "a star is earned on its threshold, and not a point short of it" {
  (star, percent) = each((1, 35), (2, 55), (3, 70), (4, 82), (5, 92))
  expect stars_for(6 * percent, 600) == star
  expect stars_for(6 * percent - 1, 600) == star - 1
}

// 92 percent of 552 is 507.84, and 35 percent is 193.2. Neither is rounded in the player's favor.
test stars_for {
  552, 552  => 5
  508, 552  => 5
  507, 552  => 4
  194, 552  => 1
  193, 552  => 0
  0, 552    => 0
  -552, 552 => 0
}

test "those who are still in line at closing count against the stars" {
  (shut_out, earned) = each((0, 5), (1, 4), (2, 3), (3, 3), (4, 2), (6, 1))
  late_bus = Bus { arrives: 600 - shut_out, passengers: shut_out }
  today = left_alone(Timetable { strollers: [0, 20, 40, 60, 80, 100, 120], buses: [late_bus] }, 0)
  expect (points(today), perfect_points(today)) == (21, 21 + 3 * shut_out)
  expect stars(today) == earned
}

test "no fixed layout earns more than two stars" {
  expect stars(left_alone(Timetable.for_seed(each(1..5)), each(0..=6))) <= 2
}

test "minding the ropes earns five stars" {
  expect stars(played_well(Timetable.for_seed(each(1..9)))) == max_stars
}
