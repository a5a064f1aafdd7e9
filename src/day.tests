import ./fixtures { one_bus, run_day_until, switchback }
import ./mishap { Mishap }
import ./timetable { Bus }

test "trains leave on time, with six riders at most" {
  var day = Day.new(one_bus(14))
  run_day_until(edit day, 80)
  expect day.departed.map(train => train.size) == [0, 6, 6, 2, 0]
  expect day.spills == 0 and day.boarding.grievances == 0
}

test "a crowd overflows the straight way, and fits the switchbacks" {
  var straight = Day.new(one_bus(40)), winding = Day.new(one_bus(40))
  for number in 0..6 { winding.toggle(switchback(number)) }
  run_day_until(edit straight, closing_time)
  run_day_until(edit winding, closing_time)
  expect (straight.boarding.order.size, straight.spills) == (24, 16)
  expect (winding.boarding.order.size, winding.spills) == (40, 0)
}

test "a switchback hooked behind the sixth visitor keeps the next six walking" {
  var day = Day.new(one_bus(12))
  run_day_until(edit day, 11)
  day.toggle(switchback(0))
  while not day.line.visitors.is_empty() {
    day.pass_minute()
    expect day.line.visitors.all(visitor => visitor.minutes_stood == 0)
  }

  expect day.boarding.order.size == 12
}

test "unhooking a switchback that's in use lets those behind cut in" {
  var day = Day.new(one_bus(12, arrives: 0))
  day.toggle(switchback(3))
  run_day_until(edit day, 15)
  day.toggle(switchback(3))
  run_day_until(edit day, closing_time)
  expect day.boarding.order.size == 12 and day.boarding.grievances > 0
}

test "visitors who turn back through the entrance block it, so newcomers spill" {
  var day = Day.new(one_bus(12, arrives: 0))
  day.toggle(switchback(0))
  run_day_until(edit day, 9)
  day.toggle(switchback(0))
  run_day_until(edit day, closing_time)
  expect (day.boarding.order.size, day.spills) == (9, 3)
}

test "at closing time the last train leaves, and nothing more happens" {
  var day = Day.new(one_bus(10, arrives: closing_time - 15))
  run_day_until(edit day, closing_time)
  expect day.departed.sum(train => train.size) == 3 and day.line.visitors.size == 7
  closed = copy day
  day.pass_minute()
  expect day == closed
}

test "the forecast says who will stand and for how long, and a switchback clears it" {
  var day = Day.new(one_bus(8))
  run_day_until(edit day, 12)
  expect day.forecast().waits == Map.of_pairs([(Ticket(6), 10), (7, 10)])
  run_day_until(edit day, 13)
  day.toggle(switchback(1))
  expect day.forecast().waits.is_empty()
}

test "a held train keeps its riders, goes on filling and leaves in place of the next" {
  held = Mishap { kind: :held_train, starts: 32 }
  var day = Day.new(Timetable { strollers: [10, 11, 25], mishaps: [held] })
  run_day_until(edit day, 32)
  expect day.departed.size == 1 and day.loading.size == 2
  run_day_until(edit day, 47)
  expect day.departed.size == 1 and day.loading.size == 3
  run_day_until(edit day, 64)
  expect day.departed.map(train => train.size) == [0, 3, 0]
}

test "the forecast allows for a held train only once it's announced" {
  held = Mishap { kind: :held_train, starts: 48 }
  var day = Day.new(Timetable { buses: [Bus { arrives: 4, passengers: 13 }], mishaps: [held] })
  run_day_until(edit day, 17)
  unwarned = day.forecast().waits[12]
  run_day_until(edit day, 18)
  expect day.forecast().waits[12] == unwarned + 16
}

test "the forecast of who's shut out allows for a held train only once it's announced" {
  held = Mishap { kind: :held_train, starts: 592 }
  var day = Day.new(Timetable { buses: [Bus { arrives: 535, passengers: 24 }], mishaps: [held] })
  for number in 0..2 { day.toggle(switchback(number)) }
  run_day_until(edit day, 561)
  expect day.forecast().shut_out == 6
  run_day_until(edit day, 562)
  expect day.forecast().shut_out == 12
  run_day_until(edit day, closing_time)
  expect day.line.visitors.size == 12
}
