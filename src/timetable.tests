test "a bus lets off one passenger a minute" {
  bus = Bus { arrives: 5, passengers: 3 }
  timetable = Timetable { buses: [bus], strollers: [1] }
  expect List.filled_by(10, minute => minute).filter(minute => timetable.has_arrival(minute))
    == [1, 5, 6, 7]
  expect timetable.next_bus(4) == bus and timetable.next_bus(5) is none
}

test "every passenger and stroller gets a minute of their own before closing" (seed: Int) {
  timetable = Timetable.for_seed(seed)
  arrivals = List.filled_by(closing_time, minute => timetable.has_arrival(minute)).count(it => it)
  expect arrivals == timetable.buses.sum(bus => bus.passengers) + timetable.strollers.size
  expect timetable.buses.size == 6 and timetable.buses.map(bus => bus.arrives).is_sorted()
}

test "a seed gives the same day each time, and another seed gives another" {
  expect Timetable.for_seed(7) == Timetable.for_seed(7)
  expect Timetable.for_seed(7) != Timetable.for_seed(8)
}

test "the smallest bus is first and the largest last" (seed: Int) {
  sizes = Timetable.for_seed(seed).buses.map(bus => bus.passengers)
  expect 10 <= sizes[0] <= 14 and 40 <= sizes[5] <= 44
  expect sizes[1..5].all(size => sizes[0] < size < sizes[5])
}

test "the buses between them come in every order" {
  // Their sizes are 18, 24, 30 and 36, give or take two.
  orders = List.filled_by(300, seed => {
    Timetable.for_seed(seed).buses[1..5].map(bus => (bus.passengers + 2) / 6)
  })

  expect Set.of(orders).size == 24
}

fn check_strollers(timetable: Timetable) {
  (gap_begins, gap_ends) = (timetable.buses[4].leaves(), timetable.buses[5].arrives)
  expect timetable.strollers.first() == 0
  expect timetable.strollers.max() is some(last) and last < gap_ends

  // Strollers are up to 24 minutes apart, so a shorter gap between buses may have none.
  expect gap_ends - gap_begins < 24 or timetable.strollers.any(minute => minute >= gap_begins)
}

test "strollers come from opening until the last bus" (seed: Int) {
  check_strollers(Timetable.for_seed(seed))
}

test "a short gap before the last bus may have no stroller" {
  timetable = Timetable.for_seed(-94)
  expect (timetable.buses[4].leaves(), timetable.buses[5].arrives) == (406, 428)
  expect timetable.strollers.max() == 370
  check_strollers(timetable)
}
