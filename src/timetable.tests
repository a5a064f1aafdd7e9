test "a bus lets off one passenger a minute" {
  bus = Bus { arrives: 5, passengers: 3 }
  timetable = Timetable { buses: [bus], strollers: [1] }
  expect List.filled_by(10, minute => minute).filter(minute => timetable.has_arrival(minute))
    == [1, 5, 6, 7]
  expect timetable.next_bus(4) == bus and timetable.next_bus(5) is none
}

test "every passenger and stroller gets a minute of their own before closing" (seed: Int) {
  timetable = Timetable.for_seed(seed)
  arrivals = List.filled_by(closing_time, minute => timetable.has_arrival(minute)).count(it => it)
  expect arrivals == timetable.buses.sum(bus => bus.passengers) + timetable.strollers.size
  expect timetable.buses.size == 6 and timetable.buses.map(bus => bus.arrives).is_sorted()
}

test "a seed gives the same day each time, and another seed gives another" {
  expect Timetable.for_seed(7) == Timetable.for_seed(7)
  expect Timetable.for_seed(7) != Timetable.for_seed(8)
}
