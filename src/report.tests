import ./pen { Rope, entrance }
import ./timetable { Bus, Timetable }

fn report_at_closing(take today: Day) -> Text {
  while not today.is_closed() { today.pass_minute() }
  lines(today).join("\n")
}

test "the report accounts for everyone" {
  buses: List<Bus> = [Bus { arrives: 4, passengers: 40 }, Bus { arrives: 590, passengers: 5 }]
  expect report_at_closing(Day.new(Timetable { buses })) == """
    Riders served               24 of 45
      6 happy, 6 restless, 12 cross, 0 fuming
    Spills onto the midway      16
    Still in line at closing     5
    Empty seats                204
    Grievances                   0

    Worst case of cutting
      None. Every rider boarded in turn.

    Score                       10 of 135
    ☆☆☆☆☆  You start in the parking lot tomorrow.
    """
}

test "the report names the rider who was cut the worst" {
  var today = Day.new(Timetable { strollers: [0, 4, 5] })
  today.toggle(Rope.right_of(entrance))
  for _ in 0..5 { today.pass_minute() }
  today.toggle(Rope.right_of(entrance))
  report = report_at_closing(today)
  expect report.contains("Grievances                   2")
  expect report.contains("Ada, visitor 1, saw 2 later arrivals board first.")
}
