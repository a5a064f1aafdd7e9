import ./fixtures { run_day_until, switchback }
import ./timetable { Bus, Timetable, closing_time }

fn report_at_closing(take today: Day) -> Text {
  run_day_until(edit today, closing_time)
  lines(today).join("\n")
}

test "the report accounts for everyone" {
  buses: List<Bus> = [Bus { arrives: 4, passengers: 40 }, Bus { arrives: 590, passengers: 5 }]
  expect report_at_closing(Day.new(Timetable { buses })) == """
    Riders served               24 of 45
      6 happy, 6 restless, 12 cross, 0 fuming
    Spills onto the midway      16
    Still in line at closing     5
    Empty seats                204
    Grievances                   0

    Worst case of cutting
      None. Every rider boarded in turn.

    Score                       10 of 135
    ☆☆☆☆☆  You start in the parking lot tomorrow.
    """
}

test "the report names the rider who was cut the worst" {
  var today = Day.new(Timetable { strollers: [0, 4, 5] })
  today.toggle(switchback(0))
  run_day_until(edit today, 5)
  today.toggle(switchback(0))
  report = report_at_closing(today)
  expect report.contains("Grievances                   2")
  expect report.contains("Ada, visitor 1, saw 2 later arrivals board first.")
}
