import ./app { App, Seed }
import ./fixtures { run_day_until, switchback }
import ./level { Level }
import ./player { Player, left, up }
import ./timetable { Bus, Timetable, closing_time }

fn report_at_closing(take today: Day) -> Text {
  run_day_until(edit today, closing_time)
  lines(today).join("\n")
}

test "the report accounts for everyone" {
  buses: List<Bus> = [Bus { arrives: 4, passengers: 40 }, Bus { arrives: 590, passengers: 5 }]
  expect report_at_closing(Day.new(Timetable { buses })) == """
    Riders served               24 of 45
      6 happy, 6 restless, 12 cross, 0 fuming
    Spills onto the midway      16
    Still in line at closing     5
    Empty seats                204
    Grievances                   0

    Worst case of cutting
      None. Every rider boarded in turn.

    Score                       10 of 135
    ☆☆☆☆☆  You start in the parking lot tomorrow.
    """
}

test "the report names the rider who was cut the worst" {
  var today = Day.new(Timetable { strollers: [0, 4, 5] })
  today.toggle(switchback(0))
  run_day_until(edit today, 5)
  today.toggle(switchback(0))
  report = report_at_closing(today)
  expect report.contains("Grievances                   2")
  expect report.contains("Ada, visitor 1, saw 2 later arrivals board first.")
}

test "the report comes at closing time, and stays until a day is chosen" {
  var player = Player.with_bus(8)
  player.skip_to(closing_time)
  player.press("wasd{up}{left} \r")
  expect player.screen().contains("Riders served                8 of 8") and player.way() == 11
  (key, seed, level) = each(("r", 1, 1), ("n", 2, 2))
  player.press(key)
  if level == 2 { player.press(" ") }  // A new level starts at the instructions.
  expect player.game == App.new(Seed(seed), Level(level))
  expect not player.screen().contains("Closing time")
}

test "the worst case of cutting is shown whole, even for a long name late in the day" {
  var player = Player.of(App.new(0))
  for minute in [435, 450] {
    player.skip_to(minute)
    player.press("w")
  }

  player.skip_to(closing_time)
  expect player.screen().contains("Quentin, visitor 155, saw 4 later arrivals board first.")
  player.expect_no_scraps("Closing time")
}

test "the stars come with a verdict" {
  var untouched = Player.at_minute(0), all_hooked = Player.hooking_first(6)
  untouched.skip_to(closing_time)
  untouched.expect_whole(["★☆☆☆☆  The suggestion box is on fire."])
  all_hooked.skip_to(closing_time)
  all_hooked.expect_whole(["★★☆☆☆  The suggestion box is full."])
}
