import ./app { App, Seed }
import ./player { Player }
import ./timetable { Timetable, closing_time }

test level_after {
  1, 0 => 1
  1, 2 => 1
  1, 3 => 2
  1, 5 => 2
  4, 0 => 4
  4, 3 => 5
  5, 5 => 5
}

test "after a day of one star, n and r both keep the level" {
  var player = Player.at_minute(0)
  player.expect_whole(["Level 1"])
  player.skip_to(closing_time)
  player.expect_whole(["Score                      262 of 567", "★☆☆☆☆", "n next day at level 1"])
  expect not player.screen().contains("Crew")
  (key, seed) = each(("r", 42), ("n", 43))
  player.press(key)
  expect player.game == App.new(Seed(seed), 1)
}

test "after three stars, n goes up a level, to 5 at most" {
  (level, next) = each((1, 2), (4, 5), (5, 5))
  var player = Player.with_three_stars(Level(level))
  player.expect_whole(["n next day at level {next}   r this day again   q quit"])
  player.press("n")
  if next > level {
    player.wait_minutes(3)
    player.expect_whole(["day 43", "10:00 am", "This is level {next} of 5.", "space open the ride"])
    player.press(" ")
  }

  player.expect_whole(["Level {next}"])
  expect player.game == App.new(43, Level(next))
}

test "after three stars, r keeps the level" {
  level = Level(each(1, 3))
  var player = Player.with_three_stars(level)
  player.press("r")
  expect player.game == App.new(42, level)
}

test "the day after the last is the first" { expect App.new(999_999).next_day().seed == 0 }

test "buses and strollers are the same at every level" (seed: Seed, level: Level) {
  expect Timetable { ..App.new(seed, level).today.timetable, mishaps: [] }
    == App.new(seed).today.timetable
}
