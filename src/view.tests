// The screen as a whole: how it fits the window, and how its clock runs and stops.
import random
import ./app { Seed }
import ./level { Level }
import ./player { Player, down, keys_row, paused_keys, right, up }
import ./timetable { closing_time }

test "keys neither hurry the clock nor hold it up" {
  var player = Player.with_bus(0)
  for _ in 0..120 {
    player.session.advance(30ms)
    player.press("w{down}{up}")
  }

  expect player.game.frame == 40 and player.game.today.minute == 10
}

test "f speeds the clock up" {
  var player = Player.with_bus(0)
  player.press("f")
  for _ in 0..40 {
    player.session.advance(25ms)
    _ = player.screen()
  }

  expect player.game.today.minute == 10
}

test "space or ? stops the clock, the attendant and the ropes, until space or Enter" {
  var player = Player.with_bus(0)
  player.wait_minutes(2)
  before = copy player.game
  player.press(each(" ", "?", " ?"))
  player.press("w{right}f")
  player.wait_minutes(5)
  expect player.game.today.minute == 2 and player.way() == 11
  expect player.screen().contains("carry on")
  player.press(each(" ", "\r"))
  expect player.game == before
  player.wait_minutes(1)
  expect player.game.today.minute == 3
}

test "a pause changes only the line of keys" {
  var player = Player.at_minute(50)
  running = player.screen()
  expect running.lines()[keys_row].ends_with("space pause   ? help   q quit")
  player.press(" w")
  player.expect_only_new_keys(running, paused_keys)
  player.expect_whole([
    "┊:)* :)*┊:)* :) ┊:)  :) ┊:) │ Score        27",
    "Riders        9",
    "Those marked * will have to stand.",
  ])
}

test "the line of keys names o, and can be read whole at both speeds" {
  var player = Player.at_minute(0)
  for speed in ["faster", "slower"] {
    expect player.screen().lines()[keys_row]
      == " arrows run   w a s d ropes   o reset   f {speed}   space pause   ? help   q quit"
    player.press("f")
  }
}

test "the example in README.md runs as shown, whenever w is pressed before 10:30" {
  var player = Player.at_minute(each(0, 1, 15, 29))
  player.press("w")
  player.skip_to(50)
  expect player.screen().lines()[6..=20].join("\n") == """
                  ╭───────────────────────────────────────────╯ ↑ │ Level 1
        bus stop  » ↓ ┃:)* :)*┊:)  :) ┊:)  :) ┊:)  :) ┊ →   → ┊   │ Score         6
                  │   @   •   •   •   •   •   •   •   •   •   •   │
                  │ ↓ ┃:)*┃   ┃   ┃   ┃   ┃   ┃   ┃   ┃   ┃   ┃   │ Riders        2
                  │   •   •   •   •   •   •   •   •   •   •   •   │ Spills        0
                  │ ↓ ┃:)*┃   ┃   ┃   ┃   ┃   ┃   ┃   ┃   ┃   ┃   │ Grievances    0
                  │   •   •   •   •   •   •   •   •   •   •   •   │ Empty seats  16
                  │ ↓ ┃:)*┃   ┃   ┃   ┃   ┃   ┃   ┃   ┃   ┃   ┃   │
                  │   •   •   •   •   •   •   •   •   •   •   •   │ In line      14
                  │ ↓ ┃:)*┃   ┃   ┃   ┃   ┃   ┃   ┃   ┃   ┃   ┃   │ Walk         21
                  │   •   •   •   •   •   •   •   •   •   •   •   │
                  │:)* :)*┃       ┃       ┃       ┃       ┃       │ Next bus of  38
     ╌╌ midway ╌╌ ╰───────────────────────────────────────────────╯ in 28 min

     Those marked * will have to stand. Hook a rope in front of the first of them.
    """
  player.expect_report(["Score 322 of 567", "★★☆☆☆"])
}

test "in a large window, the game is in the middle" {
  var player = Player.with_bus(0)
  player.session.resize((100, 30))
  expect player.screen().lines()[3].starts_with("{" ".repeat(11)}MIND THE ROPES")
}

test "all that the game has to say fits on the smallest screen" (seed: Seed, level: Level) {
  set_time_limit(120s)
  var player = Player.of(App.new(seed, level)), rng = random.new(seed)
  for minute in 0..closing_time by 3 {
    player.skip_to(minute)
    player.try_any_rope(edit rng)
    player.expect_whole([dashboard.header(player.game), dashboard.line_of_advice(player.game).0])
    player.expect_whole([dashboard.announcement(player.game.today), "Level {level}"])
  }

  player.skip_to(closing_time)
  player.expect_whole(report.lines(player.game.today))
  player.expect_no_scraps("Closing time")
}

test "neither box leaves scraps round it, in a window of any shape" {
  var player = Player.at_opening(Level(each(1, 3)))
  player.session.resize(each((80, 24), (81, 25), (80, 26), (121, 40)))
  player.expect_no_scraps("Mind the Ropes")
  player.press(" ")
  player.skip_to(each(50, 165))  // At level 3, a train is being held at the second of these.
  running = player.screen()
  player.press("?")
  player.expect_no_scraps("Mind the Ropes")
  player.press(right)
  player.expect_no_scraps("Mind the Ropes")
  player.press(" ")
  expect player.screen() == running
  player.skip_to(closing_time)
  player.expect_no_scraps("Closing time")
}

test "a new day runs on the slow clock, even after a fast one" {
  var player = Player.at_minute(0)
  player.press("f")
  player.skip_to(closing_time)
  (key, seed) = each(("R", 42), ("N", 43))
  player.press(key)
  expect player.game.seed == seed and player.screen().lines()[keys_row].contains("f faster")
  player.wait_for(3600ms)
  expect player.screen().contains("10:10 am")
}

test "in a window that's too small, the keys of the instructions and the report do nothing" {
  var player = Player.at_opening()
  first_page = player.screen()
  player.resize(79, 24)
  player.press(" \r{right}")
  player.resize(80, 24)
  expect player.screen() == first_page
  player.press("\r")
  player.wait_minutes(1)
  player.expect_whole(["10:01 am", "space pause"])

  player.skip_to(closing_time)
  closing = player.screen()
  player.resize(79, 24)
  player.press("nr")
  player.resize(80, 24)
  expect player.screen() == closing and closing.contains("Closing time, day 42")
}
