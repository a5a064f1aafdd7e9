import random
import ./app { Seed }
import ./level { Level }
import ./player { Player, down, keys_row, left, paused_keys, right, up }
import ./timetable { closing_time }

test "space or ? stops the clock, the attendant and the ropes, until space or Enter" {
  var player = Player.with_bus(0)
  player.wait_minutes(2)
  before = copy player.game
  player.press(each(" ", "?", " ?"))
  player.press("w{right}f")
  player.wait_minutes(5)
  expect player.game.today.minute == 2 and player.way() == 11
  expect player.screen().contains("carry on")
  player.press(each(" ", "\r"))
  expect player.game == before
  player.wait_minutes(1)
  expect player.game.today.minute == 3
}

test "a pause changes only the line of keys" {
  var player = Player.at_minute(50)
  running = player.screen()
  expect running.lines()[keys_row].ends_with("space pause   ? help   q quit")
  player.press(" w")
  player.expect_only_new_keys(running, paused_keys)
  player.expect_whole([
    "┊:)* :)*┊:)* :) ┊:)  :) ┊:) │ Score        27",
    "Riders        9",
    "Those marked * will have to stand.",
  ])
}

test "the instructions come before the ride opens, and at ? whether running or paused" {
  var player = Player.at_opening()
  player.expect_whole(["spill -2   grievance -1", "space open the ride"])
  player.press(each(" ?", "  ?"))
  player.expect_whole(["spill -2   grievance -1", "space carry on   q quit"])
}

test "keys neither hurry the clock nor hold it up" {
  var player = Player.with_bus(0)
  for _ in 0..120 {
    player.session.advance(30ms)
    player.press("w{down}{up}")
  }

  expect player.game.frame == 40 and player.game.today.minute == 10
}

test "f speeds the clock up" {
  var player = Player.with_bus(0)
  player.press("f")
  for _ in 0..40 {
    player.session.advance(25ms)
    _ = player.screen()
  }

  expect player.game.today.minute == 10
}

test "in a large window, the game is in the middle" {
  var player = Player.with_bus(0)
  player.session.resize((100, 30))
  expect player.screen().lines()[3].starts_with("{" ".repeat(11)}MIND THE ROPES")
}

test "all that the game has to say fits on the smallest screen" (seed: Seed, level: Level) {
  set_time_limit(120s)
  var player = Player.of(App.new(seed, level)), rng = random.new(seed)
  for minute in 0..closing_time by 3 {
    player.skip_to(minute)
    player.try_any_rope(edit rng)
    player.expect_whole([dashboard.header(player.game), dashboard.advice(player.game).0])
    player.expect_whole([dashboard.announcement(player.game.today), "Level {level}"])
  }

  player.skip_to(closing_time)
  player.expect_whole(report.lines(player.game.today))
  player.expect_no_scraps("Closing time")
}

test "the instructions explain all three marks, and fit under the top line" {
  var player = Player.at_opening()
  player.expect_whole([
    dashboard.header(player.game),
    "╭ Mind the Ropes, day 42 ",
    "*        Marks a visitor who's going to have to stand.",
    "!        Marks one who's standing still.",
    "#        Marks one who has been overtaken.",
    "space open the ride   q quit",
  ])
  expect not player.screen().contains("…")
}

test "neither box leaves scraps round it, in a window of any shape" {
  var player = Player.at_opening(Level(each(1, 3)))
  player.session.resize(each((80, 24), (81, 25), (80, 26), (121, 40)))
  player.expect_no_scraps("Mind the Ropes")
  player.press(" ")
  player.skip_to(each(50, 165))  // At level 3, a train is being held at the second of these.
  running = player.screen()
  player.press("?")
  player.expect_no_scraps("Mind the Ropes")
  player.press(right)
  player.expect_no_scraps("Mind the Ropes")
  player.press(" ")
  expect player.screen() == running
  player.skip_to(closing_time)
  player.expect_no_scraps("Closing time")
}

test "the second page of the instructions explains levels and mishaps, and fits" {
  var player = Player.at_opening(Level(each(1, 5)))
  first_page = player.screen()
  expect first_page.contains("→ levels and mishaps   space open the ride   q quit")
  player.press(right)
  player.expect_whole([
    dashboard.header(player.game),
    "This is level {player.game.level} of 5. After a day of 3 stars or more",
    "▼▼▼      Marks the square that the crew wants.",
    "▒▒▒      Fills it while it's closed.",
    "A held train stays in the station",
    "← how to play   space open the ride   q quit",
  ])
  expect not player.screen().contains("…")
  player.press(left)
  expect player.screen() == first_page
}

test "the question goes back to the second page, and ? always opens the first" {
  var player = Player.at_minute(50, level: 2)
  player.press("?{right}")
  second_page = player.screen()
  player.press("q{left}n")
  expect player.screen() == second_page
  player.press(" ?")
  expect player.screen().contains("Marks a visitor")
}

test "the line of keys names o, and can be read whole at both speeds" {
  var player = Player.at_minute(0)
  for speed in ["faster", "slower"] {
    expect player.screen().lines()[keys_row]
      == " arrows run   w a s d ropes   o reset   f {speed}   space pause   ? help   q quit"
    player.press("f")
  }
}

test "the first page of the instructions names o with the other keys, and can be read whole" {
  var player = Player.at_opening()
  player.press(each("", " ?"))
  player.expect_whole([
    dashboard.header(player.game),
    "Visitors take the shortest open way to the ride.",
    "arrows   Run from post to post. You're the @.",
    "w a s d  Hook or unhook the rope above, left, below or right.",
    "o        Reset all the ropes to how they were when the ride opened.",
    "f        Speed the clock up, or slow it down again.",
    "so that you have them for the next.",
    "spill -2   grievance -1",
    "→ levels and mishaps   space ",
    "q quit",
  ])
  expect player.screen().lines()[22].ends_with("╯") and not player.screen().contains("…")
}
