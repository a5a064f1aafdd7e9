import random
import ./app { Seed }
import ./level { Level }
import ./player { Player, down, fence_row, keys_row, left, paused_keys, right, up }
import ./timetable { Timetable, closing_time }

test "those who are going to stand are starred, until a switchback gives them a walk" {
  var player = Player.with_bus(8)
  player.wait_minutes(13)
  expect player.screen().contains("» → ┊:)* :)*┊:)  :) ┊")
  player.press("{right}{right}w")
  expect player.screen().contains("» → ┊:)  :) ┃:)  :) ┊")
}

test "those who stand are marked, and frown" {
  var player = Player.with_bus(8)
  player.wait_minutes(31)
  expect player.screen().contains(":|!┊:|!│")
}

test "the report comes at closing time, and stays until a day is chosen" {
  var player = Player.with_bus(8)
  player.skip_to(closing_time)
  player.press("wasd{up}{left} \r")
  expect player.screen().contains("Riders served                8 of 8") and player.way() == 11
  (key, seed, level) = each(("r", 1, 1), ("n", 2, 2))
  player.press(key)
  if level == 2 { player.press(" ") }  // A new level starts at the instructions.
  expect player.game == App.new(Seed(seed), Level(level))
  expect not player.screen().contains("Closing time")
}

test "the worst case of cutting is shown whole, even for a long name late in the day" {
  var player = Player.of(App.new(0))
  for minute in [435, 450] {
    player.skip_to(minute)
    player.press("w")
  }

  player.skip_to(closing_time)
  expect player.screen().contains("Quentin, visitor 155, saw 4 later arrivals board first.")
  player.expect_no_scraps("Closing time")
}

test "the day after the last is the first" { expect App.new(999_999).next_day().seed == 0 }

test "space or ? stops the clock, the attendant and the ropes, until space or Enter" {
  var player = Player.with_bus(0)
  player.wait_minutes(2)
  before = copy player.game
  player.press(each(" ", "?", " ?"))
  player.press("w{right}f")
  player.wait_minutes(5)
  expect player.game.today.minute == 2 and player.way() == 11
  expect player.screen().contains("carry on")
  player.press(each(" ", "\r"))
  expect player.game == before
  player.wait_minutes(1)
  expect player.game.today.minute == 3
}

test "a pause changes only the line of keys" {
  var player = Player.at_minute(50)
  running = player.screen()
  expect running.lines()[keys_row].ends_with("space pause   ? help   q quit")
  player.press(" w")
  player.expect_only_new_keys(running, paused_keys)
  player.expect_whole([
    "┊:)* :)*┊:)* :) ┊:)  :) ┊:) │ Score        27",
    "Riders        9",
    "Those marked * will have to stand.",
  ])
}

test "the instructions come before the ride opens, and at ? whether running or paused" {
  var player = Player.at_opening()
  player.expect_whole(["spill -2   grievance -1", "space open the ride"])
  player.press(each(" ?", "  ?"))
  player.expect_whole(["spill -2   grievance -1", "space carry on   q quit"])
}

test "keys neither hurry the clock nor hold it up" {
  var player = Player.with_bus(0)
  for _ in 0..120 {
    player.session.advance(30ms)
    player.press("w{down}{up}")
  }

  expect player.game.frame == 40 and player.game.today.minute == 10
}

test "f speeds the clock up" {
  var player = Player.with_bus(0)
  player.press("f")
  for _ in 0..40 {
    player.session.advance(25ms)
    _ = player.screen()
  }

  expect player.game.today.minute == 10
}

test "in a large window, the game is in the middle" {
  var player = Player.with_bus(0)
  player.session.resize((100, 30))
  expect player.screen().lines()[3].starts_with("{" ".repeat(11)}MIND THE ROPES")
}

test "all that the game has to say fits on the smallest screen" (seed: Seed, level: Level) {
  set_time_limit(120s)
  var player = Player.of(App.new(seed, level)), rng = random.new(seed)
  for minute in 0..closing_time by 3 {
    player.skip_to(minute)
    player.try_any_rope(edit rng)
    player.expect_whole([dashboard.header(player.game), dashboard.advice(player.game).0])
    player.expect_whole([dashboard.announcement(player.game.today), "Level {level}"])
  }

  player.skip_to(closing_time)
  player.expect_whole(report.lines(player.game.today))
  player.expect_no_scraps("Closing time")
}

test "the instructions explain all three marks, and fit under the top line" {
  var player = Player.at_opening()
  player.expect_whole([
    dashboard.header(player.game),
    "╭ Mind the Ropes, day 42 ",
    "*        Marks a visitor who's going to have to stand.",
    "!        Marks one who's standing still.",
    "#        Marks one who has been overtaken.",
    "space open the ride   q quit",
  ])
  expect not player.screen().contains("…")
}

test "neither box leaves scraps round it, in a window of any shape" {
  var player = Player.at_opening(Level(each(1, 3)))
  player.session.resize(each((80, 24), (81, 25), (80, 26), (121, 40)))
  player.expect_no_scraps("Mind the Ropes")
  player.press(" ")
  player.skip_to(each(50, 165))  // At level 3, a train is being held at the second of these.
  running = player.screen()
  player.press("?")
  player.expect_no_scraps("Mind the Ropes")
  player.press(right)
  player.expect_no_scraps("Mind the Ropes")
  player.press(" ")
  expect player.screen() == running
  player.skip_to(closing_time)
  player.expect_no_scraps("Closing time")
}

test "after a day of one star, n and r both keep the level" {
  var player = Player.at_minute(0)
  player.expect_whole(["Level 1"])
  player.skip_to(closing_time)
  player.expect_whole(["Score                      262 of 567", "★☆☆☆☆", "n next day at level 1"])
  expect not player.screen().contains("Crew")
  (key, seed) = each(("r", 42), ("n", 43))
  player.press(key)
  expect player.game == App.new(Seed(seed), 1)
}

test "after three stars, n goes up a level, to 5 at most" {
  (level, next) = each((1, 2), (4, 5), (5, 5))
  var player = Player.with_three_stars(Level(level))
  player.expect_whole(["n next day at level {next}   r this day again   q quit"])
  player.press("n")
  if next > level {
    player.wait_minutes(3)
    player.expect_whole(["day 43", "10:00 am", "This is level {next} of 5.", "space open the ride"])
    player.press(" ")
  }

  player.expect_whole(["Level {next}"])
  expect player.game == App.new(43, Level(next))
}

test "after three stars, r keeps the level" {
  level = Level(each(1, 3))
  var player = Player.with_three_stars(level)
  player.press("r")
  expect player.game == App.new(42, level)
}

test "buses and strollers are the same at every level" (seed: Seed, level: Level) {
  expect Timetable { ..App.new(seed, level).today.timetable, mishaps: [] }
    == App.new(seed).today.timetable
}

test "a cleanup is announced and marked from 30 minutes before it until it's over" {
  var player = Player.at_minute(29, level: 2)
  expect player.announcement() == "" and player.marked_column() is none
  for minute in 30..120 {
    player.skip_to(minute)
    expect player.announcement() == "Cleanup in column 4, 11:00 am to 12:00 pm."
    expect player.marked_column() == 4
  }

  player.skip_to(120)
  expect player.announcement() == "" and player.marked_column() is none
}

// What the screen has to announce on day 19: the lowest level with it, the first and last minutes,
// the marked column and the words.
const warnings: List<(Int, Int, Int, Int?, Text)> = [
  (2, 30, 119, 11, "Cleanup in column 11, 11:00 am to 12:00 pm."),
  (3, 130, 175, none, "Train held 12:40 pm to 12:56 pm."),
  (3, 210, 299, 4, "Cleanup in column 4, 2:00 pm to 3:00 pm."),
  (4, 290, 335, none, "Train held 3:20 pm to 3:36 pm."),
  (4, 330, 419, 7, "Cleanup in column 7, 4:00 pm to 5:00 pm."),
  (5, 420, 509, 10, "Cleanup in column 10, 5:30 pm to 6:30 pm."),
  (5, 450, 495, none, "Train held 6:00 pm to 6:16 pm."),
]

test "in every minute at every level, just the mishaps that are due can be read whole" {
  set_time_limit(120s)
  level = Level(each(1..=5))
  var player = Player.of(App.new(19, level))
  for minute in 0..closing_time {
    player.skip_to(minute)
    due = warnings.filter(it => it.0 <= level and it.1 <= minute <= it.2)
    expect player.announcement() == due.map(it => it.4).join("   ")
    expect player.marked_column() == due.filter_map(it => it.3).first()
  }
}

test "from 5:30 through 6:15 at level 5, a cleanup and a held train are both announced" {
  var player = Player.at_minute(0, level: 5)
  for minute in 450..=495 {
    player.skip_to(minute)
    expect player.announcement()
      == "Cleanup in column 3, 5:30 pm to 6:30 pm.   Train held 6:00 pm to 6:16 pm."
  }
}

test "the held train at level 3 is foreseen by *, and leaves 16 minutes late" {
  (level, stars, riders, empty_seats) = each((3, 1, 47, 13), (2, 0, 48, 18))
  var player = Player.at_minute(159, Level(level))
  expect player.tally("In line") == 1
  expect pen_view.draw(player.game).text().count("*") == stars
  player.skip_to(175)
  expect player.tally("Riders") == riders
  player.skip_to(176)
  expect player.tally("Empty seats") == empty_seats
}

test "a crew whose square is the only way waits all hour, at a point a minute" {
  var player = Player.at_minute(0, level: 2)
  player.expect_tallies("Score", [(59, 39), (60, 38), (119, 16), (120, 16)])
  player.expect_report([
    "Riders served 150",
    "Spills onto the midway 39",
    "Crew kept waiting 60",
    "Score 202 of 567",
    "★☆☆☆☆",
    "n next day at level 2",
  ])
  player.press("n")
  expect player.game == App.new(43, 2)
}

test "the report at level 3 counts both cleanups, and the held train's seats once" {
  var player = Player.at_minute(0, level: 3)
  player.expect_report([
    "Riders served 150",
    "Empty seats 72",
    "Crew kept waiting 120",
    "Score 141",
    "☆☆☆☆☆",
  ])
}

test "with a way round, the square is closed for just its hour, and that way has to stay" {
  var player = Player.at_minute(0, level: 2)
  player.open_way_round()
  player.expect_tallies("Walk", [(59, 11), (60, 13)])
  expect player.is_closed_off() and player.tally("Score") == 39
  player.skip_to(65)
  before = copy player.game.today
  player.press("s")
  expect player.screen().contains("Refused") and player.game.today == before
  player.expect_tallies("Walk", [(119, 13)])
  expect player.tally("In line") == 12
  player.expect_tallies("Walk", [(120, 11)])
  expect not player.is_closed_off()
  player.expect_report(["Crew kept waiting 0", "Grievances 0", "Score 256"])
}

test "the crew waits for a stroller to step off its square" {
  var player = Player.at_minute(65, level: 2)
  player.open_way_round()
  player.skip_to(66)
  expect player.screen().lines()[fence_row + 1].char_list()[27] == ':'
  expect player.marked_column() == 4 and not player.is_closed_off()
  player.skip_to(67)
  expect player.is_closed_off() and player.tally("Score") == 38
  player.expect_report(["Crew kept waiting 7", "Score 249"])
}

test "a busload keeps walking over the square until it's roped off" {
  var player = Player.at_minute(85, level: 2)
  player.open_way_round()
  player.skip_to(90)
  player.press("{left}w")
  expect not player.is_closed_off() and player.tally("Score") == 17
  player.skip_to(91)
  expect player.is_closed_off() and player.tally("Score") == 20
  player.expect_report([
    "Crew kept waiting 31",
    "Riders served 161",
    "Spills onto the midway 28",
    "Score 267",
  ])
}

test "the second page of the instructions explains levels and mishaps, and fits" {
  var player = Player.at_opening(Level(each(1, 5)))
  first_page = player.screen()
  expect first_page.contains("→ levels and mishaps   space open the ride   q quit")
  player.press(right)
  player.expect_whole([
    dashboard.header(player.game),
    "This is level {player.game.level} of 5. After a day of 3 stars or more",
    "▼▼▼      Marks the square that the crew wants.",
    "▒▒▒      Fills it while it's closed.",
    "A held train stays in the station",
    "← how to play   space open the ride   q quit",
  ])
  expect not player.screen().contains("…")
  player.press(left)
  expect player.screen() == first_page
}

test "the question goes back to the second page, and ? always opens the first" {
  var player = Player.at_minute(50, level: 2)
  player.press("?{right}")
  second_page = player.screen()
  player.press("q{left}n")
  expect player.screen() == second_page
  player.press(" ?")
  expect player.screen().contains("Marks a visitor")
}

test "the line of keys names o, and can be read whole at both speeds" {
  var player = Player.at_minute(0)
  for speed in ["faster", "slower"] {
    expect player.screen().lines()[keys_row]
      == " arrows run   w a s d ropes   o reset   f {speed}   space pause   ? help   q quit"
    player.press("f")
  }
}

test "the first page of the instructions names o with the other keys, and can be read whole" {
  var player = Player.at_opening()
  player.press(each("", " ?"))
  player.expect_whole([
    dashboard.header(player.game),
    "Visitors take the shortest open way to the ride.",
    "arrows   Run from post to post. You're the @.",
    "w a s d  Hook or unhook the rope above, left, below or right.",
    "o        Reset all the ropes to how they were when the ride opened.",
    "f        Speed the clock up, or slow it down again.",
    "so that you have them for the next.",
    "spill -2   grievance -1",
    "→ levels and mishaps   space ",
    "q quit",
  ])
  expect player.screen().lines()[22].ends_with("╯") and not player.screen().contains("…")
}
