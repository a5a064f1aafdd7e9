// What q does, at every stage of a day and in a window of any size.
import ./player { Player, escape, keys_row, paused_keys, question, right }
import ./timetable { closing_time }

test "q stops the clock and asks, and only y quits" {
  var player = Player.at_minute(20)
  running = player.screen()
  before = copy player.game
  player.press("q")
  player.wait_minutes(14)  // Five seconds.
  player.press("qw{right}f?\rQ")
  player.expect_only_new_keys(running, question)
  expect running.contains("10:20 am") and not player.session.has_quit()
  player.press("n")
  expect player.game == before
  player.wait_minutes(1)
  expect player.screen().contains("10:21 am")
  player.press(each("QY", "qy"))
  expect player.session.has_quit()
}

test "n, space or Esc goes back to just what was there before the question" {
  var player = Player.at_minute(50)
  player.press(each("", "f", " ", "?", "f ?", "{right}w"))
  (screen, game) = (player.screen(), copy player.game)
  player.press("q")
  player.wait_minutes(9)
  expect player.screen().lines()[keys_row] == question
  player.press(each("n", "N", " ", escape))
  expect player.screen() == screen and player.game == game and not player.session.has_quit()
}

test "a paused player can be asked, read the instructions, be asked again and carry on" {
  var player = Player.at_minute(50)
  running = player.screen()
  player.press(" wq")
  player.press(escape)
  player.expect_only_new_keys(running, paused_keys)
  player.press("?q")
  player.expect_only_new_keys(running, question)
  player.press("n")
  expect player.screen().contains("Marks a visitor")
  player.press(" ")
  expect player.screen() == running
  player.wait_minutes(1)
  expect player.screen().contains("10:51 am")
}

test "q asks even before a day's first frame" {
  var player = Player.at_minute(closing_time)
  match each("first day", "n", "r") {
    "first day" => player = Player.at_minute(0)
    key => player.press(key)
  }

  player.press(each("q", " q", "?q"))
  expect player.game.frame == 0 and player.screen().contains(question)
  expect not player.session.has_quit()
}

test "q quits at once before the ride opens, and at the report" {
  var player = if each(true, false) { Player.at_opening() } else { Player.at_minute(closing_time) }
  player.press(each("q", "Q"))
  expect player.session.has_quit()
}

test "at a new level's instructions the ride hasn't opened, so q quits at once" {
  var player = Player.with_three_stars(1)
  player.press("nq")
  expect player.session.has_quit()
}

test "in a window that's too small, the game waits and can still be quit" {
  var player = Player.with_bus(0)
  player.session.resize(each((79, 24), (80, 23), (1, 1)))
  _ = player.screen()
  player.wait_minutes(3)
  player.press("q")
  expect not player.session.has_quit()
  player.press("y")
  expect player.game.frame == 0 and player.session.has_quit()
}

test "in a window that's too small, q asks, and the question stays up at any size" {
  var player = Player.at_minute(20)
  player.press(each("", " ", "?"))
  before = copy player.game
  player.resize(79, 24)
  request = player.screen()
  expect request.trim() == "Make the window at least 80 by 24 to play, or press q to quit."
  player.press("q")
  asking = player.screen()
  expect asking.trim().lines() == [question.trim(), "Make the window at least 80 by 24 to play."]
  player.press("q")
  expect player.screen() == asking and not player.session.has_quit()
  player.press(each("n", "N", " ", escape))
  expect player.screen() == request and player.game == before

  player.press("q")
  player.resize(80, 24)
  player.wait_minutes(3)
  expect player.screen().lines()[keys_row] == question and player.game.today == before.today
  player.resize(79, 24)
  expect player.screen() == asking
  player.press("y")
  expect player.session.has_quit()
}

test "a tiny window shows as much of the question as fits, ahead of the request for room" {
  (columns, rows, shown) = each(
    (0, 0, ""),
    (1, 1, "Q"),
    (10, 3, "Quit in|the middle|of the"),
    (30, 2, "Quit in the middle of the day?|y quit   n carry on"),
    (30, 3, "Quit in the middle of the day?|y quit   n carry on|Make the window at least 80 by"),
    (52, 1, "Quit in the middle of the day?   y quit   n carry on"),
  )
  var player = Player.at_minute(20)
  player.resize(columns, rows)
  player.press("q")
  expect player.screen().lines().join("|") == shown and not player.session.has_quit()
  player.press("y")
  expect player.session.has_quit()
}

test "in a window that's too small, q quits at once before the ride opens and after closing" {
  var player = if each(true, false) { Player.at_opening() } else { Player.at_minute(closing_time) }
  player.resize(79, 24)
  player.press(each("q", "Q"))
  expect player.session.has_quit()
}

test "no one key ends the day in any window, and the question ignores all but its answers" {
  var player = Player.at_minute(20)
  player.press(each("", " ", "?"))
  (columns, rows) = each((80, 24), (79, 24), (80, 23), (1, 1))
  for code in ' '..='~' {
    key = "{Char(u8(code))}"
    var slipped = Player.of(player.game)
    slipped.resize(columns, rows)
    slipped.press(key)
    expect not slipped.session.has_quit()

    var asked = Player.of(player.game)
    asked.resize(columns, rows)
    asked.press("q")
    before = copy asked.game
    asked.press(key)
    expect asked.session.has_quit() == (key is "y" | "Y")
    expect (asked.game == before) == (key is not "n" | "N" | " ")
  }
}
