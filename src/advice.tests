// Which advice is due, and how it reads.
import extra/tui { Style }
import ./dashboard
import ./fixtures { game_with_bus, run_game_until }
import ./mishap
import ./player {
  Player, all_well, crew_waiting, jammed, left, none_left, overtaken, right, standing, starred,
  unhook, unhook_others, walked_back,
}
import ./timetable { Timetable, closing_time }

test "a crowd that's left alone brings a warning, and then a jam" {
  var game = game_with_bus(40)
  expect dashboard.line_of_advice(game).0 == "All is well."
  run_game_until(edit game, 12)
  expect dashboard.line_of_advice(game).0.contains("will have to stand")
  run_game_until(edit game, 30)
  expect dashboard.line_of_advice(game).0.contains("jammed")
}

test "a switchback that isn't needed is pointed out, and so is cutting" {
  var game = game_with_bus(6)
  for _ in 0..8 { game.run(:right) }
  game.toggle_rope(:up)
  run_game_until(edit game, 16)
  expect dashboard.line_of_advice(game).0.contains("half empty")
  game.toggle_rope(:up)
  run_game_until(edit game, 17)
  expect dashboard.line_of_advice(game).0.contains("overtaken")
}

test "a spill behind a line that walks back is explained until seven minutes after the last" {
  var player = Player.unhooking_at(34)
  player.expect_advice(35, 43, walked_back, spills: [1, 2, 2, 2, 2, 2, 2, 2, 2])
  player.expect_advice(44, 44, starred, spills: [2])
  expect player.screen().contains("10:44 am")
}

test "a spill behind someone who's standing gets the warning of a jam" {
  var player = Player.unhooking_at(33)
  player.expect_advice(34, 34, jammed, spills: [1])
  player.expect_advice(35, 42, walked_back, spills: [2; 8])
  player.expect_advice(43, 43, starred, spills: [2])
  expect player.screen().contains("10:43 am")
}

test "on a day when no rope changes, no spill is blamed on walking back" {
  var player = Player.at_minute(102)
  player.expect_advice(103, 112, jammed, spills: [1, 2, 3, 4, 5, 6, 7, 8, 9, 10])
  player.expect_advice(113, 113, starred, spills: [10])
  expect player.screen().contains("11:53 am")

  player = Player.at_minute(0)
  for minute in 0..closing_time {
    player.skip_to(minute)
    expect not player.screen().contains("walked back")
  }
}

test "the count runs on behind a notice" {
  var player = Player.unhooking_at(34)
  player.wait_minutes(1)

  // The rope above the tenth post would seal in those to the left of it.
  expect player.game.today.line.visitors.count(each => each.square.column < 10) == 4
  (keys, notice) = each(
    ("{left}s", " The fence doesn't unhook."),
    ("{right.repeat(9)}w", " Refused: that would seal in 4 visitors."),
  )
  player.press(keys)
  player.expect_advice(36, 42, notice, spills: [2; 7])
  player.expect_advice(43, 43, walked_back, spills: [2])
  player.expect_advice(44, 44, starred, spills: [2])
}

test "the count waits while the clock is stopped" {
  var player = Player.unhooking_at(34)
  player.wait_minutes(2)
  player.press(each(" ", "?", "q"))
  player.wait_minutes(10)
  player.press(" ")
  player.expect_advice(37, 43, walked_back, spills: [2; 7])
  player.expect_advice(44, 44, starred, spills: [2])
}

test "a new day starts with no spill to explain" {
  var player = Player.unhooking_at(34)
  player.skip_to(closing_time)
  player.press(each("n", "r"))
  player.expect_advice(1, 1, all_well, spills: [0])
}

test "the advice says that the crew is waiting, unless the entrance is jammed" {
  var player = Player.at_minute(0, level: 2)
  for minute in 59..=120 {
    player.skip_to(minute)
    advice = player.advice()
    if minute is 103..=112 {
      expect advice == jammed
    } else {
      expect (advice == crew_waiting) == (minute is 60..=119)
    }

    expect not player.is_closed_off()
  }
}

test "once those who were starred are standing, the advice doesn't send the player after a star" {
  var player = Player.with_bus(8)
  player.wait_minutes(24)
  expect player.screen().contains(":)!┊:)!│") and not player.screen().contains("*")
  expect player.screen().contains("Those marked !")
}

test "a player who hooks a rope as advised isn't told at once to unhook it" {
  var player = Player.of(App.new(42))
  while not player.screen().contains("Hook a rope") { player.wait_minutes(1) }
  player.press("w")
  expect player.way() == 21 and player.screen().contains("All is well.")
}

test "with all six switchbacks hooked, the advice never says to hook a rope" {
  var player = Player.hooking_first(6)
  for minute in 0..closing_time {
    player.skip_to(minute)
    advice = player.advice()
    expect not advice.contains("Hook a rope")
    if minute is 44..=523 { expect advice == none_left }
  }

  player.expect_report(["Score 353"])
}

test "a free ┊ is no help unless it's in front of a *" {
  var player = Player.at_minute(0)
  player.press("{right.repeat(10)}w")
  player.expect_advice(38, 53, starred)
  player.expect_advice(54, 59, none_left)
  expect player.screen().count("┊") == 5
  expect dashboard.line_of_advice(player.game).1 == Style { color: :yellow }
}

test "a long way with no ┊ hooked brings no advice to unhook" {
  var player = Player.of(App.with_timetable(42, Timetable { mishaps: mishap.for_day(42, 2) }, 2))
  player.open_way_round()
  if each(true, false) { player.press("w") }  // This ropes off the square's right side.
  player.skip_to(70)
  expect player.tally("Walk") == 13 and player.screen().contains("All is well.")
  player.press("{right}w")
  expect player.advice() == unhook_others
}

test "the advice doesn't say to unhook the rope that keeps people off the marked square" {
  var player = Player.roping_off("")
  player.expect_advice(30, 42, all_well)
  player.expect_report(["Crew kept waiting 6", "Score 228"])
}

test "with another ┊ hooked too, the advice says to leave the one by the mark" {
  var player = Player.roping_off("w")
  player.expect_advice(30, 42, unhook_others)
}

test "the ┊ beside a cleanup's square stops counting once the mark is up" {
  var player = Player.at_minute(0, level: 2)
  player.press("{right}{right}w")
  player.expect_advice(16, 29, unhook)
  player.expect_advice(30, 37, all_well)

  player = Player.at_minute(0, level: 1)
  player.press("{right}{right}w")
  player.expect_advice(16, 36, unhook)
}

test "the advice says how many will be shut out at closing time" {
  (hooked, shut_out, count) = each((6, "7 visitors", 7), (4, "1 visitor", 1))
  var player = Player.hooking_first(hooked)
  player.skip_to(593)
  player.expect_advice(593, 598, " Closing time will shut out {shut_out}.")
  expect dashboard.line_of_advice(player.game).1 == Style { color: :yellow }
  if hooked == 6 { player.expect_advice(599, 599, standing) }
  player.expect_report(["Still in line at closing {count}"])
}

test "once a crowd has passed, the advice goes from ! to # to all is well, each in its color" {
  var player = Player.at_minute(0)
  player.press("w")
  player.skip_to(40)
  player.press("o")
  for (first, last, words, style) in [
    (58, 64, standing, Style { color: :yellow }),
    (65, 66, overtaken, Style { color: :yellow }),
    (67, 67, all_well, Style { dim: true }),
  ] {
    for minute in first..=last {
      player.skip_to(minute)
      expect player.advice() == words and player.style_of(words) == style
    }
  }
}
