import ./fixtures { game_with_bus, run_game_until }
import ./player { Player }

test clock {
  0   => "10:00 am"
  119 => "11:59 am"
  120 => "12:00 pm"
  185 => "1:05 pm"
  600 => "8:00 pm"
}

test "the tallies follow the day" {
  var game = game_with_bus(40)
  expect tallies(game.today).text().contains("Next bus of  40\nin 4 min")
  run_game_until(edit game, 100)
  expect tallies(game.today)
    .text()
    .starts_with(
      "Score        10\n\nRiders       24\nSpills       16\nGrievances    0\nEmpty seats  12\n"
    )
}

test "the tallies count down to the last bus, and then say that there are no more" {
  var player = Player.at_minute(444)
  rows = player.screen().lines()
  expect rows[0].contains("5:24 pm")
  expect rows[17].ends_with(" Next bus of  43") and rows[18].ends_with(" in 1 min")
  for minute in 445..closing_time {
    player.skip_to(minute)
    later = player.screen().lines()
    expect later[17].ends_with(" No more buses") and later[18].ends_with("╯")
  }
}

test "the Spills tally is red from the first spill, and Grievances isn't without one" {
  var player = Player.at_minute(0)
  for minute in 0..closing_time {
    player.skip_to(minute)
    expect player.style_of("Spills") == Style { color: if minute >= 103 { :red } else { :usual } }
    expect player.style_of("Grievances") == Style {}
  }
}

test "the Grievances tally turns red at the first one, whose victim the report names" {
  var player = Player.at_minute(0, level: 2)
  player.open_way_round()
  player.skip_to(120)
  player.press("o")
  player.skip_to(149)
  expect player.style_of("Grievances") == Style {}
  player.skip_to(150)
  expect player.style_of("Grievances") == Style { color: :red }
  player.expect_report(["Hana, visitor 54, saw 1 later arrival board first."])
}
