import ./fixtures { game_with_bus, run_game_until }

test clock {
  0   => "10:00 am"
  119 => "11:59 am"
  120 => "12:00 pm"
  185 => "1:05 pm"
  600 => "8:00 pm"
}

test "the tallies follow the day" {
  var game = game_with_bus(40)
  expect tallies(game.today).text().contains("Next bus of  40\nin 4 min")
  run_game_until(edit game, 100)
  expect tallies(game.today)
    .text()
    .starts_with(
      "Score        10\n\nRiders       24\nSpills       16\nGrievances    0\nEmpty seats  12\n"
    )
}
