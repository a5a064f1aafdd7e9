import ./player { Player, right }

test "those who are going to stand are starred, until a switchback gives them a walk" {
  var player = Player.with_bus(8)
  player.wait_minutes(13)
  expect player.screen().contains("» → ┊:)* :)*┊:)  :) ┊")
  player.press("{right}{right}w")
  expect player.screen().contains("» → ┊:)  :) ┃:)  :) ┊")
}

test "those who stand are marked, and frown" {
  var player = Player.with_bus(8)
  player.wait_minutes(31)
  expect player.screen().contains(":|!┊:|!│")
}
