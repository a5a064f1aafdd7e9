import ./fixtures { game_with_bus, run_game_until }
import ./mishap
import ./timetable { Timetable }

test "the bus pulls in, counts down its passengers and leaves" {
  var game = game_with_bus(40, arrives: 20)
  run_game_until(edit game, 9)
  expect bus_stop(game.today).text().contains("bus stop")
  run_game_until(edit game, 15)
  expect bus_stop(game.today).text().lines()[1].starts_with("RS 40 │")
  run_game_until(edit game, 25)
  expect bus_stop(game.today).text().contains("│ TOURS 35 │")
  run_game_until(edit game, 60)
  expect bus_stop(game.today).text().contains("bus stop")
}

test "the train in the station shows its riders and its empty seats" {
  var game = game_with_bus(40, arrives: 20)
  run_game_until(edit game, 34)
  expect coaster(game).text().contains(":) :) └┘ └┘ └┘ └┘")
}

test "everyone who has spilled is on the midway" {
  var game = game_with_bus(40, arrives: 20)
  run_game_until(edit game, 70)
  crowd = midway(game.today).text()
  expect game.today.spills == 16 and crowd.count("o") + crowd.count("ö") == 16
}

test "a held train waits in the station for every frame of the 16 minutes, and then leaves" {
  held = mishap.Mishap { kind: :held_train, starts: 32 }
  var game = App.with_timetable(1, Timetable { strollers: [0, 10], mishaps: [held] })
  run_game_until(edit game, 31)
  waiting = coaster(game).text()
  expect waiting.contains(":) └┘ └┘ └┘ └┘ └┘") and not waiting.contains("HELD")
  run_game_until(edit game, 32)
  while game.today.minute < 48 {
    picture = coaster(game).text().lines()
    expect picture[2].ends_with("HELD") and picture[3] == waiting.lines()[3]
    expect picture.join("").count(":)") == 1
    game.pass_frame()
  }

  for _ in 0..8 { game.pass_frame() }
  left = coaster(game).text()
  expect left.contains("└┘ └┘ └┘ └┘ └┘ └┘") and left.contains(":)") and not left.contains("HELD")
}
