import ./mishap
import ./timetable { Bus, Timetable }

// The game at this minute of a day with one bus of 40, which arrives at minute 20.
fn game_at(minute: Int) -> App {
  var game = App.with_timetable(1, Timetable { buses: [Bus { arrives: 20, passengers: 40 }] })
  while game.today.minute < minute { game.pass_frame() }
  game
}

test "the bus pulls in, counts down its passengers and leaves" {
  expect bus_stop(game_at(9).today).text().contains("bus stop")
  expect bus_stop(game_at(15).today).text().lines()[1].starts_with("RS 40 │")
  expect bus_stop(game_at(25).today).text().contains("│ TOURS 35 │")
  expect bus_stop(game_at(60).today).text().contains("bus stop")
}

test "the train in the station shows its riders and its empty seats" {
  expect coaster(game_at(34)).text().contains(":) :) └┘ └┘ └┘ └┘")
}

test "everyone who has spilled is on the midway" {
  today = game_at(70).today
  crowd = midway(today).text()
  expect today.spills == 16 and crowd.count("o") + crowd.count("ö") == 16
}

test "a held train waits in the station for every frame of the 16 minutes, and then leaves" {
  held = mishap.Mishap { kind: :held_train, starts: 32 }
  var game = App.with_timetable(1, Timetable { strollers: [0, 10], mishaps: [held] })
  while game.today.minute < 31 { game.pass_frame() }
  waiting = coaster(game).text()
  expect waiting.contains(":) └┘ └┘ └┘ └┘ └┘") and not waiting.contains("HELD")
  while game.today.minute < 32 { game.pass_frame() }
  while game.today.minute < 48 {
    picture = coaster(game).text().lines()
    expect picture[2].ends_with("HELD") and picture[3] == waiting.lines()[3]
    expect picture.join("").count(":)") == 1
    game.pass_frame()
  }

  for _ in 0..8 { game.pass_frame() }
  left = coaster(game).text()
  expect left.contains("└┘ └┘ └┘ └┘ └┘ └┘") and left.contains(":)") and not left.contains("HELD")
}
