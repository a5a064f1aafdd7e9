// The keys that change ropes: w, a, s and d for one, and o for them all.
import ./level { Level }
import ./pen
import ./player { Player, crew_waiting, down, left, right, up, walked_back }
import ./post
import ./timetable { closing_time }

test "w hooks the rope above the attendant, which turns the way down a switchback" {
  var player = Player.with_bus(0)
  expect player.screen().contains("» → ┊ →   → ┊ →")
  player.press("{right}{right}w")
  expect player.screen().contains("» → ┊ →   ↓ ┃ →") and player.way() == 21
  player.press("W")
  expect player.way() == 11
}

test "each of w, a, s and d changes the rope on its own side of the post" {
  (key, rope) = each(
    ("w", pen.Rope.right_of(pen.Square { column: 2, row: 1 })),
    ("a", :below(pen.Square { column: 2, row: 1 })),
    ("s", :right_of(pen.Square { column: 2, row: 2 })),
    ("d", :below(pen.Square { column: 3, row: 1 })),
  )
  var player = Player.with_bus(0)
  player.press("{right}{right}{down}{key}")
  expect player.game.today.line.pen == pen.Pen.at_opening().toggled(rope)
}

test "a rope key that comes with the day's last frame changes nothing after closing" {
  var player = Player.with_bus(0)
  player.skip_to_last_frame()
  player.press("w")
  expect player.game.today.is_closed() and player.way() == 11
}

type Move = up | down | left | right | w | a | s | d | o | wait

test "whatever is pressed, the attendant is on the screen and the entrance is open" (
  moves: List<Move>,
) {
  var player = Player.with_bus(40)
  for move in moves {
    match move {
      :up => player.press(up)
      :down => player.press(down)
      :left => player.press(left)
      :right => player.press(right)
      :w | :a | :s | :d | :o => player.press(move.name)
      :wait => player.wait_minutes(1)
    }

    expect player.screen().count("@") == 1 and player.way() is not none
  }
}

test "o unhooks every switchback, and leaves the attendant at their post" {
  var player = Player.at_minute(0)
  player.press("w{right}{right}w")
  expect player.tally("Walk") == 31
  player.press("o")
  expect player.tally("Walk") == 11 and player.screen().count("┊") == 6
  expect player.game.attendant == post.Post { column: 3, row: 1 }
  player.press("w")
  expect player.tally("Walk") == 21
  player.expect_report(["Riders served 171", "Spills onto the midway 18", "Score 322"])
}

test "a capital O hooks what was unhooked, and unhooks what was hooked" {
  var player = Player.at_minute(0)
  opening = player.pen_picture()
  player.open_way_round()
  player.press("d")
  (was, now) = (pen.Pen.at_opening().ropes, copy player.game.today.line.pen.ropes)
  expect was.difference(now).size == 2 and now.difference(was).size == 1
  player.press("O")
  expect player.pen_picture() == opening
  player.expect_report(["Score 262"])
}

test "o before a switchback has emptied moves nobody, and lets people cut in" {
  var player = Player.at_minute(0)
  player.press("w")
  player.skip_to(40)
  visitors = copy player.game.today.line.visitors
  expect player.tally("Walk") == 21 and player.tally("Score") == 3 and visitors.size == 10
  player.press("o")
  expect player.tally("Walk") == 11 and player.tally("Score") == 3
  expect player.game.today.line.visitors == visitors and player.screen().contains("10:40 am")
  player.expect_advice(41, 41, walked_back, spills: [1])
  player.expect_report([
    "Riders served 145",
    "Spills onto the midway 44",
    "Grievances 18",
    "Score 206",
  ])
}

test "o before a cleanup takes away the way round, so the crew waits" {
  var player = Player.at_minute(0, level: 2)
  player.open_way_round()
  player.skip_to(45)
  player.press("o")
  expect player.announcement() == "Cleanup in column 4, 11:00 am to 12:00 pm."
  expect player.marked_column() == 4
  player.expect_tallies("Score", [(60, 38)])
  expect player.advice() == crew_waiting
  player.expect_report(["Crew kept waiting 60", "Score 202"])
}

test "o puts the way round back once the crew has left" {
  var player = Player.at_minute(0, level: 2)
  player.open_way_round()
  player.skip_to(120)
  player.press("o")
  expect player.game.today.line.pen == pen.Pen.at_opening()
  expect player.tally("Walk") == 11 and player.tally("Score") == 70
  player.expect_report(["Grievances 1", "Crew kept waiting 0", "Score 255"])
}

test "o is refused while the square is closed, and moves no rope at all" {
  var player = Player.at_minute(0, level: 2)
  player.open_way_round()
  player.press("{down}{down}{right.repeat(4)}d")  // This rope has nothing to do with the way round.
  for minute in 60..120 {
    player.skip_to(minute)
    before = copy player.game.today
    player.press("o")
    expect player.game.today == before and player.is_closed_off()

    // The opening ropes leave the first four columns no way but through the closed square.
    behind = before.line.visitors.count(each => each.square.column <= 3)
    harm = match behind {
      0 => "cut the entrance off from the ride"
      else => "seal in {behind.with_noun("visitor", "visitors")}"
    }

    expect player.advice() == " Refused: that would {harm}."
  }
}

test "o works while the crew is still waiting" {
  var player = Player.at_minute(85, level: 2)
  player.open_way_round()
  player.skip_to(90)
  player.press("o")
  expect player.game.today.line.pen == pen.Pen.at_opening() and player.tally("Score") == 17
}

test "o does nothing during a pause, under the instructions or at the question" {
  var player = Player.at_minute(0)
  player.press("w")
  player.press(each(" ", "?", "q"))
  (screen, game) = (player.screen(), copy player.game)
  player.press(each("o", "O"))
  expect player.screen() == screen and player.game == game
  player.press(" ")
  expect player.tally("Walk") == 21
}

test "o does nothing in a window that's too small" {
  var player = Player.at_minute(0)
  player.press("w")
  player.session.resize((79, 24))
  player.press("o")
  player.session.resize((80, 24))
  expect player.tally("Walk") == 21
}

test "o does nothing at the report, even if it comes with the day's last frame" {
  var player = Player.at_minute(0)
  player.press("w")
  player.skip_to_last_frame()
  player.press("o")
  (screen, game) = (player.screen(), copy player.game)
  expect screen.contains("Closing time") and player.way() == 21
  player.press("o")
  expect player.screen() == screen and player.game == game
}

test "after o, every minute looks just as it does after putting the ropes back by hand" {
  set_time_limit(120s)
  var player = Player.at_minute(0, Level(each(1, 5)))
  player.press("w{right}{right}s{right}sd")
  player.skip_to(each(40, 130))
  var by_hand = Player.of(player.game)
  by_hand.press("ds{left}s{left}{left}w")
  player.press("o{left.repeat(3)}")
  for minute in player.game.today.minute..=closing_time {
    player.skip_to(minute)
    by_hand.skip_to(minute)
    expect player.game == by_hand.game and player.frame().runs() == by_hand.frame().runs()
  }
}
