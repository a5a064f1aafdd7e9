import ./app { App }
import ./dashboard { clock }
import ./pen_view
import ./player { Player, fence_row, left }
import ./timetable { closing_time }

fn cleanup_columns(number: Size) -> List<Int> {
  for_day(number, 5).filter_map(each => match each.kind {
    :cleanup(square) => square.column + 1
    :held_train => none
  })
}

test "each level has the cleanups and held trains of the owner's table" (number: u16) {
  (level, cleanups, held_trains) = each(
    (1, "", ""),
    (2, "11:00 am", ""),
    (3, "11:00 am, 2:00 pm", "12:40 pm"),
    (4, "11:00 am, 2:00 pm, 4:00 pm", "12:40 pm, 3:20 pm"),
    (5, "11:00 am, 2:00 pm, 4:00 pm, 5:30 pm", "12:40 pm, 3:20 pm, 6:00 pm"),
  )
  mishaps = for_day(number, Level(level))
  expect mishaps.filter(it => it.kind is :cleanup(_)).map(it => clock(it.starts)).join(", ")
    == cleanups
  expect mishaps.filter(it => it.kind is :held_train).map(it => clock(it.starts)).join(", ")
    == held_trains
}

test "the first cleanup is in column 2 plus the last digit, and each later one three further" {
  expect cleanup_columns(42) == [4, 7, 10, 3]
  expect cleanup_columns(19) == [11, 4, 7, 10]
  expect cleanup_columns(0) == [2, 5, 8, 11]
  expect cleanup_columns(999_999) == [11, 4, 7, 10]
}

test "a cleanup is announced and marked from 30 minutes before it until it's over" {
  var player = Player.at_minute(29, level: 2)
  expect player.announcement() == "" and player.marked_column() is none
  for minute in 30..120 {
    player.skip_to(minute)
    expect player.announcement() == "Cleanup in column 4, 11:00 am to 12:00 pm."
    expect player.marked_column() == 4
  }

  player.skip_to(120)
  expect player.announcement() == "" and player.marked_column() is none
}

// What the screen has to announce on day 19: the lowest level with it, the first and last minutes,
// the marked column and the words.
const warnings: List<(Int, Int, Int, Int?, Text)> = [
  (2, 30, 119, 11, "Cleanup in column 11, 11:00 am to 12:00 pm."),
  (3, 130, 175, none, "Train held 12:40 pm to 12:56 pm."),
  (3, 210, 299, 4, "Cleanup in column 4, 2:00 pm to 3:00 pm."),
  (4, 290, 335, none, "Train held 3:20 pm to 3:36 pm."),
  (4, 330, 419, 7, "Cleanup in column 7, 4:00 pm to 5:00 pm."),
  (5, 420, 509, 10, "Cleanup in column 10, 5:30 pm to 6:30 pm."),
  (5, 450, 495, none, "Train held 6:00 pm to 6:16 pm."),
]

test "in every minute at every level, just the mishaps that are due can be read whole" {
  set_time_limit(120s)
  level = Level(each(1..=5))
  var player = Player.of(App.new(19, level))
  for minute in 0..closing_time {
    player.skip_to(minute)
    due = warnings.filter(it => it.0 <= level and it.1 <= minute <= it.2)
    expect player.announcement() == due.map(it => it.4).join("   ")
    expect player.marked_column() == due.filter_map(it => it.3).first()
  }
}

test "from 5:30 through 6:15 at level 5, a cleanup and a held train are both announced" {
  var player = Player.at_minute(0, level: 5)
  for minute in 450..=495 {
    player.skip_to(minute)
    expect player.announcement()
      == "Cleanup in column 3, 5:30 pm to 6:30 pm.   Train held 6:00 pm to 6:16 pm."
  }
}

test "the held train at level 3 is foreseen by *, and leaves 16 minutes late" {
  (level, stars, riders, empty_seats) = each((3, 1, 47, 13), (2, 0, 48, 18))
  var player = Player.at_minute(159, Level(level))
  expect player.tally("In line") == 1
  expect pen_view.draw(player.game).text().count("*") == stars
  player.skip_to(175)
  expect player.tally("Riders") == riders
  player.skip_to(176)
  expect player.tally("Empty seats") == empty_seats
}

test "a crew whose square is the only way waits all hour, at a point a minute" {
  var player = Player.at_minute(0, level: 2)
  player.expect_tallies("Score", [(59, 39), (60, 38), (119, 16), (120, 16)])
  player.expect_report([
    "Riders served 150",
    "Spills onto the midway 39",
    "Crew kept waiting 60",
    "Score 202 of 567",
    "★☆☆☆☆",
    "n next day at level 2",
  ])
  player.press("n")
  expect player.game == App.new(43, 2)
}

test "with a way round, the square is closed for just its hour, and that way has to stay" {
  var player = Player.at_minute(0, level: 2)
  player.open_way_round()
  player.expect_tallies("Walk", [(59, 11), (60, 13)])
  expect player.is_closed_off() and player.tally("Score") == 39
  player.skip_to(65)
  before = copy player.game.today
  player.press("s")
  expect player.screen().contains("Refused") and player.game.today == before
  player.expect_tallies("Walk", [(119, 13)])
  expect player.tally("In line") == 12
  player.expect_tallies("Walk", [(120, 11)])
  expect not player.is_closed_off()
  player.expect_report(["Crew kept waiting 0", "Grievances 0", "Score 256"])
}

test "the crew waits for a stroller to step off its square" {
  var player = Player.at_minute(65, level: 2)
  player.open_way_round()
  player.skip_to(66)
  expect player.screen().lines()[fence_row + 1].char_list()[27] == ':'
  expect player.marked_column() == 4 and not player.is_closed_off()
  player.skip_to(67)
  expect player.is_closed_off() and player.tally("Score") == 38
  player.expect_report(["Crew kept waiting 7", "Score 249"])
}

test "a busload keeps walking over the square until it's roped off" {
  var player = Player.at_minute(85, level: 2)
  player.open_way_round()
  player.skip_to(90)
  player.press("{left}w")
  expect not player.is_closed_off() and player.tally("Score") == 17
  player.skip_to(91)
  expect player.is_closed_off() and player.tally("Score") == 20
  player.expect_report([
    "Crew kept waiting 31",
    "Riders served 161",
    "Spills onto the midway 28",
    "Score 267",
  ])
}

test "the report at level 3 counts both cleanups, and the held train's seats once" {
  var player = Player.at_minute(0, level: 3)
  player.expect_report([
    "Riders served 150",
    "Empty seats 72",
    "Crew kept waiting 120",
    "Score 141",
    "☆☆☆☆☆",
  ])
}
