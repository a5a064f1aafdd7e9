import ./dashboard
import ./player { Player, left, right }

test "the instructions come before the ride opens, and at ? whether running or paused" {
  var player = Player.at_opening()
  player.expect_whole(["spill -2   grievance -1", "space open the ride"])
  player.press(each(" ?", "  ?"))
  player.expect_whole(["spill -2   grievance -1", "space carry on   q quit"])
}

test "the first page of the instructions names the keys and the marks, and can be read whole" {
  var player = Player.at_opening()
  (keys, action) = each(("", "open the ride"), (" ?", "carry on"))
  player.press(keys)
  player.expect_whole([
    dashboard.header(player.game),
    "╭ Mind the Ropes, day 42 ",
    "Visitors take the shortest open way to the ride.",
    "arrows   Run from post to post. You're the @.",
    "w a s d  Hook or unhook the rope above, left, below or right.",
    "o        Reset all the ropes to how they were when the ride opened.",
    "f        Speed the clock up, or slow it down again.",
    "*        Marks a visitor who's going to have to stand.",
    "!        Marks one who's standing still.",
    "#        Marks one who has been overtaken.",
    "so that you have them for the next.",
    "spill -2   grievance -1",
    "→ levels and mishaps   space {action}   q quit",
  ])
  expect player.screen().lines()[22].ends_with("╯") and not player.screen().contains("…")
}

test "the second page of the instructions explains levels and mishaps, and fits" {
  var player = Player.at_opening(Level(each(1, 5)))
  first_page = player.screen()
  expect first_page.contains("→ levels and mishaps   space open the ride   q quit")
  player.press(right)
  player.expect_whole([
    dashboard.header(player.game),
    "This is level {player.game.level} of 5. After a day of 3 stars or more",
    "▼▼▼      Marks the square that the crew wants.",
    "▒▒▒      Fills it while it's closed.",
    "A held train stays in the station",
    "← how to play   space open the ride   q quit",
  ])
  expect not player.screen().contains("…")
  player.press(left)
  expect player.screen() == first_page
}

test "the question goes back to the second page, and ? always opens the first" {
  var player = Player.at_minute(50, level: 2)
  player.press("?{right}")
  second_page = player.screen()
  player.press("q{left}n")
  expect player.screen() == second_page
  player.press(" ?")
  expect player.screen().contains("Marks a visitor")
}
