// Refusals and the notice about the fence: what they say, whom they light and how long they last.
import extra/term_ui as ui
import extra/tui { Style }
import ./player { Player, down, left, right, up }
import ./post

test "the attendant stops at the fence, which can't be unhooked" {
  var player = Player.with_bus(0)
  player.press("{left}{left}{left}{up}{up}{down}s")
  expect player.game.attendant == post.Post { column: 0, row: 1 }
  expect player.screen().contains("The fence doesn't unhook.")
  player.wait_minutes(8)
  expect not player.screen().contains("fence")
}

test "a refusal says why" {
  var player = Player.with_bus(3)
  player.press("{right}w")
  expect player.screen().contains("Refused: that would cut the entrance off from the ride.")
  player.wait_minutes(6)
  player.press("w")
  expect player.screen().contains("Refused: that would seal in 2 visitors.")
}

test "a visitor who'd have been sealed in stays lit up as they walk on" {
  var player = Player.with_bus(1)
  player.wait_minutes(5)
  player.press("{right.repeat(7)}w")
  player.wait_minutes(each(0, 1, 7))
  expect player.screen().contains("Refused: that would seal in 1 visitor.")
  expect ui.highlighted_text(player.frame()) == ":)\n@"
}

test "o clears a notice or a refusal, even if no rope has to move" {
  var player = Player.at_minute(0)
  (keys, notice) = each(("{up}a", "The fence doesn't unhook."), ("{right}w", "Refused"))
  before = copy player.game.today
  player.press(keys)
  expect player.screen().contains(notice)
  player.press("o")
  expect not player.screen().contains(notice) and player.game.today == before
}

test "the notice about the fence lasts as long on the fast clock as on the slow" {
  var player = Player.at_minute(0)
  player.press("{each("f", "")}{up}a")
  player.wait_for(1s)
  player.press(each("", "f"))
  player.wait_for(1500ms)
  expect player.advice() == " The fence doesn't unhook."
  player.wait_for(500ms)
  expect not player.screen().contains("fence")
}

test "a refusal and its red light last about 2.7 seconds, whenever f is pressed" (
  presses_f: [Bool; 28],
  delay: u8,
  is_repeated: Bool,
) {
  set_time_limit(120s)
  var player = Player.with_bus(1)
  player.press("w{right}{right}w{right}{right}w{right}")  // The one visitor now has a long walk.
  player.skip_to(5)
  if is_repeated { player.press("w") }
  player.wait_for(Duration.from_ms(delay))
  player.press("w")
  for tenths, is_pressed in presses_f {
    if tenths <= 26 {
      expect player.advice() == " Refused: that would seal in 1 visitor."
      expect ui.highlighted_text(player.frame()).contains(":)")
    }

    if is_pressed { player.press("f") }
    player.wait_for(100ms)
  }

  expect not player.screen().contains("Refused") and ui.highlighted_text(player.frame()) == "@"
}

test "a notice waits while the clock is stopped" {
  var player = Player.at_minute(0)
  player.press("{each("f", "")}{up}a")
  player.wait_for(1s)
  stop = each(" ", "?", "q", "a small window")
  if stop.size == 1 { player.press(stop) } else { player.resize(79, 24) }
  player.wait_for(3s)
  if stop.size == 1 { player.press(" ") } else { player.resize(80, 24) }
  player.wait_for(1500ms)
  expect player.screen().contains("The fence doesn't unhook.")
  player.wait_for(500ms)
  expect not player.screen().contains("fence")
}

test "a new notice puts out a refusal's red light, and has its own full time" {
  var player = Player.at_minute(1)
  player.press("{right.repeat(7)}w")
  expect player.advice() == " Refused: that would seal in 1 visitor."
  expect player.style_of("Refused") == Style { color: :red, bold: true }
  expect player.style_of(":)") == Style { color: :red, bold: true, reverse: true }
  player.wait_for(2s)
  player.press("{up}a")
  expect player.advice() == " The fence doesn't unhook."
  expect player.style_of(":)") == Style { color: :green, bold: true }
  player.wait_for(2500ms)
  expect player.advice() == " The fence doesn't unhook."
  player.wait_for(500ms)
  expect not player.screen().contains("fence")
}
