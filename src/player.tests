// The helpers of every test that presses keys and reads the screen. A Player runs the view in a
// Session, which needs no terminal.
import random
import extra/term_ui as ui
import extra/tui { Frame, Style }
import ./app { App }
import ./dashboard
import ./fixtures { game_with_bus, run_game_until, slow_frame }
import ./level { Level }
import ./pen
import ./pen_view
import ./timetable { Timetable, closing_time }
import ./view

pub const up = "\x1b[A"
pub const down = "\x1b[B"
pub const right = "\x1b[C"
pub const left = "\x1b[D"
pub const escape = "\x1b"

pub const fence_row = 6
const announcement_row = 19
const advice_row = 20
pub const keys_row = 22
pub const question = " Quit in the middle of the day?   y quit   n carry on"
pub const paused_keys = " Paused.   space carry on   ? instructions   q quit"
pub const walked_back = " Someone spilled, because the line walked back through the entrance."
pub const jammed = " The entrance is jammed! Whoever comes now spills onto the midway."

pub const crew_waiting =
  " The crew is waiting. Open a way round the marked square, and keep it clear."

pub const starred = " Those marked * will have to stand. Hook a rope in front of the first of them."
pub const none_left = " Those marked * will have to stand. No switchback is left to add for them."
pub const overtaken = " Those marked # were overtaken. Let a switchback empty before you unhook it."
pub const standing = " Those marked ! are standing still, which sours their mood."
pub const all_well = " All is well."
pub const unhook = " The cars are leaving half empty. Unhook the switchbacks that nobody is in."

pub const unhook_others =
  " The cars are leaving half empty. Unhook empty switchbacks, except by the ▼▼▼."

pub data Player { game: App, session: ui.Session }

// ---- Starting ----

pub fn Player.of(take game: App) -> Player {
  var player = Player { game, session: ui.Session.new((80, 24)) }
  _ = player.screen()
  player
}

// A player whose day has one bus, which arrives four minutes after opening.
pub fn Player.with_bus(passengers: Int) -> Player { Player.of(game_with_bus(passengers)) }

// A player who has just started the program with `--day 42`, which is the day of the owner's cases.
pub fn Player.at_opening(level: Level = 1) -> Player {
  var game = App.new(42, level)
  game.mode = :opening
  Player.of(game)
}

// One who has opened that day's ride, and touched nothing until this minute.
pub fn Player.at_minute(minute: Int, level: Level = 1) -> Player {
  var player = Player.at_opening(level)
  player.press(" ")
  player.skip_to(minute)
  player
}

// Hooks the first switchback at opening, and unhooks it at this minute, while it's in use.
pub fn Player.unhooking_at(minute: Int) -> Player {
  var player = Player.at_minute(0)
  player.press("w")
  player.skip_to(minute)
  player.press("w")
  player
}

// A player who hooks this many switchbacks at 10:00, from the entrance on.
pub fn Player.hooking_first(count: Int) -> Player {
  var player = Player.at_minute(0)
  player.press("w" + "{right}{right}w".repeat(count - 1))
  player
}

// At 10:30 on day 136, presses these keys, opens a way round the marked square and ropes it off.
pub fn Player.roping_off(first_keys: Str) -> Player {
  var player = Player.of(App.new(136, 2))
  player.skip_to(30)
  player.press("{first_keys}{right.repeat(6)}sw{right}s{left}")
  player
}

// A player at the report of a day with just three stars: seven rode happily, and two came too late.
pub fn Player.with_three_stars(level: Level) -> Player {
  schedule = Timetable { strollers: [0, 20, 40, 60, 80, 100, 120, 598, 599] }
  var player = Player.of(App.with_timetable(42, schedule, level))
  player.skip_to(closing_time)
  player.expect_whole(["★★★☆☆"])
  player
}

// ---- Acting ----

pub fn Player.press(edit self, keys: Str) {
  @session.send_keys(keys)
  _ = @screen()
}

pub fn Player.resize(edit self, columns: Int, rows: Int) {
  @session.resize((columns, rows))
  _ = @screen()
}

// From the post where the attendant starts, opens a way round the square of day 42's first cleanup.
pub fn Player.open_way_round(edit self) { @press("{right}{right}s{right}s") }

// Runs to a post in the top two rows, where the visitors are, and tries one of its ropes.
pub fn Player.try_any_rope(edit self, edit rng: random.Rng) {
  (column, row) = (rng.below(13), rng.below(2))
  while @game.attendant.column != column {
    @game.run(if @game.attendant.column < column { :right } else { :left })
  }

  if @game.attendant.row != row {
    @game.run(if row == 0 { :up } else { :down })
  }

  @press(["w", "a", "s", "d"][rng.below(4)])
}

// ---- Passing time ----
// To get to a time of day, use `skip_to`, which is much the quickest. It goes round the view, so it
// moves even a stopped clock. To test whether the clock runs, use `wait_minutes`, and to test
// something that's timed in seconds, or on the fast clock, use `wait_for`.

// Moves the game on to this minute since opening, and draws only that.
pub fn Player.skip_to(edit self, minute: Int) {
  run_game_until(edit @game, minute)
  _ = @screen()
}

// Moves the game on so that the day's last frame comes together with the next key.
pub fn Player.skip_to_last_frame(edit self) {
  while @game.frame < 600 * app.frames_per_minute - 1 { @game.pass_frame() }
  @session.advance(slow_frame)
}

// Runs the view for as long as this many park minutes take on the slow clock.
pub fn Player.wait_minutes(edit self, minutes: Int) {
  for _ in 0..minutes * app.frames_per_minute {
    @session.advance(slow_frame)
    _ = @screen()
  }
}

// Runs the view for this long, in steps that are shorter than a frame at either speed.
pub fn Player.wait_for(edit self, time: Duration) {
  for _ in 0..time.ms() / 10 {
    @session.advance(10ms)
    _ = @screen()
  }
}

// ---- Reading the screen ----

pub fn Player.frame(edit self) -> Frame {
  edit game = @game
  @session.render((edit provider) => with ui.View = edit provider { view.show(edit game) })
}

pub fn Player.screen(edit self) -> Text { @frame().text() }

// Returns the number at the end of the row on which this tally is shown.
pub fn Player.tally(edit self, label: Str) -> Int? {
  row = try @screen().lines().first_where(line => line.contains("{label} "))
  (try row.words().last()).to_int()
}

pub fn Player.advice(edit self) -> Text { @screen().lines()[advice_row] }

// Returns the style of the first place on the screen that shows this text.
pub fn Player.style_of(edit self, text: Str) -> Style? {
  @frame().runs().flat_map(row => row).first_where(run => run.text.contains(text.trim()))?.style
}

pub fn Player.announcement(edit self) -> Text { @screen().lines()[announcement_row].trim() }

// The column whose square is marked for a cleanup, counting the entrance as 1.
pub fn Player.marked_column(edit self) -> Int? {
  (before, some(after)) = @screen().lines()[fence_row].cut_text("▼▼▼") else return none
  expect not after.contains("▼") and before.char_count() % 4 == 3
  (before.char_count() - 11) / 4
}

pub fn Player.is_closed_off(edit self) -> Bool { @screen().contains("▒▒▒") }

pub fn Player.pen_picture(self) -> Text { pen_view.draw(@game).text().replace("@", "•") }

// The steps from the entrance to the ride, whether or not the Walk tally is in sight.
pub fn Player.way(self) -> Size? { @game.today.line.pen.distances.get(pen.entrance) }

// ---- Expecting ----

// Expects each of these to be on the screen, with nothing cut off.
pub fn Player.expect_whole(edit self, texts: [Text]) {
  screen = @screen()
  for text in texts { expect screen.contains(text) }
}

// Expects the screen to be as it was before, apart from its line of keys.
pub fn Player.expect_only_new_keys(edit self, before: Str, keys: Str) {
  var expected = before.lines()
  expected[keys_row] = keys
  expect @screen().lines() == expected
}

// Waits for each minute from `first` through `last`, and expects this advice in it. If `spills` is
// given, it has the number who have spilled by each of those minutes.
pub fn Player.expect_advice(edit self, first: Int, last: Int, advice: Str, spills: [Int] = []) {
  var spilled = List<Int>()
  for minute in first..=last {
    @wait_minutes(minute - @game.today.minute)
    expect @game.today.minute == minute and @advice() == advice
    spilled.push(@game.today.spills)
  }

  expect spills.is_empty() or spilled == spills
}

// Lets the clock run to each minute, and expects this tally then.
pub fn Player.expect_tallies(edit self, label: Str, expected: [(Int, Int)]) {
  for (minute, value) in expected {
    @skip_to(minute)
    expect @tally(label) == value
  }
}

// Lets the day end, and expects these lines in the report, however they're spaced.
pub fn Player.expect_report(edit self, lines: [Text]) {
  @skip_to(closing_time)
  words = @screen().words().list().join(" ")
  for line in lines { expect words.contains(" {line} ") }
}

// Outside the box are the whole top line, perhaps the ride's whole name, and no other letter or
// digit, apart from the mouth of a fuming rider.
pub fn Player.expect_no_scraps(edit self, title: Str) {
  outside = outside_box(@screen(), title)
  top_line = "MIND THE ROPES {dashboard.header(@game)}"
  expect outside.contains(top_line)
  rest = outside.replace(top_line, "").replace("THE WHIP", "").replace("O", "")
  expect rest.bytes.all(byte => not byte.is_letter() and not byte.is_digit())
}

// Returns the screen without the box that has this title.
fn outside_box(screen: Str, title: Str) -> Text {
  lines = screen.lines()
  top = lines.find_where(line => line.contains("╭ {title}")) else panic("no box has that title")
  first = lines[top].cut_text("╭ {title}").0.char_count()
  var rows = lines.map(line => line.char_list())
  last = first + (rows[top][first..].find('╮') else panic("the box has no corner"))
  for edit row in rows[top..] {
    is_bottom = row[first] == '╰'
    row.remove_range(first, last + 1)
    if is_bottom { break }
  }

  rows.map(row => row.map(cell => "{cell}").join("")).join("\n")
}
