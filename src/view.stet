// What the screen shows, and what each key does.
import extra/term_ui as ui
import extra/tui { Frame, Key, Style }
import ./app { App }
import ./briefing
import ./dashboard
import ./pen { Direction }
import ./pen_view
import ./report
import ./scenery

const frame_time = 90ms
const fast_frame_time = 25ms
const screen_width = 80
const screen_height = 24
const faint = Style { dim: true }

table run_key(direction: Direction) -> Key {
  :up    => :up
  :left  => :left
  :down  => :down
  :right => :right
}

table rope_key(direction: Direction) -> Char {
  :up    => 'w'
  :left  => 'a'
  :down  => 's'
  :right => 'd'
}

// This runs again after every key or timer, so change the state only inside a handler, such as
// `if ui.is_pressed(…)` or `if ui.every(…)`.
pub fn show(edit game: App) {
  claim App.pass_frame.calls.size <= 1
  claim before App.pass_frame(now) { not now.is_paused }
  claim before App.toggle_rope(now, _) { not now.is_paused and not now.today.is_closed() }

  ui.with_size((columns, rows) => {
    if columns < screen_width or rows < screen_height { return ask_for_room() }
    ui.canvas((edit frame) => {
      frame.put_frame((columns - screen_width) / 2, (rows - screen_height) / 2, scene(game))
    })

    if game.today.is_closed() {
      closing_report(edit game)
    } else if game.is_paused {
      pause(edit game)
    } else {
      play(edit game)
    }
  })
}

// The clock stops too, since the player can't see the pen.
fn ask_for_room() {
  ui.text("Make the window at least {screen_width} by {screen_height} to play, or press q to quit.")
  if is_typed('q') { ui.quit() }
}

fn pause(edit game: App) {
  ui.dialog("briefing", "Mind the Ropes, day {game.seed}", width: :fixed(72), () => {
    ui.column(gap: 1, padding: (2, 1), () => briefing.show())
    action = if game.frame == 0 { "open the ride" } else { "carry on" }
    ui.label("space {action}   q quit", style: faint, align: :center)
    if ui.is_pressed(:char(' ')) or ui.is_pressed(:enter) { game.is_paused = false }
    if is_typed('q') { ui.quit() }
  })
}

fn play(edit game: App) {
  // The ropes come first, since what follows may close the day or pause it.
  for direction in Direction.all {
    if ui.is_pressed(run_key(direction)) { game.run(direction) }
    if is_typed(rope_key(direction)) { game.toggle_rope(direction) }
  }

  period = if game.is_fast { fast_frame_time } else { frame_time }
  if ui.every("frame", period) { game.pass_frame() }
  if ui.is_pressed(:char(' ')) { game.is_paused = true }
  if is_typed('f') { game.is_fast = not game.is_fast }
  if is_typed('q') { ui.quit() }
}

// No key that runs or hooks does anything here, so a player who's still busy can't dismiss it.
fn closing_report(edit game: App) {
  ui.dialog("report", "Closing time, day {game.seed}", width: :fit, () => {
    ui.column(padding: (2, 1), () => {
      for line in report.lines(game.today) { ui.label(line) }
    })

    ui.label("n next day   r this day again   q quit", style: faint, align: :center)
    if is_typed('n') { game = game.next_day() }
    if is_typed('r') { game = App.new(game.seed) }
    if is_typed('q') { ui.quit() }
  })
}

// Caps Lock makes no difference.
fn is_typed(letter: Char) -> Bool {
  ui.is_pressed(:char(letter)) or ui.is_pressed(:char(letter.upper_ascii()))
}

fn scene(game: App) -> Frame {
  var frame = Frame.new((screen_width, screen_height))
  frame.put(1, 0, "MIND THE ROPES", Style { bold: true })
  frame.put(16, 0, dashboard.header(game), Style {})
  frame.put_frame(0, 1, scenery.coaster(game))
  frame.put_frame(1, 6, scenery.bus_stop(game.today))
  frame.put_frame(1, 11, scenery.midway(game.today))
  frame.put_frame(14, 6, pen_view.draw(game))
  frame.put_frame(64, 7, dashboard.tallies(game.today))
  (advice, style) = dashboard.advice(game)
  frame.put(1, 20, advice, style)
  speed = if game.is_fast { "slower" } else { "faster" }
  frame.put(
    1,
    22,
    "arrows run   w a s d hook or unhook   f {speed}   space pause and help   q quit",
    faint,
  )
  frame
}
