// What the screen shows, and what each key does.
import extra/term_ui as ui
import extra/tui { Frame, Key, Style }
import ./app { App }
import ./dashboard
import ./pen { Direction }
import ./pen_view
import ./report
import ./scenery

const frame_time = 90ms
const faint = Style { dim: true }

table run_key(direction: Direction) -> Key {
  :up    => :up
  :left  => :left
  :down  => :down
  :right => :right
}

table rope_key(direction: Direction) -> Char {
  :up    => 'w'
  :left  => 'a'
  :down  => 's'
  :right => 'd'
}

// This runs again after every key or timer, so change the state only inside a handler, such as
// `if ui.is_pressed(…)` or `if ui.every(…)`.
pub fn show(edit game: App) {
  ui.canvas((edit frame) => draw(edit frame, game))
  if game.today.is_closed() { closing_report(edit game) } else { play(edit game) }
}

fn play(edit game: App) {
  if ui.every("frame", frame_time) { game.pass_frame() }
  for direction in Direction.all {
    if ui.is_pressed(run_key(direction)) { game.run(direction) }
    if is_typed(rope_key(direction)) { game.toggle_rope(direction) }
  }

  if is_typed('q') { ui.quit() }
}

// No key that runs or hooks does anything here, so a player who's still busy can't dismiss it.
fn closing_report(edit game: App) {
  ui.dialog("report", "Closing time, day {game.seed}", width: :fixed(62), () => {
    ui.column(padding: (2, 1), () => {
      for line in report.lines(game.today) { ui.label(line) }
    })

    ui.label("n next day   r this day again   q quit", style: faint, align: :center)
    if is_typed('n') { game = game.next_day() }
    if is_typed('r') { game = App.new(game.seed) }
    if is_typed('q') { ui.quit() }
  })
}

// Caps Lock makes no difference.
fn is_typed(letter: Char) -> Bool {
  ui.is_pressed(:char(letter)) or ui.is_pressed(:char(letter.upper_ascii()))
}

fn draw(edit frame: Frame, game: App) {
  frame.put(1, 0, "MIND THE ROPES", Style { bold: true })
  frame.put(16, 0, dashboard.header(game), Style {})
  frame.put_frame(0, 1, scenery.coaster(game))
  frame.put_frame(1, 6, scenery.bus_stop(game.today))
  frame.put_frame(1, 11, scenery.midway(game.today))
  frame.put_frame(14, 6, pen_view.draw(game))
  frame.put_frame(64, 7, dashboard.tallies(game.today))
  (advice, style) = dashboard.advice(game)
  frame.put(1, 20, advice, style)
  frame.put(1, 23, "arrows run   w a s d hook or unhook   q quit", faint)
}
