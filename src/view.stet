// What the screen shows, and what each key does.
import extra/term_ui as ui
import extra/tui { Frame, Key, Run, Style }
import ./app { App }
import ./briefing
import ./dashboard
import ./pen { Direction }
import ./pen_view
import ./report
import ./scenery
import ./styles { bold, faint, mishap_style }

const frame_time = 90ms
const fast_frame_time = 25ms
const notice_tick = 90ms
const screen_width = 80
const screen_height = 24
const quit_question = "Quit in the middle of the day?   y quit   n carry on"

table run_key(direction: Direction) -> Key {
  :up    => :up
  :left  => :left
  :down  => :down
  :right => :right
}

table rope_key(direction: Direction) -> Char {
  :up    => 'w'
  :left  => 'a'
  :down  => 's'
  :right => 'd'
}

// This runs again after every key or timer, so change the state only inside a handler, such as
// `if ui.is_pressed(…)` or `if ui.every(…)`.
pub fn show(edit game: App) {
  claim App.pass_frame.calls.size <= 1
  claim before App.pass_frame(now) { is_running(now) }
  claim before App.toggle_rope(now, _) { is_running(now) and not now.today.is_closed() }
  claim before App.put_ropes_back(now) { is_running(now) and not now.today.is_closed() }

  // A stopped day stays as it is, and so do the attendant and the counts behind the advice.
  claim if not is_running(old game) and not (old game).today.is_closed() {
    identical(game.today, old game.today)
      and game.attendant == old game.attendant
      and game.frame == old game.frame
      and game.notice == old game.notice
      and game.walk_back_ends == old game.walk_back_ends
      and game.is_fast == old game.is_fast
  }

  // In the middle of a day, only a y to the question quits, in a window of any size.
  spec is_mid_day = (old game).mode is not :opening and not (old game).today.is_closed()
  claim before ui.quit() {
    not is_mid_day or ((old game).is_asking_to_quit and is_typed('y') returned true)
  }

  // Only a q brings the question up, and no key swaps the day for a new one.
  claim if game.is_asking_to_quit and not (old game).is_asking_to_quit {
    is_typed('q') returned true
  }

  claim if is_mid_day { App.with_timetable never called }

  // A ride that has opened never counts as unopened again. Only a new day can start that way.
  claim if old game.mode is not :opening and game.mode is :opening {
    not is_mid_day and game.frame == 0 and game.today.minute == 0
  }

  ui.with_size((columns, rows) => {
    if not has_room(columns, rows) { return ask_for_room(edit game) }
    ui.canvas((edit frame) => {
      frame.put_frame((columns - screen_width) / 2, (rows - screen_height) / 2, scene(game))
    })

    if game.today.is_closed() { return closing_report(edit game) }
    if game.is_asking_to_quit { return ask_about_quitting(edit game) }
    match game.mode {
      :opening | :instructions => instructions(edit game)
      :paused => pause(edit game)
      :running => play(edit game)
    }
  })
}

spec fn is_running(game: App) -> Bool { game.mode is :running and not game.is_asking_to_quit }

fn has_room(columns: Size, rows: Size) -> Bool {
  claim result == (columns >= 80 and rows >= 24)

  columns >= screen_width and rows >= screen_height
}

// The clock stops too, since the player can't see the pen.
fn ask_for_room(edit game: App) {
  request = "Make the window at least {screen_width} by {screen_height} to play"
  if game.is_asking_to_quit {
    show_from_top([Run { text: quit_question, style: bold }, Run { text: "{request}." }])
    return ask_about_quitting(edit game)
  }

  ui.text("{request}, or press q to quit.")
  handle_q(edit game)
}

// Shows as much of each paragraph as fits before any of the next. With a `ui.text` for each, they
// would share the rows, and all be cut short.
fn show_from_top(paragraphs: [Run]) {
  ui.canvas((edit frame) => {
    lines = paragraphs.flat_map(paragraph => tui.wrap([paragraph], frame.columns))
    for row, line in lines { frame.put_row(0, row, line) }
  })
}

// While a day is being played, q asks first, and at other times it quits. Each screen has to call
// this itself, since a dialog hides the keys from all that's outside it.
fn handle_q(edit game: App) {
  if not is_typed('q') { return }
  is_being_played = game.mode is not :opening and not game.today.is_closed()
  if is_being_played { game.is_asking_to_quit = true } else { ui.quit() }
}

fn ask_about_quitting(edit game: App) {
  if is_typed('y') { ui.quit() }
  if is_typed('n') or ui.is_pressed(:char(' ')) or ui.is_pressed(:escape) {
    game.is_asking_to_quit = false
  }
}

fn instructions(edit game: App) {
  ui.dialog("briefing", "Mind the Ropes, day {game.seed}", width: :fixed(76), () => {
    ui.column(gap: 1, padding: (2, 1), () => briefing.show(game.page, game.level))
    action = if game.mode is :opening { "open the ride" } else { "carry on" }
    other_page = if game.page is :basics { "→ levels and mishaps" } else { "← how to play" }
    ui.label("{other_page}   space {action}   q quit", style: faint, align: :center)
    if ui.is_pressed(:right) { game.page = :levels }
    if ui.is_pressed(:left) { game.page = :basics }
    handle_q(edit game)
    if is_told_to_carry_on() { (game.mode, game.page) = (:running, :basics) }
  })
}

fn pause(edit game: App) {
  if is_told_to_carry_on() { game.mode = :running }
  if ui.is_pressed(:char('?')) { game.mode = :instructions }
  handle_q(edit game)
}

fn play(edit game: App) {
  // q and the ropes come first, since what follows may close the day or pause it.
  handle_q(edit game)
  if game.is_asking_to_quit { return }
  for direction in Direction.all {
    if ui.is_pressed(run_key(direction)) { game.run(direction) }
    if is_typed(rope_key(direction)) { game.toggle_rope(direction) }
  }

  if is_typed('o') { game.put_ropes_back() }
  period = if game.is_fast { fast_frame_time } else { frame_time }
  if ui.every("frame", period) { game.pass_frame() }
  if game.notice is not none and ui.every("notice", notice_tick) { game.age_notice(notice_tick) }
  if ui.is_pressed(:char(' ')) { game.mode = :paused }
  if ui.is_pressed(:char('?')) { game.mode = :instructions }
  if is_typed('f') { game.is_fast = not game.is_fast }
}

// No key that runs or hooks does anything here, so a player who's still busy can't dismiss it.
fn closing_report(edit game: App) {
  ui.dialog("report", "Closing time, day {game.seed}", width: :fit, () => {
    ui.column(padding: (2, 1), () => {
      for line in report.lines(game.today) { ui.label(line) }
    })

    // One more row would make the box tall enough to cut through the ride's name.
    keys = "n next day at level {game.next_level()}   r this day again   q quit"
    ui.label(keys, style: faint, align: :center)
    if is_typed('n') { game = game.next_day() }
    if is_typed('r') { game = App.new(game.seed, game.level) }
    handle_q(edit game)
  })
}

fn is_told_to_carry_on() -> Bool { ui.is_pressed(:char(' ')) or ui.is_pressed(:enter) }

// Caps Lock makes no difference.
fn is_typed(letter: Char) -> Bool {
  ui.is_pressed(:char(letter)) or ui.is_pressed(:char(letter.upper_ascii()))
}

// The instructions are put away during the question, since they'd cover it.
fn is_box_up(game: App) -> Bool {
  game.today.is_closed() or (game.mode is :opening | :instructions and not game.is_asking_to_quit)
}

fn scene(game: App) -> Frame {
  var frame = Frame.new((screen_width, screen_height))
  frame.put(1, 0, "MIND THE ROPES", bold)
  frame.put(16, 0, dashboard.header(game), Style {})
  frame.put_frame(0, 1, scenery.coaster(game))

  // A box would cut through the rest, and has its own line of keys.
  if is_box_up(game) { return frame }
  frame.put_frame(1, 6, scenery.bus_stop(game.today))
  frame.put_frame(1, 11, scenery.midway(game.today))
  frame.put_frame(14, 6, pen_view.draw(game))
  frame.put(64, 6, "Level {game.level}", Style { color: :cyan })
  frame.put_frame(64, 7, dashboard.tallies(game.today))
  frame.put(1, 19, dashboard.announcement(game.today), mishap_style)
  (advice, style) = dashboard.line_of_advice(game)
  frame.put(1, 20, advice, style)
  (keys, keys_style) = line_of_keys(game)
  frame.put(1, 22, keys, keys_style)
  frame
}

// When this is the only sign that the clock has stopped, it isn't faint.
fn line_of_keys(game: App) -> (Text, Style) {
  if game.is_asking_to_quit { return (quit_question, bold) }
  if game.mode is :paused {
    return ("Paused.   space carry on   ? instructions   q quit", bold)
  }

  speed = if game.is_fast { "slower" } else { "faster" }
  ("arrows run   w a s d ropes   o reset   f {speed}   space pause   ? help   q quit", faint)
}
