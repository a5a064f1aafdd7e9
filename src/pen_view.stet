// Draws the pen: its ropes, the way through it, any cleanup, the visitors and the attendant.
import extra/tui { Frame, Style }
import ./app { App, Mark }
import ./day { Day }
import ./pen { Direction, Pen, Rope, Square, columns, entrance, gate, rows, switchbacks }
import ./post { Post }
import ./styles { bold, faint, mishap_style }
import ./visitor { Mood, Visitor }

// A square and one of its ropes take this many cells.
const square_width = 4
const square_height = 2

const width = columns * square_width + 1
const height = rows * square_height + 1

const rope_style = Style { color: :red }
const attendant_style = Style { color: :cyan, bold: true, reverse: true }

pub table face(mood: Mood) -> Str {
  :happy    => ":)"
  :restless => ":|"
  :cross    => ":("
  :fuming   => ":O"
}

pub table mood_style(mood: Mood) -> Style {
  :happy    => Style { color: :green, bold: true }
  :restless => Style { color: :yellow, bold: true }
  :cross    => Style { color: :magenta, bold: true }
  :fuming   => Style { color: :red, bold: true }
}

pub const cleanup_mark = "▼▼▼"
pub const closed_mark = "▒▒▒"

pub fn draw(game: App) -> Frame {
  var frame = Frame.new((width, height))
  layout = game.today.line.pen
  draw_fence(edit frame)
  draw_ropes(edit frame, layout)
  draw_way(edit frame, layout)
  draw_cleanup(edit frame, game.today)
  for each in game.today.line.visitors { draw_visitor(edit frame, game, each) }
  put_at_post(edit frame, game.attendant, "@", attendant_style)
  frame
}

fn draw_fence(edit frame: Frame) {
  rail = "─".repeat(width - 2)
  frame.put(0, 0, "╭{rail}╮", Style {})
  for row in 1..height - 1 { frame.put(0, row, "│{" ".repeat(width - 2)}│", Style {}) }
  frame.put(0, height - 1, "╰{rail}╯", Style {})
  frame.put(0, entrance.row * square_height + 1, "»", bold)
  frame.put(gate.column * square_width, 0, "╯ ↑ │", Style {})
}

fn draw_ropes(edit frame: Frame, layout: Pen) {
  for place in switchbacks { put_on_rope(edit frame, place, "┊", faint) }
  for rope in layout.ropes {
    put_on_rope(edit frame, rope, if rope is :right_of(_) { "┃" } else { "━━━" }, rope_style)
  }

  for column in 1..columns {
    for row in 1..rows {
      put_at_post(edit frame, Post { column, row }, "•", Style { color: :yellow })
    }
  }
}

// Marks the way that a newcomer would take through an empty pen.
fn draw_way(edit frame: Frame, layout: Pen) {
  var square = entrance
  while layout.steps_from(square).first() is some(next) {
    put_in_square(edit frame, square, " {arrow(square, next)}", faint)
    square = next
  }
}

fn arrow(from: Square, to: Square) -> Str {
  if to.row == from.row {
    if to.column > from.column { "→" } else { "←" }
  } else {
    if to.row > from.row { "↓" } else { "↑" }
  }
}

// The mark is on the fence above the square, since a visitor takes up all of the square itself.
fn draw_cleanup(edit frame: Frame, today: Day) {
  for square in today.timetable.marked_squares(today.minute) {
    (x, y) = corner(square)
    frame.put(x + 1, y, cleanup_mark, mishap_style)
  }

  if today.line.pen.closed is some(square) {
    put_in_square(edit frame, square, closed_mark, mishap_style)
  }
}

table symbol(mark: Mark) -> Str {
  :standing   => "!"
  :will_stand => "*"
  :overtaken  => "#"
  :plain      => " "
}

fn draw_visitor(edit frame: Frame, game: App, who: Visitor) {
  blocked_a_change =
    game.notice?.reason is some(:refused(:visitors(tickets))) and tickets.has(who.ticket)
  style = if blocked_a_change {
    Style { color: :red, bold: true, reverse: true }
  } else {
    Style { ..mood_style(who.mood()), reverse: game.forecast.has_long_wait(who.ticket) }
  }

  put_in_square(edit frame, who.square, "{face(who.mood())}{symbol(game.mark(who))}", style)
}

fn corner(square: Square) -> (Int, Int) {
  (square.column * square_width, square.row * square_height)
}

fn put_in_square(edit frame: Frame, square: Square, text: Str, style: Style) {
  (x, y) = corner(square)
  frame.put(x + 1, y + 1, text, style)
}

fn put_on_rope(edit frame: Frame, rope: Rope, text: Str, style: Style) {
  match rope {
    :right_of(square) => {
      (x, y) = corner(square)
      frame.put(x + square_width, y + 1, text, style)
    }
    :below(square) => {
      (x, y) = corner(square)
      frame.put(x + 1, y + square_height, text, style)
    }
  }
}

fn put_at_post(edit frame: Frame, at: Post, text: Str, style: Style) {
  frame.put(at.column * square_width, at.row * square_height, text, style)
}
