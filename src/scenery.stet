// Draws what's around the pen: the coaster, the bus stop and the midway.
import extra/tui { Frame, Style }
import ./app { App, frames_per_minute }
import ./day { Day }
import ./pen_view { face, mood_style }
import ./styles { faint, mishap_style }
import ./train { Train, minutes_between_trains, seats }

// The height of the track in each column. Trains leave the station to the left.
const track = "00001122333322110000112222110000011223333332222111100000000000000000000000000000"
const coaster_height = 5
const station_column = 54
const seat_width = 3

const side_width = 13
const midway_rows = 7

// A bus is in sight for this many minutes before it opens its door.
const approach_minutes = 10

pub fn coaster(game: App) -> Frame {
  var frame = Frame.new((track.size, coaster_height))
  draw_track(edit frame)
  frame.put(station_column, 1, "▗▄▄▄ THE WHIP ▄▄▄▖", Style { color: :cyan })

  is_held = game.today.timetable.is_train_held(game.today.minute)
  if is_held { frame.put(station_column + 7, 2, "HELD", mishap_style) }

  // As a train leaves, the next hurries in from the right.
  since_departure = game.frame % (minutes_between_trains * frames_per_minute)
  if not is_held and game.today.departed.last() is some(train) {
    draw_train(edit frame, station_column - 3 * since_departure, train)
    draw_train(edit frame, station_column + max(21 - 3 * since_departure, 0), game.today.loading)
  } else {
    draw_train(edit frame, station_column, game.today.loading)
  }

  frame
}

// Returns the row that the track is on, or none beyond its ends.
fn track_row(column: Int) -> Int? { coaster_height - 1 - Int((try track.get(column)) - '0') }

fn draw_track(edit frame: Frame) {
  style = Style { color: :blue }
  for column in 0..track.size {
    row = track_row(column) else panic("the column is on the track")
    next = track_row(column + 1) else row
    if column % 2 == 0 {
      for below in row + 1..coaster_height { frame.put(column, below, "╎", faint) }
    }

    frame.put(column, row, if next < row { "╯" } else if next > row { "╮" } else { "─" }, style)
    if next != row {
      frame.put(column, next, if next < row { "╭" } else { "╰" }, style)
    }
  }
}

fn draw_train(edit frame: Frame, front: Int, train: Train) {
  for seat in 0..seats {
    column = front + seat * seat_width
    row = min(track_row(column) else continue, track_row(column + 2) else continue) - 1
    match train.get(seat) {
      some(mood) => frame.put(column, row, face(mood), mood_style(mood))
      none => frame.put(column, row, "└┘", Style {})
    }
  }
}

// The bus that's unloading or pulling in, with the number of people on board.
pub fn bus_stop(today: Day) -> Frame {
  var frame = Frame.new((side_width, 3))
  if today.timetable.bus_unloading(today.minute) is some(bus) {
    draw_bus(edit frame, 0, bus.leaves() - today.minute)
  } else if today.timetable.next_bus(today.minute) is some(bus)
      and bus.arrives - today.minute <= approach_minutes {
    draw_bus(edit frame, today.minute - bus.arrives, bus.passengers)
  } else {
    frame.put(3, 1, "bus stop", faint)
  }

  frame
}

fn draw_bus(edit frame: Frame, column: Int, on_board: Int) {
  body = ["╭─┬─┬─┬─┬──╮", "│ TOURS {"{on_board}".pad_start(2)} │", "╰─O──────O─╯"]
  for row, text in body { frame.put(column, row, text, Style { color: :yellow }) }
}

// Those who have spilled mill about here for the rest of the day.
pub fn midway(today: Day) -> Frame {
  var frame = Frame.new((side_width, midway_rows + 1))
  spots = side_width * midway_rows
  for person in 0..min(today.spills, spots) {
    // The stride shares no factor with the number of spots, so everyone gets their own.
    spot = (person * 37 + 11) % spots
    glyph = if (today.minute + person) / 3 % 4 == 0 { "ö" } else { "o" }
    frame.put(spot % side_width, spot / side_width, glyph, Style { color: :red })
  }

  frame.put(0, midway_rows, "╌╌ midway ╌╌", faint)
  frame
}
