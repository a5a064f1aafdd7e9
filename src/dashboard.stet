// The words and numbers around the pen: the clock, the tallies, the mishaps and a line of advice.
import extra/tui { Frame, Style }
import ./app { App, Notice }
import ./day { Day, allows, seats }
import ./line { distance }
import ./mishap { Mishap }
import ./pen { Pen, Rope, Square, entrance, switchbacks }
import ./score
import ./timetable { closing_time }
import ./turn { steps_left }

const opening_hour = 10
const timeline_width = 40
const tally_width = 15
const crew_advice = "The crew is waiting. Open a way round the marked square, and keep it clear."
const hook_advice = "Those marked * will have to stand. Hook a rope in front of the first of them."

const no_switchback_advice =
  "Those marked * will have to stand. No switchback is left to add for them."

const unhook_advice = "The cars are leaving half empty. Unhook the switchbacks that nobody is in."

const careful_unhook_advice =
  "The cars are leaving half empty. Unhook empty switchbacks, except by the ▼▼▼."

pub fn clock(minute: Int) -> Text {
  hour = opening_hour + minute / 60
  "{(hour + 11) % 12 + 1}:{(minute % 60).zero_pad(2)} {if hour < 12 { "am" } else { "pm" }}"
}

pub fn header(game: App) -> Text {
  done = game.today.minute * timeline_width / closing_time
  timeline = "━".repeat(done) + "─".repeat(timeline_width - done)
  "{clock(game.today.minute).pad_start(8)} {timeline} closes {clock(closing_time)}"
}

pub fn tallies(today: Day) -> Frame {
  var frame = Frame.new((tally_width, 12))
  put_tally(edit frame, 0, "Score", score.points(today), Style { bold: true })
  put_tally(edit frame, 2, "Riders", today.boarding.order.size, Style { color: :green })
  put_tally(edit frame, 3, "Spills", today.spills, warning_if_any(today.spills))
  grievances = today.boarding.grievances
  put_tally(edit frame, 4, "Grievances", grievances, warning_if_any(grievances))
  put_tally(edit frame, 5, "Empty seats", score.empty_seats(today), Style {})
  put_tally(edit frame, 7, "In line", today.line.visitors.size, Style {})
  put_tally(edit frame, 8, "Walk", walk_length(today.line.pen), Style {})
  if today.timetable.next_bus(today.minute) is some(bus) {
    put_tally(edit frame, 10, "Next bus of", bus.passengers, Style { color: :yellow })
    frame.put(0, 11, "in {bus.arrives - today.minute} min", Style { color: :yellow })
  } else {
    frame.put(0, 10, "No more buses", Style { dim: true })
  }

  frame
}

fn put_tally(edit frame: Frame, row: Int, label: Str, value: Int, style: Style) {
  frame.put(0, row, "{label}{"{value}".pad_start(tally_width - label.size)}", style)
}

fn warning_if_any(count: Int) -> Style {
  Style { color: if count > 0 { :red } else { :usual } }
}

fn walk_length(layout: Pen) -> Size {
  layout.distances.get(entrance) else panic("the entrance always has a way to the ride")
}

// Returns the line that warns of mishaps, which is empty if none is announced.
pub fn announcement(today: Day) -> Text {
  today.timetable.announced(today.minute).map(announce).join("   ")
}

fn announce(coming: Mishap) -> Text {
  times = "{clock(coming.starts)} to {clock(coming.ends())}"
  match coming.kind {
    :cleanup(square) => "Cleanup in column {square.column + 1}, {times}."
    :held_train => "Train held {times}."
  }
}

// Returns what most needs the player's attention.
pub fn advice(game: App) -> (Text, Style) {
  // Only a notice comes before the reason for a spill.
  claim if game.notice is none {
    if any each in game.today.line.visitors { each.square == entrance and each.is_standing } {
      result.0 == "The entrance is jammed! Whoever comes now spills onto the midway."
    } else {
      (result.0 == "Someone spilled, because the line walked back through the entrance.")
        == (game.today.minute < game.walk_back_ends)
    }
  }

  // Only those come before the waiting crew.
  claim (result.0 == "The crew is waiting. Open a way round the marked square, and keep it clear.")
    == (game.today.is_crew_waiting()
      and game.notice is none
      and not game.today.line.is_jammed()
      and game.today.minute >= game.walk_back_ends)

  // It asks for a rope only if a switchback would help, and gives up only if none would.
  claim if result.0
      == "Those marked * will have to stand. Hook a rope in front of the first of them." {
    any rope: Rope { would_help(game, rope) }
  }

  claim if result.0 == "Those marked * will have to stand. No switchback is left to add for them." {
    every rope: Rope { not would_help(game, rope) }
  }

  // The advice to unhook is never about a ┊ beside a marked square. Some other one is hooked, and
  // the exception is spelled out just when there's a mark.
  spec says_to_spare =
    result.0 == "The cars are leaving half empty. Unhook empty switchbacks, except by the ▼▼▼."
  claim if result.0.starts_with("The cars") {
    says_to_spare == any square: Square { is_marked(game.today, square) }
  }

  claim if result.0.starts_with("The cars") {
    any rope in game.today.line.pen.ropes {
      is_dotted(rope) and every square: Square {
        not (is_marked(game.today, square) and is_beside(rope, square))
      }
    }
  }

  // All is well only if everyone in line is on course to ride.
  claim if result.0 == "All is well." { game.forecast.shut_out == 0 }

  if game.notice is some(notice) { return (describe(notice), Style { color: :red, bold: true }) }
  today = game.today
  marks = today.line.visitors.map(each => game.mark(each))
  marked = today.timetable.marked_squares(today.minute)
  prove if marked.first() is some(square) { is_marked(today, square) }
  warning = Style { color: :yellow }
  if today.line.is_jammed() {
    ("The entrance is jammed! Whoever comes now spills onto the midway.", Style { color: :red })
  } else if today.minute < game.walk_back_ends {
    ("Someone spilled, because the line walked back through the entrance.", Style { color: :red })
  } else if today.is_crew_waiting() {
    (crew_advice, Style { color: :red })
  } else if marks.has(:will_stand) {
    (if can_add_switchback(game) { hook_advice } else { no_switchback_advice }, warning)
  } else if marks.has(:overtaken) {
    ("Those marked # were overtaken. Let a switchback empty before you unhook it.", warning)
  } else if marks.has(:standing) {
    ("Those marked ! are standing still, which sours their mood.", warning)
  } else if is_running_light(today) and today.line.pen.has_switchback_hooked(away_from: marked) {
    (if marked.is_empty() { unhook_advice } else { careful_unhook_advice }, warning)
  } else if game.forecast.shut_out > 0 {
    shut_out = game.forecast.shut_out.with_noun("visitor", "visitors")
    ("Closing time will shut out {shut_out}.", warning)
  } else {
    ("All is well.", Style { dim: true })
  }
}

// This is an unhooked ┊. Hooking it is allowed, and lengthens the way of someone who's shown
// with *.
spec fn would_help(game: App, rope: Rope) -> Bool {
  layout = game.today.line.pen
  is_dotted(rope)
    and not layout.ropes.has(rope)
    and allows(game.today, layout.toggled(rope))
    and any each in game.today.line.visitors {
      game.mark(each) is :will_stand
        and steps_left(layout.toggled(rope), each) > steps_left(layout, each)
    }
}

// The square has ▼▼▼ above it.
spec fn is_marked(today: Day, square: Square) -> Bool {
  any each in today.timetable.mishaps {
    each.kind == :cleanup(square) and each.starts - 30 <= today.minute < each.starts + 60
  }
}

// The rope's place is one of the six ┊.
spec fn is_dotted(rope: Rope) -> Bool {
  rope is :right_of(left) and left.row == 0 and left.column % 2 == 0
}

spec fn is_beside(rope: Rope, square: Square) -> Bool {
  rope is :right_of(left) and left.row == square.row and 0 <= square.column - left.column <= 1
}

fn can_add_switchback(game: App) -> Bool {
  claim result == any rope: Rope { would_help(game, rope) }

  switchbacks.any(rope => lengthens_way_for_star(game, rope))
}

// Tries to hook the rope on a copy of the line, so that it's refused just as the player's would be.
fn lengthens_way_for_star(game: App, rope: Rope) -> Bool {
  claim if is_dotted(rope) { result == would_help(game, rope) }

  now = game.today.line
  if now.pen.ropes.has(rope) { return false }
  var tried = copy now
  tried.toggle(rope) catch _ { return false }
  now.visitors.any(each => {
    game.mark(each) is :will_stand and distance(tried.pen, each) > distance(now.pen, each)
  })
}

// A crowd may have come since the last train left, and a switchback that's still empty may be for
// them. So everyone who's waiting has to fit on the next train too.
fn is_running_light(today: Day) -> Bool {
  last = today.departed.last() else return false
  2 * last.size <= seats and today.loading.size + today.line.visitors.size <= seats
}

fn describe(notice: Notice) -> Text {
  match notice {
    :fence => "The fence doesn't unhook."
    :refused(:entrance) => "Refused: that would cut the entrance off from the ride."
    :refused(:visitors(tickets)) =>
      "Refused: that would seal in {tickets.size.with_noun("visitor", "visitors")}."
  }
}
