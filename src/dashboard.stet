// The words and numbers around the pen: the clock, the tallies, the mishaps and a line of advice.
import extra/tui { Frame, Style }
import ./advice { Advice, most_pressing }
import ./app { App }
import ./day { Day }
import ./mishap { Mishap }
import ./pen { Pen, entrance }
import ./score
import ./styles { bold, faint }
import ./timetable { closing_time }

const opening_hour = 10
const timeline_width = 40
const tally_width = 15

pub fn clock(minute: Int) -> Text {
  hour = opening_hour + minute / 60
  "{(hour + 11) % 12 + 1}:{(minute % 60).zero_pad(2)} {if hour < 12 { "am" } else { "pm" }}"
}

pub fn header(game: App) -> Text {
  done = game.today.minute * timeline_width / closing_time
  timeline = "━".repeat(done) + "─".repeat(timeline_width - done)
  "{clock(game.today.minute).pad_start(8)} {timeline} closes {clock(closing_time)}"
}

pub fn tallies(today: Day) -> Frame {
  var frame = Frame.new((tally_width, 12))
  put_tally(edit frame, 0, "Score", score.points(today), bold)
  put_tally(edit frame, 2, "Riders", today.boarding.order.size, Style { color: :green })
  put_tally(edit frame, 3, "Spills", today.spills, warning_if_any(today.spills))
  grievances = today.boarding.grievances
  put_tally(edit frame, 4, "Grievances", grievances, warning_if_any(grievances))
  put_tally(edit frame, 5, "Empty seats", score.empty_seats(today), Style {})
  put_tally(edit frame, 7, "In line", today.line.visitors.size, Style {})
  put_tally(edit frame, 8, "Walk", walk_length(today.line.pen), Style {})
  if today.timetable.next_bus(today.minute) is some(bus) {
    put_tally(edit frame, 10, "Next bus of", bus.passengers, Style { color: :yellow })
    frame.put(0, 11, "in {bus.arrives - today.minute} min", Style { color: :yellow })
  } else {
    frame.put(0, 10, "No more buses", faint)
  }

  frame
}

fn put_tally(edit frame: Frame, row: Int, label: Str, value: Int, style: Style) {
  frame.put(0, row, "{label}{"{value}".pad_start(tally_width - label.size)}", style)
}

fn warning_if_any(count: Int) -> Style {
  Style { color: if count > 0 { :red } else { :usual } }
}

fn walk_length(layout: Pen) -> Size {
  layout.distances.get(entrance) else panic("the entrance always has a way to the ride")
}

// Returns the line that warns of mishaps, which is empty if none is announced.
pub fn announcement(today: Day) -> Text {
  today.timetable.announced(today.minute).map(announce).join("   ")
}

fn announce(coming: Mishap) -> Text {
  times = "{clock(coming.starts)} to {clock(coming.ends())}"
  match coming.kind {
    :cleanup(square) => "Cleanup in column {square.column + 1}, {times}."
    :held_train => "Train held {times}."
  }
}

pub fn line_of_advice(game: App) -> (Text, Style) {
  // This carries the claims about which advice is due on to the words that are drawn.
  claim reads_as(result.0, most_pressing(game))

  due = most_pressing(game)
  (words_for(due), style_for(due))
}

fn words_for(due: Advice) -> Text {
  match due {
    :notice(:fence) => "The fence doesn't unhook."
    :notice(:refused(:entrance)) => "Refused: that would cut the entrance off from the ride."
    :notice(:refused(:visitors(tickets))) =>
      "Refused: that would seal in {tickets.size.with_noun("visitor", "visitors")}."
    :jammed => "The entrance is jammed! Whoever comes now spills onto the midway."
    :walked_back => "Someone spilled, because the line walked back through the entrance."
    :crew_waiting => "The crew is waiting. Open a way round the marked square, and keep it clear."
    :hook => "Those marked * will have to stand. Hook a rope in front of the first of them."
    :no_switchback_left =>
      "Those marked * will have to stand. No switchback is left to add for them."
    :overtaken => "Those marked # were overtaken. Let a switchback empty before you unhook it."
    :standing => "Those marked ! are standing still, which sours their mood."
    :unhook => "The cars are leaving half empty. Unhook the switchbacks that nobody is in."
    :unhook_except_by_mark =>
      "The cars are leaving half empty. Unhook empty switchbacks, except by the ▼▼▼."
    :shut_out(count) => "Closing time will shut out {count.with_noun("visitor", "visitors")}."
    :all_well => "All is well."
  }
}

fn style_for(due: Advice) -> Style {
  match due {
    :notice(_) => Style { color: :red, bold: true }
    :jammed | :walked_back | :crew_waiting => Style { color: :red }
    :hook | :no_switchback_left | :overtaken | :standing => Style { color: :yellow }
    :unhook | :unhook_except_by_mark | :shut_out(_) => Style { color: :yellow }
    :all_well => faint
  }
}

// Each sentence that a claim is about is drawn for its own advice, and for no other. The words are
// written out again on purpose, so that a slip in `words_for` can't change the claim too.
spec fn reads_as(drawn: Str, due: Advice) -> Bool {
  (due is :jammed) == (drawn == "The entrance is jammed! Whoever comes now spills onto the midway.")
    and (due is :walked_back)
      == (drawn == "Someone spilled, because the line walked back through the entrance.")
    and (due is :crew_waiting)
      == (drawn == "The crew is waiting. Open a way round the marked square, and keep it clear.")
    and (due is :hook)
      == (drawn == "Those marked * will have to stand. Hook a rope in front of the first of them.")
    and (due is :no_switchback_left)
      == (drawn == "Those marked * will have to stand. No switchback is left to add for them.")
    and (due is :unhook)
      == (drawn == "The cars are leaving half empty. Unhook the switchbacks that nobody is in.")
    and (due is :unhook_except_by_mark)
      == (drawn == "The cars are leaving half empty. Unhook empty switchbacks, except by the ▼▼▼.")
    and (due is :all_well) == (drawn == "All is well.")
}
