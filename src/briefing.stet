// The instructions, which are shown before the first day, at a new level and when the player asks
// for them.
import extra/term_ui as ui
import extra/tui { Run, Style }
import ./app { Page }
import ./level { Level, stars_to_move_up, top_level }
import ./mishap { hold_minutes, warning_minutes }
import ./pen_view { cleanup_mark, closed_mark, face, mood_style }
import ./score { points_per_crew_wait, points_per_grievance, points_per_spill }
import ./visitor { Mood }

const key_style = Style { color: :cyan, bold: true }

// Each page fills every row that it can in the smallest window.
pub fn show(page: Page, playing: Level) {
  match page {
    :basics => show_basics()
    :levels => show_levels(playing)
  }
}

fn show_basics() {
  ui.text(
    "Visitors take the shortest open way to the ride. They'll happily walk any distance, but they "
      + "fume when they stand still or are overtaken, and they spill onto the midway if the "
      + "entrance is jammed."
  )
  ui.column(() => {
    explain("arrows", "Run from post to post. You're the @.")
    explain("w a s d", "Hook or unhook the rope above, left, below or right.")
    explain("o", "Reset all the ropes to how they were when the ride opened.")
    explain("f", "Speed the clock up, or slow it down again.")
    explain("*", "Marks a visitor who's going to have to stand.")
    explain("!", "Marks one who's standing still.")
    explain("#", "Marks one who has been overtaken.")
  })

  ui.text(
    "A rope on a ┊ adds a switchback. When a crowd comes, hook one just in front of the first "
      + "visitor who's marked *. When it has passed, unhook the empty switchbacks, so that you "
      + "have them for the next."
  )
  ui.styled_text(scoring())
}

fn show_levels(playing: Level) {
  ui.text(
    "This is level {playing} of {top_level}. After a day of {stars_to_move_up} stars or more, n "
      + "goes up a level. Cleanups begin at level 2 and held trains at level 3, and each level has "
      + "more. All are announced {warning_minutes} minutes ahead, under the pen, and from then on "
      + "* allows for them."
  )
  ui.text(
    "In a cleanup, a crew comes for an hour to mop one square of the top row. They can close it "
      + "only when it's empty and everyone has another way to the ride. Each minute that they "
      + "wait scores {points_per_crew_wait}. So unhook ropes to open a way round the square, and "
      + "rope it off if a crowd keeps walking over it."
  )
  ui.column(() => {
    explain(cleanup_mark, "Marks the square that the crew wants.")
    explain(closed_mark, "Fills it while it's closed. No way leads through it.")
  })

  ui.text(
    "A held train stays in the station and goes on filling. It leaves {hold_minutes} minutes late, "
      + "in place of the next one, so make room for one more trainload in the line."
  )
}

fn explain(keys: Str, effect: Str) {
  ui.styled_text([Run { text: keys.pad_end(9), style: key_style }, Run { text: effect }])
}

fn scoring() -> List<Run> {
  var runs: List<Run> = [Run { text: "Points:  " }]
  for mood in Mood.all {
    runs.push(Run { text: face(mood), style: mood_style(mood) })
    runs.push(Run { text: " {mood.points}   " })
  }

  runs.push(Run { text: "spill {points_per_spill}   grievance {points_per_grievance}" })
  runs
}
