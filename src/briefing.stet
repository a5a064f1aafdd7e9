// The instructions, which are shown before the first day and when the player asks for them.
import extra/term_ui as ui
import extra/tui { Run, Style }
import ./pen_view { face, mood_style }
import ./score { points_per_grievance, points_per_spill }
import ./visitor { Mood }

const key_style = Style { color: :cyan, bold: true }

pub fn show() {
  ui.text(
    "Visitors take the shortest open way to the ride. They'll happily walk any distance, but they "
      + "fume when they stand still or are overtaken, and they spill onto the midway if the "
      + "entrance is jammed."
  )
  ui.column(() => {
    explain("arrows", "Run from post to post. You're the @.")
    explain("w a s d", "Hook or unhook the rope above, left, below or right.")
    explain("f", "Speed the clock up, or slow it down again.")
  })

  ui.column(() => {
    explain("*", "Marks a visitor who's going to have to stand.")
    explain("!", "Marks one who's standing still.")
    explain("#", "Marks one who has been overtaken.")
  })

  ui.text(
    "A rope on a ┊ adds a switchback. When a crowd comes, hook one just in front of the first "
      + "visitor who's marked *. When it has passed, unhook the empty switchbacks, so that you "
      + "have them for the next."
  )
  ui.styled_text(scoring())
}

fn explain(keys: Str, effect: Str) {
  ui.styled_text([Run { text: keys.pad_end(9), style: key_style }, Run { text: effect }])
}

fn scoring() -> List<Run> {
  var runs: List<Run> = [Run { text: "Points:  " }]
  for mood in Mood.all {
    runs.push(Run { text: face(mood), style: mood_style(mood) })
    runs.push(Run { text: " {mood.points}   " })
  }

  runs.push(Run { text: "spill {points_per_spill}   grievance {points_per_grievance}" })
  runs
}
