// ropes [--day N] [--level N]
//
// Plays Mind the Ropes on the terminal until the user quits.
import cli
import io
import screen_io { ScreenIo }
import terminal
import extra/term_ui as ui
import ./app { App, Seed, seed_count }
import ./level { Level }
import ./view

// Mind the Ropes: rehook a theme park line to keep everyone walking and nobody cutting in.
data Options {
  day: Seed?,        // play the day with this number, and not a random one
  level: Level = 1,  // start at this level
}

Options is cli.Cli { day as "--day N", level as "--level N" }

// How long the program has to finish after a signal such as SIGTERM.
const time_to_stop = 5s

// Takes over the terminal, runs the view until it ends, and then puts the terminal back.
fn run_on_screen(edit app: App) -> ui.Ending {
  (ending, received) = terminal.full_screen(time_to_stop, screen => with ScreenIo = screen.io() {
    ui.run(edit app, (edit draft, edit provider) => with ui.View = edit provider {
      view.show(edit draft)
    })
  })

  // If a signal stopped the program, it exits by that signal once main has returned.
  if received is some(signal) { Signals.exit_with_signal(signal) }
  ending
}

fn main() -> u8 {
  options = cli.read<Options>("ropes") catch e { return cli.report(e) }
  var app = App.new(options.day else Random.below(seed_count), options.level)
  app.mode = :opening
  ending = run_on_screen(edit app) catch e {
    return io.report(1, "ropes: can't use the terminal: {e}")
  }

  match ending {
    :quit => 0
    :interrupted => 130  // as a shell reports Ctrl-C
  }
}
