// baggage [FILE]
//
// Back Up the Baggage, a game for the terminal.
import cli
import io
import screen_io { ScreenIo }
import terminal
import extra/term_ui as ui
import ./app { App }
import ./storage
import ./view

// Reverse a string of luggage carts into their bays before the flights close.
data Options {
  file: cli.File?,  // keep the ghosts in this file from one game to the next
}

Options is cli.Cli { file as "FILE" }

// How long the program has to finish after a signal such as SIGTERM.
const time_to_stop = 5s

// A failure doesn't stop the game. The save is tried again after the next shift and at the end,
// where the reason is printed.
fn save_ghosts(edit app: App, path: Path) {
  app.saving = :up_to_date
  storage.save(path, app.records) catch _ { app.saving = :failed }
}

// Takes over the terminal, runs the view until it ends, and then puts the terminal back.
fn run_on_screen(edit app: App, file: Path?) -> ui.Ending {
  (ending, received) = terminal.full_screen(time_to_stop, screen => with ScreenIo = screen.io() {
    ui.run(
      edit app,
      // Otherwise Esc and a quick second key would be read as Alt with that key.
      ui.Options { uses_mouse: false, uses_alt: false },
      (edit draft, edit provider) => with ui.View = edit provider {
        view.show(edit draft)
        if file is some(path) and draft.saving is :due { save_ghosts(edit draft, path) }
      },
    )
  })

  // If a signal stopped the program, it exits by that signal once main has returned.
  if received is some(signal) { Signals.exit_with_signal(signal) }
  ending
}

fn main() -> u8 {
  options = cli.read<Options>("baggage") catch e { return cli.report(e) }
  file = options.file?.path()
  var app = App {}
  if file is some(path) {
    app.records = storage.load(path) catch e {
      return io.report(1, "baggage: can't read the ghosts: {e}")
    }
  }

  ending = run_on_screen(edit app, file) catch e {
    return io.report(1, "baggage: can't use the terminal: {e}")
  }

  if file is some(path) and app.saving is not :up_to_date {
    storage.save(path, app.records) catch e {
      return io.report(1, "baggage: can't save the ghosts: {e}")
    }
  }

  match ending {
    :quit => 0
    :interrupted => 130  // as a shell reports Ctrl-C
  }
}
