// frogs [FILE]
//
// Runs the puzzle on the terminal until the player quits.
import cli
import io
import screen_io { ScreenIo }
import settings
import system
import terminal
import extra/term_ui as ui
import ./app { App }
import ./level_text
import ./save_file { LockHolder, Locks, SaveFile }
import ./view

// Frogs and the Rubbed Rod: a static electricity puzzle.
data Options {
  file: cli.File?,  // where your levels and stars are kept, in place of .frogs in your home folder
}

Options is cli.Cli { file as "FILE" }

// How long the program has to finish after a signal such as SIGTERM.
const time_to_stop = 5s

// A game and the file that it's kept in.
data Sitting { app: App, file: SaveFile }

fn save(edit file: SaveFile, edit app: App) {
  app.save_failure = none
  file.save(app.progress) catch problem { app.save_failure = problem }
}

// On quitting there won't be a next change to try a failed save again with.
fn retry_failed_save(edit file: SaveFile, edit app: App) {
  if app.save_failure is not none { save(edit file, edit app) }
}

// Takes over the terminal, runs the view until it ends, and then puts the terminal back.
fn run_on_screen(edit sitting: Sitting) -> ui.Ending {
  palette = terminal.palette(:output)
  (ending, received) = terminal.full_screen(time_to_stop, screen => with ScreenIo = screen.io() {
    ui.run(
      edit sitting,
      ui.Options { uses_mouse: false, uses_alt: false, palette },
      (edit draft, edit provider) => with ui.View = edit provider {
        before = copy draft.app.progress
        view.show(edit draft.app, palette, (edit app) => {
          retry_failed_save(edit draft.file, edit app)
          draft.file.unsaved(app.progress)
        })

        // A change is saved before it's shown. `ui.hand_over` would drop keys that were typed
        // ahead.
        if draft.app.progress != before { save(edit draft.file, edit draft.app) }
      },
    )
  })

  // If a signal stopped the program, it exits by that signal once main has returned.
  if received is some(signal) { Signals.exit_with_signal(signal) }
  ending
}

fn report(path: Path, reason: Str) -> u8 {
  io.report(1, "frogs: {system.unquoted_line("{path.display()}: {reason}")}")
}

fn play(path: Path) -> u8 {
  (file, progress) = save_file.open(path) catch problem { return report(path, problem.reason) }
  var sitting = Sitting { app: App.resume(progress), file }
  ending = run_on_screen(edit sitting) catch e {
    return io.report(1, "frogs: can't use the terminal: {e}")
  }

  retry_failed_save(edit sitting.file, edit sitting.app)
  unsaved = sitting.file.unsaved(sitting.app.progress)
  if sitting.app.save_failure is some(problem) { _ = report(path, "not saved: {problem.reason}") }
  for level in unsaved.levels { io.print_error("\n{level_text.write(level).trim_end()}") }

  match ending {
    :quit => 0
    :interrupted => 130  // as a shell reports Ctrl-C
  }
}

fn main() -> u8 {
  options = cli.read<Options>("frogs") catch e { return cli.report(e) }
  path = options.file?.path()
    else settings.path("HOME/.frogs")
    else return io.report(1, "frogs: HOME isn't set, so name a file to keep the game in")
  with Locks = LockHolder {} { play(path) }
}
