// searchsheet FOLDER
//
// Shows the search sheet that's kept in FOLDER, and saves it there as it changes.
import cli
import io
import screen_io { ScreenIo }
import system
import terminal
import zone
import extra/term_ui as ui
import ./app { App }
import ./folder { Failure }
import ./sheet { Sheet }
import ./view

// Keeps track of where a missing walker is likely to be, and of where to search next.
data Options {
  folder: cli.File,  // where the exercise is kept, which is made if it's new
}

Options is cli.Cli { folder as "FOLDER" }

// How long the program has to finish after a signal such as SIGTERM.
const time_to_stop = 5s

const save_interval = 100ms

fn save_changes(path: Path, edit app: App) {
  if app.is_saved { return }
  folder.save(path, app.outlook.sheet)
  app.mark_saved()
}

// The search goes on after a failure such as a full disk, and the save is tried again.
fn autosave(path: Path, edit app: App) {
  if not app.is_saved and ui.every("save", save_interval) {
    save_changes(path, edit app) catch e { app.save_problem = "NOT SAVED: {e}" }
  }
}

// Takes over the terminal, runs the view until it ends, and then puts the terminal back.
fn run_on_screen(path: Path, edit app: App) -> ui.Ending {
  (ending, received) = terminal.full_screen(time_to_stop, screen => with ScreenIo = screen.io() {
    ui.run(edit app, (edit draft, edit provider) => with ui.View = edit provider {
      view.show(edit draft, Clock.now())
      autosave(path, edit draft)
    })
  }) catch e {
    fail Failure { message: "can't use the terminal: {e}" }
  }

  // If a signal stopped the program, it exits by that signal once main has returned.
  if received is some(signal) { Signals.exit_with_signal(signal) }
  ending
}

fn run(options: Options) -> u8 {
  path = options.folder.path()
  local = zone.local(system.time_zone()) catch e { fail Failure { message: "{e}" } }
  _lock = folder.claim_folder(path)
  var app = App.new(folder.load(path) else Sheet.new(), local, Clock.now())
  ending = run_on_screen(path, edit app)
  save_changes(path, edit app) catch e {
    Console.print(folder.to_json(app.outlook.sheet))
    fail Failure { message: "can't save the sheet, so it's printed above: {e}" }
  }

  match ending {
    :quit => 0
    :interrupted => 130  // as a shell reports Ctrl-C
  }
}

pub fn main() -> u8 {
  options = cli.read<Options>("searchsheet") catch e { return cli.report(e) }
  run(options) catch failure { io.report(1, "searchsheet: {failure.message}") }
}
