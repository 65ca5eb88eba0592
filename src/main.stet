// searchsheet FOLDER [--briefing] [--at TIME]
//
// Shows the search sheet that's kept in FOLDER, and saves it there as it changes.
import cli
import io
import screen_io { ScreenIo }
import system
import terminal
import zone { Zone }
import extra/term_ui as ui
import ./app { App, minute_of }
import ./briefing { briefing }
import ./failure { Failure }
import ./folder { SheetFile }
import ./notation
import ./outlook { Outlook }
import ./view

// Keeps track of where a missing walker is likely to be, and of where to search next.
data Options {
  folder: cli.File,  // where the exercise is kept, which is made if it's new
  briefing: Bool,    // print the briefing and exit
  at: Text?,         // for a tabletop exercise, start the clock at 09:00 or "2027-01-07 09:00"
}

Options is cli.Cli { folder as "FOLDER", at as "--at TIME" }

// How long the program has to finish after a signal such as SIGTERM.
const time_to_stop = 5s

const save_interval = 100ms

data Exercise { app: App, file: SheetFile }

// The sheet only counts as saved once that very sheet has been written.
claim before App.mark_saved(marked) inside save_changes {
  SheetFile.save(_, marked.outlook.sheet) returned _
}

// There's no way around the check that a save makes of what it replaces.
claim never uses files except [files.read, folder.lock_folder, SheetFile.save, folder.save_briefing]

fn save_changes(edit file: SheetFile, edit app: App) {
  claim if succeeds { app.is_saved }
  claim identical(app.outlook.sheet, (old app).outlook.sheet)

  if app.is_saved { return }
  file.save(app.outlook.sheet)
  app.mark_saved()
}

// The search goes on after a failure such as a full disk, and the save is tried again.
fn autosave(edit file: SheetFile, edit app: App) {
  if not app.is_saved and ui.every("save", save_interval) {
    save_changes(edit file, edit app) catch e { app.save_problem = "NOT SAVED: {e.message}" }
  }
}

fn print_to_file(path: Path, edit app: App) {
  file = folder.save_briefing(path, briefing(app.outlook.value, app.zone)) catch e {
    app.notice = "The briefing wasn't printed: {e}"
    return
  }

  app.notice = "Printed the briefing of {app.time_text(app.outlook.minute)} to {file.display()}"
}

// This needs no lock, so it works while the sheet is open on another terminal.
fn print_to_output(path: Path, local: Zone, now: Moment) {
  saved = folder.load(path) else fail Failure { message: "there's no sheet in that folder" }
  io.write_stdout(briefing(Outlook.of(saved, minute_of(now)), local)) catch e {
    fail Failure { message: "can't print the briefing: {e}" }
  }
}

// Takes over the terminal, runs the view until it ends, and then puts the terminal back.
fn run_on_screen(clock_shift: Duration, edit exercise: Exercise) -> ui.Ending {
  (ending, received) = terminal.full_screen(time_to_stop, screen => with ScreenIo = screen.io() {
    ui.run(edit exercise, (edit draft, edit provider) => with ui.View = edit provider {
      wants_print = view.show(edit draft.app, Clock.now() + clock_shift)
      if wants_print { print_to_file(draft.file.folder, edit draft.app) }
      autosave(edit draft.file, edit draft.app)
    })
  }) catch e {
    fail Failure { message: "can't use the terminal: {e}" }
  }

  // If a signal stopped the program, it exits by that signal once main has returned.
  if received is some(signal) { Signals.exit_with_signal(signal) }
  ending
}

fn run(options: Options) -> u8 {
  path = options.folder.path()
  local = zone.local(system.time_zone()) catch e { fail Failure { message: "{e}" } }
  now = Clock.now()
  var start = now
  if options.at is some(typed) {
    start = notation.parse_time(typed, local, now, :later) else return cli.report(
      cli.invalid("searchsheet", "--at takes a time such as 09:00 or 2027-01-07 09:00")
    )
  }

  if options.briefing {
    print_to_output(path, local, start)
    return 0
  }

  _lock = folder.lock_folder(path)
  file = SheetFile.open(path)
  var exercise = Exercise { app: App.new(file.kept.value, local, start), file }
  exercise.app.has_exercise_clock = options.at is not none
  ending = run_on_screen(start - now, edit exercise)
  save_changes(edit exercise.file, edit exercise.app) catch e {
    Console.print(folder.to_json(exercise.app.outlook.sheet))
    fail Failure { message: "can't save the sheet, so it's printed above: {e.message}" }
  }

  match ending {
    :quit => 0
    :interrupted => 130  // as a shell reports Ctrl-C
  }
}

pub fn main() -> u8 {
  options = cli.read<Options>("searchsheet") catch e { return cli.report(e) }
  run(options) catch e { io.report(1, "searchsheet: {e.message}") }
}
