// These tests run the real main on a fake terminal. Time is simulated, so waiting takes no time.
import sockets { FakeSignals }
import system { FakeDisk, FakeEnv, FakeLog, FakeStdin, FakeStdout }
import unix { FakeTerminal }
import ./desk { Desk }
import ./samples
import ./typing { add_ridge, area_form, ctrl_c, enter, leader_form, party_form, save, search_form }

with Env = FakeEnv { arguments: ["drill"] },
  Fs, Disk, FileInfo, FileControl = FakeDisk.new(),
  Log = FakeLog.new(),
  Signals = FakeSignals.new(),
  Stdin = FakeStdin { input: [], stays_open: true },
  Stdout, Console = FakeStdout.new(),
  Terminal = FakeTerminal.new()

fn saved_areas() -> List<Text> {
  saved = folder.load("drill") else return []
  saved.areas.map(area => area.name)
}

fn has_logged(text: Str) -> Bool { Log.lines.any(line => line.contains(text)) }

test "q saves and quits, and the terminal is put back" {
  // If the q were lost, the program would rightly keep running.
  run_as_written()
  Stdin.after(1s, add_ridge + "q")
  expect main() == 0 and Terminal.mode is :normal
  expect Stdout.out.contains("Off the map") and saved_areas() == ["Ridge"]
}

test "Ctrl-C saves, but isn't a success" {
  run_as_written()
  Stdin.after(1s, add_ridge + ctrl_c)
  expect main() == 130 and saved_areas() == ["Ridge"]
}

test "after SIGTERM, the sheet is saved and the terminal is put back" {
  run_as_written()  // If the signal were lost, the program would rightly keep running.
  Stdin.after(1s, add_ridge)
  Signals.after(1010ms, :term)
  _ = main()
  expect Terminal.mode is :normal and Signals.exit_signal == :term
  expect saved_areas() == ["Ridge"]
}

test "a sheet that can't be saved says so, and is printed at the end" {
  run_as_written()
  Fs.free_bytes = 0
  Stdin.after(1s, add_ridge)
  Stdin.after(2s, "q")
  expect main() == 1
  expect Stdout.out.contains("NOT SAVED") and Stdout.out.contains(`"name": "Ridge"`)
}

test "a damaged sheet is left alone" {
  run_as_written()
  Fs.files["drill/sheet.json"] = copy "shopping list".bytes
  expect main() == 1 and has_logged("damaged") and Fs.files["drill/sheet.json"] == "shopping list"
}

test "it says so if there's no terminal" {
  Terminal.attached = false
  expect main() == 1 and has_logged("can't use the terminal")
}

test "a sheet that can't be read isn't taken for a new one" {
  run_as_written()
  Fs.files["drill/sheet.json"] = folder.to_json(samples.valley()).into_bytes()
  Fs.denied = ["drill/sheet.json"]
  Stdin.after(1s, add_ridge + "q")
  expect main() == 1 and has_logged("can't read the sheet")
  Fs.denied = []
  expect folder.load("drill") == samples.valley()
}

test "the sheet is saved even if the terminal can't be put back" {
  run_as_written()
  Terminal.set_input_mode.answer_next(:done(:normal))
  Terminal.set_input_mode.answer_next(:failed(:other))
  Stdin.after(1s, add_ridge + "q")
  _ = main()
  expect saved_areas() == ["Ridge"]
}

// Each of these changes the sheet, if there's something for it to act on.
const changes: List<Text> = [
  "1r" + search_form(spot: "60", searched_by: "Alpha") + enter,
  "1r" + search_form(spot: "100") + enter + enter,
  "5r" + search_form(spot: "35") + enter + enter,
  "4e" + search_form(spot: "20") + save,
  "4dy",
  "1dy",
  "2dy",
  "3dy",
  "1e" + area_form(walk_there: "45") + save,
  "2e" + leader_form(estimates: [9]) + save,
  "3e" + party_form(free_from: "tomorrow 06:00") + save,
  "3a" + party_form("Charlie", back_before: "23:00") + save,
  "5sy",
  "3r40{save}",
  "3r0{save}b{save}",
]

test "whatever is entered is on the disk when the program ends" (choices: List<u8>) {
  run_as_written()
  Fs.files["drill/sheet.json"] = folder.to_json(samples.valley_with_parties()).into_bytes()
  var desk = Desk.new(samples.valley_with_parties())
  desk.now = Clock.now()
  var typed = ""
  for choice in choices.first_items(8) {
    keys = changes[choice % changes.size]
    _ = desk.press(keys)
    typed.add(keys)
  }

  Stdin.after(1s, typed + ctrl_c)
  expect main() == 130 and folder.load("drill") == desk.app.outlook.sheet
}

test "the example exercise opens, and its briefing has the chances that README.md shows" {
  Fs.files["drill/sheet.json"] = copy samples.langtang_json
  Env.arguments = ["drill", "--briefing", "--at", "2027-01-07 03:15"]
  expect main() == 0
  expect Stdout.out.contains(each("Danphe: search Kyanjin Ri trail", "trail   27.9%   14.3%"))
}

test "a sheet whose cutoff is years ahead opens unaltered, and its printed briefing has a warning" {
  saved = samples.far_cutoff_json()
  Fs.files["drill/sheet.json"] = copy saved.bytes
  Env.arguments = ["drill", "--briefing", "--at", "2027-01-07 03:15"]
  expect main() == 0 and Fs.files["drill/sheet.json"] == saved
  expect Stdout.out.contains("Gaida: search Birch forest\n  CHECK CUTOFF")
  expect Stdout.out.utf8_lossy().count("CHECK CUTOFF") == 1
}
