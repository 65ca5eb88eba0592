// The exercise's folder is changed while the real main has it open, on a simulated machine.
import io
import json
import random { Rng }
import server/scenarios {
  HostProcess, main_host, read_file, remove_file, run_command, start_command, wait, write_file,
}
import ./folder
import ./main
import ./samples
import ./sheet { Search, Sheet }
import ./typing { add_ridge, enter, party_form, save, search_form }
import ./windows { press, quit, screen, shows }

with scenarios

const sheet_file = "drill/sheet.json"

// A 60% search of the first area, which in the example is Kyanjin Ri trail.
const record_search = "1r" + search_form(spot: "60") + enter + enter

// Runs the scene in Nepal, with a copy of the example in drill.
fn with_example(scene: fn()) {
  scenarios.run(main.main, autostart: false, settings: ["TZ=NPT-5:45"], () => {
    write_file(sheet_file, samples.langtang_json)
    scene()
  })
}

fn open(name: Str) -> HostProcess {
  window = start_command("{name} --at \"2027-01-07 09:00\"", has_terminal: true)
  expect shows(window, "Exercise 09:00")
  window
}

fn saved() -> Sheet {
  samples.from_json(read_file(sheet_file) else panic("there's no sheet"))
}

fn parties_out(current: Sheet) -> List<Text> {
  current.parties.filter(party => party.outing is not none).map(party => party.name)
}

fn rename_folder(from: Path, to: Path) {
  main_host().run_function(() => io.rename(from, to) catch e { panic("{e}") })
}

fn delete_folder() {
  main_host().run_function(() => io.remove_tree("drill") catch e { panic("{e}") })
}

test "a copy that's left open doesn't save over a new exercise of the same name" {
  with_example(() => {
    first = open("drill")
    rename_folder("drill", "morning")
    second = open("drill")
    add_monal = "3a" + party_form("Monal", back_before: "17:00") + save
    expect press(second, add_ridge + add_monal + "5sy").contains("Sent Monal")
    expect quit(second) == 0

    expect press(first, record_search).contains("NOT SAVED")
    expect quit(first) == 1
    expect first.terminal_output().count(`"recorded"`) == 3
    expect saved().areas.map(area => area.name) == ["Ridge"] and parties_out(saved()) == ["Monal"]
  })
}

test "a new exercise keeps its folder even before it has saved anything" {
  with_example(() => {
    first = open("drill")
    rename_folder("drill", "morning")
    second = open("drill")
    expect press(first, record_search).contains("NOT SAVED: that sheet is already open")
    expect not press(second, add_ridge).contains("NOT SAVED")
    expect quit(second) == 0 and quit(first) == 1 and saved().areas.size == 1
  })
}

test "saving resumes once a folder that was moved is put back, or made again" {
  with_example(() => {
    window = open("drill")
    rename_folder("drill", "morning")
    expect press(window, record_search).contains("NOT SAVED")
    write_file("spare/notes.txt", "")
    rename_folder(if each(false, true) { "morning" } else { "spare" }, "drill")
    expect not press(window, "").contains("NOT SAVED") and saved().searches.size == 3
  })
}

test "a sheet that's copied over the open one is left alone, and saving resumes once it's undone" {
  with_example(() => {
    window = open("drill")
    write_file(sheet_file, folder.to_json(samples.both_sent()))
    expect press(window, record_search).contains("NOT SAVED: something else has changed sheet.json")
    expect saved() == samples.both_sent()

    write_file(sheet_file, samples.langtang_json)
    expect not press(window, "").contains("NOT SAVED")
    expect saved().searches.size == 3 and parties_out(saved()).is_empty() and quit(window) == 0
  })
}

test "a sheet that's laid out afresh is still this copy's own, and a missing one is written again" {
  with_example(() => {
    window = open("drill")
    write_file(sheet_file, json.encode(samples.langtang()))
    _ = press(window, record_search)
    remove_file(sheet_file)
    expect press(window, record_search).contains("It was 6.3%, and is 2.6%.")
    expect not window.terminal_output().contains("NOT SAVED") and saved().searches.size == 4
  })
}

test "a party that's sent in a folder that was reset stays out" {
  with_example(() => {
    first = open("drill")
    delete_folder()
    write_file(sheet_file, samples.langtang_json)
    second = open("drill")
    expect press(second, "5sy").contains("Sent Danphe")
    expect press(first, record_search).contains("NOT SAVED")
    expect quit(second) == 0 and quit(first) == 1 and parties_out(saved()) == ["Danphe"]
  })
}

// What may become of sheet.json, given the sheet that the window opened or last saved.
fn other_contents(own: Sheet, edit rng: Rng) -> Text? {
  match rng.below(6) {
    0 => samples.langtang_json.utf8_lossy()
    1 => folder.to_json(samples.both_sent())
    2 => folder.to_json(own)
    3 => json.encode(own)
    4 => copy folder.to_json(own).first_bytes(rng.below(3) * 100)
    else => none
  }
}

test "whatever is done to the folder, a save replaces just this copy's sheet, or says NOT SAVED" (
  seed: u64,
) {
  with_example(() => {
    window = open("drill")
    var rng = random.new(seed)
    var entered = samples.langtang(), own = samples.langtang(), file = read_file(sheet_file)
    for _ in 0..12 {
      if rng.chance(0.4) {
        window.type_text(record_search)
        entered.add_search(Search { ..samples.search(0, 60), recorded: samples.npt(9, 0) })
      } else {
        file = other_contents(own, edit rng)
        if file is not none and rng.chance(0.3) { delete_folder() }
        if file is some(text) { write_file(sheet_file, text) } else { remove_file(sheet_file) }
      }

      is_replaceable = if file is some(text) { holds(text, own) } else { true }
      if entered != own and is_replaceable { (own, file) = (copy entered, folder.to_json(entered)) }
      expect press(window, "").contains("NOT SAVED") == (entered != own)
      expect read_file(sheet_file) == file
    }

    expect quit(window) == (if entered == own { 0 } else { 1 }) and read_file(sheet_file) == file
  })
}

fn holds(text: Str, expected: Sheet) -> Bool {
  (json.decode_saved<Sheet>(text) catch _ { return false }) == expected
}

test "of two copies that save in one folder at once, one is saved and the other is told" {
  with_example(() => {
    first = open("drill")
    delete_folder()
    write_file(sheet_file, samples.langtang_json)
    second = open("drill")
    first.type_text(record_search)
    wait(1ms * each(0, 1, 99, 100, 101))
    is_sent = not press(second, "5sy").contains("NOT SAVED")
    expect screen(first).contains("NOT SAVED") == is_sent
    expect saved().has_party_out() == is_sent
      and saved().searches.size == if is_sent { 2 } else { 3 }
  })
}

fn is_refused(name: Str) -> Bool {
  refused = run_command(name, has_terminal: true)
  refused.exit_code == 1 and (refused.stdout + refused.stderr).contains("already open")
}

test "however its folder is written, it's the same exercise, which one copy can have open" {
  name =
    each("drill/.", "drill/", "drill/./", "drill/./.", "drill//.", "./drill/.", "drill/../drill/.")
  with_example(() => {
    window = open(name)
    expect is_refused("drill") and press(window, record_search + "p").contains("Printed")
    expect quit(window) == 0 and saved().searches.size == 3
    expect read_file("drill/briefing.txt") is not none

    _ = open("drill")
    expect is_refused(name)
  })
}
