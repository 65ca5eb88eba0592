// An exercise is kept in a folder of its own.
import io
import json
import ./sheet { Sheet }

pub data Failure { message: LogLine }

// Makes the folder if it's new, and keeps other copies of the program out until the lock is
// dropped. Otherwise each would save over what the other had entered.
pub fn claim_folder(folder: Path) -> io.Lock {
  {
    io.make_folders(folder)
    io.lock("{folder}/", wait: 0s)
  } catch e {
    if e.reason is :busy {
      fail Failure { message: "that sheet is already open somewhere else" }
    }

    fail Failure { message: "can't open the folder: {e}" }
  }
}

fn sheet_file(folder: Path) -> Path { "{folder}/sheet.json" }

// Returns none if nothing has been saved yet.
pub fn load(folder: Path) -> Sheet? {
  bytes = io.read(sheet_file(folder)) catch e {
    if e.reason is :missing { return none }
    fail Failure { message: "can't read the sheet: {e}" }
  }

  saved = json.decode_saved<Sheet>(bytes) catch e {
    fail Failure { message: "sheet.json is damaged: {e}" }
  }

  // The forms don't allow this, but the file may have been edited by hand.
  if saved.repeated_name() is some(name) {
    fail Failure { message: "sheet.json is damaged: the name {name} is used twice" }
  }

  saved
}

pub fn save(folder: Path, current: Sheet) {
  // What's written is this very sheet, in the file that `load` reads.
  claim if succeeds {
    any io.save(file, written, _) returned _ {
      file == sheet_file(folder) and written == to_json(current).bytes
    }
  }

  io.save(sheet_file(folder), to_json(current))
}

// Returns the file that the briefing is in.
pub fn save_briefing(folder: Path, text: Str) -> Path {
  file: Path = "{folder}/briefing.txt"
  io.save(file, text)
  file
}

pub fn to_json(current: Sheet) -> Text { json.pretty(json.encode(current)) + "\n" }
