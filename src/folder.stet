// An exercise is kept in a folder of its own.
import file_changes { Snapshot }
import io
import json
import ./failure { Failure }
import ./sheet { Sheet }

// Makes the folder if it's new, and keeps other copies of the program out until the lock is
// dropped. Otherwise each would save over what the other had entered.
pub fn lock_folder(folder: Path) -> io.Lock {
  io.Folder.open_or_create(folder).lock(wait: 0s) catch e {
    if e.reason is :busy {
      fail Failure { message: "that sheet is already open somewhere else" }
    }

    fail Failure { message: "can't open the folder: {e}" }
  }
}

fn sheet_file(folder: Path) -> Path { "{folder}/sheet.json" }

// Returns none if nothing has been saved yet.
pub fn load(folder: Path) -> Sheet? {
  bytes = io.read(sheet_file(folder)) catch e {
    if e.reason is :missing { return none }
    fail Failure { message: "can't read the sheet: {e}" }
  }

  saved = json.decode_saved<Sheet>(bytes) catch e {
    fail Failure { message: "sheet.json is damaged: {e}" }
  }

  // The forms don't allow this, but the file may have been edited by hand.
  if saved.repeated_name() is some(name) {
    fail Failure { message: "sheet.json is damaged: the name {name} is used twice" }
  }

  saved
}

// What this copy knows of its sheet.json. The lock doesn't stop a folder from being renamed or
// copied over, so each save looks at what's there first.
pub type SheetFile {
  pub readonly folder: Path,
  // The folder that had that name when it was locked.
  locked: io.Stat,
  // The sheet that this copy opened or last saved.
  pub readonly kept: Frozen<Sheet>,
  // The last that it tried to write, as a save can fail with its sheet already in place.
  pub readonly tried: Frozen<Sheet>,
}

// Lock the folder first. If nothing has been saved there yet, its sheet is a new one.
pub fn SheetFile.open(folder: Path) -> SheetFile {
  locked = folder_stat(folder) catch e { fail Failure { message: "can't open the folder: {e}" } }
  opened = Frozen.of(load(folder) else Sheet.new())
  SheetFile { folder, locked, kept: opened, tried: opened }
}

fn folder_stat(folder: Path) -> io.Stat { io.stat(folder) else fail io.error(folder, :missing) }

pub fn SheetFile.save(edit self, current: Sheet) {
  // What's written is this very sheet, in the file that `load` reads.
  claim if succeeds {
    any Snapshot.replace_if_unchanged(_, file, written, _) returned _ {
      file == sheet_file(@folder) and written == to_json(current).bytes
    }
  }

  // All that it may replace is a sheet that this copy opened or wrote.
  claim never uses files except [files.read, lock_folder, Snapshot.replace_if_unchanged]
  claim before Snapshot.replace_if_unchanged(found, _, _, _) {
    if found.bytes is some(bytes) {
      sheet_in(bytes) == (old self).kept.value or sheet_in(bytes) == (old self).tried.value
    }
  }

  // No other sheet ever comes to count as this copy's own.
  claim if succeeds { @kept.value == current and @tried.value == current }
  claim @kept == old @kept or @kept == old @tried or @kept.value == current
  claim @tried == old @tried or @tried.value == current

  {
    found = file_changes.snapshot(sheet_file(@folder))
    if found.bytes is some(bytes) {
      there = sheet_in(bytes)
      if there == @tried.value {
        @kept = @tried
      } else if there != @kept.value {
        fail Failure { message: "something else has changed sheet.json, so it's left alone" }
      }
    }

    // In a new folder, another copy may have begun an exercise that has no sheet yet.
    is_new_folder = found.bytes is none and not folder_stat(@folder).is_same_file(@locked)
    _lock: io.Lock? = if is_new_folder { lock_folder(@folder) } else { none }

    @tried = Frozen.of(current)
    found.replace_if_unchanged(sheet_file(@folder), to_json(current))
    @kept = @tried
  } catch io.Error(e) {
    fail Failure { message: "{e}" }
  }
}

fn sheet_in(bytes: [u8]) -> Sheet? {
  json.decode_saved<Sheet>(bytes) catch _ { none }
}

// Returns the file that the briefing is in.
pub fn save_briefing(folder: Path, text: Str) -> Path {
  file: Path = "{folder}/briefing.txt"
  io.save(file, text)
  file
}

pub fn to_json(current: Sheet) -> Text { json.pretty(json.encode(current)) + "\n" }
