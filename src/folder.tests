import system { FakeDisk }
import ./samples { Drawn }

with Fs, Disk, FileInfo, FileControl = FakeDisk.new()

test "a sheet reads back as it was saved" (drawn: Drawn) {
  expect json.decode_saved<Sheet>(to_json(drawn.sheet())) == drawn.sheet()
}

test "a sheet that breaks a rule is refused" {
  var valley = samples.valley()
  valley.add_search(samples.search(2, 45))
  valley.add_party(samples.party("Alpha", samples.at(17, 0)))
  (good, bad) = each(
    (`"area":2`, `"area":3`),
    (`"detection":45`, `"detection":101`),
    ("[3,4,2,1]", "[3,4,2]"),
    ("[3,4,2,1]", "[3,4,2,0]"),
    ("17:00:00", "17:00:30"),
    ("Ridge", `Ri\u001bdge`),
    (`"parties"`, `"teams"`),
  )
  expect json.encode(valley).contains(good)
  Fs.files["drill/sheet.json"] = json.encode(valley).replace(good, bad).into_bytes()
  expect load("drill") fails Failure { .. }
}

test "a power cut during a save leaves the old sheet or the new one" {
  _lock = lock_folder("drill")
  var file = SheetFile.open("drill")
  file.save(samples.bare_valley())
  Disk.power_loss_after = each(0..8)
  file.save(samples.valley()) catch _ {}
  Disk.restart(each(0..6))
  expect load("drill") is some(found)
    and (found == samples.bare_valley() or found == samples.valley())
}

test "wherever two saves fail, even with their sheets in place, the next one is made" {
  _lock = lock_folder("drill")
  var file = SheetFile.open("drill")
  file.save(samples.bare_valley())
  for attempt in [samples.valley(), samples.valley_with_parties()] {
    Fs.failing_changes = [each(0..12)]
    file.save(attempt) catch _ {}
  }

  Fs.failing_changes = []
  file.save(samples.langtang())
  expect load("drill") == samples.langtang()
}

test "a sheet with two parties of one name is refused" {
  Fs.files["drill/sheet.json"] =
    to_json(samples.valley_with_parties()).replace("Bravo", "Alpha").into_bytes()
  expect load("drill") fails Failure { .. }
}

test "a sheet is refused if any name is another's of its kind, in any case" (
  drawn: Drawn,
  first: u8,
  second: u8,
) {
  valley = drawn.sheet()
  names = each(
    valley.areas.map(area => area.name) + ["Off the map"],
    valley.leaders.map(leader => leader.name),
    valley.parties.map(party => party.name),
  )
  if names.size < 2 { return }

  // Off the map isn't in the file, so the last name is never the one that's changed.
  changed = first % (names.size - 1)
  taken = names[(changed + 1 + second % (names.size - 1)) % names.size]
  Fs.files["drill/sheet.json"] = to_json(valley).into_bytes()
  expect load("drill") == valley
  Fs.files["drill/sheet.json"] =
    to_json(valley).replace(names[changed], " {taken.upper_ascii()}").into_bytes()
  expect load("drill") fails Failure { .. }
}

test "an older sheet opens with nobody out, and parties that are out read back as they were" {
  expect samples.langtang().parties.all(party => party.outing is none)
  Fs.files["drill/sheet.json"] = to_json(samples.both_sent()).into_bytes()
  expect load("drill") == samples.both_sent()
}

test "a sheet with an outing that can't be is refused" {
  (good, bad) = each(
    (`"area":2`, `"area":6`),
    (`"area":2`, `"area":0`),  // Danphe is searching that.
    ("06:35:00", "06:35:30"),
    ("06:35:00", "03:00:00"),  // Gaida would be due before it left.
  )
  saved = json.encode(samples.both_sent())
  expect saved.count(good) == 1
  Fs.files["drill/sheet.json"] = saved.replace(good, bad).into_bytes()
  expect load("drill") fails Failure { .. }
}
