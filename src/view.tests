import random { Rng }
import ./desk { Desk }
import ./samples { npt }
import ./sheet { Area, Estimate, Leader, Minutes, Pace, Party, Search, Sheet }
import ./typing {
  area_form, clear, click, down, end, enter, escape, leader_form, left, next_estimates, page_down,
  page_up, party_form, right, save, shift_tab, tab, up,
}

test "the clock follows the time" {
  var desk = Desk.new(samples.valley())
  expect desk.press("").contains("Thu 7 Jan 09:00")
  desk.now += 90s
  expect desk.press("").contains("Thu 7 Jan 09:01") and desk.app.outlook.minute == samples.at(9, 1)
}

test "the clock fits on a day with two digits" {
  var desk = Desk.new(samples.valley())
  desk.now += 24h * 10
  expect desk.press("").contains("Sun 17 Jan 09:00")
}

test "a click on a page's title opens it, and Enter changes its selected row" {
  var desk = Desk.in_nepal(samples.langtang())
  column = desk.frame_after("").text().find_bytes("3 Parties") else panic("there's no such title")
  _ = desk.press(click(column, 0))
  form = desk.press(enter)
  expect form.contains("Change a party") and form.contains("Name Danphe")
  expect form.contains("Back before 2027-01-07 17:00") and form.contains("Free from blank if")
  expect form.contains("Time taken % 100")
}

test "nothing is deleted without a y" {
  var desk = Desk.new(samples.valley_with_parties())
  expect desk.press(each("1", "2", "3") + "d").contains("Delete ")
  _ = desk.press(each("n", escape) + "y")
  expect desk.app.outlook.sheet == samples.valley_with_parties() and desk.app.is_saved
}

test "a leader or a party is deleted" {
  var desk = Desk.new(samples.valley_with_parties())
  _ = desk.select(:leaders, 1)
  expect desk.press("dy").contains("Area Pemba Consensus\nRidge 50.0% 50.0%")
  expect desk.press("3dy").contains("Deleted the party Alpha.")
  expect desk.app.outlook.sheet.parties.map(party => party.name) == ["Bravo"]
}

test "deleting the last leader selects the one before, and the chances follow" {
  var desk = Desk.in_nepal(samples.langtang())
  expect desk.press("2{left}d").contains("Delete Dawa's estimates? This can't be undone.")
  expect desk.press("y").contains("Leader 2 of 2: Sita")
  areas = desk.press("1")
  expect areas.contains("Kyanjin Ri trail 1h30 2h00 50m 70% 1× 27.5% 14.2%")
  expect areas.contains("Birch forest 25m 2h30 25m 35% 20.0% 25.9%")
}

test "deleting a search gives its area's chance back" {
  var desk = Desk.in_nepal(samples.langtang())
  expect desk.press("4dy").contains("Deleted the 60% search of Kyanjin Ri trail.")
  expect desk.press("1").contains("Kyanjin Ri trail 1h30 2h00 50m 70% 27.9% 29.4%")
}

test "an area goes with its estimates, and searches stay with their own areas" {
  var valley = samples.valley()
  valley.add_search(samples.search(2, 50))
  var desk = Desk.new(valley)
  expect desk.press("dy4").contains("08:00 Gorge 50%")
  expect desk.app.outlook.sheet.leaders[1].estimates == [4, 2, 1]
}

test "an area that was searched stays until its searches are deleted" {
  var valley = samples.valley()
  valley.add_search(samples.search(0, 50))
  var desk = Desk.new(valley)
  expect desk.press("dy").contains("Delete its searches first")
  expect desk.press("4dy1").contains("80% 40.0% 40.0%")
  expect desk.press("dy").contains("Deleted the area Ridge.")
}

const single_keys: List<Text> = ["1", "2", "3", "4", "5", "a", "e", "d", "y", "r", "s", "b"]
const control_keys: List<Text> = [enter, tab, save, clear, escape, up, down, right, left, end]

// Single keys would seldom fill in a form.
const whole_steps: List<Text> = [
  "dy",
  "r99{save}",
  "r100{save}",
  "1a" + area_form("Lake", "5", "5", "5", "5") + next_estimates([5, 5]) + enter,
  "2a" + leader_form("Dawa", [1, 2, 3, 4]) + enter,
  "3a" + party_form("Charlie", back_before: "13:00") + save,
  "5sy",
  "3r40{enter}",
  "3b0{save}",
]

const steps: List<Text> = single_keys + control_keys + whole_steps

test "no keys break the screen, at any size" (presses: List<(u8, u8)>, width: u8, height: u8) {
  var desk = Desk.new(samples.valley_with_parties())
  desk.session.resize((width, height % 40))
  for (choice, minutes) in presses.first_items(40) {
    desk.now += 1m * (minutes % 16)
    _ = desk.press(steps[choice % steps.size])
    expect desk.app.outlook.ranked.all(assignment => assignment.trip.leave >= desk.now)
  }
}

// With a number after it, the longest is 40 columns wide.
const name_stems: List<Text> = [
  "Ri",
  "Langtang team",
  "क्यान्जिन री उत्तरी पाखा",
  "Kyanjin_Gompa_to_Langshisha",
  "North side of the Kyanjin Ri cairn, no",
]

type Stem = Int where 0 <= it < 5

// Names, lengths of time and dates of any size, where a Drawn has small ones.
data Bulky {
  areas: [(Stem, Minutes, Minutes, Minutes); 3],
  leaders: [Stem; 5],
  parties: [(Stem, u16, Pace); 2],
}

fn Bulky.sheet(self, today: Int) -> Sheet {
  var valley = Sheet.new()
  for i, (stem, walk_there, searching, walk_back) in @areas {
    usual = samples.area("{name_stems[stem]} {i}")
    valley.add_area(Area { ..usual, walk_there, search_time: max(searching, 1), walk_back }, [])
  }

  for i, stem in @leaders {
    valley.add_leader(Leader { name: "{name_stems[stem]} {i}", estimates: [4, 3, 2, 1] })
  }

  for i, (stem, days_left, pace) in @parties {
    usual = samples.party("{name_stems[stem]} {i}", samples.at(24 * (today + days_left) + 17, 0))
    valley.add_party(Party { ..usual, pace })
    valley.add_search(Search { ..samples.search(i, 99), searched_by: usual.name })
  }

  valley
}

test "nothing is cut off on any page or form, at 80 columns" (bulky: Bulky, today: u8) {
  var desk = Desk.new(bulky.sheet(today))
  desk.now += 24h * today
  for page in ["1", "2", "3", "4", "5", "6"] {
    for keys in [page, left, "a", escape, "e", save, "d", escape, "r", "50{save}"] {
      expect not desk.press(keys).contains("…")
    }
  }
}

test "neither a party that's out nor its area can be deleted" {
  var desk = Desk.in_nepal(samples.both_sent())
  expect desk.on_party("Gaida", "dy")
    .contains("Gaida is out, and can't be deleted until it's back.")
  expect desk.on_area("Birch forest", "dy")
    .contains("can't be deleted until Gaida is back from it.")
  expect desk.app.outlook.sheet == samples.both_sent() and desk.app.is_saved
}

test "deleting another area or party leaves each party that's out with its own area" {
  var desk = Desk.in_nepal(samples.both_sent())
  expect desk.on_area("Lirung moraine", "dy").contains("Deleted the area Lirung moraine.")
  expect desk.on_party("Himal", "dy").contains("Deleted the party Himal.")
  after = desk.app.outlook.sheet
  expect after.parties.filter_map(party => party.outing.map(it => after.areas[it.area].name))
    == ["Kyanjin Ri trail", "Birch forest"]
}

test "nothing is cut off at 80 columns while parties are sent, late and back" (
  bulky: Bulky,
  days_late: u16,
) {
  // No party can be sent with a cutoff that's over 72 hours ahead, so these trips are short.
  var valley = bulky.sheet(0)
  for at, party in copy valley.parties {
    valley.replace_party(at, Party { ..party, cutoff: samples.at(9 + 72, 0) })
    valley.replace_area(at, samples.area(valley.areas[at].name))
  }

  var desk = Desk.new(valley)
  for keys in ["5s", "y", "s", "y"] { expect not desk.press(keys).contains("…") }
  expect desk.app.outlook.sheet.parties.all(party => party.outing is not none)
  desk.now += 24h * days_late + 15h
  other_pages: List<Text> = ["1", "r", escape, "2", "4", "5", "6"]
  parties_page: List<Text> = ["3", "d", "r", "50{enter}", "r", "{down}b", "0{save}"]
  for keys in other_pages + parties_page { expect not desk.press(keys).contains("…") }
}

test "a form that's taller than the screen hides neither the warning nor the field in use" {
  var valley = samples.both_sent()
  for n in 0..40 { valley.add_area(samples.area("Gully {n}"), [1, 1, 1]) }
  var desk = Desk.in_nepal(valley)
  _ = desk.press("2e")
  _ = desk.go_to("Gully 23")
  _ = desk.press("{clear}77")
  desk.now = npt(12, 21)
  screen = desk.press("")
  expect screen.ends_with("\nGaida is OVERDUE by 1 minute.") and screen.contains("Gully 23 77")
}

test "a warning of two lines hides neither the last field of a tall form nor its refusal" {
  var desk = Desk.in_nepal(samples.both_sent())
  _ = desk.on_party(
    "Gaida",
    "e" + party_form("Armed Police Force Langtang Rescue Team", back_before: "17:00") + save,
  )
  for n in 0..14 {
    gully = area_form("Gully {n}", "60", "60", "60", "50") + next_estimates([5, 5, 5])
    _ = desk.press("1a" + gully + enter)
  }

  desk.now = npt(13, 30)
  desk.reopen()
  warning = "\nArmed Police Force Langtang Rescue Team is OVERDUE by 1h10, and 1 other is\nlate."
  _ = desk.press("2e")
  screen = desk.go_to("Off the map")
  expect screen.contains("Off the map 5 ") and screen.ends_with(warning)
  refused = desk.press("{clear}0{enter}")
  expect refused.contains("Off the map 0 Type a whole number, 1 to 100.")
  expect refused.ends_with(warning)
}

test "a warning of two lines that comes while I'm in the last row moves that row up" {
  var valley = samples.both_sent()
  name = "Armed Police Force Langtang Rescue Team, on loan from Dhunche"
  valley.replace_party(1, samples.party(name, npt(17, 0)))
  for n in 0..40 { valley.add_area(samples.area("Gully {n}"), [1, 1, 1]) }
  var desk = Desk.in_nepal(valley)
  _ = desk.press("2e")
  _ = desk.go_to("Gully 23")
  _ = desk.press("{clear}77")
  desk.now = npt(12, 21)
  screen = desk.press("")
  expect screen.ends_with("\n{name} is OVERDUE by 1\nminute.") and screen.contains("Gully 23 77")
}

test "a key that's pressed just as the warning comes still moves to the right field" {
  var valley = samples.both_sent()
  valley.replace_party(1, samples.party("Armed Police Force ".repeat(4) + "Team", npt(17, 0)))
  var desk = Desk.in_nepal(valley)
  _ = desk.press("2e")
  _ = desk.go_to("Lirung moraine")
  desk.now = npt(12, 21)
  (key, label) =
    each((enter, "Birch forest"), (tab, "Birch forest"), (shift_tab, "Kyanjin Ri trail"))
  expect desk.press("{key}{clear}77").contains("{label} 77")
}

// Both parties are due at 12:00, and the name of the one that's warned of takes several lines.
fn crowded_valley(edit rng: Rng) -> Sheet {
  var valley = Sheet.new()
  for i in 0..rng.between(2, 30) {
    valley.add_area(samples.area("{name_stems[rng.below(5)]} {i}"), [])
  }

  for i in 0..rng.between(1, 14) {
    estimates = List<Estimate>.filled(valley.place_count(), 5)
    valley.add_leader(Leader { name: "{name_stems[rng.below(5)]} {i}", estimates })
  }

  for i in 0..2 {
    name = "Armed Police Force Langtang Rescue Team ".repeat(rng.below(7)) + "{i}"
    valley.add_party(samples.party(name, samples.at(17, 0)))
    samples.send(edit valley, i, i, samples.at(9, 0))
  }

  valley
}

fn unspaced(text: Str) -> Text { text.words().list().join("") }

// The field that has the cursor is there in full, and so is any warning.
fn Desk.expect_in_view(edit self, keys: Str) {
  frame = @frame_after(keys)
  open = @app.entry else return
  at = @focused_field()
  (_, row) = frame.cursor else panic("the cursor is hidden")
  screen = frame.text()
  shown = screen.lines()[row..].first_items(3).join("\n")
  field = open.fields[at]
  refusal: Text = if open.mistake is some(it) and it.field == at { it.message } else { "" }
  for part in [field.label, field.note_or_description() else "", refusal] {
    for word in part.words() { expect shown.contains(word.first_bytes(18)) }
  }

  expect shown.contains(field.text.last_bytes(4))
  parties = @app.outlook.sheet.parties
  warning = Warning.of(parties, @app.outlook.sheet.areas, @app.outlook.minute) else return
  expect unspaced(screen).ends_with(unspaced(warning.text(parties)))
}

const form_keys: List<Text> = ["1a", "1e", "1r", "2a", "2e", "3a", "3e", "3r", "3b"]

test "in any form, the field, its note and its refusal are in view with the whole warning" (
  seed: u64,
) {
  var rng = random.new(seed), desk = Desk.new(crowded_valley(edit rng))
  desk.now = samples.at(11, 58)
  for _ in 0..30 {
    keys: Text = if desk.app.entry is none {
      form_keys[rng.below(form_keys.size)]
    } else {
      match rng.below(13) {
        0..=2 => tab.repeat(rng.between(1, 30))
        3 => shift_tab.repeat(rng.between(1, 10))
        4 => enter
        5 => "{clear}7"
        6 => "{clear}60+50"
        7 | 8 => "{clear}0{save}"
        9 => escape
        // Page Up or Page Down scrolls the field away, and the next key brings it back.
        10 => "{clear}0" + [page_up, page_down][rng.below(2)] + [enter, save, "5"][rng.below(3)]
        else => ""
      }
    }

    // The warning comes, and grows, with no key pressed.
    if keys.is_empty() { desk.now += 1m * rng.between(1, 9) }
    desk.expect_in_view(keys)
  }
}
