// Forms are tested by typing into them. Ctrl-U (\x15) clears a field, and Ctrl-S (\x13) saves.
import ./app { Page }
import ./desk { Desk }
import ./model
import ./samples { Distant, Drawn, MinuteOfDay, on_clock_change }
import ./sheet { Percent }

test "a new area asks for each leader's estimate" {
  var desk = Desk.new(samples.valley())
  expect desk.press("a").contains("Sita others total 10 │\n│ estimate before any search")
  screen = desk.press("ताल\r45\r2h\r1:10\r65%\r100\r10\r")
  expect desk.app.entry is none and screen.contains("45m 2h00 1h10 65% 50.0% 50.0%")
  expect desk.app.outlook.sheet.areas[3].name == "ताल" and desk.app.selected_place == 3
}

test "an area is changed in place, and may keep its name" {
  var desk = Desk.new(samples.valley())
  expect desk.on_area("Forest", "e\r\x1540\x13").contains("Forest 40m 1h00 30m 50% 30.0%")
}

test "a mistake keeps the form open, at that field" {
  var desk = Desk.new(samples.bare_valley())
  expect desk.press("aLake\r10\r0\r10\r50\r").contains("1m to a week")
  expect desk.app.outlook.sheet.areas.size == 3
  expect desk.press("\x1525\x13").contains("Lake 10m 25m 10m 50%")
}

test "a name can't be blank or taken" {
  var desk = Desk.new(samples.valley())
  expect desk.press("a \x13").contains("Type a name")
  expect desk.press("{each("ridge ", "OFF THE MAP")}\x13").contains("That name is taken")
}

test "a leader or a party can't take another's name, whether it's new or changed" {
  var desk = Desk.new(samples.valley_with_parties())
  keys = each("2aSITA", "2e\x15sita", "3aBRAVO", "3e\x15bravo")
  expect desk.press(keys + "\x13").contains("That name is taken")
}

test "Escape drops a form, and q is just a letter in one" {
  var desk = Desk.new(samples.valley())
  _ = desk.press("equarry\x1b")
  expect desk.app.entry is none and not desk.session.has_quit()
  expect desk.app.outlook.sheet == samples.valley()
}

test "a leader's estimates are entered, and can be changed" {
  var desk = Desk.new(samples.bare_valley())
  expect desk.press("2aPemba\r5\r2\r2\r0\r").contains("number, 1 to 100")
  expect desk.press("\x151\r").contains("Ridge 50.0% 50.0%")
  expect desk.press("aSita\r1\r1\r1\r1\r").contains("Ridge 50.0% 25.0% 37.5%")
  expect desk.press("e\r\x157\x13").contains("Ridge 50.0% 70.0% 60.0%")
  expect desk.press("1").contains("80% 60.0% 60.0%")
}

test "an empty search is recorded for the selected area, and can be corrected" {
  var desk = Desk.new(samples.valley())
  expect desk.on_area("Forest", "r\x13").contains("number, 0 to 100")
  expect desk.press("50\rAlpha\r").contains("Nobody found in Forest. It was 30.0%, and is 17.6%.")
  expect desk.press("4").contains("09:00 Forest Alpha 50%")

  desk.now += 1h
  screen = desk.press("e\x15100\x13")
  expect screen.contains("09:00 Forest Alpha 100%")
  expect screen.contains("A perfect search rules out Forest. It was 17.6%, and is 0.0%.")
}

test "several sweeps are recorded as one search" {
  var desk = Desk.in_nepal(samples.langtang())
  expect desk.on_area("Lirung moraine", "r60+50").contains("Spot % 60+50 together 80%")
  expect desk.press("\x13").contains("Lirung moraine. It was 22.0%, and is 5.3%.")
  if each(false, true) { desk.reopen() }
  expect desk.app.outlook.sheet.searches.map(search => search.detection) == [60, 50, 80]
  expect desk.press("1").contains("45% 1× 17.1% 5.3%")
  expect desk.press("4").contains("09:00 Lirung moraine 80%")
  desk.session.resize((80, 60))
  expect desk.press("6").contains("09:00 Lirung moraine 80%")
}

test "several sweeps are recorded from page 5, with spaces or in Devanagari" {
  var desk = Desk.in_nepal(samples.langtang())
  expect desk.on_assignment("Danphe", "Yak pastures", "r{each("50 + 45", "४५+५०")}\x13")
    .contains("Nobody found in Yak pastures. It was 5.8%, and is 1.6%.")
  expect desk.app.outlook.sheet.searches[2].detection == 73
}

test "three sweeps are rounded once, in either order" {
  var desk = Desk.in_nepal(samples.langtang())
  expect desk.on_area("Tserko Ri", "r{each("15+15+30", "30+15+15")}\x134")
    .contains("09:00 Tserko Ri 49%")
}

test "a search that's corrected to several sweeps keeps its time and name" {
  var desk = Desk.in_nepal(samples.langtang())
  _ = desk.select(:searches, 1)
  expect desk.press("e+40\x13").contains("08:40 River bank Lodge staff 70%")
  expect desk.app.outlook.sheet.searches.size == 2
  expect desk.press("e").contains("Spot % 70 chance they'd have seen someone")
}

test "an area's expected Spot % takes one figure" {
  var desk = Desk.in_nepal(samples.langtang())
  expect desk.press(each("aLake\r10\r10\r10\r", "e\r\r\r\r\x15") + "60+50\x13")
    .contains("Spot % 60+50 Type a whole number, 1 to 100.")
  expect not desk.press("").contains("together")
  expect desk.app.outlook.sheet == samples.langtang() and desk.app.is_saved
}

test "imperfect sweeps don't rule an area out, though they'd round to 100%" {
  var desk = Desk.in_nepal(samples.langtang())
  expect desk.on_area("Lirung moraine", "r95+95").contains("together 99%")
  expect desk.press("\x13").contains("Lirung moraine. It was 22.0%, and is 0.3%.")
  expect desk.press("4").contains("Lirung moraine 99%")
  expect desk.press("e\x1595+100\x13").contains("A perfect search rules out Lirung moraine.")
}

// With both parties sent, these open each form that takes an empty search, with its Spot % blank.
const search_forms: List<Text> = ["1r", "5r", "4e\x15", "3r", "3b"]

test "a missing or bad sweep is refused by every form, and changes nothing" {
  var desk = Desk.in_nepal(samples.both_sent())
  typed = each("60+", "+60", "60++50", "60+101", "60 50")
  expect not desk.press(each(search_forms) + typed).contains("together")
  screen = desk.press("\x13")
  expect not screen.contains("together")
  expect screen.contains("Type a whole number, 0 to 100.") and screen.contains("as in 60+50.")
  expect desk.app.outlook.sheet == samples.both_sent() and desk.app.is_saved
}

test "the combined figure follows each key, and is only shown for several sweeps" {
  var desk = Desk.in_nepal(samples.both_sent())
  single = desk.press(each(search_forms) + "60")
  expect not single.contains("together") and not desk.press("+").contains("together")
  expect desk.press("5").contains("Spot % 60+5 together 62%")
  expect desk.press("0").contains("Spot % 60+50 together 80%")
  expect desk.press("\x7f\x7f\x7f") == single
}

test "no other field shows a combined figure" {
  var desk = Desk.in_nepal(samples.both_sent())

  // The last is the return of a party that has reported, whose first field is "Free from".
  field = each("e\r\r\r\r\x15", "1r\t", "4e\t\x15", "3b\t", "3r40\rb")
  screen = desk.press(field + "60+50")
  expect screen.contains("60+50") and not screen.contains("together")
}

// Many large figures would nearly always come to 99, so `ceiling` keeps some lists low.
test "the combined figure that's shown is the one that's recorded, in any form and order" (
  pair: [Percent; 2],
  more: List<Percent>,
  ceiling: Percent,
  form: u8,
) {
  sweeps = (pair[..] + more).map(sweep => Percent(sweep % (ceiling + 1)))
  (opening, expected) = (search_forms[form % search_forms.size], model.together(sweeps))
  for order in [sweeps, sweeps.reversed()] {
    var desk = Desk.in_nepal(samples.both_sent())
    expect desk.press(opening + order.map(n => "{n}").join("+")).contains("together {expected}%")
    _ = desk.press("\x13")
    expect desk.app.entry is none
    recorded = desk.app.outlook.sheet.searches.map(search => Int(search.detection))
    if opening.starts_with("4") {
      expect recorded == [expected, 50]
    } else if opening.starts_with("3") and expected == 0 {
      expect recorded == [60, 50]
    } else {
      expect recorded == [60, 50, expected]
    }
  }
}

test "off the map can't be searched" {
  var desk = Desk.new(samples.valley())
  _ = desk.select(:areas, each(3, 4))
  _ = desk.press("r")
  expect desk.app.entry is none
}

test "a party is entered with its cutoff, and can be changed" {
  var desk = Desk.new(samples.valley())
  expect desk.press("3aAlpha\r5pm\x13").contains("Type 17:30 or")
  expect desk.press("\x1517:00\r2:00\x13").contains("That's past")
  expect desk.press("\x1514:00\r\r").contains("Alpha 100% 14:00 17:00 Forest")
  expect desk.press("e\r\r\r\x15150\r").contains("Alpha 150% 14:00 17:00 no open area fits in time")

  // The next morning, saving the form as it is doesn't move the cutoff to that day.
  desk.now += 24h
  screen = desk.press("e\x13")
  expect screen.contains("Alpha 150% now 7 Jan 17:00 its cutoff has passed")
  expect screen.contains("its cutoff has already passed")
}

test "a mistake is in view in a form that's taller than the screen" {
  var valley = samples.valley()
  for n in 0..60 { valley.add_area(samples.area("Gully {n}"), [1, 1]) }
  var desk = Desk.new(valley)
  _ = desk.press("2e" + "\r".repeat(10) + "x" + "\r".repeat(40))
  expect desk.press("\x13").contains("Gully 6 1x Type a whole number, 1 to 100.")
}

test "a cutoff that's typed before midnight and saved after it doesn't slip a day" {
  var desk = Desk.new(samples.valley())
  desk.now = samples.at(23, 59)
  _ = desk.press("3aAlpha\rtomorrow 04:00\r")
  desk.now += 2m
  _ = desk.press("\x13")
  expect desk.app.outlook.sheet.parties[0].cutoff == samples.at(24 + 4, 0)
}

test "areas whose names start alike can be told apart in a leader's form" {
  var valley = Sheet.new()
  valley.add_area(samples.area("Kyanjin Ri trail, north"), [])
  valley.add_area(samples.area("Kyanjin Ri trail, south"), [])
  var desk = Desk.new(valley)
  (_, form) = desk.press("2a").cut_text("New leader")
  expect form is some(shown) and shown.contains(each("north", "south"))
}

test "a \"free from\" that's typed before midnight and saved after it doesn't slip a day" {
  var desk = Desk.new(samples.valley())
  desk.now = samples.at(23, 59)
  _ = desk.press("3aAlpha\rtomorrow 09:00\rtomorrow 04:00")
  desk.now += 2m
  expect desk.press("\x13").contains("Alpha 100% 04:00 09:00 Forest")
}

// A time as it's typed: on this day, or with "tomorrow".
data Typed { is_tomorrow: Bool, minute: MinuteOfDay }

fn Typed.keys(self) -> Text {
  "{if @is_tomorrow { "tomorrow " } else { "" }}{@minute / 60}:{(@minute % 60).zero_pad(2)}"
}

fn Typed.meant(self) -> Time {
  samples.at(if @is_tomorrow { 24 } else { 0 }, @minute)
}

test "a form's times count from the day it was opened, however long it's open" (
  before_midnight: MinuteOfDay,
  wait: MinuteOfDay,
  cutoff: Typed,
  free: Typed,
) {
  var desk = Desk.new(samples.valley())
  desk.now = samples.at(23, 59 - before_midnight)
  _ = desk.press("3aAlpha\r{cutoff.keys()}\r{free.keys()}")
  desk.now += 1m * wait
  screen = desk.press("\x13")
  if free.meant() < desk.now {
    expect screen.contains("That's past") and desk.app.outlook.sheet.parties.is_empty()
  } else {
    expect desk.app.outlook.sheet.parties
      == [Party { name: "Alpha", cutoff: cutoff.meant(), free_from: free.meant(), pace: 100 }]
  }
}

fn row_count(valley: Sheet, page: Page) -> Size {
  match page {
    :areas => valley.areas.size
    :leaders => valley.leaders.size
    :parties => valley.parties.size
    :searches => valley.searches.size
    :next | :briefing => panic("nothing is entered on that page")
  }
}

test "a form that's saved as it was opened changes nothing" (seed: u64, choice: u8) {
  (valley, page) = (Drawn.full(seed).sheet(), each(Page.areas, :leaders, :parties, :searches))
  var desk = Desk.new(valley)

  // A "free from" that has passed is dropped, so this starts before any has.
  desk.now = samples.at(-1, 0)
  _ = desk.select(page, choice % row_count(valley, page))
  _ = desk.press("e\x13")
  expect desk.app.entry is none and not desk.app.is_saved and desk.app.outlook.sheet == valley
}

test "a change is made to the selected row, and to nothing else" (seed: u64, choice: u8) {
  (valley, page) = (Drawn.full(seed).sheet(), each(Page.areas, :leaders, :parties, :searches))
  row = choice % row_count(valley, page)
  var desk = Desk.new(valley)
  desk.now = samples.at(-1, 0)
  _ = desk.select(page, row)
  _ = desk.press((if page is :searches { "e\r" } else { "e" }) + "\x15New\x13")

  var areas = copy valley.areas, leaders = copy valley.leaders
  var parties = copy valley.parties, searches = copy valley.searches
  match page {
    :areas => areas[row].name = "New"
    :leaders => leaders[row].name = "New"
    :parties => parties[row].name = "New"
    else => searches[row].searched_by = "New"
  }

  after = desk.app.outlook.sheet
  expect (after.areas, after.leaders) == (areas, leaders)
  expect (after.parties, after.searches) == (parties, searches)
}

test "the selected leader, party or search is deleted, and nothing else" (seed: u64, choice: u8) {
  (valley, page) = (Drawn.full(seed).sheet(), each(Page.leaders, :parties, :searches))
  row = choice % row_count(valley, page)
  var desk = Desk.new(valley)
  _ = desk.select(page, row)
  _ = desk.press("dy")

  var leaders = copy valley.leaders, parties = copy valley.parties, searches = copy valley.searches
  match page {
    :leaders => _ = leaders.remove(row)
    :parties => _ = parties.remove(row)
    else => _ = searches.remove(row)
  }

  after = desk.app.outlook.sheet
  expect (after.areas, after.leaders) == (valley.areas, leaders)
  expect (after.parties, after.searches) == (parties, searches)
}

test "where clocks go back, a party gets the least time that its form could mean" {
  var desk = Desk.open(Sheet.new(), samples.london(), on_clock_change(-1, 0))
  _ = desk.press("3aAlpha\r01:50\r01:10\x13")
  party = desk.app.outlook.sheet.parties[0]
  expect party.cutoff == on_clock_change(0, 50) and party.free_from == on_clock_change(1, 10)
}

test "a time more than 72 hours ahead is refused, and the form keeps what was typed" {
  (at, typed) = each(
    (1, "2083-09-23 13:00"),
    (1, "2027-02-07 13:00"),
    (1, "2027-01-10 09:01"),
    (2, "2027-02-07 09:00"),
  )
  var desk = Desk.in_nepal(samples.langtang())
  screen = desk.on_party("Gaida", "e" + "\r".repeat(at) + "\x15{typed}\x13")
  expect desk.app.outlook.sheet == samples.langtang() and desk.app.is_saved
  expect screen.contains("{["Back before", "Free from"][at - 1]} {typed} At most 72 hours ahead.")
  expect screen.contains("Dates are Gregorian.")
}

test "a cutoff exactly 72 hours ahead is accepted, with no warning" {
  var desk = Desk.in_nepal(samples.langtang())
  desk.session.resize((80, 60))
  expect desk.on_party("Gaida", "e\r\x152027-01-10 09:00\x13")
    .contains("Gaida 100% now 10 Jan 09:00")
  expect not desk.press(each("3", "6")).contains("CHECK CUTOFF")
}

test "a party is saved just when both its times are within 72 hours of the minute of saving" (
  wait: MinuteOfDay,
  cutoff: Distant,
  free: Distant,
  is_new: Bool,
) {
  var desk = Desk.new(samples.valley_with_parties())
  _ = desk.press(if is_new { "3aCharlie" } else { "3e" })
  desk.now += 1m * wait + 59s
  times = [cutoff, free].map(time => time.after(samples.at(9, wait)))
  typed = times.map(time => full_time_text(time, desk.app.zone))
  screen = desk.press("\r\x15{typed[0]}\r{typed[1]}\x13")
  if times.all(time => time <= samples.at(9 + 72, wait)) {
    party = desk.app.outlook.sheet.parties[if is_new { 2 } else { 0 }]
    expect party.cutoff == times[0] and party.free_from == times[1]
  } else {
    expect screen.contains("72 hours") and desk.app.outlook.sheet == samples.valley_with_parties()
  }
}

const lake = "aLake\r10\r10\r10\r50\r"

test "a new area's form shows each leader's total, and then the percentage that page 2 will" {
  var desk = Desk.in_nepal(samples.langtang())
  blank = desk.press(lake)
  for row in ["Pemba others total 100 │", "Sita others total 100 │", "Dawa others total 28 │"] {
    expect blank.contains(row)
  }

  expect desk.press("10\r10\r1").contains("Dawa 1 others total 28, this is 3.4%")
  filled = desk.press("0")
  expect filled.contains("Pemba 10 others total 100, this is 9.1%")
  expect filled.contains("Sita 10 others total 100, this is 9.1%")
  expect filled.contains("Dawa 10 others total 28, this is 26.3%")
  expect desk.press("\r2").contains("Lake 9.1% 9.1% 26.3%")
}

test "an estimate that isn't valid has the total and no percentage, before and after it's refused" {
  var desk = Desk.in_nepal(samples.langtang())
  typed = each("", "0", "x", "101")
  expect desk.press("{lake}10\r10\r10\x15{typed}").contains("{typed} others total 28 │")
  expect desk.press("\x13").contains("{typed} others total 28 │\n│ Type a whole number, 1 to 100.")
  expect desk.press("\x15१०").contains("others total 28, this is 26.3%")
}

test "no other form shows a leader's total" {
  var desk = Desk.in_nepal(samples.langtang())
  form = each("e", "r", "2a", "2e", "3a", "3e", "4e")
  expect not desk.press(form + "1\t".repeat(8)).contains("others total")
}

test "a total and a mistake are both in view, among more leaders than fit on the screen" {
  var valley = samples.bare_valley()
  for n in 0..30 {
    valley.add_leader(Leader { name: "No. {n}", estimates: [1, 1, 1, 1] })
  }

  var desk = Desk.new(valley)
  wrong = each(0, 15, 29)
  _ = desk.press(lake + "1\r".repeat(wrong) + "x" + "\t".repeat(each(0, 20)))
  screen = desk.press("\x13")
  expect screen.contains("No. {wrong} x others total 4") and screen.contains("Type a whole number")
  expect not screen.contains("…")
}

// Equal estimates differ in their last digit, and tiny ones add decimal places.
test "the percentage that's shown for a new area's estimate is the one then on page 2" (
  drawn: Drawn,
  typed: [Estimate; 4],
  crowd: u8,
  crowd_estimate: Estimate,
) {
  var valley = drawn.sheet()
  for n in 0..crowd % 32 {
    valley.add_area(samples.area("Gully {n}"), valley.leaders.map(_ => crowd_estimate))
  }

  var desk = Desk.new(valley), expected: List<Text> = ["Lake"]
  desk.session.resize((80, 50))
  form =
    desk.press(lake.trim_suffix("\r") + typed[..valley.leaders.size].map(n => "\r{n}").join(""))
  for i, leader in valley.leaders {
    row = "{leader.name} {typed[i]} others total {leader.estimates.sum()}, this is "
    (_, some(rest)) = form.cut_text(row) else panic("no {row}")
    expected.push(rest.words().first_where(word => word.ends_with("%")) else panic("no figure"))
  }

  expect desk.press("\x132").contains("\n{expected.join(" ")} ")
}

test "changing a party that's out, or its area, doesn't move its timetable" {
  var desk = Desk.in_nepal(samples.both_sent())
  desk.now += 1h
  expect desk.press("3e\x15Monal\r\r15:00\r\x15200\r").contains("Entered Monal.")
  expect desk.press("1e\r\r\r\x153h\x13").contains("Entered the area Kyanjin Ri trail.")
  expect desk.app.outlook.sheet.parties.map(party => party.outing)
    == samples.both_sent().parties.map(party => party.outing)
}
