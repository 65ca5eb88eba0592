// Forms are tested by typing into them.
import ./app { Page }
import ./desk { Desk }
import ./model
import ./samples { Distant, Drawn, MinuteOfDay, on_clock_change }
import ./sheet { Percent }
import ./typing {
  area_form, backspace, clear, enter, escape, leader_form, next_estimates, party_form, save,
  search_form, shift_tab, tab,
}

test "a form for something new starts blank, apart from a party's usual pace" {
  var desk = Desk.in_nepal(samples.both_sent())
  _ = desk.press(each("1a", "1r", "2a", "3a", "3r", "3b"))
  open = desk.app.entry else panic("no form is open")
  for field in open.fields {
    expect field.text == if field.label == "Time taken %" { "100" } else { "" }
  }
}

test "a new area asks for each leader's estimate" {
  var desk = Desk.new(samples.valley())
  expect desk.press("a").contains("Sita others total 10 │\n│ estimate before any search")
  screen =
    desk.press(area_form("ताल", "45", "2h", "1:10", "65%") + next_estimates([100, 10]) + enter)
  expect desk.app.entry is none and screen.contains("45m 2h00 1h10 65% 50.0% 50.0%")
  expect desk.app.outlook.sheet.areas[3].name == "ताल" and desk.app.selected_place == 3
}

test "an area is changed in place, and may keep its name" {
  var desk = Desk.new(samples.valley())
  expect desk.on_area("Forest", "e" + area_form(walk_there: "40") + save)
    .contains("Forest 40m 1h00 30m 50% 30.0%")
}

test "a mistake keeps the form open, at that field" {
  var desk = Desk.new(samples.bare_valley())
  expect desk.press("a" + area_form("Lake", "10", search: "0", walk_back: "10", spot: "50") + enter)
    .contains("1m to a week")
  expect desk.app.outlook.sheet.areas.size == 3
  expect desk.press("{clear}25{save}").contains("Lake 10m 25m 10m 50%")
}

test "a name can't be blank or taken" {
  var desk = Desk.new(samples.valley())
  expect desk.press("a {save}").contains("Type a name")
  expect desk.press("{each("ridge ", "OFF THE MAP")}{save}").contains("That name is taken")
}

test "a leader or a party can't take another's name, whether it's new or changed" {
  var desk = Desk.new(samples.valley_with_parties())
  keys = each("2aSITA", "2e{clear}sita", "3aBRAVO", "3e{clear}bravo")
  expect desk.press(keys + save).contains("That name is taken")
}

test "Escape drops a form, and q is just a letter in one" {
  var desk = Desk.new(samples.valley())
  _ = desk.press("equarry{escape}")
  expect desk.app.entry is none and not desk.session.has_quit()
  expect desk.app.outlook.sheet == samples.valley()
}

test "a leader's estimates are entered, and can be changed" {
  var desk = Desk.new(samples.bare_valley())
  expect desk.press("2a" + leader_form("Pemba", [5, 2, 2, 0]) + enter).contains("number, 1 to 100")
  expect desk.press("{clear}1{enter}").contains("Ridge 50.0% 50.0%")
  expect desk.press("a" + leader_form("Sita", [1, 1, 1, 1]) + enter)
    .contains("Ridge 50.0% 25.0% 37.5%")
  expect desk.press("e" + leader_form(estimates: [7]) + save).contains("Ridge 50.0% 70.0% 60.0%")
  expect desk.press("1").contains("80% 60.0% 60.0%")
}

test "an empty search is recorded for the selected area, and can be corrected" {
  var desk = Desk.new(samples.valley())
  expect desk.on_area("Forest", "r{save}").contains("number, 0 to 100")
  expect desk.press(search_form(spot: "50", searched_by: "Alpha") + enter)
    .contains("Nobody found in Forest. It was 30.0%, and is 17.6%.")
  expect desk.press("4").contains("09:00 Forest Alpha 50%")

  desk.now += 1h
  screen = desk.press("e" + search_form(spot: "100") + save)
  expect screen.contains("09:00 Forest Alpha 100%")
  expect screen.contains("A perfect search rules out Forest. It was 17.6%, and is 0.0%.")
}

test "several sweeps are recorded as one search" {
  var desk = Desk.in_nepal(samples.langtang())
  expect desk.on_area("Lirung moraine", "r60+50").contains("Spot % 60+50 together 80%")
  expect desk.press(save).contains("Lirung moraine. It was 22.0%, and is 5.3%.")
  if each(false, true) { desk.reopen() }
  expect desk.app.outlook.sheet.searches.map(search => search.detection) == [60, 50, 80]
  expect desk.press("1").contains("45% 1× 17.1% 5.3%")
  expect desk.press("4").contains("09:00 Lirung moraine 80%")
  desk.session.resize((80, 60))
  expect desk.press("6").contains("09:00 Lirung moraine 80%")
}

test "several sweeps are recorded from page 5, with spaces or in Devanagari" {
  var desk = Desk.in_nepal(samples.langtang())
  expect desk.on_assignment("Danphe", "Yak pastures", "r{each("50 + 45", "४५+५०")}{save}")
    .contains("Nobody found in Yak pastures. It was 5.8%, and is 1.6%.")
  expect desk.app.outlook.sheet.searches[2].detection == 73
}

test "three sweeps are rounded once, in either order" {
  var desk = Desk.in_nepal(samples.langtang())
  expect desk.on_area("Tserko Ri", "r{each("15+15+30", "30+15+15")}{save}4")
    .contains("09:00 Tserko Ri 49%")
}

test "a search that's corrected to several sweeps keeps its time and name" {
  var desk = Desk.in_nepal(samples.langtang())
  _ = desk.select(:searches, 1)
  expect desk.press("e+40{save}").contains("08:40 River bank Lodge staff 70%")
  expect desk.app.outlook.sheet.searches.size == 2
  expect desk.press("e").contains("Spot % 70 chance they'd have seen someone")
}

test "an area's expected Spot % takes one figure" {
  var desk = Desk.in_nepal(samples.langtang())
  expect desk.press(
    each("a" + area_form("Lake", "10", "10", "10", "60+50"), "e" + area_form(spot: "60+50")) + save
  ).contains("Spot % 60+50 Type a whole number, 1 to 100.")
  expect not desk.press("").contains("together")
  expect desk.app.outlook.sheet == samples.langtang() and desk.app.is_saved
}

test "imperfect sweeps don't rule an area out, though they'd round to 100%" {
  var desk = Desk.in_nepal(samples.langtang())
  expect desk.on_area("Lirung moraine", "r95+95").contains("together 99%")
  expect desk.press(save).contains("Lirung moraine. It was 22.0%, and is 0.3%.")
  expect desk.press("4").contains("Lirung moraine 99%")
  expect desk.press("e" + search_form(spot: "95+100") + save)
    .contains("A perfect search rules out Lirung moraine.")
}

// With both parties sent, these open each form that takes an empty search, with its Spot % blank.
const search_forms: List<Text> = ["1r", "5r", "4e{clear}", "3r", "3b"]

test "a missing or bad sweep is refused by every form, and changes nothing" {
  var desk = Desk.in_nepal(samples.both_sent())
  typed = each("60+", "+60", "60++50", "60+101", "60 50")
  expect not desk.press(each(search_forms) + typed).contains("together")
  screen = desk.press(save)
  expect not screen.contains("together")
  expect screen.contains("Type a whole number, 0 to 100.") and screen.contains("as in 60+50.")
  expect desk.app.outlook.sheet == samples.both_sent() and desk.app.is_saved
}

test "the combined figure follows each key, and is only shown for several sweeps" {
  var desk = Desk.in_nepal(samples.both_sent())
  single = desk.press(each(search_forms) + "60")
  expect not single.contains("together") and not desk.press("+").contains("together")
  expect desk.press("5").contains("Spot % 60+5 together 62%")
  expect desk.press("0").contains("Spot % 60+50 together 80%")
  expect desk.press("{backspace}{backspace}{backspace}") == single
}

test "no other field shows a combined figure" {
  var desk = Desk.in_nepal(samples.both_sent())

  field = each(
    "e" + area_form(spot: ""),
    "1r{tab}",         // Searched by
    "4e{tab}{clear}",  // Searched by
    "3b{tab}",         // Free from
    "3r40{enter}b",    // Free from, which comes first once the party has reported
  )
  screen = desk.press(field + "60+50")
  expect screen.contains("60+50") and not screen.contains("together")
}

// Many large figures would nearly always come to 99, so `ceiling` keeps some lists low.
test "the combined figure that's shown is the one that's recorded, in any form and order" (
  pair: [Percent; 2],
  more: List<Percent>,
  ceiling: Percent,
  form: u8,
) {
  sweeps = (pair[..] + more).map(sweep => Percent(sweep % (ceiling + 1)))
  (opening, expected) = (search_forms[form % search_forms.size], model.together(sweeps))
  for order in [sweeps, sweeps.reversed()] {
    var desk = Desk.in_nepal(samples.both_sent())
    expect desk.press(opening + order.map(n => "{n}").join("+")).contains("together {expected}%")
    _ = desk.press(save)
    expect desk.app.entry is none
    recorded = desk.app.outlook.sheet.searches.map(search => Int(search.detection))
    if opening.starts_with("4") {
      expect recorded == [expected, 50]
    } else if opening.starts_with("3") and expected == 0 {
      expect recorded == [60, 50]
    } else {
      expect recorded == [60, 50, expected]
    }
  }
}

test "off the map can't be searched" {
  var desk = Desk.new(samples.valley())
  _ = desk.select(:areas, each(3, 4))
  _ = desk.press("r")
  expect desk.app.entry is none
}

test "a party is entered with its cutoff, and can be changed" {
  var desk = Desk.new(samples.valley())
  expect desk.press("3a" + party_form("Alpha", back_before: "5pm") + save).contains("Type 17:30 or")
  _ = desk.press("{clear}17:00")
  _ = desk.go_to("Free from")
  expect desk.press("2:00{save}").contains("That's past")
  expect desk.press("{clear}14:00{enter}{enter}").contains("Alpha 100% 14:00 17:00 Forest")
  expect desk.press("e" + party_form(time_taken: "150") + enter)
    .contains("Alpha 150% 14:00 17:00 no open area fits in time")

  // The next morning, saving the form as it is doesn't move the cutoff to that day.
  desk.now += 24h
  screen = desk.press("e{save}")
  expect screen.contains("Alpha 150% now 7 Jan 17:00 its cutoff has passed")
  expect screen.contains("its cutoff has already passed")
}

test "a mistake is in view in a form that's taller than the screen" {
  var valley = samples.valley()
  for n in 0..60 { valley.add_area(samples.area("Gully {n}"), [1, 1]) }
  var desk = Desk.new(valley)
  _ = desk.press("2e")
  _ = desk.go_to("Gully 6")
  _ = desk.press("x")
  _ = desk.go_to("Gully 46")
  expect desk.press(save).contains("Gully 6 1x Type a whole number, 1 to 100.")
}

test "a cutoff that's typed before midnight and saved after it doesn't slip a day" {
  var desk = Desk.new(samples.valley())
  desk.now = samples.at(23, 59)
  _ = desk.press("3a" + party_form("Alpha", back_before: "tomorrow 04:00") + enter)
  desk.now += 2m
  _ = desk.press(save)
  expect desk.app.outlook.sheet.parties[0].cutoff == samples.at(24 + 4, 0)
}

test "areas whose names start alike can be told apart in a leader's form" {
  var valley = Sheet.new()
  valley.add_area(samples.area("Kyanjin Ri trail, north"), [])
  valley.add_area(samples.area("Kyanjin Ri trail, south"), [])
  var desk = Desk.new(valley)
  (_, form) = desk.press("2a").cut_text("New leader")
  expect form is some(shown) and shown.contains(each("north", "south"))
}

test "a \"free from\" that's typed before midnight and saved after it doesn't slip a day" {
  var desk = Desk.new(samples.valley())
  desk.now = samples.at(23, 59)
  _ = desk.press(
    "3a" + party_form("Alpha", back_before: "tomorrow 09:00", free_from: "tomorrow 04:00")
  )
  desk.now += 2m
  expect desk.press(save).contains("Alpha 100% 04:00 09:00 Forest")
}

// A time as it's typed: on this day, or with "tomorrow".
data Typed { is_tomorrow: Bool, minute: MinuteOfDay }

fn Typed.keys(self) -> Text {
  "{if @is_tomorrow { "tomorrow " } else { "" }}{@minute / 60}:{(@minute % 60).zero_pad(2)}"
}

fn Typed.meant(self) -> Time {
  samples.at(if @is_tomorrow { 24 } else { 0 }, @minute)
}

test "a form's times count from the day it was opened, however long it's open" (
  before_midnight: MinuteOfDay,
  wait: MinuteOfDay,
  cutoff: Typed,
  free: Typed,
) {
  var desk = Desk.new(samples.valley())
  desk.now = samples.at(23, 59 - before_midnight)
  _ = desk.press("3a" + party_form("Alpha", back_before: cutoff.keys(), free_from: free.keys()))
  desk.now += 1m * wait
  screen = desk.press(save)
  if free.meant() < desk.now {
    expect screen.contains("That's past") and desk.app.outlook.sheet.parties.is_empty()
  } else {
    expect desk.app.outlook.sheet.parties
      == [Party { name: "Alpha", cutoff: cutoff.meant(), free_from: free.meant(), pace: 100 }]
  }
}

fn row_count(valley: Sheet, page: Page) -> Size {
  match page {
    :areas => valley.areas.size
    :leaders => valley.leaders.size
    :parties => valley.parties.size
    :searches => valley.searches.size
    :next | :briefing => panic("nothing is entered on that page")
  }
}

test "a form that's saved as it was opened changes nothing" (seed: u64, choice: u8) {
  (valley, page) = (Drawn.full(seed).sheet(), each(Page.areas, :leaders, :parties, :searches))
  var desk = Desk.new(valley)

  // A "free from" that has passed is dropped, so this starts before any has.
  desk.now = samples.at(-1, 0)
  _ = desk.select(page, choice % row_count(valley, page))
  _ = desk.press("e{save}")
  expect desk.app.entry is none and not desk.app.is_saved and desk.app.outlook.sheet == valley
}

test "a change is made to the selected row, and to nothing else" (seed: u64, choice: u8) {
  (valley, page) = (Drawn.full(seed).sheet(), each(Page.areas, :leaders, :parties, :searches))
  row = choice % row_count(valley, page)
  var desk = Desk.new(valley)
  desk.now = samples.at(-1, 0)
  _ = desk.select(page, row)
  rename = if page is :searches { search_form(searched_by: "New") } else { clear + "New" }
  _ = desk.press("e" + rename + save)

  var areas = copy valley.areas, leaders = copy valley.leaders
  var parties = copy valley.parties, searches = copy valley.searches
  match page {
    :areas => areas[row].name = "New"
    :leaders => leaders[row].name = "New"
    :parties => parties[row].name = "New"
    else => searches[row].searched_by = "New"
  }

  after = desk.app.outlook.sheet
  expect (after.areas, after.leaders) == (areas, leaders)
  expect (after.parties, after.searches) == (parties, searches)
}

test "the selected leader, party or search is deleted, and nothing else" (seed: u64, choice: u8) {
  (valley, page) = (Drawn.full(seed).sheet(), each(Page.leaders, :parties, :searches))
  row = choice % row_count(valley, page)
  var desk = Desk.new(valley)
  _ = desk.select(page, row)
  _ = desk.press("dy")

  var leaders = copy valley.leaders, parties = copy valley.parties, searches = copy valley.searches
  match page {
    :leaders => _ = leaders.remove(row)
    :parties => _ = parties.remove(row)
    else => _ = searches.remove(row)
  }

  after = desk.app.outlook.sheet
  expect (after.areas, after.leaders) == (valley.areas, leaders)
  expect (after.parties, after.searches) == (parties, searches)
}

test "where clocks go back, a party gets the least time that its form could mean" {
  var desk = Desk.open(Sheet.new(), samples.london(), on_clock_change(-1, 0))
  _ = desk.press("3a" + party_form("Alpha", back_before: "01:50", free_from: "01:10") + save)
  party = desk.app.outlook.sheet.parties[0]
  expect party.cutoff == on_clock_change(0, 50) and party.free_from == on_clock_change(1, 10)
}

test "a time more than 72 hours ahead is refused, and the form keeps what was typed" {
  (label, typed) = each(
    ("Back before", "2083-09-23 13:00"),
    ("Back before", "2027-02-07 13:00"),
    ("Back before", "2027-01-10 09:01"),
    ("Free from", "2027-02-07 09:00"),
  )
  var desk = Desk.in_nepal(samples.langtang())
  _ = desk.on_party("Gaida", "e")
  _ = desk.go_to(label)
  screen = desk.press(clear + typed + save)
  expect desk.app.outlook.sheet == samples.langtang() and desk.app.is_saved
  expect screen.contains("{label} {typed} At most 72 hours ahead.")
  expect screen.contains("Dates are Gregorian.")
}

test "a cutoff exactly 72 hours ahead is accepted, with no warning" {
  var desk = Desk.in_nepal(samples.langtang())
  desk.session.resize((80, 60))
  expect desk.on_party("Gaida", "e" + party_form(back_before: "2027-01-10 09:00") + save)
    .contains("Gaida 100% now 10 Jan 09:00")
  expect not desk.press(each("3", "6")).contains("CHECK CUTOFF")
}

test "a party is saved just when both its times are within 72 hours of the minute of saving" (
  wait: MinuteOfDay,
  cutoff: Distant,
  free: Distant,
  is_new: Bool,
) {
  var desk = Desk.new(samples.valley_with_parties())
  _ = desk.press(if is_new { "3aCharlie" } else { "3e" })
  desk.now += 1m * wait + 59s
  times = [cutoff, free].map(time => time.after(samples.at(9, wait)))
  typed = times.map(time => full_time_text(time, desk.app.zone))
  screen = desk.press(party_form(back_before: typed[0], free_from: typed[1]) + save)
  if times.all(time => time <= samples.at(9 + 72, wait)) {
    party = desk.app.outlook.sheet.parties[if is_new { 2 } else { 0 }]
    expect party.cutoff == times[0] and party.free_from == times[1]
  } else {
    expect screen.contains("72 hours") and desk.app.outlook.sheet == samples.valley_with_parties()
  }
}

// This stops in the last field before the leaders' estimates.
const lake = "a" + area_form("Lake", "10", "10", "10", "50")

test "a new area's form shows each leader's total, and then the percentage that page 2 will" {
  var desk = Desk.in_nepal(samples.langtang())
  blank = desk.press(lake)
  for row in ["Pemba others total 100 │", "Sita others total 100 │", "Dawa others total 28 │"] {
    expect blank.contains(row)
  }

  expect desk.press(next_estimates([10, 10, 1])).contains("Dawa 1 others total 28, this is 3.4%")
  filled = desk.press("0")
  expect filled.contains("Pemba 10 others total 100, this is 9.1%")
  expect filled.contains("Sita 10 others total 100, this is 9.1%")
  expect filled.contains("Dawa 10 others total 28, this is 26.3%")
  expect desk.press("{enter}2").contains("Lake 9.1% 9.1% 26.3%")
}

test "an estimate that isn't valid has the total and no percentage, before and after it's refused" {
  var desk = Desk.in_nepal(samples.langtang())
  typed = each("", "0", "x", "101")
  expect desk.press(lake + next_estimates([10, 10, 10]) + clear + typed)
    .contains("{typed} others total 28 │")
  expect desk.press(save).contains("{typed} others total 28 │\n│ Type a whole number, 1 to 100.")
  expect desk.press("{clear}१०").contains("others total 28, this is 26.3%")
}

test "changing a new area's Spot % leaves each leader's note as it is, and has none itself" {
  var desk = Desk.in_nepal(samples.langtang())
  form = desk.press(lake + next_estimates([25]) + shift_tab + clear + "60")
  expect form.contains("Pemba 25 others total 100, this is 20.0%")
  expect form.contains("Sita others total 100 │")
  expect form.contains("Spot % 60 chance a sweep sees someone there │\n│ Pemba")
}

test "no other form shows a leader's total" {
  var desk = Desk.in_nepal(samples.langtang())
  form = each("e", "r", "2a", "2e", "3a", "3e", "4e")
  expect not desk.press(form + "1{tab}".repeat(8)).contains("others total")
}

test "a total and a mistake are both in view, among more leaders than fit on the screen" {
  var valley = samples.bare_valley()
  for n in 0..30 {
    valley.add_leader(Leader { name: "No. {n}", estimates: [1, 1, 1, 1] })
  }

  var desk = Desk.new(valley)
  wrong = each(0, 15, 29)
  _ = desk.press(lake + next_estimates(List.filled(wrong, 1)) + enter)
  _ = desk.press("x" + tab.repeat(each(0, 20)))
  screen = desk.press(save)
  expect screen.contains("No. {wrong} x others total 4") and screen.contains("Type a whole number")
  expect not screen.contains("…")
}

// Equal estimates differ in their last digit, and tiny ones add decimal places.
test "the percentage that's shown for a new area's estimate is the one then on page 2" (
  drawn: Drawn,
  typed: [Estimate; 4],
  crowd: u8,
  crowd_estimate: Estimate,
) {
  var valley = drawn.sheet()
  for n in 0..crowd % 32 {
    valley.add_area(samples.area("Gully {n}"), valley.leaders.map(_ => crowd_estimate))
  }

  var desk = Desk.new(valley), expected: List<Text> = ["Lake"]
  desk.session.resize((80, 50))
  form = desk.press(lake + next_estimates(typed[..valley.leaders.size].map(n => Int(n))))
  for i, leader in valley.leaders {
    row = "{leader.name} {typed[i]} others total {leader.estimates.sum()}, this is "
    (_, some(rest)) = form.cut_text(row) else panic("no {row}")
    expected.push(rest.words().first_where(word => word.ends_with("%")) else panic("no figure"))
  }

  expect desk.press("{save}2").contains("\n{expected.join(" ")} ")
}

test "changing a party that's out, or its area, doesn't move its timetable" {
  var desk = Desk.in_nepal(samples.both_sent())
  desk.now += 1h
  changes = party_form("Monal", free_from: "15:00", time_taken: "200")
  expect desk.on_party("Danphe", "e" + changes + enter).contains("Entered Monal.")
  expect desk.on_area("Kyanjin Ri trail", "e" + area_form(walk_back: "3h") + save)
    .contains("Entered the area Kyanjin Ri trail.")
  expect desk.app.outlook.sheet.parties.map(party => party.outing)
    == samples.both_sent().parties.map(party => party.outing)
}
