// A party's outing is followed by typing, in the example exercise in Nepal. A test that has
// `is_reopened` is run both straight through, and with the sheet opened again between its steps.
import ./briefing { briefing }
import ./desk { Desk }
import ./samples { npt }
import ./sheet { Sheet }
import ./typing { area_form, clear, enter, escape, party_form, return_form, save, search_form }

fn Desk.send(edit self, party: Str, area: Str) -> Text { @on_assignment(party, area, "sy") }

fn Desk.search_count(self) -> Size { @app.outlook.sheet.searches.size }

fn Desk.is_offered(self, area: Str) -> Bool {
  @app.outlook.ranked.any(it => @app.outlook.sheet.areas[it.area].name == area)
}

fn Desk.paper(edit self) -> Text {
  _ = @press("")
  briefing(@app.outlook.value, @app.zone)
}

// The bottom line of the screen, if it's a warning. It has to be the same on every page.
fn Desk.warning(edit self) -> Text? {
  lines = ["1", "2", "3", "4", "5", "6"].map(page => last_line(@press(page)))
  if lines.all(line => line.ends_with("q quit")) { return none }
  expect lines.all(line => line == lines[0])
  lines[0]
}

fn last_line(screen: Str) -> Text { screen.lines().last() else panic("the screen is empty") }

// Reaches `samples.both_sent` by typing.
fn send_both(is_reopened: Bool = false) -> Desk {
  var desk = Desk.in_nepal(samples.langtang())
  _ = desk.send("Danphe", "Kyanjin Ri trail")
  if is_reopened { desk.reopen() }
  _ = desk.send("Gaida", "Birch forest")
  if is_reopened { desk.reopen() }
  desk
}

test "sent parties stay out, and no chance changes" {
  var desk = send_both(is_reopened: each(false, true))
  expect desk.app.outlook.sheet == samples.both_sent()
  expect desk.app.outlook.odds == Desk.in_nepal(samples.langtang()).app.outlook.odds
  desk.now = npt(11, 30)
  expect desk.press("3").count("% out ") == 2 and desk.paper().count(": out in ") == 2
}

test "sending shows the timetable and asks first" {
  var desk = Desk.in_nepal(samples.langtang())
  asked = desk.press("5s")
  expect asked.contains("Send Danphe to Kyanjin Ri trail?")
  expect asked.contains("Leave 09:00, arrive 10:30, start back 12:30, at base 13:20.")
  _ = desk.press(each("n", escape) + "y")
  expect desk.app.outlook.sheet == samples.langtang() and desk.app.is_saved
  expect desk.press("sy").contains("Sent Danphe to Kyanjin Ri trail. It's due at 13:20.")
  expect not desk.app.is_saved
}

test "a party can't be sent until it's free" {
  var desk = Desk.in_nepal(samples.langtang())
  area = each("Kyanjin Ri trail", "Lirung moraine", "Birch forest", "River bank", "Yak pastures")
  expect desk.send("Himal", area).contains("Himal can't be sent, as it's free from 10:00.")
  expect desk.app.outlook.sheet == samples.langtang() and desk.app.is_saved
  desk.now = npt(10, 0)
  expect desk.send("Himal", area).contains("Sent Himal to {area}.")
}

test "a party leaves in the minute of confirming, on a planned assignment or not, if it still fits" {
  var desk = Desk.in_nepal(samples.langtang())
  expect desk.send("Danphe", "Tserko Ri").contains("It's due at 16:30.")
  if each(false, true) { desk.reopen() }
  _ = desk.on_assignment("Gaida", "Birch forest", "")
  desk.now = npt(9, each(0, 39))
  _ = desk.press("s")
  before = copy desk.app.outlook.sheet
  if each(false, true) {
    desk.now = npt(9, 39) + 59s
    expect desk.press("").contains("Leave 09:39, arrive 10:04, start back 12:34, at base 12:59.")
    expect desk.press("y3").contains("Gaida 100% out 13:00 out in Birch forest\ndue 12:59")
  } else {
    desk.now = npt(9, 40)
    reason = "Gaida can't be sent, as it wouldn't be back before its cutoff."
    expect desk.press("").contains(reason) and desk.press("y").contains(reason)
    expect desk.app.sending is none and desk.app.outlook.sheet == before
  }
}

test "a party that has CHECK CUTOFF can't be sent" {
  var desk = Desk.in_nepal(samples.from_json(samples.far_cutoff_json()))
  expect desk.send("Gaida", "Birch forest").contains("as it has CHECK CUTOFF")
  expect not desk.app.outlook.sheet.has_party_out() and desk.app.is_saved
}

test "a report records a search and frees the area, and the party stays out" {
  is_reopened = each(false, true)
  var desk = send_both(is_reopened)
  desk.now = npt(11, 54)
  expect desk.on_party("Gaida", "r").contains("Gaida reports from Birch forest")
  desk.now = npt(11, 55)
  expect desk.press("40{enter}")
    .contains("Nobody found in Birch forest. It was 21.7%, and is 14.2%.")
  if is_reopened { desk.reopen() }
  expect desk.press("4").contains("11:55 Birch forest Gaida 40%") and desk.search_count() == 3
  expect desk.press("1").contains("16.9% 14.2%") and desk.press("").count("being searched") == 1
  expect desk.press("3").contains("out in Birch forest\ndue 12:20, reported")
  expect desk.paper().contains("before 12:35, finished or not.\n  It has reported.")
  next = desk.press("5")
  expect next.contains("1 Himal Yak pastures 1.78%") and next.contains("2 Himal River bank 1.54%")
  expect next.contains("3 Himal Birch forest 1.19%") and desk.app.outlook.ranked.size == 3
}

test "a report or a return may have several sweeps" {
  is_reopened = each(false, true)
  var desk = send_both(is_reopened)
  desk.now = npt(11, 55)
  expect desk.on_party("Gaida", "r40+30{enter}")
    .contains("Birch forest. It was 21.7%, and is 10.4%.")
  if is_reopened { desk.reopen() }
  expect desk.press("4").contains("11:55 Birch forest Gaida 58%") and desk.search_count() == 3
  desk.now = npt(13, 20)
  expect desk.on_party("Danphe", "b" + return_form(spot: "0+0") + enter + enter)
    .contains("Danphe is back. No search of Kyanjin")
  expect desk.search_count() == 3
}

test "a second report is refused, even after one of 0 or once its search is deleted" {
  is_reopened = each(false, true)
  var desk = send_both(is_reopened)
  (keys, count) = each(("r40{enter}", 3), ("r0{enter}", 2), ("r40{enter}4dy", 2))
  _ = desk.on_party("Gaida", keys)
  if is_reopened { desk.reopen() }
  expect desk.on_party("Gaida", "r").contains("already reported. Make any correction on page 4.")
  expect desk.app.entry is none and desk.search_count() == count and desk.is_offered("Birch forest")
  expect desk.on_area("Birch forest", "dy").contains("until Gaida is back")
}

test "a report that's blank, out of range or dropped changes nothing" {
  var desk = send_both()
  expect desk.on_party("Gaida", "r{each("", "101", "x")}{enter}").contains("number, 0 to 100")
  _ = desk.press("{clear}40{escape}")
  expect desk.app.entry is none and desk.app.outlook.sheet == samples.both_sent()
}

test "somebody else's search of an area that's being searched changes no party" {
  is_reopened = each(false, true)
  var desk = send_both(is_reopened)
  desk.now = npt(10, 0)
  expect not desk.on_area("Lirung moraine", "r").contains("is searching")
  _ = desk.press(escape)
  expect desk.on_area("Birch forest", "r")
    .contains("Gaida is searching this area, and its report belongs on page 3.")
  _ = desk.press(search_form(spot: "40", searched_by: "Helicopter") + enter)
  if is_reopened { desk.reopen() }
  expect desk.press("1").contains("14.2% ███████▏\n(being searched)\nTserko Ri")
  expect desk.app.outlook.sheet.parties == samples.both_sent().parties
  expect not desk.is_offered("Birch forest")
  expect desk.on_party("Gaida", "r30{enter}4")
    .contains("Helicopter 40%\n10:00 Birch forest Gaida 30%")
  expect desk.search_count() == 4
}

test "a party at the base can neither report nor come back" {
  var desk = send_both()
  expect desk.on_party("Himal", each("r", "b")).contains("Himal isn't out.")
  expect desk.app.entry is none and desk.app.outlook.sheet == samples.both_sent()
}

test "a party that has reported is asked only when it's free, and records no second search" {
  is_reopened = each(false, true)
  var desk = send_both(is_reopened)
  desk.now = npt(11, 55)
  _ = desk.on_party("Gaida", "r40{enter}")
  if is_reopened { desk.reopen() }
  desk.now = npt(12, 20)
  form = desk.on_party("Gaida", "b")
  expect form.contains("│ Free from blank if") and not form.contains("Spot %")
  expect desk.press(enter).contains("Gaida is back.\n")
  if is_reopened { desk.reopen() }
  expect desk.press("3").contains("Gaida 100% now 13:00") and desk.search_count() == 3
}

test "marking a party back takes its report and its rest together" {
  is_reopened = each(false, true)
  var desk = send_both(is_reopened)
  desk.now = npt(13, 20)
  expect desk.on_party("Danphe", "b" + return_form(free_from: "13:50") + enter)
    .contains("Type a whole number, 0 to 100.")
  expect desk.app.outlook.sheet == samples.both_sent()
  expect desk.press("70{save}")
    .contains("Danphe is back. Nobody found in Kyanjin Ri trail. It was 14.3%, and is 4.8%.")
  if is_reopened { desk.reopen() }
  expect desk.press("4").contains("13:20 Kyanjin Ri trail Danphe 70%")
  expect desk.press("3").contains("Danphe 100% 13:50 17:00 Yak pastures")
  plan = desk.press("5")
  expect plan.contains("* 1 Danphe Yak pastures 1.88%") and plan.contains("Himal River bank 1.56%")
  expect desk.app.outlook.planned_for(2)?.area == 4 and not desk.is_offered("Birch forest")
}

test "a return's perfect search rules out its area, and is then selected on page 4" {
  var desk = send_both()
  desk.now = npt(13, 20)
  form = desk.on_party("Danphe", "b60+100")
  expect form.contains("together 100%") and form.contains("0 if they didn't search")
  expect desk.press(save)
    .replace("\n", " ")
    .contains(
      "Danphe is back. A perfect search rules out Kyanjin Ri trail. It was 14.3%, and is 0.0%."
    )
  correction = desk.press("4{enter}")
  expect correction.contains("Spot % 100") and correction.contains("Searched by Danphe")
}

test "a return that's refused or dropped saves none of its report" {
  var desk = send_both()
  (typed, message) =
    each(("08:59", "That's past"), ("2027-01-10 09:01", "At most 72 hours"), ("soon", "Type 17:30"))
  expect desk.on_party("Danphe", "b" + return_form(spot: "70", free_from: typed) + enter)
    .contains(message)
  _ = desk.press("{clear}10:00{escape}")
  expect desk.app.entry is none and desk.app.outlook.sheet == samples.both_sent()
}

test "a return's \"free from\" starts blank, replaces the old one and doesn't slip a day" {
  var desk = send_both()
  _ = desk.on_party("Danphe", "e" + party_form(free_from: "tomorrow 09:00") + save)
  desk.now = npt(23, 59)
  (typed, meant): (Str, Time?) = each(("", none), ("tomorrow 04:00", some(npt(28, 0))))
  _ = desk.press("b" + return_form(spot: "0") + enter + typed)
  desk.now += 2m
  expect desk.press(enter).contains("Danphe is back.")
  expect desk.app.outlook.sheet.parties[0].free_from == meant
}

test "parties that were sent by mistake and marked back leave no trace" {
  is_reopened = each(false, true)
  var desk = send_both(is_reopened), before = Desk.in_nepal(samples.langtang())
  for party in ["Danphe", "Gaida"] {
    expect desk.on_party(party, "b" + return_form(spot: "0") + enter + enter)
      .contains("{party} is back. No search of ")
    if is_reopened { desk.reopen() }
  }

  expect desk.paper() == before.paper() and desk.app.outlook.sheet == samples.langtang()
}

test "a party is overdue from the minute after it's due, and then past its cutoff" {
  is_reopened = each(false, true)
  var desk = send_both(is_reopened)
  desk.now = npt(12, 20) + 59s
  expect desk.warning() is none and not (desk.press("3") + desk.paper()).contains("OVERDUE")

  desk.now += 1s
  expect last_line(desk.press("")) == "Gaida is OVERDUE by 1 minute."
  if is_reopened { desk.reopen() }
  expect desk.warning() == "Gaida is OVERDUE by 1 minute."
  expect desk.paper().contains("Gaida: out in Birch forest\n  OVERDUE by 1 minute\n")

  desk.now = npt(12, 59)
  expect desk.warning() == "Gaida is OVERDUE by 39 minutes."
  desk.now = npt(13, 0)
  expect desk.warning() == "Gaida is PAST CUTOFF."

  desk.now = npt(13, 21)
  if is_reopened { desk.reopen() }
  expect desk.warning() == "Gaida is PAST CUTOFF, and 1 other is late."
  expect desk.press("3").contains("Danphe 100% out 17:00 OVERDUE by 1 minute\nout in Kyanjin")
  desk.now = npt(14, 25)
  expect desk.press("3").contains("Danphe 100% out 17:00 OVERDUE by 1h05")

  desk.now = npt(24 + 9, 0)
  if is_reopened { desk.reopen() }
  expect desk.press("3").count(":00 PAST CUTOFF\nout in") == 2
  expect desk.paper().count("PAST CUTOFF") == 2 and desk.app.outlook.sheet == samples.both_sent()
}

test "a party that has reported is still late until it's back" {
  var desk = send_both()
  desk.now = npt(12, 30)
  _ = desk.on_party("Gaida", "r40{enter}")
  expect desk.warning() == "Gaida is OVERDUE by 10 minutes."
  _ = desk.on_party("Gaida", "b{enter}")
  expect desk.warning() is none
}

test "the warning names the earliest past its cutoff, or else the longest overdue" {
  // Danphe is due at 13:20, and Gaida at 12:20. A tie goes to Danphe, which is first on page 3.
  (danphe, gaida, expected) = each(
    ("17:00", "18:00", "Gaida is OVERDUE by 1h10"),
    ("13:30", "18:00", "Danphe is PAST CUTOFF"),
    ("13:10", "13:15", "Danphe is PAST CUTOFF"),
    ("13:15", "13:10", "Gaida is PAST CUTOFF"),
    ("13:10", "13:10", "Danphe is PAST CUTOFF"),
  )
  var desk = send_both()
  _ = desk.on_party("Danphe", "e" + party_form(back_before: danphe) + save)
  _ = desk.on_party("Gaida", "e" + party_form(back_before: gaida) + save)
  desk.now = npt(13, 30)
  expect desk.warning() == "{expected}, and 1 other is late."
}

test "a party that's found to be slower is recalled, and its cutoff moves \"Start back before\"" {
  is_reopened = each(false, true)
  var desk = send_both(is_reopened)
  desk.now = npt(10, 0)
  _ = desk.on_party("Danphe", "e" + party_form("Monal", time_taken: "200") + enter)
  _ = desk.on_area("Kyanjin Ri trail", "e" + area_form(walk_back: "3h") + save)
  if is_reopened { desk.reopen() }
  expect desk.paper().contains("""
    Monal: out in Kyanjin Ri trail
      RECALL
      Left 09:00, arrive 10:30, start back 12:30.
      Due at base 13:20. CUTOFF 17:00.
      Start back before 11:00, finished or not.
    """)

  expect desk.on_party("Monal", "e" + party_form(back_before: "13:20") + save)
    .contains("Monal 200% out 13:20 RECALL")
  if is_reopened { desk.reopen() }
  expect desk.paper().contains(each("Kyanjin Ri trail\n  RECALL\n", "Start back before 07:20"))
  expect desk.warning() is none
  expect desk.on_party("Monal", "e" + party_form(back_before: "13:21") + save)
    .contains("Monal 200% out 13:21 RECALL")
  expect desk.paper().contains(each("Kyanjin Ri trail\n  RECALL\n", "Start back before 07:21"))

  // A cutoff that has passed counts, though the party isn't due yet.
  expect not (
    desk.on_party("Monal", "e" + party_form(back_before: "10:00") + save) + desk.paper()
  ).contains("RECALL")
  expect desk.warning() == "Monal is PAST CUTOFF."
}

// Page 3 and the briefing have to agree on whether the party is recalled.
fn Desk.expect_orders(edit self, party: Str, due: Str, deadline: Str, is_recalled: Bool) {
  block = @paper().split_text("\n\n").first_where(it => it.contains("{party}: out in "))
    else panic("{party} isn't out")
  expect block.contains("Due at base {due}.") and block.contains("Start back before {deadline},")
  expect block.contains("RECALL") == is_recalled
  page = @press("3")
  row = page.lines().first_where(line => line.starts_with(party)) else panic("no {party}")
  expect row.ends_with("RECALL") == is_recalled and page.contains("due {due}")
}

test "a changed cutoff alone may call for a recall, and a faster pace doesn't lift it" {
  is_reopened = each(false, true)
  var desk = send_both(is_reopened)
  changes = party_form(back_before: "13:20", time_taken: each("100", "50"))
  _ = desk.on_party("Danphe", "e" + changes + enter)
  if is_reopened { desk.reopen() }
  desk.expect_orders("Danphe", "13:20", "12:30", is_recalled: true)
  _ = desk.on_party("Danphe", "e" + party_form(back_before: "13:21") + save)
  desk.expect_orders("Danphe", "13:20", "12:31", is_recalled: false)
}

test "\"Start back before\" allows for the longer of the walk as sent and the present one" {
  is_reopened = each(false, true)
  var desk = send_both(is_reopened)
  desk.now = npt(10, 0)
  for (pace, walk_back, deadline, is_recalled) in [
    (50, "50m", "16:10", false),
    (200, "50m", "15:20", false),
    (200, "3h", "11:00", true),
    (100, "50m", "16:10", false),
    (101, "50m", "16:09", false),
    (100, "0", "16:10", false),
    (1000, "168h", "2026-10-29 17:00", true),
  ] {
    _ = desk.on_party("Danphe", "e" + party_form(time_taken: "{pace}") + enter)
    _ = desk.on_area("Kyanjin Ri trail", "e" + area_form(walk_back: walk_back) + save)
    if is_reopened { desk.reopen() }
    desk.expect_orders("Danphe", "13:20", deadline, is_recalled)
    desk.expect_orders("Gaida", "12:20", "12:35", is_recalled: false)
  }
}

test "a party is recalled once its timetable starts back at its deadline, until it's overdue" {
  is_reopened = each(false, true)
  var desk = send_both(is_reopened)
  desk.now = npt(10, 0)
  for (walk_back, deadline, is_recalled) in [(64, "11:56", false), (65, "11:55", true)] {
    _ = desk.on_area("Birch forest", "e" + area_form(walk_back: "{walk_back}") + save)
    if is_reopened { desk.reopen() }
    desk.expect_orders("Gaida", "12:20", deadline, is_recalled)
  }

  desk.now = npt(12, 20)
  desk.expect_orders("Gaida", "12:20", "11:55", is_recalled: true)
  expect desk.warning() is none
  desk.now = npt(12, 21)
  desk.expect_orders("Gaida", "12:20", "11:55", is_recalled: false)
  expect desk.warning() == "Gaida is OVERDUE by 1 minute."
  expect desk.paper().contains("Gaida: out in Birch forest\n  OVERDUE by 1 minute\n")
}

test "I'm told to radio a party whose pace or cutoff means that it must start back sooner" {
  var desk = send_both(is_reopened: each(false, true))
  desk.now = npt(10, 0)
  expect desk.on_party("Danphe", "e" + party_form(time_taken: "200") + enter)
    .contains("\nEntered Danphe.\nRadio Danphe to start back before 15:20.\n")
  expect not desk.press("").contains("RECALL")
  for pace in [100, 50] {
    screen = desk.on_party("Danphe", "e" + party_form(time_taken: "{pace}") + enter)
    expect screen.contains("Entered Danphe.") and not screen.contains("Radio")
  }

  expect desk.on_party("Danphe", "e" + party_form(back_before: "16:00") + save)
    .contains("\nRadio Danphe to start back before 15:10.\n")
}

test "I'm told to radio a party whose walk back is found to be longer, on the page where I am" {
  var desk = send_both(is_reopened: each(false, true))
  desk.now = npt(10, 0)
  _ = desk.on_area("Birch forest", "")
  for (walk_back, call) in [
    ("64", "Radio Gaida to start back before 11:56."),
    ("65", "Radio Gaida to start back before 11:55 (RECALL)."),
    ("2h59", "Radio Gaida to start back before 10:01 (RECALL)."),
    ("3h", "Radio Gaida to start back now, as its new time is 10:00 (RECALL)."),
    ("5h", "Radio Gaida to start back now, as its new time is 08:00 (RECALL)."),
  ] {
    screen = desk.press("e" + area_form(walk_back: walk_back) + save)
    expect screen.contains("\nEntered the area Birch forest.\n{call}\n") and desk.app.page is :areas
  }

  screen = desk.on_area("Tserko Ri", "e" + area_form(walk_back: "5h") + save)
  expect screen.contains("Entered the area Tserko Ri.") and not screen.contains("Radio")
}

test "I'm told to radio a party that's overdue, but without RECALL" {
  var desk = send_both()
  desk.now = npt(12, 30)
  screen = desk.on_area("Birch forest", "e" + area_form(walk_back: "40") + save)
  expect screen.contains("\nRadio Gaida to start back now, as its new time is 12:20.\n")
  expect not screen.contains("RECALL") and last_line(screen) == "Gaida is OVERDUE by 10 minutes."
}

test "every party that's out in the area is named, whether or not it has reported" {
  var desk = send_both()
  desk.now = npt(10, 0)
  _ = desk.on_party("Gaida", "r40{enter}")
  _ = desk.send("Himal", "Birch forest")
  expect desk.on_area("Birch forest", "e" + area_form(walk_back: "65") + save)
    .replace("\n", " ")
    .contains(
      "Radio Gaida to start back before 11:55 (RECALL). Radio Himal to start back before 15:08."
    )
}

// Each of these parties has searched the gully and reported, and is still on its way back.
fn crowded_gully(names: [Text]) -> Sheet {
  var valley = samples.gully(names.map(name => samples.party(name, npt(17, 0))))
  for at in 0..names.size {
    samples.send(edit valley, at, 0, npt(9, 0))
    valley.report(at, 0, npt(9, 0))
  }

  valley
}

test "the calls to many parties are all in view, along with a late warning" {
  (stem, count) = each(("Party", 24), ("North side of the Kyanjin Ri cairn, no", 12))
  names = List.filled_by(count, n => "{stem} {n}")
  var desk = Desk.in_nepal(crowded_gully(names))
  desk.now = npt(11, 30)
  screen = desk.press("e" + area_form(walk_back: "1h") + save)
  for name in names {
    expect screen.replace("\n", " ").contains("Radio {name} to start back before 16:00.")
  }

  expect screen.contains("OVERDUE")
}
