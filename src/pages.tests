import ./desk { Desk }
import ./model
import ./samples { Distant, Drawn, MinuteOfDay, npt }
import ./sheet { Leader, Party, Sheet }
import ./typing { add_ridge, clear, end, enter, left, right, save }

test "each page of a new exercise says what to do first" {
  var desk = Desk.in_nepal(Sheet.new())
  for (page, hint) in [
    ("1", "Divide the valley into areas. Press a to add the first."),
    ("2", "Press a to enter the first leader's estimates."),
    ("3", "Press a to add a search party and its cutoff."),
    ("4", "To record an empty search, select its area on page 1 and press r."),
    ("5", "An assignment needs a party (page 3) and an area that isn't ruled out."),
  ] {
    expect desk.press(page).contains(hint)
  }

  screen = desk.press(add_ridge)
  expect screen.contains("Ridge 1h00 1h00 1h00 50% 50.0% 50.0%")
  expect screen.contains("Every place counts equally until a leader estimates. Press 2.")
}

test "the areas are listed with their chances, then off the map and the totals" {
  var valley = samples.valley()
  valley.add_search(samples.search(0, 50))
  var desk = Desk.new(valley)
  expect desk.press("").contains("""
    Area There Search Back Spot Swept Start Now
    Ridge 2h30 1h00 1h30 80% 1× 40.0% 25.0% ████████
    Forest 30m 1h00 30m 50% 30.0% 37.5% ████████████
    Gorge 1h00 1h00 1h00 50% 20.0% 25.0% ████████
    Off the map 10.0% 12.5% ████
    Total 100.0% 100.0%
    """)
}

test "the leaders' estimates are side by side, scaled to 100" {
  var desk = Desk.new(samples.valley())
  expect desk.press("2").contains("""
    Area Pemba Sita Consensus
    Ridge 50.0% 30.0% 40.0%
    Forest 20.0% 40.0% 30.0%
    Gorge 20.0% 20.0% 20.0%
    Off the map 10.0% 10.0% 10.0%
    Total 100.0% 100.0% 100.0%
    """)
}

test "the arrows reach leaders who don't fit on the screen" {
  var valley = samples.valley()
  for n in 3..=9 {
    valley.add_leader(Leader { name: "No. {n}", estimates: [1, 1, 1, 1] })
  }

  var desk = Desk.new(valley)
  expect desk.press("2").contains("Area Pemba Sita No. 3 No. 4 Consensus")
  expect desk.press(left).contains("Area No. 9 Consensus")
  expect desk.press(right).contains("Leader 1 of 9: Pemba")
}

test "a party whose only area went to another says so" {
  var valley = samples.valley()
  valley.add_party(Party { ..samples.party("Alpha", samples.at(11, 30)), pace: 90 })
  valley.add_party(samples.party("Bravo", samples.at(11, 30)))
  var desk = Desk.new(valley)
  expect desk.press("3")
    .contains("Alpha 90% now 11:30 Forest\nBravo 100% now 11:30 others cover its areas")
}

test "the assignments are ranked, and the plan's are starred" {
  var desk = Desk.new(samples.valley_with_parties())
  screen = desk.press("5")
  expect screen.contains("""
    Party Area Per hour Success Takes Back at Spare
    1 Alpha Forest 7.50% 15.00% 2h00 11:00 6h00
    * 2 Bravo Forest 7.50% 15.00% 2h00 11:00 30m
    * 3 Alpha Ridge 6.40% 32.00% 5h00 14:00 3h00
    4 Alpha Gorge 3.33% 10.00% 3h00 12:00 5h00
    """)
  expect screen.contains("2 assignments left out")
}

test "an assignment leaves the screen as soon as it's too late, with no key pressed" {
  var desk = Desk.new(samples.valley_with_parties())
  desk.now += 29m + 59s
  expect desk.press("5").contains("Bravo Forest")
  desk.now += 1s
  expect not desk.press("").contains("Bravo")
}

test "recording an assignment's search ranks the rest again" {
  var desk = Desk.new(samples.valley_with_parties())
  expect desk.on_assignment("Bravo", "Forest", "r50" + enter + enter)
    .contains("* 1 Alpha Ridge 7.53% 37.65%")
  expect desk.press("4").contains("09:00 Forest Bravo 50%")
}

test "the briefing is on a page that scrolls" {
  var desk = Desk.new(samples.valley_with_parties())
  expect desk.press("6").contains("ASSIGNMENTS ┃\nBravo: search Forest ┃")
  expect desk.press(end).contains("None so far.")
}

test "columns widen for more decimal places, and for a date" {
  var valley = samples.valley()
  for n in 0..12 {
    valley.add_area(samples.area("Gully {n}"), [1, 1])
    for _ in 0..3 { valley.add_search(samples.search(3 + n, 99)) }
  }

  valley.add_party(Party {
    ..samples.party("Alpha", samples.at(400 * 24, 0)),
    free_from: samples.at(23, 0),
  })

  var desk = Desk.new(valley)
  expect desk.press("").contains("Total 100.0% 100.000%")
  expect desk.press("3").contains("23:00 2028-02-11 00:00")
  expect desk.press("5").contains("2h00 8 Jan 01:00")
}

test "each column on the screen totals exactly 100, and is the exact chances rounded" (
  drawn: Drawn,
) {
  valley = drawn.sheet()
  var desk = Desk.new(valley)
  areas = desk.press("1")
  expect model.is_column_of(model.column(areas, valley, from_end: 2), model.consensus(valley))
  expect model.is_column_of(model.column(areas, valley, from_end: 1), model.posterior(valley))

  leaders = desk.press("2")
  expect model.is_column_of(model.column(leaders, valley, from_end: 1), model.consensus(valley))
  for at, leader in valley.leaders {
    figures = model.column(leaders, valley, from_end: valley.leaders.size + 1 - at)
    expect model.is_column_of(figures, leader.estimates.map(points => model.exact(points)))
  }
}

test "the ranking on the screen has the model's order and figures" (drawn: Drawn) {
  valley = drawn.sheet()
  var desk = Desk.new(valley)
  desk.session.resize((80, 40))
  rows = desk.press("5")
    .lines()
    .filter(line => line.contains("%"))
    .map(line => copy line.trim_prefix("* "))
  expected = model.ranking(valley, desk.now)
  expect rows.size == expected.size
  for at, choice in expected {
    expect rows[at].starts_with(
      "{at + 1} Party {choice.party} Area {choice.area} {choice.figures(valley)} "
    )
  }
}

test "leaders' names in Devanagari leave room for the areas and the figures" {
  var valley = samples.bare_valley()
  names: List<Text> = ["पेम्बा शेर्पा", "सीता गुरुङ", "दावा तामाङ"]
  for name in names { valley.add_leader(Leader { name, estimates: [5, 2, 2, 1] }) }
  var desk = Desk.new(valley)
  expect desk.press("2").contains("Consensus\nRidge 50.0% 50.0% 50.0% 50.0%")
}

test "parties whose names start alike can be told apart in the ranking" {
  var valley = samples.valley()
  valley.add_party(samples.party("Langtang team North", samples.at(17, 0)))
  valley.add_party(samples.party("Langtang team South", samples.at(11, 30)))
  var desk = Desk.new(valley)
  expect desk.press("5").contains(each("North", "South"))
}

test "r records the assignment that was selected, after one above it has run out of time" {
  var desk = Desk.new(samples.valley_with_parties())
  expect desk.select(:next, 2).contains("* 3 Alpha Ridge")
  desk.now += 30m
  expect desk.press("r").contains("Nobody was found in Ridge")
}

test "it says so when the selected assignment itself runs out of time" {
  var desk = Desk.new(samples.valley_with_parties())
  expect desk.select(:next, 1).contains("* 2 Bravo Forest")
  desk.now += 30m
  expect desk.press("")
    .contains("\nForest no longer fits before Bravo's cutoff. The selection has moved.\n")
}

test "I'm not told to record a search for an assignment that ran out of time unsent" {
  var desk = Desk.in_nepal(samples.langtang())
  desk.now = npt(9, 39)
  expect desk.on_assignment("Gaida", "Birch forest", "").contains("Gaida Birch forest")
  desk.now = npt(9, 40)
  screen = desk.press("")
  expect not screen.contains("Gaida Birch forest") and not screen.contains("Record")
  expect screen.contains(
    "\nBirch forest no longer fits before Gaida's cutoff. The selection has moved.\n"
  )
}

test "the clock alone says nothing, except on page 5 that the selected assignment no longer fits" (
  drawn: Drawn,
  row: u8,
  minutes: MinuteOfDay,
) {
  valley = drawn.sheet()
  var desk = Desk.new(valley)
  ranked = model.ranking(valley, desk.now)
  if ranked.is_empty() { return }
  (party, area) = (ranked[row % ranked.size].party, ranked[row % ranked.size].area)
  page = each("1", "5")
  _ = desk.select(:next, row % ranked.size)
  _ = desk.press(page)
  desk.now += 1m * minutes
  screen = desk.press("")
  fits = model.ranking(valley, desk.now).any(it => it.party == party and it.area == area)
  expected: Text = if fits or page != "5" {
    ""
  } else {
    "Area {area} no longer fits before Party {party}'s cutoff. The selection has moved."
  }

  expect desk.app.notice == expected and screen.contains(expected)
}

fn ready() -> Party { samples.party("Ready", npt(22, 0)) }

fn late() -> Party {
  Party { ..samples.party("Late", npt(22, 0)), free_from: npt(15, 0) }
}

test "a party that's free now goes ahead of one as fast that's free later" {
  var desk = Desk.in_nepal(samples.gully(each([ready(), late()], [late(), ready()])))
  screen = desk.press("5")
  expect screen.contains("""
    * 1 Ready Gully 12.50% 25.00% 2h00 11:00 11h00
    2 Late Gully 3.13% 25.00% 2h00 17:00 5h00
    """)
  expect screen.contains("hours run from 09:00")
  paper = desk.press("6")
  expect paper.contains("Ready: search Gully") and paper.contains("or 12.50% per hour")
  expect paper.contains("Late: no assignment") and paper.contains("hours run from 09:00")
}

test "a party for which nothing fits doesn't start the hours" {
  var desk = Desk.in_nepal(samples.gully([Party { ..ready(), cutoff: npt(11, 0) }, late()]))
  screen = desk.press("5")
  expect screen.contains("* 1 Late Gully 12.50% 25.00% 2h00 17:00")
  paper = desk.press("6")
  expect paper.contains("Leave 15:00, arrive 15:30, start back 16:30, at base 17:00.")
  expect not (screen + paper).contains(each("wait", "hours run"))
}

test "a faster party is worth a short wait" {
  quick = Party { ..late(), free_from: npt(9, 30), pace: 50 }
  var desk = Desk.in_nepal(samples.gully([ready(), quick]))
  expect desk.press("5").contains("""
    * 1 Late Gully 16.67% 25.00% 1h00 10:30 11h30
    2 Ready Gully 12.50% 25.00% 2h00 11:00 11h00
    """)
}

test "parties that all leave at dawn have no wait counted" {
  at_dawn = [ready(), late()].map(it => Party { ..it, free_from: npt(30, 0), cutoff: npt(40, 0) })
  var desk = Desk.in_nepal(samples.gully(at_dawn))
  screen = desk.press("5")
  expect screen.contains("1 Ready Gully 12.50%") and screen.contains("2 Late Gully 12.50%")
  expect not (screen + desk.press("6")).contains(each("wait", "hours run"))
}

test "in the example exercise, Himal's hour of waiting counts" {
  var desk = Desk.in_nepal(samples.langtang())
  desk.session.resize((80, 30))
  expect desk.press("5").contains("""
    * 1 Danphe Kyanjin Ri trail 2.31% 10.01% 4h20 13:20 3h40
    2 Danphe Birch forest 2.28% 7.59% 3h20 12:20 4h40
    * 3 Gaida Birch forest 2.28% 7.59% 3h20 12:20 40m
    4 Danphe Yak pastures 2.04% 4.93% 2h25 11:25 5h35
    5 Gaida Yak pastures 2.04% 4.93% 2h25 11:25 1h35
    6 Danphe Tserko Ri 1.99% 14.89% 7h30 16:30 30m
    7 Danphe Lirung moraine 1.92% 9.90% 5h10 14:10 2h50
    8 Danphe River bank 1.77% 4.12% 2h20 11:20 5h40
    9 Gaida River bank 1.77% 4.12% 2h20 11:20 1h40
    10 Himal Kyanjin Ri trail 1.56% 10.01% 5h26 15:26 1h04
    11 Himal Birch forest 1.46% 7.59% 4h12 14:12 2h18
    * 12 Himal Lirung moraine 1.33% 9.90% 6h28 16:28 2m
    13 Himal Yak pastures 1.22% 4.93% 3h02 13:02 3h28
    14 Himal River bank 1.05% 4.12% 2h56 12:56 3h34
    """)
}

test "page 5 and the briefing say when the hours run from, if any assignment waits" (drawn: Drawn) {
  valley = drawn.sheet()
  var desk = Desk.new(valley)
  departures = model.departures(valley, desk.now)
  for shown in [desk.press("5"), briefing(desk.app.outlook.value, desk.app.zone)] {
    if departures.first() == departures.last() {
      expect not shown.contains("hours run")
    } else {
      expect shown.contains("hours run from {desk.app.zone.format("%H:%M", departures[0])}.")
    }
  }
}

test "a saved cutoff that's years ahead is flagged until it's changed" {
  var desk = Desk.in_nepal(samples.from_json(samples.far_cutoff_json()))
  desk.session.resize((80, 60))
  (parties, paper) = (desk.press("3"), desk.press("6"))
  expect parties.contains("Gaida 100% now 2083-09-23 13:00 CHECK CUTOFF")
  expect paper.contains("Gaida: search Birch forest\nCHECK CUTOFF")
  expect parties.count("CHECK CUTOFF") == 1 and paper.count("CHECK CUTOFF") == 1
  expect desk.press("5").contains("Gaida Tserko Ri") and desk.app.is_saved

  // Saving its form as it is doesn't confirm it.
  expect desk.on_party("Gaida", "e{save}").contains("At most 72 hours ahead.")
  expect not (desk.press("{clear}13:00{save}") + desk.press("6")).contains("CHECK CUTOFF")
  expect desk.app.outlook.sheet == samples.langtang()
}

test "each party is flagged for just as long as its cutoff is more than 72 hours ahead" (
  cutoffs: [Distant; 4],
) {
  // With three areas, at least one party has no assignment.
  var valley = samples.valley()
  for i, cutoff in cutoffs {
    valley.add_party(samples.party("Party {i}", cutoff.after(samples.at(9, 0))))
  }

  var desk = Desk.new(valley)
  for _ in 0..4 {
    rows = desk.press("3").lines().map(line => copy line)
    paper = briefing(desk.app.outlook.value, desk.app.zone).replace("ASSIGNMENTS\n", "")
    for party in valley.parties {
      for pieces in [rows, paper.split_text("\n\n").map(block => copy block)] {
        own = pieces.first_where(it => it.starts_with(party.name)) else panic("no {party.name}")
        expect own.contains("CHECK CUTOFF") == (party.cutoff - desk.now > 72h)
      }
    }

    desk.now += 1m
  }
}

test "nobody is ranked for an area that's being searched, and no party that's out for any" {
  var desk = Desk.in_nepal(samples.both_sent())
  screen = desk.press("5")
  expect screen.contains("""
    Spare
    * 1 Himal Yak pastures 1.63% 4.93% 3h02 13:02 3h28
    2 Himal Lirung moraine 1.53% 9.90% 6h28 16:28 2m
    3 Himal River bank 1.41% 4.12% 2h56 12:56 3h34

    """)
  expect desk.app.outlook.ranked.size == 3 and screen.contains("1 assignment left out")
  expect not screen.contains(each("wait", "hours run"))

  desk.now = npt(11, 30)
  later = desk.press("")
  expect later.contains("* 1 Himal Yak pastures") and later.contains("2 Himal River bank")
  expect desk.app.outlook.ranked.size == 2
}

test "an idle party's reason stays true while the only area is being searched" {
  var valley = samples.gully([ready(), late(), samples.party("Short", npt(11, 0))])
  samples.send(edit valley, 0, 0, npt(9, 0))
  var desk = Desk.in_nepal(valley)
  parties = desk.press("3")
  expect parties.contains("Late 100% 15:00 22:00 others cover its areas")
  expect parties.contains("Short 100% now 11:00 no open area fits in time")
  next = desk.press("5")
  expect next.contains("needs a party at the base") and not next.contains("left out")

  // Once it's ruled out, it wouldn't be Late's anyway.
  expect desk.press("1r100{save}3").contains("Late 100% 15:00 22:00 no open area fits in time")
}

test "page 1 marks the areas that are being searched, and page 3 says who is out" {
  var desk = Desk.in_nepal(samples.both_sent())
  areas = desk.press("1")
  expect areas.contains("14.3% ███████▉\n(being searched)\nLirung moraine")
  expect areas.contains("21.7% ███████████▉\n(being searched)\nTserko Ri")
  expect areas.count("being searched") == 2
  expect desk.press("3").contains("""
    Danphe 100% out 17:00 out in Kyanjin Ri trail
    due 13:20
    Gaida 100% out 13:00 out in Birch forest
    due 12:20
    Himal 125% 10:00 16:30 Yak pastures
    """)
}
