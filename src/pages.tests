import ./desk { Desk }
import ./samples
import ./sheet { Leader, Party }

test "the areas are listed with their chances, then off the map and the totals" {
  var valley = samples.valley()
  valley.add_search(samples.search(0, 50))
  var desk = Desk.new(valley)
  expect desk.press("").contains("""
    Area There Search Back Spot Swept Start Now
    Ridge 2h30 1h00 1h30 80% 1× 40.0% 25.0% ████████
    Forest 30m 1h00 30m 50% 30.0% 37.5% ████████████
    Gorge 1h00 1h00 1h00 50% 20.0% 25.0% ████████
    Off the map 10.0% 12.5% ████
    Total 100.0% 100.0%
    """)
}

test "the leaders' estimates are side by side, scaled to 100" {
  var desk = Desk.new(samples.valley())
  expect desk.press("2").contains("""
    Area Pemba Sita Consensus
    Ridge 50.0% 30.0% 40.0%
    Forest 20.0% 40.0% 30.0%
    Gorge 20.0% 20.0% 20.0%
    Off the map 10.0% 10.0% 10.0%
    Total 100.0% 100.0% 100.0%
    """)
}

test "the arrows reach leaders who don't fit on the screen" {
  var valley = samples.valley()
  for n in 3..=9 {
    valley.add_leader(Leader { name: "No. {n}", estimates: [1, 1, 1, 1] })
  }

  var desk = Desk.new(valley)
  expect desk.press("2").contains("Area Pemba Sita No. 3 No. 4 Consensus")
  expect desk.press("\x1b[D").contains("Area No. 9 Consensus")
  expect desk.press("\x1b[C").contains("Leader 1 of 9: Pemba")
}

test "a party whose only area went to another says so" {
  var valley = samples.valley()
  valley.add_party(Party { ..samples.party("Alpha", samples.at(11, 30)), pace: 90 })
  valley.add_party(samples.party("Bravo", samples.at(11, 30)))
  var desk = Desk.new(valley)
  expect desk.press("3")
    .contains("Alpha 90% now 11:30 Forest\nBravo 100% now 11:30 others cover its areas")
}
