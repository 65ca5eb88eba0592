import ./samples

fn shown(weights: [Nat]) -> Text {
  column = Shares.of(weights)
  List.filled_by(weights.size, place => column.text(place)).join(" ")
}

test "with no leaders, every place counts equally" {
  expect shown(consensus(samples.bare_valley())) == "25.0% 25.0% 25.0% 25.0%"
}

test "the consensus is the average of the leaders' estimates" {
  expect shown(consensus(samples.valley())) == "40.0% 30.0% 20.0% 10.0%"
}

test "a leader who uses larger numbers has no more say" {
  var valley = samples.bare_valley()
  valley.add_leader(Leader { name: "Pemba", estimates: [7, 1, 1, 1] })
  valley.add_leader(Leader { name: "Sita", estimates: [100, 100, 100, 100] })
  expect shown(consensus(valley)) == "47.5% 17.5% 17.5% 17.5%"
}
