import ./samples
import ./sheet { Estimate, Percent }

type AreaIndex = Int where 0 <= it < 3

fn shown(weights: [Nat]) -> Text {
  column = Shares.of(weights)
  List.filled_by(weights.size, place => column.text(place)).join(" ")
}

test "with no leaders, every place counts equally" {
  expect shown(consensus(samples.bare_valley())) == "25.0% 25.0% 25.0% 25.0%"
}

test "the consensus is the average of the leaders' estimates" {
  expect shown(consensus(samples.valley())) == "40.0% 30.0% 20.0% 10.0%"
}

test "a leader who uses larger numbers has no more say" {
  var valley = samples.bare_valley()
  valley.add_leader(Leader { name: "Pemba", estimates: [7, 1, 1, 1] })
  valley.add_leader(Leader { name: "Sita", estimates: [100, 100, 100, 100] })
  expect shown(consensus(valley)) == "47.5% 17.5% 17.5% 17.5%"
}

fn after(searches: [(Size, Percent)]) -> Text {
  var valley = samples.valley()
  for (area, detection) in searches { valley.add_search(samples.search(area, detection)) }
  shown(Odds.of(valley).weights)
}

test "an empty search shifts the chances to the other areas and off the map" {
  expect after([(0, 50)]) == "25.0% 37.5% 25.0% 12.5%"
  expect after([(0, 50), (0, 50)]) == after([(0, 75)])
  expect after([(0, 50), (1, 80)]) == after([(1, 80), (0, 50)])
  expect after([(0, 0)]) == after([])
}

test "only a perfect search rules an area out" {
  expect after([(0, 100)]) == "0.0% 50.0% 33.3% 16.7%"
  expect after([(0, 100), (1, 100), (2, 100)]) == "0.0% 0.0% 0.0% 100.0%"

  // A float would have reached zero long before this.
  expect after(List.filled(500, (Size(0), Percent(99)))) == "0.1% 50.0% 33.3% 16.6%"
}

test "the chances match the textbook's formula" (
  estimates: List<[Estimate; 4]>,
  searches: List<(AreaIndex, Percent)>,
) {
  var valley = samples.bare_valley()
  var chances = List.filled(4, if estimates.is_empty() { 0.25 } else { 0.0 })
  for points in estimates {
    valley.add_leader(Leader { name: "Leader", estimates: points })
    for i in 0..4 {
      chances[i] += F64(points[i]) / F64(points.sum()) / F64(estimates.size)
    }
  }

  for (area, detection) in searches {
    valley.add_search(samples.search(area, detection))
    success = chances[area] * F64(detection) / 100.0
    chances[area] *= F64(100 - detection) / 100.0
    for edit chance in chances { chance /= 1.0 - success }
  }

  now = Odds.of(valley).now
  for i, chance in chances {
    expect (F64(now.parts[i]) / F64(now.whole) - chance).abs() < 0.001_000_001
  }
}
