import ./model
import ./samples { Drawn, at }
import ./sheet { Area, Party }

fn plan_for(parties: [Party]) -> List<Text> {
  var valley = samples.valley()
  for party in parties { valley.add_party(party) }
  Outlook.of(valley, at(9, 0)).plan.map(assignment => {
    "{valley.parties[assignment.party].name} {valley.areas[assignment.area].name}"
  })
}

test "one party takes the best assignment, and no party means no plan" {
  expect plan_for([samples.party("Alpha", at(17, 0))]) == ["Alpha Forest"]
  expect plan_for([]).is_empty()
  expect Outlook.of(Sheet.new(), at(9, 0)).plan.is_empty()
}

test "the one area that a party can reach is left for it" {
  expect plan_for([samples.party("Alpha", at(17, 0)), samples.party("Bravo", at(11, 30))])
    == ["Bravo Forest", "Alpha Ridge"]
}

test "a party stays at the base if nothing fits, or its areas are taken" {
  expect plan_for([samples.party("Alpha", at(10, 0))]).is_empty()
  quick = Party { ..samples.party("Bravo", at(11, 30)), pace: 90 }
  expect plan_for([samples.party("Alpha", at(11, 30)), quick]) == ["Bravo Forest"]
}

// Tries every way to give areas to the parties from `party` on.
fn best_total(rates: Map<(Size, Size), F64>, party: Size, taken: [Size]) -> F64 {
  if not rates.any(((who, _), _) => who >= party) { return 0.0 }
  var best = best_total(rates, party + 1, taken)
  for (who, area), rate in rates {
    if who != party or taken.has(area) { continue }
    best = max(best, rate + best_total(rates, party + 1, taken + [area]))
  }

  best
}

test "no other plan has more chance per hour, or work for an idle party" (drawn: Drawn) {
  outlook = Outlook.of(drawn.sheet(), at(9, 0))
  rates = model.rates(drawn.sheet(), at(9, 0))
  total = outlook.plan.sum(assignment => rates[(assignment.party, assignment.area)])
  expect total * 1.000_001 >= best_total(rates, 0, [])
  for option in outlook.ranked {
    expect outlook.plan.any(chosen => chosen.party == option.party or chosen.area == option.area)
  }
}

test "a ready party isn't left at the base, however unlikely its only area is" {
  ready = samples.party("Ready", at(11, 30))
  late = Party { ..samples.party("Late", at(17, 30)), free_from: at(15, 0) }

  // Only Alpha has time for the gorge, which is over a billion times as likely as the gully.
  var valley = samples.gully(each([ready, late], [late, ready]))
  valley.add_area(samples.area("Gorge"), [])
  valley.add_party(samples.party("Alpha", at(17, 0)))
  for _ in 0..6 { valley.add_search(samples.search(0, 99)) }
  expect Outlook.of(valley, at(9, 0)).plan.map(chosen => valley.parties[chosen.party].name)
    == ["Alpha", "Ready"]
}

// Five sweeps at 99% make an area ten billion times less likely.
type Sweeps = Int where 0 <= it <= 8

test "of equally fast parties, the one that can leave sooner goes first, however unlikely the area" (
  seed: u64,
  sweeps: [Sweeps; 5],
) {
  // There are two parties of each pace, and too few areas for them all.
  var valley = Drawn.full(seed).sheet()
  for i, party in copy valley.parties {
    valley.add_party(Party { ..party, name: "Twin {i}", free_from: at(8 + 2 * i, 30) })
  }

  for area, count in sweeps {
    for _ in 0..count { valley.add_search(samples.search(area, 99)) }
  }

  outlook = Outlook.of(valley, at(9, 0))
  for i, sooner in outlook.ranked {
    for j, later in outlook.ranked {
      is_as_fast = valley.parties[sooner.party].pace == valley.parties[later.party].pace
      if is_as_fast and sooner.area == later.area and sooner.trip.leave < later.trip.leave {
        expect i < j
        if outlook.plan.has(later) { expect outlook.planned_for(sooner.party) is not none }
      }
    }
  }
}

test "a party that hands over its area takes another from one that's later still" {
  var valley = samples.gully([
    samples.party("First", at(11, 30)),
    Party { ..samples.party("Second", at(20, 0)), free_from: at(9, 30) },
    Party { ..samples.party("Third", at(20, 0)), free_from: at(11, 0) },
  ])

  // Second's row for the gorge is at the top, so it has gone by when Second loses the gully.
  valley.add_area(Area { ..samples.area("Gorge"), expected_detection: 100 }, [])
  ranked = Outlook.of(valley, at(9, 0)).ranked
  proposed = ranked.filter(option => (option.party, option.area) is (1, 0) | (2, 1))
  expect hand_over(ranked, proposed).map(chosen => (chosen.party, chosen.area)).sorted()
    == [(0, 0), (1, 1)]
}
