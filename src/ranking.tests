import ./model
import ./samples { Drawn, MinuteOfDay, at }

fn ranking_at(valley: Sheet, minute: Time) -> List<Text> {
  chances = Odds.of(valley)
  rank(valley, chances, minute).map(assignment => {
    names = "{valley.parties[assignment.party].name} {valley.areas[assignment.area].name}"
    "{names} {assignment.success_text(valley, chances)} {assignment.rate_text(valley, chances)}"
  })
}

fn valley_with_alpha() -> Sheet {
  var valley = samples.valley()
  valley.add_party(samples.party("Alpha", at(17, 0)))
  valley
}

test "a near area can beat a likelier one that's far away" {
  expect ranking_at(valley_with_alpha(), at(9, 0))
    == ["Alpha Forest 15.00% 7.50%", "Alpha Ridge 32.00% 6.40%", "Alpha Gorge 10.00% 3.33%"]
}

test "assignments drop out as the cutoff nears" {
  counts = [at(11, 59), at(12, 0), at(14, 0), at(15, 0)].map(minute => {
    ranking_at(valley_with_alpha(), minute).size
  })

  expect counts == [3, 2, 1, 0]
}

test "an area that's ruled out isn't offered, but a very unlikely one is" {
  var valley = valley_with_alpha()
  valley.add_search(samples.search(0, 100))
  for _ in 0..400 { valley.add_search(samples.search(1, 99)) }
  expect ranking_at(valley, at(9, 0)) == ["Alpha Gorge 33.33% 11.11%", "Alpha Forest <0.01% <0.01%"]
}

test "every assignment that fits is listed once, and the best is first" (drawn: Drawn) {
  valley = drawn.sheet()
  ranked = rank(valley, Odds.of(valley), at(9, 0))

  for p, party in valley.parties {
    for a, area in valley.areas {
      is_possible = not valley.searches.any(search => search.area == a and search.detection == 100)
      listed = ranked.count(assignment => assignment.party == p and assignment.area == a)
      free: Moment = max(party.free_from else at(9, 0), at(9, 0))
      [there, searching, back] = model.legs(party, area)
      is_due = is_possible and free + there + searching + back < party.cutoff
      expect listed == if is_due { 1 } else { 0 }
    }
  }

  expected = model.rates(valley, at(9, 0))
  rates = ranked.map(assignment => expected[(assignment.party, assignment.area)])
  for i in 1..rates.size { expect rates[i - 1] * 1.000_000_001 >= rates[i] }
}

test "the order is exactly the model's, ties and all" (drawn: Drawn, minute: MinuteOfDay) {
  (valley, now) = (drawn.sheet(), at(0, minute))
  expect rank(valley, Odds.of(valley), now).map(assignment => (assignment.party, assignment.area))
    == model.ranking(valley, now).map(choice => (choice.party, choice.area))
}

test "chances that are too small for a float are still in order" {
  var valley = valley_with_alpha()
  for _ in 0..200 {
    for area in 0..3 { valley.add_search(samples.search(area, 99)) }
  }

  valley.add_search(samples.search(1, 15))
  expect rank(valley, Odds.of(valley), at(9, 0)).map(assignment => assignment.area) == [0, 1, 2]
}
