import ./samples { at }

fn trip_at(minute: Time, party: Party) -> Trip? { Trip.plan(party, samples.area("Gorge"), minute) }

test "a trip is the walk there, the search and the walk back" {
  ridge = samples.valley().areas[0]
  trip = Trip.plan(samples.party("Alpha", at(17, 0)), ridge, at(9, 0)) else panic("it fits")
  expect trip
    == Trip { leave: at(9, 0), arrive: at(11, 30), start_back: at(12, 30), back: at(14, 0) }
  expect trip.minutes() == 300
}

test "the party has to be back before its cutoff, and not at it" {
  expect trip_at(at(8, 59), samples.party("Alpha", at(12, 0)))?.back == at(11, 59)
  expect trip_at(at(9, 0), samples.party("Alpha", at(12, 0))) is none
}

test "a cutoff that has passed doesn't come round again the next day" {
  expect trip_at(at(24 + 6, 0), samples.party("Alpha", at(17, 0))) is none
}

test "a party leaves when it's free, and never in the past" {
  party = Party { ..samples.party("Alpha", at(17, 0)), free_from: at(11, 0) }
  expect trip_at(at(9, 0), party)?.leave == at(11, 0)
  expect trip_at(at(12, 0), party)?.leave == at(12, 0)
  expect trip_at(at(9, 0), Party { ..party, free_from: at(14, 0) }) is none
}

test "a slower party's legs are each rounded up" {
  party = Party { ..samples.party("Alpha", at(17, 0)), pace: 101 }
  expect trip_at(at(9, 0), party)?.back == at(12, 3)
}
