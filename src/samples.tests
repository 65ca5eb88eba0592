// Sheets, times and zones that several modules' tests share.
import json
import random
import zone { Zone }
import ./sheet { Area, Estimate, Leader, Party, Percent, Search, Sheet, Time }
import ./trip { Trip }

// An hour each way, and an hour to search.
pub fn area(name: Str) -> Area {
  Area { name, walk_there: 60, search_time: 60, walk_back: 60, expected_detection: 50 }
}

pub fn bare_valley() -> Sheet {
  var valley = Sheet.new()
  valley.add_area(
    Area { ..area("Ridge"), walk_there: 150, walk_back: 90, expected_detection: 80 },
    [],
  )
  valley.add_area(Area { ..area("Forest"), walk_there: 30, walk_back: 30 }, [])
  valley.add_area(area("Gorge"), [])
  valley
}

// The consensus is 40%, 30%, 20% and 10% off the map.
pub fn valley() -> Sheet {
  var valley = bare_valley()
  valley.add_leader(Leader { name: "Pemba", estimates: [50, 20, 20, 10] })
  valley.add_leader(Leader { name: "Sita", estimates: [3, 4, 2, 1] })
  valley
}

// A time on 7 January 2027, in UTC.
pub fn at(hour: Int, minute: Int) -> Time {
  Moment.from_seconds(1_799_280_000) + 1h * hour + 1m * minute
}

// The same, in Nepal.
pub fn npt(hour: Int, minute: Int) -> Time { at(hour - 5, minute - 45) }

pub fn zone_of(rule: Str) -> Zone { zone.parse_posix(rule) else panic("that's a zone") }

pub fn nepal() -> Zone { zone_of("NPT-5:45") }

pub fn london() -> Zone { zone_of("GMT0BST,M3.5.0/1,M10.5.0") }

// A time in UTC on 31 October 2027. At 01:00, London's clocks go back from 02:00 BST to 01:00 GMT.
pub fn on_clock_change(hour: Int, minute: Int) -> Time { at(297 * 24 + hour, minute) }

pub fn search(place: Size, detection: Percent) -> Search {
  Search { area: place, detection, searched_by: none, recorded: at(8, 0) }
}

pub fn party(name: Str, cutoff: Time) -> Party {
  Party { name, cutoff, free_from: none, pace: 100 }
}

// A sheet to generate. Its times are near each other, so that some trips fit and some don't.
pub data Exercise {
  areas: List<(Leg, Leg, Leg, Estimate)> where it.size <= 5,
  // Each has enough estimates for the largest valley.
  leaders: List<[Estimate; 6]> where it.size <= 4,
  parties: List<(MinuteOfDay, MinuteOfDay?, NearPace)> where it.size <= 4,
  searches: List<(u8, Percent)> where it.size <= 8,
}

pub type Leg = Int where 0 <= it <= 200
pub type MinuteOfDay = Int where 0 <= it < 1440
pub type NearPace = Int where 50 <= it <= 200

// How far ahead a time is: within a few minutes of 72 hours, or else from days to centuries.
pub type Distant = near_limit(FewMinutes) | days(u16)
pub type FewMinutes = Int where -3 <= it <= 3

pub fn Distant.after(self, minute: Time) -> Time {
  match self {
    :near_limit(minutes) => minute + 72h + 1m * minutes
    :days(days) => minute + 24h * days
  }
}

// Generated values lean toward the small and the empty. This one is as full as an Exercise can be.
fn Exercise.full(seed: u64) -> Exercise {
  var rng = random.new(seed), full = Exercise { areas: [], leaders: [], parties: [], searches: [] }
  for _ in 0..5 {
    full.areas.push((rng.below(201), rng.below(201), rng.below(201), rng.between(1, 100)))
  }

  for _ in 0..4 {
    var points: [Estimate; 6] = [1; 6]
    for edit estimate in points { estimate = rng.between(1, 100) }
    full.leaders.push(points)
    free: MinuteOfDay? = if rng.chance(0.5) { rng.below(1440) } else { none }
    full.parties.push((rng.below(1440), free, rng.between(50, 200)))
  }

  for _ in 0..8 { full.searches.push((u8(rng.below(5)), rng.below(101))) }
  full
}

// A test takes one of these to get both kinds.
pub type Drawn = sparse(Exercise) | full(seed: u64)

pub fn Drawn.sheet(self) -> Sheet {
  match self {
    :sparse(exercise) => exercise.sheet()
    :full(seed) => Exercise.full(seed).sheet()
  }
}

fn Exercise.sheet(self) -> Sheet {
  var drawn = Sheet.new()
  for i, (walk_there, searching, walk_back, expected_detection) in @areas {
    drawn.add_area(
      Area {
        name: "Area {i}",
        walk_there,
        search_time: searching + 1,
        walk_back,
        expected_detection,
      },
      [],
    )
  }

  for i, points in @leaders {
    drawn.add_leader(Leader { name: "Leader {i}", estimates: copy points[..drawn.place_count()] })
  }

  for i, (cutoff, free, pace) in @parties {
    free_from = free.map(minute => at(0, minute))
    drawn.add_party(Party { name: "Party {i}", cutoff: at(8, cutoff), free_from, pace })
  }

  if @areas.is_empty() { return drawn }
  for i, (place, detection) in @searches {
    searched_by = drawn.parties.get(i).map(who => who.name)
    drawn.add_search(Search { ..search(place % @areas.size, detection), searched_by })
  }

  drawn
}

// At 09:00, Alpha can reach every area, and Bravo only the forest.
pub fn valley_with_parties() -> Sheet {
  var staffed = valley()
  staffed.add_party(party("Alpha", at(17, 0)))
  staffed.add_party(party("Bravo", at(11, 30)))
  staffed
}

// One area, which takes two hours and has a 25% chance of success.
pub fn gully(parties: [Party]) -> Sheet {
  var small = Sheet.new()
  small.add_area(Area { ..area("Gully"), walk_there: 30, walk_back: 30 }, [])
  for who in parties { small.add_party(who) }
  small
}

// The party leaves at `minute`, or when it's free.
pub fn send(edit valley: Sheet, who: Size, goal: Size, minute: Time) {
  trip = Trip.plan(valley.parties[who], valley.areas[goal], minute) else panic("it fits")
  valley.send(who, goal, trip)
}

pub fn from_json(saved: [u8]) -> Sheet {
  json.decode_saved<Sheet>(saved) catch e { panic("{e}") }
}

pub const langtang_json: [u8] = embed "../example/sheet.json"

// The example, with Gaida's cutoff in 2083, as if a Bikram Sambat date had been typed. No form
// would save that.
pub fn far_cutoff_json() -> Text {
  langtang_json.utf8_lossy().replace("2027-01-07T07:15", "2083-09-23T07:15")
}

// The example exercise.
pub fn langtang() -> Sheet { from_json(langtang_json) }

// The same, once Danphe has left for Kyanjin Ri trail and Gaida for Birch forest, at 09:00.
pub fn both_sent() -> Sheet {
  var valley = langtang()
  send(edit valley, 0, 0, npt(9, 0))
  send(edit valley, 1, 2, npt(9, 0))
  valley
}
