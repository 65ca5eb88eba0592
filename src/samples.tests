// Sheets that several modules' tests share.
import ./sheet { Area, Leader, Party, Percent, Search, Sheet, Time }

// An hour each way, and an hour to search.
pub fn area(name: Str) -> Area {
  Area { name, walk_there: 60, search_time: 60, walk_back: 60, expected_detection: 50 }
}

pub fn bare_valley() -> Sheet {
  var valley = Sheet.new()
  valley.add_area(
    Area { ..area("Ridge"), walk_there: 150, walk_back: 90, expected_detection: 80 },
    [],
  )
  valley.add_area(Area { ..area("Forest"), walk_there: 30, walk_back: 30 }, [])
  valley.add_area(area("Gorge"), [])
  valley
}

// The consensus is 40%, 30%, 20% and 10% off the map.
pub fn valley() -> Sheet {
  var valley = bare_valley()
  valley.add_leader(Leader { name: "Pemba", estimates: [50, 20, 20, 10] })
  valley.add_leader(Leader { name: "Sita", estimates: [3, 4, 2, 1] })
  valley
}

// A time on 7 January 2027, in UTC.
pub fn at(hour: Int, minute: Int) -> Time {
  Moment.from_seconds(1_799_280_000) + 1h * hour + 1m * minute
}

pub fn search(place: Size, detection: Percent) -> Search {
  Search { area: place, detection, searched_by: none, recorded: at(8, 0) }
}

pub fn party(name: Str, cutoff: Time) -> Party {
  Party { name, cutoff, free_from: none, pace: 100 }
}
