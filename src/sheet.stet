// Everything that the coordinator has entered. Chances and assignments are worked out from this,
// and are never stored.
import json { Json }
import time
import unicode
import ./trip { Trip }

// A name is printed in briefings as it is, so it can't hold a line break or an escape code.
pub type Name = Text where is_name(it), "must be one line of text"

// No walk or search takes more than a week.
pub type Minutes = Int where 0 <= it <= 10_080

pub type Percent = Int where 0 <= it <= 100

pub const micros_per_minute = 60_000_000

// The start of a minute, in a year that can be saved.
pub type Time = Moment
  where time.min_millis <= it.ms() <= time.max_millis and it.micros() % micros_per_minute == 0

pub data Area {
  name: Name,
  // From the base. Uphill and downhill differ, so the walk back has a time of its own.
  walk_there: Minutes,
  search_time: Minutes where it > 0,
  walk_back: Minutes,
  // The chance that one search would spot someone who is there. It's only used for planning.
  expected_detection: Percent where it > 0,
}

// How likely a leader finds a place, compared with the others. They needn't total 100.
pub type Estimate = Int where 1 <= it <= 100

pub data Leader { name: Name, estimates: List<Estimate> }

// A new area goes after the others, and before off the map.
pub fn Leader.add_estimate(edit self, estimate: Estimate) {
  @estimates.insert(@estimates.size - 1, estimate)
}

// A search that found nobody.
pub data Search {
  area: Size,
  // The chance that the party would have spotted someone who was there.
  detection: Percent,
  // This is only a note, so it outlives the party.
  searched_by: Name?,
  recorded: Time,
}

// How long a party takes, as a percentage of the times that are listed for an area.
pub type Pace = Int where 10 <= it <= 1000

// Where a party was sent. The timetable is the one that it left with, whatever is changed later.
pub data Outing { area: Size, trip: Trip, has_reported: Bool }
  where trip.leave <= trip.arrive < trip.start_back <= trip.back

// A party is at the base unless it has an outing. One that's resting has a time from which it's
// free.
pub data Party { name: Name, cutoff: Time, free_from: Time?, pace: Pace, outing: Outing? = none }

// The area that the party is searching, which it does from when it's sent until it reports.
pub fn Party.unreported_area(self) -> Size? {
  if @outing is some(outing) and not outing.has_reported { outing.area } else { none }
}

pub fn Party.is_searching(self, area: Size) -> Bool { @unreported_area() == area }

pub fn Party.owes_report(self) -> Bool { @unreported_area() is not none }

pub type Sheet {
  pub readonly areas: List<Area> = [],
  pub readonly leaders: List<Leader> = [],
  pub readonly parties: List<Party> = [],
  pub readonly searches: List<Search> = [],
}
  // Only an area on the map can be searched.
  claim every search in @searches { search.area < @areas.size }

  // Every leader has an estimate for every place.
  claim every leader in @leaders { leader.estimates.size == @areas.size + 1 }

  // A party is only out in an area on the map.
  claim every party in @parties {
    if party.outing is some(outing) { outing.area < @areas.size }
  }

  // No two parties are searching the same area.
  // allow(slow-guard): reading a sheet compares pairs of parties, which costs less than its plan.
  claim every i, party in @parties {
    if party.outing is some(outing) and not outing.has_reported {
      every j in 0..i { not @parties[j].is_searching(outing.area) }
    }
  }

  // A party stays out until it's marked back. Those two methods say what becomes of the others.
  claim every method except [mark_back, remove_party] {
    every i, before in old @parties { i < @parties.size and stays_out(before, @parties[i]) }
  }

pub Sheet is Json { is_saved = true }

// One thing on a sheet, by its position in its list.
pub type Item = area(Size) | leader(Size) | party(Size) | search(Size)

// True if a party that was out still is, with the same timetable, and no report is taken back.
pub spec fn stays_out(before: Party, after: Party) -> Bool {
  sent = before.outing else return true
  after.outing is some(kept)
    and kept.trip == sent.trip
    and (kept.has_reported or not sent.has_reported)
}

// The name of the row that follows the areas, and stands for everywhere else.
pub const off_map_name = "Off the map"

pub fn is_name(text: Str) -> Bool {
  not unicode.trim(text).is_empty() and not text.char_list().any(char => char.is_unsafe_to_print())
}

// A party's time that's further ahead is likely a slip, or a date in Bikram Sambat.
pub const max_hours_ahead = 72

pub fn is_too_far_ahead(moment: Time, minute: Time) -> Bool {
  moment > minute + 1h * max_hours_ahead
}

pub fn Party.busy_until(self, minute: Time) -> Time? {
  if @free_from is some(free) and free > minute { free } else { none }
}

pub fn Sheet.new() -> Sheet { Sheet {} }

// The walker is in exactly one *place*: one of the areas, or else off the map, which comes last.
pub fn Sheet.place_count(self) -> Size { @areas.size + 1 }

pub fn Sheet.place_name(self, place: Size) -> Text {
  if place == @areas.size { off_map_name } else { @areas[place].name }
}

pub fn Sheet.search_count(self, area: Size) -> Size {
  @searches.count(search => search.area == area)
}

pub fn Sheet.has_party_out(self) -> Bool { @parties.any(party => party.outing is not none) }

// The party that's searching the area now.
pub fn Sheet.searcher(self, area: Size) -> Size? {
  @parties.find_where(party => party.is_searching(area))
}

// A party that's out in the area, whether or not it has reported.
pub fn Sheet.party_out_in(self, area: Size) -> Size? {
  @parties.find_where(party => party.outing?.area == area)
}

// People go by names, so no two areas, leaders or parties may share one.
pub fn Sheet.repeated_name(self) -> Text? {
  first_repeat(@areas.map(area => area.name) + [off_map_name])
    else first_repeat(@leaders.map(leader => leader.name))
    else first_repeat(@parties.map(party => party.name))
}

fn first_repeat(names: [Text]) -> Text? {
  var seen = Set<Text>()
  for name in names {
    if not seen.add(unicode.name_key(name)) { return name }
  }

  none
}

// `estimates` has each leader's estimate for the new area.
pub fn Sheet.add_area(edit self, take area: Area, estimates: [Estimate]) {
  require estimates.size == @leaders.size

  // Each estimate still belongs to the place that it was for, and off the map is still last.
  claim @areas == old @areas + [old area] and @leaders.size == estimates.size
  claim every i, before in old @leaders {
    @leaders[i].estimates
      == before.estimates[..old @areas.size] + [estimates[i]] + before.estimates[old @areas.size..]
  }

  for at, estimate in estimates { @leaders[at].add_estimate(estimate) }
  @areas.push(area)
}

pub fn Sheet.replace_area(edit self, at: Size, take area: Area) { @areas[at] = area }

pub fn Sheet.remove_area(edit self, at: Size) {
  require at < @areas.size and @searches.all(search => search.area != at)
  require @party_out_in(at) is none

  // Each search still belongs to the area that was searched.
  claim @searches.size == old @searches.size and every i in 0..@searches.size {
    @areas[@searches[i].area] == (old @areas)[(old @searches)[i].area]
  }

  // So does each estimate.
  claim @areas == (old @areas).without(at) and @leaders.size == old @leaders.size
  claim every i, before in old @leaders { @leaders[i].estimates == before.estimates.without(at) }

  // So does each party that's out.
  claim @parties.size == old @parties.size and every i, before in old @parties {
    if before.outing is some(sent) {
      @parties[i].outing is some(kept) and @areas[kept.area] == (old @areas)[sent.area]
    }
  }

  _ = @areas.remove(at)
  for edit leader in @leaders { _ = leader.estimates.remove(at) }
  for edit search in @searches {
    if search.area > at { search.area -= 1 }
  }

  for edit party in @parties {
    if edit party.outing is some(outing) and outing.area > at { outing.area -= 1 }
  }
}

pub fn Sheet.add_leader(edit self, take leader: Leader) {
  require leader.estimates.size == @place_count()

  @leaders.push(leader)
}

pub fn Sheet.replace_leader(edit self, at: Size, take leader: Leader) {
  require leader.estimates.size == @place_count()

  @leaders[at] = leader
}

pub fn Sheet.remove_leader(edit self, at: Size) { _ = @leaders.remove(at) }

pub fn Sheet.add_party(edit self, take party: Party) {
  require party.outing is none

  @parties.push(party)
}

// If the party is out, it stays out.
pub fn Sheet.replace_party(edit self, at: Size, take party: Party) {
  @parties[at] = Party { ..party, outing: @parties[at].outing }
}

pub fn Sheet.remove_party(edit self, at: Size) {
  require @parties[at].outing is none

  claim @parties == (old @parties).without(at)

  _ = @parties.remove(at)
}

pub fn Sheet.send(edit self, at: Size, area: Size, trip: Trip) {
  require @parties[at].outing is none and area < @areas.size and @searcher(area) is none

  claim @areas == old @areas and @searches == old @searches and @parties.size == old @parties.size
  claim @parties[at].outing == Outing { area, trip, has_reported: false }
  claim every i, before in old @parties { i == at or @parties[i] == before }

  @parties[at].outing = Outing { area, trip, has_reported: false }
}

// Takes an outing's one report, which frees its area. A detection of 0 means that it didn't search.
pub fn Sheet.report(edit self, at: Size, detection: Percent, minute: Time) {
  require @parties[at].outing is some(outing) and not outing.has_reported

  // The party stays out, and this can't be called for that outing again.
  claim (old @parties)[at].outing is some(sent)
    and @parties[at].outing == Outing { ..sent, has_reported: true }

  claim if detection == 0 {
    @searches == old @searches
  } else {
    (old @parties)[at].outing is some(sent)
      and @searches
        == old @searches + [
          Search { area: sent.area, detection, searched_by: @parties[at].name, recorded: minute },
        ]
  }

  edit party = @parties[at]
  edit outing = party.outing else panic("the party is out")
  outing.has_reported = true
  if detection > 0 {
    @searches.push(Search {
      area: outing.area,
      detection,
      searched_by: party.name,
      recorded: minute,
    })
  }
}

pub fn Sheet.mark_back(edit self, at: Size, free_from: Time?) {
  require @parties[at].outing is some(outing) and outing.has_reported

  claim @parties.size == old @parties.size and @searches == old @searches
  claim every i, before in old @parties {
    @parties[i] == if i == at { Party { ..before, free_from, outing: none } } else { before }
  }

  @parties[at] = Party { ..@parties[at], free_from, outing: none }
}

pub fn Sheet.add_search(edit self, take search: Search) {
  require search.area < @areas.size

  @searches.push(search)
}

pub fn Sheet.replace_search(edit self, at: Size, take search: Search) {
  require search.area < @areas.size

  @searches[at] = search
}

pub fn Sheet.remove_search(edit self, at: Size) { _ = @searches.remove(at) }
