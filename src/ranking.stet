// Ranks the assignments that could be made next, by their chance of success per hour.
part proofs/ranking

import big { Nat }
import ./exact { nat, nearest_hundredths }
import ./odds { Odds }
import ./shares { read_percent }
import ./sheet { Sheet, Time, micros_per_minute }
import ./trip { Trip, fits, is_safe, is_timetable, minutes_needed }

pub data Assignment {
  party: Size,
  area: Size,
  trip: Trip,
  // The earliest departure of any ranked assignment. A party that leaves later has its wait
  // counted.
  hours_from: Moment,
}

// The time that the chance of success is divided by.
fn Assignment.counted_minutes(self) -> Int { (@trip.back - @hours_from) / 1m }

// Which party is to search which area, whatever the times.
pub data Task { party: Size, area: Size }

pub fn Assignment.task(self) -> Task { Task { party: @party, area: @area } }

// True if the party is at the base, and no party has been sent to the area and has yet to report.
pub spec fn is_available(party: Int, area: Int, sheet: Sheet) -> Bool {
  sheet.parties[party].outing is none and every other in sheet.parties {
    if other.outing is some(outing) { outing.area != area or outing.has_reported }
  }
}

// True if the party can be sent, can make the trip in time, and is given a timetable that says so.
pub spec fn is_sound(assignment: Assignment, sheet: Sheet, minute: Time) -> Bool {
  assignment.party < sheet.parties.size
    and assignment.area < sheet.areas.size
    and is_available(assignment.party, assignment.area, sheet)
    and is_safe(sheet.parties[assignment.party], sheet.areas[assignment.area], minute)
    and is_timetable(
      assignment.trip,
      sheet.parties[assignment.party],
      sheet.areas[assignment.area],
      minute,
    )
}

spec fn is_covered(
  ranked: [Assignment],
  party: Int,
  area: Int,
  sheet: Sheet,
  chances: Odds,
  minute: Time,
) -> Bool {
  chances.weights[area].value() == 0
    or not is_available(party, area, sheet)
    or not fits(sheet.parties[party], sheet.areas[area], minute)
    or any assignment in ranked { assignment.party == party and assignment.area == area }
}

// The chance that the walker is there and is spotted, in percent, times the total weight.
spec fn success(assignment: Assignment, sheet: Sheet, chances: Odds) -> Int {
  weight = chances.weights.get(assignment.area) else return 0
  area = sheet.areas.get(assignment.area) else return 0
  weight.value() * area.expected_detection
}

// How long this party waits, and then needs for this area. The latter is from the sheet, and not
// from the timetable.
spec fn minutes_for(assignment: Assignment, sheet: Sheet) -> Int {
  claim result > 0

  party = sheet.parties.get(assignment.party) else return 1
  area = sheet.areas.get(assignment.area) else return 1
  wait = (assignment.trip.leave.micros() - assignment.hours_from.micros()) / micros_per_minute
  max(wait, 0) + minutes_needed(party, area)
}

// True if all of their hours run from the same time, which is when the first of them leaves.
pub spec fn counts_from_first_departure(assignments: [Assignment]) -> Bool {
  assignments.size == 0 or any first in assignments {
    every other in assignments { other.hours_from == first.trip.leave <= other.trip.leave }
  }
}

// True if `a` has more chance of success per hour than `b`, with nothing rounded.
spec fn is_better(a: Assignment, b: Assignment, sheet: Sheet, chances: Odds) -> Bool {
  opaque

  success(a, sheet, chances) * minutes_for(b, sheet)
    > success(b, sheet, chances) * minutes_for(a, sheet)
}

// True if both are for one area, their parties are equally fast, and `a` leaves sooner.
pub spec fn has_head_start(a: Assignment, b: Assignment, sheet: Sheet) -> Bool {
  a.area == b.area
    and sheet.parties.get(a.party)?.pace == sheet.parties.get(b.party)?.pace
    and a.trip.leave < b.trip.leave
}

pub spec fn is_best_first(assignments: [Assignment], sheet: Sheet, chances: Odds) -> Bool {
  every i in 0..assignments.size {
    every j in 0..i {
      not is_better(assignments[i], assignments[j], sheet, chances)
    }
  }
}

// True if the assignment has some chance, and is back when its wait and its trip are over.
pub spec fn is_rated(assignment: Assignment, sheet: Sheet, chances: Odds) -> Bool {
  assignment.area < sheet.areas.size
    and assignment.area < chances.weights.size
    and success(assignment, sheet, chances) > 0
    and assignment.trip.back.micros() - assignment.hours_from.micros()
      == minutes_for(assignment, sheet) * micros_per_minute
}

// The best comes first. Equals stay in the order of the parties, and then of the areas.
pub fn rank(sheet: Sheet, chances: Odds, minute: Time) -> List<Assignment> {
  require chances.weights.size == sheet.place_count()

  claim every assignment in result { is_sound(assignment, sheet, minute) }
  claim every assignment in result { is_rated(assignment, sheet, chances) }
  claim counts_from_first_departure(result) and is_best_first(result, sheet, chances)

  // Nothing that fits is hidden, unless its party is out, or its area is ruled out or being
  // searched.
  claim every party in 0..sheet.parties.size {
    every area in 0..sheet.areas.size { is_covered(result, party, area, sheet, chances, minute) }
  }

  var ranked = candidates(sheet, chances, minute)
  first = ranked.find_min_by(assignment => assignment.trip.leave) else return []
  hours_from = ranked[first].trip.leave
  for edit assignment in ranked { assignment.hours_from = hours_from }
  best_first(ranked, sheet, chances)
}

// Every assignment that's available, fits and has some chance. So far, each one's hours run from
// when it leaves.
fn candidates(sheet: Sheet, chances: Odds, minute: Time) -> List<Assignment> {
  require chances.weights.size == sheet.place_count()

  claim every assignment in result { is_sound(assignment, sheet, minute) }
  claim every assignment in result {
    assignment.hours_from == assignment.trip.leave and is_rated(assignment, sheet, chances)
  }

  claim every party in 0..sheet.parties.size {
    every area in 0..sheet.areas.size { is_covered(result, party, area, sheet, chances, minute) }
  }

  var found = List<Assignment>()
  for party in 0..sheet.parties.size {
    invariant every done in 0..party {
      every area in 0..sheet.areas.size { is_covered(found, done, area, sheet, chances, minute) }
    }

    if sheet.parties[party].outing is not none { continue }
    for area in 0..sheet.areas.size {
      if not is_open(area, sheet, chances) { continue }
      trip = Trip.plan(sheet.parties[party], sheet.areas[area], minute) else continue
      found.push(Assignment { party, area, trip, hours_from: trip.leave })
    }
  }

  found
}

// True if the area isn't ruled out, and nobody is searching it.
pub fn is_open(area: Size, sheet: Sheet, chances: Odds) -> Bool {
  not chances.weights[area].is_zero() and sheet.searcher(area) is none
}

// A stable merge sort. With `sort_with` the order can't be proved, since that needs a comparison
// that's known to return, and multiplying numbers of any size may run out of room.
fn best_first(assignments: [Assignment], sheet: Sheet, chances: Odds) -> List<Assignment> {
  proved require every assignment in assignments { is_rated(assignment, sheet, chances) }

  claim is_permutation(result, assignments) and is_best_first(result, sheet, chances)

  if assignments.size <= 1 { return copy assignments }
  half = assignments.size / 2
  left = best_first(assignments[..half], sheet, chances)
  right = best_first(assignments[half..], sheet, chances)
  merge(left, right, sheet, chances)
}

fn merge(left: [Assignment], right: [Assignment], sheet: Sheet, chances: Odds) -> List<Assignment> {
  proved require every assignment in left { is_rated(assignment, sheet, chances) }
  proved require every assignment in right { is_rated(assignment, sheet, chances) }
  proved require is_best_first(left, sheet, chances) and is_best_first(right, sheet, chances)

  claim is_permutation(result, left + right) and is_best_first(result, sheet, chances)

  var merged = List<Assignment>(), i = 0, j = 0
  while i < left.size or j < right.size {
    invariant is_permutation(merged, left[..i] + right[..j])
      and is_descending(merged, sheet, chances)
    invariant if merged.last() is some(last) {
      (i == left.size or not is_better(left[i], last, sheet, chances))
        and (j == right.size or not is_better(right[j], last, sheet, chances))
    }

    if i == left.size or (j < right.size and outranks(right[j], left[i], sheet, chances)) {
      merged.push(right[j])
      j += 1
    } else {
      merged.push(left[i])
      i += 1
    }
  }

  proof descending_is_best_first(merged, sheet, chances)
  merged
}

fn outranks(a: Assignment, b: Assignment, sheet: Sheet, chances: Odds) -> Bool {
  proved require is_rated(a, sheet, chances) and is_rated(b, sheet, chances)

  claim result == is_better(a, b, sheet, chances)

  (ours, theirs) = rate_ratio(a, b, sheet, chances)
  ours.compare(theirs) > 0
}

// Returns two whole numbers that are to each other as the assignments' chances per hour are.
pub fn rate_ratio(a: Assignment, b: Assignment, sheet: Sheet, chances: Odds) -> (Nat, Nat) {
  (
    success_times(a, b.counted_minutes(), sheet, chances),
    success_times(b, a.counted_minutes(), sheet, chances),
  )
}

// The chance of success is the chance that the walker is there, times that of spotting them. This
// is that in percent, times `factor` and the total weight.
fn success_times(assignment: Assignment, factor: Size, sheet: Sheet, chances: Odds) -> Nat {
  detection = sheet.areas[assignment.area].expected_detection
  chances.weights[assignment.area].mul(nat(detection * factor))
}

// True if the text gives this fraction of percents to the nearest hundredth, or else says that it's
// less than a hundredth where that would be zero.
spec fn shows(text: [u8], numerator: Int, denominator: Int) -> Bool {
  if numerator * 200 < denominator { return text == "<0.01%" }
  read_percent(text, 2) is some(hundredths)
    and -denominator < 2 * (hundredths * denominator - 100 * numerator) <= denominator
}

pub fn Assignment.success_text(self, sheet: Sheet, chances: Odds) -> Text {
  claim shows(result, success(self, sheet, chances), chances.total.value())

  rounded_percent(success_times(self, 1, sheet, chances), chances.total)
}

pub fn Assignment.rate_text(self, sheet: Sheet, chances: Odds) -> Text {
  claim if is_rated(self, sheet, chances) {
    shows(
      result,
      success(self, sheet, chances) * 60,
      chances.total.value() * minutes_for(self, sheet),
    )
  }

  rounded_percent(
    success_times(self, 60, sheet, chances),
    chances.total.mul(nat(@counted_minutes())),
  )
}

// Shows a positive fraction of percents to the nearest hundredth, but never as zero.
fn rounded_percent(numerator: Nat, denominator: Nat) -> Text {
  claim shows(result, numerator.value(), denominator.value())

  hundredths = nearest_hundredths(numerator, denominator)
  if hundredths == 0 { "<0.01%" } else { shares.percent_text(hundredths, 2) }
}
