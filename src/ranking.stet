// Ranks the assignments that could be made next, by their chance of success per hour.
import big { Nat }
import ./odds { Odds, nat }
import ./shares
import ./sheet { Sheet, Time }
import ./trip { Trip, fits, is_safe, is_timetable }

pub data Assignment { party: Size, area: Size, trip: Trip }

// True if the party can make the trip in time, and the timetable that it's given says so.
pub spec fn is_sound(assignment: Assignment, sheet: Sheet, minute: Time) -> Bool {
  assignment.party < sheet.parties.size
    and assignment.area < sheet.areas.size
    and is_safe(sheet.parties[assignment.party], sheet.areas[assignment.area], minute)
    and is_timetable(
      assignment.trip,
      sheet.parties[assignment.party],
      sheet.areas[assignment.area],
      minute,
    )
    and minute <= assignment.trip.leave < assignment.trip.back
    and assignment.trip.back < sheet.parties[assignment.party].cutoff
}

spec fn is_covered(
  ranked: [Assignment],
  party: Int,
  area: Int,
  sheet: Sheet,
  chances: Odds,
  minute: Time,
) -> Bool {
  chances.weights[area].value() == 0
    or not fits(sheet.parties[party], sheet.areas[area], minute)
    or any assignment in ranked { assignment.party == party and assignment.area == area }
}

// The best comes first. Equals stay in the order of the parties, and then of the areas.
pub fn rank(sheet: Sheet, chances: Odds, minute: Time) -> List<Assignment> {
  require chances.weights.size == sheet.place_count()

  claim every assignment in result { is_sound(assignment, sheet, minute) }

  // Nothing that fits is hidden, unless its area is ruled out.
  claim every party in 0..sheet.parties.size {
    every area in 0..sheet.areas.size { is_covered(result, party, area, sheet, chances, minute) }
  }

  var ranked = List<Assignment>()
  for party in 0..sheet.parties.size {
    for area in 0..sheet.areas.size {
      if chances.weights[area].is_zero() { continue }
      trip = Trip.plan(sheet.parties[party], sheet.areas[area], minute) else continue
      ranked.push(Assignment { party, area, trip })
    }
  }

  ranked.sort_with((a, b) => {
    (ours, theirs) = rate_ratio(a, b, sheet, chances)
    ours.compare(theirs) > 0
  })

  ranked
}

// Returns two whole numbers that are to each other as the assignments' chances per hour are.
pub fn rate_ratio(a: Assignment, b: Assignment, sheet: Sheet, chances: Odds) -> (Nat, Nat) {
  (
    success_times(a, b.trip.minutes(), sheet, chances),
    success_times(b, a.trip.minutes(), sheet, chances),
  )
}

// The chance of success is the chance that the walker is there, times that of spotting them. This
// is that in percent, times `factor` and the total weight.
fn success_times(assignment: Assignment, factor: Size, sheet: Sheet, chances: Odds) -> Nat {
  detection = sheet.areas[assignment.area].expected_detection
  chances.weights[assignment.area].mul(nat(detection * factor))
}

pub fn Assignment.success_text(self, sheet: Sheet, chances: Odds) -> Text {
  rounded_percent(success_times(self, 1, sheet, chances), chances.total)
}

pub fn Assignment.rate_text(self, sheet: Sheet, chances: Odds) -> Text {
  rounded_percent(success_times(self, 60, sheet, chances), chances.total.mul(nat(@trip.minutes())))
}

// Shows a positive fraction of percents to the nearest hundredth, but never as zero.
fn rounded_percent(numerator: Nat, denominator: Nat) -> Text {
  division = numerator.mul(nat(200)).div_rem(denominator) else panic("the weights aren't all zero")
  halves = division.quotient.to_u64() else panic("no rate is above 100% a minute")
  if halves == 0 { "<0.01%" } else { shares.percent_text(Size((halves + 1) / 2), 2) }
}
