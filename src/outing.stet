// Whether a party may be sent now.
import ./sheet { Area, Party, Time, is_too_far_ahead }
import ./trip { Trip, fits, is_safe, is_timetable }

pub type Refusal = doubtful_cutoff | not_free(until: Time) | too_late

// Returns the timetable of a party that leaves in this very minute.
pub fn leave_now(party: Party, area: Area, minute: Time) -> Trip {
  claim succeeds
    == (fits(party, area, minute)
      and (party.free_from else minute) <= minute
      and party.cutoff <= minute + 72h)

  claim if succeeds {
    result.leave == minute
      and is_timetable(result, party, area, minute)
      and is_safe(party, area, minute)
  }

  if is_too_far_ahead(party.cutoff, minute) { fail Refusal.doubtful_cutoff }
  if party.busy_until(minute) is some(free) { fail Refusal.not_free(free) }
  Trip.plan(party, area, minute) else fail Refusal.too_late
}
