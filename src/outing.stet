// Whether a party may be sent now, and whether one that's out is late.
import ./notation { minutes_text }
import ./sheet { Area, Outing, Party, Time, is_too_far_ahead }
import ./trip { Trip, fits, is_safe, is_timetable }

pub type Refusal = doubtful_cutoff | not_free(until: Time) | too_late

// Returns the timetable of a party that leaves in this very minute.
pub fn leave_now(party: Party, area: Area, minute: Time) -> Trip {
  claim succeeds
    == (fits(party, area, minute)
      and (party.free_from else minute) <= minute
      and party.cutoff <= minute + 72h)

  claim if succeeds {
    result.leave == minute
      and is_timetable(result, party, area, minute)
      and is_safe(party, area, minute)
  }

  if is_too_far_ahead(party.cutoff, minute) { fail Refusal.doubtful_cutoff }
  if party.busy_until(minute) is some(free) { fail Refusal.not_free(free) }
  Trip.plan(party, area, minute) else fail Refusal.too_late
}

pub type Alert = recall | overdue(minutes: Size) | past_cutoff

// True if the party is in before its cutoff when it starts back as its timetable says.
spec fn is_timetable_safe(party: Party, outing: Outing, areas: [Area]) -> Bool {
  areas.get(outing.area) is some(area)
    and outing.trip.can_start_back(party, area, outing.trip.start_back)
}

pub fn Alert.of(party: Party, areas: [Area], minute: Time) -> Alert? {
  claim match party.outing {
    none => result is none
    some(outing) => match result {
      none => minute <= outing.trip.back < party.cutoff and is_timetable_safe(party, outing, areas)
      some(:recall) => {
        minute <= outing.trip.back
          and minute < party.cutoff
          and not is_timetable_safe(party, outing, areas)
      }
      some(:overdue(minutes)) => {
        minutes > 0 and outing.trip.back + 1m * minutes == minute < party.cutoff
      }
      some(:past_cutoff) => party.cutoff <= minute
    }
  }

  outing = try party.outing
  due = outing.trip.back
  if minute >= party.cutoff {
    :past_cutoff
  } else if minute > due {
    :overdue((minute - due) / 1m)
  } else if outing.trip.start_back >= outing.trip.start_back_deadline(party, areas[outing.area]) {
    :recall
  } else {
    none
  }
}

pub fn Alert.text(self) -> Text {
  match self {
    :recall => "RECALL"
    :overdue(minutes) if minutes < 60 => "OVERDUE by {minutes.with_noun("minute", "minutes")}"
    :overdue(minutes) => "OVERDUE by {minutes_text(minutes)}"
    :past_cutoff => "PAST CUTOFF"
  }
}

spec fn is_late(party: Party, minute: Time) -> Bool {
  party.outing is some(outing) and (outing.trip.back < minute or party.cutoff <= minute)
}

// The party that's latest of all, and how many more are late.
pub data Warning { party: Size, alert: Alert, others: Size }

pub fn Warning.of(parties: [Party], areas: [Area], minute: Time) -> Warning? {
  // No party is late without a warning, and each one is either named or counted.
  claim (result is not none) == parties.any(party => is_late(party, minute))
  claim if result is some(warning) {
    warning.party < parties.size
      and is_late(parties[warning.party], minute)
      and Alert.of(parties[warning.party], areas, minute) == warning.alert
      and warning.others + 1 == parties.count(party => is_late(party, minute))
  }

  var worst: (Size, Alert)? = none, count = 0
  for at, party in parties {
    alert = Alert.of(party, areas, minute) else continue
    if alert is :recall { continue }
    count += 1
    if worst is some((other, _)) and not is_worse(party, parties[other], minute) { continue }
    worst = (at, alert)
  }

  (party, alert) = try worst
  Warning { party, alert, others: count - 1 }
}

// Of two late parties, the worse is the earlier past its cutoff, or else the longer overdue.
fn is_worse(a: Party, b: Party, minute: Time) -> Bool {
  if a.cutoff <= minute or b.cutoff <= minute { return a.cutoff < b.cutoff }
  a.outing is some(ours) and b.outing is some(theirs) and ours.trip.back < theirs.trip.back
}

pub fn Warning.text(self, parties: [Party]) -> Text {
  worst = "{parties[@party].name} is {@alert.text()}"
  if @others == 0 { return "{worst}." }
  "{worst}, and {@others.with_noun("other is", "others are")} late."
}
