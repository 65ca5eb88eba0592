// Whether a party may be sent now, and whether one that's out is late or has to be radioed.
import zone { Zone }
import ./notation { minutes_text, order_time_text }
import ./sheet { Area, Outing, Party, Sheet, Time, is_too_far_ahead }
import ./trip { Trip, fits, is_safe, is_timetable }

pub type Refusal = doubtful_cutoff | not_free(until: Time) | too_late

// Returns the timetable of a party that leaves in this very minute.
pub fn leave_now(party: Party, area: Area, minute: Time) -> Trip {
  claim succeeds
    == (fits(party, area, minute)
      and (party.free_from else minute) <= minute
      and party.cutoff <= minute + 72h)

  claim if succeeds {
    result.leave == minute
      and is_timetable(result, party, area, minute)
      and is_safe(party, area, minute)
  }

  if is_too_far_ahead(party.cutoff, minute) { fail Refusal.doubtful_cutoff }
  if party.busy_until(minute) is some(free) { fail Refusal.not_free(free) }
  Trip.plan(party, area, minute) else fail Refusal.too_late
}

pub type Alert = recall | overdue(minutes: Size) | past_cutoff

// True if the party is in before its cutoff when it starts back as its timetable says.
spec fn is_timetable_safe(party: Party, outing: Outing, areas: [Area]) -> Bool {
  areas.get(outing.area) is some(area)
    and outing.trip.can_start_back(party, area, outing.trip.start_back)
}

pub fn Alert.of(party: Party, areas: [Area], minute: Time) -> Alert? {
  claim match party.outing {
    none => result is none
    some(outing) => match result {
      none => minute <= outing.trip.back < party.cutoff and is_timetable_safe(party, outing, areas)
      some(:recall) => {
        minute <= outing.trip.back
          and minute < party.cutoff
          and not is_timetable_safe(party, outing, areas)
      }
      some(:overdue(minutes)) => {
        minutes > 0 and outing.trip.back + 1m * minutes == minute < party.cutoff
      }
      some(:past_cutoff) => party.cutoff <= minute
    }
  }

  outing = try party.outing
  due = outing.trip.back
  if minute >= party.cutoff {
    :past_cutoff
  } else if minute > due {
    :overdue((minute - due) / 1m)
  } else if outing.trip.start_back >= outing.trip.start_back_deadline(party, areas[outing.area]) {
    :recall
  } else {
    none
  }
}

pub fn Alert.text(self) -> Text {
  match self {
    :recall => "RECALL"
    :overdue(minutes) if minutes < 60 => "OVERDUE by {minutes.with_noun("minute", "minutes")}"
    :overdue(minutes) => "OVERDUE by {minutes_text(minutes)}"
    :past_cutoff => "PAST CUTOFF"
  }
}

// What to tell a party that's out, once a change means that it must start back sooner.
pub data RadioCall { party: Size, deadline: Moment, is_recalled: Bool }

// True if the party is out, and is in before its cutoff when it starts back at `turn`.
spec fn may_start_back(current: Sheet, at: Size, turn: Moment) -> Bool {
  current.parties.get(at) is some(party)
    and party.outing is some(outing)
    and outing.trip.can_start_back(party, current.areas[outing.area], turn)
}

// The party has to be at the same position in both sheets, as it is after any form.
pub fn RadioCall.of(at: Size, before: Sheet, after: Sheet, minute: Time) -> RadioCall? {
  // A party that's still out, and isn't called, is safe to start back whenever it was before.
  claim if result is none and after.parties.get(at)?.outing is not none {
    every turn: Moment {
      if may_start_back(before, at, turn) { may_start_back(after, at, turn) }
    }
  }

  // One that's called is given its new time, which is earlier than its old one.
  claim if result is some(call) {
    call.party == at
      and may_start_back(before, at, call.deadline)
      and call.is_recalled == (Alert.of(after.parties[at], after.areas, minute) == :recall)
      and every turn: Moment { (turn < call.deadline) == may_start_back(after, at, turn) }
  }

  deadline = try deadline_of(after, at)
  if deadline >= (try deadline_of(before, at)) { return none }
  is_recalled = Alert.of(after.parties[at], after.areas, minute) == :recall
  RadioCall { party: at, deadline, is_recalled }
}

fn deadline_of(current: Sheet, at: Size) -> Moment? {
  party = try current.parties.get(at)
  outing = try party.outing
  outing.trip.start_back_deadline(party, current.areas[outing.area])
}

pub fn RadioCall.text(self, parties: [Party], local: Zone, minute: Time) -> Text {
  time = order_time_text(@deadline, local, minute)
  when = if minute < @deadline { "before {time}" } else { "now, as its new time is {time}" }
  "Radio {parties[@party].name} to start back {when}{if @is_recalled { " (RECALL)" } else { "" }}."
}

spec fn is_late(party: Party, minute: Time) -> Bool {
  party.outing is some(outing) and (outing.trip.back < minute or party.cutoff <= minute)
}

// The party that's latest of all, and how many more are late.
pub data Warning { party: Size, alert: Alert, others: Size }

pub fn Warning.of(parties: [Party], areas: [Area], minute: Time) -> Warning? {
  // No party is late without a warning, and each one is either named or counted.
  claim (result is not none) == parties.any(party => is_late(party, minute))
  claim if result is some(warning) {
    warning.party < parties.size
      and is_late(parties[warning.party], minute)
      and Alert.of(parties[warning.party], areas, minute) == warning.alert
      and warning.others + 1 == parties.count(party => is_late(party, minute))
  }

  var worst: (Size, Alert)? = none, count = 0
  for at, party in parties {
    alert = Alert.of(party, areas, minute) else continue
    if alert is :recall { continue }
    count += 1
    if worst is some((other, _)) and not is_worse(party, parties[other], minute) { continue }
    worst = (at, alert)
  }

  (party, alert) = try worst
  Warning { party, alert, others: count - 1 }
}

// Of two late parties, the worse is the earlier past its cutoff, or else the longer overdue.
fn is_worse(a: Party, b: Party, minute: Time) -> Bool {
  if a.cutoff <= minute or b.cutoff <= minute { return a.cutoff < b.cutoff }
  a.outing is some(ours) and b.outing is some(theirs) and ours.trip.back < theirs.trip.back
}

pub fn Warning.text(self, parties: [Party]) -> Text {
  worst = "{parties[@party].name} is {@alert.text()}"
  if @others == 0 { return "{worst}." }
  "{worst}, and {@others.with_noun("other is", "others are")} late."
}
