// Whether a party can get to an area, search it and be back in time.
import ./sheet { Area, Minutes, Party, Time, micros_per_minute }

// A party's timetable, from the base and back to it.
pub data Trip { leave: Time, arrive: Time, start_back: Time, back: Time }

pub fn Trip.minutes(self) -> Int { (@back - @leave) / 1m }

// A party that's out on this trip has to start back before this time. Its pace and the area's times
// may have been corrected since it was sent, so this allows for the longer of the two walks back.
pub fn Trip.start_back_deadline(self, party: Party, area: Area) -> Moment {
  // This says exactly what it is.
  claim every turn: Moment { (turn < result) == @can_start_back(party, area, turn) }

  // The next two follow from that, and are kept because they're the coordinator's rules (NOTES.md,
  // rule 3). No correction makes it later than the walk as sent would.
  claim result.micros() <= party.cutoff.micros() - (@back.micros() - @start_back.micros())

  // A party that obeys it, and keeps its present pace, is back before its cutoff.
  claim every turn: Moment {
    if turn < result {
      area.walk_back * micros_per_minute * party.pace
        < (party.cutoff.micros() - turn.micros()) * 100
    }
  }

  party.cutoff - max(@back - @start_back, at_pace(area.walk_back, party))
}

// True if a party that starts back at `turn` is in before its cutoff, both by the walk as sent and
// by its present pace and the area's present time, rounded up to a minute.
pub spec fn Trip.can_start_back(self, party: Party, area: Area, turn: Moment) -> Bool {
  time_left = party.cutoff.micros() - turn.micros()
  @back.micros() - @start_back.micros() < time_left
    and (area.walk_back * party.pace + 99) / 100 * micros_per_minute < time_left
}

// True if a party that leaves at `leave` is back before its cutoff, with nothing rounded. Times in
// claims are in microseconds.
pub spec fn is_in_time(party: Party, area: Area, leave: Int) -> Bool {
  listed = (area.walk_there + area.search_time + area.walk_back) * micros_per_minute
  listed * party.pace < (party.cutoff.micros() - leave) * 100
}

// True if the party is in time whenever in this minute it's told to go, even if it has to wait
// until it's free.
pub spec fn is_safe(party: Party, area: Area, minute: Time) -> Bool {
  is_in_time(party, area, minute.micros() + micros_per_minute - 1)
    and if party.free_from is some(free) { is_in_time(party, area, free.micros()) } else { true }
}

// How long the whole trip takes, when each leg is rounded up to a whole minute.
pub spec fn minutes_needed(party: Party, area: Area) -> Int {
  claim result > 0

  (area.walk_there * party.pace + 99) / 100
    + (area.search_time * party.pace + 99) / 100
    + (area.walk_back * party.pace + 99) / 100
}

// The rule: the trip ends before the cutoff.
pub spec fn fits(party: Party, area: Area, minute: Time) -> Bool {
  leave = max(minute.micros(), (party.free_from else minute).micros())
  leave + minutes_needed(party, area) * micros_per_minute < party.cutoff.micros()
}

// True if a leg is as long as the party needs for it, with less than a minute over.
spec fn is_long_enough(from: Moment, to: Moment, listed: Minutes, party: Party) -> Bool {
  needed = listed * micros_per_minute * party.pace
  allowed = (to.micros() - from.micros()) * 100
  needed <= allowed < needed + micros_per_minute * 100
}

// True if the party can keep to the timetable, which starts as soon as the party is free, and ends
// before its cutoff. The times are whole minutes, so nothing is lost when they're printed.
pub spec fn is_timetable(trip: Trip, party: Party, area: Area, minute: Time) -> Bool {
  trip.leave.micros() == max(minute.micros(), (party.free_from else minute).micros())
    and is_long_enough(trip.leave, trip.arrive, area.walk_there, party)
    and is_long_enough(trip.arrive, trip.start_back, area.search_time, party)
    and is_long_enough(trip.start_back, trip.back, area.walk_back, party)
    and trip.back < party.cutoff
    and is_whole_minute(trip.arrive)
    and is_whole_minute(trip.start_back)
    and is_whole_minute(trip.back)
}

spec fn is_whole_minute(moment: Moment) -> Bool { moment.micros() % micros_per_minute == 0 }

// Returns the trip if the party leaves as soon as it can, or none if it would be back too late.
pub fn Trip.plan(party: Party, area: Area, minute: Time) -> Trip? {
  // These two say exactly when there's a trip, and what its times are.
  claim (result is not none) == fits(party, area, minute)
  claim if result is some(trip) { is_timetable(trip, party, area, minute) }

  // This follows from them. It's kept because it's the coordinator's rule, with nothing rounded: no
  // party is told to go where it can't be back in time (NOTES.md, rule 3).
  claim if result is not none { is_safe(party, area, minute) }

  leave: Moment = max(minute, party.free_from else minute)
  arrive = leave + at_pace(area.walk_there, party)
  start_back = arrive + at_pace(area.search_time, party)
  back = start_back + at_pace(area.walk_back, party)
  if back < party.cutoff { Trip { leave, arrive, start_back, back } } else { none }
}

// A party that's running late may only set out, or start back, before these times.
pub data Deadlines { set_out: Moment, start_back: Moment }

pub fn Deadlines.of(party: Party, area: Area) -> Deadlines {
  // A party that obeys either one is back before its cutoff.
  claim every leave: Moment {
    if leave < result.set_out { is_in_time(party, area, leave.micros()) }
  }

  claim every turn: Moment {
    if turn < result.start_back {
      area.walk_back * micros_per_minute * party.pace
        < (party.cutoff.micros() - turn.micros()) * 100
    }
  }

  // They're no stricter than the rule, and nothing is lost when they're printed.
  claim is_long_enough(result.start_back, party.cutoff, area.walk_back, party)
  claim every minute: Time {
    fits(party, area, minute)
      == (minute < result.set_out and (party.free_from else minute) < result.set_out)
  }

  claim is_whole_minute(result.set_out) and is_whole_minute(result.start_back)

  start_back = party.cutoff - at_pace(area.walk_back, party)
  set_out = start_back - at_pace(area.search_time, party) - at_pace(area.walk_there, party)
  Deadlines { set_out, start_back }
}

// A party that keeps to its timetable meets both deadlines.
pub proof fn timetable_meets_deadlines(trip: Trip, party: Party, area: Area, minute: Time) {
  require is_timetable(trip, party, area, minute)

  claim trip.leave < Deadlines.of(party, area).set_out
  claim trip.start_back < Deadlines.of(party, area).start_back
}

fn at_pace(listed: Minutes, party: Party) -> Duration { 1m * (listed * party.pace).ceil_div(100) }
