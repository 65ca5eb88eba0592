// Why comparing chances per hour, without dividing, is an order that a sort can follow.
part of ranking

// True if no assignment is better than the one just before it.
spec fn is_descending(assignments: [Assignment], sheet: Sheet, chances: Odds) -> Bool {
  every i in 1..assignments.size {
    not is_better(assignments[i], assignments[i - 1], sheet, chances)
  }
}

proof fn descending_is_best_first(assignments: [Assignment], sheet: Sheet, chances: Odds) {
  require is_descending(assignments, sheet, chances)

  claim is_best_first(assignments, sheet, chances)

  last = assignments.size - 1
  if last < 1 { return }
  descending_is_best_first(assignments[..last], sheet, chances)
}

// With a head start, an assignment is back sooner, and so it ranks higher.
pub proof fn head_starts_count(ranked: [Assignment], sheet: Sheet, chances: Odds, minute: Time) {
  require every a in ranked { is_sound(a, sheet, minute) and is_rated(a, sheet, chances) }
  require counts_from_first_departure(ranked) and is_best_first(ranked, sheet, chances)

  claim every a in ranked {
    every b in ranked {
      if has_head_start(a, b, sheet) { a.trip.back < b.trip.back }
    }
  }

  claim every i in 0..ranked.size {
    every j in 0..i { not has_head_start(ranked[i], ranked[j], sheet) }
  }

  prove every a in ranked {
    every b in ranked {
      if has_head_start(a, b, sheet) {
        a.trip.back < b.trip.back and is_better(a, b, sheet, chances)
      }
    }
  } by {
    head_start_is_better(a, b, sheet, chances, minute)
  }
}

proof fn head_start_is_better(
  a: Assignment,
  b: Assignment,
  sheet: Sheet,
  chances: Odds,
  minute: Time,
) {
  require is_sound(a, sheet, minute) and is_rated(a, sheet, chances)
  require is_sound(b, sheet, minute) and is_rated(b, sheet, chances)
  require a.hours_from == b.hours_from <= a.trip.leave

  claim if has_head_start(a, b, sheet) {
    a.trip.back < b.trip.back and is_better(a, b, sheet, chances)
  }

  if not has_head_start(a, b, sheet) { return }
  prove minutes_for(a, sheet) < minutes_for(b, sheet)
  prove is_better(a, b, sheet, chances)
}
