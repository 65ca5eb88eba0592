// Why comparing chances per hour, without dividing, is an order that a sort can follow.
part of ranking

// True if no assignment is better than the one just before it.
spec fn is_descending(assignments: [Assignment], sheet: Sheet, chances: Odds) -> Bool {
  every i in 1..assignments.size {
    not is_better(assignments[i], assignments[i - 1], sheet, chances)
  }
}

proof fn descending_is_best_first(assignments: [Assignment], sheet: Sheet, chances: Odds) {
  require is_descending(assignments, sheet, chances)

  claim is_best_first(assignments, sheet, chances)

  last = assignments.size - 1
  if last < 1 { return }
  descending_is_best_first(assignments[..last], sheet, chances)
}
