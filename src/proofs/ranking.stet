// Why comparing chances per hour, without dividing, is an order that a sort can follow.
part of ranking

// True if no assignment is better than the one just before it.
spec fn is_descending(assignments: [Assignment], sheet: Sheet, chances: Odds) -> Bool {
  every i in 1..assignments.size {
    not is_better(assignments[i], assignments[i - 1], sheet, chances)
  }
}

proof fn descending_is_best_first(assignments: [Assignment], sheet: Sheet, chances: Odds) {
  require is_descending(assignments, sheet, chances)

  claim is_best_first(assignments, sheet, chances)

  last = assignments.size - 1
  if last < 1 { return }
  descending_is_best_first(assignments[..last], sheet, chances)
  prove every j in 0..last {
    not is_better(assignments[last], assignments[j], sheet, chances)
  } by {
    rates_are_ordered(assignments[last], assignments[last - 1], assignments[j], sheet, chances)
  }
}

proof fn rates_are_ordered(
  a: Assignment,
  b: Assignment,
  c: Assignment,
  sheet: Sheet,
  chances: Odds,
) {
  claim not is_better(a, c, sheet, chances)
    or is_better(a, b, sheet, chances)
    or is_better(b, c, sheet, chances)

  fractions_are_ordered(
    success(a, sheet, chances),
    minutes_for(a, sheet),
    success(b, sheet, chances),
    minutes_for(b, sheet),
    success(c, sheet, chances),
    minutes_for(c, sheet),
  )
}

// If a/x is at most b/y, and that's at most c/z, then a/x is at most c/z.
proof fn fractions_are_ordered(a: Int, x: Int, b: Int, y: Int, c: Int, z: Int) {
  require x > 0, y > 0, z > 0

  claim if a * y <= b * x and b * z <= c * y { a * z <= c * x } by {
    prove a * y * z <= b * x * z
    prove b * z * x <= c * y * x
    prove (a * z) * y <= (c * x) * y
  }
}
