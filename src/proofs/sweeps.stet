// Lemmas about the order of sweeps, and about what each one adds.
part of sweeps

proof fn same_misses(a: [Percent], b: [Percent]) {
  require is_permutation(a, b)

  claim all_miss(a) == all_miss(b)

  last = a.last() else return
  at = b.find(last) else return
  take_out(b, at)
  same_misses(a[..a.size - 1], b.without(at))
}

// Any one sweep can be multiplied in last.
proof fn take_out(sweeps: [Percent], at: Int) {
  require 0 <= at < sweeps.size

  claim all_miss(sweeps) == all_miss(sweeps.without(at)) * (100 - sweeps[at])

  if at < sweeps.size - 1 { take_out(sweeps[..sweeps.size - 1], at) }
}

proof fn adds_to_each(sweeps: [Percent], sweep: Percent) {
  require sweeps.has(sweep)

  claim sweep <= nearest_percent(sweeps)

  at = sweeps.find(sweep) else return
  take_out(sweeps, at)
  prove 100 * all_miss(sweeps) <= (100 - sweep) * 100.power(sweeps.size)
}
