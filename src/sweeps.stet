// What several sweeps of one area come to, as a single chance of spotting someone.
part proofs/sweeps

import ./exact { nat, nearest_hundredths }
import ./sheet { Percent }

// The chance that every sweep misses someone who is there, times 100 for each sweep.
spec fn all_miss(sweeps: [Percent]) -> Int {
  claim 0 <= result <= 100.power(sweeps.size)
  claim (result == 0) == sweeps.has(100)

  last = sweeps.last() else return 1
  all_miss(sweeps[..sweeps.size - 1]) * (100 - last)
}

// The exact chance that some sweep spots them, to the nearest whole percent, with halves going up.
spec fn nearest_percent(sweeps: [Percent]) -> Int {
  claim (2 * result - 1) * 100.power(sweeps.size)
    <= 200 * (100.power(sweeps.size) - all_miss(sweeps))
    < (2 * result + 1) * 100.power(sweeps.size)

  certain = 100.power(sweeps.size)
  (200 * (certain - all_miss(sweeps)) + certain) / (2 * certain)
}

pub fn combined(sweeps: [Percent]) -> Percent {
  claim result == if sweeps.has(100) { 100 } else { min(nearest_percent(sweeps), 99) }

  // Imperfect sweeps never rule an area out, however many there are.
  claim (result == 100) == sweeps.has(100)

  // Sweeping again never counts for less, so a real sweep is never taken for "didn't search".
  claim every sweep in sweeps { sweep <= result }

  // One figure is taken as it is.
  claim if sweeps.size == 1 { result == sweeps[0] }

  if sweeps.has(100) { return 100 }

  var missed = nat(1), certain = nat(1)
  for at, sweep in sweeps {
    invariant missed.value() == all_miss(sweeps[..at]) and certain.value() == 100.power(at)

    missed = missed.mul(nat(100 - sweep))
    certain = certain.mul(nat(100))
  }

  prove every sweep in sweeps { sweep <= nearest_percent(sweeps) } by {
    adds_to_each(sweeps, sweep)
  }

  spotted = certain.checked_sub(missed) else panic("no chance is above 100%")

  // 95+95 would round to 100%, which rules the area out (NOTES.md, rule 2).
  min(nearest_hundredths(spotted, certain), 99)
}

// The order of the sweeps makes no difference.
pub proof fn order_is_ignored(a: [Percent], b: [Percent]) {
  require is_permutation(a, b)

  claim combined(a) == combined(b)

  same_misses(a, b)
}
