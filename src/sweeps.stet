// What several sweeps of one area come to, as a single chance of spotting someone.
import ./odds { nat }
import ./sheet { Percent }

// The chance that every sweep misses someone who is there, times 100 for each sweep.
spec fn all_miss(sweeps: [Percent]) -> Int {
  claim result >= 0
  claim (result == 0) == sweeps.has(100)

  last = sweeps.last() else return 1
  all_miss(sweeps[..sweeps.size - 1]) * (100 - last)
}

// The exact chance that some sweep spots them, to the nearest whole percent, with halves going up.
spec fn nearest_percent(sweeps: [Percent]) -> Int {
  certain = 100.power(sweeps.size)
  (200 * (certain - all_miss(sweeps)) + certain) / (2 * certain)
}

pub fn combined(sweeps: [Percent]) -> Percent {
  claim result == if sweeps.has(100) { 100 } else { min(nearest_percent(sweeps), 99) }

  // Imperfect sweeps never rule an area out, however many there are.
  claim (result == 100) == sweeps.has(100)

  // Sweeping again never counts for less, so a real sweep is never taken for "didn't search".
  claim every sweep in sweeps { sweep <= result }

  // One figure is taken as it is.
  claim if sweeps.size == 1 { result == sweeps[0] }

  if sweeps.has(100) { return 100 }

  var missed = nat(1), certain = nat(1)
  for sweep in sweeps {
    missed = missed.mul(nat(100 - sweep))
    certain = certain.mul(nat(100))
  }

  spotted = certain.checked_sub(missed) else panic("no chance is above 100%")
  division = spotted.mul(nat(200)).div_rem(certain) else panic("a power of 100 isn't zero")
  halves = division.quotient.to_u64() else panic("it's at most 200")

  // 95+95 would round to 100%, which rules the area out (NOTES.md, rule 2).
  min(Int((halves + 1) / 2), 99)
}
