// Helps with whole numbers of any size, in which the chances are worked out exactly.
import big { Nat }

pub fn nat(n: Size) -> Nat {
  claim result.value() == n

  Nat.from_u64(u64(n))
}

// Rounds a fraction to the nearest hundredth, with halves going up, and returns how many it has.
pub fn nearest_hundredths(numerator: Nat, denominator: Nat) -> Size {
  claim denominator.value() > 0
    and result == (200 * numerator.value() + denominator.value()) / (2 * denominator.value())

  // Division rounds down, so this counts half hundredths, of which 200 make a whole. An odd one
  // over means that the next hundredth is at least as near.
  division = numerator.mul(nat(200)).div_rem(denominator) else panic("the denominator isn't zero")
  halves = division.quotient.to_u64() else panic("no chance or rate is nearly that large")
  Size((halves + 1) / 2)
}
