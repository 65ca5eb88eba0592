// Helps with whole numbers of any size, in which the chances are worked out exactly.
import big { Nat }

pub fn nat(n: Size) -> Nat {
  claim result.value() == n

  Nat.from_u64(u64(n))
}
