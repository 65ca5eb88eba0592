// Where the walker is likely to be. A *weight* is proportional to a place's probability. Weights
// are exact whole numbers of any size, so no chance is ever rounded away.
import big { Nat }
import ./shares { Shares }
import ./sheet { Leader, Sheet }

// The average of the leaders' estimates, after each leader's are scaled to the same total. With no
// leaders, every place counts equally.
pub fn consensus(sheet: Sheet) -> List<Nat> {
  claim result.size == sheet.place_count()
  claim every weight in result { weight.value() > 0 }

  if sheet.leaders.is_empty() { return List.filled(sheet.place_count(), nat(1)) }

  // This adds fractions, which are kept over a common denominator.
  var weights = List.filled(sheet.place_count(), nat(0)), denominator = nat(1)
  for at, leader in sheet.leaders {
    invariant weights.size == sheet.place_count() and denominator.value() > 0
    invariant if at > 0 {
      every weight in weights { weight.value() > 0 }
    }

    total = nat(leader.estimates.sum())
    for place, estimate in leader.estimates {
      invariant weights.size == sheet.place_count()
      invariant every done in 0..place { weights[done].value() > 0 }

      weights[place] = weights[place].mul(total).add(denominator.mul(nat(estimate)))
    }

    denominator = denominator.mul(total)
  }

  weights
}

pub fn leader_shares(leader: Leader) -> Shares { Shares.of(leader.estimates.map(n => nat(n))) }

pub fn nat(n: Size) -> Nat { Nat.from_u64(u64(n)) }
