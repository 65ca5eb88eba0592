// Lemmas about the consensus's common total.
part of odds

proof fn total_is_common(leaders: [Leader]) {
  require every leader in leaders { leader.estimates.sum() > 0 }

  claim common_total(leaders) > 0
  claim every leader in leaders { common_total(leaders) % leader.estimates.sum() == 0 }

  last = leaders.last() else return
  earlier = leaders[..leaders.size - 1]
  total_is_common(earlier)
  prove every leader in earlier { common_total(leaders) % leader.estimates.sum() == 0 } by {
    multiple_divides(common_total(earlier), last.estimates.sum(), leader.estimates.sum())
  }

  multiple_divides(last.estimates.sum(), common_total(earlier), last.estimates.sum())
}

proof fn multiple_divides(n: Int, factor: Int, divisor: Int) {
  require n > 0, factor > 0, divisor > 0, n % divisor == 0

  claim n * factor % divisor == 0 and n * factor / divisor == n / divisor * factor
}

// Adding a leader adds a fraction to each place's sum.
proof fn pool_one_more(leaders: [Leader], at: Int, place: Int) {
  require 0 <= at < leaders.size, 0 <= place < leaders[at].estimates.size
  require every leader in leaders { leader.estimates.sum() > 0 }

  spec earlier = leaders[..at]
  spec own_total = leaders[at].estimates.sum()
  claim pooled(leaders[..at + 1], place, common_total(earlier) * own_total)
    == pooled(earlier, place, common_total(earlier)) * own_total
      + common_total(earlier) * leaders[at].estimates[place]

  total = common_total(earlier)
  total_is_common(earlier)
  prove every leader in earlier {
    scaled(leader, place, total * own_total) == own_total * scaled(leader, place, total)
  } by {
    multiple_divides(total, own_total, leader.estimates.sum())
  }

  sum_scaled(
    earlier,
    own_total,
    leader => scaled(leader, place, total),
    leader => scaled(leader, place, total * own_total),
  )
}
