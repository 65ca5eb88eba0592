// Why rounding stays close to the exact shares, and why a figure reads as it should. `total` is
// always the sum of the weights.
part of shares

// A share before any parts are added or taken to make the total right.
spec fn first_guess(weight: Int, total: Int, whole: Int) -> Int {
  if weight == 0 or total <= 0 { 0 } else { max(weight * whole / total, 1) }
}

spec fn is_tiny(weight: Int, total: Int, whole: Int) -> Bool {
  weight > 0 and weight * whole < total
}

spec fn are_shortfalls(
  shortfalls: [Integer],
  parts: [Size],
  weights: [Nat],
  total: Int,
  whole: Int,
) -> Bool {
  shortfalls.size == weights.size and parts.size == weights.size and every i in 0..weights.size {
    shortfalls[i].value() == weights[i].value() * whole - total * parts[i]
  }
}

// How many parts make a tenth of a percent.
spec fn slack(whole: Int) -> Int { whole / usual_whole }

// True if each share is less than one part too large, and less than `limit` parts too small.
spec fn are_within(shortfalls: [Integer], total: Int, limit: Int) -> Bool {
  every shortfall in shortfalls { -total < shortfall.value() < limit * total }
}

spec fn is_extreme(
  found: Int,
  shortfalls: [Integer],
  sign: Int,
  parts: [Size],
  above: Int,
) -> Bool {
  0 <= found < shortfalls.size and parts.size <= shortfalls.size and every i in 0..parts.size {
    (ours, theirs) = (shortfalls[found].value(), shortfalls[i].value())
    parts[i] <= above or if sign == 1 { ours >= theirs } else { ours <= theirs }
  }
}

// Only the tiny shares, which are raised, can take the first guesses over the whole.
proof fn first_guesses_are_near(parts: [Size], weights: [Nat], total: Int, whole: Int) {
  require total > 0,
    whole > 0,
    total == weights.sum(weight => weight.value()),
    parts.size == weights.size
  require every i in 0..parts.size { parts[i] == first_guess(weights[i].value(), total, whole) }

  spec tiny = weights.count(weight => is_tiny(weight.value(), total, whole))
  claim keeps_order(parts, weights)
  claim every i in 0..parts.size {
    -total < weights[i].value() * whole - total * parts[i] < total
  }

  claim parts.sum() < whole + max(tiny, 1)

  guesses_are_bounded(parts, weights, total, whole)
}

proof fn guesses_are_bounded(parts: [Size], weights: [Nat], total: Int, whole: Int) {
  require total > 0, whole > 0, parts.size == weights.size
  require every i in 0..parts.size { parts[i] == first_guess(weights[i].value(), total, whole) }

  spec tiny = weights.count(weight => is_tiny(weight.value(), total, whole))
  claim (parts.sum() - tiny) * total + tiny <= weights.sum(weight => weight.value()) * whole

  if parts.size > 0 {
    guesses_are_bounded(parts[..parts.size - 1], weights[..parts.size - 1], total, whole)
  }
}

proof fn shortfalls_add_up(
  shortfalls: [Integer],
  parts: [Size],
  weights: [Nat],
  total: Int,
  whole: Int,
) {
  require are_shortfalls(shortfalls, parts, weights, total, whole)

  claim shortfalls.sum(shortfall => shortfall.value())
    == weights.sum(weight => weight.value()) * whole - total * parts.sum()

  last = parts.size - 1
  if last >= 0 {
    shortfalls_add_up(shortfalls[..last], parts[..last], weights[..last], total, whole)
  }
}

proof fn some_share_is_short(
  shortfalls: [Integer],
  parts: [Size],
  weights: [Nat],
  total: Int,
  whole: Int,
) {
  require are_shortfalls(shortfalls, parts, weights, total, whole)
  require total > 0, total == weights.sum(weight => weight.value()), parts.sum() < whole

  claim any shortfall in shortfalls { shortfall.value() > 0 }

  shortfalls_add_up(shortfalls, parts, weights, total, whole)
}

proof fn within_slack_is_close(
  shortfalls: [Integer],
  parts: [Size],
  weights: [Nat],
  total: Int,
  whole: Int,
) {
  require are_shortfalls(shortfalls, parts, weights, total, whole)
  require total > 0, total == weights.sum(weight => weight.value()), whole >= usual_whole
  require are_within(shortfalls, total, slack(whole))

  claim is_close(parts, whole, weights)
}

proof fn figure_reads_back(ones: Size, fraction: Size, decimal_places: Int) {
  require decimal_places >= 1, fraction < 10.power(decimal_places)

  claim read_percent(
    decimal(ones) + "." + zero_padded(fraction, decimal_places) + "%",
    decimal_places,
  ) == ones * 10.power(decimal_places) + fraction

  number_reads_back(fraction, decimal_places)
  digits_fit(fraction, decimal_places)
}

proof fn digits_fit(n: Int, count: Int) {
  require count >= 1, 0 <= n < 10.power(count)

  claim decimal(n).size <= count

  if n >= 10 { digits_fit(n / 10, count - 1) }
}
