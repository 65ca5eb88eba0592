// Rounds exact weights to percentages that can be displayed.
part proofs/shares

import big { Integer, Nat }
import ./exact { nat }

// One column of percentages. Each is a whole number of parts, of which `whole` make 100%.
pub type Shares {
  pub readonly parts: List<Size>,
  pub readonly whole: Size,
  pub readonly decimal_places: Size,
}
  // The percentages total exactly one hundred.
  claim @parts.sum() == @whole

  // A part is one in the last digit that's shown.
  claim @decimal_places >= 1 and @whole == 100 * 10.power(@decimal_places)

// The usual precision is a tenth of a percent.
const usual_whole = 1000

pub fn sum_of(weights: [Nat]) -> Nat {
  claim result.value() == weights.sum(weight => weight.value())

  var sum = Nat.zero()
  for weight in weights { sum = sum.add(weight) }
  sum
}

pub spec fn is_rounding_of(shares: Shares, weights: [Nat]) -> Bool {
  has_same_zeros(shares.parts, weights)
    and is_close(shares.parts, shares.whole, weights)
    and keeps_order(shares.parts, weights)
}

// Only a place that's ruled out reads as 0%.
spec fn has_same_zeros(parts: [Size], weights: [Nat]) -> Bool {
  parts.size == weights.size
    and every i in 0..weights.size { (parts[i] == 0) == (weights[i].value() == 0) }
}

// True if each share is less than a tenth of a percentage point from its weight's exact share.
spec fn is_close(parts: [Size], whole: Int, weights: [Nat]) -> Bool {
  total = weights.sum(weight => weight.value())
  parts.size == weights.size and every i in 0..weights.size {
    (parts[i] * total - weights[i].value() * whole).abs() * 1000 < whole * total
  }
}

// True if no share is smaller than that of a lighter weight.
spec fn keeps_order(parts: [Size], weights: [Nat]) -> Bool {
  parts.size == weights.size and every i in 0..weights.size {
    every j in 0..weights.size {
      weights[i].value() <= weights[j].value() or parts[i] >= parts[j]
    }
  }
}

// This is the largest remainder method, except that a weight above zero always gets at least one
// part.
pub fn Shares.of(weights: [Nat]) -> Shares {
  proved require weights.sum(weight => weight.value()) > 0

  claim is_rounding_of(result, weights)

  total = sum_of(weights)
  (whole, decimal_places) = precision_for(weights, total)

  // A shortfall is how far a share is below its exact value, where one part counts as `step`.
  step = total.to_integer()
  var parts = List<Size>(), shortfalls = List<Integer>()
  for at, weight in weights {
    invariant has_same_zeros(parts, weights[..at])
    invariant are_shortfalls(shortfalls, parts, weights[..at], total.value(), whole)

    // Each share starts rounded down, and a tiny one raised. The lemma below goes on from this.
    invariant every i in 0..at {
      parts[i] == first_guess(weights[i].value(), total.value(), whole)
    }

    exact = weight.mul(nat(whole))
    division = exact.div_rem(total) else panic("some weight is above zero")
    floor = division.quotient.to_u64() else panic("a share is at most the whole")
    part = if weight.is_zero() { 0 } else { max(Size(floor), 1) }
    parts.push(part)
    shortfalls.push(exact.to_integer().sub(step.mul_int(part)))
  }

  proof first_guesses_are_near(parts, weights, total.value(), whole)

  while parts.sum() < whole {
    invariant has_same_zeros(parts, weights) and keeps_order(parts, weights)
    invariant are_within(shortfalls, total.value(), 1) and parts.sum() < whole + slack(whole)

    at = find_extreme(shortfalls, 1, parts, above: 0) else panic("some weight is above zero")
    proof some_share_is_short(shortfalls, parts, weights, total.value(), whole)
    prove shortfalls[at].value() > 0
    prove every i in 0..parts.size {
      weights[i].value() <= weights[at].value() or parts[i] > parts[at]
    }

    parts[at] += 1
    shortfalls[at] = shortfalls[at].sub(step)
  }

  while parts.sum() > whole {
    invariant has_same_zeros(parts, weights) and keeps_order(parts, weights)
    invariant are_shortfalls(shortfalls, parts, weights, total.value(), whole)
    invariant whole <= parts.sum() < whole + slack(whole)
    invariant are_within(shortfalls, total.value(), whole + slack(whole) - parts.sum())

    at = find_extreme(shortfalls, -1, parts, above: 1) else panic("there are parts for all")
    prove every i in 0..parts.size {
      weights[i].value() >= weights[at].value() or parts[i] < parts[at]
    }

    parts[at] -= 1
    shortfalls[at] = shortfalls[at].add(step)
  }

  proof within_slack_is_close(shortfalls, parts, weights, total.value(), whole)
  Shares { parts, whole, decimal_places }
}

// Raising a tiny share to one part takes that part from the others. So this adds decimal places
// until all that's taken comes to no more than a tenth of a percent. Returns the whole, and the
// number of places.
fn precision_for(weights: [Nat], total: Nat) -> (Size, Size) {
  claim result.0 >= usual_whole and result.1 >= 1 and result.0 == 100 * 10.power(result.1)
  claim weights.count(weight => is_tiny(weight.value(), total.value(), result.0)) * usual_whole
    <= result.0

  var whole: Size = usual_whole, decimal_places: Size = 1
  while whole < weights.size or tiny_count(weights, total, whole) * usual_whole > whole {
    whole *= 10
    decimal_places += 1
  }

  (whole, decimal_places)
}

fn tiny_count(weights: [Nat], total: Nat, whole: Size) -> Size {
  claim result == weights.count(weight => is_tiny(weight.value(), total.value(), whole))

  scale = nat(whole)
  weights.count(weight => not weight.is_zero() and weight.mul(scale).compare(total) < 0)
}

// Of the shares with more than `above` parts, finds the first with the largest shortfall, or with
// the smallest if `sign` is -1.
fn find_extreme(shortfalls: [Integer], sign: Int, parts: [Size], above: Size) -> Size? {
  proved require shortfalls.size == parts.size and (sign == 1 or sign == -1)

  claim if result is some(found) { found < parts.size and parts[found] > above }
  claim if result is some(found) { is_extreme(found, shortfalls, sign, parts, above) }

  var best: Size? = none
  for at, part in parts {
    invariant match best {
      some(found) => found < at
        and parts[found] > above
        and is_extreme(found, shortfalls, sign, parts[..at], above)
      none => every earlier in parts[..at] { earlier <= above }
    }

    if part <= above { continue }
    if best is some(so_far) and shortfalls[at].compare(shortfalls[so_far]) != sign { continue }
    best = at
  }

  best
}

// What a reader takes a figure such as "12.05%" to say, in units of its last digit. This is none
// unless it has that form, with that many decimal places.
pub spec fn read_percent(text: [u8], decimal_places: Int) -> Int? {
  point = text.size - decimal_places - 2
  if decimal_places < 1 or point < 1 or text[point] != '.' or text[text.size - 1] != '%' {
    return none
  }

  ones = try text[..point].parse_digits(10)
  fraction = try text[point + 1..text.size - 1].parse_digits(10)
  ones * 10.power(decimal_places) + fraction
}

pub fn Shares.text(self, place: Size) -> Text {
  claim place < @parts.size and read_percent(result, @decimal_places) == @parts[place]

  percent_text(@parts[place], @decimal_places)
}

pub fn Shares.total_text(self) -> Text {
  claim read_percent(result, @decimal_places) == 100 * 10.power(@decimal_places)

  percent_text(@parts.sum(), @decimal_places)
}

// Someone who adds up a column's figures, as they're written, gets exactly 100.
pub proof fn figures_total_one_hundred(shares: Shares, figures: [Text]) {
  require figures.size == shares.parts.size

  spec places = shares.decimal_places
  claim if every place, figure in figures {
    shares.text(place) returns written and figure == written
  } {
    figures.sum(figure => read_percent(figure, places) else 0) == 100 * 10.power(places)
  } by {
    prove figures.map(figure => read_percent(figure, places) else 0) == shares.parts
  }
}

// A part is one in the last decimal place.
pub fn percent_text(parts: Size, decimal_places: Size) -> Text {
  require decimal_places >= 1

  claim read_percent(result, decimal_places) == parts

  per_percent = 10.pow(decimal_places)
  proof figure_reads_back(parts / per_percent, parts % per_percent, decimal_places)
  "{parts / per_percent}.{(parts % per_percent).zero_pad(decimal_places)}%"
}
