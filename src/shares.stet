// Rounds exact weights to percentages that can be displayed.
import big { Integer, Nat }

// One column of percentages. Each is a whole number of parts, of which `whole` make 100%.
pub type Shares { pub readonly parts: List<Size>, pub readonly whole: Size }
  // The percentages total exactly one hundred.
  claim @parts.sum() == @whole

// The usual precision is a tenth of a percent.
const usual_whole = 1000

pub fn sum_of(weights: [Nat]) -> Nat {
  claim result.value() == weights.sum(weight => weight.value())

  var sum = Nat.zero()
  for weight in weights { sum = sum.add(weight) }
  sum
}

pub spec fn has_same_zeros(parts: [Size], weights: [Nat]) -> Bool {
  parts.size == weights.size
    and every i in 0..weights.size { (parts[i] == 0) == (weights[i].value() == 0) }
}

// This is the largest remainder method, except that a weight above zero always gets at least one
// part. At least one weight has to be above zero.
pub fn Shares.of(weights: [Nat]) -> Shares {
  // Only a place that's ruled out reads as 0%.
  claim has_same_zeros(result.parts, weights)

  total = sum_of(weights)
  whole = whole_for(weights, total)

  // A shortfall is how far a share is below its exact value, where one part counts as `step`.
  step = total.to_integer()
  var parts = List<Size>(), shortfalls = List<Integer>()
  for at, weight in weights {
    invariant has_same_zeros(parts, weights[..at])

    exact = weight.mul(Nat.from_u64(u64(whole)))
    division = exact.div_rem(total) else panic("some weight is above zero")
    floor = division.quotient.to_u64() else panic("a share is at most the whole")
    part = if weight.is_zero() { 0 } else { max(Size(floor), 1) }
    parts.push(part)
    shortfalls.push(exact.to_integer().sub(step.mul_int(part)))
  }

  while parts.sum() < whole {
    invariant has_same_zeros(parts, weights)

    at = find_extreme(shortfalls, 1, parts, above: 0) else panic("some weight is above zero")
    parts[at] += 1
    shortfalls[at] = shortfalls[at].sub(step)
  }

  while parts.sum() > whole {
    invariant has_same_zeros(parts, weights) and parts.sum() >= whole

    at = find_extreme(shortfalls, -1, parts, above: 1) else panic("there are parts for all")
    parts[at] -= 1
    shortfalls[at] = shortfalls[at].add(step)
  }

  Shares { parts, whole }
}

// Raising a tiny share to one part takes that part from the others. So this adds decimal places
// until all that's taken comes to no more than a tenth of a percent.
fn whole_for(weights: [Nat], total: Nat) -> Size {
  var whole: Size = usual_whole
  while whole < weights.size or tiny_count(weights, total, whole) * usual_whole > whole {
    whole *= 10
  }

  whole
}

fn tiny_count(weights: [Nat], total: Nat, whole: Size) -> Size {
  scale = Nat.from_u64(u64(whole))
  weights.count(weight => not weight.is_zero() and weight.mul(scale).compare(total) < 0)
}

// Of the shares with more than `above` parts, finds the first with the largest shortfall, or with
// the smallest if `sign` is -1.
fn find_extreme(shortfalls: [Integer], sign: Int, parts: [Size], above: Size) -> Size? {
  claim if result is some(found) { found < parts.size and parts[found] > above }

  var best: Size? = none
  for at, part in parts {
    if part <= above { continue }
    if best is some(so_far) and shortfalls[at].compare(shortfalls[so_far]) != sign { continue }
    best = at
  }

  best
}

pub fn Shares.text(self, place: Size) -> Text { percent_text(@parts[place], @whole) }

pub fn Shares.total_text(self) -> Text { percent_text(@parts.sum(), @whole) }

// `whole` is a power of ten, from 1000 up.
pub fn percent_text(parts: Size, whole: Size) -> Text {
  per_percent = whole / 100
  decimal_places = "{per_percent}".size - 1
  "{parts / per_percent}.{(parts % per_percent).zero_pad(decimal_places)}%"
}
