type Figure = Decimal(8)

fn shares_of(weights: [u64]) -> Shares { Shares.of(weights.map(weight => Nat.from_u64(weight))) }

fn shown(weights: [u64]) -> Text {
  shares = shares_of(weights)
  List.filled_by(weights.size, place => shares.text(place)).join(" ")
}

test "what rounding leaves over goes to the largest remainders, and then to the first" {
  expect shown([1]) == "100.0%"
  expect shown([1, 1, 1]) == "33.4% 33.3% 33.3%"
  expect shown([1, 2, 4]) == "14.3% 28.6% 57.1%"
  expect shown([0, 1, 1, 1]) == "0.0% 33.4% 33.3% 33.3%"
}

test "a tiny chance is never shown as none" {
  expect shown([1, 1_000_000_000]) == "0.1% 99.9%"
  expect shown([4, 7, 9989]) == "0.04% 0.07% 99.89%"
  expect shown([1, 1, 1_000_000_000]) == "0.01% 0.01% 99.98%"
}

test "there are enough decimal places for any number of areas" {
  shares = shares_of(List.filled(1250, u64(1)))
  expect shares.text(1249) == "0.08%" and shares.total_text() == "100.00%"
}

// The shifts spread the weights over many orders of magnitude.
test "the figures total 100, stay close and keep their order" (drawn: List<(u32, u8)>) {
  weights = drawn.map(((size, shift)) => u64(size) << (shift % 24)) + [1]
  total = weights.sum(weight => i128(weight))
  shares = shares_of(weights)
  whole = i128(shares.whole)

  var sum = Figure.units(0)
  for i, weight in weights {
    figure = Figure.read(shares.text(i).trim_suffix("%")) else panic("it's a number")
    sum += figure
    expect (figure == 0) == (weight == 0)

    // It's less than a tenth of a percentage point from the truth.
    error = i128(shares.parts[i]) * total - i128(weight) * whole
    expect max(error, -error) * 1000 < total * whole
    for j, other in weights { expect weight <= other or shares.parts[i] >= shares.parts[j] }
  }

  expect sum == 100
}
