import random
import ./model

test "the chances of missing someone are multiplied" {
  expect combined([60, 50]) == 80 and combined([50, 40]) == 70 and combined([40, 30]) == 58
  expect combined([0, 0]) == 0 and combined([0, 1]) == 1
}

test "a half goes up, and nothing is rounded on the way" {
  expect combined([50, 45]) == 73  // This is 72.5.

  // This is 49.425. Rounding 15+15 first would make it 50.
  expect combined([15, 15, 30]) == 49 and combined([30, 15, 15]) == 49
}

test "only a perfect sweep makes a perfect search" {
  expect combined([90, 94]) == 99  // This is 99.4.
  expect combined([90, 95]) == 99 and combined([95, 95]) == 99
  expect combined(List.filled(1000, Percent(99))) == 99
  expect combined([100, 0]) == 100 and combined([30, 100, 99]) == 100
}

test "any number of sweeps is exact" {
  expect combined(List.filled(100, Percent(1))) == 63
  expect combined(List.filled(1000, Percent(0)) + [50, 45]) == 73
}

// Many large figures would nearly always come to 99, so `ceiling` keeps some lists low.
test "sweeps come to what a plain model says, in any order" (
  drawn: List<Percent>,
  ceiling: Percent,
  seed: u64,
) {
  var sweeps = drawn.map(sweep => Percent(sweep % (ceiling + 1))), rng = random.new(seed)
  expected = model.together(sweeps)
  rng.shuffle(edit sweeps)
  expect combined(sweeps) == expected
}
