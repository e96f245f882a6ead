fn spread_of(nudges: [F64], repeats: [F64]) -> Spread {
  var spread = Spread.new()
  for difference in nudges { spread.add_nudge(difference) }
  for difference in repeats { spread.add_repeat(difference) }
  spread
}

expect Spread.new().typical_gap() == 1.0 and Spread.new().noise() is none

test "the typical gap ignores direction, ties and outliers" {
  expect spread_of([-3.0, 0.0, 0.0, 0.0, 2.0, 1e300], []).typical_gap() == 3.0
  expect spread_of([1e300, 2.0], []).typical_gap() == 2.0
  expect spread_of([0.0], []).typical_gap() == 1.0
}

test "pairs in which two settings cancel don't set the typical gap" {
  expect spread_of([0.1, 5.9, -0.1, 0.1, -5.9], []).typical_gap() == 5.9
}

test "noise comes from repeats, where a tie does count" {
  expect spread_of([], [1.0, -2.0, 1e300]).noise() == 2.0
  expect spread_of([5.0], [0.0, 0.0, 1.0]).noise() == 0.0
}

test "noise is never put above the gap between nudges" {
  expect spread_of([0.5], [4.0]).noise() == 0.5
}

test "noise doesn't shorten a step until there's a typical gap to weigh it against" {
  expect spread_of([0.0], [4.0]).step_noise() == 0.0 and spread_of([5.0], []).step_noise() == 0.0
  expect spread_of([5.0], [4.0]).step_noise() == 4.0
}

test "old gaps are forgotten" {
  spread = spread_of(
    List.filled(100, 9.0) + List.filled(24, 2.0),
    List.filled(100, 9.0) + List.filled(5, 1.0),
  )
  expect spread.typical_gap() == 2.0 and spread.noise() == 1.0
}
