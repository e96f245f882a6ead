// The score rises by 4 across the first setting's bracket, and ignores the second setting.
const balanced: List<Nudge> = [
  Nudge { signs: [true, true], difference: 4.0 },
  Nudge { signs: [false, true], difference: -4.0 },
]

test "averaging cancels what one setting seemed to owe to another" {
  expect Totals.of(balanced, [0.5, 0.5], 4.0).steps([0.5, 0.5], 1.0, 0.0) == [0.25, 0.0]
}

test "noise shortens the steps" {
  expect Totals.of(balanced, [0.5, 0.5], 4.0).steps([0.5, 0.5], 1.0, 4.0) == [0.125, 0.0]
}

test "a wild score counts as three typical gaps" {
  wild = Nudge { signs: [true], difference: saturated(-F64.max_value() - F64.max_value()) }
  expect Totals.of([wild], [0.5], 1e-300).steps([0.5], 1.0, 0.0) == [-0.75]
}

test "a setting that wasn't nudged gets no credit" {
  expect Totals.of(balanced, [0.0, 0.5], 4.0).pulls == [0.0, 0.0]
}
