// Checks that a run goes on when its settings run, but their nudges crash on both sides.

import knobs { Values }
import ./helpers { dials, good_runs, squares_from }

fn loss(values: Values) -> F64 { squares_from(0.2, values.entries[..8]) }

fn fenced_loss(values: Values) -> F64? {
  if 0.4 <= values.real("x8") <= 0.6 { loss(values) } else { none }
}

test "dials are tuned beside one whose nudges crash on both sides" {
  set_time_limit(120s)
  good = good_runs(dials(9), (edit caller, edit rng) => {
    _ = caller.run(3000, 0.01, edit rng, fenced_loss)
    fenced_loss(caller.tuner.confirmed()) is some(left) and left < 0.01
  })

  expect good >= 18
}

test "dials are tuned once a machine that was down comes back" {
  set_time_limit(120s)
  good = good_runs(dials(8), (edit caller, edit rng) => {
    _ = caller.run(300, 0.01, edit rng, _ => none)
    _ = caller.run(1000, 0.01, edit rng, values => loss(values))
    loss(caller.tuner.confirmed()) < 0.01
  })

  expect good >= 18
}
