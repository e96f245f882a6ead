// Checks that crashed trials steer the settings, and spoil nothing that the tuner measures.

import knobs { Influence, Tuner, Values }
import ./helpers { dials, nearly_always, squares_from, tune }

fn influence_of(tuner: Tuner, name: Str) -> Influence {
  tuner.influences().first_where(found => found.name == name) else panic("it's listed")
}

test "dials are tuned while a quarter of the trials crash" {
  expect nearly_always(seed => {
    tuner = tune(dials(8), 1000, seed, (values, edit rng) => {
      if rng.chance(0.25) { return none }
      squares_from(0.2, values.entries) + 0.01 * rng.normal()
    })

    squares_from(0.2, tuner.confirmed().entries) < 0.02
      and tuner.influences().all(found => -1.0 < found.slope < 1.0)
  })
}

// Is best with the first dial as high as it can go without crashing.
fn beside_a_crash(values: Values) -> F64? {
  first = values.real("x0")
  if first > 0.7 { none } else { squares_from(0.2, values.entries[1..]) - first }
}

test "a dial is tuned toward values that always crash, and its slope stays true" {
  expect nearly_always(seed => {
    tuner = tune(dials(8), 1000, seed, (values, edit rng) => {
      (try beside_a_crash(values)) + 0.01 * rng.normal()
    })

    beside_a_crash(tuner.confirmed()) is some(cost)
      and cost < -0.45
      and -2.0 < influence_of(tuner, "x0").slope < 0.0
  })
}
