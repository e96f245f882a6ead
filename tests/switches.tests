// Checks that a setting that's already right at a bound, such as a switch, doesn't untune the
// others.

import knobs { Setting, Values }
import ./helpers { dials, good_runs, squares_from }

fn loss(values: Values) -> F64 { squares_from(0.2, values.entries[..8]) }

fn beside_switch(start: Int) -> List<Setting> {
  dials(8, start: 0.2) + [Setting.whole("on", 0, 1, start)]
}

test "dials stay tuned beside a switch that's right, which flips once it's wrong" {
  set_time_limit(120s)
  good = good_runs(beside_switch(1), (edit caller, edit rng) => {
    _ = caller.run(
      3000,
      0.01,
      edit rng,
      values => loss(values) + 10.0 * F64(1 - values.whole("on")),
    )
    best = caller.tuner.confirmed()
    _ = caller.run(1000, 0.01, edit rng, values => loss(values) + 10.0 * F64(values.whole("on")))
    best.whole("on") == 1 and loss(best) < 0.01 and caller.tuner.confirmed().whole("on") == 0
  })

  expect good >= 18
}

test "dials stay tuned beside a switch whose other value crashes" {
  set_time_limit(120s)
  good = good_runs(beside_switch(0), (edit caller, edit rng) => {
    _ = caller.run(3000, 0.01, edit rng, values => if values.whole("on") == 0 {
      loss(values)
    } else {
      none
    })

    best = caller.tuner.confirmed()
    best.whole("on") == 0 and loss(best) < 0.01
  })

  expect good >= 18
}
