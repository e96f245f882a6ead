// Checks that a setting whose moves keep being undone doesn't hold up the others.

import knobs { Setting, Values }
import ./helpers { dials, nearly_always, squares_from, tune }

// Is lowest at 8, where it's 16. It's much steeper below that, so a nudge from 8 points up.
fn lopsided(number: Int) -> F64 { 64.0 / F64(number) + F64(number) }

test "a dial is tuned beside a lopsided setting" {
  settings = [Setting.whole("t", 1, 32, each(8, 20)), Setting.real("y", 0.0, 1.0, 0.2)]
  expect nearly_always(seed => {
    best = tune(settings, 2000, seed, (values, edit rng) => {
      lopsided(values.whole("t")) + (values.real("y") - 0.8).powi(2) + 0.001 * rng.normal()
    }).confirmed()

    best.whole("t") == 8 and best.real("y").is_near(0.8, 0.1)
  })
}

fn two_lopsided(values: Values) -> F64 {
  lopsided(values.whole("t"))
    + lopsided(values.whole("u"))
    + squares_from(0.8, values.entries[2..]) / 20.0
}

test "twenty dials are tuned beside two lopsided settings" {
  set_time_limit(120s)
  wholes: List<Setting> = [Setting.whole("t", 1, 32, 20), Setting.whole("u", 1, 32, 20)]
  settings = wholes + dials(20, start: 0.2)
  expect nearly_always(seed => {
    tuner =
      tune(settings, 3000, seed, (values, edit rng) => two_lopsided(values) + 0.001 * rng.normal())
    two_lopsided(tuner.confirmed()) < 32.05
  })
}
