// Tunes made-up systems whose best settings are known, through the public interface alone.

import knobs { Options, Setting, Values }
import ./helpers { dials, tune }

// Is 1 at the start and 0 at the best settings. Only the first `count` settings affect it.
fn bowl(values: Values, count: Int) -> F64 {
  var total = 0.0
  for i, entry in values.entries[..count] {
    :real(x) = entry.value else panic("dials are real")
    total += ((x - if i % 2 == 0 { 0.2 } else { 0.8 }) / 0.3).powi(2)
  }

  total / F64(count)
}

test "thirty settings are tuned through noise" {
  tuner =
    tune(dials(30), 1000, each(0..4), (values, edit rng) => bowl(values, 30) + 0.1 * rng.normal())
  expect bowl(tuner.confirmed(), 30) < 0.03
  expect tuner.noise() is some(noise) and 0.03 < noise < 0.2
  expect tuner.step_size() < 0.3
}

test "it works with one pair for each move, and with many" {
  options = Options { pairs_per_move: each(1, 40) }
  tuner = tune(
    dials(10),
    1000,
    each(0..3),
    (values, edit rng) => bowl(values, 10) + 0.1 * rng.normal(),
    options,
  )
  expect bowl(tuner.confirmed(), 10) < 0.05
}

test "the slopes of a plane are recovered, in score per whole range" {
  options = Options { step_size: 0.001 }
  tuner = tune(
    dials(3),
    2000,
    1,
    (values, edit _) => 3.0 * values.real("x0") - 2.0 * values.real("x1"),
    options,
  )
  for influence in tuner.influences() {
    slope = match influence.name {
      "x0" => 3.0
      "x1" => -2.0
      else => 0.0
    }

    expect (influence.slope - slope).abs() < 0.25
  }
}

test "the unit of the scores makes no difference" {
  // Scaling by a power of two is exact.
  unit = 1.0.ldexp(each(-500, 500))
  plain = tune(dials(5), 200, 1, (values, edit rng) => bowl(values, 5) + rng.normal())
  scaled = tune(dials(5), 200, 1, (values, edit rng) => unit * (bowl(values, 5) + rng.normal()))
  expect scaled.current() == plain.current()
}

test "an occasional score that's the worst possible doesn't spoil the result" {
  tuner = tune(dials(10), 1000, each(0..4), (values, edit rng) => {
    if rng.chance(0.03) { F64.max_value() } else { bowl(values, 10) + 0.1 * rng.normal() }
  })

  expect bowl(tuner.confirmed(), 10) < 0.05
}

test "games that are only won, drawn or lost are enough" {
  tuner = tune(dials(4), 4000, each(0..3), (values, edit rng) => {
    if rng.chance(0.6) { 0.5 } else if rng.chance(0.2 + 0.6 * bowl(values, 4)) { 1.0 } else { 0.0 }
  })

  expect bowl(tuner.confirmed(), 4) < 0.2
}

test "whole, log and on-off settings find their best values, even at a bound" {
  settings = [
    Setting.whole("on", 0, 1, 0),
    Setting.whole("depth", 1, 6, 6),
    Setting.whole("threads", 1, 16, 2),
    Setting.real("rate", 1e-6, 1.0, 0.5, :log),
  ]

  tuner = tune(settings, 1500, each(0..4), (values, edit rng) => {
    F64(1 - values.whole("on"))
      + F64((values.whole("depth") - 3).pow(2)) / 2.0
      - F64(values.whole("threads")) / 4.0
      + (values.real("rate").log10() + 4.0).powi(2) / 2.0
      + 0.1 * rng.normal()
  })

  best = tuner.confirmed()
  expect best.whole("on") == 1 and best.whole("depth") == 3 and best.whole("threads") == 16
  expect best.real("rate").log10().is_near(-4.0, 0.3)
}

test "without noise, the confirmed settings never get worse, even with steps far too long" {
  var worst = 1.0
  for pairs in 20..=300 by 20 {
    tuner =
      tune(dials(6), pairs, 1, (values, edit _) => bowl(values, 6), Options { step_size: 8.0 })
    cost = bowl(tuner.confirmed(), 6)
    expect cost <= worst
    worst = cost
  }

  expect worst < 0.1
}

// A setting that's tuned quickly leaves little evidence, so any one run may miss it.
test "four settings that matter are picked out from forty, nine times in ten" {
  var found = 0, false_alarms = 0
  for seed in 0..20 {
    tuner = tune(dials(40), 400, seed, (values, edit rng) => bowl(values, 4) + 0.1 * rng.normal())
    for influence in tuner.influences() {
      if not influence.matters { continue }
      if influence.name is "x0" | "x1" | "x2" | "x3" { found += 1 } else { false_alarms += 1 }
    }
  }

  expect found >= 72
  expect false_alarms <= 36
}

test "at most one in twenty settings that do nothing seems to matter" {
  tuner = tune(dials(400), 600, 1, (_, edit rng) => rng.normal())
  expect tuner.influences().count(influence => influence.matters) <= 20
}
