// Checks that a setting whose moves keep being undone doesn't hold up the others.

import knobs { Setting, Value, Values }
import random
import ./helpers { dials, good_runs, mean_loss, squares_from, tune }

// Is lowest at 8, where it's 16. It's much steeper below that, so a nudge from 8 points up.
fn lopsided(number: Int) -> F64 { 64.0 / F64(number) + F64(number) }

test "a dial is tuned beside a lopsided setting" {
  settings = [Setting.whole("t", 1, 32, each(8, 20)), Setting.real("y", 0.0, 1.0, 0.2)]
  good = good_runs(settings, (edit caller, edit rng) => {
    _ = caller.run(2000, 0.001, edit rng, values => {
      lopsided(values.whole("t")) + (values.real("y") - 0.8).powi(2)
    })

    best = caller.tuner.confirmed()
    best.whole("t") == 8 and best.real("y").is_near(0.8, 0.1)
  })

  expect good >= 18
}

fn two_lopsided(values: Values) -> F64 {
  lopsided(values.whole("t"))
    + lopsided(values.whole("u"))
    + squares_from(0.8, values.entries[2..]) / 20.0
}

test "twenty dials are tuned beside two lopsided settings" {
  set_time_limit(120s)
  wholes: List<Setting> = [Setting.whole("t", 1, 32, 20), Setting.whole("u", 1, 32, 20)]
  good = good_runs(wholes + dials(20, start: 0.2), (edit caller, edit rng) => {
    _ = caller.run(3000, 0.001, edit rng, values => two_lopsided(values))
    two_lopsided(caller.tuner.confirmed()) < 32.05
  })

  expect good >= 18
}

// Is lowest at `best`, where it's 0, and is much steeper on one side than on the other.
fn cliff(x: F64, best: F64, is_steep_above: Bool) -> F64 {
  beyond = 12.0 * if is_steep_above { x - best } else { best - x }
  beyond.exp() - beyond - 1.0
}

type Culprit = whole | steep_above | steep_below
type Culprits = List<Culprit> where 1 <= it.size <= 3
type DialCount = Int where 1 <= it <= 12

fn Culprit.setting(self, name: Str) -> Setting {
  if self == :whole { Setting.whole(name, 1, 32, 8) } else { Setting.real(name, 0.0, 1.0, 0.5) }
}

fn Culprit.cost(self, value: Value) -> F64 {
  match value {
    :whole(number) => lopsided(number)
    :real(x) => cliff(x, 0.5, self == :steep_above)
  }
}

test "dials are tuned beside a few lopsided settings of any kind, wherever they're declared" (
  culprits: Culprits,
  count: DialCount,
  seed: u32,
) {
  var settings = dials(count, start: 0.2), order = random.new(seed)
  for i, culprit in culprits { settings.push(culprit.setting("culprit{i}")) }
  order.shuffle(edit settings)

  tuner = tune(settings, 3000, seed, (values, edit rng) => {
    var cost = mean_loss(0.8, values) + 0.001 * rng.normal()
    for i, culprit in culprits {
      cost += culprit.cost(values.get("culprit{i}") else panic("every setting has a value"))
    }

    cost
  })

  // The loss is 0.36 at the start.
  expect mean_loss(0.8, tuner.confirmed()) < 0.05
}
