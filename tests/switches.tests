// Checks that a setting that's already right at a bound, such as a switch, doesn't untune the
// others.

import knobs { Setting, Tuner, Values }
import random
import ./helpers { Caller, dials, good_runs, loss, tune }

fn beside_switch(start: Int) -> List<Setting> {
  dials(8, start: 0.2) + [Setting.whole("on", 0, 1, start)]
}

test "dials stay tuned beside a switch that's right, which flips once it's wrong" {
  set_time_limit(120s)
  good = good_runs(beside_switch(1), (edit caller, edit rng) => {
    _ = caller.run(
      3000,
      0.01,
      edit rng,
      values => loss(values) + 10.0 * F64(1 - values.whole("on")),
    )
    best = caller.tuner.confirmed()
    _ = caller.run(1000, 0.01, edit rng, values => loss(values) + 10.0 * F64(values.whole("on")))
    best.whole("on") == 1 and loss(best) < 0.01 and caller.tuner.confirmed().whole("on") == 0
  })

  expect good >= 18
}

test "dials stay tuned beside a switch whose other value crashes" {
  set_time_limit(120s)
  good = good_runs(beside_switch(0), (edit caller, edit rng) => {
    _ = caller.run(3000, 0.01, edit rng, values => if values.whole("on") == 0 {
      loss(values)
    } else {
      none
    })

    best = caller.tuner.confirmed()
    best.whole("on") == 0 and loss(best) < 0.01
  })

  expect good >= 18
}

type Kind = switch | count | pages | dial

// A setting that's best at one bound. Away from there it adds to the score, or with no worth,
// crashes.
data Settled { kind: Kind, is_high: Bool, worth: Worth? }

type Worth = Int where 1 <= it <= 1000
type Several = List<Settled> where 1 <= it.size <= 4

fn Settled.setting(self, name: Str) -> Setting {
  match @kind {
    :switch => Setting.whole(name, 0, 1, if @is_high { 1 } else { 0 })
    :count => Setting.whole(name, 1, 64, if @is_high { 64 } else { 1 }, :log)
    :pages => Setting.whole(name, 1, 99, if @is_high { 96 } else { 16 }, multiple_of: 16)
    :dial => Setting.real(name, 0.0, 1.0, if @is_high { 1.0 } else { 0.0 })
  }
}

test "dials are tuned beside any few settings that are right at their bounds" (
  several: Several,
  seed: u32,
) {
  set_time_limit(120s)
  settled = List.filled_by(several.size, i => several[i].setting("settled{i}"))
  tuner = tune(dials(8) + settled, 2000, seed, (values, edit rng) => {
    var cost = loss(values) + 0.01 * rng.normal()
    for i, setting in settled {
      if values.entries[8 + i].value != setting.start { cost += F64(try several[i].worth) }
    }

    cost
  })

  best = tuner.confirmed()
  expect loss(best) < 0.02 and settled.all(setting => best.get(setting.name) == setting.start)
}

// Plays a run whose switch is right until pair `turn`. From then on, the value that it began with
// costs 10, or crashes. Says whether it has flipped 1,000 pairs later.
fn flips(start: Int, turn: Int, noise: F64, crashes: Bool, seed: Int) -> Bool {
  var caller = Caller.new(beside_switch(start)), rng = random.new(seed)
  _ = caller.run(
    turn,
    noise,
    edit rng,
    values => loss(values) + if values.whole("on") == start { 0.0 } else { 10.0 },
  )
  _ = caller.run(1000, noise, edit rng, values => {
    if values.whole("on") != start {
      loss(values)
    } else if crashes {
      none
    } else {
      loss(values) + 10.0
    }
  })

  caller.tuner.confirmed().whole("on") != start
}

test "a switch flips even if the dials are at their best, and there's no noise" {
  expect flips(start: 1, turn: 3000, noise: 0.0, crashes: false, seed: 0)
}

type Turn = Int where 0 <= it <= 2000
type Quietness = Int where 1 <= it <= 9

test "a switch flips whenever its value goes bad, however quiet the scores are" (
  is_on: Bool,
  turn: Turn,
  quietness: Quietness,
  crashes: Bool,
  seed: u32,
) {
  set_time_limit(120s)
  expect flips(if is_on { 1 } else { 0 }, turn, 0.1.powi(quietness), crashes, seed)
}
