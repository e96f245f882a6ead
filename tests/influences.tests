// Checks that a slope is what its pairs measured, unless one of them had a wild score.

import knobs { Outcome, Setting, Tuner, Values }
import ./helpers { Caller, dials, good_runs, squares_from }

fn slope_of(caller: Caller, name: Str) -> F64 {
  found = caller.tuner.influences().first_where(found => found.name == name)
  found?.slope else panic("it's listed")
}

// Scores each trial as -x0, except that one pair's first trial may score 1e9.
fn descend(edit caller: Caller, pairs: Int, wild_id: Int? = none) -> Outcome {
  var outcome = Outcome.recorded
  for _ in 0..pairs {
    pair = caller.pair([true])
    first = if pair.id == wild_id { 1e9 } else { -pair.first.real("x0") }
    outcome = caller.score(pair.id, first, -pair.second.real("x0"))
  }

  outcome
}

fn one_dial() -> Caller {
  Caller { tuner: Tuner.new(dials(1), :minimize), always_restarts: each(false, true) }
}

test "a slope is what its pairs measured once the bounds are widened" {
  var caller = one_dial()
  expect descend(edit caller, 32) == :kept and slope_of(caller, "x0").is_near(-1.0, 1e-12)
  caller.revise([Setting.real("x0", 0.0, 100.0, 0.5)])
  _ = descend(edit caller, 8)
  expect slope_of(caller, "x0").is_near(-100.0, 1e-9)
}

test "one wild score doesn't swamp a slope" {
  var caller = one_dial()
  _ = descend(edit caller, 32, wild_id: 18)
  expect -1.5 <= slope_of(caller, "x0") <= -0.5
}

fn loss(values: Values) -> F64 { squares_from(0.2, values.entries[..8]) }

test "a new switch shows its worth after its first round" {
  set_time_limit(120s)
  good = good_runs(dials(8), (edit caller, edit rng) => {
    var outcome = caller.run(1000, 0.01, edit rng, values => loss(values))
    while outcome is :recorded | :moved {
      outcome = caller.run(1, 0.01, edit rng, values => loss(values))
    }

    caller.revise(dials(8) + [Setting.whole("on", 0, 1, 0)])
    outcome = :recorded
    while outcome == :recorded {
      outcome =
        caller.run(1, 0.01, edit rng, values => loss(values) + 5.0 * F64(values.whole("on")))
    }

    slope_of(caller, "on").is_near(5.0, 0.5)
  })

  expect good >= 18
}

test "a switch that's often held shows its worth" {
  set_time_limit(120s)
  good = good_runs(dials(8) + [Setting.whole("on", 0, 1, 1)], (edit caller, edit rng) => {
    _ = caller.run(
      5000,
      0.0,
      edit rng,
      values => loss(values) + 100.0 * F64(1 - values.whole("on")),
    )
    slope_of(caller, "on").is_near(-100.0, 2.0)
  })

  expect good >= 18
}
