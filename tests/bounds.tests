// Checks that a setting is tuned to a best value that's near a bound, or on one.

import knobs { Options, Setting, Tuner, Values }
import random
import ./helpers { Caller, after_repeats, dials, good_runs, one_pair, squares_from, tried }

test "on a log scale, a nudge near a bound is shortened by its factor" {
  (start, trials) = each(
    (2.0, "nudge 4.0000 1.0000"),
    (5000.0, "nudge 10000.0000 2500.0000"),
    (1.2, "nudge 1.6950 1.0000"),
  )

  var caller = after_repeats([Setting.real("x", 1.0, 10000.0, start, :log)], one_pair)
  expect tried(caller.pair([true])) == trials
}

test "a dial is tuned to a best value near either bound" {
  set_time_limit(120s)
  (start, best) = each((0.06, 0.06), (0.5, 0.06), (0.0, 0.06), (0.94, 0.94))
  good = good_runs(dials(1, start), (edit caller, edit rng) => {
    _ = caller.run(3000, 0.01, edit rng, values => ((values.real("x0") - best) / 0.1).powi(2))
    caller.tuner.confirmed().real("x0").is_near(best, 0.02)
  })

  expect good >= 18
}

test "threads that start at their best, near a bound, stay there" {
  good = good_runs([Setting.whole("t", 1, 64, 5)], (edit caller, edit rng) => {
    _ = caller.run(600, 0.1, edit rng, values => (F64(values.whole("t") - 5) / 8.0).powi(2))
    4 <= caller.tuner.confirmed().whole("t") <= 6
  })

  expect good >= 18
}

test "a block that starts at its best, one multiple from a bound, stays there" {
  block = Setting.whole("block", 4096, 131072, 8192, multiple_of: 4096)
  good = good_runs([block], (edit caller, edit rng) => {
    _ = caller.run(
      600,
      0.01,
      edit rng,
      values => (F64(values.whole("block") - 8192) / 32768.0).powi(2),
    )
    caller.tuner.confirmed().whole("block") == 8192
  })

  expect good >= 15
}

test "a dial whose best value is a bound ends exactly on it" {
  good = good_runs(dials(1), (edit caller, edit rng) => {
    _ = caller.run(600, 0.01, edit rng, values => values.real("x0"))
    caller.tuner.confirmed().real("x0") == 0.0
  })

  expect good >= 18
}

test "dials that start on a bound leave it, even through loud noise" {
  set_time_limit(120s)
  (noise, loss) = each((0.01, 0.005), (0.1, 0.02))
  good = good_runs(dials(8, start: 0.0), (edit caller, edit rng) => {
    _ = caller.run(1000, noise, edit rng, values => squares_from(0.2, values.entries))
    squares_from(0.2, caller.tuner.confirmed().entries) < loss
  })

  expect good >= 18
}

type Kind = real | log | whole | multiples

// In thousandths of the range. Nearer than 40 is the limit that README.md gives.
type Margin = Int where 40 <= it <= 200
type Place = Int where 0 <= it <= 1000

fn Kind.setting(self, start: Place) -> Setting {
  match self {
    :real => Setting.real("x", -500.0, 500.0, F64(start - 500))
    :log => Setting.real("x", 1.0, 1024.0, (F64(start) / 100.0).exp2(), :log)
    :whole => Setting.whole("x", 0, 1000, start)
    :multiples => Setting.whole("x", -3, 7003, 7 * start, multiple_of: 7)
  }
}

fn Kind.place(self, values: Values) -> F64 {
  match self {
    :real => values.real("x") + 500.0
    :log => values.real("x").log2() * 100.0
    :whole => F64(values.whole("x"))
    :multiples => F64(values.whole("x") / 7)
  }
}

test "any kind of setting is tuned to its best beside either bound, from any start" (
  kind: Kind,
  margin: Margin,
  is_high: Bool,
  start: Place,
  seed: u32,
) {
  best = F64(if is_high { 1000 - margin } else { margin })
  var caller = Caller.new([kind.setting(start)], Options { pairs_per_move: 2 })
  var rng = random.new(seed)

  // Noise keeps a setting wandering, so this looks at the middle of where it has been lately.
  var places = List<F64>()
  for _ in 0..80 {
    _ = caller.run(10, 50.0, edit rng, values => (kind.place(values) - best).powi(2))
    places.push(kind.place(caller.tuner.confirmed()))
  }

  expect places[40..].sorted_by(place => place)[20].is_near(best, 5.0)
}
