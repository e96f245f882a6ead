// Checks that a setting is tuned to a best value that's near a bound, or on one.

import knobs { Setting }
import ./helpers { dials, good_runs, squares_from }

test "a dial is tuned to a best value near either bound" {
  set_time_limit(120s)
  (start, best) = each((0.06, 0.06), (0.5, 0.06), (0.0, 0.06), (0.94, 0.94))
  good = good_runs(dials(1, start), (edit caller, edit rng) => {
    _ = caller.run(3000, 0.01, edit rng, values => ((values.real("x0") - best) / 0.1).powi(2))
    caller.tuner.confirmed().real("x0").is_near(best, 0.02)
  })

  expect good >= 18
}

test "threads that start at their best, near a bound, stay there" {
  good = good_runs([Setting.whole("t", 1, 64, 5)], (edit caller, edit rng) => {
    _ = caller.run(600, 0.1, edit rng, values => (F64(values.whole("t") - 5) / 8.0).powi(2))
    4 <= caller.tuner.confirmed().whole("t") <= 6
  })

  expect good >= 18
}

test "a block that starts at its best, one multiple from a bound, stays there" {
  block = Setting.whole("block", 4096, 131072, 8192, multiple_of: 4096)
  good = good_runs([block], (edit caller, edit rng) => {
    _ = caller.run(
      600,
      0.01,
      edit rng,
      values => (F64(values.whole("block") - 8192) / 32768.0).powi(2),
    )
    caller.tuner.confirmed().whole("block") == 8192
  })

  expect good >= 15
}

test "a dial whose best value is a bound ends exactly on it" {
  good = good_runs(dials(1), (edit caller, edit rng) => {
    _ = caller.run(600, 0.01, edit rng, values => values.real("x0"))
    caller.tuner.confirmed().real("x0") == 0.0
  })

  expect good >= 18
}

test "dials that start on a bound leave it, even through loud noise" {
  set_time_limit(120s)
  (noise, loss) = each((0.01, 0.005), (0.1, 0.02))
  good = good_runs(dials(8, start: 0.0), (edit caller, edit rng) => {
    _ = caller.run(1000, noise, edit rng, values => squares_from(0.2, values.entries))
    squares_from(0.2, caller.tuner.confirmed().entries) < loss
  })

  expect good >= 18
}
