// Checks that a run goes on when its settings run, but their nudges crash on both sides.

import knobs { Options, Setting, Tuner, Values }
import random
import ./helpers { Caller, after_repeats, dials, good_runs, loss, mean_loss, one_pair, tried, tune }

fn fenced_loss(values: Values) -> F64? {
  if 0.4 <= values.real("x8") <= 0.6 { loss(values) } else { none }
}

test "dials are tuned beside one whose nudges crash on both sides" {
  set_time_limit(120s)
  good = good_runs(dials(9), (edit caller, edit rng) => {
    _ = caller.run(3000, 0.01, edit rng, fenced_loss)
    fenced_loss(caller.tuner.confirmed()) is some(left) and left < 0.01
  })

  expect good >= 18
}

test "dials are tuned once a machine that was down comes back" {
  set_time_limit(120s)
  good = good_runs(dials(8), (edit caller, edit rng) => {
    _ = caller.run(300, 0.01, edit rng, _ => none)
    _ = caller.run(1000, 0.01, edit rng, values => loss(values))
    loss(caller.tuner.confirmed()) < 0.01
  })

  expect good >= 18
}

type Fence = around_a_dial | around_a_whole | between_two_dials

// How far a setting can go without a crash, in hundredths of its range.
type Leeway = Int where 2 <= it <= 10
type DialCount = Int where 1 <= it <= 6

fn Fence.settings(self) -> List<Setting> {
  match self {
    :around_a_dial => [Setting.real("a", 0.0, 100.0, 50.0)]
    :around_a_whole => [Setting.whole("a", 0, 100, 50)]
    :between_two_dials => [Setting.real("a", 0.0, 100.0, 50.0), Setting.real("b", 0.0, 100.0, 50.0)]
  }
}

fn Fence.offset(self, values: Values) -> F64 {
  match self {
    :around_a_dial => values.real("a") - 50.0
    :around_a_whole => F64(values.whole("a") - 50)
    :between_two_dials => values.real("a") - values.real("b")
  }
}

test "dials are tuned from settings that run, whatever crashes around them" (
  fence: Fence,
  below: Leeway,
  above: Leeway,
  count: DialCount,
  seed: u32,
) {
  set_time_limit(120s)
  var settings = dials(count) + fence.settings(), order = random.new(seed)
  order.shuffle(edit settings)
  tuner = tune(settings, 1500, seed, (values, edit rng) => {
    if not (-F64(below) <= fence.offset(values) <= F64(above)) { return none }
    mean_loss(0.2, values) + 0.001 * rng.normal()
  })

  // The loss is 0.09 at the start.
  best = tuner.confirmed()
  expect mean_loss(0.2, best) < 0.01 and -F64(below) <= fence.offset(best) <= F64(above)
}

type PairCount = Int where 0 <= it <= 600

test "soon after a machine comes back, the nudges are as long as ever and the slope is true" (
  before: PairCount,
  down: PairCount,
  seed: u32,
) {
  // It's too far from its bounds to reach them.
  settings = [Setting.real("x", -1000.0, 1000.0, 0.0, nudge: 0.0005)]
  var caller = Caller.new(settings), rng = random.new(seed)
  _ = caller.run(before, 0.01, edit rng, values => values.real("x"))
  _ = caller.run(down, 0.01, edit rng, _ => none)
  _ = caller.run(70, 0.01, edit rng, values => values.real("x"))
  expect caller.tuner.influences()[0].slope.is_near(2000.0, 100.0)

  var pair = caller.pair([true])
  while pair.purpose != :nudge {
    _ = caller.score(pair.id, 0.0, 0.0)
    pair = caller.pair([true])
  }

  // Nudges shrink with the steps, by another power.
  nudge = caller.tuner.step_size().pow(0.101 / 0.602)
  expect (pair.first.real("x") - pair.second.real("x")).is_near(2.0 * nudge, 1e-9)
}

// Plays a round of one nudge with these scores, and returns how far apart its trials were, in full
// nudges. Any move is undone.
fn share_tried(edit caller: Caller, first: F64?, second: F64?) -> F64 {
  full = 0.3 * caller.tuner.step_size().pow(0.101 / 0.602)
  var pair = caller.pair([true])
  while pair.purpose == :repeat {
    _ = caller.score(pair.id, 0.0, 0.0)
    pair = caller.pair([true])
  }

  if caller.score(pair.id, first, second) == :moved {
    expect caller.score(caller.pair([true]).id, none, 0.0) == :undone
  }

  (pair.first.real("x0") - pair.second.real("x0")) / full
}

test "nudges are halved from a crash on both sides until one runs, and then doubled back" {
  var caller = Caller.new(dials(1), one_pair, always_restarts: each(false, true))
  rounds: List<(F64?, F64?, F64)> = [
    (none, 1.0, 1.0),
    (none, none, 1.0),
    (1.0, none, 2.0),
    (1.0, 1.0, 4.0),
    (1.0, 1.0, 2.0),
    (none, none, 1.0),
  ]

  for (first, second, divisor) in rounds {
    expect share_tried(edit caller, first, second).is_near(1.0 / divisor, 1e-9)
  }

  for round in 7..=20 {
    expect share_tried(edit caller, none, none).is_near(0.5.powi(min(round - 6, 5)), 1e-9)
  }

  // The 20th round restores them, and so does a revision.
  expect share_tried(edit caller, none, none).is_near(1.0, 1e-9)
  caller.revise(dials(1), Options { pairs_per_move: 1, tolerance: 1.0 })
  expect share_tried(edit caller, none, none).is_near(1.0, 1e-9)
}

// Plays a round of one nudge whose trials both crash, and returns what it tried.
fn crash_both_sides(edit caller: Caller) -> Text {
  var pair = caller.pair([true])
  if pair.purpose == :repeat {
    expect caller.score(pair.id, 5.0, 5.0) == :recorded
    pair = caller.pair([true])
  }

  expect caller.score(pair.id, none, none) == :stayed
  tried(pair)
}

test "a whole setting's nudges are halved until they try two neighbors" {
  var caller = after_repeats([Setting.whole("x", 0, 96, 48)], one_pair)
  for trials in ["62 34", "55 41", "52 44", "50 46", "49 47", "49 48", "49 48"] {
    expect crash_both_sides(edit caller) == "nudge {trials}"
  }
}

test "near a bound, a halving only shows once it's shorter than the way to the bound" {
  var caller = after_repeats([Setting.real("x", 0.0, 1.0, 0.05)], one_pair)
  for trials in ["0.1000 0.0000", "0.1000 0.0000", "0.0875 0.0125"] {
    expect crash_both_sides(edit caller) == "nudge {trials}"
  }

  pair = caller.pair([true])
  expect pair.first.real("x").is_near(0.06875, 1e-12)
  expect pair.second.real("x").is_near(0.03125, 1e-12)
}

test "two crashes in a repeat or a confirmation don't begin a halving" {
  var caller = after_repeats(dials(1), one_pair, scores: (none, none))
  expect tried(caller.pair([true]), "x0") == "nudge 0.6500 0.3500"
  expect caller.score(6, none, 5.0) == :moved
  expect caller.pair([true]).purpose == :confirm and caller.score(7, none, none) == :undone

  pair = caller.pair([true])
  expect pair.id == 8 and tried(pair, "x0") == "nudge 0.6473 0.3527"
  expect caller.tuner.noise() is none
}
