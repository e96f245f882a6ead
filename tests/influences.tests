// Checks that a slope is what its pairs measured, unless one of them had a wild score.

import knobs { LookupError, Options, Outcome, Pair, Setting, Tuner, Values }
import random
import ./helpers { Caller, after_repeats, dials, good_runs, influence_of, loss }

// Scores each trial as -x0, except that one pair's first trial may score 1e9.
fn descend(edit caller: Caller, pairs: Int, wild_id: Int? = none) -> Outcome {
  var outcome = Outcome.recorded
  for _ in 0..pairs {
    pair = caller.pair([true])
    first = if pair.id == wild_id { 1e9 } else { -pair.first.real("x0") }
    outcome = caller.score(pair.id, first, -pair.second.real("x0"))
  }

  outcome
}

fn one_dial() -> Caller { Caller.new(dials(1), always_restarts: each(false, true)) }

test "a slope is what its pairs measured once the bounds are widened" {
  var caller = one_dial()
  expect descend(edit caller, 32) == :kept
    and influence_of(caller.tuner, "x0").slope.is_near(-1.0, 1e-12)
  caller.revise([Setting.real("x0", 0.0, 100.0, 0.5)])
  _ = descend(edit caller, 8)
  expect influence_of(caller.tuner, "x0").slope.is_near(-100.0, 1e-9)
}

test "one wild score doesn't swamp a slope" {
  var caller = one_dial()
  _ = descend(edit caller, 32, wild_id: 18)
  expect -1.5 <= influence_of(caller.tuner, "x0").slope <= -0.5
}

// The slope after a first round whose first nudge scores 3000 and 0. Each of the others scores
// `first` and 0.35.
fn slope_after_wild_start(pairs_per_move: Int, first: F64?) -> Text {
  var caller = after_repeats(dials(1), Options { pairs_per_move })
  _ = caller.score(caller.pair([true]).id, 3000.0, 0.0)
  for _ in 1..pairs_per_move { _ = caller.score(caller.pair([true]).id, first, 0.35) }
  influence_of(caller.tuner, "x0").slope.to_fixed(4)
}

test "a setting's first pair counts in full in its slope only if it stands alone" {
  expect slope_after_wild_start(1, 0.65) == "10000.0000"
  expect slope_after_wild_start(8, 0.65) == "1.2500"
  expect slope_after_wild_start(8, none) == "10000.0000"
}

test "a new switch shows its worth after its first round" {
  set_time_limit(120s)
  good = good_runs(dials(8), (edit caller, edit rng) => {
    var outcome = caller.run(1000, 0.01, edit rng, values => loss(values))
    while outcome is :recorded | :moved {
      outcome = caller.run(1, 0.01, edit rng, values => loss(values))
    }

    caller.revise(dials(8) + [Setting.whole("on", 0, 1, 0)])
    outcome = :recorded
    while outcome == :recorded {
      outcome =
        caller.run(1, 0.01, edit rng, values => loss(values) + 5.0 * F64(values.whole("on")))
    }

    influence_of(caller.tuner, "on").slope.is_near(5.0, 0.5)
  })

  expect good >= 18
}

test "a switch that's often held shows its worth" {
  set_time_limit(120s)
  good = good_runs(dials(8) + [Setting.whole("on", 0, 1, 1)], (edit caller, edit rng) => {
    _ = caller.run(
      5000,
      0.0,
      edit rng,
      values => loss(values) + 100.0 * F64(1 - values.whole("on")),
    )
    influence_of(caller.tuner, "on").slope.is_near(-100.0, 2.0)
  })

  expect good >= 18
}

// A power of ten.
type Magnitude = Int where -30 <= it <= 30
type RoundSize = Int where 1 <= it <= 12
type RoundCount = Int where 1 <= it <= 5

// Plays a round. The moves are undone, so that x0 stays where a float can show its nudges.
fn play_round(edit caller: Caller, scores: fn(Pair, Int) -> (F64?, F64?) fails LookupError) {
  var nudges = 0, outcome = Outcome.recorded
  while outcome is :recorded | :moved {
    pair = caller.pair([nudges % 3 == 0])
    (first, second): (F64?, F64?) = match pair.purpose {
      :repeat => (0.0, 0.0)
      :confirm => (none, 0.0)
      :nudge => scores(pair, nudges)
    }

    if pair.purpose == :nudge { nudges += 1 }
    outcome = caller.score(pair.id, first, second)
  }
}

// Returns a run that has had gaps of this size, and whose dial's slope has just begun afresh.
fn after_gaps(size: Magnitude, pairs_per_move: RoundSize, seed: u32) -> Caller {
  var caller = Caller.new([Setting.real("x0", 0.0, 2.0, 0.5)]), rng = random.new(seed)
  for _ in 0..rng.below(6) {
    play_round(edit caller, (_, _) => (10.0.powi(size) * rng.normal(), 0.0))
  }

  caller.revise(dials(1), Options { pairs_per_move })
  caller
}

test "pairs that agree give their slope, whatever the gaps were before and however far they reach" (
  before: Magnitude,
  after: Magnitude,
  pairs_per_move: RoundSize,
  rounds: RoundCount,
  seed: u32,
) {
  var caller = after_gaps(before, pairs_per_move, seed), rng = random.new(seed)
  slope = 10.0.powi(after)
  for _ in 0..rounds {
    caller.revise([Setting.real("x0", 0.0, 1.0, 0.5, nudge: 0.01.pow(rng.float()))])
    play_round(edit caller, (pair, _) => {
      (slope * pair.first.real("x0"), slope * pair.second.real("x0"))
    })

    expect influence_of(caller.tuner, "x0").slope.is_near(slope, 1e-9 * slope)
  }
}

type Nudge = Int where 0 <= it < 8
type Crashes = Int where 0 <= it <= 7

test "one wild score among eight nudges counts as at most three, even if others crash" (
  before: Magnitude,
  after: Magnitude,
  rounds: RoundCount,
  wild: Nudge,
  crashes: Crashes,
  seed: u32,
) {
  var caller = after_gaps(before, 8, seed)
  slope = 10.0.powi(after)
  wild_score = each(1e60, -F64.max_value())
  for round in 1..=rounds {
    play_round(edit caller, (pair, nudge) => {
      (first, second) = (slope * pair.first.real("x0"), slope * pair.second.real("x0"))
      if round < rounds { return (first, second) }
      if nudge == wild { return (wild_score, second) }
      if (nudge - wild).floor_mod(8) <= crashes { (none, second) } else { (first, second) }
    })
  }

  // A setting's one and only pair agrees with itself, so nothing shows that it's wild.
  pairs = 8 * rounds - crashes
  if pairs == 1 { return }

  // It takes the place of one true gap, and counts as three from when nudges were up to 6.2%
  // longer.
  expect influence_of(caller.tuner, "x0").slope.is_near(slope, 4.2 * slope / F64(pairs))
}

test "one wild score among ties doesn't give a slope" {
  var caller = one_dial()
  for _ in 0..each(0, 3) { play_round(edit caller, (_, _) => (1.0, 1.0)) }
  play_round(edit caller, (_, nudge) => (if nudge == 2 { 1e9 } else { 1.0 }, 1.0))
  expect influence_of(caller.tuner, "x0").slope == 0.0
}
