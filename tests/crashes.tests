// Checks that crashed trials steer the settings, and spoil nothing that the tuner measures.

import knobs { Goal, Influence, Options, Outcome, Pair, Side, Tuner, Values }
import random
import ./helpers { dials, good_runs, report_trial, squares_from }

fn influence_of(tuner: Tuner, name: Str) -> Influence {
  tuner.influences().first_where(found => found.name == name) else panic("it's listed")
}

fn next_pair(edit tuner: Tuner) -> Pair { tuner.next_pair([true]) else panic("the round has room") }

fn score(edit tuner: Tuner, pair: Pair, first: F64?, second: F64?) -> Outcome {
  expect report_trial(edit tuner, pair.id, :first, first) == :recorded
  report_trial(edit tuner, pair.id, :second, second)
}

// Returns a tuner of one dial, whose five repeats have each had these scores.
fn after_repeats(goal: Goal, pairs_per_move: Int, first: F64?, second: F64?) -> Tuner {
  var tuner = Tuner.new(dials(1), goal, Options { pairs_per_move })
  for _ in 0..5 {
    pair = next_pair(edit tuner)
    expect pair.purpose == :repeat and score(edit tuner, pair, first, second) == :recorded
  }

  tuner
}

fn is_at(values: Values, wanted: F64) -> Bool { values.real("x0").is_near(wanted, 1e-12) }

test "two crashes are a tie for the move, and aren't averaged into the slope" {
  var tuner = after_repeats(:minimize, 2, 5.0, 5.0)
  scored = next_pair(edit tuner)
  expect is_at(scored.first, 0.65) and is_at(scored.second, 0.35)
  expect score(edit tuner, scored, 6.5, 3.5) == :recorded

  crashed = next_pair(edit tuner)
  expect tuner.report_crash(crashed.id, :first) == :recorded
  expect tuner.report(crashed.id, :first, 1.0) fails :not_awaited(_)
  expect tuner.report_crash(crashed.id, :first) fails :not_awaited(_)
  expect tuner.report_crash(crashed.id + 1, :first) fails :unknown_pair(_)
  expect tuner.next_pair([true]) is none and tuner.pending() == [crashed.id]

  expect tuner.report_crash(crashed.id, :second) == :moved
  expect is_at(tuner.current(), 0.425) and tuner.noise() == 0.0 and tuner.held() == []
  expect influence_of(tuner, "x0").slope.is_near(10.0, 1e-9)
}

// Returns a tuner that has had a crash in every pair, and has just moved away from one at 0.65.
fn after_a_crash(goal: Goal) -> Tuner {
  var tuner = after_repeats(goal, 1, none, 5.0)
  pair = next_pair(edit tuner)
  expect is_at(pair.first, 0.65) and score(edit tuner, pair, none, 1000.0) == :moved
  tuner
}

test "one crash loses by a typical gap, even before any gap or noise is known" {
  tuner = after_a_crash(each(Goal.all))
  expect is_at(tuner.current(), 0.35) and tuner.noise() is none
  expect tuner.influences() == [Influence { name: "x0", slope: 0.0, p_value: 1.0, matters: false }]
}

test "a step away from a crash doesn't depend on the unit of the noise" {
  noise = each(1e-9, 1.0, 1e9)
  var tuner = after_repeats(:minimize, 1, noise, 0.0)
  pair = next_pair(edit tuner)
  expect score(edit tuner, pair, 0.0, none) == :moved
  expect is_at(tuner.current(), 0.65) and tuner.noise() == noise
}

fn verdict(moved: F64?, previous: F64?) -> Outcome {
  var tuner = after_a_crash(:minimize)
  pair = next_pair(edit tuner)
  var reports: List<(Side, F64?)> = [(:first, moved), (:second, previous)]
  if each(true, false) { reports.reverse() }

  expect report_trial(edit tuner, pair.id, reports[0].0, reports[0].1) == :recorded
  outcome = report_trial(edit tuner, pair.id, reports[1].0, reports[1].1)
  expect if outcome == :kept {
    is_at(tuner.current(), 0.35)
  } else {
    tuner.current().real("x0") == 0.5
  }

  outcome
}

test verdict {
  none, 7.0  => :undone
  none, none => :undone
  1.001, 1.0 => :undone
  7.0, none  => :kept
  1.0, 1.0   => :kept
}

test "a pair with one crash can be abandoned, and then its crash doesn't count" {
  var tuner = after_repeats(:minimize, 1, 5.0, 5.0)
  lost = next_pair(edit tuner)
  expect tuner.report_crash(lost.id, :first) == :recorded
  tuner.abandon(lost.id)
  expect tuner.report_crash(lost.id, :second) fails :not_awaited(_)
  replacement = next_pair(edit tuner)
  expect score(edit tuner, replacement, 1.0, 1.0) == :stayed
}

test "while every trial crashes, there's always a next pair and nothing changes" {
  var tuner = Tuner.new(dials(8), :minimize), rng = random.new(1), rounds = 0
  start = tuner.current()
  for _ in 0..200 {
    pair = tuner.next_pair(dials(8).map(_ => rng.chance(0.5))) else panic("no score is owed")
    outcome = score(edit tuner, pair, none, none)
    expect outcome is :recorded | :stayed
    if outcome == :stayed { rounds += 1 }
  }

  expect rounds == 23
  expect tuner.current() == start and tuner.noise() is none and tuner.step_size() == 1.0
}

test "dials are tuned while a quarter of the trials crash" {
  good = good_runs(dials(8), (edit caller, edit rng) => {
    _ = caller.play(1000, edit rng, (values, edit same_rng) => {
      if same_rng.chance(0.25) { return none }
      squares_from(0.2, values.entries) + 0.01 * same_rng.normal()
    })

    squares_from(0.2, caller.tuner.confirmed().entries) < 0.02
      and caller.tuner.influences().all(found => -1.0 < found.slope < 1.0)
  })

  expect good >= 18
}

// Is best with the first dial as high as it can go without crashing.
fn beside_a_crash(values: Values) -> F64? {
  first = values.real("x0")
  if first > 0.7 { none } else { squares_from(0.2, values.entries[1..]) - first }
}

test "a dial is tuned toward values that always crash, and its slope stays true" {
  good = good_runs(dials(8), (edit caller, edit rng) => {
    _ = caller.run(1000, 0.01, edit rng, beside_a_crash)
    beside_a_crash(caller.tuner.confirmed()) is some(cost)
      and cost < -0.45
      and -2.0 < influence_of(caller.tuner, "x0").slope < 0.0
  })

  expect good >= 18
}

// A pair as a caller ran it, for two dials. A score of none is a crash.
data Run { signs: [Bool; 2], first: u8?, second: u8? }

fn Run.gap(self) -> F64? { (F64(try @first) - F64(try @second)).abs() }

fn play(edit tuner: Tuner, run: Run) -> Outcome {
  pair = tuner.next_pair(run.signs) else panic("no score is owed")
  expect report_trial(edit tuner, pair.id, :first, run.first.map(score => F64(score))) == :recorded
  report_trial(edit tuner, pair.id, :second, run.second.map(score => F64(score)))
}

fn after_a_round(repeats: [Run], nudges: [Run]) -> Tuner {
  var tuner = Tuner.new(dials(2), :minimize, Options { pairs_per_move: max(nudges.size, 1) })
  for run in repeats { _ = play(edit tuner, run) }
  for run in nudges { _ = play(edit tuner, run) }
  tuner
}

fn median(gaps: [F64]) -> F64? { gaps.sorted_by(gap => gap).get((gaps.size - 1).floor_div(2)) }

type Nudges = List<Run> where it.size >= 1

test "the noise, slopes and p-values are those of just the pairs without a crash" (
  repeats: [Run; 5],
  nudges: Nudges,
) {
  tuner = after_a_round(repeats, nudges)
  uncrashed = nudges.filter(run => run.gap() is not none)
  expect tuner.influences() == after_a_round(repeats, uncrashed).influences()

  limit = median(nudges.filter_map(run => run.gap()).filter(gap => gap > 0.0).last_items(32))
  noise = median(repeats.filter_map(run => run.gap()))
  expect tuner.noise() == noise.map(gap => min(gap, limit else gap))
}

type Percent = Int where 0 <= it <= 100

test "at any rate of crashes, a move that crashes is undone and a crash measures nothing" (
  seed: u32,
  rate: Percent,
  goal: Goal,
) {
  var tuner = Tuner.new(dials(2), goal, Options { pairs_per_move: 2 }), rng = random.new(seed)

  // Whether the round that's under way has had a pair without a crash.
  var has_real_pair = false
  for _ in 0..300 {
    before = copy tuner
    run = Run {
      signs: [rng.chance(0.5), rng.chance(0.5)],
      first: if rng.below(100) < rate { none } else { u8(rng.below(256)) },
      second: if rng.below(100) < rate { none } else { u8(rng.below(256)) },
    }

    outcome = play(edit tuner, run)
    if before.current() != before.confirmed() and run.first is none {
      expect outcome == :undone and tuner.current() == before.confirmed()
    }

    if run.gap() is not none { has_real_pair = true }
    if not has_real_pair {
      expect tuner.noise() == before.noise() and tuner.influences() == before.influences()
    }

    if outcome != :recorded { has_real_pair = false }
  }
}
