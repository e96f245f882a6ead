// Checks that crashed trials steer the settings, and spoil nothing that the tuner measures.

import knobs { Goal, Influence, Options, Outcome, Pair, Side, Tuner, Values }
import random
import ./helpers {
  Caller, Percent, after_repeats, dials, good_runs, influence_of, one_pair, squares_from,
}

fn is_at(values: Values, wanted: F64) -> Bool { values.real("x0").is_near(wanted, 1e-12) }

test "two crashes are a tie for the move, and aren't averaged into the slope" {
  var caller = after_repeats(dials(1), Options { pairs_per_move: 2 })
  scored = caller.pair([true])
  expect is_at(scored.first, 0.65) and is_at(scored.second, 0.35)
  expect caller.score(scored.id, 6.5, 3.5) == :recorded

  crashed = caller.pair([true])
  expect caller.report(crashed.id, :first, none) == :recorded
  expect caller.report(crashed.id, :first, 1.0) fails :not_awaited(_)
  expect caller.report(crashed.id, :first, none) fails :not_awaited(_)
  expect caller.report(crashed.id + 1, :first, none) fails :unknown_pair(_)
  expect caller.tuner.next_pair([true]) is none and caller.tuner.pending() == [crashed.id]

  expect caller.report(crashed.id, :second, none) == :moved
  expect is_at(caller.tuner.current(), 0.425)
    and caller.tuner.noise() == 0.0
    and caller.tuner.held() == []
  expect influence_of(caller.tuner, "x0").slope.is_near(10.0, 1e-9)
}

// Returns a run that has had a crash in every pair, and has just moved away from one at 0.65.
fn after_a_crash(goal: Goal) -> Caller {
  var caller = after_repeats(dials(1), one_pair, goal, scores: (none, 5.0))
  pair = caller.pair([true])
  expect is_at(pair.first, 0.65) and caller.score(pair.id, none, 1000.0) == :moved
  caller
}

test "one crash loses by a typical gap, even before any gap or noise is known" {
  caller = after_a_crash(each(Goal.all))
  expect is_at(caller.tuner.current(), 0.35) and caller.tuner.noise() is none
  expect caller.tuner.influences()
    == [Influence { name: "x0", slope: 0.0, p_value: 1.0, matters: false }]
}

test "a step away from a crash doesn't depend on the unit of the noise" {
  noise = each(1e-9, 1.0, 1e9)
  var caller = after_repeats(dials(1), one_pair, scores: (noise, 0.0))
  pair = caller.pair([true])
  expect caller.score(pair.id, 0.0, none) == :moved
  expect is_at(caller.tuner.current(), 0.65) and caller.tuner.noise() == noise
}

fn verdict(moved: F64?, previous: F64?) -> Outcome {
  var caller = after_a_crash(:minimize)
  pair = caller.pair([true])
  var reports: List<(Side, F64?)> = [(:first, moved), (:second, previous)]
  if each(true, false) { reports.reverse() }

  expect caller.report(pair.id, reports[0].0, reports[0].1) == :recorded
  outcome = caller.report(pair.id, reports[1].0, reports[1].1)
  expect if outcome == :kept {
    is_at(caller.tuner.current(), 0.35)
  } else {
    caller.tuner.current().real("x0") == 0.5
  }

  outcome
}

test verdict {
  none, 7.0  => :undone
  none, none => :undone
  1.001, 1.0 => :undone
  7.0, none  => :kept
  1.0, 1.0   => :kept
}

test "a pair with one crash can be abandoned, and then its crash doesn't count" {
  var caller = after_repeats(dials(1), one_pair)
  lost = caller.pair([true])
  expect caller.report(lost.id, :first, none) == :recorded
  caller.tuner.abandon(lost.id)
  expect caller.report(lost.id, :second, none) fails :not_awaited(_)
  replacement = caller.pair([true])
  expect caller.score(replacement.id, 1.0, 1.0) == :stayed
}

test "while every trial crashes, there's always a next pair and nothing changes" {
  var caller = Caller.new(dials(8)), rng = random.new(1), rounds = 0
  start = caller.tuner.current()
  for _ in 0..200 {
    outcome = caller.play(1, edit rng, (_, edit _) => none)
    expect outcome is :recorded | :stayed
    if outcome == :stayed { rounds += 1 }
  }

  expect rounds == 23
  expect caller.tuner.current() == start
    and caller.tuner.noise() is none
    and caller.tuner.step_size() == 1.0
}

test "dials are tuned while a quarter of the trials crash" {
  good = good_runs(dials(8), (edit caller, edit rng) => {
    _ = caller.play(1000, edit rng, (values, edit same_rng) => {
      if same_rng.chance(0.25) { return none }
      squares_from(0.2, values.entries) + 0.01 * same_rng.normal()
    })

    squares_from(0.2, caller.tuner.confirmed().entries) < 0.02
      and caller.tuner.influences().all(found => -1.0 < found.slope < 1.0)
  })

  expect good >= 18
}

// Is best with the first dial as high as it can go without crashing.
fn beside_a_crash(values: Values) -> F64? {
  first = values.real("x0")
  if first > 0.7 { none } else { squares_from(0.2, values.entries[1..]) - first }
}

test "a dial is tuned toward values that always crash, and its slope stays true" {
  good = good_runs(dials(8), (edit caller, edit rng) => {
    _ = caller.run(1000, 0.01, edit rng, beside_a_crash)
    beside_a_crash(caller.tuner.confirmed()) is some(cost)
      and cost < -0.45
      and -2.0 < influence_of(caller.tuner, "x0").slope < 0.0
  })

  expect good >= 18
}

// A pair as a caller ran it, for two dials. A score of none is a crash.
data Run { signs: [Bool; 2], first: u8?, second: u8? }

fn Run.gap(self) -> F64? { (F64(try @first) - F64(try @second)).abs() }

fn Run.play(self, edit caller: Caller) -> Outcome {
  id = caller.pair(@signs).id
  caller.score(id, @first.map(score => F64(score)), @second.map(score => F64(score)))
}

fn after_a_round(repeats: [Run], nudges: [Run]) -> Tuner {
  var caller = Caller.new(dials(2), Options { pairs_per_move: max(nudges.size, 1) })
  for run in repeats { _ = run.play(edit caller) }
  for run in nudges { _ = run.play(edit caller) }
  caller.tuner
}

fn median(gaps: [F64]) -> F64? { gaps.sorted_by(gap => gap).get((gaps.size - 1).floor_div(2)) }

type Nudges = List<Run> where it.size >= 1

test "the noise, slopes and p-values are those of just the pairs without a crash" (
  repeats: [Run; 5],
  nudges: Nudges,
) {
  tuner = after_a_round(repeats, nudges)
  uncrashed = nudges.filter(run => run.gap() is not none)
  expect tuner.influences() == after_a_round(repeats, uncrashed).influences()

  limit = median(nudges.filter_map(run => run.gap()).filter(gap => gap > 0.0).last_items(32))
  noise = median(repeats.filter_map(run => run.gap()))
  expect tuner.noise() == noise.map(gap => min(gap, limit else gap))
}

test "at any rate of crashes, a move that crashes is undone and a crash measures nothing" (
  seed: u32,
  rate: Percent,
  goal: Goal,
) {
  var caller = Caller.new(dials(2), Options { pairs_per_move: 2 }, goal), rng = random.new(seed)

  // Whether the round that's under way has had a pair without a crash.
  var has_real_pair = false
  for _ in 0..300 {
    before = copy caller.tuner
    run = Run {
      signs: [rng.chance(0.5), rng.chance(0.5)],
      first: if rng.below(100) < rate { none } else { u8(rng.below(256)) },
      second: if rng.below(100) < rate { none } else { u8(rng.below(256)) },
    }

    outcome = run.play(edit caller)
    tuner = caller.tuner
    if before.current() != before.confirmed() and run.first is none {
      expect outcome == :undone and tuner.current() == before.confirmed()
    }

    if run.gap() is not none { has_real_pair = true }
    if not has_real_pair {
      expect tuner.noise() == before.noise() and tuner.influences() == before.influences()
    }

    if outcome != :recorded { has_real_pair = false }
  }
}
