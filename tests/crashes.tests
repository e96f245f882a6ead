// Checks that crashed trials steer the settings, and spoil nothing that the tuner measures.

import knobs { Goal, Influence, Options, Outcome, Tuner, Values }
import random
import ./helpers { dials, nearly_always, report_trial, squares_from, tune }

fn influence_of(tuner: Tuner, name: Str) -> Influence {
  tuner.influences().first_where(found => found.name == name) else panic("it's listed")
}

test "dials are tuned while a quarter of the trials crash" {
  expect nearly_always(seed => {
    tuner = tune(dials(8), 1000, seed, (values, edit rng) => {
      if rng.chance(0.25) { return none }
      squares_from(0.2, values.entries) + 0.01 * rng.normal()
    })

    squares_from(0.2, tuner.confirmed().entries) < 0.02
      and tuner.influences().all(found => -1.0 < found.slope < 1.0)
  })
}

// Is best with the first dial as high as it can go without crashing.
fn beside_a_crash(values: Values) -> F64? {
  first = values.real("x0")
  if first > 0.7 { none } else { squares_from(0.2, values.entries[1..]) - first }
}

test "a dial is tuned toward values that always crash, and its slope stays true" {
  expect nearly_always(seed => {
    tuner = tune(dials(8), 1000, seed, (values, edit rng) => {
      (try beside_a_crash(values)) + 0.01 * rng.normal()
    })

    beside_a_crash(tuner.confirmed()) is some(cost)
      and cost < -0.45
      and -2.0 < influence_of(tuner, "x0").slope < 0.0
  })
}

// A pair as a caller ran it, for two dials. A score of none is a crash.
data Run { signs: [Bool; 2], first: u8?, second: u8? }

fn Run.gap(self) -> F64? { (F64(try @first) - F64(try @second)).abs() }

fn play(edit tuner: Tuner, run: Run) -> Outcome {
  pair = tuner.next_pair(run.signs) else panic("no score is owed")
  expect report_trial(edit tuner, pair.id, :first, run.first.map(score => F64(score))) == :recorded
  report_trial(edit tuner, pair.id, :second, run.second.map(score => F64(score)))
}

fn after_a_round(repeats: [Run], nudges: [Run]) -> Tuner {
  var tuner = Tuner.new(dials(2), :minimize, Options { pairs_per_move: max(nudges.size, 1) })
  for run in repeats { _ = play(edit tuner, run) }
  for run in nudges { _ = play(edit tuner, run) }
  tuner
}

fn median(gaps: [F64]) -> F64? { gaps.sorted_by(gap => gap).get((gaps.size - 1).floor_div(2)) }

type Nudges = List<Run> where it.size >= 1

test "the noise, slopes and p-values are those of just the pairs without a crash" (
  repeats: [Run; 5],
  nudges: Nudges,
) {
  tuner = after_a_round(repeats, nudges)
  uncrashed = nudges.filter(run => run.gap() is not none)
  expect tuner.influences() == after_a_round(repeats, uncrashed).influences()

  limit = median(nudges.filter_map(run => run.gap()).filter(gap => gap > 0.0).last_items(32))
  noise = median(repeats.filter_map(run => run.gap()))
  expect tuner.noise() == noise.map(gap => min(gap, limit else gap))
}

type Percent = Int where 0 <= it <= 100

test "at any rate of crashes, a move that crashes is undone and a crash measures nothing" (
  seed: u32,
  rate: Percent,
  goal: Goal,
) {
  var tuner = Tuner.new(dials(2), goal, Options { pairs_per_move: 2 }), rng = random.new(seed)

  // Whether the round that's under way has had a pair without a crash.
  var has_real_pair = false
  for _ in 0..300 {
    before = copy tuner
    run = Run {
      signs: [rng.chance(0.5), rng.chance(0.5)],
      first: if rng.below(100) < rate { none } else { u8(rng.below(256)) },
      second: if rng.below(100) < rate { none } else { u8(rng.below(256)) },
    }

    outcome = play(edit tuner, run)
    if before.current() != before.confirmed() and run.first is none {
      expect outcome == :undone and tuner.current() == before.confirmed()
    }

    if run.gap() is not none { has_real_pair = true }
    if not has_real_pair {
      expect tuner.noise() == before.noise() and tuner.influences() == before.influences()
    }

    if outcome != :recorded { has_real_pair = false }
  }
}
