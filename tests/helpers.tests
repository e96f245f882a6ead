// What the tests of whole runs share.

import knobs { BadSetting, Entry, Goal, Options, Outcome, Pair, Setting, Side, Tuner, Values }
import random

// Reports a score, or for none a crash.
pub fn report_trial(edit tuner: Tuner, id: Int, side: Side, score: F64?) -> Outcome {
  if score is some(real) { tuner.report(id, side, real) } else { tuner.report_crash(id, side) }
}

// Settings from 0 to 1.
pub fn dials(count: Int, start: F64 = 0.5) -> List<Setting> {
  List.filled_by(count, i => Setting.real("x{i}", 0.0, 1.0, start))
}

// The sum of the dials' squared distances from their best value.
pub fn squares_from(best: F64, entries: [Entry]) -> F64 {
  var total = 0.0
  for entry in entries {
    :real(x) = entry.value else panic("dials are real")
    total += (x - best).powi(2)
  }

  total
}

// Saves a tuner, and returns the one that's resumed from that text.
pub fn restarted(tuner: Tuner) -> Tuner { Tuner.resume(tuner.save()) }

// Calls a tuner, and may restart it after every call.
pub data Caller { tuner: Tuner, always_restarts: Bool }

pub fn Caller.new(
  settings: [Setting],
  options: Options = Options {},
  goal: Goal = :minimize,
  always_restarts: Bool = false,
) -> Caller {
  Caller { tuner: Tuner.new(settings, goal, options), always_restarts }
}

pub fn Caller.restart(edit self) { @tuner = restarted(@tuner) }

fn Caller.end_call(edit self) {
  if @always_restarts { @restart() }
}

pub fn Caller.pair(edit self, signs: [Bool]) -> Pair {
  pair = @tuner.next_pair(signs) else panic("the round has room")
  @end_call()
  pair
}

// A score of none is a crash.
pub fn Caller.report(edit self, id: Int, side: Side, score: F64?) -> Outcome {
  outcome = report_trial(edit @tuner, id, side, score)
  @end_call()
  outcome
}

pub fn Caller.score(edit self, id: Int, first: F64?, second: F64?) -> Outcome {
  expect @report(id, :first, first) == :recorded
  @report(id, :second, second)
}

pub fn Caller.revise(edit self, settings: [Setting], options: Options? = none) {
  @tuner.revise(settings, options)
  @end_call()
}

// Runs a number of pairs with random signs, and returns the last outcome. A score of none is a
// crash.
pub fn Caller.play<E>(
  edit self,
  pairs: Int,
  edit rng: random.Rng,
  score: fn(Values, edit random.Rng) -> F64? fails E,
) -> Outcome {
  count = @tuner.current().entries.size
  var outcome = Outcome.recorded
  for _ in 0..pairs {
    pair = @pair(List.filled_by(count, _ => rng.chance(0.5)))
    first = score(pair.first, edit rng)
    outcome = @score(pair.id, first, score(pair.second, edit rng))
  }

  outcome
}

// Plays pairs whose scores are a cost plus normal noise.
pub fn Caller.run<E>(
  edit self,
  pairs: Int,
  noise: F64,
  edit rng: random.Rng,
  cost: fn(Values) -> F64? fails E,
) -> Outcome {
  @play(pairs, edit rng, (values, edit same_rng) => (try cost(values)) + noise * same_rng.normal())
}

// Plays a new run, and returns its tuner.
pub fn tune<E>(
  settings: [Setting],
  pairs: Int,
  seed: Int,
  score: fn(Values, edit random.Rng) -> F64? fails E,
  options: Options = Options {},
) -> Tuner {
  var caller = Caller.new(settings, options), rng = random.new(seed)
  _ = caller.play(pairs, edit rng, score)
  caller.tuner
}

// Counts the good runs among 20 seeds. The first `restarted_seeds` are also run with a restart
// after every call, and have to end in the same way.
pub fn good_runs<E>(
  settings: [Setting],
  is_good: fn(edit Caller, edit random.Rng) -> Bool fails E,
  restarted_seeds: Int = 1,
) -> Int fails E | BadSetting {
  var good = 0
  for seed in 0..20 {
    var caller = Caller.new(settings), rng = random.new(seed)
    was_good = is_good(edit caller, edit rng)
    if was_good { good += 1 }
    if seed < restarted_seeds {
      var restarting = Caller.new(settings, always_restarts: true), same_rng = random.new(seed)
      was_good_restarting = is_good(edit restarting, edit same_rng)
      expect was_good_restarting == was_good and restarting.tuner.save() == caller.tuner.save()
    }
  }

  good
}

// A dial x at 0.5, whose five repeats have tied. Pairs 6 and 7 are out, and 6 has its first score.
pub fn in_first_round(always_restarts: Bool) -> Caller {
  settings = [Setting.real("x", 0.0, 1.0, 0.5)]
  var caller = Caller.new(settings, Options { pairs_per_move: 2 }, :minimize, always_restarts)
  for _ in 0..5 {
    expect caller.score(caller.pair([true]).id, 5.0, 5.0) == :recorded
  }

  expect caller.pair([true]).id == 6 and caller.pair([false]).id == 7
  expect caller.report(6, :first, 6.5) == :recorded
  caller
}

// Goes on from in_first_round, until x has moved to 0.35 and that's still to be confirmed.
pub fn after_first_move(always_restarts: Bool) -> Caller {
  var caller = in_first_round(always_restarts)
  caller.restart()
  expect caller.report(6, :second, 3.5) == :recorded and caller.score(7, 3.5, 6.5) == :moved
  caller
}

// A pair's purpose, and one real setting's two values to four places.
pub fn tried(pair: Pair?, name: Str = "x") -> Text {
  found = pair else return "none"
  "{found.purpose.name} {found.first.real(name).to_fixed(4)} {found.second.real(name).to_fixed(4)}"
}
