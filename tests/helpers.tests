// What the tests of whole runs share.

import knobs {
  BadSetting, Entry, LookupError, Options, Outcome, Pair, Setting, Side, Tuner, Values,
}
import random

// Reports a score, or for none a crash.
pub fn report_trial(edit tuner: Tuner, id: Int, side: Side, score: F64?) -> Outcome {
  if score is some(real) { tuner.report(id, side, real) } else { tuner.report_crash(id, side) }
}

// Runs a number of pairs, and returns the tuner. A cost of none is a crash.
pub fn tune(
  settings: [Setting],
  pairs: Int,
  seed: Int,
  cost: fn(Values, edit random.Rng) -> F64?,
  options: Options = Options {},
) -> Tuner {
  var tuner = Tuner.new(settings, :minimize, options), rng = random.new(seed)
  for _ in 0..pairs {
    pair = tuner.next_pair(settings.map(_ => rng.chance(0.5))) else panic("no score is owed")
    _ = report_trial(edit tuner, pair.id, :first, cost(pair.first, edit rng))
    _ = report_trial(edit tuner, pair.id, :second, cost(pair.second, edit rng))
  }

  tuner
}

// Settings from 0 to 1.
pub fn dials(count: Int, start: F64 = 0.5) -> List<Setting> {
  List.filled_by(count, i => Setting.real("x{i}", 0.0, 1.0, start))
}

// The sum of the dials' squared distances from their best value.
pub fn squares_from(best: F64, entries: [Entry]) -> F64 {
  var total = 0.0
  for entry in entries {
    :real(x) = entry.value else panic("dials are real")
    total += (x - best).powi(2)
  }

  total
}

// Whether at least 18 of 20 seeds give a good run.
pub fn nearly_always<E>(is_good: fn(Int) -> Bool fails E) -> Bool fails E {
  var good = 0
  for seed in 0..20 {
    if is_good(seed) { good += 1 }
  }

  good >= 18
}

// Saves a tuner, and returns the one that's resumed from that text.
pub fn restarted(tuner: Tuner) -> Tuner { Tuner.resume(tuner.save()) }

// Calls a tuner, and may restart it after every call.
pub data Caller { tuner: Tuner, always_restarts: Bool }

pub fn Caller.restart(edit self) { @tuner = restarted(@tuner) }

fn Caller.end_call(edit self) {
  if @always_restarts { @restart() }
}

pub fn Caller.pair(edit self, signs: [Bool]) -> Pair {
  pair = @tuner.next_pair(signs) else panic("the round has room")
  @end_call()
  pair
}

// A score of none is a crash.
pub fn Caller.report(edit self, id: Int, side: Side, score: F64?) -> Outcome {
  outcome = report_trial(edit @tuner, id, side, score)
  @end_call()
  outcome
}

pub fn Caller.score(edit self, id: Int, first: F64?, second: F64?) -> Outcome {
  expect @report(id, :first, first) == :recorded
  @report(id, :second, second)
}

pub fn Caller.revise(edit self, settings: [Setting], options: Options? = none) {
  @tuner.revise(settings, options)
  @end_call()
}

// Runs a number of pairs with random signs, and returns the last outcome. A cost of none is a
// crash.
pub fn Caller.run(
  edit self,
  pairs: Int,
  noise: F64,
  edit rng: random.Rng,
  cost: fn(Values) -> F64? fails LookupError,
) -> Outcome {
  var outcome = Outcome.recorded
  for _ in 0..pairs {
    pair = @pair(@tuner.current().entries.map(_ => rng.chance(0.5)))
    first = cost(pair.first).map(score => score + noise * rng.normal())
    outcome = @score(pair.id, first, cost(pair.second).map(score => score + noise * rng.normal()))
  }

  outcome
}

// Counts the good runs among 20 seeds. The first is also run with a restart after every call, and
// has to end in the same way.
pub fn good_runs<E>(
  settings: [Setting],
  is_good: fn(edit Caller, edit random.Rng) -> Bool fails E,
) -> Int fails E | BadSetting {
  var good = 0
  for seed in 0..20 {
    var caller = Caller { tuner: Tuner.new(settings, :minimize), always_restarts: false }
    var restarting = Caller { ..caller, always_restarts: true }
    var rng = random.new(seed), same_rng = random.new(seed)
    if is_good(edit caller, edit rng) { good += 1 }
    if seed == 0 {
      _ = is_good(edit restarting, edit same_rng)
      expect restarting.tuner.save() == caller.tuner.save()
    }
  }

  good
}

// A dial x at 0.5, whose five repeats have tied. Pairs 6 and 7 are out, and 6 has its first score.
pub fn in_first_round(always_restarts: Bool) -> Caller {
  tuner = Tuner.new([Setting.real("x", 0.0, 1.0, 0.5)], :minimize, Options { pairs_per_move: 2 })
  var caller = Caller { tuner, always_restarts }
  for _ in 0..5 {
    expect caller.score(caller.pair([true]).id, 5.0, 5.0) == :recorded
  }

  expect caller.pair([true]).id == 6 and caller.pair([false]).id == 7
  expect caller.report(6, :first, 6.5) == :recorded
  caller
}

// Goes on from in_first_round, until x has moved to 0.35 and that's still to be confirmed.
pub fn after_first_move(always_restarts: Bool) -> Caller {
  var caller = in_first_round(always_restarts)
  caller.restart()
  expect caller.report(6, :second, 3.5) == :recorded and caller.score(7, 3.5, 6.5) == :moved
  caller
}

// A pair's purpose, and one real setting's two values to four places.
pub fn tried(pair: Pair?, name: Str = "x") -> Text {
  found = pair else return "none"
  "{found.purpose.name} {found.first.real(name).to_fixed(4)} {found.second.real(name).to_fixed(4)}"
}
