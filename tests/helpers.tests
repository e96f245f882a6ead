// What the tests of whole runs share.

import codec
import knobs {
  BadSetting, Entry, Goal, Influence, Options, Outcome, Pair, Setting, Side, Tuner, Values,
}
import random

pub type Percent = Int where 0 <= it <= 100

pub const one_pair = Options { pairs_per_move: 1 }

// Reports a score, or for none a crash.
pub fn report_trial(edit tuner: Tuner, id: Int, side: Side, score: F64?) -> Outcome {
  if score is some(real) { tuner.report(id, side, real) } else { tuner.report_crash(id, side) }
}

// Settings from 0 to 1.
pub fn dials(count: Int, start: F64 = 0.5) -> List<Setting> {
  List.filled_by(count, i => Setting.real("x{i}", 0.0, 1.0, start))
}

// The sum of the dials' squared distances from their best value.
pub fn squares_from(best: F64, entries: [Entry]) -> F64 {
  var total = 0.0
  for entry in entries {
    :real(x) = entry.value else panic("dials are real")
    total += (x - best).powi(2)
  }

  total
}

// How far the first eight settings, which are dials, are from their best value of 0.2.
pub fn loss(values: Values) -> F64 { squares_from(0.2, values.entries[..8]) }

// The mean of the dials' squared distances from `best`, wherever they are among the settings.
pub fn mean_loss(best: F64, values: Values) -> F64 {
  entries = values.entries.filter(entry => entry.name.starts_with("x"))
  squares_from(best, entries) / F64(entries.size)
}

pub fn influence_of(tuner: Tuner, name: Str) -> Influence {
  tuner.influences().first_where(found => found.name == name) else panic("it's listed")
}

// The bytes inside a save.
pub fn contents_of(save: Str) -> List<u8> {
  codec.from_base64(save.split(':').list()[2]) else panic("a save's third part is base64")
}

// Saves a tuner, and returns the one that's resumed from that text.
pub fn restarted(tuner: Tuner) -> Tuner { Tuner.resume(tuner.save()) }

// Calls a tuner, and may restart it after every call.
pub data Caller { tuner: Tuner, always_restarts: Bool }

pub fn Caller.new(
  settings: [Setting],
  options: Options = Options {},
  goal: Goal = :minimize,
  always_restarts: Bool = false,
) -> Caller {
  Caller { tuner: Tuner.new(settings, goal, options), always_restarts }
}

pub fn Caller.restart(edit self) { @tuner = restarted(@tuner) }

fn Caller.end_call(edit self) {
  if @always_restarts { @restart() }
}

pub fn Caller.pair(edit self, signs: [Bool]) -> Pair {
  pair = @tuner.next_pair(signs) else panic("the round has room")
  @end_call()
  pair
}

// A score of none is a crash.
pub fn Caller.report(edit self, id: Int, side: Side, score: F64?) -> Outcome {
  outcome = report_trial(edit @tuner, id, side, score)
  @end_call()
  outcome
}

pub fn Caller.score(edit self, id: Int, first: F64?, second: F64?) -> Outcome {
  expect @report(id, :first, first) == :recorded
  @report(id, :second, second)
}

pub fn Caller.revise(edit self, settings: [Setting], options: Options? = none) {
  @tuner.revise(settings, options)
  @end_call()
}

// Runs a number of pairs with random signs, and returns the last outcome. A score of none is a
// crash.
pub fn Caller.play<E>(
  edit self,
  pairs: Int,
  edit rng: random.Rng,
  score: fn(Values, edit random.Rng) -> F64? fails E,
) -> Outcome {
  count = @tuner.current().entries.size
  var outcome = Outcome.recorded
  for _ in 0..pairs {
    pair = @pair(List.filled_by(count, _ => rng.chance(0.5)))
    first = score(pair.first, edit rng)
    outcome = @score(pair.id, first, score(pair.second, edit rng))
  }

  outcome
}

// Plays pairs whose scores are a cost plus normal noise.
pub fn Caller.run<E>(
  edit self,
  pairs: Int,
  noise: F64,
  edit rng: random.Rng,
  cost: fn(Values) -> F64? fails E,
) -> Outcome {
  @play(pairs, edit rng, (values, edit same_rng) => (try cost(values)) + noise * same_rng.normal())
}

// Plays a new run, and returns its tuner.
pub fn tune<E>(
  settings: [Setting],
  pairs: Int,
  seed: Int,
  score: fn(Values, edit random.Rng) -> F64? fails E,
  options: Options = Options {},
) -> Tuner {
  var caller = Caller.new(settings, options), rng = random.new(seed)
  _ = caller.play(pairs, edit rng, score)
  caller.tuner
}

// Counts the good runs among 20 seeds. The first `restarted_seeds` are also run with a restart
// after every call, and have to end in the same way.
pub fn good_runs<E>(
  settings: [Setting],
  is_good: fn(edit Caller, edit random.Rng) -> Bool fails E,
  restarted_seeds: Int = 1,
) -> Int fails E | BadSetting {
  var good = 0
  for seed in 0..20 {
    var caller = Caller.new(settings), rng = random.new(seed)
    was_good = is_good(edit caller, edit rng)
    if was_good { good += 1 }
    if seed < restarted_seeds {
      var restarting = Caller.new(settings, always_restarts: true), same_rng = random.new(seed)
      was_good_restarting = is_good(edit restarting, edit same_rng)
      expect was_good_restarting == was_good and restarting.tuner.save() == caller.tuner.save()
    }
  }

  good
}

// Returns a new run whose five repeats have each had these scores. Unless it's told which, it's
// tried both with and without a restart after every call.
pub fn after_repeats(
  settings: [Setting],
  options: Options = Options {},
  goal: Goal = :minimize,
  scores: (F64?, F64?) = (5.0, 5.0),
  always_restarts: Bool? = none,
) -> Caller {
  var caller = Caller.new(settings, options, goal, always_restarts else each(false, true))
  for _ in 0..5 {
    pair = caller.pair(settings.map(_ => true))
    expect pair.purpose == :repeat
    for values in [pair.first, pair.second] {
      expect values.entries.map(entry => entry.value) == settings.map(setting => setting.start)
    }

    expect caller.score(pair.id, scores.0, scores.1) == :recorded
  }

  caller
}

// A dial x at 0.5, whose five repeats have tied. Pairs 6 and 7 are out, and 6 has its first score.
pub fn in_first_round(always_restarts: Bool) -> Caller {
  (settings, options) = ([Setting.real("x", 0.0, 1.0, 0.5)], Options { pairs_per_move: 2 })
  var caller = after_repeats(settings, options, always_restarts: always_restarts)
  expect caller.pair([true]).id == 6 and caller.pair([false]).id == 7
  expect caller.report(6, :first, 6.5) == :recorded
  caller
}

// Goes on from in_first_round, until x has moved to 0.35 and that's still to be confirmed.
pub fn after_first_move(always_restarts: Bool) -> Caller {
  var caller = in_first_round(always_restarts)
  caller.restart()
  expect caller.report(6, :second, 3.5) == :recorded and caller.score(7, 3.5, 6.5) == :moved
  caller
}

// A pair's purpose, and one setting's two values. Real ones are given to four places.
pub fn tried(pair: Pair?, name: Str = "x") -> Text {
  found = pair else return "none"
  "{found.purpose.name} {shown(found.first, name)} {shown(found.second, name)}"
}

fn shown(values: Values, name: Str) -> Text {
  match values.get(name) else panic("no setting is named {name}") {
    :real(number) => number.to_fixed(4)
    :whole(number) => "{number}"
  }
}
