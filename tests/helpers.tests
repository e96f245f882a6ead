// What the tests of whole runs share.

import knobs { Entry, Options, Outcome, Setting, Side, Tuner, Values }
import random

// Reports a score, or for none a crash.
pub fn report_trial(edit tuner: Tuner, id: Int, side: Side, score: F64?) -> Outcome {
  if score is some(real) { tuner.report(id, side, real) } else { tuner.report_crash(id, side) }
}

// Runs a number of pairs, and returns the tuner. A cost of none is a crash.
pub fn tune(
  settings: [Setting],
  pairs: Int,
  seed: Int,
  cost: fn(Values, edit random.Rng) -> F64?,
  options: Options = Options {},
) -> Tuner {
  var tuner = Tuner.new(settings, :minimize, options), rng = random.new(seed)
  for _ in 0..pairs {
    pair = tuner.next_pair(settings.map(_ => rng.chance(0.5))) else panic("no score is owed")
    _ = report_trial(edit tuner, pair.id, :first, cost(pair.first, edit rng))
    _ = report_trial(edit tuner, pair.id, :second, cost(pair.second, edit rng))
  }

  tuner
}

// Settings from 0 to 1.
pub fn dials(count: Int, start: F64 = 0.5) -> List<Setting> {
  List.filled_by(count, i => Setting.real("x{i}", 0.0, 1.0, start))
}

// The sum of the dials' squared distances from their best value.
pub fn squares_from(best: F64, entries: [Entry]) -> F64 {
  var total = 0.0
  for entry in entries {
    :real(x) = entry.value else panic("dials are real")
    total += (x - best).powi(2)
  }

  total
}

// Whether at least 18 of 20 seeds give a good run.
pub fn nearly_always<E>(is_good: fn(Int) -> Bool fails E) -> Bool fails E {
  var good = 0
  for seed in 0..20 {
    if is_good(seed) { good += 1 }
  }

  good >= 18
}
