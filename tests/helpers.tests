// What the tests of whole runs share.

import knobs { Entry, Options, Setting, Tuner, Values }
import random

// Runs a number of pairs, and returns the tuner.
pub fn tune(
  settings: [Setting],
  pairs: Int,
  seed: Int,
  cost: fn(Values, edit random.Rng) -> F64,
  options: Options = Options {},
) -> Tuner {
  var tuner = Tuner.new(settings, :minimize, options), rng = random.new(seed)
  for _ in 0..pairs {
    pair = tuner.next_pair(settings.map(_ => rng.chance(0.5))) else panic("no score is owed")
    _ = tuner.report(pair.id, :first, cost(pair.first, edit rng))
    _ = tuner.report(pair.id, :second, cost(pair.second, edit rng))
  }

  tuner
}

// Settings from 0 to 1.
pub fn dials(count: Int, start: F64 = 0.5) -> List<Setting> {
  List.filled_by(count, i => Setting.real("x{i}", 0.0, 1.0, start))
}

// The sum of the dials' squared distances from their best value.
pub fn squares_from(best: F64, entries: [Entry]) -> F64 {
  var total = 0.0
  for entry in entries {
    :real(x) = entry.value else panic("dials are real")
    total += (x - best).powi(2)
  }

  total
}

// Whether at least 18 of 20 seeds give a good run.
pub fn nearly_always<E>(is_good: fn(Int) -> Bool fails E) -> Bool fails E {
  var good = 0
  for seed in 0..20 {
    if is_good(seed) { good += 1 }
  }

  good >= 18
}
