// How far apart the two scores of a pair typically fall. Medians are used throughout, so that the
// score of a crashed trial doesn't set the scale for all the others.

// Only this many of the latest gaps count, since gaps change as the settings improve.
const nudge_memory = 32
const repeat_memory = 9

pub type Spread { nudge_gaps: List<F64> = [], repeat_gaps: List<F64> = [] }

pub fn Spread.new() -> Spread { Spread {} }

// Records the difference between the scores of two opposite nudges.
pub fn Spread.add_nudge(edit self, difference: F64) {
  // Ties are left out, or a game that's mostly drawn would have a typical gap of 0.
  if difference != 0.0 { remember(edit @nudge_gaps, difference.abs(), nudge_memory) }
}

// Records the difference between two scores of the same settings.
pub fn Spread.add_repeat(edit self, difference: F64) {
  remember(edit @repeat_gaps, difference.abs(), repeat_memory)
}

// The typical gap between opposite nudges, which is above 0. It's none while every pair has tied.
pub fn Spread.typical_gap(self) -> F64? { median(@nudge_gaps) }

// The typical gap between two scores of the same settings.
pub fn Spread.noise(self) -> F64? {
  measured = try median(@repeat_gaps)

  // Nudges are just as noisy and are run more often, so they're the first to show that it has
  // fallen.
  min(measured, @typical_gap() else measured)
}

fn remember(edit gaps: List<F64>, gap: F64, limit: Int) {
  gaps.push(gap)
  if gaps.size > limit { _ = gaps.remove(0) }
}

// Of two middle values this takes the lower, since an average would let an outlier in.
fn median(gaps: [F64]) -> F64? {
  if gaps.is_empty() { return none }
  gaps.sorted_by(gap => gap)[(gaps.size - 1) / 2]
}
