// How far apart the two scores of a pair typically fall. Quartiles are used throughout, so that one
// wild score doesn't set the scale for all the others.

import bytes { Bytes }

// Only this many of the latest gaps count, since gaps change as the settings improve.
const nudge_memory = 32
const repeat_memory = 9

pub type Spread {
  pub readonly nudge_gaps: List<F64> = [],
  pub readonly repeat_gaps: List<F64> = [],
}
  claim @nudge_gaps.size <= 32 and @repeat_gaps.size <= 9

pub Spread is Bytes

// The gaps with one more at the end, and no more than the latest `limit` of them.
pub spec fn with_gap(gaps: [F64], difference: F64, limit: Size) -> [F64] {
  all = gaps + [difference.abs()]
  all[max(0, all.size - limit)..]
}

pub fn Spread.new() -> Spread { Spread {} }

pub fn Spread.is_in_range(self) -> Bool {
  @nudge_gaps.all(gap => gap > 0.0 and gap.is_finite())
    and @repeat_gaps.all(gap => gap >= 0.0 and gap.is_finite())
}

// Records the difference between the scores of two opposite nudges.
pub fn Spread.add_nudge(edit self, difference: F64) {
  claim identical(@repeat_gaps, old @repeat_gaps)
  claim identical(
    @nudge_gaps,
    if difference == 0.0 { old @nudge_gaps } else { with_gap(old @nudge_gaps, difference, 32) },
  )

  // Ties are left out, or a game that's mostly drawn would have a typical gap of 0.
  if difference != 0.0 { remember(edit @nudge_gaps, difference.abs(), nudge_memory) }
}

// Records the difference between two scores of the same settings.
pub fn Spread.add_repeat(edit self, difference: F64) {
  claim identical(@nudge_gaps, old @nudge_gaps)
  claim identical(@repeat_gaps, with_gap(old @repeat_gaps, difference, 9))

  remember(edit @repeat_gaps, difference.abs(), repeat_memory)
}

// The upper quartile of the gaps between opposite nudges, which is above 0. The median wouldn't do:
// two strong settings cancel in half of all pairs, and the other half would then look like
// outliers.
pub fn Spread.typical_gap(self) -> F64 {
  // While every nudge has tied or crashed, any unit will do.
  claim if @nudge_gaps.size == 0 { result == 1.0 }

  upper_quartile(@nudge_gaps) else 1.0
}

// The median gap between two scores of the same settings.
pub fn Spread.noise(self) -> F64? {
  measured = try median(@repeat_gaps)

  // Nudges are just as noisy and are run more often, so they're the first to show that it has
  // fallen.
  min(measured, median(@nudge_gaps) else measured)
}

// The noise that shortens a step. It's weighed against the typical gap, so it's 0 until that has
// been measured too.
pub fn Spread.step_noise(self) -> F64 {
  if @nudge_gaps.is_empty() { 0.0 } else { @noise() else 0.0 }
}

fn remember(edit gaps: List<F64>, gap: F64, limit: Int) {
  gaps.push(gap)
  if gaps.size > limit { _ = gaps.remove(0) }
}

pub fn median(gaps: [F64]) -> F64? { quartile(gaps, 2) }

pub fn upper_quartile(gaps: [F64]) -> F64? { quartile(gaps, 3) }

// Between two gaps this takes the lower, since an average would let an outlier in.
fn quartile(gaps: [F64], quarters: Int) -> F64? {
  if gaps.is_empty() { return none }
  gaps.sorted_by(gap => gap)[(gaps.size - 1) * quarters / 4]
}
