// Adds up a round's nudges, and turns the totals into a step for every setting.

// No nudge counts for more than this many units, whether in a step, a p-value or a slope. So one
// wild score can't throw the settings across their ranges, or swamp what's been measured.
const largest_gap = 3.0

// The difference is the first score minus the second, and the first trial went up where the sign is
// true.
pub data Nudge { signs: List<Bool>, difference: F64 }

// The difference in units of this size, up to the limit.
fn Nudge.gap(self, unit: F64) -> F64 { (@difference / unit).clamp(-largest_gap, largest_gap) }

// The same, but as one setting's upper trial minus its lower.
pub fn Nudge.pull(self, index: Size, unit: F64) -> F64 {
  proved require index < @signs.size

  gap = @gap(unit)
  if @signs[index] { gap } else { -gap }
}

// The unit here is the typical gap, which makes the tuning independent of the scores' own unit.
pub data Totals {
  pairs: Int,
  typical_gap: F64,
  // For each setting, the scores with it nudged up minus those with it nudged down.
  pulls: List<F64>,
  // The sum of the squares of the pairs' gaps.
  squares: F64,
}

// The widths only say which settings were nudged. One that wasn't had no part in any gap.
pub fn Totals.of(nudges: [Nudge], widths: [F64], typical_gap: F64) -> Totals {
  proved require every nudge in nudges { nudge.signs.size == widths.size }
  claim result.add_up(nudges, widths, typical_gap)

  var pulls = List.filled(widths.size, 0.0), squares = 0.0
  for nudge in nudges {
    gap = nudge.gap(typical_gap)
    squares += gap * gap
    for i, width in widths {
      if width > 0.0 { pulls[i] += nudge.pull(i, typical_gap) }
    }
  }

  Totals { pairs: nudges.size, typical_gap, pulls, squares }
}

// Returns a step uphill for each setting, as a fraction of its range. If every pair favors one side
// by the typical gap and there's no noise, the step is `size` full nudges. Noise makes it shorter,
// down to half of that when it's as large as the gap.
pub fn Totals.steps(self, full_widths: [F64], size: F64, noise: F64) -> List<F64> {
  proved require full_widths.size == @pulls.size
  claim result.size == @pulls.size

  gain = size / (1.0 + noise / @typical_gap)

  // In this order only the last product can overflow, so an infinity is never multiplied by 0.
  List.filled_by(@pulls.size, i => gain / 2.0 * full_widths[i] * (@pulls[i] / F64(@pairs)))
}

// A score may be as large as a float can be. An infinity would go on to turn averages into NaN.
pub fn saturated(number: F64) -> F64 { number.clamp(-F64.max_value(), F64.max_value()) }

// Whether the totals have exactly one term for each of these nudges.
pub spec fn Totals.add_up(self, nudges: [Nudge], widths: [F64], typical_gap: F64) -> Bool {
  @pairs == nudges.size
    and identical(@typical_gap, typical_gap)
    and identical(@squares, total_squares(nudges, typical_gap))
    and @pulls.size == widths.size
    and every i, pull in @pulls {
      identical(pull, if widths[i] > 0.0 { total_pull(nudges, i, typical_gap) } else { 0.0 })
    }
}

pub spec fn total_squares(nudges: [Nudge], unit: F64) -> F64 {
  last = nudges.last() else return 0.0
  gap = capped_gap(last, unit)
  total_squares(nudges[..nudges.size - 1], unit) + gap * gap
}

pub spec fn total_pull(nudges: [Nudge], index: Int, unit: F64) -> F64 {
  last = nudges.last() else return 0.0
  gap = capped_gap(last, unit)
  total_pull(nudges[..nudges.size - 1], index, unit)
    + if last.signs.get(index) == true { gap } else { -gap }
}

spec fn capped_gap(nudge: Nudge, unit: F64) -> F64 { (nudge.difference / unit).clamp(-3.0, 3.0) }
