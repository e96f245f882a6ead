// Turns a round of scored nudges into a slope and a step for every setting.

// No pair counts for more than this many typical gaps, so that one wild score can't throw the
// settings across their ranges.
const largest_gap = 3.0

// The difference is the first score minus the second, and the first trial went up where the sign is
// true.
pub data Nudge { signs: List<Bool>, difference: F64 }

// Scores are counted in typical gaps here, which makes the tuning independent of their unit.
pub data Round {
  pairs: Int,
  typical_gap: F64,
  // The width of each setting's bracket, as a fraction of its range. It's the tried one for a
  // slope, and the full one for a step.
  widths: List<F64>,
  // For each setting, the scores with it nudged up minus those with it nudged down.
  pulls: List<F64>,
  // The sum of the squares of the pairs' gaps.
  squares: F64,
} where pulls.size == widths.size

// Whether the round's totals have exactly one term for each of these nudges.
pub spec fn Round.adds_up(self, nudges: [Nudge]) -> Bool {
  @pairs == nudges.size
    and identical(@squares, total_squares(nudges, @typical_gap))
    and every i, pull in @pulls {
      identical(pull, if @widths[i] > 0.0 { total_pull(nudges, i, @typical_gap) } else { 0.0 })
    }
}

spec fn total_squares(nudges: [Nudge], typical_gap: F64) -> F64 {
  last = nudges.last() else return 0.0
  gap = capped_gap(last, typical_gap)
  total_squares(nudges[..nudges.size - 1], typical_gap) + gap * gap
}

spec fn total_pull(nudges: [Nudge], index: Int, typical_gap: F64) -> F64 {
  last = nudges.last() else return 0.0
  gap = capped_gap(last, typical_gap)
  total_pull(nudges[..nudges.size - 1], index, typical_gap)
    + if last.signs.get(index) == true { gap } else { -gap }
}

spec fn capped_gap(nudge: Nudge, typical_gap: F64) -> F64 {
  (nudge.difference / typical_gap).clamp(-3.0, 3.0)
}

pub fn Round.of(nudges: [Nudge], take widths: List<F64>, typical_gap: F64) -> Round {
  proved require every nudge in nudges { nudge.signs.size == widths.size }
  claim identical(result.widths, old widths) and identical(result.typical_gap, typical_gap)
  claim result.adds_up(nudges)

  var pulls = List.filled(widths.size, 0.0), squares = 0.0
  for nudge in nudges {
    gap = (nudge.difference / typical_gap).clamp(-largest_gap, largest_gap)
    squares += gap * gap
    for i, width in widths {
      // A setting that was the same in both trials had no part in their difference.
      if width > 0.0 {
        pulls[i] += if nudge.signs[i] { gap } else { -gap }
      }
    }
  }

  Round { pairs: nudges.size, typical_gap, widths, pulls, squares }
}

// Returns the average of the pairs' slopes for one setting, in score per whole range. Each gap is
// capped as a round's are, but in units of `usual_gap`.
pub fn average(nudges: [Nudge], index: Size, width: F64, usual_gap: F64) -> F64 {
  proved require every nudge in nudges { index < nudge.signs.size }
  claim identical(result, average_of(nudges, index, width, usual_gap))

  if width <= 0.0 or usual_gap <= 0.0 { return 0.0 }

  var pull = 0.0
  for at, nudge in nudges {
    invariant identical(pull, total_pull(nudges[..at], index, usual_gap))

    gap = (nudge.difference / usual_gap).clamp(-largest_gap, largest_gap)
    pull += if nudge.signs[index] { gap } else { -gap }
  }

  // Dividing by a tiny width any earlier could overflow, even where the slope itself is small.
  saturated(pull / F64(nudges.size) * usual_gap / width)
}

// The average that has exactly one term for each of these nudges.
pub spec fn average_of(nudges: [Nudge], index: Int, width: F64, usual_gap: F64) -> F64 {
  if width <= 0.0 or usual_gap <= 0.0 { return 0.0 }
  saturated(total_pull(nudges, index, usual_gap) / F64(nudges.size) * usual_gap / width)
}

// Returns a step uphill for each setting, as a fraction of its range. If every pair favors one side
// by the typical gap and there's no noise, the step is `size` nudges. Noise makes it shorter, down
// to half of that when it's as large as the gap.
pub fn Round.steps(self, size: F64, noise: F64) -> List<F64> {
  claim result.size == @widths.size

  gain = size / (1.0 + noise / @typical_gap)

  // In this order only the last product can overflow, so an infinity is never multiplied by 0.
  List.filled_by(@widths.size, i => gain / 2.0 * @widths[i] * (@pulls[i] / F64(@pairs)))
}

// Subtracts two finite scores. A gap too large for a float becomes the largest float, which changes
// nothing once it's capped as an outlier.
pub fn difference(first: F64, second: F64) -> F64 { saturated(first - second) }

// A score may be as large as a float can be. An infinity would go on to turn averages into NaN.
pub fn saturated(number: F64) -> F64 { number.clamp(-F64.max_value(), F64.max_value()) }
