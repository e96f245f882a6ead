// Works out each setting's slope in one round, and limits what a wild score can add to it.
//
// A step limits each gap by the run's *typical* gap. That wouldn't do for a slope, since it may
// come from rounds in which the setting was held or had another range. So a slope limits each gap
// by the one that's *expected* for its own setting.

import ./spread { Spread, median, upper_quartile }
import ./totals { Nudge, saturated }

// What a round has measured. Nudges that had a crash are left out.
pub type Measured {
  pub readonly nudges: [Nudge],
  pub readonly tried_widths: List<F64>,
  pub readonly typical_gap: F64,
  // The gaps that the typical gap comes from, which end with this round's.
  recent_gaps: [F64],
  // The median of this round's gaps, ties included.
  median_gap: F64,
}

// The spread must have this round's gaps already.
pub fn Measured.new(nudges: [Nudge], take tried_widths: List<F64>, gaps: Spread) -> Measured {
  claim result.is_of(nudges, old tried_widths, gaps)

  Measured {
    nudges,
    tried_widths,
    typical_gap: gaps.typical_gap(),
    recent_gaps: gaps.nudge_gaps,
    median_gap: median_gap_of(nudges),
  }
}

fn median_gap_of(nudges: [Nudge]) -> F64 {
  median(nudges.map(nudge => nudge.difference.abs())) else 0.0
}

// Returns the average of the round's slopes for one setting, in score per whole range. It's given
// the setting's average before this round, and the number of pairs behind that.
pub fn Measured.slope(self, index: Size, earlier_slope: F64, earlier_pairs: Size) -> F64 {
  proved require index < @tried_widths.size, every nudge in @nudges { index < nudge.signs.size }
  claim identical(result, @average_slope(index, earlier_slope, earlier_pairs))

  width = @tried_widths[index]
  expected = @expected_gap(width, earlier_slope, earlier_pairs)
  if width <= 0.0 or expected <= 0.0 { return 0.0 }

  var pull = 0.0
  for at, nudge in @nudges {
    invariant identical(pull, totals.total_pull(@nudges[..at], index, expected))

    pull += nudge.pull(index, expected)
  }

  // Dividing by a tiny width any earlier could overflow, even where the slope itself is small.
  saturated(pull / F64(@nudges.size) * expected / width)
}

// The largest gap that's suggested by the setting's own pairs, by its slope so far, or by this
// round.
fn Measured.expected_gap(self, width: F64, earlier_slope: F64, earlier_pairs: Size) -> F64 {
  own_gaps = @recent_gaps.last_items(earlier_pairs + @nudges.size)

  // A single gap may be wild, and says nothing.
  if own_gaps.size < 2 { return @median_gap }

  // Sorting the same gaps again for every setting would be slow.
  by_own_pairs = if own_gaps.size == @recent_gaps.size {
    @typical_gap
  } else {
    upper_quartile(own_gaps) else panic("there are gaps")
  }

  by_slope = saturated(earlier_slope.abs() * width)

  // A lone pair is its own median, however wild it is.
  by_round = if @nudges.size > 1 { @median_gap } else { 0.0 }
  max(max(by_own_pairs, by_slope), by_round)
}

pub spec fn Measured.is_of(self, nudges: [Nudge], tried_widths: [F64], gaps: Spread) -> Bool {
  identical(@nudges, nudges)
    and identical(@tried_widths, tried_widths)
    and identical(@typical_gap, gaps.typical_gap())
    and identical(@recent_gaps, gaps.nudge_gaps)
    and identical(@median_gap, median_gap_of(@nudges))
}

// The average that has exactly one term for each of the nudges.
pub spec fn Measured.average_slope(
  self,
  index: Size,
  earlier_slope: F64,
  earlier_pairs: Size,
) -> F64 {
  width = @tried_widths.get(index) else return 0.0
  expected = @expected_gap(width, earlier_slope, earlier_pairs)
  if width <= 0.0 or expected <= 0.0 { return 0.0 }
  saturated(totals.total_pull(@nudges, index, expected) / F64(@nudges.size) * expected / width)
}
