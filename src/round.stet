// Reads a finished round's pairs: their gaps, the nudges that have two real scores, and those that
// had a crash.

import ./ledger { Scored }
import ./options { Goal }
import ./spread { Spread }
import ./totals { Nudge }

// Adds the gap of each pair that has two real scores.
pub fn record_gaps(pairs: [Scored], edit gaps: Spread) {
  claim identical(gaps.nudge_gaps, nudge_gaps_after(pairs, old gaps.nudge_gaps))
  claim identical(gaps.repeat_gaps, repeat_gaps_after(pairs, old gaps.repeat_gaps))
  claim if all_crashed(pairs) { identical(gaps, old gaps) }

  for at, pair in pairs {
    // The claims hold of the pairs so far.
    invariant if all_crashed(pairs) { identical(gaps, old gaps) }
    invariant identical(gaps.nudge_gaps, nudge_gaps_after(pairs[..at], old gaps.nudge_gaps))
    invariant identical(gaps.repeat_gaps, repeat_gaps_after(pairs[..at], old gaps.repeat_gaps))

    difference = difference_in(pair) else continue
    if pair.plan is :nudge(_) { gaps.add_nudge(difference) } else { gaps.add_repeat(difference) }
  }
}

// Returns the nudges that have two real scores.
pub fn scored_nudges(pairs: [Scored]) -> List<Nudge> {
  claim identical(result, nudges_in(pairs))
  claim result.size <= pairs.size and if all_crashed(pairs) { result.size == 0 }
  claim every nudge in result {
    any pair in pairs {
      pair.plan is :nudge(signs) and signs.size == nudge.signs.size
    }
  }

  var nudges = List<Nudge>()
  for pair in pairs {
    :nudge(signs) = pair.plan else continue
    difference = difference_in(pair) else continue
    nudges.push(Nudge { signs, difference })
  }

  nudges
}

// Returns the nudges that had a crash, scored so that a crash loses by `gap`, and ties with
// another.
pub fn crashed_nudges(pairs: [Scored], goal: Goal, gap: F64) -> List<Nudge> {
  claim identical(result, crashes_in(pairs, goal, gap))
  claim every nudge in result {
    any pair in pairs {
      pair.plan is :nudge(signs) and signs.size == nudge.signs.size
    }
  }

  loss = if goal == :minimize { gap } else { -gap }
  var nudges = List<Nudge>()
  for pair in pairs {
    :nudge(signs) = pair.plan else continue
    difference = match (pair.first, pair.second) {
      (:real(_), :real(_)) => continue
      (:crash, :real(_)) => loss
      (:real(_), :crash) => -loss
      (:crash, :crash) => 0.0
    }

    nudges.push(Nudge { signs, difference })
  }

  nudges
}

// Returns the first score minus the second, or none if either crashed. A gap too large for a float
// becomes the largest float, which changes nothing once it's capped as an outlier.
fn difference_in(pair: Scored) -> F64? {
  (:real(first), :real(second)) = (pair.first, pair.second) else return none
  totals.saturated(first - second)
}

// The rest of this file is what the claims say of a round's pairs.

pub spec fn nudges_in(pairs: [Scored]) -> [Nudge] {
  last = pairs.last() else return []
  earlier = nudges_in(pairs[..pairs.size - 1])
  :nudge(signs) = last.plan else return earlier
  difference = lead(last) else return earlier
  earlier + [Nudge { signs, difference }]
}

// The nudges that had a crash, each as a loss for the crashed side by `gap`, or a tie if both did.
pub spec fn crashes_in(pairs: [Scored], goal: Goal, gap: F64) -> [Nudge] {
  last = pairs.last() else return []
  earlier = crashes_in(pairs[..pairs.size - 1], goal, gap)
  :nudge(signs) = last.plan else return earlier
  if lead(last) is not none { return earlier }

  is_tie = last.first is :crash and last.second is :crash
  is_first_higher = (last.first is :crash) == (goal == :minimize)
  earlier
    + [Nudge { signs, difference: if is_tie { 0.0 } else if is_first_higher { gap } else { -gap } }]
}

pub spec fn nudge_gaps_after(pairs: [Scored], gaps: [F64]) -> [F64] {
  last = pairs.last() else return gaps
  earlier = nudge_gaps_after(pairs[..pairs.size - 1], gaps)
  difference = lead(last) else return earlier
  if last.plan is :nudge(_) and difference != 0.0 {
    spread.with_gap(earlier, difference, 32)
  } else {
    earlier
  }
}

pub spec fn repeat_gaps_after(pairs: [Scored], gaps: [F64]) -> [F64] {
  last = pairs.last() else return gaps
  earlier = repeat_gaps_after(pairs[..pairs.size - 1], gaps)
  difference = lead(last) else return earlier
  if last.plan is :nudge(_) { earlier } else { spread.with_gap(earlier, difference, 9) }
}

pub spec fn all_crashed(pairs: [Scored]) -> Bool {
  every pair in pairs { pair.first is :crash or pair.second is :crash }
}

// Is none if either trial crashed.
spec fn lead(pair: Scored) -> F64? {
  (:real(first), :real(second)) = (pair.first, pair.second) else return none
  (first - second).clamp(-F64.max_value(), F64.max_value())
}
