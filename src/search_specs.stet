// The terms that the claims use of a search. They say again what the code does, and are kept apart
// from it so that one slip can't change both.

part of search

pub spec fn Search.has_declarations_of(self, other: Search) -> Bool {
  identical(@settings, other.settings)
    and @goal == other.goal
    and identical(@options, other.options)
}

// Whether the goal, the recent gaps, the count of rounds and the shrinking are as they were.
pub spec fn Search.has_progress_of(self, before: Search) -> Bool {
  @goal == before.goal
    and identical(@spread, before.spread)
    and @rounds == before.rounds
    and @age == before.age
}

// Whether the pairs that are out could all belong to the round or the confirmation that's under
// way.
pub spec fn Search.has_place_for(self, ledger: Ledger) -> Bool {
  repeats = ledger.repeats()
  (every _, slot in ledger.slots { @could_plan(slot.plan) })
    and (@move is not none
      or (repeats <= @repeats() and ledger.slots.size - repeats <= @options.pairs_per_move))
}

// Whether these are just the pairs that the round or the confirmation needs.
pub spec fn Search.is_full_round(self, pairs: [Scored]) -> Bool {
  (every pair in pairs { @could_plan(pair.plan) })
    and if @move is none {
      pairs.count(pair => pair.plan is :repeat) == @repeats()
        and pairs.size == @repeats() + @options.pairs_per_move
    } else {
      pairs.size == 1
    }
}

spec fn Search.could_plan(self, plan: Plan) -> Bool {
  match plan {
    :repeat => @move is none
    :nudge(signs) => @move is none and signs.size == @settings.size
    :confirm => @move is not none
  }
}

// Whether each of a round's pairs has counted exactly once since `before`: in the gaps, in the
// evidence and in the step, or in the step alone if it had a crash.
pub spec fn Search.has_counted(self, pairs: [Scored], before: Search) -> Bool {
  opaque

  identical(@spread.nudge_gaps, nudge_gaps_after(pairs, before.spread.nudge_gaps))
    and identical(@spread.repeat_gaps, repeat_gaps_after(pairs, before.spread.repeat_gaps))
    and (any measured: Measured {
      measured.is_of(nudges_in(pairs), before.tried_widths(), @spread)
        and @evidence.has_added(before.evidence, measured, before.stall.held)
    })
    and any round: Totals {
      gap = @spread.typical_gap()
      nudges = nudges_in(pairs) + crashes_in(pairs, before.goal, gap)
      round.add_up(nudges, before.full_widths(), gap) and @has_stepped_by(round, before)
    }
}

// Whether the settings took one step by these totals, or none if the round showed no gap.
spec fn Search.has_stepped_by(self, round: Totals, before: Search) -> Bool {
  if round.squares == 0.0 { return @move is none and identical(@point, before.point) }
  if round.pulls.size != before.settings.size { return false }

  noise = if @spread.nudge_gaps.size == 0 { 0.0 } else { @spread.noise() else 0.0 }
  size = if before.goal == :maximize { before.step_size() } else { -before.step_size() }
  steps = round.steps(before.full_widths(), size, noise)
  identical(@move else @point, before.point.moved(before.settings, steps))
}

spec fn nudges_in(pairs: [Scored]) -> [Nudge] {
  last = pairs.last() else return []
  earlier = nudges_in(pairs[..pairs.size - 1])
  :nudge(signs) = last.plan else return earlier
  difference = lead(last) else return earlier
  earlier + [Nudge { signs, difference }]
}

// The nudges that had a crash, each as a loss for the crashed side by `gap`, or a tie if both did.
spec fn crashes_in(pairs: [Scored], goal: Goal, gap: F64) -> [Nudge] {
  last = pairs.last() else return []
  earlier = crashes_in(pairs[..pairs.size - 1], goal, gap)
  :nudge(signs) = last.plan else return earlier
  if lead(last) is not none { return earlier }

  is_tie = last.first is :crash and last.second is :crash
  is_first_higher = (last.first is :crash) == (goal == :minimize)
  earlier
    + [Nudge { signs, difference: if is_tie { 0.0 } else if is_first_higher { gap } else { -gap } }]
}

spec fn nudge_gaps_after(pairs: [Scored], gaps: [F64]) -> [F64] {
  last = pairs.last() else return gaps
  earlier = nudge_gaps_after(pairs[..pairs.size - 1], gaps)
  difference = lead(last) else return earlier
  if last.plan is :nudge(_) and difference != 0.0 {
    spread.with_gap(earlier, difference, 32)
  } else {
    earlier
  }
}

spec fn repeat_gaps_after(pairs: [Scored], gaps: [F64]) -> [F64] {
  last = pairs.last() else return gaps
  earlier = repeat_gaps_after(pairs[..pairs.size - 1], gaps)
  difference = lead(last) else return earlier
  if last.plan is :nudge(_) { earlier } else { spread.with_gap(earlier, difference, 9) }
}

pub spec fn all_crashed(pairs: [Scored]) -> Bool {
  every pair in pairs { pair.first is :crash or pair.second is :crash }
}

// Is none if either trial crashed.
spec fn lead(pair: Scored) -> F64? {
  (:real(first), :real(second)) = (pair.first, pair.second) else return none
  (first - second).clamp(-F64.max_value(), F64.max_value())
}

// Whether a move with these scores fails its confirmation.
pub spec fn Search.rejects(self, moved: Score, previous: Score) -> Bool {
  :real(score) = moved else return true
  :real(other) = previous else return false
  loses_by_over(@goal, score, other, @options.tolerance * (@spread.noise() else 0.0))
}

// Whether a score is worse than another by more than a margin.
spec fn loses_by_over(goal: Goal, score: F64, other: F64, margin: F64) -> Bool {
  if goal == :maximize { other - margin > score } else { other + margin < score }
}
