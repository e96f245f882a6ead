// The terms that the claims use of a search. They say again what the code does, and are kept apart
// from it so that one slip can't change both.

part of search

pub spec fn Search.has_declarations_of(self, other: Search) -> Bool {
  identical(@settings, other.settings)
    and @goal == other.goal
    and identical(@options, other.options)
}

// Whether the goal, the recent gaps, the count of rounds and the shrinking are as they were.
pub spec fn Search.has_progress_of(self, before: Search) -> Bool {
  @goal == before.goal
    and identical(@spread, before.spread)
    and @rounds == before.rounds
    and @age == before.age
}

// Whether the pairs that are out could all belong to the round or the confirmation that's under
// way.
pub spec fn Search.has_place_for(self, ledger: Ledger) -> Bool {
  repeats = ledger.repeats()
  (every _, slot in ledger.slots { @could_plan(slot.plan) })
    and (@move is not none
      or (repeats <= @repeats() and ledger.slots.size - repeats <= @options.pairs_per_move))
}

// Whether these are just the pairs that the round or the confirmation needs.
pub spec fn Search.is_full_round(self, pairs: [Scored]) -> Bool {
  (every pair in pairs { @could_plan(pair.plan) })
    and if @move is none {
      pairs.count(pair => pair.plan is :repeat) == @repeats()
        and pairs.size == @repeats() + @options.pairs_per_move
    } else {
      pairs.size == 1
    }
}

spec fn Search.could_plan(self, plan: Plan) -> Bool {
  match plan {
    :repeat => @move is none
    :nudge(signs) => @move is none and signs.size == @settings.size
    :confirm => @move is not none
  }
}

// Whether each of a round's pairs has counted exactly once since `before`: in the gaps, in the
// evidence and in the step, or in the step alone if it had a crash.
pub spec fn Search.has_counted(self, pairs: [Scored], before: Search) -> Bool {
  opaque

  identical(@spread.nudge_gaps, round.nudge_gaps_after(pairs, before.spread.nudge_gaps))
    and identical(@spread.repeat_gaps, round.repeat_gaps_after(pairs, before.spread.repeat_gaps))
    and (any measured: Measured {
      measured.is_of(round.nudges_in(pairs), before.tried_widths(), @spread)
        and @evidence.has_added(before.evidence, measured, before.stall.held)
    })
    and any steering: Totals {
      gap = @spread.typical_gap()
      nudges = round.nudges_in(pairs) + round.crashes_in(pairs, before.goal, gap)
      steering.add_up(nudges, before.full_widths(), gap) and @has_stepped_by(steering, before)
    }
}

// Whether the settings took one step by these totals, or none if the round showed no gap.
spec fn Search.has_stepped_by(self, steering: Totals, before: Search) -> Bool {
  if steering.squares == 0.0 { return @move is none and identical(@point, before.point) }
  if steering.pulls.size != before.settings.size { return false }

  noise = if @spread.nudge_gaps.size == 0 { 0.0 } else { @spread.noise() else 0.0 }
  size = if before.goal == :maximize { before.step_size() } else { -before.step_size() }
  steps = steering.steps(before.full_widths(), size, noise)
  identical(@move else @point, before.point.moved(before.settings, steps))
}

// Whether a move with these scores fails its confirmation.
pub spec fn Search.rejects(self, moved: Score, previous: Score) -> Bool {
  :real(score) = moved else return true
  :real(other) = previous else return false
  loses_by_over(@goal, score, other, @options.tolerance * (@spread.noise() else 0.0))
}

// Whether a score is worse than another by more than a margin.
spec fn loses_by_over(goal: Goal, score: F64, other: F64, margin: F64) -> Bool {
  if goal == :maximize { other - margin > score } else { other + margin < score }
}
