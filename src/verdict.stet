// Decides whether a move passes its confirmation, which sets it against the previous settings.

import ./ledger { Score }
import ./options { Goal }

// Whether these scores undo the move. It may lose by as much as the allowance.
pub fn undoes(goal: Goal, moved: Score, previous: Score, allowance: F64) -> Bool {
  match (moved, previous) {
    (:crash, _) => true
    (:real(_), :crash) => false
    (:real(score), :real(other)) => is_harmful(goal, score, other, allowance)
  }
}

fn is_harmful(goal: Goal, moved: F64, previous: F64, allowance: F64) -> Bool {
  // A move that scores no worse is never thrown away, and with no allowance, no worse one is kept.
  spec is_worse = if goal == :minimize { moved > previous } else { moved < previous }

  claim if allowance >= 0.0 and not is_worse { not result }
  claim if allowance == 0.0 and is_worse { result }

  match goal {
    :minimize => moved > previous + allowance
    :maximize => moved < previous - allowance
  }
}
