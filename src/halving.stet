// Halves all the nudges while they crash on both sides, and doubles them back once some run.

import ./ledger { Scored }

// Any shorter, and the first round after an outage would add little but noise to the slopes.
const most_halvings = 5

pub type Halvings = Int where 0 <= it <= most_halvings

// The most of a full nudge that may be tried.
pub fn crash_limit(halvings: Halvings) -> F64 { 1.0.ldexp(-halvings) }

// Returns the count of halvings after a round with these pairs.
pub fn after_round(halvings: Halvings, pairs: [Scored]) -> Halvings {
  if pairs.any(ran_on_both_sides) { return max(halvings - 1, 0) }

  // A crash on one side shows the way by itself, but once there have been crashes on both, that way
  // is known to be short.
  if halvings > 0 or pairs.any(crashed_on_both_sides) {
    min(halvings + 1, most_halvings)
  } else {
    0
  }
}

fn ran_on_both_sides(pair: Scored) -> Bool {
  pair.plan is :nudge(_) and pair.first is :real(_) and pair.second is :real(_)
}

fn crashed_on_both_sides(pair: Scored) -> Bool {
  pair.plan is :nudge(_) and pair.first is :crash and pair.second is :crash
}
