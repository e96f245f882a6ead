// What a caller chooses for a run, besides its settings.

pub type Goal = minimize | maximize

pub type PairCount = Int where it >= 1
pub type StepSize = F64 where it > 0.0 and it.is_finite()
pub type Tolerance = F64 where it >= 0.0 and it.is_finite()

pub data Options {
  // How many pairs of nudges are averaged for each move. They can all run at the same time.
  pairs_per_move: PairCount = 8,
  // The size of the first steps, in nudges, for a setting that every pair agrees on.
  step_size: StepSize = 1.0,
  // A move is undone if it scores worse by more than this many times the measured noise.
  tolerance: Tolerance = 2.0,
}
