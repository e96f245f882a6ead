// Which rounds have repeats, and how steps and nudges shrink as a run ages. Each move adds 1 to
// its age.

// The first round has several repeats to measure the noise, and later ones keep that up to date.
const first_repeats = 5
const rounds_per_repeat = 4

// Steps and nudges shrink by Spall's usual powers, over a time scale of this many moves.
const settling_age = 20.0
const step_decay = 0.602
const nudge_decay = 0.101

// A move that was undone may have overshot, so it ages the search as much as this many more would.
pub const undo_aging = 3

// How many repeats the next round has, once this many rounds have ended.
pub fn repeats(rounds: Size) -> Int {
  if rounds == 0 { first_repeats } else if rounds % rounds_per_repeat == 0 { 1 } else { 0 }
}

// The fraction of their first length that steps have at this age.
pub fn step_factor(age: Int) -> F64 { decay(age, step_decay) }

pub fn nudge_factor(age: Int) -> F64 { decay(age, nudge_decay) }

fn decay(age: Int, power: F64) -> F64 { (1.0 + F64(age) / settling_age).pow(-power) }
