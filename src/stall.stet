// Keeps one setting from stalling all the others, by holding settings still until a release.
//
// A setting's *pull* is the total, over some nudges, of its upper trial's score minus its lower's.
// A
// *row* is a run of moves that have all been undone. There are three ways to be held:
// - hold_pressing: the setting pulls hardest, toward an end that it's already at.
// - hold_culprit: it has pulled hardest in a long row, so it's taken to have spoiled those moves.
// - hold_all_but: another setting pulled hardest in that row, and needs quiet to leave its end.

import bytes { Bytes }
import ./halving { Halvings }

// Fewer undone moves in a row than this may be bad luck.
const patience = 3

// Holding for longer would get past more lopsided settings at once, but would keep each of them
// longer from its own best value.
const rounds_per_release = 20

pub type Stall {
  // Whether each setting is held.
  pub readonly held: List<Bool>,
  // How many moves the row has.
  pub readonly undone: Int = 0,
  // Each setting's pull over the row's rounds, and that of any move that's to be confirmed.
  pulls: List<F64>,
  // halving.stet has the rule for this. It's kept here since a release ends it too, and saves hold
  // it here.
  pub halvings: Halvings = 0,
} where pulls.size == held.size

pub Stall is Bytes

pub fn Stall.new(settings: Size) -> Stall {
  Stall { held: List.filled(settings, false), pulls: List.filled(settings, 0.0) }
}

pub fn Stall.is_in_range(self) -> Bool { @pulls.all(pull => pull.is_finite()) }

pub fn Stall.holds_any(self) -> Bool { @held.has(true) }

// A release comes after every 20th round, and whenever the holds leave nothing to nudge.
pub fn Stall.is_release_due(self, rounds: Size, can_nudge: fn() -> Bool) -> Bool {
  rounds % rounds_per_release == 0 or (@holds_any() and not can_nudge())
}

// Frees every setting, ends the row, and restores the nudges that crashes had halved. It takes the
// number of settings, since a revision may change that.
pub fn Stall.release(edit self, settings: Size) {
  claim not @holds_any() and @undone == 0 and @halvings == 0 and @held.size == settings

  self = Stall.new(settings)
}

// Follows a move that's to be confirmed, given the pulls of its round.
pub fn Stall.add_move(edit self, pulls: [F64]) {
  proved require pulls.size == @held.size

  for i, pull in pulls { @pulls[i] += pull }
}

// Ends the row, since a move has stood. What's held stays held, or the stall would come right back.
pub fn Stall.keep_move(edit self) {
  @undone = 0
  @pulls = List.filled(@held.size, 0.0)
}

// Adds to the row, and holds something once that's long enough. `leaving` says whether the move
// took each setting away from an end without changing its value.
pub fn Stall.undo_move(edit self, leaving: [Bool]) {
  proved require @undone < Int.max_value(), leaving.size == @held.size

  @undone += 1
  if @undone < patience { return }

  puller = @hardest_puller() else return
  if leaving[puller] { @hold_all_but(puller) } else { @hold_culprit(puller) }
}

// Returns the free setting that has pulled hardest in the row, or none if none has pulled.
fn Stall.hardest_puller(self) -> Int? {
  claim if result is some(index) { 0 <= index < @held.size }

  var puller: Int? = none, hardest = 0.0
  for i, pull in @pulls {
    if not @held[i] and pull.abs() > hardest {
      puller = i
      hardest = pull.abs()
    }
  }

  puller
}

// Holds each setting that's pressing on an end, unless one that isn't has pulled harder in the
// round. It has nowhere to go, and its gaps would only drown out the others' and send them on a
// random walk.
pub fn Stall.hold_pressing(edit self, pulls: [F64], pressing: [Bool]) {
  proved require pulls.size == @held.size, pressing.size == @held.size

  var hardest = 0.0
  for i, pull in pulls {
    if not pressing[i] { hardest = max(hardest, pull.abs()) }
  }

  for i, pull in pulls {
    if pressing[i] and pull.abs() >= hardest { @held[i] = true }
  }
}

// A setting that spoils every move pulls steadily, while the others' pulls are mostly chance and
// cancel out.
fn Stall.hold_culprit(edit self, index: Size) {
  proved require index < @held.size

  @held[index] = true
}

// Holds every other setting that has pulled. This one kept its value, so it isn't to blame, and its
// steps can only add up while the others are still.
fn Stall.hold_all_but(edit self, index: Size) {
  for i, pull in @pulls {
    if i != index and pull != 0.0 { @held[i] = true }
  }
}
