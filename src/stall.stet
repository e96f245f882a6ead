// Keeps one setting from stalling all the others. A move is undone as a whole, and a trial crashes
// as a whole, so this chooses settings to hold still, and shortens the nudges while they all crash.

import bytes { Bytes }

// Fewer undone moves in a row than this may be bad luck.
const patience = 3

// Any shorter, and the first round after an outage would add little but noise to the slopes.
const most_halvings = 5

pub type Halvings = Int where 0 <= it <= most_halvings

pub type Stall {
  // Whether each setting is held.
  pub readonly held: List<Bool>,
  // How many moves in a row have been undone.
  pub readonly undone: Int = 0,
  // For each setting, the total of the rises behind those moves and any that's to be confirmed.
  pulls: List<F64>,
  // How many times the nudges have been halved to get away from crashes.
  pub readonly halvings: Halvings = 0,
} where pulls.size == held.size

pub Stall is Bytes

pub fn Stall.new(settings: Size) -> Stall {
  Stall { held: List.filled(settings, false), pulls: List.filled(settings, 0.0) }
}

pub fn Stall.is_in_range(self) -> Bool { @pulls.all(pull => pull.is_finite()) }

pub fn Stall.holds_any(self) -> Bool { @held.has(true) }

// The fraction of each nudge that the crashes leave.
pub fn Stall.share(self) -> F64 { 1.0.ldexp(-@halvings) }

// Follows a round in which some nudge ran on both sides.
pub fn Stall.lengthen_nudges(edit self) { @halvings = max(@halvings - 1, 0) }

// Follows a round in which none did. A crash on one side shows the way by itself, but once there
// have been crashes on both, that way is known to be short.
pub fn Stall.shorten_nudges(edit self, has_double_crash: Bool) {
  if has_double_crash or @halvings > 0 { @halvings = min(@halvings + 1, most_halvings) }
}

// Holds each setting that's pressing on a bound, unless one that isn't has pulled harder. It has
// nowhere to go, and its gaps would only drown out the others' and send them on a random walk.
pub fn Stall.hold_pressing(edit self, rises: [F64], pressing: [Bool]) {
  proved require rises.size == @held.size, pressing.size == @held.size

  var hardest = 0.0
  for i, rise in rises {
    if not pressing[i] { hardest = max(hardest, rise.abs()) }
  }

  for i, rise in rises {
    if pressing[i] and rise.abs() >= hardest { @held[i] = true }
  }
}

pub fn Stall.add_move(edit self, rises: [F64]) {
  proved require rises.size == @held.size

  for i, rise in rises { @pulls[i] += rise }
}

// Ends the row, since a move has stood. What's held stays held, or the stall would come right back.
pub fn Stall.keep_move(edit self) {
  @undone = 0
  @pulls = List.filled(@held.size, 0.0)
}

// Once the row is long enough, holds the free setting that has pulled hardest in it. A setting that
// spoils every move does so steadily, while the others' pulls are mostly chance and cancel out.
pub fn Stall.undo_move(edit self, leaving: [Bool]) {
  proved require @undone < Int.max_value(), leaving.size == @held.size

  @undone += 1
  if @undone < patience { return }

  var culprit: Int? = none, hardest = 0.0
  for i, pull in @pulls {
    if not @held[i] and pull.abs() > hardest {
      culprit = i
      hardest = pull.abs()
    }
  }

  index = culprit else return
  if not leaving[index] {
    @held[index] = true
    return
  }

  // It kept its value, so it isn't to blame. Its steps can only add up while the others are still.
  for i, pull in @pulls {
    if i != index and pull != 0.0 { @held[i] = true }
  }
}
