// Chooses settings to hold still when moves keep being undone. A move is undone as a whole, so one
// setting whose nudges point the wrong way would otherwise stall all the others.

import bytes { Bytes }

// Fewer undone moves in a row than this may be bad luck.
const patience = 3

pub type Stall {
  // Whether each setting is held.
  pub readonly held: List<Bool>,
  // How many moves in a row have been undone.
  pub readonly undone: Int = 0,
  // For each setting, the total of the rises behind those moves and any that's to be confirmed.
  pulls: List<F64>,
} where pulls.size == held.size

pub Stall is Bytes

pub fn Stall.new(settings: Size) -> Stall {
  Stall { held: List.filled(settings, false), pulls: List.filled(settings, 0.0) }
}

pub fn Stall.is_in_range(self) -> Bool { @pulls.all(pull => pull.is_finite()) }

pub fn Stall.holds_any(self) -> Bool { @held.has(true) }

pub fn Stall.add_move(edit self, rises: [F64]) {
  proved require rises.size == @held.size

  for i, rise in rises { @pulls[i] += rise }
}

// Ends the row, since a move has stood. What's held stays held, or the stall would come right back.
pub fn Stall.keep_move(edit self) {
  @undone = 0
  @pulls = List.filled(@held.size, 0.0)
}

// Once the row is long enough, holds the free setting that has pulled hardest in it. A setting that
// spoils every move does so steadily, while the others' pulls are mostly chance and cancel out.
pub fn Stall.undo_move(edit self) {
  proved require @undone < Int.max_value()

  @undone += 1
  if @undone < patience { return }

  var culprit: Int? = none, hardest = 0.0
  for i, pull in @pulls {
    if not @held[i] and pull.abs() > hardest {
      culprit = i
      hardest = pull.abs()
    }
  }

  if culprit is some(index) { @held[index] = true }
}
