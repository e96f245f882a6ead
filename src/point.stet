// Where all the settings stand, the opposite nudges around them, and moves from there.

import bytes { Bytes }
import ./reach { Bracket, Reach }
import ./setting { End, Setting }
import ./values { Entry, Values }

// A whole setting's position can lie between two values, so that small steps add up.
pub type Point { positions: List<F64> }

pub Point is Bytes

pub spec fn Point.fits(self, settings: [Setting]) -> Bool { @positions.size == settings.size }

pub spec fn Point.position(self, index: Int) -> F64? { @positions.get(index) }

pub fn Point.start(settings: [Setting]) -> Point {
  claim result.fits(settings)

  Point { positions: List.filled(settings.size, 0.0) }
}

// Returns the point for a new list of settings. Each has the position that `kept` points to, or is
// at its start.
pub fn Point.revised(self, kept: [Int?]) -> Point {
  Point { positions: kept.map(source => if source is some(at) { @positions[at] } else { 0.0 }) }
}

// Whether every position is between its ends. The margin lets a save outlive a change in how a
// logarithm is rounded.
pub fn Point.is_in_range(self, settings: [Setting]) -> Bool {
  proved require @fits(settings)

  every i, position in @positions { position.is_near(settings[i].clamp(position), 1e-9) }
}

pub fn Point.values(self, settings: [Setting]) -> Values {
  proved require @fits(settings)
  claim result.fit(settings)

  entries = List.filled_by(settings.size, i => Entry {
    name: settings[i].name,
    value: settings[i].value_at(@positions[i]),
  })

  Values { entries }
}

// Returns a nudge's two trials. The first nudges a setting up where its sign is true, and the
// second does the opposite.
pub fn Point.trials(self, settings: [Setting], reach: Reach, signs: [Bool]) -> (Values, Values) {
  proved require @fits(settings), reach.held.size == settings.size, signs.size == settings.size
  claim result.0.fit(settings) and result.1.fit(settings)
  claim every i, width in @full_widths(settings, reach) {
    if width > 0.0 { not identical(result.0.entries[i], result.1.entries[i]) }
  }

  brackets = List.filled_by(settings.size, i => reach.tried_bracket(i, settings[i], @positions[i]))
  (trial(settings, brackets, signs, up: true), trial(settings, brackets, signs, up: false))
}

// Takes the upper value of each bracket whose sign equals `up`, and the lower of the others.
fn trial(settings: [Setting], brackets: [Bracket], signs: [Bool], up: Bool) -> Values {
  proved require brackets.size == settings.size, signs.size == settings.size

  entries = List.filled_by(settings.size, i => Entry {
    name: settings[i].name,
    value: if signs[i] == up { brackets[i].upper } else { brackets[i].lower },
  })

  Values { entries }
}

// Returns how far apart each setting's trials are, which its slope is measured across.
pub fn Point.tried_widths(self, settings: [Setting], reach: Reach) -> List<F64> {
  proved require @fits(settings), reach.held.size == settings.size
  claim result.size == settings.size

  List.filled_by(settings.size, i => reach.tried_bracket(i, settings[i], @positions[i]).width)
}

// Returns how far apart they'd be with full nudges, which steps go by.
pub fn Point.full_widths(self, settings: [Setting], reach: Reach) -> List<F64> {
  proved require @fits(settings), reach.held.size == settings.size
  claim result.size == settings.size
  claim every i, width in result {
    identical(width, reach.full_bracket(i, settings[i], @positions[i]).width)
  }

  List.filled_by(settings.size, i => reach.full_bracket(i, settings[i], @positions[i]).width)
}

// Adds a step to each position, and stops at the ends.
pub fn Point.moved(self, settings: [Setting], steps: [F64]) -> Point {
  proved require @fits(settings), steps.size == settings.size
  claim result.fits(settings)

  positions = List.filled_by(settings.size, i => settings[i].clamp(@positions[i] + steps[i]))
  Point { positions }
}

// Says whether each setting's step is toward an end that it's already at.
pub fn Point.pressing(self, settings: [Setting], steps: [F64]) -> List<Bool> {
  proved require @fits(settings), steps.size == settings.size
  claim result.size == settings.size

  List.filled_by(settings.size, i => {
    ahead: End = if steps[i] > 0.0 { :high } else { :low }
    steps[i] != 0.0 and settings[i].is_at(@positions[i], ahead)
  })
}

// Says whether a move takes each setting away from an end, but too little to change its value.
pub fn Point.leaving(self, settings: [Setting], move: Point) -> List<Bool> {
  proved require @fits(settings), move.fits(settings)
  claim result.size == settings.size

  List.filled_by(settings.size, i => {
    (from, to) = (@positions[i], move.positions[i])

    // Only a step down can leave the high end, and only a step up can leave the low one.
    behind: End = if to < from { :high } else { :low }
    to != from and settings[i].is_at(to, behind)
  })
}
