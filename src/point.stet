// Where all the settings stand, the opposite nudges around them, and moves from there.

import bytes { Bytes }
import ./setting { End, Setting, Value }
import ./values { Entry, Values }

// A whole setting's position can lie between two values, so that small steps add up.
pub type Point { positions: List<F64> }

pub Point is Bytes

// The two values that a pair tries for one setting. The width is the distance between their
// positions, after any rounding and after a bound has cut the nudge short.
data Bracket { lower: Value, upper: Value, width: F64 }

// A nudge that's shortened near a bound keeps this much of its length, or noise would hide the way
// back from the bound.
const least_share = 0.25

pub spec fn Point.fits(self, settings: [Setting]) -> Bool { @positions.size == settings.size }

pub spec fn Point.position(self, index: Int) -> F64? { @positions.get(index) }

pub fn Point.start(settings: [Setting]) -> Point {
  claim result.fits(settings)

  Point { positions: List.filled(settings.size, 0.0) }
}

// Returns the point for a new list of settings. Each has the position that `kept` points to, or is
// at its start.
pub fn Point.revised(self, kept: [Int?]) -> Point {
  Point { positions: kept.map(source => if source is some(at) { @positions[at] } else { 0.0 }) }
}

// Whether every position is between its ends. The margin lets a save outlive a change in how a
// logarithm is rounded.
pub fn Point.is_in_range(self, settings: [Setting]) -> Bool {
  proved require @fits(settings)

  every i, position in @positions { position.is_near(settings[i].clamp(position), 1e-9) }
}

pub fn Point.values(self, settings: [Setting]) -> Values {
  proved require @fits(settings)
  claim result.fit(settings)

  entries = List.filled_by(settings.size, i => Entry {
    name: settings[i].name,
    value: settings[i].value_at(@positions[i]),
  })

  Values { entries }
}

// Nudges each setting up where its sign equals `up`, and down elsewhere. `reach` is the fraction of
// each declared nudge that's now a full one, and `share` is the most of that to use. A held setting
// keeps its value.
pub fn Point.nudged(
  self,
  settings: [Setting],
  held: [Bool],
  reach: F64,
  share: F64,
  signs: [Bool],
  up: Bool,
) -> Values {
  proved require @fits(settings), held.size == settings.size, signs.size == settings.size
  claim result.fit(settings)

  entries = List.filled_by(settings.size, i => {
    around = tried(settings[i], @positions[i], held[i], reach, share)
    Entry {
      name: settings[i].name,
      value: if signs[i] == up { around.upper } else { around.lower },
    }
  })

  Values { entries }
}

// Returns the width of each bracket that `nudged` tries, which a slope is measured across.
pub fn Point.tried_widths(
  self,
  settings: [Setting],
  held: [Bool],
  reach: F64,
  share: F64,
) -> List<F64> {
  proved require @fits(settings), held.size == settings.size
  claim result.size == settings.size

  List.filled_by(settings.size, i => tried(settings[i], @positions[i], held[i], reach, share).width)
}

// Returns the width of each setting's bracket before it's shortened. Steps go by this, since a
// setting whose steps were shortened as well would be slow to leave a bound, or to get anywhere
// between crashes.
pub fn Point.widths(self, settings: [Setting], held: [Bool], reach: F64) -> List<F64> {
  proved require @fits(settings), held.size == settings.size
  claim result.size == settings.size

  List.filled_by(settings.size, i => bracket(settings[i], @positions[i], held[i], reach).width)
}

// Adds a step to each position, and stops at the ends.
pub fn Point.moved(self, settings: [Setting], steps: [F64]) -> Point {
  proved require @fits(settings), steps.size == settings.size
  claim result.fits(settings)

  positions = List.filled_by(settings.size, i => settings[i].clamp(@positions[i] + steps[i]))
  Point { positions }
}

// Says whether each setting's step is toward an end that it's already at.
pub fn Point.pressing(self, settings: [Setting], steps: [F64]) -> List<Bool> {
  proved require @fits(settings), steps.size == settings.size
  claim result.size == settings.size

  List.filled_by(settings.size, i => {
    ahead: End = if steps[i] > 0.0 { :high } else { :low }
    steps[i] != 0.0 and settings[i].is_at(@positions[i], ahead)
  })
}

// Says whether a move takes each setting away from an end, but too little to change its value.
pub fn Point.leaving(self, settings: [Setting], move: Point) -> List<Bool> {
  proved require @fits(settings), move.fits(settings)
  claim result.size == settings.size

  List.filled_by(settings.size, i => {
    (from, to) = (@positions[i], move.positions[i])

    // Only a step down can leave the high end, and only a step up can leave the low one.
    behind: End = if to < from { :high } else { :low }
    to != from and settings[i].is_at(to, behind)
  })
}

// Two trials show the slope midway between them. So where a bound would cut one nudge short, both
// are shortened alike, or the setting would be steered by the slope at some other value.
fn tried(setting: Setting, position: F64, is_held: Bool, reach: F64, share: F64) -> Bracket {
  claim setting.allows(result.lower) and setting.allows(result.upper)
  claim if setting.is_free_whole() and not is_held { result.lower != result.upper }
  claim if bracket(setting, position, is_held, reach).width > 0.0 {
    not identical(result.lower, result.upper)
  }

  room = setting.room(position)
  shortened = min(max(room / setting.nudge, least_share * reach), share * reach)
  if shortened < reach {
    around = bracket(setting, position, is_held, shortened)

    // A float may be too coarse to show the shorter nudge.
    if around.width > 0.0 { return around }
  }

  bracket(setting, position, is_held, reach)
}

fn bracket(setting: Setting, position: F64, is_held: Bool, reach: F64) -> Bracket {
  claim setting.allows(result.lower) and setting.allows(result.upper)
  claim if setting.is_free_whole() and not is_held { result.lower != result.upper }
  claim if result.width > 0.0 { not identical(result.lower, result.upper) }

  if is_held {
    value = setting.value_at(position)
    return Bracket { lower: value, upper: value, width: 0.0 }
  }

  nudge = setting.nudge * reach
  var lower = setting.value_at(position - nudge)
  var upper = setting.value_at(position + nudge)

  // Both nudges may round to one multiple, and then the setting would never be tried. So use
  // the neighbor that the position leans toward as well.
  if setting.range is :whole(low, high) and lower is :whole(number) and lower == upper {
    unit = setting.multiple_of
    has_above = i128(number) + unit <= high
    has_below = i128(number) - unit >= low
    leans_up = position >= setting.position_of(lower)
    if has_above and (leans_up or not has_below) {
      upper = :whole(number + unit)
    } else if has_below {
      lower = :whole(number - unit)
    }
  }

  Bracket { lower, upper, width: setting.position_of(upper) - setting.position_of(lower) }
}
