// Where all the settings stand, the opposite nudges around them, and moves from there.

import ./setting { Setting, Value }
import ./values { Entry, Values }

// A whole setting's position can lie between two values, so that small steps add up.
data Place { position: F64, value: Value }

pub type Point { places: List<Place> }

// The two values that a pair tries for one setting. The width is the distance between their
// positions, after any rounding and after a bound has cut the nudge short.
data Bracket { lower: Value, upper: Value, width: F64 }

pub spec fn Point.fits(self, settings: [Setting]) -> Bool {
  @places.size == settings.size and every i, place in @places { settings[i].allows(place.value) }
}

pub fn Point.start(settings: [Setting]) -> Point {
  claim result.fits(settings)

  places = settings.map(setting => Place {
    position: setting.position_of(setting.start),
    value: setting.start,
  })

  Point { places }
}

pub fn Point.values(self, settings: [Setting]) -> Values {
  proved require @fits(settings)
  claim result.fit(settings)

  entries =
    List.filled_by(settings.size, i => Entry { name: settings[i].name, value: @places[i].value })
  Values { entries }
}

// Nudges each setting up where its sign equals `up`, and down elsewhere. `reach` is the fraction of
// each declared nudge to use.
pub fn Point.nudged(self, settings: [Setting], reach: F64, signs: [Bool], up: Bool) -> Values {
  proved require @fits(settings), signs.size == settings.size
  claim result.fit(settings)

  entries = List.filled_by(settings.size, i => {
    around = bracket(settings[i], @places[i], reach)
    Entry {
      name: settings[i].name,
      value: if signs[i] == up { around.upper } else { around.lower },
    }
  })

  Values { entries }
}

// Returns the width of each setting's bracket.
pub fn Point.widths(self, settings: [Setting], reach: F64) -> List<F64> {
  proved require @fits(settings)
  claim result.size == settings.size

  List.filled_by(settings.size, i => bracket(settings[i], @places[i], reach).width)
}

// Adds a step to each position, and stops at the bounds.
pub fn Point.moved(self, settings: [Setting], steps: [F64]) -> Point {
  proved require @fits(settings), steps.size == settings.size
  claim result.fits(settings)

  Point { places: List.filled_by(settings.size, i => stepped(settings[i], @places[i], steps[i])) }
}

fn stepped(setting: Setting, place: Place, step: F64) -> Place {
  claim if setting.allows(place.value) { setting.allows(result.value) }

  position = (place.position + step).clamp(0.0, 1.0)

  // Working the value out again could change its last digits.
  if position == place.position { return place }
  Place { position, value: setting.value_at(position) }
}

fn bracket(setting: Setting, place: Place, reach: F64) -> Bracket {
  claim setting.allows(result.lower) and setting.allows(result.upper)
  claim if setting.is_free_whole() { result.lower != result.upper }

  nudge = setting.nudge * reach
  var lower = setting.value_at(place.position - nudge)
  var upper = setting.value_at(place.position + nudge)

  // Both nudges may round to one whole number, and then the setting would never be tried. So use
  // the neighbor that the position leans toward as well.
  if setting.range is :whole(low, high) and lower is :whole(number) and lower == upper {
    leans_up = place.position >= setting.position_of(lower)
    if number < high and (leans_up or number == low) {
      upper = :whole(number + 1)
    } else if number > low {
      lower = :whole(number - 1)
    }
  }

  Bracket { lower, upper, width: setting.position_of(upper) - setting.position_of(lower) }
}
