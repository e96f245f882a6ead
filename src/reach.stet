// How far a round's nudges reach.
//
// A setting's *full* nudge is the one that it declared, shrunk as the run has aged. The one that's
// *tried* may be shorter, near an end or after crashes. Trials and slopes go by the tried nudge.
// Steps go by the full one, since a setting whose steps were shortened as well would be slow to
// leave an end, or to get anywhere between crashes.

import ./setting { Setting, Value }

// A nudge that's shortened near an end keeps this much of its length, or noise would hide the way
// back from there.
const least_near_end = 0.25

pub data Reach {
  // A held setting isn't nudged at all.
  held: [Bool],
  // A full nudge, as a fraction of the declared one.
  full: F64 = 1.0,
  // The most of a full nudge that may be tried, which is less than all of it after crashes.
  crash_limit: F64 = 1.0,
}

// The two values that a nudge reaches. The width is the distance between their positions, after any
// rounding and after an end has cut one side short.
pub data Bracket { lower: Value, upper: Value, width: F64 }

pub fn Reach.full_bracket(self, index: Size, setting: Setting, position: F64) -> Bracket {
  proved require index < @held.size
  claim setting.allows(result.lower) and setting.allows(result.upper)
  claim if setting.is_free_whole() and not @held[index] { result.lower != result.upper }
  claim if result.width > 0.0 { not identical(result.lower, result.upper) }

  if not @held[index] { return bracket(setting, position, @full) }
  value = setting.value_at(position)
  Bracket { lower: value, upper: value, width: 0.0 }
}

// Two trials show the slope midway between them. So where an end would cut one side short, both are
// shortened alike, or the setting would be steered by the slope at some other value.
pub fn Reach.tried_bracket(self, index: Size, setting: Setting, position: F64) -> Bracket {
  proved require index < @held.size
  claim setting.allows(result.lower) and setting.allows(result.upper)
  claim if setting.is_free_whole() and not @held[index] { result.lower != result.upper }
  claim if @full_bracket(index, setting, position).width > 0.0 {
    not identical(result.lower, result.upper)
  }

  end_limit = max(setting.room(position) / setting.nudge, least_near_end * @full)
  shortened = min(end_limit, @crash_limit * @full)
  if shortened < @full and not @held[index] {
    around = bracket(setting, position, shortened)

    // A float may be too coarse to show the shorter nudge.
    if around.width > 0.0 { return around }
  }

  @full_bracket(index, setting, position)
}

// Reaches a fraction of the setting's declared nudge to each side.
fn bracket(setting: Setting, position: F64, fraction: F64) -> Bracket {
  claim setting.allows(result.lower) and setting.allows(result.upper)
  claim if setting.is_free_whole() { result.lower != result.upper }
  claim if result.width > 0.0 { not identical(result.lower, result.upper) }

  nudge = setting.nudge * fraction
  var lower = setting.value_at(position - nudge)
  var upper = setting.value_at(position + nudge)

  // Both nudges may round to one multiple, and then the setting would never be tried. So use
  // the neighbor that the position leans toward as well.
  if setting.range is :whole(low, high) and lower is :whole(number) and lower == upper {
    unit = setting.multiple_of
    has_above = i128(number) + unit <= high
    has_below = i128(number) - unit >= low
    leans_up = position >= setting.position_of(lower)
    if has_above and (leans_up or not has_below) {
      upper = :whole(number + unit)
    } else if has_below {
      lower = :whole(number - unit)
    }
  }

  Bracket { lower, upper, width: setting.position_of(upper) - setting.position_of(lower) }
}
