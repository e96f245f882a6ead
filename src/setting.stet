// A setting's declaration, and the mapping between its values and their positions. A position runs
// from 0 at the low bound to 1 at the high one, so the tuner can treat all settings alike.

pub type Value = real(F64) | whole(Int)

Value is Shown {
  fn text(self) -> Text {
    match self {
      :real(number) => "{number}"
      :whole(number) => "{number}"
    }
  }
}

// Both bounds are included.
pub type Range = real(low: F64, high: F64) | whole(low: Int, high: Int)

// A nudge adds an amount on a linear scale, and multiplies by a factor on a logarithmic one.
pub type Scale = linear | log

pub table Flaw       | explanation: Str {
  not_finite         | "has a bound or a start that isn't finite"
  reversed_bounds    | "has a low bound above its high bound"
  start_outside      | "starts outside its bounds"
  log_not_positive   | "needs bounds above 0 for a log scale"
  nudge_out_of_range | "needs a nudge above 0 and at most 1"
  duplicate_name     | "is declared twice"
}

pub data BadSetting { name: Text, flaw: Flaw }

BadSetting is Shown {
  fn text(self) -> Text { "the setting {@name} {@flaw.explanation}" }
}

const default_nudge = 0.15

pub type Setting {
  pub readonly name: Text,
  pub readonly range: Range,
  pub readonly start: Value,
  pub readonly scale: Scale,
  // How far the first trials reach to each side, as a fraction of the range.
  pub readonly nudge: F64,
}
  claim @allows(@start)

// Declares a setting that may be any number from low to high.
pub fn Setting.real(
  name: Str,
  low: F64,
  high: F64,
  start: F64,
  scale: Scale = :linear,
  nudge: F64 = default_nudge,
) -> Setting fails BadSetting {
  claim succeeds
    == (low.is_finite()
      and high.is_finite()
      and low <= start <= high
      and (scale == :linear or low > 0.0)
      and 0.0 < nudge <= 1.0)

  claim if succeeds {
    identical(result.range, :real(low, high)) and identical(result.start, :real(start))
  }

  claim if succeeds {
    result.name == name and result.scale == scale and result.nudge == nudge
  }

  if not (low.is_finite() and high.is_finite() and start.is_finite()) {
    fail BadSetting { name, flaw: :not_finite }
  }

  if flaw_in(low, high, start, 0.0, scale, nudge) is some(flaw) { fail BadSetting { name, flaw } }
  Setting { name, range: :real(low, high), start: :real(start), scale, nudge }
}

// Declares a setting that may be any whole number from low to high.
pub fn Setting.whole(
  name: Str,
  low: Int,
  high: Int,
  start: Int,
  scale: Scale = :linear,
  nudge: F64 = default_nudge,
) -> Setting fails BadSetting {
  claim succeeds == (low <= start <= high and (scale == :linear or low > 0) and 0.0 < nudge <= 1.0)
  claim if succeeds {
    result.range == :whole(low, high) and result.start == :whole(start)
  }

  claim if succeeds {
    result.name == name and result.scale == scale and result.nudge == nudge
  }

  if flaw_in(low, high, start, 0, scale, nudge) is some(flaw) { fail BadSetting { name, flaw } }
  Setting { name, range: :whole(low, high), start: :whole(start), scale, nudge }
}

fn flaw_in<N: Ordered>(low: N, high: N, start: N, zero: N, scale: Scale, nudge: F64) -> Flaw? {
  if low > high { return :reversed_bounds }
  if start < low or start > high { return :start_outside }
  if scale == :log and low <= zero { return :log_not_positive }
  if not (0.0 < nudge <= 1.0) { return :nudge_out_of_range }
  none
}

// Whether the value is of the declared kind, and within the declared bounds.
pub spec fn Setting.allows(self, value: Value) -> Bool {
  match @range {
    :real(low, high) => value is :real(number) and low <= number <= high
    :whole(low, high) => value is :whole(number) and low <= number <= high
  }
}

// Whether it's a whole setting that its bounds don't pin.
pub spec fn Setting.is_free_whole(self) -> Bool { @range is :whole(low, high) and low < high }

pub spec fn have_distinct_names(settings: [Setting]) -> Bool {
  every i in 0..settings.size {
    every j in 0..i { settings[i].name != settings[j].name }
  }
}

// Returns the nearest value that's allowed. A position beyond 0 or 1 gives that bound.
internal fn Setting.value_at(self, position: F64) -> Value {
  claim @allows(result)

  match @range {
    :real(low, high) => :real(real_at(low, high, @scale, position))
    :whole(low, high) => :whole(whole_at(low, high, @scale, position))
  }
}

internal fn Setting.position_of(self, value: Value) -> F64 {
  match (@range, value) {
    (:real(low, high), :real(number)) =>
      fraction(real_axis(low, @scale), real_axis(high, @scale), real_axis(number, @scale))
    (:whole(low, high), :whole(number)) => {
      origin = origin_of(low, high)
      fraction(
        whole_axis(low, origin, @scale),
        whole_axis(high, origin, @scale),
        whole_axis(number, origin, @scale),
      )
    }
    else => panic("a setting is only given values of its own kind")
  }
}

fn real_at(low: F64, high: F64, scale: Scale, position: F64) -> F64 {
  if position <= 0.0 { return low }
  if position >= 1.0 { return high }

  along = between(real_axis(low, scale), real_axis(high, scale), position)
  number = if scale == :log { along.exp() } else { along }

  // Rounding can land just outside the bounds.
  number.max_ignoring_nan(low).min_ignoring_nan(high)
}

fn real_axis(number: F64, scale: Scale) -> F64 {
  if scale == :log { number.ln() } else { number }
}

fn whole_at(low: Int, high: Int, scale: Scale, position: F64) -> Int {
  if position <= 0.0 { return low }
  if position >= 1.0 { return high }

  origin = origin_of(low, high)
  along = between(whole_axis(low, origin, scale), whole_axis(high, origin, scale), position)
  offset = if scale == :log { along.expm1() * F64(origin) } else { along }
  origin + offset.round().to_int_clamped(low - origin, high - origin)
}

fn whole_axis(number: Int, origin: Int, scale: Scale) -> F64 {
  offset = F64(number - origin)
  if scale == :log { (offset / F64(origin)).log1p() } else { offset }
}

// Whole numbers are measured from the allowed one that's nearest to 0. That distance always fits in
// an Int, and a narrow range of numbers that are too large for a float keeps every one of them.
fn origin_of(low: Int, high: Int) -> Int { 0.clamp(low, high) }

// This and `fraction` never work out `to - from`, which can overflow.
fn between(from: F64, to: F64, position: F64) -> F64 { from * (1.0 - position) + to * position }

fn fraction(from: F64, to: F64, at: F64) -> F64 {
  half_width = to / 2.0 - from / 2.0
  if half_width > 0.0 { (at / 2.0 - from / 2.0) / half_width } else { 0.0 }
}
