// A setting's declaration, and the values that it allows.

part position

import bytes { Bytes }

pub type Value = real(F64) | whole(Int)

pub Value is Bytes

Value is Shown {
  fn text(self) -> Text {
    match self {
      :real(number) => "{number}"
      :whole(number) => "{number}"
    }
  }
}

// Both bounds are included.
pub type Range = real(low: F64, high: F64) | whole(low: Int, high: Int)

// A nudge adds an amount on a linear scale, and multiplies by a factor on a logarithmic one.
pub type Scale = linear | log

pub table Flaw       | explanation: Str {
  not_finite         | "has a bound or a start that isn't finite"
  reversed_bounds    | "has a low bound above its high bound"
  start_outside      | "starts outside its bounds"
  log_not_positive   | "needs bounds above 0 for a log scale"
  nudge_out_of_range | "needs a nudge above 0 and at most 1"
  duplicate_name     | "is declared twice"
  multiple_below_one | "needs a multiple_of that's at least 1"
  start_not_multiple | "has a start that isn't a multiple of its multiple_of"
}

pub data BadSetting { name: Text, flaw: Flaw }

BadSetting is Shown {
  fn text(self) -> Text { "the setting {@name} {@flaw.explanation}" }
}

const default_nudge = 0.15

pub type Setting {
  pub readonly name: Text,
  pub readonly range: Range,
  pub readonly start: Value,
  pub readonly scale: Scale,
  // How far the first trials reach to each side, as a fraction of the range.
  pub readonly nudge: F64,
  // A whole setting's values are multiples of this, though its bounds needn't be. It's 1 for a real
  // setting.
  pub readonly multiple_of: Int = 1,
} where multiple_of >= 1
  claim @allows(@start) and 0.0 < @nudge <= 1.0
  claim match @range {
    :real(low, high) => low.is_finite() and high.is_finite() and (@scale == :linear or low > 0.0)
    :whole(low, _) => @scale == :linear or low > 0
  }
  claim @range is :whole(_, _) or @multiple_of == 1

pub Setting is Bytes

// Declares a setting that may be any number from low to high.
pub fn Setting.real(
  name: Str,
  low: F64,
  high: F64,
  start: F64,
  scale: Scale = :linear,
  nudge: F64 = default_nudge,
) -> Setting fails BadSetting {
  claim succeeds
    == (low.is_finite()
      and high.is_finite()
      and low <= start <= high
      and (scale == :linear or low > 0.0)
      and 0.0 < nudge <= 1.0)

  claim if succeeds {
    identical(result.range, :real(low, high)) and identical(result.start, :real(start))
  }

  claim if succeeds {
    result.name == name and result.scale == scale and result.nudge == nudge
  }

  if not (low.is_finite() and high.is_finite() and start.is_finite()) {
    fail BadSetting { name, flaw: :not_finite }
  }

  if flaw_in(low, high, start, 0.0, scale, nudge) is some(flaw) { fail BadSetting { name, flaw } }
  Setting { name, range: :real(low, high), start: :real(start), scale, nudge }
}

// Declares a setting that may be any whole number from low to high that's a multiple of
// `multiple_of`. Multiples are counted from 0.
pub fn Setting.whole(
  name: Str,
  low: Int,
  high: Int,
  start: Int,
  scale: Scale = :linear,
  nudge: F64 = default_nudge,
  multiple_of: Int = 1,
) -> Setting fails BadSetting {
  claim succeeds
    == (low <= start <= high
      and (scale == :linear or low > 0)
      and 0.0 < nudge <= 1.0
      and multiple_of >= 1
      and start % multiple_of == 0)

  claim if succeeds {
    result.range == :whole(low, high)
      and result.start == :whole(start)
      and result.multiple_of == multiple_of
  }

  claim if succeeds {
    result.name == name and result.scale == scale and result.nudge == nudge
  }

  if flaw_in(low, high, start, 0, scale, nudge) is some(flaw) { fail BadSetting { name, flaw } }
  if multiple_of < 1 { fail BadSetting { name, flaw: :multiple_below_one } }
  if start % multiple_of != 0 { fail BadSetting { name, flaw: :start_not_multiple } }
  Setting { name, range: :whole(low, high), start: :whole(start), scale, nudge, multiple_of }
}

fn flaw_in<N: Ordered>(low: N, high: N, start: N, zero: N, scale: Scale, nudge: F64) -> Flaw? {
  if low > high { return :reversed_bounds }
  if start < low or start > high { return :start_outside }
  if scale == :log and low <= zero { return :log_not_positive }
  if not (0.0 < nudge <= 1.0) { return :nudge_out_of_range }
  none
}

// Whether the value is within the declared bounds, and is a multiple if it's whole.
pub spec fn Setting.allows(self, value: Value) -> Bool {
  @surrounds(value) and if value is :whole(number) { number % @multiple_of == 0 }
}

// Whether the value is of the declared kind, and within the declared bounds.
pub spec fn Setting.surrounds(self, value: Value) -> Bool {
  match @range {
    :real(low, high) => value is :real(number) and low <= number <= high
    :whole(low, high) => value is :whole(number) and low <= number <= high
  }
}

// Whether it's a whole setting whose bounds hold another multiple besides its start.
pub spec fn Setting.is_free_whole(self) -> Bool {
  (:whole(low, high), :whole(start)) = (@range, @start) else return false
  low <= start - @multiple_of or start + @multiple_of <= high
}

// It ranges over all Ints so that it can't be run, or reading a save would compare every two names.
pub spec fn have_distinct_names(settings: [Setting]) -> Bool {
  every i: Int, j: Int {
    if 0 <= j < i < settings.size { settings[i].name != settings[j].name }
  }
}

// Returns the first name that's declared for a second time.
pub fn repeated_name(settings: [Setting]) -> Text? {
  claim (result is none) == have_distinct_names(settings)

  var names = Set<Text>()
  for at, declared in settings {
    invariant every name: Text {
      names.has(name) == any i in 0..at { settings[i].name == name }
    }

    if not names.add(declared.name) { return declared.name }
  }

  none
}

internal fn Setting.with_nudge_of(self, other: Setting) -> Setting {
  Setting { ..self, nudge: other.nudge }
}

// Returns the same declaration, starting from the allowed value that's nearest to this one.
internal fn Setting.started_near(self, value: Value) -> Setting {
  proved require (@range is :whole(_, _)) == (value is :whole(_))
  proved require if value is :real(number) { number.is_finite() }
  proved require if @surrounds(value) { @allows(value) }
  claim never panics

  (lowest, highest) = @ends()
  start: Value = match (lowest, highest, value) {
    (:real(low), :real(high), :real(number)) => :real(number.clamp(low, high))
    (:whole(low), :whole(high), :whole(number)) => :whole(number.clamp(low, high))
    else => panic("the value is of the setting's kind")
  }

  Setting { ..self, start }
}
