// The mapping between a setting's values and their positions. A position is a fraction of the
// range, so the tuner can treat all settings alike. It's measured from the start, since a float is
// finest near 0, and so even a tiny nudge shows in the widest range.
//
// A setting's *ends* are the lowest and the highest value that it allows. They're its declared
// *bounds*, unless those aren't multiples.

part of setting

pub type End = low | high

// Returns the nearest value that's allowed. A position at or beyond an end gives that end.
internal fn Setting.value_at(self, position: F64) -> Value {
  claim never panics
  claim @allows(result)

  if position == 0.0 { return @start }

  (lowest, highest) = @ends()
  span = @span()
  if position <= fraction_of(span, @distance(@start, lowest)) { return lowest }
  if position >= fraction_of(span, @distance(@start, highest)) { return highest }

  distance = position * span
  match (lowest, highest, @start) {
    (:real(low), :real(high), :real(start)) => :real(real_at(low, high, start, @scale, distance))
    (:whole(low), :whole(high), :whole(start)) =>
      :whole(whole_at(low, high, start, @multiple_of, @scale, distance))
    else => panic("a setting starts at a value of its own kind")
  }
}

internal fn Setting.position_of(self, value: Value) -> F64 {
  proved require @allows(value)
  claim never panics

  fraction_of(@span(), @distance(@start, value))
}

fn fraction_of(span: F64, distance: F64) -> F64 {
  if span > 0.0 { distance / span } else { 0.0 }
}

// Returns the nearest position that's between the ends. Steps that added up beyond the last
// multiple would all have to be taken back before the setting could leave it.
internal fn Setting.clamp(self, position: F64) -> F64 {
  claim never panics

  (lowest, highest) = @ends()
  position.clamp(@position_of(lowest), @position_of(highest))
}

// How far a position is from the nearer end.
internal fn Setting.room(self, position: F64) -> F64 {
  claim never panics

  (lowest, highest) = @ends()
  min(position - @position_of(lowest), @position_of(highest) - position)
}

// Whether a position has the value at that end, which a whole setting's can from a little way off.
internal fn Setting.is_at(self, position: F64, end: End) -> Bool {
  claim never panics

  (lowest, highest) = @ends()
  @value_at(position) == if end == :high { highest } else { lowest }
}

// Returns the low end and the high end.
fn Setting.ends(self) -> (Value, Value) {
  claim never panics
  claim @allows(result.0) and @allows(result.1)
  claim if (@range, result) is (:whole(low, high), (:whole(lowest), :whole(highest))) {
    lowest - @multiple_of < low and highest + @multiple_of > high and lowest <= highest
  }

  match @range {
    :real(low, high) => (:real(low), :real(high))
    // Dividing by 1 would slow down every trial of an ordinary whole setting.
    :whole(low, high) if @multiple_of == 1 => (:whole(low), :whole(high))
    :whole(low, high) =>
      (:whole(low.round_up(@multiple_of)), :whole(high - high.floor_mod(@multiple_of)))
  }
}

// The distance between the declared bounds, of which a position is a fraction.
inline fn Setting.span(self) -> F64 {
  match @range {
    :real(low, high) => real_distance(low, high, @scale)
    :whole(low, high) => whole_distance(low, high, @scale)
  }
}

// How far one value is above another on the setting's scale. real_at and whole_at do the reverse.
fn Setting.distance(self, from: Value, to: Value) -> F64 {
  match (from, to) {
    (:real(a), :real(b)) => real_distance(a, b, @scale)
    (:whole(a), :whole(b)) => whole_distance(a, b, @scale)
    else => panic("a setting is only given values of its own kind")
  }
}

// A linear distance is counted in twos, since `to - from` can overflow.
fn real_distance(from: F64, to: F64, scale: Scale) -> F64 {
  if scale == :linear { return to / 2.0 - from / 2.0 }
  if is_usable_factor(to / from) { (to / from).ln() } else { to.ln() - from.ln() }
}

fn real_at(low: F64, high: F64, start: F64, scale: Scale, distance: F64) -> F64 {
  number = match scale {
    :linear => start + distance + distance
    :log if is_usable_factor(distance.exp()) => start * distance.exp()
    :log => (start.ln() + distance).exp()
  }

  // Rounding can land just outside the bounds.
  number.max_ignoring_nan(low).min_ignoring_nan(high)
}

// A factor keeps more digits than a number's logarithm does, unless it overflows or underflows.
fn is_usable_factor(factor: F64) -> Bool { F64.smallest_normal() <= factor <= F64.max_value() }

// Subtracting before converting tells apart numbers that are too large for a float.
fn whole_distance(from: Int, to: Int, scale: Scale) -> F64 {
  offset = F64(i128(to) - i128(from))
  if scale == :linear { return offset }
  (offset.abs() / F64(min(from, to))).log1p().copysign(offset)
}

// Rounds to the nearest multiple of `unit`.
fn whole_at(low: Int, high: Int, start: Int, unit: Int, scale: Scale, distance: F64) -> Int {
  proved require unit >= 1, low <= high, low % unit == 0, high % unit == 0, start % unit == 0
  claim low <= result <= high and result % unit == 0

  (number, offset) = match scale {
    :linear => (F64(start) + distance, distance)
    :log => (F64(start) * distance.exp(), F64(start) * distance.expm1())
  }

  // Of the number and its offset from the start, the smaller is the more exact as a float.
  (base, rest) = if number.abs() < offset.abs() { (0, number) } else { (start, offset) }
  units = (rest / F64(unit)).round().to_int_clamped()
  Int((i128(base) + i128(units) * i128(unit)).clamp(low, high))
}
