import ./setting { Scale }

// Full nudges, for one setting that isn't held.
const free = Reach { held: [false] }

// Returns the lower and the upper trial of a setting that has been moved by a step.
fn trials(setting: Setting, step: F64 = 0.0) -> Text {
  settings = [setting]
  point = Point.start(settings).moved(settings, [step])
  (upper, lower) = point.trials(settings, free, [true])
  "{lower} {upper}"
}

test "the two trials nudge each setting in opposite directions" {
  settings = [
    Setting.real("a", 0.0, 8.0, 4.0, nudge: 0.25),
    Setting.whole("b", 1, 256, 16, :log, 0.25),
  ]
  point = Point.start(settings)
  expect "{point.values(settings)}" == "a=4 b=16"
  (first, second) = point.trials(settings, Reach { held: [false, false] }, [true, false])
  expect "{first}" == "a=6 b=4" and "{second}" == "a=2 b=64"

  (shrunk, _) = point.trials(settings, Reach { held: [false, false], full: 0.5 }, [true, true])
  expect "{shrunk}" == "a=5 b=32"
}

test "a held setting keeps its value, even if it's whole and lies between two" {
  settings = [Setting.whole("a", 0, 10, 5), Setting.real("b", 0.0, 8.0, 4.0, nudge: 0.25)]
  point = Point.start(settings).moved(settings, [0.03, 0.0])
  reach = Reach { held: [true, false] }
  (first, second) = point.trials(settings, reach, [true, true])
  expect "{first}" == "a=5 b=6" and "{second}" == "a=5 b=2"
  expect point.full_widths(settings, reach) == [0.0, 0.5]
}

test "near a bound both nudges are shortened, to no less than a quarter, and steps aren't" {
  (start, values, tried_width, full_width) = each(
    (2.0, "a=0 a=4", 0.5, 0.5),
    (1.0, "a=0 a=2", 0.25, 0.375),
    (7.0, "a=6 a=8", 0.25, 0.375),
    (0.25, "a=0 a=0.75", 0.09375, 0.28125),
    (8.0, "a=7.5 a=8", 0.0625, 0.25),
  )

  settings = [Setting.real("a", 0.0, 8.0, start, nudge: 0.25)]
  expect trials(settings[0]) == values
  expect Point.start(settings).tried_widths(settings, free) == [tried_width]
  expect Point.start(settings).full_widths(settings, free) == [full_width]
}

test "a nudge isn't shortened if a float couldn't show it then" {
  expect trials(Setting.real("a", 1.0, 2.0, 1.0, nudge: 1.06 * F64.epsilon()))
    == "a=1 a=1.0000000000000004"
}

test "a whole setting is tried at two values, however small its nudge" {
  expect trials(Setting.whole("a", 0, 1, each(0, 1), nudge: 0.001)) == "a=0 a=1"
  expect trials(Setting.whole("a", 0, 10, 5, nudge: 0.001), 0.01) == "a=5 a=6"
  expect trials(Setting.whole("a", 0, 10, 5, nudge: 0.001), -0.01) == "a=4 a=5"
  expect trials(Setting.whole("a", 5, 5, 5)) == "a=5 a=5"
}

test "small steps of a whole setting add up" {
  settings = [Setting.whole("a", 0, 10, 5)]
  once = Point.start(settings).moved(settings, [0.03])
  expect "{once.values(settings)}" == "a=5"
  expect "{once.moved(settings, [0.03]).values(settings)}" == "a=6"
}

test "a move stops at a bound, and comes straight back from it" {
  settings = [Setting.real("a", 0.0, 8.0, 4.0)]
  at_bound = Point.start(settings).moved(settings, [7.0])
  expect "{at_bound.values(settings)}" == "a=8"
  expect "{at_bound.moved(settings, [-0.25]).values(settings)}" == "a=6"
}

test "a setting that isn't moved keeps every digit" {
  settings = [Setting.real("a", 0.001, 7.0, 0.3, :log)]
  expect Point.start(settings).moved(settings, [0.0]).values(settings).real("a") == 0.3
}

// Every whole range within 1 to 12, from every start, after steps that end between two values.
test "a whole setting's trials are on either side of its value" {
  scale = each(Scale.all)
  nudge = each(0.001, 0.15, 1.0)
  step = each(-0.3, -0.04, 0.0, 0.04, 0.3)
  for low in 1..12 {
    for high in low + 1..=12 {
      for start in low..=high {
        settings = [Setting.whole("a", low, high, start, scale, nudge)]
        point = Point.start(settings).moved(settings, [step])
        (first, second) = point.trials(settings, free, [true])
        (lower, upper) = (second.whole("a"), first.whole("a"))
        expect lower <= point.values(settings).whole("a") <= upper
        expect lower < upper and point.full_widths(settings, free)[0] > 0.0
      }
    }
  }
}

type Exponent = Int where -100 <= it <= 100

test "on a log scale, the trials multiply and divide by one factor" (middle: Exponent, span: u8) {
  start = 3.0.powi(middle)
  factor = 1.01 + F64(span)
  settings = [Setting.real("a", start / factor.powi(4), start * factor.powi(4), start, :log, 0.125)]
  (upper, lower) = Point.start(settings).trials(settings, free, [true])
  expect (upper.real("a") / start).is_near(factor, 1e-9)
  expect (start / lower.real("a")).is_near(factor, 1e-9)
}

test "the neighboring multiple is the one that the position leans toward, if it's within bounds" {
  tens = Setting.whole("a", -29, 29, 0, nudge: 0.001, multiple_of: 10)
  expect trials(tens, 0.01) == "a=0 a=10" and trials(tens, -0.01) == "a=-10 a=0"
  expect trials(tens, 1.0) == "a=10 a=20" and trials(tens, -1.0) == "a=-20 a=-10"
}

test "a move stops at the last multiple before a bound, and comes straight back from it" {
  settings = [Setting.whole("a", -49, 49, 0, multiple_of: 10)]
  sign = each(1, -1)
  at_end = Point.start(settings).moved(settings, [F64(sign)])
  expect at_end.values(settings).whole("a") == sign * 40
  expect at_end.moved(settings, [-0.06 * F64(sign)]).values(settings).whole("a") == sign * 30
}

test "bounds that hold only one multiple pin a setting" {
  settings = [Setting.whole("a", 1, 19, 10, each(Scale.all), each(0.001, 1.0), multiple_of: 10)]
  expect trials(settings[0], each(-1.0, 0.0, 1.0)) == "a=10 a=10"
  expect Point.start(settings).full_widths(settings, free) == [0.0]
}

test "multiples at the ends of the whole numbers don't overflow" {
  most = Int.max_value()
  widest = Setting.whole("a", Int.min_value(), most, 0, nudge: 0.001, multiple_of: most)
  expect trials(widest, 1.0) == "a=0 a={most}" and trials(widest, -1.0) == "a={-most} a=0"
}
