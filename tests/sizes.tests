// Checks how far trials and moves reach, at every size that a declaration or an option allows.

import knobs { LookupError, Options, Pair, Scale, Setting, Tuner, Values }
import ./helpers { restarted }

// Plays a round for one setting, and returns its last pair. The repeats tie, and the nudges' upper
// trials win by each of `leads` in turn.
fn play(edit tuner: Tuner, leads: [F64]) -> Pair {
  var nudges = List<Pair>()
  while nudges.size < leads.size {
    pair = tuner.next_pair([true]) else panic("the round has room")
    _ = tuner.report(pair.id, :first, if pair.purpose == :nudge { leads[nudges.size] } else { 0.0 })
    _ = tuner.report(pair.id, :second, 0.0)
    if pair.purpose == :nudge { nudges.push(pair) }
  }

  // However extreme a real run is, it mustn't be taken for a forged one.
  tuner = restarted(tuner)
  nudges.pop() else panic("a round has a nudge")
}

test "the smallest nudge and the largest step size still move a setting" {
  options = Options { pairs_per_move: 2, step_size: F64.max_value() }
  var tuner = Tuner.new([Setting.real("x", 0.0, 2.0, 0.0, nudge: 5e-324)], :maximize, options)
  _ = play(edit tuner, [1.0, 3.0])
  expect tuner.current().real("x").is_near(1.776e-15, 1e-18)
}

// Gaps of 1 and 3 average two typical gaps, so the step is twice step_size, in half brackets.
test "a move is as long as step_size says, whatever its size and the nudge's" {
  nudge = each(5e-324, 1e-310, 1e-300, 1e-9, 0.15, 1.0)
  step_size = each(1e-9, 1.0, 1e9, 1e290, F64.max_value() / 1.5, F64.max_value())
  high = each(2.0, 1e30)
  settings = [Setting.real("x", 0.0, high, 0.0, nudge: nudge)]
  var tuner = Tuner.new(settings, :maximize, Options { pairs_per_move: 2, step_size })
  _ = play(edit tuner, [1.0, 3.0])

  // The bracket ends at the low bound, so it's one nudge wide.
  wanted = min(step_size * nudge, 1.0)
  expect (tuner.current().real("x") / high).is_near(wanted, 1e-9 * wanted + 1e-323)
}

test "a setting with no real bounds is tried on either side of its start" {
  (setting, upper, lower) = each(
    (Setting.whole("x", Int.min_value(), Int.max_value(), 100, nudge: 1e-18), "x=118", "x=82"),
    (Setting.real("x", -1e18, 1e18, 5.0, nudge: 1e-18), "x=7", "x=3"),
  )

  var tuner = Tuner.new([setting], :maximize)
  pair = play(edit tuner, [1.0])
  expect "{pair.first}" == upper and "{pair.second}" == lower
}

// Checks the first trials, and the slope between them, which are `width` of the range apart. One
// pair that agrees then moves the setting by a nudge, which is to its upper trial.
fn expect_first_round(
  setting: Setting,
  width: F64,
  is_lower: fn(Values) -> Bool fails LookupError,
  is_upper: fn(Values) -> Bool fails LookupError,
) {
  var tuner = Tuner.new([setting], :maximize, Options { pairs_per_move: 1 })
  pair = play(edit tuner, [3.0 * width])
  expect is_upper(pair.first) and is_lower(pair.second)
  expect tuner.influences()[0].slope.is_near(3.0, 1e-6)
  expect is_upper(tuner.current())
}

const far_bounds: List<F64> = [1e4, 1e18, 1e300, F64.max_value()]

test "a real setting is nudged by its share of the range, however wide that is" {
  (low, high) = (-each(far_bounds), each(far_bounds))
  start = each(-900.5, 0.0, 5.0)
  reach = each(0.001, 2.0, 5000.0)
  nudge = reach / 2.0 / (high / 2.0 - low / 2.0)
  expect_first_round(
    Setting.real("x", low, high, start, nudge: nudge),
    2.0 * nudge,
    values => values.real("x").is_near(start - reach, 1e-6 * reach),
    values => values.real("x").is_near(start + reach, 1e-6 * reach),
  )
}

test "on a log scale, a real setting is multiplied and divided by its share of the range" {
  (low, high) = (each(5e-324, 1e-4), each(far_bounds))
  start = each(0.3, 900.5)
  factor = each(1.0 + 1e-8, 1.5, 10.0)
  nudge = factor.ln() / (high.ln() - low.ln())
  expect_first_round(
    Setting.real("x", low, high, start, :log, nudge),
    2.0 * nudge,
    values => (start / values.real("x")).is_near(factor, 1e-6 * (factor - 1.0)),
    values => (values.real("x") / start).is_near(factor, 1e-6 * (factor - 1.0)),
  )
}

type Reach = Int where 1 <= it <= 1000

// Beside a large start, a log scale is as good as straight for such a short reach.
test "a whole setting is nudged by its share of the range, wherever it starts" (reach: Reach) {
  high = Int.max_value()
  (scale, low, start) = each(
    (Scale.linear, Int.min_value(), Int.min_value() + 1000),
    (Scale.linear, Int.min_value(), 100),
    (Scale.linear, -1000, 0),
    (Scale.linear, 0, high - 1000),
    (Scale.log, 1, 1 << 40),
    (Scale.log, 1, high - 1000),
  )

  span = if scale == :log { F64(start) * (F64(high) / F64(low)).ln() } else { F64(high) - F64(low) }
  nudge = F64(reach) / span
  expect_first_round(
    Setting.whole("x", low, high, start, scale, nudge),
    2.0 * nudge,
    values => values.whole("x") == start - reach,
    values => values.whole("x") == start + reach,
  )
}

test "a wide nudge and its move reach across a range whose width overflows" {
  most = F64.max_value()
  real = Setting.real("x", -most, most, most, nudge: 0.75)
  log = Setting.real("x", 1e-300, 1e300, 1e300, :log, 0.75)
  whole = Setting.whole("x", Int.min_value(), Int.max_value(), Int.max_value(), nudge: 0.75)
  whole_log = Setting.whole("x", 1, 1 << 62, 1 << 62, :log, 60.0 / 62.0)

  // From a bound, a trial reaches a quarter of a nudge.
  expect (lower_trial(real).real("x") / most).is_near(0.625, 1e-9)
  expect lower_trial(log).real("x").log10().is_near(187.5, 1e-10)
  expect (F64(lower_trial(whole).whole("x")) / F64(1 << 62)).is_near(1.25, 1e-9)
  expect (F64(lower_trial(whole_log).whole("x")) / F64(1 << 47)).is_near(1.0, 1e-9)

  expect (a_nudge_down(real).real("x") / most).is_near(-0.5, 1e-9)
  expect (a_nudge_down(log).real("x") / 1e-150).is_near(1.0, 1e-9)
  expect (F64(a_nudge_down(whole).whole("x")) / F64(1 << 62)).is_near(-1.0, 1e-9)
  expect a_nudge_down(whole_log).whole("x") == 4
}

// Moves a setting from its high bound by one whole nudge.
fn a_nudge_down(setting: Setting) -> Values {
  var tuner = Tuner.new([setting], :minimize, Options { pairs_per_move: 1, step_size: 2.0 })
  _ = play(edit tuner, [1.0])
  tuner.current()
}

fn lower_trial(setting: Setting) -> Values {
  var tuner = Tuner.new([setting], :maximize)
  play(edit tuner, [1.0]).second
}

test "a nudge too small for a float to show leaves the value as it is" {
  start = each(5e-324, 0.3)
  expect lower_trial(Setting.real("x", -1e-9, 0.4, start, nudge: 5e-324)).real("x") == start
}
