// One setting, x, which starts at 4 and is first tried at 2 and 6.
fn one_knob(
  goal: Goal = :maximize,
  options: Options = Options { pairs_per_move: 1, step_size: 0.5 },
) -> Tuner {
  Tuner.new([Setting.real("x", 0.0, 8.0, 4.0, nudge: 0.25)], goal, options)
}

fn Tuner.pair(edit self) -> Pair {
  @next_pair(@search.settings.map(_ => true)) else panic("the round has room")
}

fn Tuner.x(self) -> F64 { @current().real("x") }

fn Tuner.score(edit self, pair: Pair, first: F64, second: F64) -> Outcome {
  expect @report(pair.id, :first, first) == :recorded
  @report(pair.id, :second, second)
}

// Scores the round's repeats as `noise` apart, and returns its first nudge.
fn Tuner.calibrate(edit self, noise: F64 = 0.0) -> Pair {
  loop {
    pair = @pair()
    if pair.purpose != :repeat { return pair }
    expect pair.first == @current() and pair.second == @current()
    expect @score(pair, noise, 0.0) == :recorded
  }
}

test "two settings can't share a name" {
  twice = [Setting.real("x", 0.0, 1.0, 0.5), Setting.whole("x", 0, 9, 5)]
  expect Tuner.new(twice, :minimize) fails BadSetting { name: "x", flaw: :duplicate_name }
}

expect Options {} == Options { pairs_per_move: 8, step_size: 1.0, tolerance: 2.0 }

test "a pair needs one sign for each setting" {
  var tuner = one_knob()
  expect tuner.next_pair([]) fails WrongSignCount { expected: 1, found: 0 }
  expect tuner.next_pair([true, true]) fails WrongSignCount { expected: 1, found: 2 }
}

test "the settings move toward the goal once both scores are in, and only once" {
  goal = each(Goal.all)
  var tuner = one_knob(goal)
  pair = tuner.calibrate()
  expect "{pair.first} {pair.second}" == "x=6 x=2"
  expect tuner.report(pair.id, :second, 10.0) == :recorded and tuner.x() == 4.0
  expect tuner.report(pair.id, :first, 30.0) == :moved

  expect tuner.report(pair.id, each(Side.all), 99.0) fails :not_awaited(_)
  expect tuner.x() == if goal == :maximize { 5.0 } else { 3.0 }
}

test "the slope is averaged over the pairs, including those that tie" {
  var tuner = one_knob()
  expect tuner.score(tuner.calibrate(), 7.0, 7.0) == :stayed
  expect tuner.score(tuner.calibrate(), 30.0, 10.0) == :moved
  expect tuner.influences()[0].slope == 20.0
}

test "the measured noise shortens the step" {
  var tuner = one_knob()
  pair = tuner.calibrate(noise: 20.0)
  expect tuner.noise() is none
  expect tuner.score(pair, 30.0, 10.0) == :moved
  expect tuner.noise() == 20.0 and tuner.x() == 4.5
  expect tuner.step_size() < 0.5
}

test "a round of ties moves nothing, and shrinks nothing" {
  var tuner = one_knob()
  expect tuner.score(tuner.calibrate(), 7.0, 7.0) == :stayed
  expect tuner.x() == 4.0 and tuner.step_size() == 0.5
}

test "a full round waits for its scores, and an abandoned pair is replaced" {
  var tuner = one_knob()
  lost = tuner.calibrate()
  expect tuner.report(lost.id, :first, -1000.0) == :recorded
  expect tuner.next_pair([true]) is none and tuner.pending() == [lost.id]

  tuner.abandon(lost.id)
  replacement = tuner.pair()
  expect tuner.report(lost.id, :second, 0.0) fails :not_awaited(_)
  expect tuner.score(replacement, 30.0, 10.0) == :moved and tuner.x() == 5.0
}

test "a pair can be looked up only while one of its scores is owed" {
  var tuner = one_knob()
  pair = tuner.calibrate()
  expect tuner.trials(pair.id) == pair
  expect tuner.trials(each(-1, 0, pair.id - 1, pair.id + 1)) is none

  expect tuner.report(pair.id, each(Side.all), 1.0) == :recorded
  expect tuner.trials(pair.id) == pair
  tuner.abandon(pair.id)
  expect tuner.trials(pair.id) is none
}

test "an abandoned repeat is replaced by a repeat" {
  var tuner = one_knob()
  purposes = List.filled_by(6, _ => tuner.pair().purpose)
  expect purposes == [:repeat, :repeat, :repeat, :repeat, :repeat, :nudge]
  tuner.abandon(2)
  expect tuner.pair().purpose == :repeat
}

// Returns a tuner that has just moved from 4 toward its goal.
fn after_a_move(goal: Goal, noise: F64, tolerance: Tolerance = 2.0) -> Tuner {
  var tuner = one_knob(goal, Options { pairs_per_move: 1, tolerance })
  expect tuner.score(tuner.calibrate(noise), 30.0, 10.0) == :moved
  tuner
}

test "a move is confirmed by one pair, against the previous settings" {
  var tuner = after_a_move(:maximize, 0.0)
  pair = tuner.pair()
  expect pair.purpose == :confirm and tuner.next_pair([true]) is none
  expect pair.first == tuner.current() and "{pair.second}" == "x=4"
  expect tuner.confirmed() == pair.second

  expect tuner.score(pair, 2.0, 1.0) == :kept
  expect tuner.current() == pair.first and tuner.confirmed() == pair.first
  expect tuner.pair().purpose == :nudge
}

fn verdict(goal: Goal, noise: F64, tolerance: Tolerance, moved: F64, previous: F64) -> Outcome {
  var tuner = after_a_move(goal, noise, tolerance)
  tuner.score(tuner.pair(), moved, previous)
}

test verdict {
  :maximize, 0.0, 2.0, 10.0, 10.0                        => :kept
  :maximize, 0.0, 2.0, 9.999, 10.0                       => :undone
  :maximize, 1.0, 2.0, 8.0, 10.0                         => :kept
  :maximize, 1.0, 2.0, 7.999, 10.0                       => :undone
  :maximize, 1.0, 0.0, 9.999, 10.0                       => :undone
  :minimize, 0.0, 2.0, 10.0, 10.0                        => :kept
  :minimize, 1.0, 2.0, -50.0, 10.0                       => :kept
  :minimize, 1.0, 2.0, 12.0, 10.0                        => :kept
  :minimize, 1.0, 2.0, 12.001, 10.0                      => :undone
  :minimize, 1.0, 2.0, F64.max_value(), -F64.max_value() => :undone
}

test "an undone move restores the settings exactly, and the next step is shorter" {
  settings = [Setting.real("rate", 0.001, 7.0, 0.3, :log), Setting.whole("size", 1, 999, 77, :log)]
  var tuner = Tuner.new(settings, :maximize, Options { pairs_per_move: 1 })
  before = tuner.current()
  pair = tuner.calibrate()
  expect tuner.score(pair, 2.0, 1.0) == :moved and tuner.current() != before

  step_size = tuner.step_size()
  expect tuner.score(tuner.pair(), 1.0, 2.0) == :undone
  expect tuner.current() == before and tuner.step_size() < step_size
}

test "a confirmation that's abandoned is handed out again" {
  var tuner = after_a_move(:maximize, 0.0)
  lost = tuner.pair()
  tuner.abandon(lost.id)
  expect tuner.pair() == Pair { ..lost, id: lost.id + 1 }
}

test "a step too small to change a whole setting needs no confirmation, and isn't lost" {
  options = Options { pairs_per_move: 1, step_size: 0.6 }
  var tuner = Tuner.new([Setting.whole("on", 0, 1, 0)], :maximize, options)
  expect tuner.score(tuner.calibrate(), 2.0, 1.0) == :stayed
  expect tuner.score(tuner.calibrate(), 2.0, 1.0) == :moved and tuner.current().whole("on") == 1
}

test "refusals say what was wrong" {
  expect "{WrongSignCount { expected: 3, found: 2 }}"
    == "expected 3 signs, one for each setting, but got 2"
  expect "{ReportError.unknown_pair(7)}" == "pair 7 was never handed out"
  expect "{ReportError.not_awaited(7)}" == "pair 7 isn't waiting for that score"
  expect "{ReportError.score_not_finite(7)}" == "a score for pair 7 isn't finite"
  expect "{LookupError.unknown("x")}" == "no setting is named x"
  expect "{LookupError.not_real("x")}" == "the setting x is whole, and was read as real"
  expect "{LookupError.not_whole("x")}" == "the setting x is real, and was read as whole"
}
