// One setting, x, which starts at 4 and is first tried at 2 and 6.
fn one_knob(
  goal: Goal = :maximize,
  options: Options = Options { pairs_per_move: 1, step_size: 0.5 },
) -> Tuner {
  Tuner.new([Setting.real("x", 0.0, 8.0, 4.0, nudge: 0.25)], goal, options)
}

fn Tuner.pair(edit self) -> Pair { @next_pair([true]) else panic("the round has room") }

fn Tuner.x(self) -> F64 { @current().real("x") }

fn Tuner.score(edit self, pair: Pair, first: F64, second: F64) -> Outcome {
  expect @report(pair.id, :first, first) == :recorded
  @report(pair.id, :second, second)
}

// Scores the round's repeats as `noise` apart, and returns its first nudge.
fn Tuner.calibrate(edit self, noise: F64 = 0.0) -> Pair {
  loop {
    pair = @pair()
    if pair.purpose != :repeat { return pair }
    expect pair.first == @current() and pair.second == @current()
    expect @score(pair, noise, 0.0) == :recorded
  }
}

test "two settings can't share a name" {
  twice = [Setting.real("x", 0.0, 1.0, 0.5), Setting.whole("x", 0, 9, 5)]
  expect Tuner.new(twice, :minimize) fails BadSetting { name: "x", flaw: :duplicate_name }
}

test "a pair needs one sign for each setting" {
  var tuner = one_knob()
  expect tuner.next_pair([]) fails WrongSignCount { expected: 1, found: 0 }
  expect tuner.next_pair([true, true]) fails WrongSignCount { expected: 1, found: 2 }
}

test "the settings move toward the goal once both scores are in, and only once" {
  goal = each(Goal.all)
  var tuner = one_knob(goal)
  pair = tuner.calibrate()
  expect "{pair.first} {pair.second}" == "x=6 x=2"
  expect tuner.report(pair.id, :second, 10.0) == :recorded and tuner.x() == 4.0
  expect tuner.report(pair.id, :first, 30.0) == :moved

  expect tuner.report(pair.id, each(Side.all), 99.0) fails :not_awaited(_)
  expect tuner.x() == if goal == :maximize { 5.0 } else { 3.0 }
}

test "the measured noise shortens the step" {
  var tuner = one_knob()
  pair = tuner.calibrate(noise: 20.0)
  expect tuner.noise() is none
  expect tuner.score(pair, 30.0, 10.0) == :moved
  expect tuner.noise() == 20.0 and tuner.x() == 4.5
  expect tuner.step_size() < 0.5
}

test "a round of ties moves nothing, and shrinks nothing" {
  var tuner = one_knob()
  expect tuner.score(tuner.calibrate(), 7.0, 7.0) == :stayed
  expect tuner.x() == 4.0 and tuner.step_size() == 0.5
}

test "a full round waits for its scores, and an abandoned pair is replaced" {
  var tuner = one_knob()
  lost = tuner.calibrate()
  expect tuner.report(lost.id, :first, -1000.0) == :recorded
  expect tuner.next_pair([true]) is none and tuner.pending() == [lost.id]

  tuner.abandon(lost.id)
  replacement = tuner.pair()
  expect tuner.report(lost.id, :second, 0.0) fails :not_awaited(_)
  expect tuner.score(replacement, 30.0, 10.0) == :moved and tuner.x() == 5.0
}

test "an abandoned repeat is replaced by a repeat" {
  var tuner = one_knob()
  purposes = List.filled_by(6, _ => tuner.pair().purpose)
  expect purposes == [:repeat, :repeat, :repeat, :repeat, :repeat, :nudge]
  tuner.abandon(2)
  expect tuner.pair().purpose == :repeat
}
