// Checks what a revision keeps, what it begins afresh, and when it's refused.

import knobs {
  Influence, LookupError, Options, Outcome, ReviseError, Scale, Setting, Tuner, Values,
}
import random
import ./helpers {
  Caller, after_first_move, dials, good_runs, in_first_round, influence_of, squares_from, tried,
}

fn dial(name: Str, start: F64 = 0.5, nudge: F64 = 0.15) -> Setting {
  Setting.real(name, 0.0, 1.0, start, nudge: nudge)
}

// The dial x has moved to 0.35, with a slope of 10, and the run is between rounds.
fn after_kept_move() -> Caller {
  var caller = after_first_move(each(false, true))
  expect caller.score(caller.pair([true]).id, 3.5, 5.0) == :kept
  caller
}

fn value_of(caller: Caller, name: Str) -> F64 { caller.tuner.current().real(name) }

fn no_influence(name: Str) -> Influence {
  Influence { name, slope: 0.0, p_value: 1.0, matters: false }
}

test "while a move awaits confirmation, only a revision of starts is accepted" {
  var caller = after_first_move(each(false, true))
  caller.restart()
  before = caller.tuner.save()
  expect caller.revise([Setting.real("x", 0.0, 2.0, 0.5)]) fails :not_between_rounds
  caller.revise([dial("x", start: 0.9)])
  expect caller.tuner.save() == before

  pair = caller.pair([true])
  expect pair.id == 8 and tried(pair) == "confirm 0.3500 0.5000"
  expect caller.score(8, none, 5.0) == :undone
  expect value_of(caller, "x") == 0.5 and caller.tuner.step_size().to_fixed(4) == "0.8961"
}

test "a new setting begins at its start, and an old one goes on with its new nudge" {
  var caller = after_kept_move()
  (x, influence) = (value_of(caller, "x"), influence_of(caller.tuner, "x"))
  caller.revise([dial("y", start: 0.2), dial("x", start: 0.9, nudge: 0.1)])
  expect value_of(caller, "y") == 0.2 and influence_of(caller.tuner, "y") == no_influence("y")
  expect value_of(caller, "x") == x and influence_of(caller.tuner, "x") == influence
  expect influence.slope.is_near(10.0, 1e-12) and influence.p_value.to_fixed(4) == "0.8892"
  expect caller.tuner.noise() == 0.0 and caller.tuner.step_size().to_fixed(4) == "0.9711"

  expect caller.tuner.next_pair([true]) fails _
  pair = caller.pair([true, true])
  expect pair.id == 9 and pair.first.entries.map(entry => entry.name) == ["y", "x"]
  expect tried(pair, "y") == "nudge 0.3493 0.0507" and tried(pair) == "nudge 0.4495 0.2505"

  expect caller.revise([dial("x")]) fails :not_between_rounds
  caller.tuner.abandon(9)
  caller.revise([dial("x")])
  expect value_of(caller, "x") == x and caller.tuner.current().get("y") is none
}

test "with new bounds, a setting keeps its value or takes the nearer bound, and loses its slope" {
  var caller = after_kept_move()
  x = value_of(caller, "x")
  (low, high, value, trials) = each(
    (0.0, 2.0, x, "nudge 0.6485 0.0515"),
    (0.4, 1.0, 0.4, "nudge 0.4224 0.4000"),
    (0.0, 0.3, 0.3, "nudge 0.3000 0.2888"),
    (0.5, 0.5, 0.5, "nudge 0.5000 0.5000"),
  )

  caller.revise([Setting.real("x", low, high, each(low, high))])
  expect value_of(caller, "x") == value and influence_of(caller.tuner, "x") == no_influence("x")
  pair = caller.pair([true])
  expect tried(pair) == trials
  if low == high {
    expect pair.first.real("x") == low and pair.second.real("x") == low
  }
}

test "a setting can't change its kind or be declared twice, in a round or between them" {
  var caller = if each(true, false) { after_kept_move() } else { in_first_round(false) }
  before = caller.tuner.save()
  whole = Setting.whole("x", 0, 1, 0)
  expect caller.revise([dial("y"), whole]) fails :changed_kind("x")
  expect caller.revise([dial("x"), dial("x")]) fails :duplicate_name("x")
  expect caller.revise([whole, dial("y"), dial("y")]) fails :duplicate_name("y")
  expect caller.tuner.save() == before

  expect Tuner.new([whole], :minimize).revise([dial("x")]) fails :changed_kind("x")
}

test "new options apply from the next round, shrunk by the same factors" {
  var caller = after_kept_move()
  caller.revise([dial("x")], Options { pairs_per_move: 3, step_size: 2.0 })
  expect influence_of(caller.tuner, "x").slope.is_near(10.0, 1e-12)
  expect caller.tuner.step_size().to_fixed(4) == "1.9421"

  // Options that are left out stay as they are.
  if each(true, false) {
    caller.revise([dial("x", nudge: 0.1)])
    caller.revise([dial("x")])
  }

  for _ in 0..3 { expect tried(caller.pair([true])) == "nudge 0.4993 0.2007" }
  expect caller.tuner.next_pair([true]) is none
}

test "in a round, every difference but a start is refused, even once all its pairs have scores" {
  (a, b) = (Setting.real("a", 1.0, 9.0, 5.0), Setting.whole("b", 1, 9, 5))
  var tuner = Tuner.new([a, b], :minimize)
  _ = tuner.next_pair([true, true])
  if each(true, false) {
    _ = tuner.report(1, :first, 1.0)
    _ = tuner.report(1, :second, 1.0)
  }

  before = tuner.save()
  tuner.revise([Setting.real("a", 1.0, 9.0, 2.0), Setting.whole("b", 1, 9, 2)], Options {})
  changes: List<List<Setting>> = [
    [b, a],
    [a],
    [a, b, dial("c")],
    [a, Setting.whole("c", 1, 9, 5)],
    [a, Setting.whole("b", 2, 9, 5)],
    [Setting.real("a", 1.0, 8.0, 5.0), b],
    [Setting.real("a", 1.0, 9.0, 5.0, :log), b],
    [a, Setting.whole("b", 1, 9, 5, nudge: 0.1)],
  ]

  for settings in changes { expect tuner.revise(settings) fails :not_between_rounds }
  options =
    each(Options { pairs_per_move: 9 }, Options { step_size: 2.0 }, Options { tolerance: 1.0 })
  expect tuner.revise([a, b], options) fails :not_between_rounds
  expect tuner.save() == before
}

test "a name that's left out is new when it comes back, even as another kind" {
  var caller = after_kept_move()
  caller.revise([])
  setting = each(dial("x", start: 0.9), Setting.whole("x", 0, 9, 7))
  caller.revise([setting])
  expect caller.tuner.current().get("x") == setting.start
  expect influence_of(caller.tuner, "x") == no_influence("x")
}

// Plays a round of one nudge, whose upper trial wins.
fn push_up(edit caller: Caller) {
  loop {
    pair = caller.pair([true])
    if caller.score(pair.id, if pair.purpose == :nudge { 1.0 } else { 0.0 }, 0.0) != :recorded {
      return
    }
  }
}

test "a whole setting's small steps are kept with its bounds and scale, and dropped otherwise" {
  options = Options { pairs_per_move: 1, step_size: 0.6 }
  var caller = Caller.new([Setting.whole("n", 1, 2, 1)], options, :maximize, each(false, true))
  push_up(edit caller)

  (high, scale, reached) = each((2, Scale.linear, 2), (2, Scale.log, 1), (3, Scale.linear, 1))
  caller.revise([Setting.whole("n", 1, high, 2, scale, nudge: 0.01)])
  expect caller.tuner.current().whole("n") == 1
  expect (influence_of(caller.tuner, "n") == no_influence("n")) == (reached == 1)
  push_up(edit caller)
  expect caller.tuner.current().whole("n") == reached
}

test "a value of -0 is within bounds that begin or end at 0, and keeps its sign" {
  var tuner = Tuner.new([Setting.real("x", -1.0, 1.0, -0.0)], :minimize)
  tuner.revise([each(dial("x"), Setting.real("x", -1.0, 0.0, 0.0))])
  expect tuner.current().real("x").bits() == (-0.0).bits()
}

fn lopsided(values: Values) -> F64 {
  t = F64(values.whole("t"))
  64.0 / t + t + (values.real("y") - 0.8).powi(2)
}

test "a hold outlasts a restart and a revision that changes nothing, but no other" {
  (t, y) = (Setting.whole("t", 1, 32, 8), dial("y", start: 0.2))
  var caller = Caller.new([t, y], always_restarts: each(false, true))
  var rng = random.new(each(0..5))
  while not caller.tuner.held().has("t") {
    _ = caller.run(1, 0.001, edit rng, values => lopsided(values))
  }

  caller.restart()
  expect caller.tuner.held() == ["t"]
  caller.revise([t, y])
  expect caller.tuner.held() == ["t"]

  value = caller.tuner.current().whole("t")
  settings: List<Setting> = if each(true, false) { [t] } else { [y, t] }
  caller.revise(settings)
  expect caller.tuner.held() == [] and caller.tuner.current().whole("t") == value
  var pair = caller.pair(settings.map(_ => true))
  while pair.purpose == :repeat { pair = caller.pair(settings.map(_ => true)) }
  expect pair.first.whole("t") != pair.second.whole("t")
}

fn threads_cost(values: Values) -> F64 {
  (F64(values.whole("threads") - 20) / 8.0).powi(2) + squares_from(0.2, values.entries[1..5])
}

fn is_tuned_once_widened(edit caller: Caller, edit rng: random.Rng) -> Bool {
  var outcome = caller.run(300, 0.01, edit rng, values => threads_cost(values))
  while outcome is :recorded | :moved {
    outcome = caller.run(1, 0.01, edit rng, values => threads_cost(values))
  }

  expect caller.tuner.confirmed().whole("threads") == 8
  caller.restart()
  pinned = Setting.real("x4", 0.5, 0.5, 0.5)
  caller.revise([Setting.whole("threads", 1, 32, 4)] + dials(4) + [pinned])
  _ = caller.run(600, 0.01, edit rng, values => {
    expect values.real("x4") == 0.5
    threads_cost(values)
  })

  best = caller.tuner.confirmed()
  19 <= best.whole("threads") <= 21 and threads_cost(best) < 0.05
}

test "a setting that pressed against its bound finds its best once that's widened" {
  set_time_limit(120s)
  good = good_runs(
    [Setting.whole("threads", 1, 8, 4)] + dials(5),
    is_tuned_once_widened,
    restarted_seeds: 20,
  )
  expect good >= 18
}

test "refusals say what was wrong" {
  expect "{ReviseError.duplicate_name("x")}" == "the setting x is declared twice"
  expect "{ReviseError.changed_kind("x")}" == "the setting x can't change between real and whole"
  expect "{ReviseError.not_between_rounds}" == "a run can only be revised between rounds"
}
