// Checks that a run goes on after a restart as if it had never stopped.

import knobs { Goal, Options, Setting, Side, Tuner }
import random
import ./helpers {
  Caller, after_first_move, dials, in_first_round, report_trial, restarted, tried, tune,
}

test "a restart keeps the pairs that are out, and the scores that had arrived" {
  var caller = in_first_round(each(false, true))
  caller.restart()
  expect caller.tuner.pending() == [6, 7] and caller.tuner.next_pair([true]) is none
  expect tried(caller.tuner.trials(6)) == "nudge 0.6500 0.3500"
  expect tried(caller.tuner.trials(7)) == "nudge 0.3500 0.6500"
  expect caller.tuner.trials(5) is none and caller.tuner.trials(8) is none
  expect caller.report(6, :first, 1.0) fails :not_awaited(6)

  expect caller.report(6, :second, 3.5) == :recorded and caller.score(7, 3.5, 6.5) == :moved
  expect caller.tuner.current().real("x").is_near(0.35, 1e-12)
  expect caller.tuner.confirmed().real("x") == 0.5
  expect caller.tuner.influences()[0].slope.is_near(10.0, 1e-12)
}

test "a restart keeps a move that awaits its confirmation" {
  var caller = after_first_move(each(false, true))
  caller.restart()
  pair = caller.pair([true])
  expect pair.id == 8 and tried(pair) == "confirm 0.3500 0.5000"
  expect caller.score(8, none, 5.0) == :undone
  expect caller.tuner.current().real("x") == 0.5
  expect caller.tuner.step_size().to_fixed(4) == "0.8961"
}

test "a save that's cut short is refused, and one with a line break after it isn't" {
  save = in_first_round(each(false, true)).tuner.save()
  expect Tuner.resume("hello") fails :not_a_save
  for size in 0..save.size { expect Tuner.resume(save[..size]) fails _ }
  expect Tuner.resume(save + "\n").save() == save
}

test "a save with any one character changed is refused" {
  save = in_first_round(false).tuner.save()
  others = List.filled_by(128, code => "{Char(u8(code))}") + ["é", "\u{a0}", "\u{2028}", "😀"]
  for at in 0..save.size {
    for other in others {
      changed = "{save[..at]}{other}{save[at + 1..]}"
      if changed != save { expect Tuner.resume(changed) fails _ }
    }
  }
}

test "a save names its version, and an unknown one is refused as such" {
  save = in_first_round(false).tuner.save()
  expect save.starts_with("knobs-save:2:")
  expect Tuner.resume(save.replace(":2:", ":3:")) fails :unknown_version(3)
  expect Tuner.resume(save.replace(":2:", ":1:")) fails :damaged
}

fn awkward_settings() -> List<Setting> {
  [
    Setting.whole("", Int.min_value(), Int.max_value(), 0),
    Setting.real("a b", -1e308, 1e308, -0.0),
    Setting.real("é", 1e-300, 1e300, 1.0, :log),
    Setting.whole("\"", 1, 9, 2, :log),
    Setting.real("\n", 0.0, 1.0, 0.5),
    Setting.whole("tens", -95, 95, -20, multiple_of: 10),
  ]
}

// None is a crash.
const odd_scores: List<F64?> = [none, 1.0, 1.0, 1e308, -1e308, 5e-324]

// Makes one call, chosen at random, and returns its answer. A float's text has all of its digits.
fn random_call(edit tuner: Tuner, edit rng: random.Rng) -> Text {
  signs = tuner.current().entries.map(_ => rng.chance(0.5))
  if rng.chance(0.5) and tuner.next_pair(signs) is some(pair) { return "{pair}" }

  id = rng.choice(tuner.pending()) else return "nothing is owed"
  if rng.chance(0.05) {
    tuner.abandon(id)
    return "abandoned"
  }

  score: F64? = if rng.chance(0.4) { odd_scores[rng.below(odd_scores.size)] } else { rng.normal() }
  outcome = report_trial(edit tuner, id, Side.all[rng.below(2)], score) catch e { return "{e}" }
  outcome.name
}

// All that a caller can read from a tuner.
fn answers(tuner: Tuner) -> Text {
  pairs = tuner.pending().map(id => {
    pair = tuner.trials(id) else panic("a pending pair has its trials")
    "{pair} {tuner.awaits(id, :first)} {tuner.awaits(id, :second)}"
  })

  figures = "{tuner.influences()} {tuner.noise() else -1.0} {tuner.step_size()}"
  "{tuner.current()} {tuner.confirmed()} {tuner.held()} {figures} {pairs}"
}

test "an awkward run that restarts after every call answers as one that never stops" {
  set_time_limit(120s)
  goal = each(Goal.all)
  options = each(Options {}, Options { pairs_per_move: 1, step_size: 30.0, tolerance: 0.0 })
  var steady = Tuner.new(awkward_settings(), goal, options), resumed = copy steady
  var rng = random.new(1), same_rng = random.new(1), has_held = false
  while steady.pending().all(id => id <= 2000) {
    expect random_call(edit resumed, edit same_rng) == random_call(edit steady, edit rng)

    save = resumed.save()
    expect save.bytes.all(byte => byte is '!'..='~')
    resumed = Tuner.resume(save)
    expect resumed.save() == save and steady.save() == save
    expect answers(resumed) == answers(steady)
    has_held = has_held or not resumed.held().is_empty()
  }

  expect has_held or options.pairs_per_move > 1
}

// The size of the save of 30 dials, at the first time between rounds after this many pairs.
fn save_size(pairs: Int) -> Int {
  tuner = tune(dials(30), pairs, 1, (_, edit rng) => rng.normal())
  var caller = Caller { tuner, always_restarts: false }, rng = random.new(2)
  while caller.run(1, 1.0, edit rng, _ => 0.0) is :recorded | :moved {}
  caller.tuner.save().size
}

test "a save doesn't keep growing" { expect save_size(20_000) <= 2 * save_size(200) }

test "a run with no settings can be resumed" {
  expect restarted(Tuner.new([], :minimize)).next_pair([]) is some(pair) and pair.id == 1
}
