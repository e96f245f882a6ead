// Checks the figures that NOTES.md gives for repeats, and for how steps and nudges shrink.

import knobs { Options, Outcome, Pair, Purpose, Setting, Tuner }

// One setting, x, which starts at 0 and is first tried at -1 and 1. It's far from its bounds.
fn one_knob(pairs_per_move: Int = 1) -> Tuner {
  settings = [Setting.real("x", -512.0, 512.0, 0.0, nudge: 1.0 / 1024.0)]
  Tuner.new(settings, :maximize, Options { pairs_per_move, step_size: 0.5 })
}

fn x(tuner: Tuner) -> F64 { tuner.current().real("x") }

data Played { pairs: List<Pair>, outcome: Outcome }

// Plays a round or a confirmation. Repeats tie, and in other pairs the first trial wins by `lead`.
fn play(edit tuner: Tuner, lead: F64) -> Played {
  var pairs = List<Pair>(), outcome = Outcome.recorded
  while tuner.next_pair([true]) is some(pair) { pairs.push(pair) }
  for pair in pairs {
    _ = tuner.report(pair.id, :first, if pair.purpose == :repeat { 0.0 } else { lead })
    outcome = tuner.report(pair.id, :second, 0.0)
  }

  Played { pairs, outcome }
}

type Ending = tied | kept | undone

// Plays a round and any confirmation that follows it, and returns the round's pairs.
fn play_to(edit tuner: Tuner, ending: Ending) -> List<Pair> {
  round = play(edit tuner, if ending == :tied { 0.0 } else { 1.0 })
  expect round.outcome == if ending == :tied { :stayed } else { :moved }
  match ending {
    :tied => {}
    :kept => expect play(edit tuner, 1.0).outcome == :kept
    :undone => expect play(edit tuner, -1.0).outcome == :undone
  }

  round.pairs
}

test "the first round has five repeats, and every fourth after it has one" {
  pairs_per_move = each(1, 3)
  ending = each(Ending.all)
  var tuner = one_knob(pairs_per_move)
  for repeats in [5, 0, 0, 0, 1, 0, 0, 0, 1, 0, 0, 0, 1, 0] {
    purposes = play_to(edit tuner, ending).map(pair => pair.purpose)
    expect purposes
      == List.filled(repeats, Purpose.repeat) + List.filled(pairs_per_move, Purpose.nudge)
  }
}

// Checks the next round's nudge and step, as fractions of the first ones.
fn expect_shrunk_to(take tuner: Tuner, nudge: F64, step: F64) {
  from = x(tuner)
  expect tuner.step_size().is_near(0.5 * step, 1e-6)

  pair = play_to(edit tuner, :kept).last() else panic("a round has a nudge")
  expect (pair.first.real("x") - from).is_near(nudge, 1e-6)
  expect (from - pair.second.real("x")).is_near(nudge, 1e-6)

  // A step is measured in nudges.
  expect (x(tuner) - from).is_near(0.5 * step * nudge, 1e-6)
}

// The figures are 2 and 4 to the powers -0.101 and -0.602.
test "nudges and steps shrink by their powers, and an undone move counts as four" {
  (ending, rounds_to_20) = each((Ending.kept, 20), (Ending.undone, 5))
  var tuner = one_knob()
  expect_shrunk_to(tuner, nudge: 1.0, step: 1.0)

  for _ in 0..rounds_to_20 { _ = play_to(edit tuner, ending) }
  expect_shrunk_to(tuner, nudge: 0.9323865, step: 0.6588400)

  for _ in 0..2 * rounds_to_20 { _ = play_to(edit tuner, ending) }
  expect_shrunk_to(tuner, nudge: 0.8693446, step: 0.4340701)
}

test "rounds that tie shrink neither nudges nor steps" {
  var tuner = one_knob()
  for _ in 0..20 { _ = play_to(edit tuner, :tied) }
  expect_shrunk_to(tuner, nudge: 1.0, step: 1.0)
}
