// Checks the rule that NOTES.md gives for holding settings still, and for releasing them.

import knobs { Options, Outcome, Pair, Setting, Tuner }
import ./helpers { dials }

fn tuner_of(settings: [Setting]) -> Tuner {
  Tuner.new(settings, :maximize, Options { pairs_per_move: 4, step_size: 0.1 })
}

// Over a round's four nudges, no setting's signs say anything about another's.
const signs: List<List<Bool>> = [
  [true, true, true],
  [true, false, true],
  [true, true, false],
  [true, false, false],
]

// Plays a round for three settings. Repeats tie, and each setting's upper trial wins by its lead.
// Returns the outcome, and the last nudge.
fn play_round(edit tuner: Tuner, leads: [F64]) -> (Outcome, Pair) {
  var nudges = 0
  loop {
    pair = tuner.next_pair(signs[nudges]) else panic("the round has room")
    var lead = 0.0
    if pair.purpose == :nudge {
      for i, sign in signs[nudges] {
        lead += if sign { leads[i] } else { -leads[i] }
      }

      nudges += 1
    }

    _ = tuner.report(pair.id, :first, lead)
    outcome = tuner.report(pair.id, :second, 0.0)
    if outcome != :recorded { return (outcome, pair) }
  }
}

// Plays rounds whose moves all get the same verdict.
fn play_moves(edit tuner: Tuner, leads: [F64], verdict: Outcome, times: Int = 1) {
  for _ in 0..times {
    expect play_round(edit tuner, leads).0 == :moved
    pair = tuner.next_pair(signs[0]) else panic("a move has a confirmation")
    _ = tuner.report(pair.id, :first, if verdict == :kept { 1.0 } else { -1.0 })
    expect tuner.report(pair.id, :second, 0.0) == verdict
  }
}

fn play_ties(edit tuner: Tuner, times: Int = 1) {
  for _ in 0..times { expect play_round(edit tuner, [0.0, 0.0, 0.0]).0 == :stayed }
}

test "from the third undone move in a row, each holds the free setting that pulled hardest" {
  var tuner = tuner_of(dials(3))
  leads = [2.0, 1.0, -4.0]
  play_moves(edit tuner, leads, :undone, times: 2)
  expect tuner.held() == []
  play_moves(edit tuner, leads, :undone)
  expect tuner.held() == ["x2"]
  play_moves(edit tuner, leads, :undone)
  expect tuner.held() == ["x0", "x2"]
}

test "of two settings that pulled equally hard, the first declared is held" {
  var tuner = tuner_of(dials(3))
  play_moves(edit tuner, [1.0, -2.0, 2.0], :undone, times: 3)
  expect tuner.held() == ["x1"]
}

test "a move that's kept or changes no value ends the row, and a round of ties doesn't" {
  var tuner = tuner_of(dials(2) + [Setting.whole("on", 0, 1, 0)])
  play_moves(edit tuner, [4.0, 0.0, 0.0], :undone, times: 2)
  if each(true, false) {
    play_moves(edit tuner, [4.0, 0.0, 0.0], :kept)
  } else {
    expect play_round(edit tuner, [0.0, 0.0, 4.0]).0 == :stayed
  }

  play_moves(edit tuner, [0.0, 1.0, 0.0], :undone, times: 2)
  play_ties(edit tuner)
  expect tuner.held() == []
  play_moves(edit tuner, [0.0, 1.0, 0.0], :undone)
  expect tuner.held() == ["x1"]
}

test "a held setting isn't nudged or moved, and its slope and p-value stay as they were" {
  first = each(Setting.real("a", 0.001, 7.0, 0.3, :log), Setting.whole("a", 0, 99, 50))
  var tuner = tuner_of([first] + dials(2))
  play_moves(edit tuner, [4.0, 1.0, 0.0], :undone, times: 3)
  before = tuner.influences().first_where(found => found.name == "a")

  play_moves(edit tuner, [4.0, 1.0, 0.0], :kept, times: 5)
  (outcome, pair) = play_round(edit tuner, [4.0, 1.0, 0.0])
  expect outcome == :moved and tuner.held() == ["a"] and tuner.current().real("x0") > 0.5
  for values in [pair.first, pair.second, tuner.current()] { expect values.get("a") == first.start }
  expect tuner.influences().first_where(found => found.name == "a") == before
}

test "a held setting is nudged again after the 20th round, however the rounds go" {
  ties = each(true, false)
  var tuner = tuner_of(dials(3))
  for _ in 0..3 {
    play_moves(edit tuner, [4.0, 1.0, 0.0], :undone, times: 3)
    for _ in 3..20 {
      expect tuner.held() == ["x0"]
      if ties { play_ties(edit tuner) } else { play_moves(edit tuner, [0.0, 1.0, 0.0], :kept) }
    }

    expect tuner.held() == []
  }

  (_, pair) = play_round(edit tuner, [4.0, 1.0, 0.0])
  expect pair.first.real("x0") > 0.5 and pair.second.real("x0") < 0.5
}

test "the last setting that could move is never held" {
  still = each(
    Setting.whole("still", 3, 3, 3),
    Setting.real("still", 0.3, 0.3, 0.3),
    Setting.real("still", 0.0, 1.0, 0.3, nudge: 1e-30),
  )

  var tuner = tuner_of([still] + dials(2))
  play_moves(edit tuner, [4.0, 2.0, 1.0], :undone, times: 3)
  expect tuner.held() == ["x0"]
  play_moves(edit tuner, [4.0, 2.0, 1.0], :undone)
  expect tuner.held() == []
}

// Its nudge starts just large enough to change 1.5 as a float.
test "a held setting is released when the only other's nudge shrinks too far to show" {
  fading = Setting.real("fading", 1.0, 2.0, 1.5, nudge: 1.06 * F64.epsilon())
  var tuner = tuner_of(dials(1) + [fading, Setting.whole("pinned", 3, 3, 3)])
  play_moves(edit tuner, [4.0, 0.0, 0.0], :undone, times: 3)
  expect tuner.held() == ["x0"]

  // These rounds move nothing, but they don't tie, so the nudges shrink.
  for _ in 0..10 {
    (_, pair) = play_round(edit tuner, [0.0, 0.0, 1.0])
    expect pair.first != pair.second
  }

  expect tuner.held() == []
}

test "a setting that presses on its bound is held, unless one that doesn't has pulled harder" {
  (high, low) = (Setting.whole("high", 0, 1, 1), Setting.real("low", 0.0, 1.0, 0.0))
  cases: List<([F64; 3], List<Text>)> = [
    ([4.0, 0.0, 1.0], ["high"]),
    ([0.0, -4.0, 1.0], ["low"]),
    ([4.0, -2.0, 1.0], ["high", "low"]),
    ([4.0, -1.0, 2.0], ["high"]),
    ([2.0, 0.0, -2.0], ["high"]),
    ([1.0, -2.0, 4.0], []),
    ([-4.0, -2.0, 1.0], []),
  ]

  (leads, held) = each(cases)
  var tuner = tuner_of([high, low] + dials(1))
  play_moves(edit tuner, leads, each(Outcome.kept, :undone))
  expect tuner.held() == held
}

test "a setting that presses on its bound is tried again after the 20th round" {
  var tuner = tuner_of([Setting.whole("on", 0, 1, 1)] + dials(2))
  for round in 1..=41 {
    leads = [if tuner.held() == [] { 4.0 } else { 0.0 }, 0.0, 0.0]
    (_, pair) = play_round(edit tuner, leads)
    expect (pair.first.whole("on") != pair.second.whole("on")) == (round % 20 == 1)
  }
}

test "settings that all press on their bounds aren't held" {
  var tuner = tuner_of(dials(3, start: 1.0))
  expect play_round(edit tuner, [4.0, 2.0, 1.0]).0 == :stayed and tuner.held() == []
}

test "if the hardest pull is away from a bound, and has changed no value, the others are held" {
  var tuner = tuner_of([Setting.whole("on", 0, 1, 0)] + dials(2))

  // The gaps are 4 and 2, so x1's pulls cancel with no rounding.
  play_moves(edit tuner, [3.0, 1.0, 0.0], :undone, times: 3)
  expect tuner.held() == ["x0"]
  expect play_round(edit tuner, [4.0, 0.0, 0.0]).0 == :stayed
}
