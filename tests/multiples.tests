// Checks whole settings that are kept to multiples of a number.

import knobs { BadSetting, Options, Outcome, Pair, Scale, Setting, Tuner }
import ./helpers { Caller }

fn block(
  low: Int = 4096,
  start: Int = 32768,
  scale: Scale = :linear,
  nudge: F64 = 0.15,
  multiple_of: Int = 4096,
) -> Setting {
  Setting.whole("block", low, 131072, start, scale, nudge, multiple_of)
}

// A pair's purpose, and its two values of block.
fn tried(pair: Pair) -> Text {
  "{pair.purpose.name} {pair.first.whole("block")} {pair.second.whole("block")}"
}

fn current(caller: Caller) -> Int { caller.tuner.current().whole("block") }

// The slope and the p-value.
fn evidence(caller: Caller) -> Text {
  found = caller.tuner.influences()[0]
  "{found.slope.to_fixed(4)} {found.p_value.to_fixed(4)}"
}

// A run of one setting, whose five repeats have tied.
fn after_repeats(setting: Setting, options: Options = Options {}) -> Caller {
  tuner = Tuner.new([setting], :minimize, options)
  var caller = Caller { tuner, always_restarts: each(false, true) }
  for _ in 0..5 {
    pair = caller.pair([true])
    expect tried(pair) == "repeat {setting.start} {setting.start}"
    expect caller.score(pair.id, 5.0, 5.0) == :recorded
  }

  caller
}

// Plays a round of two nudges, whose lower trials win.
fn push_down(edit caller: Caller, trials: Str) -> Outcome {
  (a, b) = (caller.pair([true]), caller.pair([true]))
  expect tried(a) == trials and tried(b) == trials
  expect caller.score(a.id, 6.5, 3.5) == :recorded
  caller.score(b.id, 6.5, 3.5)
}

// Block has moved to 12288, and pair 8 is out to confirm that.
fn in_confirmation() -> Caller {
  var caller = after_repeats(block(), Options { pairs_per_move: 2 })
  expect push_down(edit caller, "nudge 53248 12288") == :moved
  expect current(caller) == 12288 and evidence(caller) == "9.3000 0.8892"
  pair = caller.pair([true])
  expect pair.id == 8 and tried(pair) == "confirm 12288 32768"
  caller
}

fn first_nudge(setting: Setting) -> Text {
  var caller = after_repeats(setting)
  pair = caller.pair([true])
  expect pair.id == 6
  tried(pair)
}

test "a nudge goes to the nearest multiple, on either scale" {
  expect first_nudge(block()) == "nudge 53248 12288"
  expect first_nudge(block(scale: :log)) == "nudge 53248 20480"
  expect first_nudge(Setting.whole("block", -100, 100, -25, multiple_of: 25)) == "nudge 0 -50"
}

test "where both nudges round to one multiple, the pair uses its neighbor" {
  expect first_nudge(block(nudge: 0.01)) == "nudge 36864 32768"
  expect first_nudge(block(start: 131072, nudge: 0.01)) == "nudge 131072 126976"
}

test "a move goes to a multiple, and can be undone" {
  var caller = in_confirmation()
  expect caller.score(8, none, 5.0) == :undone and current(caller) == 32768
}

test "steps that are too small to reach another multiple add up" {
  var caller = after_repeats(block(), Options { pairs_per_move: 2, step_size: 0.06 })
  expect push_down(edit caller, "nudge 53248 12288") == :stayed and current(caller) == 32768
  expect push_down(edit caller, "nudge 49152 12288") == :moved and current(caller) == 28672
}

// The range is 58 wide, though its multiples are only 40 apart.
test "a nudge and a slope go by the declared range, even if its bounds aren't multiples" {
  setting = Setting.whole("block", -29, 29, 0, nudge: 0.3, multiple_of: 10)
  var caller = after_repeats(setting, Options { pairs_per_move: 2 })
  expect push_down(edit caller, "nudge 20 -20") == :moved and current(caller) == -20
  expect evidence(caller) == "4.3500 0.8892"
}

test "a declaration is refused if multiple_of is below 1, or its start isn't a multiple" {
  expect block(multiple_of: each(0, -4096)) fails BadSetting {
    name: "block",
    flaw: :multiple_below_one,
  }

  expect block(start: 5000) fails BadSetting { name: "block", flaw: :start_not_multiple }
  expect block(start: 200000) fails BadSetting { name: "block", flaw: :start_outside }

  // Multiples are counted from 0, and not from the low bound.
  expect block(low: 1, start: 4097) fails BadSetting { flaw: :start_not_multiple, .. }
  expect block(low: -5000, start: -5000) fails BadSetting { flaw: :start_not_multiple, .. }
}

test "refusals say what was wrong" {
  expect "{BadSetting { name: "block", flaw: :multiple_below_one }}"
    == "the setting block needs a multiple_of that's at least 1"
  expect "{BadSetting { name: "block", flaw: :start_not_multiple }}"
    == "the setting block has a start that isn't a multiple of its multiple_of"
}
