// Checks whole settings that are kept to multiples of a number.

import knobs { BadSetting, Options, Outcome, Pair, ReviseError, Scale, Setting, Tuner, Values }
import random
import ./helpers { Caller, after_repeats, dials, good_runs, influence_of, squares_from, tried }

fn block(
  low: Int = 4096,
  start: Int = 32768,
  scale: Scale = :linear,
  nudge: F64 = 0.15,
  multiple_of: Int = 4096,
) -> Setting {
  Setting.whole("block", low, 131072, start, scale, nudge, multiple_of)
}

fn current(caller: Caller) -> Int { caller.tuner.current().whole("block") }

// The slope and the p-value.
fn evidence(caller: Caller) -> Text {
  found = caller.tuner.influences()[0]
  "{found.slope.to_fixed(4)} {found.p_value.to_fixed(4)}"
}

// Plays a round of two nudges, whose lower trials win.
fn push_down(edit caller: Caller, trials: Str) -> Outcome {
  (a, b) = (caller.pair([true]), caller.pair([true]))
  expect tried(a, "block") == trials and tried(b, "block") == trials
  expect caller.score(a.id, 6.5, 3.5) == :recorded
  caller.score(b.id, 6.5, 3.5)
}

// Block has moved to 12288, and pair 8 is out to confirm that.
fn in_confirmation() -> Caller {
  var caller = after_repeats([block()], Options { pairs_per_move: 2 })
  expect push_down(edit caller, "nudge 53248 12288") == :moved
  expect current(caller) == 12288 and evidence(caller) == "9.3000 0.8892"
  pair = caller.pair([true])
  expect pair.id == 8 and tried(pair, "block") == "confirm 12288 32768"
  caller
}

fn first_nudge(setting: Setting) -> Text {
  var caller = after_repeats([setting])
  pair = caller.pair([true])
  expect pair.id == 6
  tried(pair, "block")
}

test "a nudge goes to the nearest multiple, on either scale" {
  expect first_nudge(block()) == "nudge 53248 12288"
  expect first_nudge(block(scale: :log)) == "nudge 53248 20480"
  expect first_nudge(Setting.whole("block", -100, 100, -25, multiple_of: 25)) == "nudge 0 -50"
}

test "where both nudges round to one multiple, the pair uses its neighbor" {
  expect first_nudge(block(nudge: 0.01)) == "nudge 36864 32768"
  expect first_nudge(block(start: 131072, nudge: 0.01)) == "nudge 131072 126976"
}

test "a move goes to a multiple, and can be undone" {
  var caller = in_confirmation()
  expect caller.score(8, none, 5.0) == :undone and current(caller) == 32768
}

test "steps that are too small to reach another multiple add up" {
  var caller = after_repeats([block()], Options { pairs_per_move: 2, step_size: 0.06 })
  expect push_down(edit caller, "nudge 53248 12288") == :stayed and current(caller) == 32768
  expect push_down(edit caller, "nudge 49152 12288") == :moved and current(caller) == 28672
}

// The range is 58 wide, though its multiples are only 40 apart.
test "a nudge and a slope go by the declared range, even if its bounds aren't multiples" {
  setting = Setting.whole("block", -29, 29, 0, nudge: 0.3, multiple_of: 10)
  var caller = after_repeats([setting], Options { pairs_per_move: 2 })
  expect push_down(edit caller, "nudge 20 -20") == :moved and current(caller) == -20
  expect evidence(caller) == "4.3500 0.8892"
}

test "a setting that presses on its last multiple is held, though that's short of its bound" {
  pages = Setting.whole("pages", 1, 99, 96, multiple_of: 16)
  var caller = after_repeats([pages] + dials(1), Options { pairs_per_move: 2 })
  (a, b) = (caller.pair([true, true]), caller.pair([true, false]))
  expect tried(a, "pages") == "nudge 96 80" and tried(b, "pages") == "nudge 96 80"
  expect caller.score(6, -96.0, -80.0) == :recorded and caller.score(7, -96.0, -80.0) == :stayed

  expect caller.tuner.held() == ["pages"]
  expect influence_of(caller.tuner, "pages").slope.is_near(-98.0, 1e-9)
  expect influence_of(caller.tuner, "x0").slope == 0.0

  pair = caller.pair([true, true])
  expect pair.id == 8 and tried(pair, "pages") == "nudge 96 96"
  expect tried(pair, "x0") == "nudge 0.6493 0.3507"
}

test "a declaration is refused if multiple_of is below 1, or its start isn't a multiple" {
  expect block(multiple_of: each(0, -4096)) fails BadSetting {
    name: "block",
    flaw: :multiple_below_one,
  }

  expect block(start: 5000) fails BadSetting { name: "block", flaw: :start_not_multiple }
  expect block(start: 200000) fails BadSetting { name: "block", flaw: :start_outside }

  // Multiples are counted from 0, and not from the low bound.
  expect block(low: 1, start: 4097) fails BadSetting { flaw: :start_not_multiple, .. }
  expect block(low: -5000, start: -5000) fails BadSetting { flaw: :start_not_multiple, .. }
}

// Block has moved to 12288, and the run is between rounds.
fn after_kept_move() -> Caller {
  var caller = in_confirmation()
  expect caller.score(8, 3.5, 5.0) == :kept and current(caller) == 12288
  caller
}

test "a new multiple_of counts as a new scale" {
  var caller = after_kept_move()
  caller.revise([block(multiple_of: 512)])
  expect current(caller) == 12288 and evidence(caller) == "0.0000 1.0000"
  expect tried(caller.pair([true]), "block") == "nudge 20480 4096"
}

test "a new multiple_of is what the trials are rounded to" {
  var caller = after_kept_move()
  caller.revise([block(nudge: 0.05, multiple_of: 512)])
  expect tried(caller.pair([true]), "block") == "nudge 18432 6144"
}

test "a new multiple_of drops the steps that had added up, and the same one keeps them" {
  var caller = after_repeats([block()], Options { pairs_per_move: 2, step_size: 0.06 })
  expect push_down(edit caller, "nudge 53248 12288") == :stayed
  (multiple_of, trials) = each((4096, "nudge 32768 28672"), (2048, "nudge 34816 32768"))
  caller.revise([block(nudge: 0.001, multiple_of: multiple_of)])
  expect tried(caller.pair([true]), "block") == trials
}

test "a value outside its new bounds goes to the nearest multiple within them" {
  var caller = after_kept_move()
  (setting, value, trials) = each(
    (block(low: 16384, multiple_of: 8192), 16384, "nudge 24576 16384"),
    (block(low: 12289, multiple_of: 8192), 16384, "nudge 24576 16384"),
    (block(low: 16385, multiple_of: 8192), 24576, "nudge 32768 24576"),
    (block(low: 12289), 16384, "nudge 20480 16384"),
    (Setting.whole("block", 0, 12287, 0, multiple_of: 5000), 10000, "nudge 10000 5000"),
    (Setting.whole("block", -99, -1, -50, multiple_of: 10), -10, "nudge -10 -20"),
  )

  caller.revise([setting])
  expect current(caller) == value and tried(caller.pair([true]), "block") == trials
}

test "a revision is refused if a value that it would keep isn't a multiple" {
  var caller = after_kept_move()
  before = caller.tuner.save()

  // With a low bound of 12288, the value is within the bounds but below their first multiple.
  coarse = block(low: each(8192, 12288), multiple_of: 8192)
  expect caller.revise([coarse], Options {}) fails :not_a_multiple("block")
  expect caller.tuner.save() == before and evidence(caller) == "9.3000 0.8892"

  pair = caller.pair([true])
  expect pair.id == 9 and tried(pair, "block") == "nudge 20480 4096"
  expect caller.revise([each(coarse, block(multiple_of: 512))]) fails :not_between_rounds
  caller.revise([block(start: 4096)])
}

test "that refusal names the first such setting in the new list, and comes after the others" {
  var tuner = Tuner.new(["a", "b", "c"].map(name => Setting.whole(name, -9, 9, -3)), :minimize)
  (a, b) =
    (Setting.whole("a", -9, 9, 0, multiple_of: 2), Setting.whole("b", -9, 9, 0, multiple_of: 2))
  expect tuner.revise([Setting.whole("c", -9, 9, 0, multiple_of: 3), b, a]) fails :not_a_multiple(
    "b"
  )
  expect tuner.revise([a, Setting.real("c", 0.0, 1.0, 0.5)]) fails :changed_kind("c")
  expect tuner.revise([a, b, b]) fails :duplicate_name("b")
}

fn cost(values: Values) -> F64 {
  size = values.whole("block")
  expect size % 4096 == 0
  (F64(size - 81920) / 32768.0).powi(2) + squares_from(0.2, values.entries[1..])
}

test "block is tuned beside three dials" {
  set_time_limit(120s)
  good = good_runs([block()] + dials(3), (edit caller, edit rng) => {
    _ = caller.run(600, 0.01, edit rng, values => cost(values))
    best = caller.tuner.confirmed()
    best.whole("block") is 77824 | 81920 | 86016 and cost(best) < 0.05
  }, restarted_seeds: 20)

  expect good >= 18
}

// Scaling by a power of two is exact, so the two runs round alike.
test "a run in multiples of 4096 goes as one that counts them does" (seed: u32, scale: Scale) {
  var rng = random.new(seed)
  low = if scale == :log { 1 + rng.below(5) } else { rng.below(40) - 30 }
  high = low + rng.below(40)
  start = low + rng.below(high - low + 1)
  nudge = [0.001, 0.15, 1.0][rng.below(3)]
  counted = Setting.whole("block", low, high, start, scale, nudge)
  sized = Setting.whole("block", low * 4096, high * 4096, start * 4096, scale, nudge, 4096)
  options = Options { pairs_per_move: 2, tolerance: 0.0 }
  var counts = Caller.new([counted] + dials(1), options)
  var sizes = Caller.new([sized] + dials(1), options)
  for _ in 0..200 {
    signs = [rng.chance(0.5), rng.chance(0.5)]
    (count, size) = (counts.pair(signs), sizes.pair(signs))
    expect size.first.whole("block") == count.first.whole("block") * 4096
    expect size.second.whole("block") == count.second.whole("block") * 4096

    lead = rng.normal()
    expect sizes.score(size.id, lead, 0.0) == counts.score(count.id, lead, 0.0)
    expect current(sizes) == current(counts) * 4096
    expect sizes.tuner.influences() == counts.tuner.influences()
    expect sizes.tuner.held() == counts.tuner.held()
  }
}

test "refusals say what was wrong" {
  expect "{ReviseError.not_a_multiple("block")}"
    == "the setting block has a value that isn't a multiple of its new multiple_of"
  expect "{BadSetting { name: "block", flaw: :multiple_below_one }}"
    == "the setting block needs a multiple_of that's at least 1"
  expect "{BadSetting { name: "block", flaw: :start_not_multiple }}"
    == "the setting block has a start that isn't a multiple of its multiple_of"
}
