// Checks saves that no tuner wrote, but that have the right checksum.

import bytes { Bytes }
import codec
import crc
import knobs { Goal, Options, Range, Scale, Setting, Side, Tuner, Value, Values }
import random
import ./helpers { contents_of, report_trial }

fn forged(contents: [u8]) -> Text {
  body = "knobs-save:2:{codec.base64(contents)}"
  "{body}:{Int(crc.crc32(0, body)).hex(8)}"
}

// What a save holds, without any of the rules.
data Run is Bytes { search: Search, ledger: Ledger }
data Declared { name: Text, range: Range, start: Value, scale: Scale, nudge: F64, multiple_of: Int }
data Point { positions: List<F64> }
data Spread { nudge_gaps: List<F64>, repeat_gaps: List<F64> }
data Tally { name: Text, pairs: Int, squares: F64, rise: F64, slope: F64, peak_log_evidence: F64 }
data Evidence { tallies: List<Tally> }
data Stall { held: List<Bool>, undone: Int, pulls: List<F64>, halvings: Int }
data Ledger { slots: Map<Int, Slot>, next_id: Int }
data Slot { plan: Plan, first: Score?, second: Score? }
type Plan = repeat | nudge(List<Bool>) | confirm
type Score = real(F64) | crash

data Search {
  settings: List<Declared>,
  goal: Goal,
  options: Options,
  point: Point,
  move: Point?,
  spread: Spread,
  evidence: Evidence,
  stall: Stall,
  rounds: Int,
  age: Int,
}

// A run whose moves have all been undone, with one more pair out that has its first score. After 13
// pairs that's a confirmation, and after 15 a setting is held.
fn real_save(pairs: Int, multiple_of: Int = 1) -> Text {
  settings = [
    Setting.real("x", 0.01, 1.0, 0.5, :log),
    Setting.whole("t", 1, 32, 8, multiple_of: multiple_of),
  ]
  var tuner = Tuner.new(settings, :minimize, Options { pairs_per_move: 2 })
  for done in 0..=pairs {
    pair = tuner.next_pair([true, done % 3 == 0]) else panic("no score is owed")
    _ = tuner.report(pair.id, :first, if pair.purpose == :repeat { 1.1 } else { 2.0 })
    if done < pairs { _ = tuner.report(pair.id, :second, 1.0) }
  }

  tuner.save()
}

fn run_in(save: Str) -> Run {
  bytes.try_decode<Run>(contents_of(save)) else panic("it's a save")
}

expect Tuner.resume(real_save(15)).held().size == 1

test "a forged run that breaks a rule, or has a number out of range, is refused" {
  // Rounds 1 and 2 are over, and pairs 12 and 13 are the next one's nudges.
  save = real_save(12)
  var run = run_in(save)
  expect forged(bytes.encode(run)) == save

  edit search = run.search
  bad = each(F64.nan(), F64.infinity(), -F64.infinity())
  match each(0..36) {
    0 => search.settings[0].start = :real(each(bad, 2.0))
    1 => search.settings[1].start = :real(8.5)
    2 => search.settings[0].range = each(Range.real(0.01, bad), :real(0.0, 1.0), :real(1.0, 0.01))
    3 => search.settings[0].nudge = each(bad, 0.0, 2.0)
    4 => {
      search.settings[1].name = "x"
      search.evidence.tallies[1].name = "x"
    }
    5 => search.evidence.tallies[1].name = "u"
    6 => search.point.positions[each(0, 1)] = each(bad, 0.9, -0.9)
    7 => search.point.positions.push(0.0)
    8 => search.move = search.point
    9 => search.spread.nudge_gaps[0] = each(bad, 0.0, -1.0)
    10 => search.spread.repeat_gaps[0] = each(bad, -1.0)
    11 => search.spread.repeat_gaps.grow_to(10, 1.0)
    12 => search.evidence.tallies[0].squares = each(bad, -5.0)
    13 => search.evidence.tallies[0].rise = bad
    14 => search.evidence.tallies[0].slope = bad
    15 => search.evidence.tallies[0].peak_log_evidence = each(F64.nan(), -1.0)
    16 => search.evidence.tallies[0].pairs = each(-1, 1 << 56)
    17 => search.stall.held = [true, true]
    18 => search.stall.pulls[0] = bad
    19 => search.stall.undone = each(-1, Int.max_value())
    20 => search.rounds = each(-1, 0, 1 << 56)
    21 => search.age = each(-20, Int.max_value())
    22 => {
      search.rounds = 20
      search.stall.held[0] = true
      run.ledger.next_id = 100
    }
    23 => search.options.pairs_per_move = 1
    24 => run.ledger.next_id = each(13, (1 << 55) + 1, 1 << 56)
    25 => run.ledger.slots[13].second = :real(1.0)
    26 => run.ledger.slots[13].first = :real(bad)
    27 => run.ledger.slots[13].plan = each(Plan.repeat, :confirm, :nudge([true]))
    28 => run.ledger.slots = Map.of_pairs([(0, run.ledger.slots[13])])
    29 => run.ledger.slots = Map.of_pairs([(13, run.ledger.slots[13]), (12, run.ledger.slots[12])])
    30 => search.settings.clear()
    31 => search.settings[0].multiple_of = each(0, 2)
    32 => search.settings[1].multiple_of = each(Int.min_value(), -1, 0, 3)
    33 => {
      // This is 2, which is within the bounds but below their first multiple.
      search.settings[1].multiple_of = 4
      search.point.positions[1] = -6.0 / 31.0
    }
    34 => search.stall.halvings = each(-1, 6, Int.min_value())
    else => {
      run = run_in(real_save(13))
      expect run.search.move is not none
      run.search.move = Point { positions: [bad, 0.0] }
    }
  }

  expect Tuner.resume(forged(bytes.encode(run))) fails :impossible_run
}

fn expect_in_bounds(values: Values, settings: [Declared]) {
  for setting in settings {
    match setting.range {
      :real(low, high) => expect low <= values.real(setting.name) <= high
      :whole(low, high) => {
        expect low <= values.whole(setting.name) <= high
        expect values.whole(setting.name) % setting.multiple_of == 0
      }
    }
  }
}

// Goes on with the run in some bytes, unless they're refused.
fn expect_refused_or_sound(contents: [u8], edit rng: random.Rng) {
  var tuner = Tuner.resume(forged(contents)) catch e {
    expect e == :impossible_run
    return
  }

  settings = tuner.current().entries
  for _ in 0..30 {
    _ = tuner.next_pair(settings.map(_ => rng.chance(0.5)))
    id = tuner.pending().first() else panic("the tuner is stuck")
    pair = tuner.trials(id) else panic("a pending pair has its trials")
    declared = run_in(tuner.save()).search.settings
    for values in [pair.first, pair.second] { expect_in_bounds(values, declared) }

    before = tuner.confirmed()
    for side in Side.all {
      score: F64? = if rng.chance(0.1) { none } else { rng.normal() }
      if tuner.awaits(id, side) and report_trial(edit tuner, id, side, score) == :undone {
        expect tuner.current() == before
      }
    }

    expect tuner.influences().all(found => found.slope.is_finite() and 0.0 <= found.p_value <= 1.0)
  }

  expect Tuner.resume(tuner.save()) succeeds
}

test "a save with any one byte forged is refused, or goes on by the rules" {
  set_time_limit(120s)
  (pairs, multiple_of) = each((12, 1), (13, 1), (15, 1), (13, 4))
  var contents = contents_of(real_save(pairs, multiple_of)), rng = random.new(1)
  for at in 0..contents.size {
    byte = contents[at]
    for other in [byte ^ 1, byte ^ 0x40, byte ^ 0x80, 0xff] {
      contents[at] = other
      expect_refused_or_sound(contents, edit rng)
    }

    contents[at] = byte
    expect Tuner.resume(forged(contents[..at])) fails :impossible_run
  }
}

test "any bytes at all are refused" (contents: List<u8>) {
  expect Tuner.resume(forged(contents)) fails :impossible_run
}
