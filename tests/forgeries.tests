// Checks saves that no tuner wrote, but that have the right checksum.

import bytes { Bytes }
import codec
import crc
import knobs { Goal, Options, Range, Scale, Setting, Side, Tuner, Value, Values }
import random
import ./helpers { contents_of, report_trial }

fn forged(contents: [u8]) -> Text {
  body = "knobs-save:2:{codec.base64(contents)}"
  "{body}:{Int(crc.crc32(0, body)).hex(8)}"
}

// What a save holds, without any of the rules.
data Run is Bytes { search: Search, ledger: Ledger }
data Declared { name: Text, range: Range, start: Value, scale: Scale, nudge: F64, multiple_of: Int }
data Point { positions: List<F64> }
data Spread { nudge_gaps: List<F64>, repeat_gaps: List<F64> }
data Tally { name: Text, pairs: Int, squares: F64, rise: F64, slope: F64, peak_log_evidence: F64 }
data Evidence { tallies: List<Tally> }
data Stall { held: List<Bool>, undone: Int, pulls: List<F64>, halvings: Int }
data Ledger { slots: Map<Int, Slot>, next_id: Int }
data Slot { plan: Plan, first: Score?, second: Score? }
type Plan = repeat | nudge(List<Bool>) | confirm
type Score = real(F64) | crash

data Search {
  settings: List<Declared>,
  goal: Goal,
  options: Options,
  point: Point,
  move: Point?,
  spread: Spread,
  evidence: Evidence,
  stall: Stall,
  rounds: Int,
  age: Int,
}

// A run whose moves have all been undone, with one more pair out that has its first score. After 13
// pairs that's a confirmation, and after 15 a setting is held.
fn real_save(pairs: Int, multiple_of: Int = 1) -> Text {
  settings = [
    Setting.real("x", 0.01, 1.0, 0.5, :log),
    Setting.whole("t", 1, 32, 8, multiple_of: multiple_of),
  ]
  var tuner = Tuner.new(settings, :minimize, Options { pairs_per_move: 2 })
  for done in 0..=pairs {
    pair = tuner.next_pair([true, done % 3 == 0]) else panic("no score is owed")
    _ = tuner.report(pair.id, :first, if pair.purpose == :repeat { 1.1 } else { 2.0 })
    if done < pairs { _ = tuner.report(pair.id, :second, 1.0) }
  }

  tuner.save()
}

fn run_in(save: Str) -> Run {
  bytes.try_decode<Run>(contents_of(save)) else panic("it's a save")
}

expect Tuner.resume(real_save(15)).held().size == 1

type Forgery =
  | start_outside_bounds
  | start_of_wrong_kind
  | bad_range
  | bad_nudge
  | shared_name
  | tally_of_another_name
  | position_outside_bounds
  | extra_position
  | move_during_a_round
  | bad_nudge_gap
  | bad_repeat_gap
  | too_many_repeat_gaps
  | bad_squares
  | bad_rise
  | bad_slope
  | bad_evidence
  | bad_pair_count
  | every_setting_held
  | bad_pull
  | bad_undone_count
  | bad_round_count
  | bad_age
  | hold_after_a_release
  | too_many_nudges
  | bad_next_id
  | full_round_not_ended
  | score_not_finite
  | misplaced_plan
  | id_below_one
  | ids_out_of_order
  | no_settings
  | real_with_multiple_of
  | bad_multiple_of
  | position_below_first_multiple
  | bad_halvings
  | move_not_finite

test "a forged run that breaks a rule, or has a number out of range, is refused" {
  // Rounds 1 and 2 are over, and pairs 12 and 13 are the next one's nudges.
  save = real_save(12)
  var run = run_in(save)
  expect forged(bytes.encode(run)) == save

  edit search = run.search
  bad = each(F64.nan(), F64.infinity(), -F64.infinity())
  match each(Forgery.all) {
    :start_outside_bounds => search.settings[0].start = :real(each(bad, 2.0))
    :start_of_wrong_kind => search.settings[1].start = :real(8.5)
    :bad_range =>
      search.settings[0].range = each(Range.real(0.01, bad), :real(0.0, 1.0), :real(1.0, 0.01))
    :bad_nudge => search.settings[0].nudge = each(bad, 0.0, 2.0)
    :shared_name => {
      search.settings[1].name = "x"
      search.evidence.tallies[1].name = "x"
    }
    :tally_of_another_name => search.evidence.tallies[1].name = "u"
    :position_outside_bounds => search.point.positions[each(0, 1)] = each(bad, 0.9, -0.9)
    :extra_position => search.point.positions.push(0.0)
    :move_during_a_round => search.move = search.point
    :bad_nudge_gap => search.spread.nudge_gaps[0] = each(bad, 0.0, -1.0)
    :bad_repeat_gap => search.spread.repeat_gaps[0] = each(bad, -1.0)
    :too_many_repeat_gaps => search.spread.repeat_gaps.grow_to(10, 1.0)
    :bad_squares => search.evidence.tallies[0].squares = each(bad, -5.0)
    :bad_rise => search.evidence.tallies[0].rise = bad
    :bad_slope => search.evidence.tallies[0].slope = bad
    :bad_evidence => search.evidence.tallies[0].peak_log_evidence = each(F64.nan(), -1.0)
    :bad_pair_count => search.evidence.tallies[0].pairs = each(-1, 1 << 56)
    :every_setting_held => search.stall.held = [true, true]
    :bad_pull => search.stall.pulls[0] = bad
    :bad_undone_count => search.stall.undone = each(-1, Int.max_value())
    :bad_round_count => search.rounds = each(-1, 0, 1 << 56)
    :bad_age => search.age = each(-20, Int.max_value())
    :hold_after_a_release => {
      search.rounds = 20
      search.stall.held[0] = true
      run.ledger.next_id = 100
    }
    :too_many_nudges => search.options.pairs_per_move = 1
    :bad_next_id => run.ledger.next_id = each(13, (1 << 55) + 1, 1 << 56)
    :full_round_not_ended => run.ledger.slots[13].second = :real(1.0)
    :score_not_finite => run.ledger.slots[13].first = :real(bad)
    :misplaced_plan => run.ledger.slots[13].plan = each(Plan.repeat, :confirm, :nudge([true]))
    :id_below_one => run.ledger.slots = Map.of_pairs([(0, run.ledger.slots[13])])
    :ids_out_of_order =>
      run.ledger.slots = Map.of_pairs([(13, run.ledger.slots[13]), (12, run.ledger.slots[12])])
    :no_settings => search.settings.clear()
    :real_with_multiple_of => search.settings[0].multiple_of = each(0, 2)
    :bad_multiple_of => search.settings[1].multiple_of = each(Int.min_value(), -1, 0, 3)
    :position_below_first_multiple => {
      // This is 2, which is within the bounds but below their first multiple.
      search.settings[1].multiple_of = 4
      search.point.positions[1] = -6.0 / 31.0
    }
    :bad_halvings => search.stall.halvings = each(-1, 6, Int.min_value())
    :move_not_finite => {
      run = run_in(real_save(13))
      expect run.search.move is not none
      run.search.move = Point { positions: [bad, 0.0] }
    }
  }

  expect Tuner.resume(forged(bytes.encode(run))) fails :impossible_run
}

fn expect_in_bounds(values: Values, settings: [Declared]) {
  for setting in settings {
    match setting.range {
      :real(low, high) => expect low <= values.real(setting.name) <= high
      :whole(low, high) => {
        expect low <= values.whole(setting.name) <= high
        expect values.whole(setting.name) % setting.multiple_of == 0
      }
    }
  }
}

// Goes on with the run in some bytes, unless they're refused.
fn expect_refused_or_sound(contents: [u8], edit rng: random.Rng) {
  var tuner = Tuner.resume(forged(contents)) catch e {
    expect e == :impossible_run
    return
  }

  settings = tuner.current().entries
  for _ in 0..30 {
    _ = tuner.next_pair(settings.map(_ => rng.chance(0.5)))
    id = tuner.pending().first() else panic("the tuner is stuck")
    pair = tuner.trials(id) else panic("a pending pair has its trials")
    declared = run_in(tuner.save()).search.settings
    for values in [pair.first, pair.second] { expect_in_bounds(values, declared) }

    before = tuner.confirmed()
    for side in Side.all {
      score: F64? = if rng.chance(0.1) { none } else { rng.normal() }
      if tuner.awaits(id, side) and report_trial(edit tuner, id, side, score) == :undone {
        expect tuner.current() == before
      }
    }

    expect tuner.influences().all(found => found.slope.is_finite() and 0.0 <= found.p_value <= 1.0)
  }

  expect Tuner.resume(tuner.save()) succeeds
}

test "a save with any one byte forged is refused, or goes on by the rules" {
  set_time_limit(120s)
  (pairs, multiple_of) = each((12, 1), (13, 1), (15, 1), (13, 4))
  var contents = contents_of(real_save(pairs, multiple_of)), rng = random.new(1)
  for at in 0..contents.size {
    byte = contents[at]
    for other in [byte ^ 1, byte ^ 0x40, byte ^ 0x80, 0xff] {
      contents[at] = other
      expect_refused_or_sound(contents, edit rng)
    }

    contents[at] = byte
    expect Tuner.resume(forged(contents[..at])) fails :impossible_run
  }
}

test "any bytes at all are refused" (contents: List<u8>) {
  expect Tuner.resume(forged(contents)) fails :impossible_run
}
