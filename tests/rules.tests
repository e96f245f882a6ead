// Calls the tuner as a careless pool of workers would, and checks the rules from the outside.

import knobs {
  Entry, Goal, Influence, Options, Outcome, Pair, ReviseError, Scale, Setting, Side, Tuner, Value,
  Values,
}
import random
import ./helpers { Percent, report_trial, restarted }

fn awkward_settings() -> List<Setting> {
  [
    Setting.real("plain", 0.1, 0.7, 0.7),
    Setting.real("log", 1e-300, 1e300, 0.3, :log, nudge: 1.0),
    Setting.real("widest", -F64.max_value(), F64.max_value(), 1.0),
    Setting.real("tiny", 0.0, 5e-324, 0.0),
    Setting.real("pinned", 0.3, 0.3, 0.3),
    Setting.whole("flag", 0, 1, 1),
    Setting.whole("negative", -7, -2, -7),
    Setting.whole("all", Int.min_value(), Int.max_value(), Int.max_value() - 1),
    Setting.whole("size", 1, Int.max_value(), 3, :log),
    Setting.whole("thirds", Int.min_value(), Int.max_value(), -3, multiple_of: 3),
    Setting.whole("pages", 1, 100_000, 8192, :log, multiple_of: 4096),
    Setting.whole("lonely", -6, 6, 0, multiple_of: 7),
  ]
}

// Some of the awkward settings in any order, where some have new bounds, a new scale, a new
// nudge or a new multiple_of.
fn random_revision(edit rng: random.Rng) -> List<Setting> {
  var settings = List<Setting>()
  for setting in awkward_settings() {
    nudge = [setting.nudge, setting.nudge, 5e-324, 1.0][rng.below(4)]
    if rng.chance(0.15) { continue }
    settings.push(
      if rng.chance(0.6) { setting } else { with_random_range(setting, nudge, edit rng) }
    )
  }

  rng.shuffle(edit settings)
  settings
}

const real_bounds: List<F64> = [-F64.max_value(), -0.0, 5e-324, 0.1, 0.3, 0.7, 1e300]
const whole_bounds: List<Int> = [Int.min_value(), -5, 0, 1, 3, Int.max_value() - 2, Int.max_value()]
const units: List<Int> = [1, 2, 3, 4096, Int.max_value()]

fn with_random_range(setting: Setting, nudge: F64, edit rng: random.Rng) -> Setting {
  [low, high] = [rng.below(7), rng.below(7)].sorted() else panic("there are two")
  scale: Scale = if low >= 3 and rng.chance(0.5) { :log } else { :linear }
  match setting.range {
    :real(_, _) => {
      Setting.real(
        setting.name,
        real_bounds[low],
        real_bounds[high],
        real_bounds[low],
        scale,
        nudge,
      )
    }
    :whole(_, _) => {
      (least, most) = (whole_bounds[low], whole_bounds[high])
      unit = if setting.multiple_of == 1 { 1 } else { units[rng.below(units.size)] }
      if i128(most) - most.floor_mod(unit) < least { return setting }
      Setting.whole(setting.name, least, most, most - most.floor_mod(unit), scale, nudge, unit)
    }
  }
}

// The first setting whose value is within its new bounds, but isn't a multiple.
fn first_clash(before: Values, settings: [Setting]) -> Text? {
  for setting in settings {
    (:whole(low, high), some(:whole(n))) = (setting.range, before.get(setting.name)) else continue
    if low <= n <= high and n % setting.multiple_of != 0 { return setting.name }
  }

  none
}

fn expect_revised_values(after: Values, before: Values, settings: [Setting]) {
  wanted = settings.map(setting => {
    value: Value = match (setting.range, before.get(setting.name) else setting.start) {
      (:real(low, high), :real(x)) => :real(if x < low { low } else if x > high { high } else { x })
      (:whole(low, high), :whole(n)) => {
        unit = setting.multiple_of
        :whole(
          if n < low {
            low.ceil_div(unit) * unit
          } else if n > high {
            high.floor_div(unit) * unit
          } else {
            n
          }
        )
      }
      else => panic("no setting changes its kind")
    }

    Entry { name: setting.name, value }
  })

  expect after.entries == wanted
}

fn refusal(edit tuner: Tuner, settings: [Setting]) -> ReviseError? {
  tuner.revise(settings) catch e { return e }
  none
}

fn expect_in_bounds(values: Values, settings: [Setting]) {
  for setting in settings {
    match setting.range {
      :real(low, high) => expect low <= values.real(setting.name) <= high
      :whole(low, high) => {
        expect low <= values.whole(setting.name) <= high
        expect values.whole(setting.name) % setting.multiple_of == 0
      }
    }
  }
}

fn is_at_a_bound(values: Values, setting: Setting) -> Bool {
  match setting.range {
    :real(low, high) => [low, high].has(values.real(setting.name))
    :whole(low, high) => {
      value = i128(values.whole(setting.name))
      value - setting.multiple_of < low or value + setting.multiple_of > high
    }
  }
}

// None is a crash.
const odd_scores: List<F64?> = [
  none,
  0.0,
  5e-324,
  1e300,
  F64.max_value(),
  -F64.max_value(),
  F64.infinity(),
  F64.nan(),
]

// What a caller can tell about the settings.
data View { current: Values, confirmed: Values, influences: List<Influence>, held: List<Text> }

fn view(tuner: Tuner) -> View {
  influences = tuner.influences()
  View { current: tuner.current(), confirmed: tuner.confirmed(), influences, held: tuner.held() }
}

test "the rules hold through crashes, and late, repeated, lost and absurd scores" (
  seed: u32,
  goal: Goal,
  odd: Percent,
) {
  revision_rate = each(0.0, 0.3)
  var settings = awkward_settings()
  var tuner = Tuner.new(settings, goal, Options { pairs_per_move: 2 }), rng = random.new(seed)
  var owed = Set<(Int, Side)>(), last_id = 0, before_move = tuner.current()
  var handed_out = Map<Int, Pair>()
  for _ in 0..600 {
    before = view(tuner)

    // Half the calls are for a pair that's owed, and the rest for any id near the latest.
    id = if rng.chance(0.5) and rng.choice(owed.keys()) is some(trial) {
      trial.0
    } else {
      last_id + 1 - rng.below(8)
    }

    var outcome = Outcome.recorded
    match rng.below(20) {
      0..=4 => if tuner.next_pair(settings.map(_ => rng.chance(0.5))) is some(pair) {
        expect pair.id > last_id
        last_id = pair.id
        handed_out[pair.id] = pair
        expect_in_bounds(pair.first, settings)
        expect_in_bounds(pair.second, settings)
        for name in before.held {
          expect pair.first.get(name) == before.current.get(name)
          expect pair.second.get(name) == before.current.get(name)
        }

        if pair.purpose == :nudge { expect pair.first != pair.second }
        for side in Side.all { _ = owed.add((pair.id, side)) }
      } else {
        expect owed.size > 0
      }
      5 => if owed.has((id, :first)) or owed.has((id, :second)) {
        tuner.abandon(id)
        owed.retain(trial => trial.0 != id)
      } else {
        expect tuner.abandon(id) fails _
      }
      else => {
        side = Side.all[rng.below(2)]
        score: F64? = if rng.below(100) < odd {
          odd_scores[rng.below(odd_scores.size)]
        } else {
          rng.normal()
        }

        if owed.has((id, side)) and (score else 0.0).is_finite() {
          outcome = report_trial(edit tuner, id, side, score)
          _ = owed.swap_remove((id, side))
        } else {
          expect report_trial(edit tuner, id, side, score) fails _
        }
      }
    }

    // No real run may be taken for a forged one.
    if outcome != :recorded { tuner = restarted(tuner) }

    if outcome == :recorded { expect view(tuner) == before } else { expect owed.size == 0 }
    if outcome == :moved { before_move = before.current }
    if outcome == :undone { expect tuner.current() == before_move }
    for setting in settings {
      if outcome != :undone
          and tuner.held().has(setting.name)
          and not before.held.has(setting.name) {
        expect outcome is :stayed | :moved and is_at_a_bound(before.current, setting)
      }
    }

    for name in before.held { expect tuner.current().get(name) == before.current.get(name) }
    if outcome != :kept { expect tuner.confirmed() == before.confirmed }

    expect tuner.pending() == Set.of(owed.map(trial => trial.0)).keys().sorted()
    expect tuner.trials(id) == if tuner.pending().has(id) { handed_out.get(id) } else { none }
    expect_in_bounds(tuner.current(), settings)
    expect tuner.influences().all(found => found.slope.is_finite() and 0.0 <= found.p_value <= 1.0)

    if outcome is :stayed | :kept | :undone and rng.chance(revision_rate) {
      unrevised = tuner.current()
      settings = random_revision(edit rng)
      while first_clash(unrevised, settings) is some(name) {
        save = tuner.save()
        expect refusal(edit tuner, settings) == :not_a_multiple(name)
        expect tuner.save() == save
        settings = random_revision(edit rng)
      }

      tuner.revise(settings, Options { pairs_per_move: 1 + rng.below(3) })
      expect_revised_values(tuner.current(), unrevised, settings)
      tuner = restarted(tuner)
    }
  }
}

// Hands out each whole round at once, and reports its scores in an order that the seed chooses.
fn run_in_parallel(order_seed: Int, crash_rate: F64) -> View {
  settings = awkward_settings()
  var tuner = Tuner.new(settings, :maximize), rng = random.new(1), order = random.new(order_seed)
  for _ in 0..30 {
    var scores = List<(Int, Side, F64?)>()
    while tuner.next_pair(settings.map(_ => rng.chance(0.5))) is some(pair) {
      for (side, values) in [(Side.first, pair.first), (Side.second, pair.second)] {
        score = values.real("plain") + rng.normal()
        scores.push((pair.id, side, if rng.chance(crash_rate) { none } else { score }))
      }
    }

    order.shuffle(edit scores)
    for (id, side, score) in scores { _ = report_trial(edit tuner, id, side, score) }
  }

  view(tuner)
}

test "the order in which workers finish makes no difference" {
  crash_rate = each(0.0, 0.3)
  expect run_in_parallel(each(1..5), crash_rate) == run_in_parallel(0, crash_rate)
}

test "a tuner with no settings stays put" {
  var tuner = Tuner.new([], :minimize)
  for _ in 0..40 {
    pair = tuner.next_pair([]) else panic("no score is owed")
    _ = tuner.report(pair.id, :first, 1.0)
    expect tuner.report(pair.id, :second, 2.0) is :recorded | :stayed
  }
}
