// Compares the tuner with a plain model of its rules, for real settings on a linear scale. The
// model shares no code with the package. It keeps every pair, and works each figure out anew.

import knobs { Goal, Options, Outcome, Pair, Purpose, Setting, Side, Tuner, Values }
import random
import ./helpers { report_trial, restarted }

data Dial { name: Text, low: F64, high: F64, start: F64, nudge: F64 }

const first_dials: List<Dial> = [
  Dial { name: "a", low: 0.0, high: 1.0, start: 0.5, nudge: 0.15 },
  Dial { name: "b", low: -30.0, high: 10.0, start: 9.0, nudge: 0.4 },
  Dial { name: "c", low: 2.0, high: 7.0, start: 2.0, nudge: 0.02 },
]

fn declared(dials: [Dial]) -> List<Setting> {
  dials.map(dial => Setting.real(dial.name, dial.low, dial.high, dial.start, nudge: dial.nudge))
}

// A pair, as the caller who ran it knows it, with each dial's sign. A score of none is a crash.
data Run { pair: Pair, signs: Map<Text, Bool>, first: F64?, second: F64? }

// How many more times the second trial crashed than the first.
fn Run.extra_crashes(self) -> F64 {
  (if @second is none { 1.0 } else { 0.0 }) - if @first is none { 1.0 } else { 0.0 }
}

fn Run.difference(self) -> F64? { (try @first) - (try @second) }

// A nudge's gap after it has been capped, the typical gap that it was capped by, the dials that
// were held in it, and how many nudges had had a gap by the end of its round.
data Counted { run: Run, gap: F64, typical: F64, held: List<Text>, gaps_seen: Int }

data Model {
  goal: Goal,
  options: Options,
  dials: List<Dial>,
  // For each dial, how many rounds had finished when it was given its bounds.
  bounded_at: Map<Text, Int>,
  confirmed: List<F64>,
  move: List<F64>? = none,
  rounds: List<List<Counted>> = [],
  repeat_gaps: List<F64> = [],
  untied_gaps: List<F64> = [],
  moves: Int = 0,
  held: List<Text> = [],
  // What crashes have divided the nudges by.
  divisor: F64 = 1.0,
  // The rounds whose moves have been undone in a row.
  row: List<List<Counted>> = [],
}

fn quantile(gaps: [F64], fraction: F64) -> F64? {
  gaps.sorted_by(gap => gap).get((F64(gaps.size - 1) * fraction).floor().to_int_clamped(0, 99))
}

fn Model.noise(self) -> F64? {
  repeats = try quantile(@repeat_gaps.last_items(9), 0.5)
  min(repeats, quantile(@untied_gaps.last_items(32), 0.5) else repeats)
}

fn Model.shrinkage(self, power: F64) -> F64 { (1.0 + F64(@moves) / 20.0).pow(power) }
fn Model.step_size(self) -> F64 { @options.step_size / @shrinkage(0.602) }
fn Model.current(self) -> List<F64> { @move else @confirmed }

fn Model.purposes(self) -> List<Purpose> {
  if @move is not none { return [:confirm] }
  repeats = if @rounds.size == 0 { 5 } else if @rounds.size % 4 == 0 { 1 } else { 0 }
  List.filled(repeats, Purpose.repeat) + List.filled(@options.pairs_per_move, Purpose.nudge)
}

fn Model.trials(self, purpose: Purpose, signs: [Bool]) -> (List<F64>, List<F64>) {
  match purpose {
    :repeat => (@current(), @current())
    :confirm => (@current(), @confirmed)
    :nudge => (@nudged(signs), @nudged(signs.map(sign => not sign)))
  }
}

fn Model.full_nudge(self, dial: Dial) -> F64 {
  if @held.has(dial.name) { 0.0 } else { dial.nudge * (dial.high - dial.low) / @shrinkage(0.101) }
}

fn Model.nudged(self, goes_up: [Bool]) -> List<F64> {
  List.filled_by(@dials.size, i => {
    (dial, value) = (@dials[i], @confirmed[i])
    full = @full_nudge(dial)
    var nudge = min(value - dial.low, dial.high - value).clamp(full / 4.0, full)
    nudge = min(nudge, full / @divisor)
    (value + if goes_up[i] { nudge } else { -nudge }).clamp(dial.low, dial.high)
  })
}

// How far apart a dial's trials would be with full nudges, each stopped at its bound.
fn Model.stride(self, index: Int) -> F64 {
  (dial, value) = (@dials[index], @confirmed[index])
  min(@full_nudge(dial), dial.high - value) + min(@full_nudge(dial), value - dial.low)
}

// How much higher a setting was in the first trial than in the second.
fn Counted.lead(self, dial: Dial) -> F64 {
  value_in(@run.pair.first, dial) - value_in(@run.pair.second, dial)
}

fn value_in(values: Values, dial: Dial) -> F64 {
  values.real(dial.name) catch _ { panic("every dial has a value") }
}

fn total(nudges: [Counted], part: fn(Counted) -> F64) -> F64 {
  var sum = 0.0
  for nudge in nudges { sum += part(nudge) }
  sum
}

// The nudges that count in a dial's slope and p-value.
fn evidence_in(round: [Counted], dial: Dial) -> List<Counted> {
  round.filter(nudge => not nudge.held.has(dial.name) and nudge.run.difference() is not none)
}

// How much higher the trials with a dial nudged up scored, in typical gaps. Rounding can decide
// between two equal pulls, so this rounds as the tuner does: it caps last, and adds crashes last.
fn rise(nudges: [Counted], dial: Dial) -> F64 {
  total(nudges.sorted_by(nudge => nudge.run.difference() is none), nudge => {
    gaps = ((nudge.run.difference() else nudge.gap) / nudge.typical).clamp(-3.0, 3.0)
    if nudge.run.signs[dial.name] { gaps } else { -gaps }
  })
}

fn Counted.uncapped(self) -> F64 { @run.difference() else panic("neither trial crashed") }

fn Model.slope(self, dial: Dial) -> F64 {
  // The total of the pairs' slopes, in score per unit of the dial.
  var sum = 0.0, count = 0
  for round in @rounds[@bounded_at[dial.name]..] {
    nudges = evidence_in(round, dial)
    first = nudges.first() else continue
    predicted = (sum / F64(max(count, 1)) * first.lead(dial)).abs()
    median = quantile(nudges.map(nudge => nudge.uncapped().abs()), 0.5) else 0.0
    count += nudges.size

    recent = @untied_gaps[..first.gaps_seen].last_items(min(count, 32))
    var usual = max(quantile(recent, 0.75) else 0.0, predicted)
    if nudges.size > 1 { usual = max(usual, median) }
    if recent.size < 2 { usual = median }
    sum += total(
      nudges,
      nudge => nudge.uncapped().clamp(-3.0 * usual, 3.0 * usual) / nudge.lead(dial),
    )
  }

  sum / F64(max(count, 1)) * (dial.high - dial.low)
}

// The lowest that Robbins's p-value has been at the end of any round.
fn Model.p_value(self, dial: Dial) -> F64 {
  var lowest = 1.0, walk = 0.0, variance = 5.0
  for round in @rounds[@bounded_at[dial.name]..] {
    nudges = evidence_in(round, dial)
    walk += rise(nudges, dial)
    variance += total(nudges, nudge => (nudge.gap / nudge.typical).powi(2))
    lowest = min(lowest, (variance / 5.0).sqrt() * (-walk * walk / (2.0 * variance)).exp())
  }

  lowest
}

fn Model.finish_round(edit self, runs: [Run]) -> Outcome {
  for run in runs {
    gap = (run.difference() else continue).abs()
    if run.pair.purpose == :repeat { @repeat_gaps.push(gap) }
    if run.pair.purpose == :nudge and gap > 0.0 { @untied_gaps.push(gap) }
  }

  typical = quantile(@untied_gaps.last_items(32), 0.75) else 1.0
  direction = if @goal == :maximize { 1.0 } else { -1.0 }
  nudges = runs.filter(run => run.pair.purpose == :nudge).map(run => Counted {
    run,
    gap: (run.difference() else direction * typical * run.extra_crashes()).clamp(
      -3.0 * typical,
      3.0 * typical,
    ),
    typical,
    held: @held,
    gaps_seen: @untied_gaps.size,
  })

  @rounds.push(nudges)
  if nudges.any(nudge => nudge.run.difference() is not none) {
    @divisor = max(@divisor / 2.0, 1.0)
  } else if @divisor > 1.0 or nudges.any(nudge => nudge.run.extra_crashes() == 0.0) {
    @divisor = min(@divisor * 2.0, 32.0)
  }

  if nudges.all(nudge => nudge.gap == 0.0) { return :stayed }

  noise = if @untied_gaps.is_empty() { 0.0 } else { @noise() else 0.0 }
  moved = List.filled_by(@dials.size, i => {
    pull = rise(nudges, @dials[i]) * typical * @stride(i) / 2.0 / F64(nudges.size)
    step = direction * @step_size() * pull / (typical + noise)
    (@confirmed[i] + step).clamp(@dials[i].low, @dials[i].high)
  })

  @moves += 1
  @hold_at_bounds(nudges, direction)
  if are_near(moved, @confirmed, 1e-14) {
    @row = []
    return :stayed
  }

  @move = moved
  :moved
}

fn Model.hold_at_bounds(edit self, nudges: [Counted], direction: F64) {
  var pressing = List<(Text, F64)>(), others: List<F64> = [0.0]
  for i, dial in @dials {
    if @held.has(dial.name) { continue }
    pull = direction * rise(nudges, dial)
    if pull != 0.0 and @confirmed[i] == if pull > 0.0 { dial.high } else { dial.low } {
      pressing.push((dial.name, pull.abs()))
    } else {
      others.push(pull.abs())
    }
  }

  for (name, pull) in pressing {
    if others.all(other => other <= pull) { @held.push(name) }
  }
}

fn Model.finish_confirmation(edit self, run: Run) -> Outcome {
  moved = @move.take() else panic("there's a move to confirm")
  loss = run.difference().map(lead => if @goal == :maximize { -lead } else { lead })
  if run.first is none or (loss else 0.0) > @options.tolerance * (@noise() else 0.0) {
    @moves += 3
    @row.push(@rounds[@rounds.size - 1])
    if @row.size >= 3 { @hold_one() }
    return :undone
  }

  @confirmed = moved
  @row = []
  :kept
}

fn Model.hold_one(edit self) {
  pulls = @dials.map(dial => {
    var pull = 0.0
    for round in @row { pull += rise(round, dial) }
    if @held.has(dial.name) { 0.0 } else { pull.abs() }
  })

  // Of two that pulled equally hard, this finds the first.
  index = pulls.find_min_by(pull => -pull) else panic("there are dials")
  if pulls[index] > 0.0 { @held.push(@dials[index].name) }
}

fn Model.finish(edit self, runs: [Run]) -> Outcome {
  outcome = if @move is none { @finish_round(runs) } else { @finish_confirmation(runs[0]) }
  if @rounds.size % 20 == 0 or @held.size == @dials.size {
    @held = []
    @divisor = 1.0
    @row = []
  }

  outcome
}

fn Model.revise(edit self, dials: [Dial], options: Options) {
  unstarted = dials.map(dial => Dial { ..dial, start: 0.0 })
  if options == @options and unstarted == @dials.map(dial => Dial { ..dial, start: 0.0 }) { return }

  var values = List<F64>()
  for dial in dials {
    at = @dials.find_where(earlier => earlier.name == dial.name)
    values.push(if at is some(i) { @confirmed[i].clamp(dial.low, dial.high) } else { dial.start })
    if not (at is some(i) and @dials[i].low == dial.low and @dials[i].high == dial.high) {
      @bounded_at[dial.name] = @rounds.size
    }
  }

  self = Model { ..self, dials, options, confirmed: values, held: [], divisor: 1.0, row: [] }
}

fn are_near(found: [F64], wanted: [F64], tolerance: F64 = 1e-9) -> Bool {
  every i in 0..wanted.size {
    found[i].is_near(wanted[i], tolerance * (1.0 + wanted[i].abs()))
  }
}

fn Model.numbers(self, values: Values) -> List<F64> { @dials.map(dial => value_in(values, dial)) }

fn expect_agreement(tuner: Tuner, model: Model) {
  dials = model.dials
  expect tuner.current().entries.map(entry => entry.name) == dials.map(dial => dial.name)
  expect are_near(model.numbers(tuner.current()), model.current())
  expect are_near(model.numbers(tuner.confirmed()), model.confirmed)
  expect tuner.noise() == model.noise()
  expect tuner.step_size().is_near(model.step_size(), 1e-12)

  expect tuner.held() == dials.map(dial => dial.name).filter(name => model.held.has(name))

  influences = tuner.influences()
  expect influences.size == dials.size
  expect every i in 1..influences.size { influences[i - 1].p_value <= influences[i].p_value }
  for dial in dials {
    found = influences.first_where(found => found.name == dial.name) else panic("it's listed")
    expect are_near([found.slope, found.p_value], [model.slope(dial), model.p_value(dial)])
    expect found.matters == (model.p_value(dial) <= 0.05)
  }
}

// Hands out a whole round and chooses its scores. Some pairs get one score and are then abandoned.
fn hand_out(edit tuner: Tuner, model: Model, crash_rate: F64, edit rng: random.Rng) -> List<Run> {
  var runs = List<Run>()
  loop {
    signs = model.dials.map(_ => rng.chance(0.5))
    pair = tuner.next_pair(signs) else return runs
    (first, second) = model.trials(pair.purpose, signs)
    expect are_near(model.numbers(pair.first), first)
      and are_near(model.numbers(pair.second), second)

    // The first dial has an effect. Some pairs tie, and some have an outlier.
    score = rng.normal()
    effect = if pair.purpose == :nudge and signs[0] { 1.0 } else { 0.0 }
    gap = if rng.chance(0.15) { 0.0 } else { effect + rng.normal() }
    outlier = if rng.chance(0.05) { 100.0 * rng.normal() } else { 0.0 }
    runs.push(Run {
      pair,
      signs: Map.of_pairs(List.filled_by(signs.size, i => (model.dials[i].name, signs[i]))),
      first: if rng.chance(crash_rate) { none } else { score + gap },
      second: if rng.chance(crash_rate) { none } else { score + outlier },
    })

    if rng.chance(0.1) {
      lost = runs.remove(rng.below(runs.size))
      stray: F64? = if rng.chance(crash_rate) { none } else { 1e6 }
      expect report_trial(edit tuner, lost.pair.id, Side.all[rng.below(2)], stray) == :recorded
      tuner.abandon(lost.pair.id)
    }
  }
}

// Reports a round's scores in any order, and each again with another value and as a crash.
fn report_all(edit tuner: Tuner, runs: [Run], edit rng: random.Rng) -> Outcome {
  var scores = List<(Int, Side, F64?)>(), outcome = Outcome.recorded
  for run in runs {
    scores.push((run.pair.id, :first, run.first))
    scores.push((run.pair.id, :second, run.second))
  }

  rng.shuffle(edit scores)
  for (id, side, score) in scores {
    expect outcome == :recorded
    outcome = report_trial(edit tuner, id, side, score)
    expect tuner.report(id, side, 1e6) fails :not_awaited(_)
    expect tuner.report_crash(id, side) fails :not_awaited(_)
  }

  outcome
}

const option_sets: List<Options> = [
  Options {},
  Options { pairs_per_move: 1, step_size: 30.0, tolerance: 0.0 },
  Options { pairs_per_move: 3, step_size: 0.2, tolerance: 0.7 },
]

// One to four dials in any order, where some have other bounds or another nudge than at first.
fn random_dials(edit rng: random.Rng) -> List<Dial> {
  var dials = first_dials + [Dial { name: "d", low: -1.0, high: 1.0, start: 0.1, nudge: 0.3 }]
  for edit dial in dials {
    if rng.chance(0.2) { dial.high = (dial.start + dial.high) / 2.0 }
    if rng.chance(0.2) { dial.low -= 1.0 }
    if rng.chance(0.3) { dial.nudge /= 2.0 }
  }

  rng.shuffle(edit dials)
  dials.truncate(dials.size - rng.below(dials.size))
  dials
}

// Restarts, and revises either the starts alone or everything.
fn revise_both(edit tuner: Tuner, edit model: Model, edit rng: random.Rng) {
  tuner = restarted(tuner)
  dials = if rng.chance(0.3) {
    model.dials.map(dial => Dial { ..dial, start: dial.high })
  } else {
    random_dials(edit rng)
  }

  options: Options? = if rng.chance(0.3) { option_sets[rng.below(option_sets.size)] } else { none }
  tuner.revise(declared(dials), options)
  model.revise(dials, options else model.options)
}

fn expect_run_agrees(seed: u32, goal: Goal, options: Options, crash_rate: F64, revises: Bool) {
  var tuner = Tuner.new(declared(first_dials), goal, options), rng = random.new(seed)
  var model = Model {
    goal,
    options,
    dials: first_dials,
    bounded_at: Map.of(first_dials, dial => (dial.name, 0)),
    confirmed: first_dials.map(dial => dial.start),
  }

  // This is long enough for the oldest repeats and nudges to be forgotten.
  while model.rounds.size < 44 {
    if revises and model.move is none and rng.chance(0.2) {
      revise_both(edit tuner, edit model, edit rng)
    }

    expect_agreement(tuner, model)
    runs = hand_out(edit tuner, model, crash_rate, edit rng)
    purposes = runs.map(run => run.pair.purpose)
    expect purposes.sorted_by(purpose => Int(purpose)) == model.purposes()

    expect report_all(edit tuner, runs, edit rng) == model.finish(runs)
  }
}

test "the tuner agrees with a plain model, which counts each pair once" (seed: u32, goal: Goal) {
  set_time_limit(120s)
  crash_rate = each(0.0, 0.2, 0.7)
  for options in option_sets {
    expect_run_agrees(seed, goal, options, crash_rate, revises: false)
  }
}

test "the tuner agrees with the model through restarts and revisions" (seed: u32, goal: Goal) {
  set_time_limit(120s)
  for options in option_sets { expect_run_agrees(seed, goal, options, 0.3, revises: true) }
}
