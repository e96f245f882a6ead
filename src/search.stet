// Decides what each round tries, and how its scores move the settings. It only ever sees whole
// rounds, in which every pair has both scores.

import bytes { Bytes }
import ./influence { Evidence, Measured }
import ./ledger { Ledger, Plan, Score, Scored }
import ./point { Point }
import ./setting { Setting }
import ./slopes { Nudge, Round }
import ./spread { Spread }
import ./stall { Stall }
import ./values { Values }

pub type Goal = minimize | maximize

pub type PairCount = Int where it >= 1
pub type StepSize = F64 where it > 0.0 and it.is_finite()
pub type Tolerance = F64 where it >= 0.0 and it.is_finite()

pub data Options {
  // How many pairs of nudges are averaged for each move. They can all run at the same time.
  pairs_per_move: PairCount = 8,
  // The size of the first steps, in nudges, for a setting that every pair agrees on.
  step_size: StepSize = 1.0,
  // A move is undone if it scores worse by more than this many times the measured noise.
  tolerance: Tolerance = 2.0,
}

// What a score led to.
pub type Outcome =
  // The round needs more scores, and nothing has changed.
  | recorded
  // The round is over, and the settings have the values that they had.
  | stayed
  // The settings have moved, and the next pair is the move's confirmation.
  | moved
  // The move passed its confirmation.
  | kept
  // The move failed its confirmation, and the previous settings are back.
  | undone

// The first round has several repeats to measure the noise, and later ones keep that up to date.
const first_repeats = 5
const rounds_per_repeat = 4

// Steps and nudges shrink by Spall's usual powers, over a time scale of this many moves.
const settling_age = 20.0
const step_decay = 0.602
const nudge_decay = 0.101

// A move that was undone may have overshot, so it ages the search as much as this many more would.
const undo_aging = 3

// Every held setting is released this often, and nudges are restored. Holding for longer would get
// past more lopsided settings at once, but would keep each of them longer from its own best value.
const rounds_per_release = 20

pub type Search {
  pub readonly settings: List<Setting>,
  pub readonly goal: Goal,
  pub readonly options: Options,
  // A move leaves this alone until it's confirmed, so undoing one takes no arithmetic.
  pub readonly point: Point,
  pub readonly move: Point? = none,
  pub readonly spread: Spread,
  pub readonly evidence: Evidence,
  pub readonly stall: Stall,
  pub readonly rounds: Size = 0,
  // Steps and nudges shrink as this grows.
  age: Int = 0,
}
  claim @point.fits(@settings)
  claim if @move is some(move) { move.fits(@settings) }

  claim @evidence.fits(@settings) and @stall.held.size == @settings.size

  // A round and its confirmation add at most 4 to the age, so it can't overflow.
  claim 0 <= @age <= 4 * @rounds - if @move is none { 0 } else { 3 }
  claim 0 <= @stall.undone <= @age

  claim every method except [redeclare] { @has_declarations_of(old self) }

pub Search is Bytes

pub spec fn Search.has_declarations_of(self, other: Search) -> Bool {
  identical(@settings, other.settings)
    and @goal == other.goal
    and identical(@options, other.options)
}

pub fn Search.new(settings: [Setting], goal: Goal, options: Options) -> Search {
  claim identical(result.settings, settings) and result.goal == goal
  claim identical(result.options, options)

  evidence = Evidence.new(settings.map(setting => setting.name))
  point = Point.start(settings)
  stall = Stall.new(settings.size)
  Search { settings, goal, options, point, spread: Spread.new(), evidence, stall }
}

// Goes on with other settings. Each has the position and the evidence of the old one that `kept`
// points to, or else has none.
pub fn Search.redeclare(edit self, take settings: List<Setting>, kept: [Int?], options: Options) {
  proved require @move is none, kept.size == settings.size
  proved require every i, source in kept {
    if source is some(at) {
      0 <= at < @settings.size and @settings[at].name == settings[i].name
    }
  }

  point = @point.revised(kept)
  evidence = @evidence.revised(settings, kept)
  stall = Stall.new(settings.size)
  self = Search { ..self, settings, options, point, evidence, stall }
}

// Whether the goal, the recent gaps, the count of rounds and the shrinking are as they were.
pub spec fn Search.has_progress_of(self, before: Search) -> Bool {
  @goal == before.goal
    and identical(@spread, before.spread)
    and @rounds == before.rounds
    and @age == before.age
}

pub fn Search.is_in_range(self) -> Bool {
  @point.is_in_range(@settings)
    and (@move else @point).is_in_range(@settings)
    and @spread.is_in_range()
    and @evidence.is_in_range()
    and @stall.is_in_range()
}

pub fn Search.current(self) -> Values {
  claim result.fit(@settings)

  (@move else @point).values(@settings)
}

pub fn Search.confirmed(self) -> Values {
  claim result.fit(@settings)

  @point.values(@settings)
}

pub fn Search.step_size(self) -> F64 { @options.step_size * @decay(step_decay) }

fn Search.reach(self) -> F64 { @decay(nudge_decay) }

fn Search.widths(self) -> List<F64> { @point.widths(@settings, @stall.held, @reach()) }

fn Search.tried_widths(self) -> List<F64> {
  @point.tried_widths(@settings, @stall.held, @reach(), @stall.share())
}

fn Search.decay(self, power: F64) -> F64 { (1.0 + F64(@age) / settling_age).pow(-power) }

fn Search.repeats(self) -> Int {
  if @rounds == 0 { first_repeats } else if @rounds % rounds_per_repeat == 0 { 1 } else { 0 }
}

// Whether a round with this many pairs needs another.
pub fn Search.has_room(self, pairs: Size) -> Bool {
  if @move is not none { pairs == 0 } else { pairs - @repeats() < @options.pairs_per_move }
}

// Whether the pairs that are out could all belong to the round or the confirmation that's under
// way.
pub spec fn Search.has_place_for(self, ledger: Ledger) -> Bool {
  repeats = ledger.repeats()
  (every _, slot in ledger.slots { @could_plan(slot.plan) })
    and (@move is not none
      or (repeats <= @repeats() and ledger.slots.size - repeats <= @options.pairs_per_move))
}

// Whether these are just the pairs that the round or the confirmation needs.
pub spec fn Search.is_full_round(self, pairs: [Scored]) -> Bool {
  (every pair in pairs { @could_plan(pair.plan) })
    and if @move is none {
      pairs.count(pair => pair.plan is :repeat) == @repeats()
        and pairs.size == @repeats() + @options.pairs_per_move
    } else {
      pairs.size == 1
    }
}

spec fn Search.could_plan(self, plan: Plan) -> Bool {
  match plan {
    :repeat => @move is none
    :nudge(signs) => @move is none and signs.size == @settings.size
    :confirm => @move is not none
  }
}

// Chooses the round's next pair, given how many repeats it has already.
pub fn Search.plan(self, repeats: Int, signs: [Bool]) -> Plan {
  if @move is not none { :confirm } else if repeats < @repeats() { :repeat } else { :nudge(signs) }
}

pub fn Search.trials(self, plan: Plan) -> (Values, Values) {
  proved require if plan is :nudge(signs) { signs.size == @settings.size }
  claim result.0.fit(@settings) and result.1.fit(@settings)
  claim if plan is :nudge(_) { result.0.vary_wholes(result.1, @settings, @stall.held) }
  claim if plan is :nudge(_) and @can_nudge() { not identical(result.0, result.1) }

  match plan {
    :repeat => (@current(), @current())
    :confirm => (@current(), @confirmed())
    :nudge(signs) => (
      @point.nudged(@settings, @stall.held, @reach(), @stall.share(), signs, up: true),
      @point.nudged(@settings, @stall.held, @reach(), @stall.share(), signs, up: false),
    )
  }
}

// Whether each of a round's pairs has counted exactly once since `before`: in the gaps, in the
// evidence and in the step, or in the step alone if it had a crash.
pub spec fn Search.has_counted(self, pairs: [Scored], before: Search) -> Bool {
  opaque

  identical(@spread.nudge_gaps, nudge_gaps_after(pairs, before.spread.nudge_gaps))
    and identical(@spread.repeat_gaps, repeat_gaps_after(pairs, before.spread.repeat_gaps))
    and (any measured: Measured {
      identical(measured.nudges, nudges_in(pairs))
        and identical(measured.recent_gaps, @spread.nudge_gaps)
        and @is_total(measured.round, nudges_in(pairs), before.tried_widths())
        and @evidence.has_added(before.evidence, measured, before.stall.held)
    })
    and any round: Round {
      crashes = crashes_in(pairs, before.goal, round.typical_gap)
      @is_total(round, nudges_in(pairs) + crashes, before.widths())
        and @has_stepped_by(round, before)
    }
}

spec fn Search.is_total(self, round: Round, nudges: [Nudge], widths: [F64]) -> Bool {
  round.adds_up(nudges)
    and identical(round.widths, widths)
    and identical(round.typical_gap, @spread.typical_gap() else 1.0)
}

// Whether the settings took one step by these totals, or none if the round showed no gap.
spec fn Search.has_stepped_by(self, round: Round, before: Search) -> Bool {
  if round.squares == 0.0 { return @move is none and identical(@point, before.point) }

  noise = if @spread.nudge_gaps.size == 0 { 0.0 } else { @spread.noise() else 0.0 }
  size = if before.goal == :maximize { before.step_size() } else { -before.step_size() }
  round.widths.size == before.settings.size
    and identical(@move else @point, before.point.moved(before.settings, round.steps(size, noise)))
}

spec fn nudges_in(pairs: [Scored]) -> [Nudge] {
  last = pairs.last() else return []
  earlier = nudges_in(pairs[..pairs.size - 1])
  :nudge(signs) = last.plan else return earlier
  difference = lead(last) else return earlier
  earlier + [Nudge { signs, difference }]
}

// The nudges that had a crash, each as a loss for the crashed side by `gap`, or a tie if both did.
spec fn crashes_in(pairs: [Scored], goal: Goal, gap: F64) -> [Nudge] {
  last = pairs.last() else return []
  earlier = crashes_in(pairs[..pairs.size - 1], goal, gap)
  :nudge(signs) = last.plan else return earlier
  if lead(last) is not none { return earlier }

  is_tie = last.first is :crash and last.second is :crash
  is_first_higher = (last.first is :crash) == (goal == :minimize)
  earlier
    + [Nudge { signs, difference: if is_tie { 0.0 } else if is_first_higher { gap } else { -gap } }]
}

spec fn nudge_gaps_after(pairs: [Scored], gaps: [F64]) -> [F64] {
  last = pairs.last() else return gaps
  earlier = nudge_gaps_after(pairs[..pairs.size - 1], gaps)
  difference = lead(last) else return earlier
  if last.plan is :nudge(_) and difference != 0.0 {
    spread.with_gap(earlier, difference, 32)
  } else {
    earlier
  }
}

spec fn repeat_gaps_after(pairs: [Scored], gaps: [F64]) -> [F64] {
  last = pairs.last() else return gaps
  earlier = repeat_gaps_after(pairs[..pairs.size - 1], gaps)
  difference = lead(last) else return earlier
  if last.plan is :nudge(_) { earlier } else { spread.with_gap(earlier, difference, 9) }
}

pub spec fn all_crashed(pairs: [Scored]) -> Bool {
  every pair in pairs { pair.first is :crash or pair.second is :crash }
}

// Is none if either trial crashed.
spec fn lead(pair: Scored) -> F64? {
  (:real(first), :real(second)) = (pair.first, pair.second) else return none
  (first - second).clamp(-F64.max_value(), F64.max_value())
}

// Acts on a finished round.
pub fn Search.learn(edit self, pairs: [Scored]) -> Outcome {
  proved require @is_full_round(pairs), @rounds < 1 << 56
  proved require @evidence.has_at_most((1 << 56) - pairs.size)
  claim if old @move is none { result is :stayed | :moved } else { result is :kept | :undone }
  claim if old @move is not none {
    (result == :undone) == (old self).rejects(pairs[0].first, pairs[0].second)
  }

  claim (result == :moved) == (@move is not none)
  claim match result {
    :recorded => false
    :stayed => @confirmed() == (old self).confirmed()
    :moved | :undone => identical(@point, old @point)
    :kept => identical(some(@point), old @move)
  }

  claim every most: Size {
    if (old @evidence).has_at_most(most) { @evidence.has_at_most(most + pairs.size) }
  }

  claim if old @move is none { @has_counted(pairs, old self) }
  claim if all_crashed(pairs) {
    identical(@spread, old @spread) and identical(@evidence, old @evidence)
  }

  claim @rounds == old @rounds + if old @move is none { 1 } else { 0 }
  claim if old @move is not none {
    identical(@spread, old @spread) and identical(@evidence, old @evidence)
  }

  // Nothing is held or halved for good, and only a crash on both sides begins a halving.
  claim if @rounds % 20 == 0 { not @stall.holds_any() and @stall.halvings == 0 }
  claim if old @stall.halvings == 0 and @stall.halvings > 0 {
    any pair in pairs { pair.first is :crash and pair.second is :crash }
  }

  outcome = if @move is none {
    @propose(pairs)
  } else {
    [pair] = pairs else panic("a confirmation is one pair")
    @judge(moved: pair.first, previous: pair.second)
  }

  if @is_release_due() { @stall = Stall.new(@settings.size) }
  outcome
}

fn Search.is_release_due(self) -> Bool {
  @rounds % rounds_per_release == 0 or (@stall.holds_any() and not @can_nudge())
}

// Whether a nudge would try any setting at two values. It isn't enough that one is free, since it
// may be pinned, or its nudge may have become too small to change it.
pub fn Search.can_nudge(self) -> Bool { @widths().any(width => width > 0.0) }

fn Search.judge(edit self, moved: Score, previous: Score) -> Outcome {
  move = @move.take() else panic("there's a move to judge")
  allowance = @options.tolerance * (@spread.noise() else 0.0)
  has_failed = match (moved, previous) {
    (:crash, _) => true
    (:real(_), :crash) => false
    (:real(score), :real(other)) => is_harmful(@goal, score, other, allowance)
  }

  if has_failed {
    @age += undo_aging
    @stall.undo_move(@point.leaving(@settings, move))
    return :undone
  }

  @point = move
  @stall.keep_move()
  :kept
}

// Whether a move with these scores fails its confirmation.
pub spec fn Search.rejects(self, moved: Score, previous: Score) -> Bool {
  :real(score) = moved else return true
  :real(other) = previous else return false
  loses_by_over(@goal, score, other, @options.tolerance * (@spread.noise() else 0.0))
}

// Whether a score is worse than another by more than a margin.
spec fn loses_by_over(goal: Goal, score: F64, other: F64, margin: F64) -> Bool {
  if goal == :maximize { other - margin > score } else { other + margin < score }
}

fn is_harmful(goal: Goal, moved: F64, previous: F64, allowance: F64) -> Bool {
  // A move that scores no worse is never thrown away, and with no allowance, no worse one is kept.
  spec is_worse = if goal == :minimize { moved > previous } else { moved < previous }

  claim if allowance >= 0.0 and not is_worse { not result }
  claim if allowance == 0.0 and is_worse { result }

  match goal {
    :minimize => moved > previous + allowance
    :maximize => moved < previous - allowance
  }
}

fn Search.propose(edit self, pairs: [Scored]) -> Outcome {
  proved require @move is none, @is_full_round(pairs)
  proved require @rounds < 1 << 56, @evidence.has_at_most((1 << 56) - pairs.size)
  claim result is :stayed | :moved
  claim if result == :moved {
    @move is not none and identical(@point, old @point)
  } else {
    @move is none and @confirmed() == (old self).confirmed()
  }

  claim every most: Size {
    if (old @evidence).has_at_most(most) { @evidence.has_at_most(most + pairs.size) }
  }

  claim @has_counted(pairs, old self)
  claim @rounds == old @rounds + 1
  claim if all_crashed(pairs) {
    identical(@spread, old @spread) and identical(@evidence, old @evidence)
  }

  var nudges = List<Nudge>()
  for at, pair in pairs {
    invariant identical(nudges, nudges_in(pairs[..at]))
    invariant if all_crashed(pairs) { nudges.size == 0 and identical(@spread, old @spread) }
    invariant nudges.size + pairs[..at].count(done => done.plan is :repeat) <= at
    invariant identical(@spread.nudge_gaps, nudge_gaps_after(pairs[..at], old @spread.nudge_gaps))
    invariant identical(
      @spread.repeat_gaps,
      repeat_gaps_after(pairs[..at], old @spread.repeat_gaps),
    )

    (:real(first), :real(second)) = (pair.first, pair.second) else continue
    difference = slopes.difference(first, second)
    if pair.plan is :nudge(signs) {
      @spread.add_nudge(difference)
      nudges.push(Nudge { signs, difference })
    } else {
      @spread.add_repeat(difference)
    }
  }

  // There's no typical gap while every nudge has tied or crashed, but then any unit will do.
  typical_gap = @spread.typical_gap()
  unit = typical_gap else 1.0
  measured = Measured {
    nudges,
    round: Round.of(nudges, @tried_widths(), unit),
    recent_gaps: @spread.nudge_gaps,
  }

  @evidence.add(measured, @stall.held)
  @rounds += 1

  // Crashes steer the move, and that alone.
  round = Round.of(nudges + crashed_nudges(pairs, @goal, unit), @widths(), unit)
  if nudges.is_empty() {
    @stall.shorten_nudges(pairs.any(is_double_crash))
  } else {
    @stall.lengthen_nudges()
  }

  // The nudges mustn't shrink on a plateau, where they're already too small to show anything.
  if round.squares == 0.0 { return :stayed }

  // Noise is weighed against the typical gap, and would mean nothing beside a made-up unit.
  noise = if typical_gap is none { 0.0 } else { @spread.noise() else 0.0 }
  size = if @goal == :maximize { @step_size() } else { -@step_size() }
  steps = round.steps(size, noise)
  move = @point.moved(@settings, steps)
  @age += 1
  @stall.hold_pressing(round.rises, @point.pressing(@settings, steps))

  // If only the positions of whole settings changed, no trial could tell the difference.
  if move.values(@settings) == @confirmed() {
    @point = move
    @stall.keep_move()
    return :stayed
  }

  @move = move
  @stall.add_move(round.rises)
  :moved
}

fn is_double_crash(pair: Scored) -> Bool {
  pair.plan is :nudge(_) and pair.first is :crash and pair.second is :crash
}

// Returns the nudges that had a crash, scored so that a crash loses by `gap`, and ties with
// another.
fn crashed_nudges(pairs: [Scored], goal: Goal, gap: F64) -> List<Nudge> {
  claim identical(result, crashes_in(pairs, goal, gap))
  claim every nudge in result {
    any pair in pairs {
      pair.plan is :nudge(signs) and signs.size == nudge.signs.size
    }
  }

  loss = if goal == :minimize { gap } else { -gap }
  var nudges = List<Nudge>()
  for pair in pairs {
    :nudge(signs) = pair.plan else continue
    difference = match (pair.first, pair.second) {
      (:real(_), :real(_)) => continue
      (:crash, :real(_)) => loss
      (:real(_), :crash) => -loss
      (:crash, :crash) => 0.0
    }

    nudges.push(Nudge { signs, difference })
  }

  nudges
}
