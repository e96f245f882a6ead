// Decides what each round tries, and how its scores move the settings. `plan` and `trials` make a
// round's pairs. Once they all have both scores, `learn` has `propose` measure them and make a
// move. That move's confirmation comes back through `learn` too, and goes to `judge`.

part search_specs

import bytes { Bytes }
import ./halving
import ./influence { Evidence }
import ./ledger { Ledger, Plan, Score, Scored }
import ./options { Goal, Options }
import ./point { Point }
import ./reach { Reach }
import ./round
import ./schedule
import ./setting { Setting }
import ./slopes { Measured }
import ./spread { Spread }
import ./stall { Stall }
import ./totals { Totals }
import ./values { Values }
import ./verdict

// What a score led to.
pub type Outcome =
  // The round needs more scores, and nothing has changed.
  | recorded
  // The round is over, and the settings have the values that they had.
  | stayed
  // The settings have moved, and the next pair is the move's confirmation.
  | moved
  // The move passed its confirmation.
  | kept
  // The move failed its confirmation, and the previous settings are back.
  | undone

pub type Search {
  pub readonly settings: List<Setting>,
  pub readonly goal: Goal,
  pub readonly options: Options,
  // A move leaves this alone until it's confirmed, so undoing one takes no arithmetic.
  pub readonly point: Point,
  pub readonly move: Point? = none,
  pub readonly spread: Spread,
  pub readonly evidence: Evidence,
  pub readonly stall: Stall,
  pub readonly rounds: Size = 0,
  // Steps and nudges shrink as this grows.
  age: Int = 0,
}
  claim @point.fits(@settings)
  claim if @move is some(move) { move.fits(@settings) }

  claim @evidence.fits(@settings) and @stall.held.size == @settings.size

  // A round and its confirmation add at most 4 to the age, so it can't overflow.
  claim 0 <= @age <= 4 * @rounds - if @move is none { 0 } else { 3 }
  claim 0 <= @stall.undone <= @age

  claim every method except [redeclare] { @has_declarations_of(old self) }

pub Search is Bytes

pub fn Search.new(settings: [Setting], goal: Goal, options: Options) -> Search {
  claim identical(result.settings, settings) and result.goal == goal
  claim identical(result.options, options)

  evidence = Evidence.new(settings.map(setting => setting.name))
  point = Point.start(settings)
  stall = Stall.new(settings.size)
  Search { settings, goal, options, point, spread: Spread.new(), evidence, stall }
}

// Goes on with other settings. Each has the position and the evidence of the old one that `kept`
// points to, or else has none.
pub fn Search.redeclare(edit self, take settings: List<Setting>, kept: [Int?], options: Options) {
  proved require @move is none, kept.size == settings.size
  proved require every i, source in kept {
    if source is some(at) {
      0 <= at < @settings.size and @settings[at].name == settings[i].name
    }
  }

  point = @point.revised(kept)
  evidence = @evidence.revised(settings, kept)
  @stall.release(settings.size)
  self = Search { ..self, settings, options, point, evidence }
}

pub fn Search.is_in_range(self) -> Bool {
  @point.is_in_range(@settings)
    and (@move else @point).is_in_range(@settings)
    and @spread.is_in_range()
    and @evidence.is_in_range()
    and @stall.is_in_range()
}

pub fn Search.current(self) -> Values {
  claim result.fit(@settings)

  (@move else @point).values(@settings)
}

pub fn Search.confirmed(self) -> Values {
  claim result.fit(@settings)

  @point.values(@settings)
}

pub fn Search.step_size(self) -> F64 { @options.step_size * schedule.step_factor(@age) }

fn Search.reach(self) -> Reach {
  crash_limit = halving.crash_limit(@stall.halvings)
  Reach { held: @stall.held, full: schedule.nudge_factor(@age), crash_limit }
}

fn Search.tried_widths(self) -> List<F64> { @point.tried_widths(@settings, @reach()) }

fn Search.full_widths(self) -> List<F64> { @point.full_widths(@settings, @reach()) }

// Whether a nudge would try any setting at two values. It isn't enough that one is free, since it
// may be pinned, or its nudge may have become too small to change it.
pub fn Search.can_nudge(self) -> Bool { @full_widths().any(width => width > 0.0) }

fn Search.repeats(self) -> Int { schedule.repeats(@rounds) }

// Whether a round with this many pairs needs another.
pub fn Search.has_room(self, pairs: Size) -> Bool {
  if @move is not none { pairs == 0 } else { pairs - @repeats() < @options.pairs_per_move }
}

// Chooses the round's next pair, given how many repeats it has already.
pub fn Search.plan(self, repeats: Int, signs: [Bool]) -> Plan {
  if @move is not none { :confirm } else if repeats < @repeats() { :repeat } else { :nudge(signs) }
}

pub fn Search.trials(self, plan: Plan) -> (Values, Values) {
  proved require if plan is :nudge(signs) { signs.size == @settings.size }
  claim result.0.fit(@settings) and result.1.fit(@settings)
  claim if plan is :nudge(_) { result.0.vary_wholes(result.1, @settings, @stall.held) }
  claim if plan is :nudge(_) and @can_nudge() { not identical(result.0, result.1) }

  match plan {
    :repeat => (@current(), @current())
    :confirm => (@current(), @confirmed())
    :nudge(signs) => @point.trials(@settings, @reach(), signs)
  }
}

// Acts on a finished round, or on a finished confirmation.
pub fn Search.learn(edit self, pairs: [Scored]) -> Outcome {
  proved require @is_full_round(pairs), @rounds < 1 << 56
  proved require @evidence.has_at_most((1 << 56) - pairs.size)
  claim if old @move is none { result is :stayed | :moved } else { result is :kept | :undone }
  claim if old @move is not none {
    (result == :undone) == (old self).rejects(pairs[0].first, pairs[0].second)
  }

  claim (result == :moved) == (@move is not none)
  claim match result {
    :recorded => false
    :stayed => @confirmed() == (old self).confirmed()
    :moved | :undone => identical(@point, old @point)
    :kept => identical(some(@point), old @move)
  }

  claim every most: Size {
    if (old @evidence).has_at_most(most) { @evidence.has_at_most(most + pairs.size) }
  }

  claim if old @move is none { @has_counted(pairs, old self) }
  claim if round.all_crashed(pairs) {
    identical(@spread, old @spread) and identical(@evidence, old @evidence)
  }

  claim @rounds == old @rounds + if old @move is none { 1 } else { 0 }
  claim if old @move is not none {
    identical(@spread, old @spread) and identical(@evidence, old @evidence)
  }

  // Nothing is held or halved for good, and only a crash on both sides begins a halving.
  claim if @rounds % 20 == 0 { not @stall.holds_any() and @stall.halvings == 0 }
  claim if old @stall.halvings == 0 and @stall.halvings > 0 {
    any pair in pairs { pair.first is :crash and pair.second is :crash }
  }

  outcome = if @move is none {
    @propose(pairs)
  } else {
    [pair] = pairs else panic("a confirmation is one pair")
    @judge(moved: pair.first, previous: pair.second)
  }

  if @stall.is_release_due(@rounds, () => @can_nudge()) { @stall.release(@settings.size) }
  outcome
}

// Ends a round: learns what its pairs measured, and then steps by them.
fn Search.propose(edit self, pairs: [Scored]) -> Outcome {
  proved require @move is none, @is_full_round(pairs)
  proved require @rounds < 1 << 56, @evidence.has_at_most((1 << 56) - pairs.size)
  claim result is :stayed | :moved
  claim if result == :moved {
    @move is not none and identical(@point, old @point)
  } else {
    @move is none and @confirmed() == (old self).confirmed()
  }

  claim every most: Size {
    if (old @evidence).has_at_most(most) { @evidence.has_at_most(most + pairs.size) }
  }

  claim @has_counted(pairs, old self)
  claim @rounds == old @rounds + 1
  claim if round.all_crashed(pairs) {
    identical(@spread, old @spread) and identical(@evidence, old @evidence)
  }

  // Only the pairs with two real scores are measured, across the nudges that were tried.
  round.record_gaps(pairs, edit @spread)
  nudges = round.scored_nudges(pairs)
  measured = Measured.new(nudges, @tried_widths(), @spread)
  @evidence.add(measured, @stall.held)

  @rounds += 1
  @stall.halvings = halving.after_round(@stall.halvings, pairs)

  // The step is steered by the crashes as well, and goes by full nudges.
  (gap, full_widths) = (measured.typical_gap, @full_widths())
  steering = Totals.of(nudges + round.crashed_nudges(pairs, @goal, gap), full_widths, gap)
  @step(steering, full_widths)
}

// Makes a round's move, which waits for its confirmation if it changes any value.
fn Search.step(edit self, steering: Totals, full_widths: [F64]) -> Outcome {
  proved require @move is none, @age <= 4 * (@rounds - 1)
  proved require steering.pulls.size == @settings.size, full_widths.size == @settings.size

  // The nudges mustn't shrink on a plateau, where they're already too small to show anything.
  if steering.squares == 0.0 { return :stayed }

  size = if @goal == :maximize { @step_size() } else { -@step_size() }
  steps = steering.steps(full_widths, size, @spread.step_noise())
  move = @point.moved(@settings, steps)
  @age += 1
  @stall.hold_pressing(steering.pulls, @point.pressing(@settings, steps))

  // If only the positions of whole settings changed, no trial could tell the difference.
  if move.values(@settings) == @confirmed() {
    @point = move
    @stall.keep_move()
    return :stayed
  }

  @move = move
  @stall.add_move(steering.pulls)
  :moved
}

// Ends a confirmation, by keeping its move or undoing it.
fn Search.judge(edit self, moved: Score, previous: Score) -> Outcome {
  move = @move.take() else panic("there's a move to judge")
  allowance = @options.tolerance * (@spread.noise() else 0.0)
  if verdict.undoes(@goal, moved, previous, allowance) {
    @age += schedule.undo_aging
    @stall.undo_move(@point.leaving(@settings, move))
    return :undone
  }

  @point = move
  @stall.keep_move()
  :kept
}
