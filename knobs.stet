// Tunes many numeric settings at once from pairs of noisy trials, by simultaneous perturbation.

pub module

import bytes { Bytes }
import ./src/envelope
import ./src/influence
import ./src/ledger { Ledger, Plan, Score }
import ./src/options
import ./src/revision
import ./src/round
import ./src/search { Search }
import ./src/setting
import ./src/values

pub type Setting = setting.Setting
pub type Range = setting.Range
pub type Scale = setting.Scale
pub type Value = setting.Value
pub type BadSetting = setting.BadSetting
pub type Flaw = setting.Flaw
pub type Values = values.Values
pub type Entry = values.Entry
pub type LookupError = values.LookupError
pub type Side = ledger.Side
pub type ReportError = ledger.ReportError
pub type Goal = options.Goal
pub type Options = options.Options
pub type PairCount = options.PairCount
pub type StepSize = options.StepSize
pub type Tolerance = options.Tolerance
pub type Outcome = search.Outcome
pub type Influence = influence.Influence
pub type ResumeError = envelope.ResumeError
pub type ReviseError = revision.ReviseError

pub type Purpose =
  // Both trials have the current settings, to measure the noise.
  | repeat
  // The trials nudge every setting in opposite directions, unless it's held.
  | nudge
  // The first trial has the settings after a move, and the second has those before it.
  | confirm

// Two trials to run. Report each one's score with the pair's id.
pub data Pair { id: Int, purpose: Purpose, first: Values, second: Values }

pub data WrongSignCount { expected: Int, found: Int }

WrongSignCount is Shown {
  fn text(self) -> Text {
    "expected {@expected} signs, one for each setting, but got {@found}"
  }
}

pub type Tuner { search: Search, ledger: Ledger }
  // These say the same. Reading a save tests the first in one pass, and that proves the second.
  claim setting.repeated_name(@search.settings) is none
  claim setting.have_distinct_names(@search.settings)

  // It's never stuck: there's room for another pair, or a score is still to come.
  claim @search.has_room(@ledger.slots.size) or not @ledger.is_scored()
  claim @ledger.slots.size == 0 or @search.has_room(@ledger.slots.size - 1)

  // Whatever is abandoned, a round never has more repeats or nudges than it should.
  claim @search.has_place_for(@ledger)

  // It has never learned from more pairs than the caller was given and has finished.
  claim @search.rounds + @ledger.slots.size < @ledger.next_id
  claim @search.evidence.has_at_most(@ledger.next_id - 1 - @ledger.slots.size)

  // No setting is held for good: after every 20th round comes one that holds none.
  claim if @search.rounds % 20 == 0 { not @search.stall.holds_any() }

  // While any setting is held, another can still be nudged.
  claim if @search.stall.holds_any() { @search.can_nudge() }

  // Only a score, a crash or a revision changes the settings, or anything else that's been learned.
  claim every method except [report, report_crash, record, revise] {
    identical(@search, old @search)
  }
  claim every method except [revise] { @search.has_declarations_of(old @search) }
  claim every method { @ledger.reopens_nothing_since(old @ledger) }

// A save holds every field, down through the types in src/. Reading one tests all of their claims.
Tuner is Bytes

pub fn Tuner.new(settings: [Setting], goal: Goal, options: Options = Options {}) -> Tuner
    fails BadSetting {
  claim never panics
  claim succeeds == setting.have_distinct_names(settings)
  claim if succeeds { identical(result.search.settings, settings) }
  claim if succeeds {
    result.search.goal == goal and identical(result.search.options, options)
  }

  // A run begins at the declared starts, with no score owed.
  claim if succeeds {
    result.ledger.slots.size == 0
      and identical(result.confirmed(), result.current())
      and every i, entry in result.current().entries { identical(entry.value, settings[i].start) }
  }

  if setting.repeated_name(settings) is some(name) {
    fail BadSetting { name, flaw: :duplicate_name }
  }

  Tuner { search: Search.new(settings, goal, options), ledger: Ledger.new() }
}

// Returns the whole run as one line of text.
pub fn Tuner.save(self) -> Text {
  claim never panics

  // The resumed tuner is the same in every bit, so it answers every later call in the same way.
  claim if @is_in_range() { identical(Tuner.resume(result), self) }

  proof maps_go_by_entries()
  contents = bytes.encode(self)
  prove identical(bytes.try_decode<Tuner>(contents), some(self))
  envelope.wrap(contents)
}

// Returns the tuner that saved this text. Whitespace around it is ignored.
pub fn Tuner.resume(text: Str) -> Tuner fails ResumeError {
  claim never panics

  tuner = bytes.try_decode<Tuner>(envelope.unwrap(text)) else fail :impossible_run
  if not tuner.is_in_range() { fail :impossible_run }
  tuner
}

// Whether its numbers are ones that a real run could have. The claims leave these out, but a forged
// NaN would freeze a setting for good, and a forged id could leave none for the next pair.
fn Tuner.is_in_range(self) -> Bool { @search.is_in_range() and @ledger.has_ids_to_spare() }

// Hands out the next pair of trials, or returns none if the round has all its pairs and is waiting
// for their scores. Pass a fresh, fair, random sign for each setting. Where it's true, the first
// trial nudges the setting up.
pub fn Tuner.next_pair(edit self, signs: [Bool]) -> Pair? fails WrongSignCount {
  claim never panics except [ledger.out_of_ids]
  claim fails == (signs.size != @search.settings.size)
  claim if fails or result is none { identical(self, old self) }
  claim if succeeds and result is some(pair) {
    pair.first.fit(@search.settings) and pair.second.fit(@search.settings)
  }

  claim if succeeds and result is some(pair) {
    pair.id == old @ledger.next_id and @awaits(pair.id, :first) and @awaits(pair.id, :second)
  }

  claim if succeeds and result is some(pair) { identical(@trials(pair.id), some(pair)) }

  // The pair is filed under its purpose, with the caller's signs, and no other is touched.
  claim if succeeds and result is some(pair) {
    @ledger.changed_only(pair.id, old @ledger) and match @ledger.slots[pair.id].plan {
      :repeat => pair.purpose == :repeat
      :nudge(filed) => pair.purpose == :nudge and filed == signs
      :confirm => pair.purpose == :confirm
    }
  }

  claim if succeeds and result is none {
    any id: Int, side: Side { @awaits(id, side) }
  }

  // A repeat runs the current settings twice, and a nudge tries a free whole setting at two values.
  claim if succeeds and result is some(pair) and pair.purpose == :repeat {
    identical(pair.first, @current()) and identical(pair.second, @current())
  }

  claim if succeeds and result is some(pair) and pair.purpose == :nudge {
    pair.first.vary_wholes(pair.second, @search.settings, @search.stall.held)
  }

  // A held setting has its current value in both trials, and some other setting doesn't.
  claim if succeeds and result is some(pair) and pair.purpose == :nudge {
    every i, is_held in @search.stall.held {
      if is_held {
        identical(pair.first.entries[i], @current().entries[i])
          and identical(pair.second.entries[i], @current().entries[i])
      }
    }
  }

  claim if succeeds and result is some(pair) and pair.purpose == :nudge {
    if @search.stall.holds_any() { not identical(pair.first, pair.second) }
  }

  // A move is followed by its confirmation, which sets it against the settings from before it.
  claim if succeeds and result is some(pair) {
    (pair.purpose == :confirm) == (@search.move is not none)
      and if pair.purpose == :confirm {
        identical(pair.first, @current()) and identical(pair.second, @confirmed())
      }
  }

  expected = @search.settings.size
  if signs.size != expected { fail WrongSignCount { expected, found: signs.size } }
  if not @search.has_room(@ledger.slots.size) { return none }

  plan = @search.plan(@ledger.repeats(), signs)
  id = @ledger.open(plan)
  @pair_for(id, plan)
}

// Returns a pair as it was handed out, or none unless one of its scores is still owed.
pub fn Tuner.trials(self, id: Int) -> Pair? {
  claim never panics
  claim (result is not none) == (@awaits(id, :first) or @awaits(id, :second))
  claim if result is some(pair) {
    pair.first.fit(@search.settings) and pair.second.fit(@search.settings)
  }

  if not (@awaits(id, :first) or @awaits(id, :second)) { return none }
  @pair_for(id, @ledger.slots[id].plan)
}

// The search doesn't change while a pair is out, so its plan gives the same trials every time.
fn Tuner.pair_for(self, id: Int, plan: Plan) -> Pair {
  proved require if plan is :nudge(signs) { signs.size == @search.settings.size }

  (first, second) = @search.trials(plan)
  purpose: Purpose = match plan {
    :repeat => :repeat
    :nudge(_) => :nudge
    :confirm => :confirm
  }

  Pair { id, purpose, first, second }
}

// Records one trial's score. Scores may arrive in any order, and the last of a round ends it.
pub fn Tuner.report(edit self, id: Int, side: Side, score: F64) -> Outcome fails ReportError {
  claim never panics
  claim succeeds == ((old self).awaits(id, side) and score.is_finite())
  claim if fails { identical(self, old self) }
  claim if succeeds { @has_taken(id, side, :real(score), result, old self) }

  @record(id, side, :real(score))
}

// Records that a trial crashed, in place of its score. The move steers away from a crash, but its
// pair is left out of the noise, the slopes and the p-values.
pub fn Tuner.report_crash(edit self, id: Int, side: Side) -> Outcome fails ReportError {
  claim never panics
  claim succeeds == (old self).awaits(id, side)
  claim if fails { identical(self, old self) }
  claim if succeeds { @has_taken(id, side, :crash, result, old self) }

  @record(id, side, :crash)
}

fn Tuner.record(edit self, id: Int, side: Side, score: Score) -> Outcome fails ReportError {
  claim never panics
  claim succeeds == ((old self).awaits(id, side) and score.is_valid())
  claim if fails { identical(self, old self) }
  claim if succeeds { @has_taken(id, side, score, result, old self) }

  @ledger.record(id, side, score)
  if @search.has_room(@ledger.slots.size) or not @ledger.is_scored() { return :recorded }
  pairs = @ledger.take_all()
  prove identical(pairs, (old @ledger).completed_by(score))
  @search.learn(pairs)
}

// Whether the tuner has done all that it should with a score or a crash that it accepted.
spec fn Tuner.has_taken(
  self,
  id: Int,
  side: Side,
  score: Score,
  outcome: Outcome,
  before: Tuner,
) -> Bool {
  not @awaits(id, side)
    and @has_waited_for_others(id, side, before)
    and @has_counted(id, side, score, outcome, before)
    and @has_settings_for(outcome, before)
    and @has_judged(id, side, score, outcome, before)
    and @is_unharmed_by_crashes(id, side, score, outcome, before)
}

// While any other score is missing, nothing is learned.
spec fn Tuner.has_waited_for_others(self, id: Int, side: Side, before: Tuner) -> Bool {
  every other: Int, other_side: Side {
    if before.awaits(other, other_side) and (other != id or other_side != side) {
      identical(@search, before.search) and @awaits(other, other_side)
    }
  }
}

// Learning from a round uses up all of its pairs. Each counts exactly once, and a confirmation's
// scores count only in its verdict.
spec fn Tuner.has_counted(
  self,
  id: Int,
  side: Side,
  score: Score,
  outcome: Outcome,
  before: Tuner,
) -> Bool {
  match outcome {
    :recorded =>
      identical(@search, before.search) and @ledger.has_recorded(id, side, score, before.ledger)
    :stayed | :moved => @ledger.slots.size == 0
      and @search.rounds == before.search.rounds + 1
      and @search.has_counted(before.ledger.completed_by(score), before.search)
    :kept | :undone => @ledger.slots.size == 0
      and @search.rounds == before.search.rounds
      and identical(@search.spread, before.search.spread)
      and identical(@search.evidence, before.search.evidence)
  }
}

// The settings from before a move are what an undo brings back, to the last bit.
spec fn Tuner.has_settings_for(self, outcome: Outcome, before: Tuner) -> Bool {
  match outcome {
    :recorded => true
    :stayed => @current() == before.current() and @confirmed() == before.confirmed()
    :moved => identical(@confirmed(), before.current())
    :kept => identical(@current(), before.current()) and identical(@confirmed(), @current())
    :undone => identical(@current(), before.confirmed()) and identical(@confirmed(), @current())
  }
}

// Every move waits for a confirmation, and only that one's second score keeps or undoes it.
spec fn Tuner.has_judged(
  self,
  id: Int,
  side: Side,
  score: Score,
  outcome: Outcome,
  before: Tuner,
) -> Bool {
  if outcome != :recorded and (outcome == :moved) != (@search.move is not none) { return false }
  if before.search.move is none { return outcome is :recorded | :stayed | :moved }

  slot = before.ledger.slots.get(id) else return false
  earlier = (slot.first else slot.second) else return outcome == :recorded
  (moved, previous) = if side == :first { (score, earlier) } else { (earlier, score) }
  outcome == if before.search.rejects(moved, previous) { :undone } else { :kept }
}

// A move whose own trial crashed is never kept, and a round with a crash in every pair measures
// nothing.
spec fn Tuner.is_unharmed_by_crashes(
  self,
  id: Int,
  side: Side,
  score: Score,
  outcome: Outcome,
  before: Tuner,
) -> Bool {
  if outcome == :recorded { return true }

  slot = before.ledger.slots.get(id) else return false
  has_first_crashed = slot.first is some(:crash) or (side == :first and score is :crash)
  (if slot.plan is :confirm and has_first_crashed { identical(@current(), before.confirmed()) })
    and if round.all_crashed(before.ledger.completed_by(score)) {
      identical(@search.spread, before.search.spread)
        and identical(@search.evidence, before.search.evidence)
    }
}

// Gives up on a pair whose scores won't both arrive. It has no effect on the settings, and
// next_pair hands out another in its place.
pub fn Tuner.abandon(edit self, id: Int) fails ReportError {
  claim never panics
  claim succeeds == ((old self).awaits(id, :first) or (old self).awaits(id, :second))
  claim if fails { identical(self, old self) } else { not @ledger.slots.has(id) }
  claim @ledger.changed_only(id, old @ledger)

  @ledger.abandon(id)
}

// Goes on with a whole new list of declarations, matched to the old by name, and with new options
// if they're given. It has to be called between rounds, unless nothing differs but starts.
pub fn Tuner.revise(edit self, settings: [Setting], options: Options? = none) fails ReviseError {
  spec is_unchanged = revision.match_but_for_starts(old @search.settings, settings)
    and (options is none or options == old @search.options)
  spec is_between_rounds = old @search.move is none and old @ledger.slots.size == 0

  claim never panics
  claim succeeds
    == (setting.have_distinct_names(settings)
      and revision.keep_kinds(old @search.settings, settings)
      and (is_unchanged or is_between_rounds)
      and revision.keep_multiples((old self).current(), settings))

  claim if fails or is_unchanged { identical(self, old self) }
  claim if succeeds {
    revision.match_but_for_starts(@search.settings, settings)
      and @search.options == (options else old @search.options)
  }

  claim identical(@ledger, old @ledger) and @search.has_progress_of(old @search)
  claim if succeeds and not is_unchanged {
    revision.has_values_from(@search, old @search, settings)
      and revision.has_evidence_from(@search, old @search)
      and not @search.stall.holds_any()
      and @search.stall.undone == 0
  }

  // Whatever else it does, it never changes a value that's within the new bounds.
  claim if succeeds {
    every i, after in @current().entries {
      every before in (old self).current().entries {
        if before.name == after.name and settings[i].surrounds(before.value) {
          identical(after, before)
        }
      }
    }
  }

  sources = revision.find_sources(@search.settings, settings)
  chosen = options else @search.options
  if chosen == @search.options and revision.differ_only_in_starts(@search.settings, settings) {
    return
  }

  if @search.move is not none or not @ledger.slots.is_empty() { fail :not_between_rounds }
  revision.apply(edit @search, settings, sources, chosen)
}

// Whether a trial has been handed out and still needs its score.
pub fn Tuner.awaits(self, id: Int, side: Side) -> Bool {
  claim never panics

  @ledger.awaits(id, side)
}

// The ids of the pairs that still need a score, oldest first.
pub fn Tuner.pending(self) -> List<Int> {
  claim never panics
  claim every id: Int {
    result.has(id) == (@awaits(id, :first) or @awaits(id, :second))
  }

  @ledger.pending()
}

// The latest settings, including a move that's still to be confirmed.
pub fn Tuner.current(self) -> Values {
  claim never panics
  claim result.fit(@search.settings)

  @search.current()
}

// The settings to put to use: the latest, leaving out a move that's still to be confirmed.
pub fn Tuner.confirmed(self) -> Values {
  claim never panics
  claim result.fit(@search.settings)

  @search.confirmed()
}

// The names of the settings that are held still so the others can be tuned, in the order declared.
pub fn Tuner.held(self) -> List<Text> {
  claim never panics
  claim every name: Text {
    result.has(name)
      == any i, declared in @search.settings { declared.name == name and @search.stall.held[i] }
  }

  var names = List<Text>()
  for i, declared in @search.settings {
    if @search.stall.held[i] { names.push(declared.name) }
  }

  names
}

// How much each setting seems to affect the score, with the strongest evidence first.
pub fn Tuner.influences(self) -> List<Influence> {
  claim never panics
  claim result.size == @search.settings.size
  claim every found in result { found.matters == (found.p_value <= 0.05) }

  @search.evidence.ranked()
}

// The median gap between two scores of the same settings, or none until a finished round has had a
// repeat without a crash.
pub fn Tuner.noise(self) -> F64? {
  claim never panics

  @search.spread.noise()
}

// What the option step_size has shrunk to.
pub fn Tuner.step_size(self) -> F64 {
  claim never panics

  @search.step_size()
}
