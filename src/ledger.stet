// The pairs that have been handed out and not yet used, with the scores that have arrived so far.

import bytes { Bytes }

pub type Side = first | second

pub type ReportError =
  | unknown_pair(Int)
  // The score has arrived before, or the pair was abandoned.
  | not_awaited(Int)
  | score_not_finite(Int)

ReportError is Shown {
  fn text(self) -> Text {
    match self {
      :unknown_pair(id) => "pair {id} was never handed out"
      :not_awaited(id) => "pair {id} isn't waiting for that score"
      :score_not_finite(id) => "a score for pair {id} isn't finite"
    }
  }
}

// Why a pair was handed out. A nudge keeps its signs.
pub type Plan = repeat | nudge(List<Bool>) | confirm

// A crash stands in for a score, and has no number that could get into an average.
pub type Score = real(F64) | crash

pub data Slot { plan: Plan, first: Score? = none, second: Score? = none }
pub data Scored { plan: Plan, first: Score, second: Score }

pub type Ledger { pub readonly slots: Map<Int, Slot>, pub readonly next_id: Size }
  claim every id, slot in @slots { 1 <= id < @next_id and slot.has_valid_scores() }
  claim @next_id >= 1 and @slots.keys().is_sorted()

  // Once a score has arrived or been given up on, it's never awaited again.
  claim every method { @reopens_nothing_since(old self) }

pub Ledger is Bytes

pub spec fn Ledger.reopens_nothing_since(self, before: Ledger) -> Bool {
  @next_id >= before.next_id and every id: Int, side: Side {
    if id < before.next_id and @awaits(id, side) { before.awaits(id, side) }
  }
}

// Whether every pair but this one is as it was, with its signs and its scores.
pub spec fn Ledger.changed_only(self, id: Int, before: Ledger) -> Bool {
  every other: Int {
    other == id or identical(@slots.get(other), before.slots.get(other))
  }
}

// Whether one pair has gained this score, and the ledger is otherwise as it was.
pub spec fn Ledger.has_recorded(self, id: Int, side: Side, score: Score, before: Ledger) -> Bool {
  slot = before.slots.get(id) else return false
  scored = if side == :first {
    Slot { ..slot, first: score }
  } else {
    Slot { ..slot, second: score }
  }

  identical(@slots.get(id), some(scored)) and @changed_only(id, before)
}

// The pairs in the order that they were handed out, with this score wherever one is missing.
pub spec fn Ledger.completed_by(self, score: Score) -> [Scored] {
  @slots.entry_list().map(entry => {
    slot = entry.value
    Scored { plan: slot.plan, first: slot.first else score, second: slot.second else score }
  })
}

pub fn Ledger.new() -> Ledger { Ledger { slots: Map(), next_id: 1 } }

pub fn Score.is_valid(self) -> Bool {
  match self {
    :real(number) => number.is_finite()
    :crash => true
  }
}

pub fn Slot.score(self, side: Side) -> Score? {
  if side == :first { @first } else { @second }
}

spec fn Slot.has_valid_scores(self) -> Bool {
  (@first else :crash).is_valid() and (@second else :crash).is_valid()
}

fn Slot.is_scored(self) -> Bool { @first is not none and @second is not none }

pub fn Ledger.awaits(self, id: Int, side: Side) -> Bool {
  @slots.get(id) is some(slot) and slot.score(side) is none
}

pub fn Ledger.repeats(self) -> Int { @slots.count((_, slot) => slot.plan is :repeat) }

// Returns the ids of the pairs that lack a score, oldest first.
pub fn Ledger.pending(self) -> List<Int> {
  claim every id: Int {
    result.has(id) == (@awaits(id, :first) or @awaits(id, :second))
  }

  @slots.filter_map((id, slot) => if slot.is_scored() { none } else { id })
}

pub fn Ledger.is_scored(self) -> Bool {
  claim result == every id: Int, side: Side { not @awaits(id, side) }

  @slots.all((_, slot) => slot.is_scored())
}

// Returns the new pair's id.
pub fn Ledger.open(edit self, take plan: Plan) -> Int {
  claim result == old @next_id and @awaits(result, :first) and @awaits(result, :second)
  claim identical(@slots.get(result), some(Slot { plan: old plan }))
    and @changed_only(result, old self)

  claim @repeats() == (old self).repeats() + if old plan is :repeat { 1 } else { 0 }

  id = @next_id
  @next_id = Size.of(id + 1) else out_of_ids()
  @slots[id] = Slot { plan }
  id
}

// Every other count in a tuner is limited by the number of pairs, so only this one can overflow.
pub fn out_of_ids() -> never { panic("a tuner has handed out 2^56 pairs") }

// Whether half of the ids are left, which is more than any run could use.
pub fn Ledger.has_ids_to_spare(self) -> Bool { @next_id <= 1 << 55 }

pub fn Ledger.record(edit self, id: Int, side: Side, score: Score) fails ReportError {
  claim succeeds == ((old self).awaits(id, side) and score.is_valid())
  claim if fails { identical(self, old self) }
  claim if succeeds { @has_recorded(id, side, score, old self) }
  claim identical(@completed_by(score), (old self).completed_by(score))
  claim @repeats() == (old self).repeats()
  claim every other: Int, other_side: Side {
    (other == id and other_side == side)
      or @awaits(other, other_side) == (old self).awaits(other, other_side)
  }

  if not @awaits(id, side) { fail @refusal(id) }
  if not score.is_valid() { fail :score_not_finite(id) }

  edit slot = @slots[id]
  match side {
    :first => slot.first = score
    :second => slot.second = score
  }
}

// Forgets a pair that lacks a score, along with the score that it has.
pub fn Ledger.abandon(edit self, id: Int) fails ReportError {
  claim succeeds == ((old self).awaits(id, :first) or (old self).awaits(id, :second))
  claim if fails { identical(self, old self) } else { not @slots.has(id) }
  claim if succeeds {
    @slots.size == old @slots.size - 1 and @changed_only(id, old self)
  }

  claim if succeeds {
    @repeats() == (old self).repeats() - if (old @slots)[id].plan is :repeat { 1 } else { 0 }
  }

  if not (@awaits(id, :first) or @awaits(id, :second)) { fail @refusal(id) }

  // This keeps the others in order, which swap_remove wouldn't.
  @slots.retain((other, _) => other != id)
}

// Removes all the pairs. They're returned in the order that they were handed out, so the order in
// which their scores arrived can't affect anything.
pub fn Ledger.take_all(edit self) -> List<Scored> {
  proved require @is_scored()
  claim result.size == old @slots.size and @slots.size == 0
  claim result.count(pair => pair.plan is :repeat) == (old self).repeats()
  claim every i, entry in (old @slots).entry_list() {
    identical(entry.value.plan, result[i].plan)
      and identical(entry.value.first, some(result[i].first))
      and identical(entry.value.second, some(result[i].second))
  }

  scored = @slots.map((_, slot) => {
    (some(first), some(second)) = (slot.first, slot.second) else panic("every pair is scored")
    Scored { plan: slot.plan, first, second }
  })

  @slots.clear()
  scored
}

fn Ledger.refusal(self, id: Int) -> ReportError {
  if 1 <= id < @next_id { :not_awaited(id) } else { :unknown_pair(id) }
}
