// Adds up the evidence, over the whole run, that each setting affects the score.
//
// If a setting has no effect, its random signs make its total pull a fair random walk. The evidence
// is Robbins's normal mixture for that walk. It has at most a 1 in n chance of ever reaching n, so
// its peak can be kept, and looked at as often as the caller likes. The peak is what's wanted,
// since a setting's slope vanishes once it has been tuned.

import bytes { Bytes }
import ./setting { Setting }
import ./slopes { Nudge, Round }
import ./spread

const significance = 0.05

// The mixture's width, in squared typical gaps. It's most sensitive after several times this many
// pairs.
const prior_squares = 5.0

pub data Influence {
  name: Text,
  // The change in score across the setting's whole range, at the average of the slopes seen so far.
  // It's positive if larger values have scored higher, whatever the goal.
  slope: F64,
  // A setting with no effect has at most this chance of ever looking so influential.
  p_value: F64,
  // Whether p_value is at most 0.05.
  matters: Bool,
}

// One setting's totals, over the pairs in which it wasn't held and neither trial crashed.
data Tally {
  name: Text,
  pairs: Size = 0,
  squares: F64 = 0.0,
  pull: F64 = 0.0,
  slope: F64 = 0.0,
  peak_log_evidence: F64 = 0.0,
}

Tally is Bytes { pull as "rise" }

pub data Measured {
  // A round's nudges that had two real scores, and their totals.
  nudges: [Nudge],
  round: Round,
  // The gaps that the round's typical gap comes from, which end with its own.
  recent_gaps: [F64],
}

// The typical gap of just the latest nudges. It's none if there's only one gap, which may be wild.
fn Measured.typical_gap_of_last(self, nudges: Size) -> F64? {
  gaps = @recent_gaps.last_items(nudges)
  if gaps.size < 2 { return none }

  // Sorting the same gaps again for every setting would be slow.
  if gaps.size == @recent_gaps.size { @round.typical_gap } else { spread.quartile(gaps, 3) }
}

// Ties count here. It's 0 if there are no nudges.
fn Measured.median_gap(self) -> F64 {
  spread.quartile(@nudges.map(nudge => nudge.difference.abs()), 2) else 0.0
}

pub type Evidence { tallies: List<Tally> }

pub Evidence is Bytes

pub fn Evidence.new(names: [Text]) -> Evidence {
  Evidence { tallies: names.map(name => Tally { name }) }
}

// Returns the evidence for a new list of settings. Each has the tally that `kept` points to, or an
// empty one.
pub fn Evidence.revised(self, settings: [Setting], kept: [Int?]) -> Evidence {
  tallies = List.filled_by(settings.size, i => {
    if kept[i] is some(at) { @tallies[at] } else { Tally { name: settings[i].name } }
  })

  Evidence { tallies }
}

pub spec fn Evidence.size(self) -> Int { @tallies.size }

// Whether each setting has a tally, under its name.
pub spec fn Evidence.fits(self, settings: [Setting]) -> Bool {
  @tallies.size == settings.size and every i, tally in @tallies { tally.name == settings[i].name }
}

pub fn Evidence.is_in_range(self) -> Bool {
  @tallies.all(tally => {
    tally.squares >= 0.0
      and tally.squares.is_finite()
      and tally.pull.is_finite()
      and tally.slope.is_finite()
      and tally.peak_log_evidence >= 0.0
  })
}

pub spec fn Evidence.has_kept(self, index: Int, before: Evidence, source: Int) -> Bool {
  identical(@tallies.get(index), before.tallies.get(source))
}

pub spec fn Evidence.has_none_for(self, index: Int) -> Bool {
  @tallies.get(index) is some(tally) and identical(tally, Tally { name: tally.name })
}

pub spec fn Evidence.has_at_most(self, pairs: Int) -> Bool {
  every tally in @tallies { tally.pairs <= pairs }
}

// Whether the totals are those from before, with this round's added once to each free setting's.
pub spec fn Evidence.has_added(self, before: Evidence, measured: Measured, held: [Bool]) -> Bool {
  round = measured.round
  @tallies.size == before.tallies.size
    and @tallies.size <= round.pulls.size
    and @tallies.size <= held.size
    and every i, tally in @tallies {
      earlier = before.tallies[i]
      if held[i] or round.pairs == 0 {
        identical(tally, earlier)
      } else {
        tally.has_added(earlier, measured, i)
      }
    }
}

spec fn Tally.has_added(self, before: Tally, measured: Measured, index: Int) -> Bool {
  round = measured.round
  if round.pairs < 0 or @pairs != before.pairs + round.pairs { return false }

  width = round.widths.get(index) else return false
  usual_gap = before.usual_gap(measured, measured.median_gap(), width)
  slope = slopes.average_of(measured.nudges, index, width, usual_gap)
  share = F64(round.pairs) / F64(@pairs)
  @name == before.name
    and identical(@squares, before.squares + round.squares)
    and identical(@pull, before.pull + round.pulls[index])
    and identical(@peak_log_evidence, max(before.peak_log_evidence, log_evidence(@pull, @squares)))
    and identical(@slope, slopes.saturated(before.slope * (1.0 - share) + slope * share))
}

pub fn Evidence.add(edit self, measured: Measured, held: [Bool]) {
  proved require measured.round.widths.size == @size(), held.size == @size()
  proved require every nudge in measured.nudges { nudge.signs.size == @size() }
  proved require measured.round.pairs >= 0, @has_at_most((1 << 56) - measured.round.pairs)
  claim @has_added(old self, measured, held)
  claim if measured.round.pairs == 0 { identical(self, old self) }

  // Every nudge of a round may have had a crash, and then there's nothing to average.
  if measured.round.pairs == 0 { return }

  median_gap = measured.median_gap()
  for i in 0..@tallies.size {
    if not held[i] { @tallies[i].add(measured, median_gap, i) }
  }
}

fn Tally.add(edit self, measured: Measured, median_gap: F64, index: Size) {
  proved require index < measured.round.widths.size, 0 <= measured.round.pairs <= (1 << 56) - @pairs
  proved require every nudge in measured.nudges { index < nudge.signs.size }

  round = measured.round
  width = round.widths[index]
  slope = slopes.average(measured.nudges, index, width, @usual_gap(measured, median_gap, width))

  @pairs += round.pairs
  @squares += round.squares
  share = F64(round.pairs) / F64(@pairs)
  @slope = slopes.saturated(@slope * (1.0 - share) + slope * share)
  @pull += round.pulls[index]
  @peak_log_evidence = max(@peak_log_evidence, log_evidence(@pull, @squares))
}

// The size of gap that this setting's slope takes as usual in a new round. The run's typical gap
// wouldn't do, since it may come from rounds in which the setting was held or had another range.
fn Tally.usual_gap(self, measured: Measured, median_gap: F64, width: F64) -> F64 {
  proved require 0 <= measured.round.pairs <= (1 << 56) - @pairs

  pairs = measured.round.pairs
  recent = measured.typical_gap_of_last(@pairs + pairs) else return median_gap
  predicted = slopes.saturated(@slope.abs() * width)

  // A lone pair is its own median, however wild it is.
  max(max(recent, predicted), if pairs > 1 { median_gap } else { 0.0 })
}

fn log_evidence(pull: F64, squares: F64) -> F64 {
  (pull * pull / (squares + prior_squares) - (squares / prior_squares).log1p()) / 2.0
}

// Lists every setting, with the strongest evidence first.
pub fn Evidence.ranked(self) -> List<Influence> {
  claim result.size == @size()
  claim every found in result { found.matters == (found.p_value <= 0.05) }

  @tallies.sorted_by(tally => -tally.peak_log_evidence).map(tally => {
    p_value = (-tally.peak_log_evidence).exp()
    Influence { name: tally.name, slope: tally.slope, p_value, matters: p_value <= significance }
  })
}
