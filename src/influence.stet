// Adds up the evidence, over the whole run, that each setting affects the score.
//
// If a setting has no effect, its random signs make its total pull a fair random walk. The evidence
// is Robbins's normal mixture for that walk. It has at most a 1 in n chance of ever reaching n, so
// its peak can be kept, and looked at as often as the caller likes. The peak is what's wanted,
// since a setting's slope vanishes once it has been tuned.

import bytes { Bytes }
import ./setting { Setting }
import ./slopes { Measured }
import ./totals { Totals, saturated, total_pull, total_squares }

const significance = 0.05

// The mixture's width, in squared typical gaps. It's most sensitive after several times this many
// pairs.
const prior_squares = 5.0

pub data Influence {
  name: Text,
  // The change in score across the setting's whole range, at the average of the slopes seen so far.
  // It's positive if larger values have scored higher, whatever the goal.
  slope: F64,
  // A setting with no effect has at most this chance of ever looking so influential.
  p_value: F64,
  // Whether p_value is at most 0.05.
  matters: Bool,
}

// One setting's totals, over the pairs in which it wasn't held and neither trial crashed.
data Tally {
  name: Text,
  pairs: Size = 0,
  squares: F64 = 0.0,
  pull: F64 = 0.0,
  slope: F64 = 0.0,
  peak_log_evidence: F64 = 0.0,
}

Tally is Bytes { pull as "rise" }

pub type Evidence { tallies: List<Tally> }

pub Evidence is Bytes

pub fn Evidence.new(names: [Text]) -> Evidence {
  Evidence { tallies: names.map(name => Tally { name }) }
}

// Returns the evidence for a new list of settings. Each has the tally that `kept` points to, or an
// empty one.
pub fn Evidence.revised(self, settings: [Setting], kept: [Int?]) -> Evidence {
  tallies = List.filled_by(settings.size, i => {
    if kept[i] is some(at) { @tallies[at] } else { Tally { name: settings[i].name } }
  })

  Evidence { tallies }
}

pub spec fn Evidence.size(self) -> Int { @tallies.size }

// Whether each setting has a tally, under its name.
pub spec fn Evidence.fits(self, settings: [Setting]) -> Bool {
  @tallies.size == settings.size and every i, tally in @tallies { tally.name == settings[i].name }
}

pub fn Evidence.is_in_range(self) -> Bool {
  @tallies.all(tally => {
    tally.squares >= 0.0
      and tally.squares.is_finite()
      and tally.pull.is_finite()
      and tally.slope.is_finite()
      and tally.peak_log_evidence >= 0.0
  })
}

pub spec fn Evidence.has_kept(self, index: Int, before: Evidence, source: Int) -> Bool {
  identical(@tallies.get(index), before.tallies.get(source))
}

pub spec fn Evidence.has_none_for(self, index: Int) -> Bool {
  @tallies.get(index) is some(tally) and identical(tally, Tally { name: tally.name })
}

pub spec fn Evidence.has_at_most(self, pairs: Int) -> Bool {
  every tally in @tallies { tally.pairs <= pairs }
}

// Whether the totals are those from before, with this round's added once to each free setting's.
pub spec fn Evidence.has_added(self, before: Evidence, measured: Measured, held: [Bool]) -> Bool {
  @tallies.size == before.tallies.size
    and @tallies.size <= measured.tried_widths.size
    and @tallies.size <= held.size
    and every i, tally in @tallies {
      earlier = before.tallies[i]
      if held[i] or measured.nudges.size == 0 {
        identical(tally, earlier)
      } else {
        tally.has_added(earlier, measured, i)
      }
    }
}

spec fn Tally.has_added(self, before: Tally, measured: Measured, index: Size) -> Bool {
  (nudges, typical_gap) = (measured.nudges, measured.typical_gap)
  if @pairs != before.pairs + nudges.size { return false }

  width = measured.tried_widths.get(index) else return false
  pull = if width > 0.0 { total_pull(nudges, index, typical_gap) } else { 0.0 }
  slope = measured.average_slope(index, before.slope, before.pairs)
  weight = F64(nudges.size) / F64(@pairs)
  @name == before.name
    and identical(@squares, before.squares + total_squares(nudges, typical_gap))
    and identical(@pull, before.pull + pull)
    and identical(@peak_log_evidence, max(before.peak_log_evidence, log_evidence(@pull, @squares)))
    and identical(@slope, saturated(before.slope * (1.0 - weight) + slope * weight))
}

pub fn Evidence.add(edit self, measured: Measured, held: [Bool]) {
  proved require measured.tried_widths.size == @size(), held.size == @size()
  proved require every nudge in measured.nudges { nudge.signs.size == @size() }
  proved require @has_at_most((1 << 56) - measured.nudges.size)
  claim @has_added(old self, measured, held)
  claim if measured.nudges.size == 0 { identical(self, old self) }

  // Every nudge of a round may have had a crash, and then there's nothing to average.
  if measured.nudges.is_empty() { return }

  round = Totals.of(measured.nudges, measured.tried_widths, measured.typical_gap)
  for i in 0..@tallies.size {
    if held[i] { continue }

    slope = measured.slope(i, @tallies[i].slope, @tallies[i].pairs)
    @tallies[i].add(round, i, slope)
  }
}

fn Tally.add(edit self, round: Totals, index: Size, slope: F64) {
  proved require index < round.pulls.size, 0 <= round.pairs <= (1 << 56) - @pairs

  @pairs += round.pairs
  @squares += round.squares
  @pull += round.pulls[index]
  @peak_log_evidence = max(@peak_log_evidence, log_evidence(@pull, @squares))

  weight = F64(round.pairs) / F64(@pairs)
  @slope = saturated(@slope * (1.0 - weight) + slope * weight)
}

fn log_evidence(pull: F64, squares: F64) -> F64 {
  (pull * pull / (squares + prior_squares) - (squares / prior_squares).log1p()) / 2.0
}

// Lists every setting, with the strongest evidence first.
pub fn Evidence.ranked(self) -> List<Influence> {
  claim result.size == @size()
  claim every found in result { found.matters == (found.p_value <= 0.05) }

  @tallies.sorted_by(tally => -tally.peak_log_evidence).map(tally => {
    p_value = (-tally.peak_log_evidence).exp()
    Influence { name: tally.name, slope: tally.slope, p_value, matters: p_value <= significance }
  })
}
