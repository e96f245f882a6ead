// Adds up the evidence, over the whole run, that each setting affects the score.
//
// If a setting has no effect, its random signs make its total rise a fair random walk. The evidence
// is Robbins's normal mixture for that walk. It has at most a 1 in n chance of ever reaching n, so
// its peak can be kept, and looked at as often as the caller likes. The peak is what's wanted,
// since a setting's slope vanishes once it has been tuned.

import ./slopes { Round }

const significance = 0.05

// The mixture's width, in squared typical gaps. It's most sensitive after several times this many
// pairs.
const prior_squares = 5.0

pub data Influence {
  name: Text,
  // The change in score across the setting's whole range, at the average of the slopes seen so far.
  // It's positive if larger values have scored higher, whatever the goal.
  slope: F64,
  // A setting with no effect has at most this chance of ever looking so influential.
  p_value: F64,
  // Whether p_value is at most 0.05.
  matters: Bool,
}

data Tally { name: Text, rise: F64 = 0.0, slope: F64 = 0.0, peak_log_evidence: F64 = 0.0 }

pub type Evidence { tallies: List<Tally>, squares: F64 = 0.0, pub readonly pairs: Size = 0 }

pub fn Evidence.new(names: [Text]) -> Evidence {
  Evidence { tallies: names.map(name => Tally { name }) }
}

pub spec fn Evidence.size(self) -> Int { @tallies.size }

// Whether the totals are those from before, with this round's added once.
pub spec fn Evidence.has_added(self, before: Evidence, round: Round) -> Bool {
  share = F64(round.pairs) / F64(@pairs)
  @pairs == before.pairs + round.pairs
    and identical(@squares, before.squares + round.squares)
    and @tallies.size == before.tallies.size
    and @tallies.size <= round.rises.size
    and every i, tally in @tallies {
      earlier = before.tallies[i]
      average = earlier.slope * (1.0 - share) + round.slope(i) * share
      tally.name == earlier.name
        and identical(tally.rise, earlier.rise + round.rises[i])
        and identical(tally.slope, slopes.saturated(average))
    }
}

pub fn Evidence.add(edit self, round: Round) {
  proved require round.widths.size == @size()
  claim @has_added(old self, round)

  @pairs += round.pairs
  @squares += round.squares
  share = F64(round.pairs) / F64(@pairs)
  for i in 0..@tallies.size {
    edit tally = @tallies[i]
    tally.slope = slopes.saturated(tally.slope * (1.0 - share) + round.slope(i) * share)
    tally.rise += round.rises[i]
    tally.peak_log_evidence = max(tally.peak_log_evidence, log_evidence(tally.rise, @squares))
  }
}

fn log_evidence(rise: F64, squares: F64) -> F64 {
  (rise * rise / (squares + prior_squares) - (squares / prior_squares).log1p()) / 2.0
}

// Lists every setting, with the strongest evidence first.
pub fn Evidence.ranked(self) -> List<Influence> {
  claim result.size == @size()
  claim every found in result { found.matters == (found.p_value <= 0.05) }

  @tallies.sorted_by(tally => -tally.peak_log_evidence).map(tally => {
    p_value = (-tally.peak_log_evidence).exp()
    Influence { name: tally.name, slope: tally.slope, p_value, matters: p_value <= significance }
  })
}
