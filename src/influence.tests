import ./spread { Spread }
import ./totals { Nudge }

// Adds a round of two pairs, in which the score changes by `rise` across half of b's range.
fn add_round(edit evidence: Evidence, edit gaps: Spread, rise: F64) {
  nudges = [
    Nudge { signs: [true, true], difference: rise },
    Nudge { signs: [true, false], difference: -rise },
  ]

  for nudge in nudges { gaps.add_nudge(nudge.difference) }
  evidence.add(Measured.new(nudges, [0.5, 0.5], gaps), [false, false])
}

fn evidence_from(rises: [F64]) -> Evidence {
  var evidence = Evidence.new(["a", "b"]), gaps = Spread.new()
  for rise in rises { add_round(edit evidence, edit gaps, rise) }
  evidence
}

test "nothing matters before there's evidence" {
  expect evidence_from([]).ranked() == [
    Influence { name: "a", slope: 0.0, p_value: 1.0, matters: false },
    Influence { name: "b", slope: 0.0, p_value: 1.0, matters: false },
  ]

  expect not evidence_from([4.0]).ranked()[0].matters
}

test "a setting that keeps changing the score comes first, with its slope" {
  [b, a] = evidence_from(List.filled(15, -4.0)).ranked() else panic("there are two settings")
  expect b.name == "b" and b.matters and b.slope.is_near(-8.0, 1e-9)

  // Thirty pairs agree, which gives evidence of exp(30² / 70) / √7.
  expect b.p_value.is_near(7.0.sqrt() * (-900.0 / 70.0).exp(), 1e-12)
  expect a == Influence { name: "a", slope: 0.0, p_value: 1.0, matters: false }
}

test "a setting begins to matter when its p-value reaches 0.05" {
  just_short = evidence_from(List.filled(5, 4.0) + [0.64]).ranked()[0]
  expect just_short.p_value.is_near(0.0504, 1e-4) and not just_short.matters

  just_enough = evidence_from(List.filled(5, 4.0) + [0.72]).ranked()[0]
  expect just_enough.p_value.is_near(0.0493, 1e-4) and just_enough.matters
}

test "a setting still matters after its slope has been tuned away" {
  b = evidence_from(List.filled(15, 4.0) + List.filled(15, -4.0)).ranked()[0]
  expect b.name == "b" and b.matters and b.slope.is_near(0.0, 1e-9)
}
