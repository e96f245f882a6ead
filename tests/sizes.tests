// Checks how far trials and moves reach, at every size that a declaration or an option allows.

import knobs { Options, Pair, Setting, Tuner }

// Plays a round for one setting, and returns its last pair. The repeats tie, and the nudges' upper
// trials win by each of `leads` in turn.
fn play(edit tuner: Tuner, leads: [F64]) -> Pair {
  var nudges = List<Pair>()
  while nudges.size < leads.size {
    pair = tuner.next_pair([true]) else panic("the round has room")
    _ = tuner.report(pair.id, :first, if pair.purpose == :nudge { leads[nudges.size] } else { 0.0 })
    _ = tuner.report(pair.id, :second, 0.0)
    if pair.purpose == :nudge { nudges.push(pair) }
  }

  nudges.pop() else panic("a round has a nudge")
}

test "the smallest nudge and the largest step size still move a setting" {
  options = Options { pairs_per_move: 2, step_size: F64.max_value() }
  var tuner = Tuner.new([Setting.real("x", 0.0, 2.0, 0.0, nudge: 5e-324)], :maximize, options)
  _ = play(edit tuner, [1.0, 3.0])
  expect tuner.current().real("x").is_near(1.776e-15, 1e-18)
}
