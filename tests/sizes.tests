// Checks how far trials and moves reach, at every size that a declaration or an option allows.

import knobs { Options, Pair, Setting, Tuner }

// Plays a round for one setting, and returns its last pair. The repeats tie, and the nudges' upper
// trials win by each of `leads` in turn.
fn play(edit tuner: Tuner, leads: [F64]) -> Pair {
  var nudges = List<Pair>()
  while nudges.size < leads.size {
    pair = tuner.next_pair([true]) else panic("the round has room")
    _ = tuner.report(pair.id, :first, if pair.purpose == :nudge { leads[nudges.size] } else { 0.0 })
    _ = tuner.report(pair.id, :second, 0.0)
    if pair.purpose == :nudge { nudges.push(pair) }
  }

  nudges.pop() else panic("a round has a nudge")
}

test "the smallest nudge and the largest step size still move a setting" {
  options = Options { pairs_per_move: 2, step_size: F64.max_value() }
  var tuner = Tuner.new([Setting.real("x", 0.0, 2.0, 0.0, nudge: 5e-324)], :maximize, options)
  _ = play(edit tuner, [1.0, 3.0])
  expect tuner.current().real("x").is_near(1.776e-15, 1e-18)
}

// Gaps of 1 and 3 average two typical gaps, so the step is twice step_size, in half brackets.
test "a move is as long as step_size says, whatever its size and the nudge's" {
  nudge = each(5e-324, 1e-310, 1e-300, 1e-9, 0.15, 1.0)
  step_size = each(1e-9, 1.0, 1e9, 1e290, F64.max_value() / 1.5, F64.max_value())
  high = each(2.0, 1e30)
  settings = [Setting.real("x", 0.0, high, 0.0, nudge: nudge)]
  var tuner = Tuner.new(settings, :maximize, Options { pairs_per_move: 2, step_size })
  _ = play(edit tuner, [1.0, 3.0])

  // The bracket ends at the low bound, so it's one nudge wide.
  wanted = min(step_size * nudge, 1.0)
  expect (tuner.current().real("x") / high).is_near(wanted, 1e-9 * wanted + 1e-323)
}

test "a setting with no real bounds is tried on either side of its start" {
  (setting, upper, lower) = each(
    (Setting.whole("x", Int.min_value(), Int.max_value(), 100, nudge: 1e-18), "x=118", "x=82"),
    (Setting.real("x", -1e18, 1e18, 5.0, nudge: 1e-18), "x=7", "x=3"),
  )

  var tuner = Tuner.new([setting], :maximize)
  pair = play(edit tuner, [1.0])
  expect "{pair.first}" == upper and "{pair.second}" == lower
}
