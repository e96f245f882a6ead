# Notes

## Rules that must always hold
1. In every trial, and in the current and confirmed settings, each setting is within the bounds that I
   last declared, and a whole one is a multiple of its `multiple_of`.
2. A pair changes nothing until both of its scores have arrived, and never counts twice, however often
   or late I report it.
3. A move that fails its confirmation, as it does if its own trial crashes, leaves me with exactly the
   settings that I had before.
4. A call that's refused changes nothing.
5. The tuner never gets stuck: it either has a pair for me, or is waiting for a score that I owe.
6. No setting is held for good, and the settings that could move are never all held.
7. A pair with a crash never enters the noise, slopes or p-values that I'm shown.
8. A machine that's only down for a while does no lasting harm.
9. One wild score in a round of eight nudges can't swamp a slope. But a setting's first pair counts in
   full in its slope if it stands alone, because `pairs_per_move` is 1 or the round's other nudges all
   crashed. Nothing could show that its score was wild.
10. A resumed run goes on exactly as if it had never stopped. Later releases read today's saves, and
    an earlier one either reads a save rightly or refuses it as `:unknown_version`.
11. No text, however it was made, panics or resumes into a tuner that breaks one of these rules.
12. A revision never changes a value that's within its new bounds.

## Other rules that a user would notice
- A setting declares both a `scale`, linear or logarithmic, and the size of its `nudge`.
- A confirmation is compared with a fresh trial of the previous settings, since an old score may have
  drifted. With two real scores, it fails when the move loses by more than `tolerance` times the
  noise, so a tie passes. Two crashes undo the move.
- A crash counts as a score in every rule about both scores, counting once and abandoning. Its pair
  keeps its place in its round, and isn't replaced.
- A pair with a crash adds nothing to the typical gap, or to the count that slopes are averaged over.
  For the move alone, a nudge with one crash is a loss for the crashed side by one typical gap, even
  before any gap is known, and one with two is a tie. The pulls below count it as the move does.
- Until a finished round has had a repeat with two real scores, `noise()` is none, and steps and
  confirmations take the noise as 0. Nor does noise shorten a step until there's a typical gap to
  weigh it against.
- The first round has five repeats, and every fourth round after it has one. A repeat and a
  confirmation ignore their signs, but still need the right number of them. A confirmation doesn't
  count as a round here.
- The noise is the median gap of the last 9 repeats, but never more than that of the last 32 nudges
  that didn't tie. The typical gap is the upper quartile of those nudges. Where a median or a
  quartile falls between two gaps, it's the lower one.
- In a setting's slope, a gap counts for at most three times the largest of these: the typical gap,
  taken from no more of the latest gaps than the slope has pairs; the gap that the slope so far
  predicts; and the median gap of the round, ties included, if it has two pairs or more. If that typical
  gap would come from fewer than two gaps, only the round's median is used.
- After n moves, steps have shrunk by (1 + n/20)^0.602 and nudges by (1 + n/20)^0.101. A move that
  was undone counts as four, and one that changed no value still counts as one.
- A round in which every nudge ties moves nothing, and doesn't count as a move.
- Where a nudge would pass a bound, both trials reach only as far as that bound is, but at least a
  quarter of the nudge. A trial still stops at the bound.
- After a round in which every nudge had a crash, all the nudges are halved, down to 1/32, if one of them
  had two crashes or they're halved already. After a round in which one had no crash, they're doubled,
  up to their full length. A release of the held settings restores them at once, even if none was held.
  Near a bound, the shorter of this nudge and the one above is used.
- A shortened nudge doesn't shorten the step, which goes by how far apart the full nudges would be,
  each stopped at its bound. If a float couldn't show the shorter nudge, the full one is tried.
- A real setting isn't tuned if its nudge is too small to change its value as a float.
- A whole setting goes to the nearest multiple that's within its bounds. That's nearest by difference,
  even on a log scale.
- A whole setting's bounds needn't be multiples. Its nudges and moves then stop at the last multiple
  before each bound, so steps don't add up beyond that. A nudge is still a fraction of the declared
  range, and a slope is still the change across it.
- A whole setting is always tried at two different multiples, unless it's held or its bounds hold only
  one. Steps too small to change its value add up, and a move that changes no value needs no
  confirmation.
- When a move is undone that's the third in a row or later, one more setting is held: the free one
  that pulled hardest in that row. Its pull is the total, over the nudges behind those moves, of its
  upper trial's score minus its lower's, in typical gaps and at most 3 either way for each nudge. The
  pull's direction is ignored, a tie goes to the first declared, and a pull of 0 is never held.
- If the setting that would be held is at a bound, and the undone move took it away from there by too
  little to change its value, it stays free. Every other setting whose pull isn't 0 is held instead.
- A setting presses on a bound when its value is the last before that bound, and a round's step is
  toward it. It's held as that round ends, unless a setting that isn't pressing pulled harder in that
  round. This doesn't depend on the move's verdict, and several can be held at once.
- A move that's kept, or that changes no value, ends the row but releases nothing. A round in which
  every nudge ties has no move, and leaves the row as it is.
- All the held settings are released, and the row starts afresh, after every 20th round of the run
  (its move is in no row), whenever no free setting can be tried at two values, and by a revision
  that changes anything.
- A held setting has its current value in both trials, even if it's whole, and doesn't move. Those
  pairs don't count in its slope or p-value.
- Equal bounds pin a setting, and so do bounds that hold only one multiple. Two settings can't share a
  name.
- A pair that has both scores can't be abandoned, and an abandoned pair's late score is refused.
- A setting that has seemed to matter goes on doing so, even once its slope is gone.
- A save's version is read before its checksum, so a digit there that's changed to an unknown version is
  refused as such. The whitespace that's ignored around a save is Unicode's.
- Every save is written as version 2, even if the run was resumed from version 1. One without
  `multiple_of` is read as having 1.
- A version 1 save goes on by today's rules at once. Its pairs that are out may get new trials, and the
  scores that its round already has count as scores of those. Its slopes so far aren't worked out again.
- A save is ASCII, whatever the settings are named. It isn't secret or signed, so one that's forged
  is accepted if its run keeps the rules above and its numbers are in range.
- A save that has used over half of the 2^56 ids is refused. No real run gets that far, and a forged
  one could otherwise run out of ids, and get stuck.
- To a revision, a new order, a new nudge and new options are all differences, so they wait until
  between rounds and release every hold. A bound of -0 is the same as one of 0.
- A revision's refusals come in this order: a shared name, a change between real and whole, not being
  between rounds, and a kept value that isn't a multiple. Each but the third names the first such
  setting in the new list.
- A value that's outside its new bounds isn't kept, so it never gets a revision refused. If the nearer
  bound isn't a multiple, the value goes to the nearest multiple within the bounds.
