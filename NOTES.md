# Notes

## Rules that must always hold
1. In every trial, and in the current and confirmed settings, each setting is within the bounds that I
   last declared, and a whole one is a multiple of its `multiple_of`.
2. A pair changes nothing until both of its scores have arrived, and never counts twice, however often
   or late I report it.
3. A move that fails its confirmation, as it does if its own trial crashes, leaves me with exactly the
   settings that I had before.
4. A call that's refused changes nothing.
5. The tuner never gets stuck: it either has a pair for me, or is waiting for a score that I owe.
6. No setting is held for good, and the settings that could move are never all held.
7. A pair with a crash never enters the noise, slopes or p-values that I'm shown.
8. A machine that's only down for a while does no lasting harm.
9. One wild score in a round of eight nudges can't swamp a slope. But a setting's first pair counts in
   full in its slope if it stands alone, because `pairs_per_move` is 1 or the round's other nudges all
   crashed. Nothing could show that its score was wild.
10. A resumed run goes on exactly as if it had never stopped. Later releases read today's saves, and
    an earlier one either reads a save rightly or refuses it as `:unknown_version`.
11. No text, however it was made, panics or resumes into a tuner that breaks one of these rules.
12. A revision never changes a value that's within its new bounds.

## Other rules that a user would notice

### Declarations
- A setting needs finite bounds that hold its start and are above 0 on a log scale, and a `nudge` above
  0 and at most 1. A whole one also needs a `multiple_of` of at least 1, and a start that's a multiple,
  counting from 0. Those two flaws are only named if it has no other. Two settings can't share a name.
- A whole setting goes to the nearest multiple within its bounds, which is nearest by difference even on
  a log scale. Its bounds needn't be multiples. Its nudges and steps then stop at the last multiple
  before each, and "bound" below means that multiple, except for a revision. A nudge is still a
  fraction of the declared range, and a slope is still the change across it.
- Equal bounds pin a setting, and so do bounds that hold only one multiple. A real setting isn't tuned
  if its nudge is too small to change its value as a float.

### Rounds and scores
- The first round has five repeats, and every fourth round after it has one. A confirmation isn't a
  round. It and a repeat ignore their signs, but still need the right number of them.
- A pair that has both scores can't be abandoned, and an abandoned pair's late score is refused. A crash
  counts as a score here. Its pair keeps its place in its round, and isn't replaced.
- The noise is the median gap of the last 9 repeats, but never more than that of the last 32 nudges
  that didn't tie. The typical gap is the upper quartile of those nudges. Pairs with a crash are left
  out, and where a median or a quartile falls between two gaps, it's the lower one.
- Until a finished round has had a repeat with two real scores, `noise()` is none, and steps and
  confirmations take the noise as 0. Nor does noise shorten a step until there's a typical gap.

### Nudges
- After n moves, steps have shrunk by (1 + n/20)^0.602 and nudges by (1 + n/20)^0.101. A move that
  was undone counts as four, and one that changed no value still counts as one.
- Where a nudge would pass a bound, both trials reach only as far as that bound is, but at least a
  quarter of the nudge. A trial still stops at the bound.
- After a round in which every nudge had a crash, all the nudges are halved, down to 1/32, if one of them
  had two crashes or they're halved already. After a round in which one had no crash, they're doubled,
  up to their full length. Near a bound, the shorter of this nudge and the one above is used.
- If a float couldn't show a shortened nudge, the full one is tried.

### Moves
- In a step or a p-value, a gap counts for at most three typical gaps. For the step alone, a nudge with
  one crash is a loss for the crashed side by one typical gap, even before any is known, and one with
  two is a tie.
- A shortened nudge doesn't shorten the step, which goes by how far apart the full nudges would be,
  each stopped at its bound.
- A round in which every nudge ties has no move. Steps too small to change a whole setting add up, and
  a move that changes no value needs no confirmation.
- A confirmation has a fresh trial of the previous settings, since an old score may have drifted. Its
  scores count in nothing but its verdict.

### Slopes
- In a setting's slope, a gap counts for at most three times the largest of these: the typical gap,
  taken from no more of the latest gaps than the slope has pairs; the gap that the slope so far
  predicts; and the median gap of the round, ties included, if it has two pairs or more. If that typical
  gap would come from fewer than two gaps, only the round's median is used.
- `matters` is true exactly when `p_value` is at most 0.05. A setting that has seemed to matter goes on
  doing so, even once its slope is gone.

### Holds
- A setting's *pull* is the total, over some nudges, of its upper trial's score minus its lower's, each
  counted as in a step. Its direction is ignored.
- A setting presses on a bound when it's at that bound, and a round's step is toward it. It's held as
  that round ends, unless a setting that isn't pressing pulled harder in that round. This doesn't
  depend on the move's verdict, and several can be held at once.
- When a move is undone that's the third in a row or later, one more setting is held: the free one
  that pulled hardest in that row. A tie goes to the first declared, and a pull of 0 is never held.
- If that setting is at a bound, and the undone move took it away from there by too little to change its
  value, it stays free. Every other setting whose pull isn't 0 is held instead.
- A move that's kept, or that changes no value, ends the row but releases nothing. A round with no move
  leaves the row as it is.
- A held setting doesn't move, and those pairs don't count in its slope or p-value. `held()` is in the
  order declared.
- A *release* frees every held setting, starts the row afresh and restores halved nudges. It comes after
  every 20th round (whose move is in no row), whenever holds leave no setting that can be tried at two
  values, and with a revision that changes anything.

### Revisions
- Settings are matched by name, and signs and values then follow the new order. A new name begins at its
  start, and one that's left out is forgotten. Options that are passed replace all of the old ones.
- With new bounds, a new scale or a new `multiple_of`, a setting's slope, p-value and added-up small
  steps begin afresh. A value outside its new bounds goes to the nearest one that's allowed.
- The noise, the ids, the count of rounds and the shrinking of steps and nudges carry on.
- A revision that differs from the run in nothing but starts is accepted at any moment, and changes
  nothing. A new order, nudge or option is a difference, and a bound of -0 in place of 0 isn't.
- Any other is accepted unless one of these applies. They're tried in order, and each but the third
  names the first such setting in the new list.
  1. `:duplicate_name`.
  2. `:changed_kind`, between real and whole.
  3. `:not_between_rounds`, if a move awaits confirmation or the round has a pair that wasn't abandoned.
     Right after `:stayed`, `:kept` or `:undone` is always between rounds.
  4. `:not_a_multiple`, if a value is within its new bounds but isn't a multiple of its new
     `multiple_of`.

### Saves
- A save is ASCII, whatever the settings are named, and doesn't keep growing. Unicode's whitespace
  around it is ignored.
- `Tuner.resume` fails with `:not_a_save`, `:unknown_version`, `:damaged` if the text was cut short or
  changed, or `:impossible_run` if it was forged. The version is read before the checksum, so a digit
  there that's changed to an unknown version is refused as such.
- A save isn't secret or signed, so a forged one is accepted if its run keeps the rules above and its
  numbers are in range. One that has used over half of the 2^56 ids is refused, since it could run out.
- Every save is written as version 2. A version 1 save is read with a `multiple_of` of 1 where it has
  none, and goes on by today's rules at once. Its pairs that are out may get new trials, and the scores
  that its round already has count as scores of those. Its slopes so far aren't worked out again.
