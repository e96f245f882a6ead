# Reviews

## 2027-01-09, at 9c57ddc
No bug found.

### What I tried
All of it went through a separate program that imports the package.
- 2,000 random runs against a model of NOTES.md that I wrote, with multiples on both scales, bounds
  that aren't multiples, ties, crashes, holds, abandoned pairs, repeated and shuffled scores, revisions
  and restarts. Every trial, outcome, slope and p-value agreed. 361 of the runs were stopped early,
  where rounding could fairly go either way.
- 150,000 pairs with the widest and narrowest ranges, `multiple_of` up to 2^63 - 1, and absurd nudges,
  options and scores, with a restart after each. No value was out of bounds or not a multiple, there
  was no NaN or panic, and no save was refused.
- 200,000 saves, spliced or overwritten and given the right checksum. Each was refused, or went on
  without a panic.
- 300 runs beside the release before `multiple_of`, resuming its saves along the way. Every answer was
  the same.
- Tuning to known best values, in multiples and not. Settings with no effect were named 16 times in 760.
- README.md's two programs, killing the second as it ran, and cutting its save short.
- 100,000 settings restart and revise in 0.1 s, and a round of 40,000 pairs takes 1.4 s.

### For the owner to decide
These follow README.md or NOTES.md, but could hurt a user. The worst is first. All minimize, with the
default nudge and options, unless they say otherwise. A dial is a real setting from 0 to 1.

1. **A setting whose best value is near a bound is tuned away from it, toward the bound.** NOTES.md
   says that a nudge stops at a bound, but nothing warns of this result. The scores here aren't
   lopsided, and each run starts at the best value, so it should stay about there.
   - A dial starts at 0.06, and scores ((x - 0.06)/0.1)², with noise 0.01. After 3,000 pairs, all 20 runs
     had `confirmed()` near 0.02, which scores about 15 times the noise worse than the start. That's
     worse than after 600 pairs. With a nudge of 0.03, all 20 stayed at 0.06.
   - Threads run from 1 to 64, start at 5, and score ((t - 5)/8)², with noise 0.1. After 600 pairs, 18
     runs of 20 had 1 thread, and the others had 2.
   - The ticket's block starts at 8192, and scores ((block - 8192)/32768)², with noise 0.01. After 600
     pairs, all 20 runs had 4096.

   Should the tuner correct for this, or should README.md advise a smaller nudge near a bound?
2. **A rollback can't read the run, and is told that it's forged.** The release before `multiple_of`
   refuses today's saves as `:impossible_run`, even if every `multiple_of` is 1. README.md says that
   this means a forgery, so a user may throw away days of trials. Only NOTES.md mentions it.
3. **An older save takes a late score for the wrong trial.** I saved, sent out pair 6 as 0.65 and 0.35,
   resumed that save, and drew the other sign. The first pair 6's scores, 6.5 and 3.5, were accepted.
   With `pairs_per_move` 1, the dial then moved the wrong way, to 0.65, with a slope of -10 and not 10.
   README.md warns of this, but nothing detects it.
4. **Many lopsided settings still stall the rest.** Twenty dials start at 0.2, with a mean loss of 0.36
   from (x - 0.8)². Each lopsided setting runs from 1 to 32, starts at 20 and adds 64/t + t, and the
   noise is 0.001. After 3,000 pairs the loss was about 0.07 beside five of them, 0.2 beside eight and
   0.35 beside twelve.
5. **A very flaky machine spoils a run.** Eight dials start at 0.5, and score the sum of (x - 0.2)², with
   noise 0.01. If half of the trials crash at random, 1,000 pairs take that from 0.72 to a median of
   0.14, and at worst 0.36. If a quarter do, it's about 0.001 at worst.

The other gaps that they name did as they say: a start where every trial crashes, a made-up score for
a crash, single games as confirmations, a nudge too small for a float, and options out of range.
