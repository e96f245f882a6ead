# Reviews

## 2027-01-09, at 9c57ddc
No bug found.

### What I tried
All of it went through a separate program that imports the package.
- 2,000 random runs against a model of NOTES.md that I wrote, with multiples on both scales, bounds
  that aren't multiples, ties, crashes, holds, abandoned pairs, repeated and shuffled scores, revisions
  and restarts. Every trial, outcome, slope and p-value agreed. 361 of the runs were stopped early,
  where rounding could fairly go either way.
- 150,000 pairs with the widest and narrowest ranges, `multiple_of` up to 2^63 - 1, and absurd nudges,
  options and scores, with a restart after each. No value was out of bounds or not a multiple, there
  was no NaN or panic, and no save was refused.
- 200,000 saves, spliced or overwritten and given the right checksum. Each was refused, or went on
  without a panic.
- 300 runs beside the release before `multiple_of`, resuming its saves along the way. Every answer was
  the same.
- Tuning to known best values, in multiples and not. Settings with no effect were named 16 times in 760.
- README.md's two programs, killing the second as it ran, and cutting its save short.
- 100,000 settings restart and revise in 0.1 s, and a round of 40,000 pairs takes 1.4 s.

### For the owner to decide
These follow README.md or NOTES.md, but could hurt a user. The worst is first. All minimize, with the
default nudge and options, unless they say otherwise. A dial is a real setting from 0 to 1.

1. **A setting whose best value is near a bound is tuned away from it, toward the bound.** NOTES.md
   says that a nudge stops at a bound, but nothing warns of this result. The scores here aren't
   lopsided, and each run starts at the best value, so it should stay about there.
   - A dial starts at 0.06, and scores ((x - 0.06)/0.1)², with noise 0.01. After 3,000 pairs, all 20 runs
     had `confirmed()` near 0.02, which scores about 15 times the noise worse than the start. That's
     worse than after 600 pairs. With a nudge of 0.03, all 20 stayed at 0.06.
   - Threads run from 1 to 64, start at 5, and score ((t - 5)/8)², with noise 0.1. After 600 pairs, 18
     runs of 20 had 1 thread, and the others had 2.
   - The ticket's block starts at 8192, and scores ((block - 8192)/32768)², with noise 0.01. After 600
     pairs, all 20 runs had 4096.

   Should the tuner correct for this, or should README.md advise a smaller nudge near a bound?
2. **A rollback can't read the run, and is told that it's forged.** The release before `multiple_of`
   refuses today's saves as `:impossible_run`, even if every `multiple_of` is 1. README.md says that
   this means a forgery, so a user may throw away days of trials. Only NOTES.md mentions it.
3. **An older save takes a late score for the wrong trial.** I saved, sent out pair 6 as 0.65 and 0.35,
   resumed that save, and drew the other sign. The first pair 6's scores, 6.5 and 3.5, were accepted.
   With `pairs_per_move` 1, the dial then moved the wrong way, to 0.65, with a slope of -10 and not 10.
   README.md warns of this, but nothing detects it.
4. **Many lopsided settings still stall the rest.** Twenty dials start at 0.2, with a mean loss of 0.36
   from (x - 0.8)². Each lopsided setting runs from 1 to 32, starts at 20 and adds 64/t + t, and the
   noise is 0.001. After 3,000 pairs the loss was about 0.07 beside five of them, 0.2 beside eight and
   0.35 beside twelve.
5. **A very flaky machine spoils a run.** Eight dials start at 0.5, and score the sum of (x - 0.2)², with
   noise 0.01. If half of the trials crash at random, 1,000 pairs take that from 0.72 to a median of
   0.14, and at worst 0.36. If a quarter do, it's about 0.001 at worst.

The other gaps that they name did as they say: a start where every trial crashes, a made-up score for
a crash, single games as confirmations, a nudge too small for a float, and options out of range.

## 2027-01-09, at 2ed1379
One bug found. This review looked where the one above didn't.

All runs minimize, with the default nudge and options, unless they say otherwise. A dial is a real
setting from 0 to 1, and a switch is a whole one from 0 to 1. The dials' *loss* is the sum of
(x - 0.2)² at `confirmed()`.

### Bug: `influences()` can give a slope far smaller than every pair measured
**Input.** A dial x starts at 0.5. Every sign is true, and each trial scores -x, with no noise. Pair 32
gives `:kept`, and the slope is -1. Now revise x to run from 0 to 100. Pairs 33 to 40 each try 15.7229
and 0, and score -15.7229 and 0.

**Right answer.** The slope after pair 40 is -100. It began afresh at the revision, and all eight pairs
since then measured exactly that. SPEC.md says that a slope is estimated from each pair and averaged,
README.md calls it the "average slope", and NOTES.md says that it's the change across the declared
range. No pair here is an outlier, and none of the three pages limits what a pair adds to a slope.

**What it did.** It gave -5.72, with no warning. After four more rounds, it gave -81.1.

It also happens in these runs:
- Eight dials start at 0.5, and are tuned for 1,000 pairs with noise 0.01. A revision then adds a
  switch that adds 5 to the score when it's on. After its first round, the switch's slope was from 0.07
  to 0.17 in 20 runs, and should be about 5.
- With no revision, and for the whole run: eight dials start at 0.5, beside a switch that starts on,
  and adds 100 when it's off. There's no noise. In four runs of 5,000 pairs, every pair that tried the
  switch both ways measured a slope from -101.4 to -98.6. The slope that was shown was from -83.9 to
  -82.0.

### What I tried
All of it went through separate programs that import the package.
- Slopes against known answers, across revisions, holds and crashes.
- Switches beside dials, and crashes that depend on the settings.
- 6,000 random runs, each beside copies that should agree with it: maximizing the negated scores,
  swapping signs and sides, adding a pinned setting and reversing the declarations. They agreed, except
  that reversing could change which setting was held. That was only in rounds of 4 nudges or fewer,
  where pulls often tie, and never in rounds of 12.
- Scores that drift, favor one side, are coarsely rounded, have heavy tails or sit on top of 1e9. Eight
  dials were tuned each time, and settings with no effect were named 65 times in 2,400.
- A development build beside an optimized one. The saves of 3,000 runs were the same.
- `stet release` of README.md's second program, and restarting it with edited declarations.
- A save that's doubled, has text before it or is a setting's name, a tuner with no settings, a run of a
  million pairs (1.2 s), and abandoning a round of 10,000 (0.3 s).
- Building or editing a `Setting`, and reading or decoding a `Tuner`, from outside. None compiles.

I didn't try a JavaScript or Wasm build.

### For the owner to decide
These follow README.md or NOTES.md, but could hurt a user. The worst is first. The noise is 0.01, and
each figure is from 20 runs.

1. **One switch that matters a lot untunes the other settings, even if it's already right.** Eight
   dials start at their best, 0.2. A switch starts on, and adds 10 when it's off. After 3,000 pairs the
   loss had gone from 0 to a median of 0.087, and at worst 0.19. With the switch pinned, it was 0.0002.
   It's about the same, 0.076, if the switch starts off and every trial with it on crashes. README.md
   warns of five or more lopsided settings, and here one is enough. Should it advise pinning a switch
   once it's settled?
2. **A run can start from settings that work, and never move.** Nine dials start at 0.5, and a trial
   crashes if the ninth is outside 0.4 to 0.6. Both sides of every nudge then crash, which is a tie, so
   nudges never shrink and nothing is held. After 3,000 pairs, the other eight still had their first
   loss of 0.72. With a nudge of 0.03 for the ninth, it was 0.0002. README.md only says to start from
   settings that run.
3. **A crash that takes two settings can give one a slope with the wrong sign.** Dials x and y start at
   0.5, the score is -x - 0.3y, and a trial crashes if x + y is over 1.2, as with a memory limit. After
   100 pairs, 19 runs said that y matters and had a positive slope for it. The median was 0.68, where
   the truth is -0.3. After 5,000 pairs it was -0.15. If y has no effect on the score, 19 runs named it
   within 1,000 pairs. This follows the rule that a pair with a crash is left out.
4. **README.md's second program can't go on once a setting is added.** Run it, and then declare a
   setting `cache`, and read it in `benchmark`. The saved round's trials have no `cache`, so all 20
   restarts ended with "no setting is named cache", and the revision never took effect. Nothing is
   lost, but README.md doesn't say that `benchmark` has to cope with the old list until the round ends.
