# Notes

## Open questions about the spec
- **What is a setting's "scale"?** It could be linear or logarithmic, or the size of a useful nudge.
  A setting declares both, as `scale` and `nudge`.
- **What is a confirmation trial compared with?** Here it's a pair too: the moved settings against a
  fresh trial of the previous ones, since an old score may have drifted.
- **When does a confirmation fail?** Here, when the move scores worse by more than `tolerance` times
  the measured noise. So a tie passes, and so does a loss that noise could explain. A `tolerance` of
  0 undoes every move that scores worse.

## Rules that must always hold
1. No trial, and no current setting, is ever outside the bounds that I declared.
2. My whole-number settings always get whole values.
3. A pair changes nothing until both of its scores have arrived.
4. No pair counts twice, however often or late I report it.
5. A move that fails its confirmation leaves me with exactly the settings that I had before.
6. A call that's refused changes nothing.
7. The tuner never gets stuck: it either has a pair for me, or is waiting for a score that I owe.
