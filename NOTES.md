# Notes

## Open questions
- SPEC.md gives each station one position, but nothing fixes a station that isn't connected to an
  entrance. Such a station gets no position and isn't drawn, and its readings are listed.
- SPEC.md doesn't say when a loop "misses badly". Here that's by more than three times the error
  that its readings should add up to.
- SPEC.md doesn't say what a "reversed reading" is. Three slips are tried: a compass that's 180
  degrees out, a slope with the wrong sign, and both at once, which is the two stations swapped.

## Rules that must always hold
1. Each station that's connected to an entrance has exactly one position, so every loop closes.
2. A fixed entrance never moves.
3. Every reading is counted once: as used, as excluded by the surveyor, or as not connected to an
   entrance. An excluded reading has no effect on the map.
4. If reversing one reading would explain a loop that misses badly, I'm told which. The map still
   uses that reading as I wrote it.
5. A loop's error is spread over its readings, and the less certain ones take more of it.
6. On the plan, a wall is dashed where it runs beneath another passage, and nowhere else.
7. My notebook is never overwritten, and a line that makes no sense is never skipped in silence.
