# Notes

## Rules that must always hold
1. Each station that's connected to an entrance has exactly one position, so every loop closes.
   Joined names are one such station. Where the `*same` lines stand, and their order, moves nothing
   beyond rounding.
2. A fixed entrance never moves.
3. Every reading is counted once: as used, as excluded by the surveyor, or as not connected to an
   entrance. The reading on an `*exclude` line has no effect on the map.
4. Each station is where least squares puts it from the separate readings, as they were written, so
   the less certain ones take more of a loop's error. Writing two on one line, taking several as a
   leg, or suspecting one moves nothing.
5. If reversing one leg's readings together, or one reading of a disagreeing leg, would explain a
   listed loop that misses badly, the report says which. A reversal that's named with only a cave's
   first entrance fixed is still named when more are fixed, wherever they're put.
6. Readings that disagree are never averaged without a warning, even where there's no loop.
7. Adding an exact backsight or repeat after a leg's only reading changes neither the length
   surveyed, nor which loops are listed, nor their misses and allowances, beyond rounding. A repeat
   under a finer `*accuracy` isn't an exact one.
8. Apart from README.md's limits, a wall on the plan is dashed where it runs beneath another passage
   or a chamber, and nowhere else, and passages that have parted underground look like one in neither
   picture. On the plan, a straight passage with no shaft is never dashed beneath itself, or walled
   off.
9. A picture never replaces the notebook that's being read, nor any other file unless that's empty or
   begins with `<svg`.
10. A line that makes no sense is never skipped in silence.

## Other rules

### The notebook
- A tape or a wall's distance is at most 100 km, a coordinate at most 100,000 km, and the length in
  `*accuracy` from 1 mm to 100 m. A reading can't go from a station to itself.
- Invisible characters, such as a byte-order mark, are ignored except in the title. Any kind of
  space parts two words, and an accent is the same however it's typed.
- A station's first spelling settles its capitals, even if its line is refused for something else.
  A reading from `A1` to `a1` is refused too. Capitals are paired as Unicode does by default, so `ß`
  isn't `ss`, and Turkish `İ` isn't `i`.
- The last `*title` counts.
- An excluded reading needs two stations and something after them, which isn't checked.
- On a line with a backsight, one `-` will do for the compass if both slopes are vertical, however
  they're written.
- A refused `*same` line joins nothing. Its first two names are checked for `-` and capitals before
  anything else, and settle a spelling like any others. A reading or `*entrance` line that's refused
  still names its stations for `*same`. `same A B` is told that it needs a star.
- If joining names makes a reading go to its own station, or gives a station a second `*entrance` or
  `*walls` line, it's that line which is refused, with the name as it's written there.
- A `*walls` line's station has to be named above by any of its names, and a `*same` line doesn't
  count for that.

### The report
- A reading's expected error is the square root of `length² + (tape × angle)²`, from `*accuracy`
  with the angle in radians. It's taken to be the same in every direction.
- A leg has its first reading's place in the order. Its length is the plain mean of its tapes, in
  which a backsight's tape counts for both its readings.
- For a disagreeing leg, the report gives the pair of readings that's most metres over, or the
  earliest such.
- A disagreeing leg's suspects that would spoil a loop come last. Otherwise they go by most loops
  closed, smallest gap as printed, earliest reading, and then compass, slope, stations.
- The loops that begin the list are chosen to have small allowances. One that's listed after those,
  for a cave's first entrance alone, is numbered, counted, marked and weighed for "explains" and
  "would spoil" like any other.
- A leg's readings are reversed together in any way that one of them could be.
- A loop's suspects that would spoil a loop that closes come last. Otherwise they go by most loops
  explained, and then by the smallest miss left.
- Readings that are excluded or not connected are listed.
- `--stations` lists stations in the order that they're first named, but those that only excluded
  readings name come last.

### Both pictures
- A bad loop is orange. Its suspects are red, except those that would spoil another loop or that
  explain fewer loops than the best.
- The warning counts disagreeing legs, and the key explains their colour. Such a leg gets a cross in
  its colour if its two stations are drawn too near to show it, as a shaft's are on the plan.
- A leg has the walls of all its readings, each facing as it was taken. Reading it again makes no
  loose end, and doesn't round off a dead end.
- A wall that wasn't measured is drawn 0.5 m away. A station that's measured twice takes in both.
- A vertical reading's left and right face the way of the station's first reading that isn't
  vertical, under any of its names, even if the vertical one has a compass.
- A label is left out if there's no room for it. The scale is at least 6 pixels to the metre, so a
  large cave gets a large page.
- The plan is saved first, and stays if the side view is then refused, as it is if `--plan` and
  `--side` name one file. A file that can't be read isn't replaced.

### The plan
- Where there's no more than 1 cm of rock between two passages, they're drawn open to each other.
- A shaft is part of its top's level even if a loop leaves it leaning. A junction at one of its ends
  opens the other end only if there's no rock between its two rooms.
- A leg whose length is 0, or whose readings cancel on the plan, doesn't stop a passage from leading
  steadily away, unless it's a shaft. A leg between two of the passage's stations leads away too,
  even if they're equally far.
- A leg that doubles back over or under one of a station's legs doesn't lead away from that station,
  even if it's so long that it ends farther off than it began.

### The side view
- Each loop is cut, and the loose end says which station it goes on to. Caves that aren't joined are
  set side by side.
- Two passages are apart where their centre lines are farther from each other than half their two
  widths there. Within a station's room, that room counts too.
- If two passages that are apart overlap at one level, the later one is dashed. A shaft's height
  counts as its top's.
