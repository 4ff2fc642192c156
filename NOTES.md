# Notes

## Open questions
- A ramp is taken to widen evenly into the chamber at its foot, so the chamber's near half slopes up
  with it. A passage that crosses there, above the chamber but below the ramp, is dashed by rule 6,
  which can look like a breach of rule 16. Should a steep ramp be as narrow as its top, like a shaft,
  and from what slope?
- A file is taken for a picture if it begins with `<svg`, so a notebook whose very first word is a
  station called `<svg…` is protected only while it's the one being read. Is that good enough?

## Rules that must always hold
1. Each station that's connected to an entrance has exactly one position, so every loop closes.
2. A fixed entrance never moves.
3. Every reading is counted once: as used, as excluded by the surveyor, or as not connected to an
   entrance. An excluded reading has no effect on the map.
4. If reversing one leg's readings together, or one reading of a disagreeing leg, would explain a
   loop that misses badly, I'm told which. The map still uses the readings as I wrote them.
5. A loop's error is spread over its readings, and the less certain ones take more of it.
6. On the plan, a wall is dashed where it runs beneath another passage, and nowhere else. A rounded
   end is open to a passage that leads steadily away from its station, so neither is beneath.
7. No notebook is ever replaced by a picture, whichever one is being read, and a line that makes no
   sense is never skipped in silence.
8. A reversal that's named with only a cave's first entrance fixed is still named when I fix more,
   wherever I put them.
9. On the plan, a straight passage with no shaft is never dashed beneath itself, or walled off.
10. Each station is where least squares puts it from the separate readings. Writing two on one line,
    or taking several as a leg, moves nothing.
11. Readings that disagree are never averaged without my being told, even where there's no loop.
12. Adding an exact backsight or repeat after a leg's only reading changes neither the length
    surveyed, nor which loops are listed, nor their misses and allowances, beyond rounding.
13. Names that I've joined are exactly one point on the map, with no error spread between them.
14. Where I put the `*same` lines, and their order, moves nothing beyond rounding.
15. A notebook without `*same` gives the same report and pictures as if there were no such command.
    So a reading can start from a station called `same`.
16. On the plan, a passage is never dashed beneath a chamber that lies below it.
17. Passages that have parted underground never look like one, beyond the limits in README.md.

## Other rules
- A refused `*same` line joins nothing. Its first two names are checked for `-` and capitals before
  anything else, and settle a spelling like any others. A reading or `*entrance` line that's refused
  still names its stations for `*same`. `same A B` is told that it needs a star.
- If joining names makes a reading go to its own station, or gives a station a second `*entrance` or
  `*walls` line, it's that line which is refused, with the name as it's written there.
- A `*walls` line's station has to be named above by any of its names, and a `*same` line doesn't
  count for that. Its walls face the way of the station's first reading under any name.
- A line with a backsight is two readings with one tape, and its walls belong to the first. It needs
  a slash in both the compass and the slope, but one `-` will do for the compass if both slopes are
  vertical, however they're written. An excluded line counts as one reading.
- All the used readings between two stations are one leg, with the first one's direction and place
  in the order. It leads to their mean, weighted as in the adjustment. Loops are made of legs.
- A leg disagrees if two of its readings end farther apart than three times the root of their summed
  squared expected errors. The report gives the pair that's most metres over, or the earliest such.
- A disagreeing leg's suspects are the reversals of one reading that would make it agree. Those that
  would spoil a loop come last. Otherwise they go by most loops closed, smallest gap as printed,
  earliest reading, and then compass, slope, stations.
- A station with no way to an entrance gets no position and isn't drawn. Its readings are listed.
- A loop misses badly if it's out by more than three times its legs' expected error. A leg has that
  of its surest reading, so a repeat under a finer `*accuracy` isn't an exact one for rule 12.
- Three reversals are tried: a compass that's 180 degrees out, a slope with the wrong sign, and both
  at once, which is the two stations swapped. A leg's readings are reversed together in any way that
  one of them could be. A reading of a leg that agrees isn't tried alone.
- Only the listed loops are judged.
- `1` and `01` are two stations. A reading can't start from a station called `entrance`, or by any
  other command's name but `same`, since that looks like a command without its star.
- The side view compares two passages only at the ends of their overlap.
- A reading's expected error is the square root of `length² + (tape × angle)²`, from `*accuracy`
  with the angle in radians. It's taken to be the same in every direction.
- A way from one entrance to another counts as a loop. The list begins with as many loops as it
  takes to make up all the others, and they're chosen to have small allowances.
- A loop that's listed after those, for a cave's first entrance alone, is numbered, counted, marked
  and weighed for "explains" and "would spoil" like any other.
- A suspect that would spoil a loop that closes is listed last. Before that come those that explain
  the most loops, and then those that leave the smallest miss.
- The pictures mark a bad loop in orange. They mark its suspects in red, except those that would
  spoil another loop or that explain fewer loops than the best.
- A disagreeing leg is orange, or red if it has a suspect that spoils no loop or a loop marks it red.
  The pictures' warning counts these legs, and the key explains their colour. One that's too short
  to see, such as a shaft on the plan, gets a cross in that colour.
- A leg is drawn once, with the walls of all its readings, each facing as it was taken. It's a shaft
  if any of them is vertical. Reading it again makes no loose end, and doesn't round off a dead end.
- A tape or a wall's distance is at most 100 km, a coordinate at most 100,000 km, and the length in
  `*accuracy` from 1 mm to 100 m. A reading can't go from a station to itself.
- Invisible characters, such as a byte-order mark, are ignored except in the title. Any kind of
  space parts two words, and an accent is the same however it's typed.
- A station's first spelling settles its capitals, even if its line is refused for something else.
  A reading from `A1` to `a1` is refused too. Capitals are paired as Unicode does by default, so `ß`
  isn't `ss`, and Turkish `İ` isn't `i`.
- A station can be fixed only once, and have only one `*walls` line. The last `*title` counts.
- An excluded reading needs two stations and something after them, which isn't checked.
- `--stations` lists stations in the order that they're first named, but those that only excluded
  readings name come last.
- The length surveyed is the sum of the legs' lengths, and each is the plain mean of its tapes. A
  backsight's tape counts for both its readings.
- A wall that wasn't measured is drawn 0.5 m away. A station that's measured twice takes in both.
- A vertical reading's left and right face the way of the station's first reading that isn't
  vertical, even if it has a compass. Any other reading faces its compass, even with a tape of 0.
- On the plan, a passage is beneath another if its ceiling is over 1 cm below the other's floor.
  Otherwise they're drawn open to each other.
- On the plan, two legs that meet are open to each other wherever the distance along each is no more
  than that from their station to its farthest left or right wall. Past that, their heights decide.
  A shaft's other end is open in this way only if there's no rock between its two rooms.
- On the plan, a shaft is as wide as its top, and is part of that level, even if a loop leaves it
  leaning. The room at its foot has its own heights and tint, even if its walls weren't measured.
- A leg whose length is 0, or whose readings cancel on the plan, doesn't stop a passage from leading
  steadily away, unless it's a shaft. A leg between two of the passage's stations leads away too,
  even if they're equally far.
- A chamber's sides are opened only at a junction, and a ramp that's surveyed again with other
  stations is another route, which rule 9 doesn't cover.
- A leg that doubles back over or under one of a station's legs doesn't lead away from that station,
  even if it's so long that it ends farther off than it began.
- In the side view, each loop is cut, and the loose end says which station it goes on to. Where
  passages overlap but are apart underground, even two from one junction, the lower is dashed, or
  the later one if they're level. A shaft's height counts as its top's. Caves that aren't joined are
  set side by side.
- In the side view, two passages are apart where their centre lines are farther from each other than
  half their two widths there. Within a station's room, that room counts too.
- A label is left out if there's no room for it. The scale is at least 6 pixels to the metre, so a
  large cave gets a large page.
- The plan is saved first, and stays if the side view is then refused, as it is if `--plan` and
  `--side` name one file. A file that can't be read isn't replaced.
