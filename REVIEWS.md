# Reviews

## 2027-01-08, at 63c8d3a
I found two bugs, both in the plan's dashes, and none in the positions, the report or `*same`.

### What I tried
All of it was on the built program.
- 1,500 random caves with `*same`, backsights, several entrances and extreme tapes and accuracies.
  Every position matched an exact least-squares solver. The report and both pictures matched those
  of the same notebook renamed by hand.
- 5,000 caves with one reversal. No exact backsight changed a loop, and no second entrance hid a
  reversal that had been named.
- 12,000 straight passages with uneven walls and slopes, and most of them again with a faulty
  backsight or slight bends. None was dashed or walled off.
- Odd numbers and names, markup in names and titles, a notebook that's empty, doubled or cut short,
  the report piped back in, and saving over the notebook through links and /dev/stdin. None panicked
  or changed the notebook.
- 100,000 readings joined only by `*same`, 40,000 shots to named wall stations, and a maze of 8,192
  junctions on eight levels. No run took ten seconds.
- Shafts, chambers and passages that double back, by looking at the pictures.

### Bug 1: a passage that doubles back under a wide one isn't dashed, and loses its walls

    *entrance 1 0 0 100
    *walls 1 5 5 2 0
    1 2 30  90   0  5 5 2 0
    2 3 20 270 -60

**Right answer.** Station 3 is 17 m straight below the floor of the passage from 1 to 2, so the walls
around it should be dashed. SPEC.md and rule 6 say so, and README.md says that a passage is dashed
"where it runs under the legs themselves, as when it doubles back".

**What it did.** `--plan` has no dash at all. The lower passage has no walls, and its centre line is
solid, so station 3 seems to stand on the upper passage's floor. The dashes do appear if the same
upper passage is read as two legs, `1 x 29 90 0 5 5 2 0` and `x 2 1 90 0 5 5 2 0`. README.md says that
the tests' model allows a passage's width at a junction, but no rule makes that exception.

An upper passage can lose its walls too. With `1 2 40 90 0` and `2 3 28 270 -45 10 10 2 0` and
`3 4 25 180 0`, half of the crawl from 1 to 2 is drawn open to the ramp and chamber under it, through
as much as 17 m of rock.

### Bug 2: a passage above a chamber is dashed as if beneath it, if a shaft rises from the chamber

    *entrance 1 0 0 100
    1 2 20 90 0  10 10 2 0
    2 3 20 90 0
    *entrance 5 27 -20 110
    5 6 40 0 0
    2 7 12 - up

**Right answer.** The passage from 5 to 6 should be solid, since only lower passages are dashed
(SPEC.md, rule 6). It's 8 m above the chamber's ceiling, and passes 7 m from a shaft whose top is 1 m
wide, so nothing lies over it. Without the last line, it is solid.

**What it did.** `--plan` dashes that passage for about 14 m, as "hidden by another passage". The whole
chamber, 20 m across, is painted over it with a solid wall, in the tint for 112 m, though it was
measured at 100 to 102 m. NOTES.md says that a shaft is drawn at the level of its top, but here the
chamber at its foot is too, which turns the levels upside down.

A pitch down into a chamber does the same: try `2 3 40 - down 10 10 3 0`, with the other passage at
90 m. If that pitch is read as `90 -89`, the passage is instead drawn open to the chamber 27 m below.

### For the owner to decide
README.md already gives the first three as limits.
- **Unlisted loops.** A ladder of ten 5 m squares, with 5.7 m tapes all along one side, has "0 missing
  badly". Its rim is 7.00 m out, with 1.92 m allowed. This rarely hides a reversal: of 2,581 that put
  some loop over 5% past its allowance, one went unnamed, at 1.3 times the allowance.
- **`01` for `1`** left a loop open, and a compass that was 90 degrees out got no warning.
- **A ramp out of a chamber's side** has a solid wall across it, so a way on can look closed.
- **A swapped line with a backsight isn't named if another line reads its leg properly.** After
  `a b 10 90/270 0/0`, the line `b a 10 90/270 0/0` is reported as disagreeing, but "No one reversed
  reading would explain it", even on a loop. It's one slip, but it counts as two readings.
- **A suspect shaft hardly shows on the plan.** With `1 2 20 90 0`, `2 3 10 - up`, `3 4 20 0 0` and
  `4 1 30 225 19.5`, the shaft is the first suspect, but gets only a red dot and name. The second
  gets a thick red line. Only a disagreeing leg gets a cross.
- **`Entrance 3 20 0 5`, with a capital and no star, is taken as a reading.** It adds a station and
  20 m of passage with no warning, and station 3 isn't fixed. In small letters it's refused.
- **Another notebook can be overwritten.** `--plan trip*.cave`, with the picture's name forgotten and
  two such files, replaces the first with the second's plan, and exits with 0. Only the notebook
  that's being read is protected.
