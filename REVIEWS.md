# Reviews

## 2027-01-08, at 63c8d3a
I found two bugs, both in the plan's dashes, and none in the positions, the report or `*same`.

### What I tried
All of it was on the built program.
- 1,500 random caves with `*same`, backsights, several entrances and extreme tapes and accuracies.
  Every position matched an exact least-squares solver. The report and both pictures matched those
  of the same notebook renamed by hand.
- 5,000 caves with one reversal. No exact backsight changed a loop, and no second entrance hid a
  reversal that had been named.
- 12,000 straight passages with uneven walls and slopes, and most of them again with a faulty
  backsight or slight bends. None was dashed or walled off.
- Odd numbers and names, markup in names and titles, a notebook that's empty, doubled or cut short,
  the report piped back in, and saving over the notebook through links and /dev/stdin. None panicked
  or changed the notebook.
- 100,000 readings joined only by `*same`, 40,000 shots to named wall stations, and a maze of 8,192
  junctions on eight levels. No run took ten seconds.
- Shafts, chambers and passages that double back, by looking at the pictures.

### Bug 1: a passage that doubles back under a wide one isn't dashed, and loses its walls

    *entrance 1 0 0 100
    *walls 1 5 5 2 0
    1 2 30  90   0  5 5 2 0
    2 3 20 270 -60

**Right answer.** Station 3 is 17 m straight below the floor of the passage from 1 to 2, so the walls
around it should be dashed. SPEC.md and rule 6 say so, and README.md says that a passage is dashed
"where it runs under the legs themselves, as when it doubles back".

**What it did.** `--plan` has no dash at all. The lower passage has no walls, and its centre line is
solid, so station 3 seems to stand on the upper passage's floor. The dashes do appear if the same
upper passage is read as two legs, `1 x 29 90 0 5 5 2 0` and `x 2 1 90 0 5 5 2 0`. README.md says that
the tests' model allows a passage's width at a junction, but no rule makes that exception.

An upper passage can lose its walls too. With `1 2 40 90 0` and `2 3 28 270 -45 10 10 2 0` and
`3 4 25 180 0`, half of the crawl from 1 to 2 is drawn open to the ramp and chamber under it, through
as much as 17 m of rock.

### Bug 2: a passage above a chamber is dashed as if beneath it, if a shaft rises from the chamber

    *entrance 1 0 0 100
    1 2 20 90 0  10 10 2 0
    2 3 20 90 0
    *entrance 5 27 -20 110
    5 6 40 0 0
    2 7 12 - up

**Right answer.** The passage from 5 to 6 should be solid, since only lower passages are dashed
(SPEC.md, rule 6). It's 8 m above the chamber's ceiling, and passes 7 m from a shaft whose top is 1 m
wide, so nothing lies over it. Without the last line, it is solid.

**What it did.** `--plan` dashes that passage for about 14 m, as "hidden by another passage". The whole
chamber, 20 m across, is painted over it with a solid wall, in the tint for 112 m, though it was
measured at 100 to 102 m. NOTES.md says that a shaft is drawn at the level of its top, but here the
chamber at its foot is too, which turns the levels upside down.

A pitch down into a chamber does the same: try `2 3 40 - down 10 10 3 0`, with the other passage at
90 m. If that pitch is read as `90 -89`, the passage is instead drawn open to the chamber 27 m below.

### For the owner to decide
README.md already gives the first three as limits.
- **Unlisted loops.** A ladder of ten 5 m squares, with 5.7 m tapes all along one side, has "0 missing
  badly". Its rim is 7.00 m out, with 1.92 m allowed. This rarely hides a reversal: of 2,581 that put
  some loop over 5% past its allowance, one went unnamed, at 1.3 times the allowance.
- **`01` for `1`** left a loop open, and a compass that was 90 degrees out got no warning.
- **A ramp out of a chamber's side** has a solid wall across it, so a way on can look closed.
- **A swapped line with a backsight isn't named if another line reads its leg properly.** After
  `a b 10 90/270 0/0`, the line `b a 10 90/270 0/0` is reported as disagreeing, but "No one reversed
  reading would explain it", even on a loop. It's one slip, but it counts as two readings.
- **A suspect shaft hardly shows on the plan.** With `1 2 20 90 0`, `2 3 10 - up`, `3 4 20 0 0` and
  `4 1 30 225 19.5`, the shaft is the first suspect, but gets only a red dot and name. The second
  gets a thick red line. Only a disagreeing leg gets a cross.
- **`Entrance 3 20 0 5`, with a capital and no star, is taken as a reading.** It adds a station and
  20 m of passage with no warning, and station 3 isn't fixed. In small letters it's refused.
- **Another notebook can be overwritten.** `--plan trip*.cave`, with the picture's name forgotten and
  two such files, replaces the first with the second's plan, and exits with 0. Only the notebook
  that's being read is protected.

## 2027-01-08, second review, at c619389
I looked where the first review didn't, and found three more bugs, all in the pictures. They're
numbered on from its two, which are still open. I found none in the report.

### What I tried
All of it was on the built program.
- The side view, the way that walls face, the tints and the marks, by looking at the pictures.
- 3,000 caves with noisy readings, a declination and one reversal. Every printed miss, length and
  allowance matched my own sums. All 2,260 bad loops named the true reversal, and 2,228 put its line
  first. Each of the 2,968 suggested changes, once made, closed its loop with just the miss promised.
- 1,500 caves, each moved to large coordinates, turned and mirrored, comparing the lengths of solid
  and dashed wall in both pictures. 36 of the 9,000 comparisons differed by over 1.5 m. One was two
  walls that all but coincide. The rest had a shaft, and fit the first two items for the owner below.
- Branching caves of 50,000 stations, a spiral of 2,000 legs, a deep series of shafts and one loop of
  50,000 legs. None took ten seconds. Two slower cases are below.
- Characters that XML forbids, `-` and options given as file names, other spellings of the notebook's
  path, a missing folder and a report sent to a full disk. Each was handled or refused.

### Bug 3: the side view merges two passages that leave one junction, however far apart they get

    *entrance 1 0 0 100
    1 2 10  90  0  1 1 2 0
    2 3 30  20  0  1 1 2 0
    2 4 25 160 -3  1 1 2 0

**Right answer.** One passage goes north and the other south, and each is 2 m wide. NOTES.md says that
in the side view, "Where distant passages overlap, the lower is dashed". So the way to 4 should be
dashed behind the way to 3, which should keep its floor.

**What it did.** `--side` has no dash at all. The upper passage's floor and the lower one's roof are
left out for 25 m, so they look like one passage, up to 3.3 m high, with a step in its floor. Station
4 seems to be 5 m short of station 3 in that passage, though they're 52 m apart. The picture is right
if the same way is read as two legs, `2 x 1 160 -3 1 1 2 0` and `x 4 24 160 -3 1 1 2 0`. It shows in
examples/otter-pot.txt too, where the walls of the Oxbow and Muddy Crawl begin only at B1 and D1.

### Bug 4: the walls of a reading with a tape of 0 ignore its compass, and can be on the wrong side

    *entrance 1 0 0 100
    1 2 20 180 0
    2 3  0 180 0  8 0 2 0

**Right answer.** README.md says that walls are measured "facing the way that the reading was taken",
and NOTES.md makes an exception only for a vertical reading. This one faces south, so its left wall is
8 m to the east. A tape of 0 is allowed, and the ticket says that the owner has used such readings.

**What it did.** `--plan` draws the chamber 8 m to the west, with no warning. With a tape of 0.01,
it's to the east.

### Bug 5: in the side view, a short disagreeing leg gets no cross if it closes a loop

    *entrance 1 0 0 100
    1 2 30  90 0
    2 3 20   0 0
    3 4 30 270 0
    4 5 18 180 0
    5 1  2 180/180 0/0

**Right answer.** The last line's readings cancel. NOTES.md says that a disagreeing leg "that's too
short to see" gets a cross in its colour. It does on the plan, and in the side view too if that line
is moved above the other readings.

**What it did.** `--side` has no cross. The leg is a red line 0.1 pixels long, so only station 5's red
dot and name show. With the last line written twice, the leg has no suspect and should be orange, and
then nothing at all is drawn in orange.

### For the owner to decide
- **Rounding decides which way some branches are unrolled.** With `1 2 10 30 0`, `2 3 40 30 0` and
  `2 4 30 120 -30`, station 4 is to the left if the entrance is at `0 0 100`, and to the right if it's
  at `4200 7650 100`. The way on from a side shaft is left to rounding too.
- **Walls at the foot of a blind shaft always face north.** After `1 2 20 180 0`, the line
  `2 3 10 180 down 8 0 2 0` puts the left wall to the west, though both compasses say south. NOTES.md
  has no rule for a station whose readings are all vertical.
- **"Stations swapped" can't be acted on for half of a line.** `a b 10 90/90 20/20`, a backsight that
  was written already turned round, is told "stations swapped, leaves 0.00 m". Swapping the line's
  stations leaves the same 20 m. It's the compass and slope on one side of the slashes that must change.
- **`*exclude 2 3 smudged`, on a line of its own, excludes nothing.** The report lists "2 to 3
  excluded", while the real reading from 2 to 3 stays in the map. Without the last word it's refused.
- **An entrance that no reading names gets no warning.** `*entrance 33` for `3` leaves station 3 free.
  It counts as a station, and made a level cave "60.00 m from top to bottom".
- **A lower passage's tint can cover a ramp above it.** Under `1 2 40 90 -40`, from a height of 100 m,
  a passage that crosses 5 m along at 90 m is rightly dashed, but is painted on top.
- **A title of over about 70 characters** runs through the north arrow and off a narrow plan.
- **A piped notebook isn't protected.** `cat cave.txt | tmp/main /dev/stdin --plan cave.txt` replaces
  it, and exits with 0.
- **Two unlikely caves are slow.** The report on one passage of 50,000 legs with 5,000 fixed stations
  takes 48 s, against 0.3 s for a tenth of that. The plan of 3,000 legs from one station takes 16 s.
