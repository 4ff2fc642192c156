# Cave Survey Plan

This command turns a caver's notebook of tape, compass and slope readings into a cave map. It links
the readings to the entrances, and spreads the error around each loop by least squares. If a loop
misses badly, it tests whether one reversed reading would explain that. It prints a report, and saves
a plan and an unrolled side view as SVG, with lower passages dashed where they run beneath others.

## Making a map

This notebook is in examples/badger-hole.txt. It has a loop of three readings, and a shaft.

    *title Badger Hole
    *entrance 1  4200 7650 312   # east, north and height

    # from to  tape compass slope  left right up down
    1 2        12.0    90    -10     1    2    2   1
    2 3         9.1   180      0     1    1    1   1
    3 1        15.0   233      8     1    1    2   0
    3 4         6.0     -   down     3    3    2   0

Build the command with `stet build`, and then run it on the notebook:

    tmp/main examples/badger-hole.txt --plan tmp/plan.svg --side tmp/side.svg

It saves the two pictures, which a web browser can open, and prints this report:

    Badger Hole
    4 stations, 42.10 m surveyed, 8.09 m from top to bottom

    Readings: 4 (4 used, 0 excluded, 0 not connected to an entrance)

    Loops: 1 (1 missing badly)
      Loop 1 MISSES BADLY: 18.04 m out in 36.10 m, with 1.23 m allowed
        1 2 3 1
        One reversed reading would explain it. The likeliest is first:
          line 6  2 to 3  compass 0, not 180  leaves 0.17 m
    Nothing was corrected. Check the readings, and mend or *exclude the wrong one.

The compass on line 6 was probably read from the wrong end. The pictures draw that reading in red, and
the rest of its loop in orange. Nothing is corrected for you, so mend or exclude the line, and run the
command again.

You can leave out either picture, and `--stations` adds every station's position to the report. There's
a larger cave to try in examples/otter-pot.txt.

The command exits with 0 if it made the report, even one with suspects. It exits with 1 if lines of the
notebook make no sense, and names each of them. It exits with 2 for a wrong option, or a file that
can't be read or saved.

A picture replaces a file only if that's empty or begins with `<svg`. Otherwise the command leaves the
file alone, prints no report, says that a picture would overwrite it, and exits with 2. A picture can
also go to a pipe, a device or `/dev/stdout`.

## Writing a notebook

Each line is a reading or a command, and `#` begins a comment. A reading gives its two stations, and
then its tape, compass and slope. Lengths are in metres and angles in degrees. A slope of `up` or `down`
needs only `-` for its compass.

A reading can end with four distances to the walls, with `-` for one that's missing. They're measured
at the reading's **second** station, facing the way that the reading was taken, even if its tape is 0.

A station's name is any word but `-`, so exclude any shots to a wall. A line is refused if it spells a
station differently from an earlier line only in its capitals. An excluded reading's names aren't
checked, and settle no spelling.

| Command | What it does |
|-|-|
| `*entrance STATION EAST NORTH HEIGHT` | Fixes a station. There can be several entrances. |
| `*exclude READING` | Counts the reading on this line, but leaves it out of the map. To leave out a command, put `#` before it. |
| `*walls STATION LEFT RIGHT UP DOWN` | Gives the walls at a station that's named above, facing the way that its first non-vertical reading was taken. |
| `*same STATION STATION` | Says that two names are one station. |
| `*declination DEGREES` | Is added to the compass in the readings below. East is positive. |
| `*accuracy METRES DEGREES` | Sets the usual error of the readings below. It starts as `0.1 1`. |
| `*title WORDS` | Names the cave. |

### Backsights and repeats

    *entrance a 0 0 100
    a b  12   90/270   0/0     1 2 2 1
    b c   9  180/181   0/0
    c a  15  233/53    0/0
    c d   6     -    down/up
    d c   6.2   -      up

After a slash comes the backsight: a second reading with the same tape, from the second station to
the first. It needs both a compass and a slope, except that a shaft can be `- down/up` or
`-/- down/up`. Any walls belong to the first reading. An excluded line counts as one reading.

All the used readings between two stations are one **leg**, wherever and whichever way they're
written. It's drawn once, and the mean of its tapes counts once in the length surveyed. Every reading
still pulls in the adjustment. But in a loop's allowance, a leg has its surest reading's expected
error, since reading again doesn't cure a badly placed station.

A leg disagrees if two of its readings end farther apart than three times the root of their summed
squared expected errors. They're still averaged, and the report tells you, with or without a loop:

    Legs read more than once: 4 (1 disagreeing)
      b to c DISAGREES on line 3: 18.00 m apart, with 0.79 m allowed
        One reversed reading would explain it. The likeliest is first:
          line 3  b to c  compass 0, not 180  leaves 0.16 m, and closes loop 1
          line 3  c to b  compass 1, not 181  leaves 0.16 m

`leaves` is the widest gap that would be left. The pictures draw a disagreeing leg in orange, or in
red if it has a suspect that spoils no loop, or a bad loop marks it as one.

### A station with several names

    *entrance A1 0 0 100
    A1 A2  12    90  0
    A2 A3   9     0  0
    B1 B2  15.3 233  0
    *same A3 B1
    *same A1 B2   # the bolt at the gate

If two trips gave one rock different names, `*same` makes them one station. Readings to any of its
names meet there, so it can connect a survey, close a loop, or make two readings one leg. The line
can stand anywhere, and isn't a reading. Several can give a station more names, and saying it again
is harmless. Each name has to be in an `*entrance` line or a reading, even an excluded one.

The station is counted and drawn once. The report and the pictures call it by whichever name comes
first in the `*same` lines, and `--stations` adds the others:

    Station   East  North  Height
    A1        0.00   0.00  100.00  entrance, also B2
    A2       12.07   0.07  100.00
    A3       12.11   9.11  100.00  also B1

An `*entrance` or `*walls` line can use any of its names, but like any station it can have only one
of each. A reading between two of its names is refused, so remove or exclude any reading of no length
that you used to join them.

## Reading the report

A loop **misses badly** if its legs end farther from where they should than three times their expected
error. The report then lists its **suspects**, which are the reversals that would bring it within that
allowance.

The report lists enough loops to make up all the others, and counts a way between two entrances as
one. An entrance that's fixed a few metres out makes such ways miss, which could hide a reversal. So
after them come any other loops that would be listed, and miss badly, if only each cave's first
entrance were fixed. A cave is what the used readings join, and its first entrance is the one with
the earliest `*entrance` line. These loops change no position.

## Reading the pictures

Both pictures are tinted by height, from blue at the bottom to sand at the top. The space within a
station's walls is its **room**, and a leg is drawn as the shape that joins two rooms. Two passages are
**open** to each other where no wall is drawn between them.

A leg is a **shaft** if any of its readings is vertical. On the plan, a shaft is as wide as its top, is
part of that level, and is labelled as a pitch. The room at its foot lies at its own heights, and has
their tint.

Two legs that meet on the plan are open to each other as far along as their station's farthest left or
right wall reaches. Past that **junction**, their heights decide.

The **rounded end** that the plan draws past a station is only a guess, so it's open to any passage that
leads steadily away from that station, up or down. Such a passage has no shaft, and each of its stations
is farther from that one, on the plan, than the one before. So a straight passage with no shaft is never
dashed beneath itself, or walled off.

In the side view, two passages are open to each other only where they touch underground. Elsewhere
the lower is dashed where they overlap, even if they come from one junction.

## Limits

### The notebook and files

- A station with no way to an entrance gets no position, and isn't drawn.
- `1` and `01` are two stations, so that slip can leave a loop open with no warning.
- `*exclude 2 3 smudged` on its own line leaves another line's reading from 2 to 3 in the map. Put
  `*exclude` at the start of the reading's own line.
- An `*entrance` that no reading names gets no warning, and counts in the depth.
- A reading can't start from a station called `entrance`, or by any other command's name but `same`,
  since that looks like a command without its star. But `Entrance 3 20 0 5`, with a capital, is taken
  as a reading.
- Any file that begins with `<svg` is taken for a picture. So a notebook whose very first word is a
  station called `<svg…` is protected only while it's the one being read.

### Finding mistakes

- A loop only misses badly past three times its expected error, so a smaller mistake goes unreported.
  Rounding decides a miss that exactly equals its allowance.
- Only the listed loops are judged. A long loop can miss badly while each of the short ones that
  make it up is just allowed, which can hide a stretched tape or a reversal that's barely over.
- Only three slips are tried: a compass that's 180 degrees out, a slope with the wrong sign, and
  swapped stations. A bad loop tries them on one leg at a time, on all its readings together, and on
  each alone only if they disagree.
- "Stations swapped" for half of a backsight line means reversing that half's compass and slope.
- A wholly swapped backsight line isn't named as a suspect if another line reads its leg properly. The
  leg is still reported as disagreeing.

### The plan

- A crawl that leads steadily away from a chamber is drawn open to its rounded end, even if it really
  does run under the chamber's floor.
- Only a chamber's rounded end and its junction are opened whatever the heights. Past those, a passage
  is dashed where it runs under the legs themselves, as when it doubles back, or if it gets under the
  chamber by a shaft or another route. So a ramp that leaves a chamber's side at a slant, or where the
  chamber is still widening, can be partly or wholly walled off.
- A ramp that's surveyed again with other stations is another route, so one survey can be dashed under
  the other's rounded ends.
- A leg that's almost vertical isn't a shaft. If it goes no farther on the plan than half the width of
  its wider end, it's taken to fill all its heights across its whole outline. Any passage that it
  overlaps between those heights is drawn open to it, with no walls or dashes. That happens over a
  chamber at the foot of a pitch that's read as -89, and also at -70 if the leg is 28 m long and the
  chamber 20 m wide. Write `down` or `up` for a pitch.
- Any other leg widens evenly to the room at each end, and slopes across its whole width. So a steep
  ramp widens into the chamber at its foot, whose near half counts as ramp. A passage that crosses above
  the chamber there is dashed if it's lower than the ramp.
- A passage that cuts through a shaft, part of the way down, is dashed beneath its top.
- A leg has one tint, and is painted in the order of its middle height. So a ramp's tint can cover a
  passage above it, or be covered by one below, though the dashes are right.
- Walls at a blind shaft's foot face north.

### The side view

- Two passages are compared only at the ends of their overlap. If they meet just in the middle, one
  is dashed all the way.
- A passage is taken to reach half its width to each side of its centre line. If its stations are
  nearer one wall, it's parted from another that much too early or too late.
- A shaft or a steep leg is as wide as the room at either end, at any height over or under that room.
  So a passage that comes that near to it is drawn open to it.
- If two passages have the very same roof or floor, the dashes are hidden under the solid line.
- A short disagreeing leg that closes a loop can lack the cross that marks such legs elsewhere.
- Rounding decides which way a branch at a right angle unrolls.

### Speed

Speed depends on the cave's shape. With both pictures, 100,000 legs took under 3 seconds as one passage,
and 100 seconds as 5,000 branches piled on one another. A more usual cave of 100,000 stations takes about
ten seconds. These shapes are slow too:

- In a level maze, the passages all land on one another in the side view, which takes about a minute for
  40,000 junctions. Finding that maze's loops takes half a minute if it also has 2,000 roughly surveyed
  ones.
- The plan slows down if one station's walls take in thousands of sloping legs. It takes three seconds
  for 10,000 of them, and four times as long for twice as many.
- The plan of 1,500 shafts that are all straight below one another takes eight seconds.
- Every pair of a leg's readings is compared, so a leg that's read 10,000 times takes about a second,
  and one that's read 50,000 times takes half a minute.

## What's proved

These hold for any notebook, once its text has been read. They're about what the command works out.
Printing and drawing it are only tested, and it isn't proved that the command finishes or never panics.

- Each station that's connected to an entrance gets exactly one position, and no other station gets
  one. An entrance stays exactly where it was fixed.
- Every reading is counted once, and rightly, as used, excluded or not connected.
- All the used readings between two stations are one leg, and are kept just as they were written.
- A leg has its first reading's direction and its surest one's expected error, and leads to the
  weighted mean of where its readings lead.
- A leg is found to disagree just when two of its readings end too far apart. Its suspects are then
  all the reversals of one reading that would make it agree, and no others.
- Each listed loop is unbroken, uses no leg twice, and comes back to its start or runs from one
  entrance to another.
- A leg that lies on any loop of the cave lies on a listed one. Only the listed loops are judged, so
  one that isn't listed could still miss badly.
- A listed loop's miss is how far its legs end from where they should, before any adjustment. Its
  allowance is three times their expected error.
- If a listed loop misses badly, its suspects are all the reversals that would bring it within its
  allowance, and no others. Each reverses one leg, or one reading of a disagreeing leg. A loop that
  closes has no suspects.

These rules and the check of the positions below rest on some arithmetic that's only tested:

- where a reading leads, from either of its stations, and its expected error
- how a reading can be reversed, and what that does to a loop's miss
- comparing a miss with its allowance

Two more rules are proved only in part:

- **Joined names are one station.** It's proved that two names are given the same station name just
  when the pairs from the `*same` lines join them, directly or through others. Reading those pairs,
  choosing the earliest name, and using it on every line are only tested.
- **The plan dashes the lower passage.** Only the comparison of two heights is proved: a passage counts
  as beneath if its ceiling is more than a centimetre below the other's floor, and never unless it's
  below that floor. Choosing those heights, overruling them at a junction or a rounded end, and
  drawing the dashes are only tested.

## What's checked on every run

- Every position is a finite number, and each station that's free to move is at the weighted mean
  of where its readings, as they were written, would put it from its neighbours. That's the
  condition for least squares. It's proved that no report or picture is made from positions that
  fail this check: the command would panic. That they always pass is only tested.

  For rounding, each station may be off that mean by a micrometre, plus 10⁻¹⁵ × the number of used
  readings × (the sum of their tapes + the largest entrance coordinate). That's measured from its
  neighbours, so it isn't a limit on the error across the whole map.
- Before each picture is saved, the command checks that its file isn't the notebook that it's reading,
  and that it would replace nothing but an empty file or a picture. It's proved that no save skips
  either check, and that the command changes files in no other way. That the second check tells files
  apart rightly is only tested, and it can't see what another program writes just after it.

## What's only tested

- A wall on the plan is dashed wherever it runs beneath another passage, and nowhere else. The
  walls of generated caves are read back from the SVG, and compared with a separate model of what
  lies over what, to within 5 cm. In a passage that's nearly a shaft, the model allows any of its
  heights. It takes the rooms' outlines from the program, and like the program takes the passages'
  rounded ends to be level. It insists that one is open to a passage that leads away only where that
  never turns back and no third passage lies. Elsewhere in that end it allows either.
- A passage over the chamber at a shaft's foot is solid, and painted on top.
- In the side view, the lower of two passages from a junction is dashed once they've parted
  underground and not before, and a passage with no junction is never dashed.
- Walls face the compass of any reading that isn't vertical, whatever its tape.
- Straight passages, and ramps that lead out of a chamber's end, have no dashes and no walls across
  them, and a passage that doubles back is dashed.
- `*same` lines, in any place and order, give exactly the positions, report and pictures that renaming
  the stations by hand would, apart from the other names in `--stations`.
- Backsights put each station where the same readings do, one to a line.
- An exact backsight or repeat of a leg's only reading changes neither the length surveyed nor the
  loops, their misses and their allowances.
- A leg has the right length and place in the order. The gaps that are printed for it, and the loops
  that its suspects would close or spoil, match a slow model's.
- An excluded reading changes neither picture.
- The list begins with just as many loops as it takes to make up the others, and much rougher readings
  don't hide a reversal on a loop of careful ones.
- The first entrances' bad loops follow, each once, so a reversal that's named with only those fixed is
  still named with more.
- The notebook is read as it's written, and each line that makes no sense is named.

The order of the suspects, the report's wording, the rest of the plan and the side view are only tested
too.

## Working on the program

`stet prove --thorough` proves the claims, and `stet test --thorough --scripts` runs the tests. SPEC.md
is the owner's brief, and NOTES.md has the rules that a change has to keep.

Start reading at src/main.stet. It has parser.stet read the notebook, and survey.stet work out the
positions, loops and suspects. From those, report.stet, plan.stet and side.stet make the three outputs.
On the plan, plan_outline.stet decides which passages are open to each other and which are dashed.

A module's tests are beside it. Those in dashing.tests, pictures.tests and planted_reversals.tests cover
several modules, and the shared helpers are in caves.tests, measuring.tests and svg_reader.tests.
