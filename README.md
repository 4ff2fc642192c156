# Cave Survey Plan

Turns tape, compass and slope readings into a cave map. It links the readings to the entrances,
spreads the error around each loop by least squares, and tests whether one reversed reading would
explain a loop that misses badly. It prints a report, and saves a plan and an unrolled side view as
SVG, with lower passages dashed where they run beneath others.

    stet build
    tmp/main examples/otter-pot.txt --plan tmp/plan.svg --side tmp/side.svg

That notebook has a compass that was read from the wrong end, and the report finds it:

    Loop 2 MISSES BADLY: 26.31 m out in 138.18 m, with 2.35 m allowed
      C1 C2 C3 C4 C5 C6 C7 D1 D2 D3 D4 D5 C1
      One reversed reading would explain it. The likeliest is first:
        line 49  D2 to D3  compass 68, not 248  leaves 0.68 m
        line 49  D2 to D3  stations swapped     leaves 2.00 m

Nothing is corrected for you. Mend or exclude the line, and run it again. `--stations` adds every
station's position to the report.

It exits with 0 if it made the report, even one with suspects, with 1 if lines of the notebook make
no sense, and with 2 for a wrong option or a file that can't be read or saved.

A picture replaces a file only if that's empty or begins with `<svg`. Otherwise the command leaves it
alone, prints no report, says `a picture would overwrite trip1.cave` and exits with 2. A picture can
also go to a pipe, a device or `/dev/stdout`.

## The notebook

    *title Badger Hole
    *entrance 1  4200 7650 312   # east, north and height
    *walls 1     1 1 2 0

    # from to  tape compass slope  left right up down
    1 2        10.4   045    -12    0.8  1.2  2  0.5
    2 3        15.0    -    down    2    2    -  1
    3 4         6.2   310     +3
    *exclude 4 5 7.1  1?0      0

Lengths are in metres and angles in degrees. `#` begins a comment. A slope of `up` or `down` needs
no compass. The four distances to the walls are optional, with `-` for one that's missing. They're
measured at the reading's **second** station, facing the way that the reading was taken, even if its
tape is 0.

A station's name is any word but `-`, so exclude any shots to a wall. A line is refused if it spells a
station differently from an earlier line only in its capitals. An excluded reading's names aren't
checked, and settle no spelling.

| Command | What it does |
|-|-|
| `*entrance STATION EAST NORTH HEIGHT` | Fixes a station. There can be several entrances. |
| `*exclude READING` | Counts the reading on this line, but leaves it out of the map. To leave out a command, put `#` before it. |
| `*walls STATION LEFT RIGHT UP DOWN` | Gives the walls at a station that's named above, facing the way that its first non-vertical reading was taken. |
| `*same STATION STATION` | Says that two names are one station. |
| `*declination DEGREES` | Is added to the compass in the readings below. East is positive. |
| `*accuracy METRES DEGREES` | Sets the usual error of the readings below. It starts as `0.1 1`. |
| `*title WORDS` | Names the cave. |

## A station with several names

    *entrance A1 0 0 100
    A1 A2  12    90  0
    A2 A3   9     0  0
    B1 B2  15.3 233  0
    *same A3 B1
    *same A1 B2   # the bolt at the gate

If two trips gave one rock different names, `*same` makes them one station. Readings to any of its
names meet there, so it can connect a survey, close a loop, or make two readings one leg. The line
can stand anywhere, and isn't a reading. Several can give a station more names, and saying it again
is harmless. Each name has to be in an `*entrance` line or a reading, even an excluded one.

The station is counted and drawn once. The report and the pictures call it by whichever name comes
first in the `*same` lines, and `--stations` adds the others:

    Station   East  North  Height
    A1        0.00   0.00  100.00  entrance, also B2
    A2       12.07   0.07  100.00
    A3       12.11   9.11  100.00  also B1

An `*entrance` or `*walls` line can use any of its names, but like any station it can have only one
of each. A reading between two of its names is refused, so remove or exclude any reading of no length
that you used to join them.

## Backsights and repeats

    *entrance a 0 0 100
    a b  12   90/270   0/0     1 2 2 1
    b c   9  180/181   0/0
    c a  15  233/53    0/0
    c d   6     -    down/up
    d c   6.2   -      up

After a slash comes the backsight: a second reading with the same tape, from the second station to
the first. It needs both a compass and a slope, except that a shaft can be `- down/up` or
`-/- down/up`. Any walls belong to the first reading. An excluded line counts as one reading.

All the used readings between two stations are one **leg**, wherever and whichever way they're
written. It's drawn once, and the mean of its tapes counts once in the length surveyed. Every reading
still pulls in the adjustment. But in a loop's allowance, a leg has its surest reading's expected
error, since reading again doesn't cure a badly placed station.

A leg disagrees if two of its readings end farther apart than three times the root of their summed
squared expected errors. They're still averaged, and the report tells you, with or without a loop:

    Legs read more than once: 4 (1 disagreeing)
      b to c DISAGREES on line 3: 18.00 m apart, with 0.79 m allowed
        One reversed reading would explain it. The likeliest is first:
          line 3  b to c  compass 0, not 180  leaves 0.16 m, and closes loop 1
          line 3  c to b  compass 1, not 181  leaves 0.16 m

`leaves` is the widest gap that would be left. The pictures draw a disagreeing leg in orange, or in
red if it has a suspect that spoils no loop, or a bad loop marks it as one.

## Which loops are judged

The report lists enough loops to make up all the others, and counts a way between two entrances as
one. An entrance that's fixed a few metres out makes such ways miss, which could hide a reversal. So
after them come any other loops that would be listed, and miss badly, if only each cave's first
entrance were fixed. A cave is what the used readings join, and its first entrance is the one with
the earliest `*entrance` line. These loops change no position.

## Shafts and junctions

On the plan, a shaft is as wide as its top, and is part of that level. The room at its foot lies at
its own heights, and has their tint. Two legs that meet are open to each other as far along as their
station's farthest left or right wall reaches. Farther along, their heights decide.

In the side view, two passages are open to each other only where they touch underground. Elsewhere
the lower is dashed where they overlap, even if they come from one junction.

## Where a chamber ends

The rounded end that the plan draws past a station is only a guess, so it's open to any passage that
leads steadily away from that station, up or down. Such a passage has no shaft, and each
of its stations is farther from that one, on the plan, than the one before. So a straight passage
with no shaft is never dashed beneath itself, or walled off.

The limit is that a crawl which leads steadily away is drawn open, even if it really does run under
the chamber's floor. And only the rounded end and the junction are opened. Past those, a passage is
dashed where it runs under the legs themselves, as when it doubles back, or if it gets under a chamber
by a shaft or another route. So a ramp that leaves a chamber's side at a slant, or where the chamber
is still widening, can be partly or wholly walled off. A ramp that's surveyed again with other
stations is another route, so one survey can be dashed under the other's rounded ends.

## Limits of the dashes

On the plan:

- A leg that's almost vertical isn't a shaft. If it goes no farther on the plan than half the width of
  its wider end, it's taken to fill all its heights across its whole outline. Any passage that it
  overlaps between those heights is drawn open to it, with no walls or dashes. That happens over a
  chamber at the foot of a pitch that's read as -89, and also at -70 if the leg is 28 m long and the
  chamber 20 m wide. Write `down` or `up` for a pitch.
- Any other leg widens evenly to the room at each end, and slopes across its whole width. So the near
  half of a chamber at the foot of a steep ramp counts as ramp, and a passage that crosses above the
  chamber there is dashed if it's lower than the ramp.
- A passage that cuts through a shaft, part of the way down, is dashed beneath its top.
- A leg has one tint, and is painted in the order of its middle height. So a ramp's tint can cover a
  passage above it, or be covered by one below, though the dashes are right.

In the side view:

- Two passages are compared only at the ends of their overlap. If they meet just in the middle, one
  is dashed all the way.
- A passage is taken to reach half its width to each side of its centre line. If its stations are
  nearer one wall, it's parted from another that much too early or too late.
- A shaft or a steep leg is as wide as the room at either end, at any height over or under that room.
  So a passage that comes that near to it is drawn open to it.
- If two passages have the very same roof or floor, the dashes are hidden under the solid line.

## Other limits

- A station with no way to an entrance gets no position, and isn't drawn.
- A loop only misses badly past three times its expected error, so a smaller mistake goes unreported.
- Only the listed loops are judged. A long loop can miss badly while each of the short ones that
  make it up is just allowed, which can hide a stretched tape or a reversal that's barely over.
- Only three slips are tried: a compass that's 180 degrees out, a slope with the wrong sign, and
  swapped stations. A bad loop tries them on one leg at a time, on all its readings together, and on
  each alone only if they disagree.
- `1` and `01` are two stations, so that slip can leave a loop open with no warning.
- A reading can't start from a station called `entrance`, or by any other command's name but `same`.

## What's proved

These hold for any notebook, once its text has been read. They're about what the command works out.
Printing and drawing it are only tested, and it isn't proved that the command finishes or never panics.

- Each station that's connected to an entrance gets exactly one position, and no other station gets
  one. An entrance stays exactly where it was fixed.
- Every reading is counted once, and rightly, as used, excluded or not connected.
- All the used readings between two stations are one leg, and are kept just as they were written.
- A leg has its first reading's direction and its surest one's expected error, and leads to the
  weighted mean of where its readings lead.
- A leg is found to disagree just when two of its readings end too far apart. Its suspects are then
  all the reversals of one reading that would make it agree, and no others.
- Each listed loop is unbroken, uses no leg twice, and comes back to its start or runs from one
  entrance to another.
- A leg that lies on any loop of the cave lies on a listed one. Only the listed loops are judged, so
  one that isn't listed could still miss badly.
- A listed loop's miss is how far its legs end from where they should, before any adjustment. Its
  allowance is three times their expected error.
- If a listed loop misses badly, its suspects are all the reversals that would bring it within its
  allowance, and no others. Each reverses one leg, or one reading of a disagreeing leg. A loop that
  closes has no suspects.

These rules and the check of the positions below rest on some arithmetic that's only tested:

- where a reading leads, from either of its stations, and its expected error
- how a reading can be reversed, and what that does to a loop's miss
- comparing a miss with its allowance

Two more rules are proved only in part:

- **Joined names are one station.** It's proved that two names are given the same station name just
  when the pairs from the `*same` lines join them, directly or through others. Reading those pairs,
  choosing the earliest name, and using it on every line are only tested.
- **The plan dashes the lower passage.** Only the comparison of two heights is proved: a passage counts
  as beneath if its ceiling is more than a centimetre below the other's floor, and never unless it's
  below that floor. Choosing those heights, overruling them at a junction or a rounded end, and
  drawing the dashes are only tested.

## What's checked on every run

- Every position is a finite number, and each station that's free to move is at the weighted mean
  of where its readings, as they were written, would put it from its neighbours. That's the
  condition for least squares. It's proved that no report or picture is made from positions that
  fail this check: the command would panic. That they always pass is only tested.

  For rounding, each station may be off that mean by a micrometre, plus 10⁻¹⁵ × the number of used
  readings × (the sum of their tapes + the largest entrance coordinate). That's measured from its
  neighbours, so it isn't a limit on the error across the whole map.
- Before each picture is saved, the command checks that its file isn't the notebook that it's reading,
  and that it would replace nothing but an empty file or a picture. It's proved that no save skips
  either check, and that the command changes files in no other way. That the second check tells files
  apart rightly is only tested, and it can't see what another program writes just after it.

## What's only tested

- That a wall on the plan is dashed wherever it runs beneath another passage, and nowhere else. The
  walls of generated caves are read back from the SVG, and compared with a separate model of what
  lies over what, to within 5 cm. In a passage that's nearly a shaft, the model allows any of its
  heights. It takes the rooms' outlines from the program, and like the program takes the passages'
  rounded ends to be level. It insists that one is open to a passage that leads away only where that
  never turns back and no third passage lies. Elsewhere in that end it allows either.
- That a passage over the chamber at a shaft's foot is solid, and painted on top.
- That in the side view, the lower of two passages from a junction is dashed once they've parted
  underground and not before, and that a passage with no junction is never dashed.
- That walls face the compass of any reading that isn't vertical, whatever its tape.
- That straight passages, and ramps that lead out of a chamber's end, have no dashes and no walls
  across them, and that a passage which doubles back is dashed.
- That `*same` lines, in any place and order, give exactly the positions, report and pictures that
  renaming the stations by hand would, apart from the other names in `--stations`.
- That backsights put each station where the same readings do, one to a line.
- That an exact backsight or repeat of a leg's only reading changes neither the length surveyed nor
  the loops, their misses and their allowances.
- A leg's length and place in the order. The gaps that are printed for it, and the loops that its
  suspects would close or spoil, are compared with a slow model.
- That an excluded reading changes neither picture.
- That the list begins with just as many loops as it takes to make up the others, and that much
  rougher readings don't hide a reversal on a loop of careful ones.
- That the first entrances' bad loops follow, each once, so that a reversal which is named with only
  those fixed is still named with more. Rounding decides a miss that exactly equals its allowance.
- Reading the notebook, and naming each line that makes no sense.
- The order of the suspects, the report's wording, the rest of the plan, and the side view.

A cave of 100,000 stations takes about ten seconds with both pictures. The slowest case is the side
view of a level maze, whose passages all land on one another: about a minute for 40,000 junctions.
Finding that maze's loops takes half a minute if it also has 2,000 roughly surveyed ones.
The plan also slows down if one station's walls take in thousands of sloping legs: three seconds for
10,000 of them, and four times as long for twice as many. So it does with shafts that are all straight
below one another: eight seconds for 1,500.
Every pair of a leg's readings is compared, so a leg that's read 10,000 times takes about a second,
and one that's read 50,000 times half a minute.
