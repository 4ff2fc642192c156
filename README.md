# Cave Survey Plan

Turns tape, compass and slope readings into a cave map. It links the readings to the entrances,
spreads the error around each loop by least squares, and tests whether one reversed reading would
explain a loop that misses badly. It prints a report, and saves a plan and an unrolled side view as
SVG, with lower passages dashed where they run beneath others.

    stet build
    tmp/main examples/otter-pot.txt --plan tmp/plan.svg --side tmp/side.svg

That notebook has a compass that was read from the wrong end, and the report finds it:

    Loop 2 MISSES BADLY: 26.31 m out in 138.18 m, with 2.35 m allowed
      C1 C2 C3 C4 C5 C6 C7 D1 D2 D3 D4 D5 C1
      One reversed reading would explain it. The likeliest is first:
        line 49  D2 to D3  compass 68, not 248  leaves 0.68 m
        line 49  D2 to D3  stations swapped     leaves 2.00 m

Nothing is corrected for you. Mend or exclude the line, and run it again. `--stations` adds every
station's position to the report.

It exits with 0 if it made the report, even one with suspects, with 1 if lines of the notebook make
no sense, and with 2 for a wrong option or a file that can't be read or saved.

## The notebook

    *title Badger Hole
    *entrance 1  4200 7650 312   # east, north and height
    *walls 1     1 1 2 0

    # from to  tape compass slope  left right up down
    1 2        10.4   045    -12    0.8  1.2  2  0.5
    2 3        15.0    -    down    2    2    -  1
    3 4         6.2   310     +3
    *exclude 4 5 7.1  1?0      0

Lengths are in metres and angles in degrees. A station's name is any word, and `#` begins a comment.
A slope of `up` or `down` needs no compass. The four distances to the walls are optional, with `-`
for one that's missing. They're measured at the reading's **second** station, facing the way that
the reading was taken.

| Command | What it does |
|-|-|
| `*entrance STATION EAST NORTH HEIGHT` | Fixes a station. There can be several entrances. |
| `*exclude READING` | Counts the reading on this line, but leaves it out of the map. |
| `*walls STATION LEFT RIGHT UP DOWN` | Gives the walls at a station that's named above, facing the way that its first non-vertical reading was taken. |
| `*declination DEGREES` | Is added to the compass in the readings below. East is positive. |
| `*accuracy METRES DEGREES` | Sets the usual error of the readings below. It starts as `0.1 1`. |
| `*title WORDS` | Names the cave. |

## What's proved

These hold for any notebook, once its text has been read:

- Each station that's connected to an entrance gets exactly one position, and no other station gets
  one. An entrance's position is exactly the one that it was fixed at.
- Every reading is counted once, and rightly, as used, excluded or not connected. Each leg that's
  handed to the adjustment is a reading just as it was written, and never an excluded one.
- A loop that misses badly has as suspects all the single reversals that would bring it within its
  allowance, and no others. A loop that closes has none. Finding the loops, and the arithmetic of a
  miss and a reversal, are only tested.

Before each picture is saved, the command checks that its file isn't the notebook. It's proved that
no save skips that check.

## What's only tested

Reading the notebook, that the positions are the least-squares answer, the order of the suspects,
the report's wording and both pictures, including what's dashed.

A cave of 100,000 stations takes about ten seconds with both pictures. The slowest case is the side
view of a level maze, whose passages all land on one another: about a minute for 40,000 junctions.
