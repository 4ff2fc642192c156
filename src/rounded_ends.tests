import ./caves { survey_of }
import ./measuring { is_all_open, length, plan_of }
import ./outline { Strokes }
import ./plan_outline

// A passage runs east, and widens to 12 m at station 1.
const chamber = "*entrance 0 0 0 100\n*walls 0 1 1 1 1\n0 1 10 90 0 6 6 3 1\n"

fn ramp(first: Int, count: Size, reading: Str) -> Text {
  List.filled_by(count, at => "{first + at} {first + at + 1} {reading}\n").join("")
}

type Turn = Int where 25 <= it <= 75
type Pitch = Int where -60 <= it <= 60

type Metres = Int where 0 <= it <= 8
type Slope = Int where -89 <= it <= 89

data Stretch { tape: Metres, slope: Slope, walls: [Metres; 4], is_backward: Bool, order: u8 }

// The readings are written in any order, and taken either way.
fn straight_passage(bearing: Int, stretches: [Stretch]) -> Text {
  var lines = List<(u8, Text)>()
  for at, Stretch { tape, slope, walls, is_backward, order } in stretches {
    reading = if is_backward {
      "{at + 1} {at} {tape} {(bearing + 180) % 360} {-slope}"
    } else {
      "{at} {at + 1} {tape} {bearing} {slope}"
    }

    lines.push((order, "{reading} {walls.map(wall => "{wall}").join(" ")}\n"))
  }

  "*entrance 0 0 0 0\n" + lines.sorted().map(line => copy line.1).join("")
}

// Checks that some line is dashed, and that each is drawn as heights and junctions alone would have
// it.
fn check_rounded_ends_open_nothing(text: Str) {
  survey = survey_of(text)
  cave = Layout.of(survey)
  pieces = cave.pieces
  unopened = outline.trace(
    plan_outline.tubes_of(cave),
    (own, other, point) => pieces[own].overlap(pieces[other], point),
    (own, other, line) => {
      span = cave.junction(pieces[own], pieces[other])?.clip(line) else return []
      [span]
    },
  )

  found = plan_of(text)
  lengths = lengths_of(found.centres + [found.walls])
  expect lengths == lengths_of(plan_outline.leg_centres(cave, unopened) + [unopened.walls])
  expect lengths.any(((_, dashed)) => dashed > 0.0)
}

// Returns how much of each is solid, and how much is dashed.
fn lengths_of(drawn: [Strokes]) -> List<(F64, F64)> {
  drawn.map(lines => (length(lines.solid), length(lines.dashed)))
}

// Passages that lead away from a chamber

test "a chamber is open to a ramp that leads down out of it, or up" {
  expect is_all_open(chamber + ramp(1, 3, "4 90 {each(-35, 70)} 1 1 1 1") + "*exclude 1 - 6 0 0")
}

test "a chamber is open to a ramp that comes down into it" {
  way_in = "*entrance 0 0 0 0\n" + ramp(0, 3, "4 90 -60 1 1 1 1")
  expect is_all_open(way_in + "3 4 4 90 -60 6 6 1 1\n4 5 10 90 0 1 1 1 1")
}

test "a chamber is open to each of two ramps that wind away from it" (
  left: [(Turn, Pitch); 4],
  right: [(Turn, Pitch); 4],
) {
  var text = ""
  for (side, sign, legs) in [("l", -1, left), ("r", 1, right)] {
    for at, (turn, slope) in legs {
      from = if at == 0 { "1" } else { "{side}{at}" }
      text.add("{from} {side}{at + 1} 3 {90 + sign * turn} {slope}\n")
    }
  }

  expect is_all_open(chamber + text) and is_all_open(text + chamber)
}

test "a chamber's other passages don't close the ramp that leads out of it" {
  other = each("1 side 10 0 0 1 1 1 1\n", "1 same 0 0 0\n")
  cave = chamber + ramp(1, 3, "4 90 -35 1 1 1 1")
  expect is_all_open(cave + other) and is_all_open(other + cave)
}

test "a chamber's pit doesn't close the ramp either, and only the room at its foot is dashed" {
  pit = "1 pit 9 - down\n"
  cave = chamber + ramp(1, 3, "4 90 -35 1 1 1 1")
  found = plan_of(each(cave + pit, pit + cave))

  // That room is 1 m across, and lies beneath the chamber.
  expect found.are_legs_clear() and length(found.walls.dashed) == 3.1
}

test "a ramp stays open through a sharp bend, so long as each station is farther away" {
  bend = chamber + "1 2 4 90 -35\n" + ramp(2, 3, "4 {each(0, 350, 190)} -35")
  expect is_all_open(bend)
}

// Passages that don't lead away

test "a passage that doubles back under or over the legs is dashed, however far it goes" {
  wide = "*entrance 0 0 0 0\n*walls 0 4 4 1 1\n" + ramp(0, 2, "{each(3, 10)} 90 0 4 4 1 1")
  way_on = each("", "2 on 10 90 0 4 4 1 1\n")
  (count, tape) = each((4, 3), (9, 3), (2, 12), (1, 70))
  crawl = ramp(2, count, "{tape} {each(270, 265)} {each(-45, 45)} 1 1 1 1")
  check_rounded_ends_open_nothing(wide + way_on + crawl)
}

test "a passage that gets under a chamber's end by a shaft or another route is dashed" {
  check_rounded_ends_open_nothing(
    chamber + each(
      "1 2 6 - down\n2 3 12 90 0",
      "1 2 2 90 0\n2 3 6 - down\n3 4 12 90 0",
      "1 2 14 0 0\n2 3 9 90 -70\n3 4 20 180 0",
      "*entrance 2 11 -10 90\n2 3 20 0 0",
    )
  )
}

// Straight passages

test "a lone straight ramp isn't dashed beneath itself" {
  expect is_all_open("*entrance 0 0 0 0\n" + ramp(0, 8, "3 90 -45 4 4 1 1"))
}

test "no straight passage is dashed beneath itself, or walled off" (
  bearing: caves.Compass,
  stretches: [Stretch; 8],
) {
  expect is_all_open(straight_passage(bearing, stretches))
}

test "a straight ramp isn't dashed beneath a reading that skips some of its stations" {
  count = each(2..=8)
  check = "0 {count} {3 * count} 90 -45"
  expect is_all_open("*entrance 0 0 0 0\n" + ramp(0, 8, "3 90 -45 4 4 1 1") + check)
}

test "a straight ramp isn't dashed because its passage goes on to double back beneath it" {
  way_back = each("8 9 30 270 -10 4 4 1 1", ramp(8, 8, "3 270 -20 4 4 1 1")[..])
  found = plan_of("*entrance 0 0 0 0\n" + ramp(0, 8, "3 90 -45 4 4 1 1") + way_back)
  expect found.centres[..8].all(centre => centre.dashed.is_empty())
  expect found.centres[8..].sum(centre => length(centre.dashed)) > 8.0
}

test "no straight passage is dashed or walled off for being read again" (
  bearing: caves.Compass,
  first: [Stretch; 6],
  again: [Stretch; 6],
) {
  repeats = straight_passage(bearing, again).replace("*entrance 0 0 0 0\n", "")
  expect is_all_open(straight_passage(bearing, first) + repeats)
}

test "a straight ramp isn't walled off at a leg whose readings cancel on the plan" {
  bearing = 15 * each(0..24)
  reading = "3 {bearing} -45 4 4 1 1"
  cancelled = "3 4 3 {bearing}/{bearing} {each("0/0", "-45/-45", "-45/45")} 4 4 1 1\n"
  expect is_all_open("*entrance 0 0 0 0\n" + ramp(0, 3, reading) + cancelled + ramp(4, 3, reading))
}

test "no straight passage is dashed or walled off at a tape of 0, whichever way that faces" (
  bearing: caves.Compass,
  stretches: [Stretch; 6],
  compasses: [caves.Compass?; 6],
) {
  var text = ""
  for line in straight_passage(bearing, stretches).lines() {
    var words = line.words().list().map(word => "{word}")
    if words[0].to_int() is some(from) and compasses[from % 6] is some(compass) {
      words[2] = "0"
      words[3] = "{compass}"
    }

    text.add("{words.join(" ")}\n")
  }

  expect is_all_open(text)
}

test "a straight passage isn't dashed or walled off where a tape of 0 turns its walls along it" {
  readings = each(
    "0 1 6 0 -36 8 1 0 2\n2 3 0 279 16 7 4 0 0\n1 2 0 208 -58 2 3 0 0\n3 4 14 0 -31 4 6 0 0",
    "1 0 0 270 -63 3 7 0 0\n2 1 4 270 -37\n2 3 0 333 -8 3 8 1 1\n3 4 28 90 44 3 8 2 2",
  )
  expect is_all_open("*entrance 0 0 0 0\n{readings}")
}

test "a straight passage with no height isn't dashed where a tape of 0 leads to a very steep leg" {
  expect is_all_open("""
    *entrance 0 0 0 0
    0 1 2 0 -16 0 0 0 0
    1 2 0 0 0 0 0 0 0
    2 3 3 0 -89 0 0 0 0
    """)
}
