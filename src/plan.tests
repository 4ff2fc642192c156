import ./caves { Tangle, survey_of }
import ./measuring { is_all_open, length, plan_of }
import ./outline { Strokes }
import ./shapes { Bounds, Flat }
import ./svg_reader

// A passage 2 m wide and 2 m high runs east, and one that's 4 m wide crosses it going north.
fn crossing(height: F64, northward_slope: F64 = 0.0) -> Text {
  """
    *entrance a1 -20 0 0
    *walls a1 1 1 1 1
    a1 a2 40 90 0  1 1 1 1
    *entrance b1 0 -20 {height}
    *walls b1 2 2 1 1
    b1 b2 40 0 {northward_slope}  2 2 1 1
    """
}

test "the lower passage is dashed, across the width of the upper one" {
  east_is_lower = plan_of(crossing(2.1))
  expect length(east_is_lower.walls.dashed) == 8.0
  expect east_is_lower.walls.dashed.all(
    line => line.start.y.abs() == 1.0 and line.start.x.abs() == 2.0
  )
  expect east_is_lower.centres.map(centre => length(centre.dashed)) == [4.0, 0.0]

  north_is_lower = plan_of(crossing(-2.1))
  expect length(north_is_lower.walls.dashed) == 4.0
  expect north_is_lower.centres.map(centre => length(centre.dashed)) == [0.0, 2.0]
}

test "passages with no rock between them open into each other" {
  joined = plan_of(crossing(each(1.9, 0.0, -1.9))).walls
  expect joined.dashed.is_empty()
  expect (length(plan_of(crossing(10.0)).walls.solid) - length(joined.solid)).is_near(4.0, 0.11)
}

test "what counts is the height where they cross, and not at their ends" {
  // It starts 10 m higher, and has dropped 16.8 m by the crossing.
  expect plan_of(crossing(10.0, -40.0)).centres.map(centre => length(centre.dashed)) == [0.0, 2.0]
}

test "a wall that's open to a chamber at both ends is dashed where it dips beneath" {
  // The chamber's floor climbs at 45 degrees, and is level from a2 on. A crawl climbs half as fast,
  // so it's under that floor from 4 m before a2 to 4 m after.
  found = plan_of("""
    *entrance a1 -30 0 -30
    *walls a1 20 20 30 0
    a1 a2 42.4264 90 45  20 20 30 0
    *entrance b1 -6 0 -5.01
    *walls b1 1 1 0 1
    b1 b2 13.4164 90 26.565  1 1 0 1
    """)
  expect length(found.walls.dashed) == 16.0
  expect found.centres.map(centre => length(centre.dashed)) == [0.0, 8.0]
}

test "a passage that doubles back at the foot of a pitch is dashed" {
  found = plan_of("""
    *entrance 1 0 0 0
    *walls 1 2 2 1 1
    1 2 20 90 0  2 2 1 1
    2 3 15 - down  1 1 1 1
    3 4 10 270 0  1 1 1 1
    """)
  expect length(found.centres[2].dashed) == 10.0 and found.centres[0].dashed.is_empty()
  expect Bounds.around(found.walls.dashed.map(line => line.start)).low.x < 10.0
}

test "a steep passage isn't dashed at a bend" {
  found = plan_of("*entrance 1 0 0 0\n1 2 20 0 -60  2 2 0.2 0.2\n2 3 20 80 -60  2 2 0.2 0.2")
  expect found.walls.dashed.is_empty()
}

test "nothing is dashed in a level cave, however it's tangled" (tangle: Tangle) {
  level = Tangle {
    other_entrances: [],
    rows: tangle.rows.map(row => caves.Row { ..row, slope: 0 }),
  }

  expect plan_of(level.text()).walls.dashed.is_empty()
}

test "rounding doesn't part level passages that have no height" {
  found = plan_of("""
    *entrance 1 0 0 123.4
    *walls 1 1 1 0 0
    1 2 20 0 0  1 1 0 0
    2 3 7 90 0  1 1 0 0
    3 4 19 230 0  1 1 0 0
    """)
  expect found.walls.dashed.is_empty()
}

test "a shaft has a rim, though a passage leads on from its foot" {
  found = plan_of("""
    *entrance 1 0 0 0
    *walls 1 2 2 1 1
    1 2 15 - down  2 2 1 1
    2 3 20 90 0  3 3 1 1
    """)
  expect found.walls.solid.any(line => line.start == vec2(2.0, 0.0))
  expect length(found.centres[1].dashed) == 2.0
}

test "a shaft is tinted as its top, over the room at its foot, and the key gives the range of heights" {
  file = svg(survey_of("*entrance 1 0 0 100\n1 2 15 - down\n2 3 20 90 0"))
  expect svg_reader.floors(file).map(floor => copy floor.fill) == [0.0, 0.0, 1.0].map(sheet.tint)
  expect [">85 m<", ">100 m<", ">pitch 15 m<"].all(words => file.contains(words))
}

// A passage runs east, and widens to 12 m at station 1.
const chamber = "*entrance 0 0 0 100\n*walls 0 1 1 1 1\n0 1 10 90 0 6 6 3 1\n"

fn ramp(first: Int, count: Size, reading: Str) -> Text {
  List.filled_by(count, at => "{first + at} {first + at + 1} {reading}\n").join("")
}

test "a chamber is open to a ramp that leads down out of it, or up" {
  expect is_all_open(chamber + ramp(1, 3, "4 90 {each(-35, 70)} 1 1 1 1") + "*exclude 1 - 6 0 0")
}

test "a chamber is open to a ramp that comes down into it" {
  way_in = "*entrance 0 0 0 0\n" + ramp(0, 3, "4 90 -60 1 1 1 1")
  expect is_all_open(way_in + "3 4 4 90 -60 6 6 1 1\n4 5 10 90 0 1 1 1 1")
}

test "a lone straight ramp isn't dashed beneath itself" {
  expect is_all_open("*entrance 0 0 0 0\n" + ramp(0, 8, "3 90 -45 4 4 1 1"))
}

type Metres = Int where 0 <= it <= 8
type Slope = Int where -89 <= it <= 89

data Stretch { tape: Metres, slope: Slope, walls: [Metres; 4], is_backward: Bool, order: u8 }

// The readings are written in any order, and taken either way.
fn straight_passage(bearing: Int, stretches: [Stretch]) -> Text {
  var lines = List<(u8, Text)>()
  for at, Stretch { tape, slope, walls, is_backward, order } in stretches {
    reading = if is_backward {
      "{at + 1} {at} {tape} {(bearing + 180) % 360} {-slope}"
    } else {
      "{at} {at + 1} {tape} {bearing} {slope}"
    }

    lines.push((order, "{reading} {walls.map(wall => "{wall}").join(" ")}\n"))
  }

  "*entrance 0 0 0 0\n" + lines.sorted().map(line => copy line.1).join("")
}

test "no straight passage is dashed beneath itself, or walled off" (
  bearing: caves.Compass,
  stretches: [Stretch; 8],
) {
  expect is_all_open(straight_passage(bearing, stretches))
}

type Turn = Int where 25 <= it <= 75
type Pitch = Int where -60 <= it <= 60

test "a chamber is open to each of two ramps that wind away from it" (
  left: [(Turn, Pitch); 4],
  right: [(Turn, Pitch); 4],
) {
  var text = ""
  for (side, sign, legs) in [("l", -1, left), ("r", 1, right)] {
    for at, (turn, slope) in legs {
      from = if at == 0 { "1" } else { "{side}{at}" }
      text.add("{from} {side}{at + 1} 3 {90 + sign * turn} {slope}\n")
    }
  }

  expect is_all_open(chamber + text) and is_all_open(text + chamber)
}

test "a straight ramp isn't dashed beneath a reading that skips some of its stations" {
  count = each(2..=8)
  check = "0 {count} {3 * count} 90 -45"
  expect is_all_open("*entrance 0 0 0 0\n" + ramp(0, 8, "3 90 -45 4 4 1 1") + check)
}

test "a straight ramp isn't dashed because its passage goes on to double back beneath it" {
  way_back = each("8 9 30 270 -10 4 4 1 1", ramp(8, 8, "3 270 -20 4 4 1 1")[..])
  found = plan_of("*entrance 0 0 0 0\n" + ramp(0, 8, "3 90 -45 4 4 1 1") + way_back)
  expect found.centres[..8].all(centre => centre.dashed.is_empty())
  expect found.centres[8..].sum(centre => length(centre.dashed)) > 8.0
}

// Checks that some line is dashed, and that each is drawn as heights and junctions alone would have
// it.
fn check_rounded_ends_open_nothing(text: Str) {
  survey = survey_of(text)
  cave = Layout.of(survey)
  pieces = cave.pieces
  unopened = outline.trace(
    plan_outline.tubes_of(cave),
    (own, other, point) => pieces[own].overlap(pieces[other], point),
    (own, other, line) => {
      span = cave.junction(pieces[own], pieces[other])?.clip(line) else return []
      [span]
    },
  )

  found = plan_of(text)
  lengths = lengths_of(found.centres + [found.walls])
  expect lengths == lengths_of(plan_outline.leg_centres(cave, unopened) + [unopened.walls])
  expect lengths.any(((_, dashed)) => dashed > 0.0)
}

// Returns how much of each is solid, and how much is dashed.
fn lengths_of(drawn: [Strokes]) -> List<(F64, F64)> {
  drawn.map(lines => (length(lines.solid), length(lines.dashed)))
}

test "a passage that doubles back under or over the legs is dashed, however far it goes" {
  wide = "*entrance 0 0 0 0\n*walls 0 4 4 1 1\n" + ramp(0, 2, "{each(3, 10)} 90 0 4 4 1 1")
  way_on = each("", "2 on 10 90 0 4 4 1 1\n")
  (count, tape) = each((4, 3), (9, 3), (2, 12), (1, 70))
  crawl = ramp(2, count, "{tape} {each(270, 265)} {each(-45, 45)} 1 1 1 1")
  check_rounded_ends_open_nothing(wide + way_on + crawl)
}

test "a passage that gets under a chamber's end by a shaft or another route is dashed" {
  check_rounded_ends_open_nothing(
    chamber + each(
      "1 2 6 - down\n2 3 12 90 0",
      "1 2 2 90 0\n2 3 6 - down\n3 4 12 90 0",
      "1 2 14 0 0\n2 3 9 90 -70\n3 4 20 180 0",
      "*entrance 2 11 -10 90\n2 3 20 0 0",
    )
  )
}

test "a chamber's other passages don't close the ramp that leads out of it" {
  other = each("1 side 10 0 0 1 1 1 1\n", "1 same 0 0 0\n")
  cave = chamber + ramp(1, 3, "4 90 -35 1 1 1 1")
  expect is_all_open(cave + other) and is_all_open(other + cave)
}

test "a chamber's pit doesn't close the ramp either, and only the room at its foot is dashed" {
  pit = "1 pit 9 - down\n"
  cave = chamber + ramp(1, 3, "4 90 -35 1 1 1 1")
  found = plan_of(each(cave + pit, pit + cave))

  // That room is 1 m across, and lies beneath the chamber.
  expect found.are_legs_clear() and length(found.walls.dashed) == 3.1
}

test "a ramp stays open through a sharp bend, so long as each station is farther away" {
  bend = chamber + "1 2 4 90 -35\n" + ramp(2, 3, "4 {each(0, 350, 190)} -35")
  expect is_all_open(bend)
}

test "a leg is a shaft if any of its readings is vertical, and has one label" {
  readings = each("1 2 14 - down\n2 1 16 40 88", "1 2 14 40 -88\n2 1 16 - up")
  file = svg(survey_of("*entrance 1 0 0 100\n{readings}"))
  expect file.count(">pitch ") == 1 and file.contains(">pitch 15 m<")
}

test "a straight ramp isn't walled off at a leg whose readings cancel on the plan" {
  bearing = 15 * each(0..24)
  reading = "3 {bearing} -45 4 4 1 1"
  cancelled = "3 4 3 {bearing}/{bearing} {each("0/0", "-45/-45", "-45/45")} 4 4 1 1\n"
  expect is_all_open("*entrance 0 0 0 0\n" + ramp(0, 3, reading) + cancelled + ramp(4, 3, reading))
}

test "no straight passage is dashed or walled off for being read again" (
  bearing: caves.Compass,
  first: [Stretch; 6],
  again: [Stretch; 6],
) {
  repeats = straight_passage(bearing, again).replace("*entrance 0 0 0 0\n", "")
  expect is_all_open(straight_passage(bearing, first) + repeats)
}

test "no straight passage is dashed or walled off at a tape of 0, whichever way that faces" (
  bearing: caves.Compass,
  stretches: [Stretch; 6],
  compasses: [caves.Compass?; 6],
) {
  var text = ""
  for line in straight_passage(bearing, stretches).lines() {
    var words = line.words().list().map(word => "{word}")
    if words[0].to_int() is some(from) and compasses[from % 6] is some(compass) {
      words[2] = "0"
      words[3] = "{compass}"
    }

    text.add("{words.join(" ")}\n")
  }

  expect is_all_open(text)
}

test "a straight passage isn't dashed or walled off where a tape of 0 turns its walls along it" {
  readings = each(
    "0 1 6 0 -36 8 1 0 2\n2 3 0 279 16 7 4 0 0\n1 2 0 208 -58 2 3 0 0\n3 4 14 0 -31 4 6 0 0",
    "1 0 0 270 -63 3 7 0 0\n2 1 4 270 -37\n2 3 0 333 -8 3 8 1 1\n3 4 28 90 44 3 8 2 2",
  )
  expect is_all_open("*entrance 0 0 0 0\n{readings}")
}

// Returns the tint of the floor that's painted last at the point.
fn tint_at(text: Str, point: Flat) -> Text? {
  survey = survey_of(text)
  tubes = plan_outline.tubes_of(Layout.of(survey))
  page = Sheet.around(tubes.flat_map(tube => copy tube.shape.corners))
  spot = page.place(point)
  painted = svg_reader.floors(svg(survey))
  painted.last_where(floor => floor.shape.clip(spot, spot, with_edges: true) is not none)?.fill
}

test "a passage above a chamber is solid and on top, though a shaft rises from the chamber" {
  (cave, level, tint) = each(
    ("1 2 20 90 0 10 10 2 0\n2 3 20 90 0\n2 7 12 - up", 110, sheet.tint(10.0 / 12.0)),
    ("1 2 20 90 0\n2 3 40 - down 10 10 3 0", 90, sheet.tint(30.0 / 40.0)),
  )
  text = "*entrance 1 0 0 100\n*entrance 5 27 -20 {level}\n5 6 40 0 0\n{cave}"
  found = plan_of(text)
  expect found.centres[0].dashed.is_empty() and tint_at(text, vec2(27.0, 3.0)) == tint

  // The chamber's wall is dashed on each side, where it passes under, and has its own tint.
  dashes = found.walls.dashed.filter(line => line.start.x > 26.0)
  expect dashes.all(line => (line.at(0.5).x - 27.0).abs() < 0.45)
  expect dashes.any(line => line.start.y > 5.0) and dashes.any(line => line.start.y < -5.0)
  expect tint_at(text, vec2(20.0, 5.0)) == sheet.tint(0.0)
}

type Width = Int where 4 <= it <= 15
type Rise = Int where 5 <= it <= 40

test "no passage is dashed beneath a chamber below it, or painted under it, whatever its shaft" (
  radius: Width,
  depth: Rise,
  height: Rise,
  offset: Width,
  bearing: caves.Compass,
  has_way_in: Bool,
  has_way_on: Bool,
) {
  shaft = each("foot top {depth} - up", "top foot {depth} - down", "top foot {depth} 0/0 -90/90")
  var text = "*entrance a {offset - 2} -20 {height}\n*entrance b {offset - 2} 20 {height}\n"
  text.add("*entrance foot 0 0 0\n*entrance top 0 0 {depth}\na b 40 0 0\n{shaft}\n")
  text.add("*walls foot {radius} {radius} 3 0\n")
  if has_way_in { text.add("in foot 20 {bearing} 0\n") }
  if has_way_on { text.add("top on 20 270 0\n") }

  expect plan_of(text).centres[0].dashed.is_empty()
  (bottom, top) = survey_of(text).height_range() else panic("the cave has stations")
  share = (F64(height) - bottom) / (top - bottom)
  expect tint_at(text, vec2(F64(offset - 2), 0.0)) == sheet.tint(share)
}

test "a passage that doubles back under a wide one is dashed past the junction's walls" {
  found = plan_of("*entrance 1 0 0 100\n*walls 1 5 5 2 0\n1 2 30 90 0 5 5 2 0\n2 3 20 270 -60")
  expect found.centres.map(centre => length(centre.dashed)) == [0.0, 5.0]

  // Its walls are dashed from 5 m before station 2, and all round station 3, which is 10 m before.
  around = Bounds.around(found.walls.dashed.flat_map(line => [line.start, line.end]))
  expect (around.low.x.round_to(1), around.high.x.round_to(1)) == (19.8, 25.0)
  expect length(found.walls.dashed) > 12.0
}

test "a crawl keeps its walls over the wide ramp that doubles back under it" {
  found = plan_of("*entrance 1 0 0 100\n1 2 40 90 0\n2 3 28 270 -45 10 10 2 0\n3 4 25 180 0")
  crawl = found.walls.solid.filter(line => line.start.y.abs() == 0.5 and line.end.y == line.start.y)
  expect length(crawl) > 2.0 * 38.5
}

test "a ramp out of a chamber's side is open, whichever way the cave faces" (turn: caves.Compass) {
  (onward, aside) = ((turn + 90) % 360, turn)
  expect is_all_open("""
    *entrance 0 0 0 100
    0 1 10 {onward} 0 6 6 3 1
    1 2 10 {onward} 0 6 6 3 1
    1 3 12 {aside} -35 1 1 1 1
    """)
}

test "a straight passage with no height isn't dashed where a tape of 0 leads to a very steep leg" {
  expect is_all_open("""
    *entrance 0 0 0 0
    0 1 2 0 -16 0 0 0 0
    1 2 0 0 0 0 0 0 0
    2 3 3 0 -89 0 0 0 0
    """)
}
