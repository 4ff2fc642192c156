// The rounded ends are tested in rounded_ends.tests, and dashing.tests has a model of the whole
// rule.
import vectors { vec2 }
import ./caves { Tangle }
import ./measuring { is_all_open, length, plan_of }
import ./shapes { Bounds }

// A passage 2 m wide and 2 m high runs east, and one that's 4 m wide crosses it going north.
fn crossing(height: F64, northward_slope: F64 = 0.0) -> Text {
  """
    *entrance a1 -20 0 0
    *walls a1 1 1 1 1
    a1 a2 40 90 0  1 1 1 1
    *entrance b1 0 -20 {height}
    *walls b1 2 2 1 1
    b1 b2 40 0 {northward_slope}  2 2 1 1
    """
}

// Heights

test "the lower passage is dashed, across the width of the upper one" {
  east_is_lower = plan_of(crossing(2.1))
  expect length(east_is_lower.walls.dashed) == 8.0
  expect east_is_lower.walls.dashed.all(
    line => line.start.y.abs() == 1.0 and line.start.x.abs() == 2.0
  )
  expect east_is_lower.centres.map(centre => length(centre.dashed)) == [4.0, 0.0]

  north_is_lower = plan_of(crossing(-2.1))
  expect length(north_is_lower.walls.dashed) == 4.0
  expect north_is_lower.centres.map(centre => length(centre.dashed)) == [0.0, 2.0]
}

test "passages with no rock between them open into each other" {
  joined = plan_of(crossing(each(1.9, 0.0, -1.9))).walls
  expect joined.dashed.is_empty()
  expect (length(plan_of(crossing(10.0)).walls.solid) - length(joined.solid)).is_near(4.0, 0.11)
}

test "what counts is the height where they cross, and not at their ends" {
  // It starts 10 m higher, and has dropped 16.8 m by the crossing.
  expect plan_of(crossing(10.0, -40.0)).centres.map(centre => length(centre.dashed)) == [0.0, 2.0]
}

test "a wall that's open to a chamber at both ends is dashed where it dips beneath" {
  // The chamber's floor climbs at 45 degrees, and is level from a2 on. A crawl climbs half as fast,
  // so it's under that floor from 4 m before a2 to 4 m after.
  found = plan_of("""
    *entrance a1 -30 0 -30
    *walls a1 20 20 30 0
    a1 a2 42.4264 90 45  20 20 30 0
    *entrance b1 -6 0 -5.01
    *walls b1 1 1 0 1
    b1 b2 13.4164 90 26.565  1 1 0 1
    """)
  expect length(found.walls.dashed) == 16.0
  expect found.centres.map(centre => length(centre.dashed)) == [0.0, 8.0]
}

test "nothing is dashed in a level cave, however it's tangled" (tangle: Tangle) {
  level = Tangle {
    other_entrances: [],
    rows: tangle.rows.map(row => caves.Row { ..row, slope: 0 }),
  }

  expect plan_of(level.text()).walls.dashed.is_empty()
}

test "rounding doesn't part level passages that have no height" {
  found = plan_of("""
    *entrance 1 0 0 123.4
    *walls 1 1 1 0 0
    1 2 20 0 0  1 1 0 0
    2 3 7 90 0  1 1 0 0
    3 4 19 230 0  1 1 0 0
    """)
  expect found.walls.dashed.is_empty()
}

// Shafts

test "a passage that doubles back at the foot of a pitch is dashed" {
  found = plan_of("""
    *entrance 1 0 0 0
    *walls 1 2 2 1 1
    1 2 20 90 0  2 2 1 1
    2 3 15 - down  1 1 1 1
    3 4 10 270 0  1 1 1 1
    """)
  expect length(found.centres[2].dashed) == 10.0 and found.centres[0].dashed.is_empty()
  expect Bounds.around(found.walls.dashed.map(line => line.start)).low.x < 10.0
}

test "a shaft has a rim, though a passage leads on from its foot" {
  found = plan_of("""
    *entrance 1 0 0 0
    *walls 1 2 2 1 1
    1 2 15 - down  2 2 1 1
    2 3 20 90 0  3 3 1 1
    """)
  expect found.walls.solid.any(line => line.start == vec2(2.0, 0.0))
  expect length(found.centres[1].dashed) == 2.0
}

// Junctions

test "a steep passage isn't dashed at a bend" {
  found = plan_of("*entrance 1 0 0 0\n1 2 20 0 -60  2 2 0.2 0.2\n2 3 20 80 -60  2 2 0.2 0.2")
  expect found.walls.dashed.is_empty()
}

test "a ramp out of a chamber's side is open, whichever way the cave faces" (turn: caves.Compass) {
  (onward, aside) = ((turn + 90) % 360, turn)
  expect is_all_open("""
    *entrance 0 0 0 100
    0 1 10 {onward} 0 6 6 3 1
    1 2 10 {onward} 0 6 6 3 1
    1 3 12 {aside} -35 1 1 1 1
    """)
}

test "a passage that doubles back under a wide one is dashed past the junction's walls" {
  found = plan_of("*entrance 1 0 0 100\n*walls 1 5 5 2 0\n1 2 30 90 0 5 5 2 0\n2 3 20 270 -60")
  expect found.centres.map(centre => length(centre.dashed)) == [0.0, 5.0]

  // Its walls are dashed from 5 m before station 2, and all round station 3, which is 10 m before.
  around = Bounds.around(found.walls.dashed.flat_map(line => [line.start, line.end]))
  expect (around.low.x.round_to(1), around.high.x.round_to(1)) == (19.8, 25.0)
  expect length(found.walls.dashed) > 12.0
}

test "a crawl keeps its walls over the wide ramp that doubles back under it" {
  found = plan_of("*entrance 1 0 0 100\n1 2 40 90 0\n2 3 28 270 -45 10 10 2 0\n3 4 25 180 0")
  crawl = found.walls.solid.filter(line => line.start.y.abs() == 0.5 and line.end.y == line.start.y)
  expect length(crawl) > 2.0 * 38.5
}
