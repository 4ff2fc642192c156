// Draws made-up caves, reads the walls back from the plan's SVG, and compares each with what the
// cave's true shape says it should be. Only the outlines of the passages and the page's scale come
// from the program. What covers what, and at which heights, is worked out here point by point.
import random
import vectors { vec2, vec3 }
import ./caves { shot_along, survey_of }
import ./plan
import ./rooms
import ./shapes { Flat, Line, Shape }
import ./sheet { Sheet }
import ./shot { Point }
import ./svg_reader

// In so small a space, most passages cross others.
type Across = Int where -12 <= it <= 12
type Height = Int where -8 <= it <= 8
type Radius = Int where 1 <= it <= 3
type Clearance = Int where 0 <= it <= 2

data Spot {
  east: Across,
  north: Across,
  height: Height,
  radius: Radius,
  up: Clearance,
  down: Clearance,
}

fn Spot.point(self) -> Point { vec3(F64(@east), F64(@north), F64(@height)) }

// A shaft is two of these, each with the same spot at both ends: its top, and the room at its foot.
data Passage {
  from: Spot,
  to: Spot,
  stations: [Size; 2],
  leg: [Size; 2],  // the stations of the leg that it's part of
  walls: List<Line>,
}

fn Passage.is_shaft(self) -> Bool { @stations != @leg }

fn Passage.run(self) -> Flat { (@to.point() - @from.point()).xy() }

// Returns each end's station, with its spot and the spot at the other end.
fn Passage.ends(self) -> [(Size, Spot, Spot); 2] {
  [(@stations[0], @from, @to), (@stations[1], @to, @from)]
}

// Every station is fixed, so that the cave is exactly where it's meant to be.
fn notebook_of(spots: [Spot], legs: [(Size, Size)]) -> Text {
  var text = ""
  for at, Spot { east, north, height, radius, up, down } in spots {
    text.add("*entrance {at} {east} {north} {height}\n*walls {at} {radius} {radius} {up} {down}\n")
  }

  for (from, to) in legs {
    text.add("{from} {to} {shot_along(spots[to].point() - spots[from].point())}\n")
  }

  text
}

// A stroke may change its style this many metres from where it should.
const margin: F64 = 0.05

// The least and the most that a height may be.
data Range { low: F64, high: F64 }

fn range(start: Int, end: Int, parts: (F64, F64)) -> Range {
  first = F64(start) + F64(end - start) * parts.0.clamp(0.0, 1.0)
  second = F64(start) + F64(end - start) * parts.1.clamp(0.0, 1.0)
  Range { low: min(first, second), high: max(first, second) }
}

fn Passage.is_nearly_a_shaft(self) -> Bool { @run().length() <= F64(max(@from.radius, @to.radius)) }

// The spec doesn't say how high the floor is in a passage that's nearly a shaft. There, any of its
// heights will do.
fn Passage.floor_and_ceiling(self, point: Flat) -> (Range, Range) {
  run = @run()
  parts = if not @is_nearly_a_shaft() {
    part = ((point - @from.point().xy()).dot(run) / run.length_squared()).clamp(0.0, 1.0)
    (part - margin / run.length(), part + margin / run.length())
  } else {
    (0.0, 1.0)
  }

  (
    range(@from.height - @from.down, @to.height - @to.down, parts),
    range(@from.height + @from.up, @to.height + @to.up, parts),
  )
}

// Returns how far inside the walls the point is, which is negative outside them.
fn Passage.depth_of(self, point: Flat) -> F64 {
  depths = @walls.map(wall => (wall.end - wall.start).normalize_or_zero().cross(point - wall.start))
  depths.min() else panic("a passage has walls")
}

// Returns the passages that lead steadily away from a station. With `is_plain`, it leaves out any
// that keep their distance, or come nearer on their way out and so might be doubling back.
fn leading_away(passages: [Passage], station: Size, spot: Spot, is_plain: Bool) -> Set<Size> {
  var reached = Set<Size>.of([station]), found = Set<Size>()
  for _ in passages {
    for at, passage in passages {
      if passage.is_shaft() { continue }
      for (start, first, second) in passage.ends() {
        (near, far) = ((first.point() - spot.point()).xy(), (second.point() - spot.point()).xy())
        is_steady = if is_plain {
          far != near and near.dot(far - near) >= 0.0
        } else {
          far == near
            or far.length() > near.length()
            or passage.stations.all(end => reached.has(end))
        }

        if reached.has(start) and is_steady {
          reached.extend(passage.stations)
          found.add(at)
        }
      }
    }
  }

  found
}

// Returns whether a rounded end of `own` may be open to `way` at the point, and whether it must be.
// It needn't be where a third passage lies, since the way may run under that one's leg.
fn opening(passages: [Passage], own: Size, way: Size, point: Flat) -> (Bool, Bool) {
  var may = false, must = false
  for (station, spot, other_end) in passages[own].ends() {
    offset = point - spot.point().xy()
    past = offset.dot((spot.point() - other_end.point()).xy().normalize_or_zero())
    is_in_shared_end = offset.length() < F64(spot.radius) + margin and passages.any(passage => {
      passage.ends().any(((end, _, far)) => {
        end == station
          and offset.dot((spot.point() - far.point()).xy().normalize_or_zero()) > -margin
      })
    })

    if past > -margin or is_in_shared_end {
      if leading_away(passages, station, spot, is_plain: false).has(way) { may = true }
    }

    if past > margin and passages.count(passage => passage.depth_of(point) > -margin) == 2 {
      if leading_away(passages, station, spot, is_plain: true).has(way) { must = true }
    }
  }

  (may, must)
}

// Returns the passage's spot at one of its leg's stations, or at the other end if it's just that
// end of a shaft. With it comes how much farther along the point is than that station's walls
// reach.
fn Passage.past_walls(self, station: Size, point: Flat) -> (Spot, F64) {
  (spot, onward) = if station == @stations[0] { (@from, @run()) } else { (@to, -@run()) }
  along = if @is_nearly_a_shaft() {
    0.0
  } else {
    (point - spot.point().xy()).dot(onward) / onward.length()
  }

  (spot, along - F64(spot.radius))
}

// Returns whether two passages may be open to each other at the point because their legs meet, and
// whether they must be.
fn junction(own: Passage, other: Passage, point: Flat) -> (Bool, Bool) {
  station = own.leg.first_where(end => other.leg.has(end)) else return (false, false)
  ((first, first_past), (second, second_past)) =
    (own.past_walls(station, point), other.past_walls(station, point))
  rock = max(
    first.height - first.down - second.height - second.up,
    second.height - second.down - first.height - first.up,
  )
  past = max(first_past, second_past)
  (rock <= 0 and past < margin, rock <= 0 and past < -margin)
}

// The ways in which a point of a wall may be drawn. Away from any margin, there's only one.
data Styles { solid: Bool, dashed: Bool, left_out: Bool }

fn styles_at(passages: [Passage], own: Size, point: Flat) -> Styles {
  var may_be_beneath = false, may_be_open = false, may_be_solid = true, may_be_drawn = true
  for at, other in passages {
    depth = other.depth_of(point)
    if at == own or depth < -margin { continue }

    for (may, must) in [
      junction(passages[own], other, point),
      opening(passages, own, at, point),
      opening(passages, at, own, point),
    ] {
      if may { may_be_open = true }
      if must and depth > margin {
        return Styles { solid: false, dashed: false, left_out: true }
      }
    }

    (floor, ceiling) = passages[own].floor_and_ceiling(point)
    (other_floor, other_ceiling) = other.floor_and_ceiling(point)
    may_be_lower = ceiling.low < other_floor.high
    may_be_higher = other_ceiling.low < floor.high
    least_rock = max(other_floor.low - ceiling.high, floor.low - other_ceiling.high)
    if may_be_lower { may_be_beneath = true }
    if least_rock < 0.02 { may_be_open = true }
    if depth > margin and not may_be_higher {
      may_be_solid = false
      if not may_be_lower { may_be_drawn = false }
    }
  }

  Styles { solid: may_be_solid, dashed: may_be_beneath and may_be_drawn, left_out: may_be_open }
}

// Turns lines on the page back into lines of the cave.
fn in_metres(page: Sheet, lines: [Line]) -> List<Line> {
  origin = page.place(Flat.zero())
  lines.map(line => {
    ends = [line.start, line.end].map(end => {
      vec2(end.x - origin.x, origin.y - end.y).scale(1.0 / page.scale)
    })

    Line { start: ends[0], end: ends[1] }
  })
}

// The file's numbers are rounded to a tenth of a pixel, which is under 4 mm here.
fn is_on(point: Flat, lines: [Line]) -> Bool {
  lines.any(line => {
    way = line.end - line.start
    part = ((point - line.start).dot(way) / way.length_squared()).clamp(0.0, 1.0)
    (line.at(part) - point).length() < 0.006
  })
}

// Returns points along the lines, at most half a metre apart.
fn points_along(lines: [Line]) -> List<Flat> {
  lines.flat_map(line => {
    count = 1 + (2.0 * (line.end - line.start).length()).to_int_clamped(0, 1000)
    List.filled_by(count, at => line.at((F64(at) + 0.5) / F64(count)))
  })
}

// Returns how many of the points that it tried could only be dashed.
fn check_dashing(spots: [Spot], legs: [(Size, Size)]) -> Size {
  survey = survey_of(notebook_of(spots, legs))
  spaces = rooms.rooms(survey)
  var passages = List<Passage>()
  for (from, to) in legs {
    way = spots[to].point() - spots[from].point()
    is_shaft = way.xy().length() == 0.0 and way.z != 0.0
    parts: List<[Size; 2]> = if is_shaft { [[from, from], [to, to]] } else { [[from, to]] }
    for stations in parts {
      shape = Shape.around(stations.flat_map(at => {
        spaces[at].footprint.map(point => spots[at].point().xy() + point)
      }))

      walls = List.filled_by(shape.corners.size, at => Line {
        start: shape.corners[at],
        end: shape.after(at),
      })

      (first, second) = (spots[stations[0]], spots[stations[1]])
      passages.push(Passage { from: first, to: second, stations, leg: [from, to], walls })
    }
  }

  corners = passages.flat_map(passage => passage.walls.map(wall => wall.start))
  page = Sheet.around(corners + spots.map(spot => spot.point().xy()))
  drawn = svg_reader.strokes(plan.svg(survey), "walls")
  (solid, dashed) = (in_metres(page, drawn.solid), in_metres(page, drawn.dashed))

  // Every wall is drawn as it should be.
  var beneath: Size = 0
  for own, passage in passages {
    for point in points_along(passage.walls) {
      styles = styles_at(passages, own, point)
      if styles.left_out { continue }
      expect (styles.dashed and is_on(point, dashed)) or (styles.solid and is_on(point, solid))
      if not styles.solid { beneath += 1 }
    }
  }

  // Nothing else is drawn.
  for point in points_along(solid) {
    expect styles_of_walls_at(passages, point).any(styles => styles.solid)
  }

  for point in points_along(dashed) {
    expect styles_of_walls_at(passages, point).any(styles => styles.dashed)
  }

  beneath
}

fn styles_of_walls_at(passages: [Passage], point: Flat) -> List<Styles> {
  var found = List<Styles>()
  for own, passage in passages {
    if is_on(point, passage.walls) { found.push(styles_at(passages, own, point)) }
  }

  found
}

test "of two separate passages, the lower is dashed just where it runs beneath" (spots: [Spot; 4]) {
  _ = check_dashing(spots, [(0, 1), (2, 3)])
}

test "a passage that turns back is dashed just where it runs beneath itself" (spots: [Spot; 3]) {
  _ = check_dashing(spots, [(0, 1), (1, 2)])
}

test "two passages from a junction are dashed just where one runs beneath the other" (
  spots: [Spot; 3],
) {
  // The two all but share their course on the plan, so they overlap well past the junction.
  beside = Spot { ..spots[2], east: spots[1].east, north: spots[1].north / 2 }
  _ = check_dashing([spots[0], spots[1], beside], [each((0, 1), (1, 0)), each((0, 2), (2, 0))])
}

type Name = Int where 0 <= it <= 5

test "a tangled cave with a shaft is dashed just where one passage runs beneath another" (
  drawn: [Spot; 5],
  foot: Spot,
  joins: [(Name, Name); 5],
) {
  var legs: List<(Size, Size)> = [(0, 5)]
  for (from, to) in joins {
    if from != to { legs.push((from, to)) }
  }

  _ = check_dashing(drawn[..] + [Spot { ..foot, east: drawn[0].east, north: drawn[0].north }], legs)
}

test "a wall that dips beneath another passage for only part of their overlap is dashed there" {
  spots = [
    Spot { east: 1, north: 0, height: 3, radius: 2, up: 2, down: 0 },
    Spot { east: 6, north: 6, height: 0, radius: 1, up: 0, down: 0 },
    Spot { east: -5, north: 0, height: 8, radius: 1, up: 0, down: 2 },
    Spot { east: 3, north: 4, height: 4, radius: 2, up: 0, down: 0 },
  ]
  expect check_dashing(spots, [(0, 1), (2, 3)]) > 0
}

// The tests above would pass if the model had no opinion, or if nothing ran beneath anything.
test "in most evenly scattered caves, the model insists on some dashes" {
  var rng = random.new(1), with_dashes = 0
  for _ in 0..100 {
    spots = List.filled_by(6, _ => Spot {
      east: rng.below(25) - 12,
      north: rng.below(25) - 12,
      height: rng.below(17) - 8,
      radius: rng.below(3) + 1,
      up: rng.below(3),
      down: rng.below(3),
    })

    if check_dashing(spots, [(0, 1), (1, 2), (3, 2), (4, 5)]) > 0 { with_dashes += 1 }
  }

  expect with_dashes > 50
}
