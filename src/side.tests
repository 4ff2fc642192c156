import vectors { vec3 }
import ./caves { survey_of }
import ./measuring { exact_length }

const otter_pot: Str = embed "../examples/otter-pot.txt"

fn outline_of(text: Str) -> Outline {
  survey = survey_of(text)
  spaces = rooms.rooms(survey)
  trace(survey, spaces, tubes_of(survey, spaces, unrolling.unroll(survey)))
}

// Returns the length of the lines that lie at this height, between these two places along the page.
fn length_at(lines: [Line], height: F64, left: F64, right: F64) -> F64 {
  lines.filter(line => line.start.y == height and line.end.y == height).sum(line => {
    (line.end.x.clamp(left, right) - line.start.x.clamp(left, right)).abs()
  })
}

type Depth = Int where 1 <= it <= 30

data Way { from: u8, tape: caves.Tape, compass: caves.Compass, slope: caves.Slope, depth: Depth }

// Each way leads from an earlier station to the top of a shaft.
fn dashes_among_shafts(ways: [Way], is_read_upward: Bool) -> List<F64> {
  var text = "*entrance 0 0 0 0\n"
  for at, way in ways {
    (top, foot) = (2 * at + 1, 2 * at + 2)
    text.add("{Int(way.from) % top} {top} {way.tape} {way.compass} {way.slope}\n")
    text.add(
      if is_read_upward {
        "{foot} {top} {way.depth} - up\n"
      } else {
        "{top} {foot} {way.depth} - down\n"
      }
    )
  }

  outline_of(text).centres.map(centre => exact_length(centre.dashed))
}

type Run = Int where 15 <= it <= 40
type Eastward = Int where 5 <= it <= 175
type Radius = Int where 1 <= it <= 8

// A passage from the junction, which widens or narrows evenly to its end.
data Fork { run: Run, compass: Eastward, radius: Radius }

// Returns where it is on the plan and half its width, this far along.
fn Fork.section(self, along: F64, first_radius: Radius) -> (Flat, F64) {
  bearing = F64(@compass).to_radians()
  radius = F64(first_radius) + F64(@radius - first_radius) * along / F64(@run)
  (vec2(bearing.sin(), bearing.cos()).scale(along), radius)
}

// The passage is read as one leg, or as two with a station a metre along.
fn Fork.readings(self, name: Str, first_radius: Radius, drop: F64, is_split: Bool) -> Text {
  var text = "", from = "junction", done = 0.0
  for along in if is_split { [1.0, F64(@run)][..] } else { [F64(@run)][..] } {
    (way, _) = @section(along - done, first_radius)
    (_, radius) = @section(along, first_radius)
    shot = caves.shot_along(vec3(way.x, way.y, -drop * (along - done)))
    text.add("{from} {name}{along} {shot} {radius} {radius} 4 4\n")
    from = "{name}{along}"
    done = along
  }

  text
}

// The page

test "the roof and the floor are drawn at their true heights" {
  walls = outline_of("*entrance 1 0 0 100\n*walls 1 1 1 3 1\n1 2 20 45 -30  1 1 1 2").walls
  bounds = Bounds.around(walls.solid.map(line => line.start))
  expect (bounds.high.y, bounds.low.y) == (103.0, 88.0)
}

test "a cut loop says where it goes on, and heights are labelled" {
  file = svg(survey_of("*entrance 1 0 0 100\n1 2 10 0 0\n2 3 10 120 0\n3 1 10 240 0"))
  expect file.contains(">to 1<") and file.contains(">100 m<")
}

test "an excluded reading doesn't make the side view start from another entrance" {
  text = "*entrance a 0 0 0\na b 10 90 -30\nb c 30 90 0\n*entrance c 38.66 0 -5"
  expect svg(survey_of("*exclude c d 1 1 1\n{text}")) == svg(survey_of(text))
}

// One passage

test "a wide passage with short legs and sharp bends isn't dashed" {
  found =
    outline_of("*entrance 1 0 0 0\n1 2 2 0 -20 5 5 1 1\n2 3 2 100 10 5 5 2 1\n3 4 2 200 0 5 5 1 1")
  expect found.walls.dashed.is_empty()
}

test "a passage with no junction is never dashed, however it bends" (rows: [caves.Row; 7]) {
  var text = "*entrance 0 0 0 0\n"
  for at, row in rows {
    slope = if at == row.from { 90 * row.slope.sign() } else { row.slope }
    text.add("{caves.Row { ..row, from: at, to: at + 1, slope }.line()}\n")
  }

  found = outline_of(text)
  expect found.walls.dashed.is_empty() and found.centres.all(centre => centre.dashed.is_empty())
}

test "rounding doesn't part two rooms of one passage that only just touch" {
  found = outline_of("""
    *entrance 0 0 0 0
    0 1 1 0 90
    1 2 0 0 0
    2 3 0 0 0
    3 4 1 1 0
    4 5 0 0 0
    5 6 1 0 -90
    6 7 0 0 0
    """)
  expect found.walls.dashed.is_empty()
}

// Passages that overlap

test "of two distant passages that land on the same place, the lower or else the later is dashed" {
  (slope, dashed) = each((-2, 4), (0, 4), (2, 2))
  found = outline_of("""
    *entrance 0 0 0 0
    0 1 5 0 0  1 1 2 2
    1 2 20 0 0  1 1 2 2
    2 3 30 0 0  1 1 2 2
    1 4 25 80 {slope}  1 1 2 2
    4 5 10 80 0  1 1 2 2
    """)
  expect not found.centres[dashed].dashed.is_empty() and found.centres[6 - dashed].dashed.is_empty()
}

test "two passages that go north and south from a junction aren't drawn as one" {
  found = outline_of("""
    *entrance 1 0 0 100
    1 2 10 90 0 1 1 2 0
    2 3 30 20 0 1 1 2 0
    2 4 25 160 -3 1 1 2 0
    """)

  // The way to 3 keeps its floor, but for the opening at station 2, which is 10 m along.
  expect length_at(found.walls.solid, 100.0, 11.2, 40.0).round_to(1) == 28.8
  expect length_at(found.walls.solid, 100.0, 10.2, 11.0) == 0.0

  // The roof of the way to 4 is dashed behind it.
  roof = found.walls.dashed.filter(line => line.start.y > 100.6 and line.end.y > 100.6)
  expect exact_length(roof) > 23.0
  expect found.centres[..2].all(centre => centre.dashed.is_empty())
}

test "in Otter Pot, the walls of the Oxbow and Muddy Crawl begin before their first stations" {
  survey = survey_of(otter_pot)
  places = unrolling.unroll(survey).stations
  walls = outline_of(otter_pot).walls
  name = each("B1", "D1")
  station =
    survey.notebook.stations.find_where(station => station.name == name) else panic("it's there")
  leg = survey.network.legs.first_where(leg => leg.to == station) else panic("a leg leads to it")
  [some(start), some(end)] = [places[leg.from], places[station]] else panic("both are drawn")
  (from, to) = (vec2(start, survey.position(leg.from).z), vec2(end, survey.position(station).z))

  // Two thirds of the way there, the passage has a floor under it.
  point = from.mix(to, 2.0 / 3.0)
  expect (walls.solid + walls.dashed).any(wall => {
    part = (point.x - wall.start.x) / (wall.end.x - wall.start.x)
    0.0 <= part <= 1.0 and 0.0 < point.y - wall.at(part).y < 1.2
  })
}

test "the lower of two passages is dashed once they've parted underground, and not before" (
  upper: Fork,
  lower: Fork,
  radius: Radius,
  is_split: Bool,
) {
  text = "*entrance 0 -20 0 0\n0 junction 20 90 0 {radius} {radius} 4 4\n"
    + upper.readings("upper", radius, 0.0, is_split)
    + lower.readings("lower", radius, 0.05, is_split)
  dashes = outline_of(text).centres.last()?.dashed else panic("the lower passage is read last")
  rooms_of_upper = List.filled_by(201, at => upper.section(F64(upper.run * at) / 200.0, radius))
  for metres in 2..min(upper.run, lower.run) {
    along = F64(metres)
    is_dashed = dashes.any(line => line.start.x <= 20.0 + along <= line.end.x)
    ((place, half), (beside, beside_half)) =
      (lower.section(along, radius), upper.section(along, radius))
    if (place - beside).length() < half + beside_half - 0.1 { expect not is_dashed }

    // Within a station's room, the passage reaches farther than it does at this one point.
    is_between_rooms = radius + 1 < metres < lower.run - lower.radius
    if is_between_rooms
        and rooms_of_upper.all(((at, reach)) => (place - at).length() > half + reach + 0.1) {
      expect is_dashed
    }
  }
}

// Shafts

test "a passage that's laid across a shaft is dashed, whichever way the shaft was read" {
  found = outline_of("""
    *entrance 0 0 0 0
    0 1 5 0 0
    1 2 20 0 0
    {each("2 3 20 - down", "3 2 20 - up")}
    3 4 40 0 0
    1 5 14 80 -45
    5 6 30 80 0
    """)
  expect not found.centres[5].dashed.is_empty() and found.centres[2].dashed.is_empty()
}

test "any branching cave is dashed the same, whichever way its shafts were read" (ways: [Way; 6]) {
  upward = dashes_among_shafts(ways, is_read_upward: true)
  for at, downward in dashes_among_shafts(ways, is_read_upward: false) {
    // Each end of a dash is only placed to within a thousandth of the leg.
    expect upward[at].is_near(downward, 0.1)
  }
}
