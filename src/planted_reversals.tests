// Works out readings from true positions, reverses one of them, and checks that it's found.
import vectors { vec3 }
import ./caves { report_on, shot_along, survey_of, suspects_in }
import ./shot { Point, Reversal }

type Coordinate = Int where -30 <= it <= 30
type Name = Int where 0 <= it < 6
type LegCount = Int where 1 <= it <= 3
type Error = Int where -9 <= it <= 9

// The true positions of six stations. No two are within 10 m, so that a swap always makes a loop
// miss badly.
data SixPoints { north_and_up: [(Coordinate, Coordinate); 6] }

fn SixPoints.point(self, name: Name) -> Point {
  (north, up) = @north_and_up[name]
  vec3(10.0 * F64(name), F64(north), F64(up))
}

fn SixPoints.way(self, from: Name, to: Name) -> Point { @point(to) - @point(from) }

fn SixPoints.entrance(self, name: Name, error: Point = Point.zero()) -> Text {
  place = @point(name) + error
  "*entrance {name} {place.x} {place.y} {place.z}\n"
}

// Returns a line for each leg. The one at `planted` has its stations swapped.
fn SixPoints.readings(self, legs: [(Name, Name)], planted: Int) -> Text {
  var text = ""
  for at, (from, to) in legs {
    way = if at == planted { @way(to, from) } else { @way(from, to) }
    text.add("{from} {to} {shot_along(way)}\n")
  }

  text
}

// Returns the readings of a way that goes straight between two stations, in equal legs.
fn readings_along(from: Str, to: Str, way: Point, count: Size, prefix: Str) -> List<Text> {
  names = [copy from] + List.filled_by(count - 1, at => "{prefix}.{at}") + [copy to]
  List.filled_by(
    count,
    at => "{names[at]} {names[at + 1]} {shot_along(way.scale(1.0 / F64(count)))}\n",
  )
}

fn is_same_pair(a: (Name, Name), b: (Name, Name)) -> Bool { a == b or a == (b.1, b.0) }

// Stations 0 and 5 are the entrances. A leg is on a loop if it's connected to one, and the other
// legs would still join its ends, underground or by the surface.
fn is_on_a_loop(chosen: (Name, Name), others: [(Name, Name)]) -> Bool {
  var regions: List<Int> = [0, 1, 2, 3, 4, 0]
  for (from, to) in others {
    regions = regions.map(each => if each == regions[from] { regions[to] } else { each })
  }

  regions[chosen.0] == regions[0] and regions[chosen.1] == regions[0]
}

// Says that reversing the lines is said to close a loop exactly, and to spoil none.
fn blames(printed: Str, lines: Str) -> Bool {
  printed.lines().any(
    row => row.starts_with("      {lines} ")
      and row.contains("leaves 0.00 m")
      and not row.contains("spoil")
  )
}

// This works the readings out from true positions, and spoils one of them by hand.
test "a reversal that's planted in a true loop is always named" (
  corners: [(Coordinate, Coordinate, Coordinate); 5],
  choice: u8,
  reversal: Reversal,
) {
  points = corners.map(((x, y, z)) => vec3(F64(x), F64(y), F64(z)))
  planted = Int(choice) % 5
  var text = "*entrance 0 0 0 0\n"
  for at in 0..5 {
    way = points[(at + 1) % 5] - points[at]
    var from = at, to = (at + 1) % 5
    var east = way.x, north = way.y, up = way.z
    if at == planted {
      match reversal {
        :compass => {
          east = -east
          north = -north
        }
        :slope => up = -up
        :stations => swap(edit from, edit to)
      }
    }

    compass = east.atan2(north).to_degrees().floor_mod(360.0)
    text.add("{from} {to} {way.length()} {compass} {up.atan2(east.hypot(north)).to_degrees()}\n")
  }

  survey = survey_of(text)
  if survey.loops[0].misses_badly() {
    expect survey.suspects[0].any(
      suspect => suspect.step.leg == planted and suspect.miss_left < 0.001
    )
    expect survey.suspects[0][0].miss_left < 0.001
  }
}

test "swapped stations in a cave of many loops are reported if a loop or a repeat checks them" (
  cave: SixPoints,
  drawn: [(Name, Name); 9],
  choice: u8,
) {
  legs = drawn.filter(((from, to)) => from != to)
  if legs.is_empty() { return }
  planted = Int(choice) % legs.size

  printed = report_on(cave.readings(legs, planted) + cave.entrance(0) + cave.entrance(5))
  others = legs.filter(pair => not is_same_pair(pair, legs[planted]))
  is_named = blames(printed, "line {planted + 1}")
  is_looped = is_on_a_loop(legs[planted], others)
  is_connected = is_on_a_loop(legs[planted], legs)
  is_repeated = is_connected and others.size < legs.size - 1
  expect is_named == (is_looped or is_repeated) and printed.contains("DISAGREES") == is_repeated
  expect printed.contains("MISSES BADLY") == is_looped and not printed.contains("No one reversed")
}

test "a reversal on a loop of careful readings is reported, whatever rough ones there are" (
  cave: SixPoints,
  careful: [(Name, Name, LegCount); 8],
  rough: [(Name, Name); 4],
  choice: u8,
) {
  ways = careful.filter(((from, to, _)) => from != to)
  if ways.is_empty() { return }
  planted = Int(choice) % ways.size

  var lines: List<Text> = ["*accuracy 0.1 0\n"], planted_line = 0
  for at, (from, to, count) in ways {
    var readings = readings_along("{from}", "{to}", cave.way(from, to), count, "{at}")
    if at == planted {
      words = readings[0].words().list()
      readings[0] = "{words[1]} {words[0]} {words[2..].join(" ")}\n"
      planted_line = lines.size + 1
    }

    lines.append(readings)
  }

  // A loop with one of these is allowed 300 m, which would hide any reversal.
  lines.push("*accuracy 100 0\n")
  ends = (ways[planted].0, ways[planted].1)
  is_direct = ways[planted].2 == 1
  var rough_lines = ""
  for (from, to) in rough {
    if from != to {
      lines.push("{from} {to} {shot_along(cave.way(from, to))}\n")
      if is_direct and is_same_pair((from, to), ends) { rough_lines.add(", {lines.size}") }
    }
  }

  lines.extend([cave.entrance(0), cave.entrance(5)])

  var others = copy ways
  _ = others.remove(planted)
  if is_on_a_loop(ends, others.map(((from, to, _)) => (from, to))) {
    // Rough readings agree with anything, so they're reversed along with a lone careful one.
    is_alone = not others.any(((from, to, count)) => count == 1 and is_same_pair((from, to), ends))
    is_joint = is_alone and not rough_lines.is_empty()
    blamed = if is_joint { "lines {planted_line}{rough_lines}" } else { "line {planted_line}" }
    expect blames(report_on(lines.join("")), blamed)
  }
}

test "a reversal that's named with one entrance is still named with more, wherever they're put" (
  cave: SixPoints,
  joins: [(Name, Name); 8],
  choice: u8,
  entrances: [(Name, Error, Error, Error); 3],
) {
  legs = joins.filter(((from, to)) => from != to)
  var text = cave.readings(legs, planted: Int(choice) % max(legs.size, 1))

  // The entrances come last, so the first one needn't be the first that's named.
  var fixed = Set<Name>(), named_with_one = List<(Size, Reversal)>()
  for at, (name, east, north, up) in entrances {
    if not fixed.add(name) { continue }
    text.add(cave.entrance(name, vec3(F64(east), F64(north), F64(up))))
    named = suspects_in(text).flat_map(suspects => copy suspects)
    if at == 0 { named_with_one = named }
    expect named_with_one.all(suspect => named.has(suspect))
  }
}
