import ./caves { survey_of }
import ./shapes { Bounds }

fn room_of(text: Str, station: Size) -> Room {
  rooms(survey_of("*entrance 1 0 0 0\n{text}"))[station]
}

// Returns how far the room reaches to the north and to the south.
fn north_and_south(found: Room) -> (F64, F64) {
  bounds = Bounds.around(found.footprint)
  (bounds.high.y.round_to(3), -bounds.low.y.round_to(3))
}

test "a reading's walls are at its second station, facing the way that it was taken" {
  eastward = room_of("1 2 10 90 0  3 1 4 2", 1)
  expect north_and_south(eastward) == (3.0, 1.0) and eastward.up == 4.0 and eastward.down == 2.0
  expect north_and_south(room_of("1 2 10 270 0  3 1 4 2", 1)) == (1.0, 3.0)
}

test "a *walls line and a pitch face along the station's first reading that isn't vertical" {
  expect north_and_south(room_of("*walls 1 3 1 0 0\n1 2 5 - up\n1 3 10 90 0", 0)) == (3.0, 1.0)
  expect north_and_south(room_of("1 2 5 - down  3 1 0 0\n2 3 10 270 0", 1)) == (1.0, 3.0)
}

test "a wall that wasn't measured is half a metre away" {
  bare = room_of("1 2 10 90 0", 1)
  expect north_and_south(bare) == (0.5, 0.5) and bare.up == 0.5 and bare.down == 0.5
  expect north_and_south(room_of("1 2 10 90 0  2 - - -", 1)) == (2.0, 0.5)
}

test "a station that's measured twice takes in both" {
  twice = room_of("1 2 10 90 0  3 0.2 0.1 -\n1 2 10 90 0  1 0.3 - 0.2\n1 2 10 90 0  - - - -", 1)
  expect north_and_south(twice) == (3.0, 0.3) and twice.up == 0.1 and twice.down == 0.2
}

test "each reading of a leg has its walls where it ended, facing as it was taken" {
  both_ways = "1 2 10 90/270 0/0  3 1 1 1\n2 1 10 270 0  4 2 1 1"
  expect north_and_south(room_of(both_ways, 1)) == (3.0, 1.0)
  expect north_and_south(room_of(both_ways, 0)) == (2.0, 4.0)
}

test "a *walls line faces the first sloping reading, though a later one is on an earlier leg" {
  found = room_of("*walls 1 3 1 0 0\n1 2 5 - up\n1 3 10 90 0\n1 2 5 0 89", 0)
  expect north_and_south(found) == (3.0, 1.0)
}

test "a reading with a tape of 0 that faces south has its left wall to the east" {
  bounds = Bounds.around(room_of("1 2 20 180 0\n2 3 0 180 0 8 0 2 0", 2).footprint)
  expect (bounds.low.x.round_to(3), bounds.high.x.round_to(3)) == (0.0, 8.0)
}

type Slope = Int where -89 <= it <= 89

test "walls face the compass of any reading that isn't vertical, whatever its tape" (
  compass: caves.Compass,
  slope: Slope,
  declination: i8,
  onward: caves.Compass,
) {
  reading = "{each("0", "1e-300", "0.01", "30")} {compass} {slope}"
  (lines, station) = each(
    ("1 2 10 {onward} 0\n2 3 {reading}  8 2 1 1", 2),
    ("*walls 1 8 2 1 1\n1 2 {reading}\n1 3 10 {onward} 0", 0),
    ("1 2 9 - down  8 2 1 1\n2 3 {reading}\n2 4 10 {onward} 0", 1),
  )
  left = F64(compass + Int(declination) - 90).to_radians()
  leftward = vec2(left.sin(), left.cos())
  sides = room_of("*declination {declination}\n{lines}", station).sides
  expect (sides[0] - leftward.scale(8.0)).length() < 0.000_001
  expect (sides[1] + leftward.scale(2.0)).length() < 0.000_001
}
