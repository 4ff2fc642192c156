import vectors { vec3 }
import ./caves { Compass, Name, Slope, Tangle, Tape, survey_of }

fn is_at(point: Point, east: F64, north: F64, height: F64) -> Bool {
  (point - vec3(east, north, height)).length() < 0.000_001
}

test "with no loop, stations are where the readings put them" {
  survey = survey_of("*entrance 1 100 200 50\n1 2 10 90 0\n3 2 4 - up\n8 9 1 0 0")
  expect is_at(survey.position(1), 110.0, 200.0, 50.0)
  expect is_at(survey.position(2), 110.0, 200.0, 46.0)
  expect survey.positions[3..] == [none, none]
}

test "equal readings between two entrances share the error equally" {
  survey =
    survey_of("*entrance 1 0 0 0\n1 2 10 90 0\n2 3 10 90 0\n3 4 10 90 0\n*entrance 4 30 0.9 0")
  expect is_at(survey.position(1), 10.0, 0.3, 0.0) and is_at(survey.position(2), 20.0, 0.6, 0.0)
  expect survey.position(0) == vec3(0.0, 0.0, 0.0) and survey.position(3) == vec3(30.0, 0.9, 0.0)
}

test "a reading that's half as accurate takes four times the error" {
  survey = survey_of("*entrance 1 0 0 0\n*accuracy 0.1 0\n1 2 10 0 0\n*accuracy 0.2 0\n1 2 11 0 0")
  expect is_at(survey.position(1), 0.0, 10.2, 0.0)
}

test "the strongest and weakest readings can be mixed, far from the origin" {
  survey = survey_of("""
    *entrance 1 100000000 0 0
    *accuracy 100 90
    1 2 100000 0 0
    *accuracy 0.001 0
    2 3 1 0 0
    3 4 1 0 0
    2 4 2.003 0 0
    """)
  expect is_at(survey.position(3), 100_000_000.0, 100_002.002, 0.0)
}

test "an excluded reading has no effect on any position" (tangle: Tangle) {
  survey = survey_of(tangle.text())
  with_excluded = survey_of("{tangle.text()}*exclude 0 1 10 0 0")
  expect with_excluded.positions[..survey.positions.size] == survey.positions
}

// A sum of squares is least just where this holds, so it checks the answer with no second solver.
test "at each station that's free to move, the weighted errors cancel" (tangle: Tangle) {
  survey = survey_of(tangle.text())
  var sums = List.filled(survey.positions.size, Point.zero())
  for reading in survey.network.used {
    error = survey.position(reading.to) - survey.position(reading.from) - reading.shot.offset()
    weight = 1.0 / (0.01 + (reading.shot.tape * 0.017_453_292_519_943_3).powi(2))
    sums[reading.to] += error.scale(weight)
    sums[reading.from] -= error.scale(weight)
  }

  for at, station in survey.notebook.stations {
    if station.entrance is none { expect is_at(sums[at], 0.0, 0.0, 0.0) }
  }
}

type Centimetres = Int where 1 <= it <= 100
type Degrees = Int where 0 <= it <= 10

// The claims take a shot's offset and variance on trust, so this works both out for itself.
test "each reading of a loop takes a share of the miss in proportion to its variance" (
  readings: [(Tape, Compass, Slope, Centimetres, Degrees); 4],
  declination: i8,
) {
  var text = "*entrance 0 0 0 0\n*declination {declination}\n"
  var offsets = List<Point>(), variances = List<F64>(), miss = Point.zero()
  for at, (tape, compass, slope, centimetres, degrees) in readings {
    metres = F64(centimetres) / 100.0
    text.add("*accuracy {metres} {degrees}\n{at} {(at + 1) % 4} {tape} {compass} {slope}\n")

    (bearing, rise) = (F64(compass + declination).to_radians(), F64(slope).to_radians())
    way = vec3(rise.cos() * bearing.sin(), rise.cos() * bearing.cos(), rise.sin())
    offsets.push(way.scale(F64(tape)))
    variances.push(metres.hypot(F64(tape * degrees).to_radians()).powi(2))
    miss += offsets[at]
  }

  survey = survey_of(text)
  for at, offset in offsets {
    taken = offset - (survey.position((at + 1) % 4) - survey.position(at))
    expect is_at(taken - miss.scale(variances[at] / variances.sum()), 0.0, 0.0, 0.0)
  }
}

table Extreme | tape: Str | accuracy: Str | place: Str {
  least       | "0"       | "0.001 0"     | "-100000000 -100000000 -100000000"
  tiny        | "1e-300"  | "0.001 90"    | "1e-300 0 0"
  usual       | "7.3"     | "0.1 1"       | "412345.6 5123456.7 312"
  most        | "100000"  | "100 90"      | "100000000 100000000 100000000"
}

// A failed check ends the command, so it must never take rounding for a wrong answer.
test "any mix of the largest and smallest numbers passes the check of balance" (
  entrances: [Extreme; 2],
  readings: [(Name, Name, Extreme, Extreme, Compass, Slope); 16],
) {
  var text = "*entrance 0 {entrances[0].place}\n*entrance 7 {entrances[1].place}\n"
  for (from, to, length, care, compass, slope) in readings {
    if from != to {
      text.add("*accuracy {care.accuracy}\n{from} {to} {length.tape} {compass} {slope}\n")
    }
  }

  survey = survey_of(text)
  expect balance.check(survey.notebook.stations, survey.network.used, survey.positions)
}
