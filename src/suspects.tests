import vectors { vec3 }
import ./caves { shot_along, survey_of }
import ./shot { Reversal }

fn suspects_in(text: Str) -> List<List<(Size, Reversal)>> {
  survey = survey_of(text)
  survey.suspects.map(suspects => {
    suspects.map(suspect => {
      readings = survey.network.legs[suspect.step.leg].reversed_by(suspect.slip)
      (readings[0].line, suspect.slip.reversal)
    })
  })
}

// The second line should be "1 2 20 0 30".
fn triangle(second_line: Str) -> Text {
  "*entrance 1 0 0 0\n{second_line}\n2 3 12 90 0\n3 1 23.3 214.7 -25.4"
}

test "each kind of reversal is told apart" {
  expect suspects_in(triangle("1 2 20 0 30")) == [[]]
  expect suspects_in(triangle("1 2 20 180 30")) == [[(2, :compass)]]
  expect suspects_in(triangle("2 1 20 0 30")) == [[(2, :stations)]]
}

test "when two readings would each explain a loop, both are named" {
  expect suspects_in(triangle("1 2 20 0 -30")) == [[(2, :slope), (4, :slope)]]
}

test "a pitch that's written up for down is found" {
  expect suspects_in("*entrance 1 0 0 0\n1 2 9 - up\n2 3 5 0 0\n*entrance 3 0 5 -9")
    == [[(2, :slope)]]
}

test "a misread tape is blamed on no reversal" {
  expect suspects_in(triangle("1 2 26 0 30")) == [[]]
}

test "a loop that closes has no suspects, though a tiny reading could be reversed" {
  expect suspects_in("*entrance 1 0 0 0\n1 2 30 0 0\n2 3 0.1 0 0\n3 1 30.1 180 0") == [[]]
}

test "a suspect that another loop speaks for comes last" {
  survey = survey_of("""
    *entrance 1 0 0 0
    1 2 10 0 0
    1 5 7.07 315 0
    2 3 10 90 0
    3 4 10.1 0 0
    4 1 10 270 0
    5 2 7.07 45 0
    """)
  suspects = survey.suspects[1]
  expect suspects.map(suspect => (suspect.step.leg, suspect.effect.spoils)) == [(3, []), (0, [0])]
}

test "a suspect that explains two loops comes before one that explains only one" {
  survey = survey_of("""
    *entrance 1 0 0 0
    1 2 10.2 180 0
    2 3 10 90 0
    3 4 10 180 0
    4 1 10 270 0
    2 5 10 270 0
    5 6 10 180 0
    6 1 10 90 0
    """)
  expect survey.suspects.size == 2
  for suspects in survey.suspects {
    expect suspects.size == 2 and suspects[0].step.leg == 0 and suspects[0].effect.closes == [0, 1]
  }
}

test "the map still uses a suspect reading as it's written" {
  survey = survey_of("*entrance 1 0 0 0\n1 2 10 0 0\n3 2 10 180 0\n*entrance 3 0 0 0")
  expect not survey.suspects[0].is_empty() and survey.position(1).length() < 0.000_001
}

test "a leg is reversed in any way that one of its readings could be" {
  ends = "*entrance 1 0 0 0\n*entrance 2 0 10 0\n"
  expect suspects_in("{ends}1 2 10 180/0 0/0") == [[(3, :compass)]]
  expect suspects_in("{ends}1 2 10 180/0 0/1") == [[(3, :compass), (3, :stations)]]
}

test "a reading is tried alone only if its leg disagrees" {
  expect suspects_in(triangle("1 2 20 0 30\n1 2 20 180 30")) == [[(3, :compass)]]

  // Reversing either of these alone would close the loop.
  expect suspects_in("*entrance 1 0 0 0\n*entrance 2 0 0 0\n1 2 10 0/180 0/0") == [[]]
}

type Coordinate = Int where -30 <= it <= 30

// This works the readings out from true positions, and spoils one of them by hand.
test "a reversal that's planted in a true loop is always named" (
  corners: [(Coordinate, Coordinate, Coordinate); 5],
  choice: u8,
  reversal: Reversal,
) {
  points = corners.map(((x, y, z)) => vec3(F64(x), F64(y), F64(z)))
  planted = Int(choice) % 5
  var text = "*entrance 0 0 0 0\n"
  for at in 0..5 {
    way = points[(at + 1) % 5] - points[at]
    var from = at, to = (at + 1) % 5
    var east = way.x, north = way.y, up = way.z
    if at == planted {
      match reversal {
        :compass => {
          east = -east
          north = -north
        }
        :slope => up = -up
        :stations => swap(edit from, edit to)
      }
    }

    compass = east.atan2(north).to_degrees().floor_mod(360.0)
    text.add("{from} {to} {way.length()} {compass} {up.atan2(east.hypot(north)).to_degrees()}\n")
  }

  survey = survey_of(text)
  if survey.loops[0].misses_badly() {
    expect survey.suspects[0].any(
      suspect => suspect.step.leg == planted and suspect.miss_left < 0.001
    )
    expect survey.suspects[0][0].miss_left < 0.001
  }
}

type Name = Int where 0 <= it < 6
type Error = Int where -9 <= it <= 9

test "a reversal that's named with one entrance is still named with more, wherever they're put" (
  corners: [(Coordinate, Coordinate); 6],
  joins: [(Name, Name); 8],
  choice: u8,
  entrances: [(Name, Error, Error, Error); 3],
) {
  points = List.filled_by(6, at => vec3(10.0 * F64(at), F64(corners[at].0), F64(corners[at].1)))
  legs = joins.filter(((from, to)) => from != to)
  var text = ""
  for at, (from, to) in legs {
    way = points[to] - points[from]
    text.add("{from} {to} {shot_along(if at == Int(choice) % legs.size { -way } else { way })}\n")
  }

  // The entrances come last, so the first one needn't be the first that's named.
  var fixed = Set<Name>(), named_with_one = List<(Size, Reversal)>()
  for at, (name, east, north, up) in entrances {
    if not fixed.add(name) { continue }
    place = points[name] + vec3(F64(east), F64(north), F64(up))
    text.add("*entrance {name} {place.x} {place.y} {place.z}\n")
    named = suspects_in(text).flat_map(suspects => copy suspects)
    if at == 0 { named_with_one = named }
    expect named_with_one.all(suspect => named.has(suspect))
  }
}
