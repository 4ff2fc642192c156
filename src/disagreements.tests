import vectors { vec3 }
import ./caves { Row, survey_of }
import ./report
import ./shot { Point }

fn rows_in(text: Str) -> List<Text> {
  printed = report.report(survey_of(text), lists_stations: false).cut_text("\nLoops:").0
  printed.lines().filter(row => row.contains(" leaves ")).map(row => row.words().list().join(" "))
}

test "gaps that print alike go by reading, and then compass, slope, stations" {
  expect rows_in("*entrance a 0 0 0\na b 10 0/0 0.01/0.01") == [
    "line 2 a to b compass 180, not 0 leaves 0.00 m",
    "line 2 a to b stations swapped leaves 0.00 m",
    "line 2 b to a compass 180, not 0 leaves 0.00 m",
    "line 2 b to a stations swapped leaves 0.00 m",
  ]
}

test "a suspect can close one loop and spoil another" {
  found = rows_in("""
    *entrance a 0 0 0
    *entrance c 10 10 0
    *entrance d -10 0 0
    a b 10 0/0 0/0
    b c 10 90 0
    b d 10.1 270 0
    """)
  expect found[0]
    == "line 4 b to a compass 180, not 0 leaves 0.00 m, and closes loop 1, but would spoil loop 2"
}

// A slow model follows. It tries each reversal by writing the notebook out again.
const true_legs = [
  (0, 1, 12, 90, 0),
  (1, 2, 10, 0, 24),
  (2, 0, 16, 233, -15),
  (1, 3, 9, 0, 0),
  (3, 2, 4, 0, 90),
]

type Choice = Int where 0 <= it < 5
type Error = Int where 0 <= it <= 3

data Take {
  leg: Choice,
  is_backward: Bool,
  slip: Reversal?,
  degrees: Error,
  is_long: Bool,
  roughness: Error,
}

fn reversed(row: Row, reversal: Reversal) -> Row {
  back = row.backward()
  match reversal {
    :compass => Row { ..row, compass: back.compass }
    :slope => Row { ..row, slope: back.slope }
    :stations => Row { ..row, compass: back.compass, slope: back.slope }
  }
}

fn Take.row(self) -> Row {
  (from, to, tape, compass, slope) = true_legs[@leg]
  row = Row {
    from,
    to,
    tape: tape + Int(@is_long),
    compass: compass + @degrees,
    slope,
    walls: none,
  }

  taken = if @is_backward { row.backward() } else { row }
  if @slip is some(reversal) { reversed(taken, reversal) } else { taken }
}

fn Take.error(self) -> F64 { F64(1 + @roughness) / 10.0 }

fn notebook_of(takes: [Take], rows: [Row]) -> Text {
  var text = "*entrance 1 0 0 0\n"
  for at, row in rows { text.add("*accuracy {takes[at].error()} 1\n{row.line()}\n") }
  text
}

fn way_of(row: Row) -> Point {
  (bearing, rise) = (F64(row.compass).to_radians(), F64(row.slope).to_radians())
  way = vec3(rise.cos() * bearing.sin(), rise.cos() * bearing.cos(), rise.sin())
  way.scale(F64(if row.from < row.to { row.tape } else { -row.tape }))
}

// Returns the width and the allowance for each pair of one leg's rows.
fn pairs_of(takes: [Take], rows: [Row], members: [Size]) -> List<(F64, F64)> {
  members.flat_map(a => members.map(b => {
    variance = [a, b].sum(at => takes[at].error().powi(2) + F64(rows[at].tape).to_radians().powi(2))
    ((way_of(rows[a]) - way_of(rows[b])).length(), 3.0 * variance.sqrt())
  }))
}

fn reversals_of(row: Row) -> List<Reversal> {
  match row.slope.abs() {
    0 => [:compass]
    90 => [:slope]
    else => [:compass, :slope, :stations]
  }
}

test "the disagreeing legs and their suspects are those that a slow model finds" (
  takes: [Take; 9],
) {
  rows = takes.map(each => each.row())
  survey = survey_of(notebook_of(takes, rows))
  printed = report.report(survey, lists_stations: false)
  for leg_index, leg in survey.network.legs {
    first = takes[(leg.readings[0].line - 3) / 2]
    members = List<Size>.filled_by(9, at => at).filter(at => takes[at].leg == first.leg)
    (width, allowed) =
      pairs_of(takes, rows, members).max_by(pair => pair.0 - pair.1) else panic("a leg has a row")
    heading = printed.lines()
      .first_where(line => line.starts_with("  {survey.notebook.ends(leg.from, leg.to)} DISAGREES"))
    found = survey.leg_suspects[leg_index]
    if width <= allowed {
      expect heading is none and found.is_empty()
      continue
    }

    expect heading?.ends_with(": {width.to_fixed(2)} m apart, with {allowed.to_fixed(2)} m allowed")
      == true

    var expected = List<LegSuspect>()
    for position, at in members {
      for reversal in reversals_of(rows[at]) {
        var mended = copy rows
        mended[at] = reversed(rows[at], reversal)
        pairs = pairs_of(takes, mended, members)
        if pairs.any(pair => pair.0 > pair.1) { continue }

        after = survey_of(notebook_of(takes, mended)).loops
        changed = List<Size>
          .filled_by(after.size, i => i)
          .filter(i => after[i].misses_badly() != survey.loops[i].misses_badly())
        expected.push(LegSuspect {
          slip: Slip { reversal, reading: position },
          gap_left: (pairs.map(pair => pair.0).max() else 0.0).round_to(2),
          effect: LoopEffect {
            closes: changed.filter(i => not after[i].misses_badly()),
            spoils: changed.filter(i => after[i].misses_badly()),
          },
        })
      }
    }

    expected.sort_by(each => (each.effect.spoils.size > 0, -each.effect.closes.size, each.gap_left))
    expect found.map(each => LegSuspect { ..each, gap_left: each.gap_left.round_to(2) }) == expected
  }
}
