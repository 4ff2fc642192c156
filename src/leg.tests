import vectors { vec3 }
import ./caves { Row, Tangle, survey_of }

test "a leg has every used reading between its stations, and the first one's direction and place" {
  survey = survey_of("""
    *entrance a 0 0 0
    *exclude a b 9 0 0
    c b 5 90 0
    b a 10 180/0 0/0
    b c 5 270 0
    a b 10 0 0
    """)
  expect survey.network.legs.map(leg => {
    (survey.notebook.ends(leg.from, leg.to), leg.readings.map(reading => reading.line))
  }) == [("c to b", [3, 5]), ("b to a", [4, 4, 6])]
}

test "a leg has the weighted mean of the offsets, the plain mean of the tapes and the least error" {
  survey =
    survey_of("*entrance 1 0 0 0\n*accuracy 0.2 0\n1 2 11 0 0\n*accuracy 0.1 0\n2 1 10 180 0")
  leg = survey.network.legs[0]
  expect (leg.offset - vec3(0.0, 10.2, 0.0)).length() < 0.000_001
  expect leg.length == 10.5 and leg.variance.is_near(0.01, 0.000_001)
}

test "a backsight's tape counts for both of its readings" {
  expect survey_of("*entrance 1 0 0 0\n1 2 10 0/180 0/0\n1 2 13 0 0").network.legs[0].length == 11.0
}

test "with no loop, a leg leads where the adjustment puts its station" (rows: [(Row, Bool); 4]) {
  var text = "*entrance 0 0 0 0\n"
  for (row, is_backward) in rows {
    read_as = if is_backward {
      Row { ..row, from: 1, to: 0 }
    } else {
      Row { ..row, from: 0, to: 1 }
    }

    text.add("{read_as.line()}\n")
  }

  survey = survey_of(text)
  leg = survey.network.legs[0]
  expect survey.loops.is_empty()
  expect (survey.position(leg.to) - survey.position(leg.from) - leg.offset).length() < 0.000_001
}

test "backsights put each station where the same readings do, one to a line" (
  entrances: Tangle,
  rows: [(Row, caves.Compass, caves.Slope); 10],
) {
  var joined = Tangle { ..entrances, rows: [] }.text(), apart = copy joined
  for (row, compass, slope) in rows {
    if row.from == row.to { continue }
    back = Row { ..row.backward(), compass, slope }
    joined.add("{row.line(back)}\n")
    apart.add("{row.line()}\n{back.line()}\n")
  }

  expect survey_of(joined).positions == survey_of(apart).positions
}

test "exact backsights and repeats change neither the length nor the loops" (
  tangle: Tangle,
  again: [caves.Rereading; 7],
) {
  once = survey_of(tangle.read_once().text())
  twice = survey_of(tangle.read_once().text(again))
  expect twice.network.legs.map(leg => leg.length) == once.network.legs.map(leg => leg.length)
  expect twice.loops.map(found => found.steps) == once.loops.map(found => found.steps)
  for at, found in twice.loops {
    expect (found.miss - once.loops[at].miss).length() < 0.000_001
    expect (found.length, found.allowance) == (once.loops[at].length, once.loops[at].allowance)
  }
}
