// What holds for both the plan and the side view.
import ./caves { Tangle, survey_of }
import ./plan
import ./side

test "any cave can be drawn both ways, with no number lost" (tangle: Tangle) {
  survey = survey_of(tangle.text())
  legs = survey.network.legs
  feet = legs.count(leg => leg.is_shaft)
  for (file, count) in [(side.svg(survey), legs.size), (plan.svg(survey), legs.size + feet)] {
    expect not file.contains("NaN") and not file.contains("Infinity")
    expect file.count("<polygon") == count
  }
}

test "a notebook with nothing to draw gives a page that says so" {
  survey = survey_of(each("", "1 2 5 0 0"))
  for file in [side.svg(survey), plan.svg(survey)] { expect file.contains("no *entrance line") }
}

test "the largest and smallest numbers that a notebook allows can be drawn" {
  survey = survey_of("""
    *entrance 1 -100000000 -100000000 -100000000
    *entrance 4 100000000 100000000 100000000
    *entrance alone 0 0 0
    1 2 100000 360 90  100000 100000 100000 100000
    2 3 0 0 0  0 0 0 0
    3 4 1e-300 0 0  0 0 0 0
    """)
  for file in [side.svg(survey), plan.svg(survey)] {
    expect file.size < 100_000 and not file.contains("NaN") and not file.contains("Infinity")
  }
}

test "an excluded reading has no effect on either picture, wherever it's written" (
  tangle: Tangle,
  row: caves.Row,
  choice: u8,
) {
  text = tangle.text()
  var lines = text.lines().map(line => "{line}\n")
  lines.insert(Int(choice) % (lines.size + 1), "*exclude {row.line()}\n")
  (survey, with_excluded) = (survey_of(text), survey_of(lines.join("")))
  expect plan.svg(with_excluded) == plan.svg(survey)
  expect side.svg(with_excluded) == side.svg(survey)
}

// The shaft is on the longest way, or else rounding would decide which way its foot is unrolled.
test "exact backsights and repeats change neither picture of a cave with no loop" (
  again: [caves.Rereading; 5],
) {
  rows = [
    (0, 1, 12, 91, -3),
    (1, 2, 9, 2, 5),
    (2, 5, 15, 134, -1),
    (2, 3, 6, 0, -90),
    (3, 4, 17, 205, -8),
  ]
  cave = Tangle {
    other_entrances: [],
    rows: rows.map(((from, to, tape, compass, slope)) => caves.Row {
      from,
      to,
      tape,
      compass,
      slope,
      walls: [1, 2, 3, 1],
    }),
  }

  (once, twice) = (survey_of(cave.text()), survey_of(cave.text(again)))
  expect plan.svg(twice) == plan.svg(once)
  expect side.svg(twice) == side.svg(once)
}
