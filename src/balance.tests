import vectors { vec3 }
import ./caves { Tangle, survey_of }
import ./survey { Survey }

fn Survey.accepts(self, positions: [Point?]) -> Bool {
  check(@notebook.stations, @network.used, positions)
}

test "a station that's a hundredth of a millimetre out of place is caught" (tangle: Tangle) {
  survey = survey_of(tangle.text())
  expect survey.accepts(survey.positions)
  for at, station in survey.notebook.stations {
    if station.entrance is not none or survey.positions[at] is none { continue }
    for nudge in [vec3(1e-5, 0.0, 0.0), vec3(0.0, -1e-5, 0.0), vec3(0.0, 0.0, 1e-5)] {
      var moved = copy survey.positions
      moved[at] = survey.position(at) + nudge
      expect not survey.accepts(moved)
    }
  }
}

test "a position that isn't a finite number is caught, even where no leg leads" {
  survey = survey_of("*entrance 1 0 0 0\n1 2 10 0 0\n*entrance 3 5 5 5")
  var spoiled = copy survey.positions
  spoiled[each(0..3)] = vec3(0.0, 10.0, each(F64.infinity(), -F64.infinity(), F64.nan()))
  expect not survey.accepts(spoiled)
}

test "a leg with an end that has no position is caught" {
  expect not survey_of("*entrance 1 0 0 0\n1 2 10 0 0").accepts([Point.zero(), none])
}

test "a map that mends a suspect, leaves it out or trusts it less is caught" {
  start = "*entrance 1 0 0 0\n1 2 10 0 0\n2 3 10 90 0\n"
  other = each("3 1 14.1 225 0", "*exclude 3 1 14.1 45 0", "*accuracy 0.11 1\n3 1 14.1 45 0")
  expect not survey_of("{start}3 1 14.1 45 0").accepts(survey_of("{start}{other}").positions)
}
