import ./caves { Tangle, survey_of }

fn places_in(text: Str) -> List<F64?> {
  unroll(survey_of(text)).stations.map(place => place.map(x => x.round_to(3)))
}

test "a winding passage is straightened, whichever way it was read" {
  expect places_in(
    "*entrance 1 0 0 0\n1 2 10 0 0\n3 2 10 90 60\n3 4 7 - down\n4 5 4 180 0\n8 9 1 0 0"
  ) == [0.0, 10.0, 15.0, 15.0, 19.0, none, none]
}

test "a side passage runs the other way if it turns back underground" {
  expect places_in("*entrance 1 0 0 0\n1 2 10 0 0\n2 3 4 260 0\n2 4 30 90 0\n2 5 3 280 0")
    == [0.0, 10.0, 6.0, 40.0, 13.0]
}

test "two ways on from the foot of a pitch run opposite ways" {
  expect places_in("*entrance 1 0 0 0\n1 2 10 0 0\n2 3 9 - down\n3 4 5 10 0\n3 5 8 20 0")
    == [0.0, 10.0, 10.0, 5.0, 18.0]
}

test "a loop is cut at the reading that closed it" {
  survey = survey_of("*entrance 1 0 0 0\n1 2 10 0 0\n2 3 10 90 0\n3 4 10 180 0\n4 1 10 270 0")
  expect unroll(survey).legs.map(stretch => stretch.is_loose) == [false, false, false, true]
}

test "separate caves are set side by side, and a through trip is kept whole" {
  expect places_in("""
    *entrance 1 0 0 0
    *entrance 2 0 10 0
    *entrance 3 500 0 0
    1 2 10 0 0
    3 4 5 0 0
    3 5 8 180 0
    """)
    == [0.0, 10.0, 35.0, 30.0, 43.0]
}

test "every leg keeps its level length, and each station has one place" (tangle: Tangle) {
  survey = survey_of(tangle.text())
  unrolled = unroll(survey)
  expect unrolled.stations.map(place => place is none)
    == survey.positions.map(place => place is none)
  for at, leg in survey.network.legs {
    stretch = unrolled.legs[at]
    run = (survey.position(leg.to) - survey.position(leg.from)).xy().length()
    expect (stretch.to - stretch.from).abs().is_near(run, 0.000_001)
    expect unrolled.stations[leg.from] == stretch.from
    expect unrolled.stations[leg.to] == stretch.to or stretch.is_loose
  }
}
