import ./caves { survey_of }
import ./layout { Layout }

// If one bent anywhere else, a dip beneath another passage could be missed there.
test "a floor and a ceiling are straight between a tube's creases" {
  survey = survey_of("*entrance 1 0 0 0\n1 2 {each(5, 20)} 30 -40  3 2 4 1")
  cave = Layout.of(survey)
  tube = cave.pieces[0].tube(cave.rooms)
  stops = (tube.creases + [-9.0, 9.0]).sorted_by(part => part)
  for at in 1..stops.size {
    found = [stops[at - 1], (stops[at - 1] + stops[at]) / 2.0, stops[at]].map(part => {
      cave.pieces[0].headroom(tube.centre.at(part))
    })

    expect found[1].floor.is_near((found[0].floor + found[2].floor) / 2.0, 0.000_001)
    expect found[1].ceiling.is_near((found[0].ceiling + found[2].ceiling) / 2.0, 0.000_001)
  }
}
