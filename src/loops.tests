import vectors { vec3 }
import ./caves { Name, Row, Tangle, survey_of }

test "a loop's miss is where its readings end up" {
  survey = survey_of("*entrance 1 0 0 0\n1 2 10 0 0\n3 2 10 270 0\n3 4 10 180 0\n4 1 10.4 270 0")
  expect survey.loops.size == 1
  square = survey.loops[0]
  expect square.steps.map(step => (step.leg, step.is_forward))
    == [(0, true), (1, false), (2, true), (3, true)]
  expect (square.miss - vec3(-0.4, 0.0, 0.0)).length() < 0.000_001
  expect square.length == 40.4 and not square.misses_badly()
}

test "a reading between two entrances misses badly past three times its error" {
  (tape, is_bad) = each((10.29, false), (10.31, true), (9.69, true))
  survey = survey_of("*entrance 1 5 5 0\n*entrance 2 5 15 0\n*accuracy 0.1 0\n1 2 {tape} 0 0")
  expect survey.loops.map(found => found.misses_badly()) == [is_bad]
}

test "an excluded reading, or a part with no entrance, makes no loop" {
  survey = survey_of("*entrance 1 0 0 0\n1 2 5 0 0\n*exclude 2 1 5 0 0\n3 4 5 0 0\n4 3 5 180 0")
  expect survey.loops.is_empty()
}

test "a grid's loops are its small squares" {
  var text = "*entrance 0.0 0 0 0\n"
  for x in 0..5 {
    for y in 0..4 {
      text.add("{x}.{y} {x}.{y + 1} 5 0 0\n{y}.{x} {y + 1}.{x} 5 90 0\n")
    }
  }

  expect survey_of(text).loops.map(found => found.steps.size) == List.filled(16, 4)
}

test "there's one new loop for each reading that places no new station" (tangle: Tangle) {
  survey = survey_of(tangle.text())
  entrances = survey.notebook.stations.count(station => station.entrance is not none)
  free = survey.positions.count(position => position is not none) - entrances
  basic = basic_loops(survey.notebook.stations, survey.network)
  expect basic.size == survey.network.legs.size - free and survey.loops[..basic.size] == basic

  var seen = Set<Size>()
  for found in basic {
    used = found.steps.map(step => step.leg)
    expect not used.all(leg => seen.has(leg)) and Set.of(used).size == used.size
    seen.extend(used)
  }
}

test "a loop is unbroken, and the adjustment takes up exactly its miss" (tangle: Tangle) {
  survey = survey_of(tangle.text())
  legs = survey.network.legs
  for found in survey.loops {
    var left = found.miss
    for at, step in found.steps {
      if at > 0 { expect found.steps[at - 1].end(legs) == step.start(legs) }
      adjusted = survey.position(step.end(legs)) - survey.position(step.start(legs))
      left += adjusted - step.along(legs[step.leg].offset)
    }

    expect left.length() < 0.000_001
  }
}

fn legs_of(found: Loop) -> Set<Size> { Set.of(found.steps.map(step => step.leg)) }

test "the bad loops of each cave's first entrance are listed once, after the others" (
  rows: [Row; 9],
  drawn: [(Name, i8); 5],
  is_two_caves: Bool,
) {
  var all = "", cave_of = List.filled_by(8, name => name)
  for row in rows {
    if row.from == row.to or (is_two_caves and row.from % 2 != row.to % 2) {
      all.add("*exclude ")
    } else {
      cave_of = cave_of.map(cave => if cave == cave_of[row.from] { cave_of[row.to] } else { cave })
    }

    all.add("{row.line()}\n")
  }

  var firsts = copy all, fixed = Set<Name>(), entered = Set<Int>()
  for (name, east) in drawn {
    line = "*entrance {name} {east} 0 0\n"
    if fixed.add(name) { all.add(line) }
    if entered.add(cave_of[name]) { firsts.add(line) }
  }

  survey = survey_of(all)
  var expected = basic_loops(survey.notebook.stations, survey.network).map(legs_of)
  for found in survey_of(firsts).loops {
    if found.misses_badly() { expected.push_unique(legs_of(found)) }
  }

  expect survey.loops.map(legs_of) == expected
}
