import ./caves { survey_of, suspects_in }

// The second line should be "1 2 20 0 30".
fn triangle(second_line: Str) -> Text {
  "*entrance 1 0 0 0\n{second_line}\n2 3 12 90 0\n3 1 23.3 214.7 -25.4"
}

test "each kind of reversal is told apart" {
  expect suspects_in(triangle("1 2 20 0 30")) == [[]]
  expect suspects_in(triangle("1 2 20 180 30")) == [[(2, :compass)]]
  expect suspects_in(triangle("2 1 20 0 30")) == [[(2, :stations)]]
}

test "when two readings would each explain a loop, both are named" {
  expect suspects_in(triangle("1 2 20 0 -30")) == [[(2, :slope), (4, :slope)]]
}

test "a pitch that's written up for down is found" {
  expect suspects_in("*entrance 1 0 0 0\n1 2 9 - up\n2 3 5 0 0\n*entrance 3 0 5 -9")
    == [[(2, :slope)]]
}

test "a misread tape is blamed on no reversal" {
  expect suspects_in(triangle("1 2 26 0 30")) == [[]]
}

test "a loop that closes has no suspects, though a tiny reading could be reversed" {
  expect suspects_in("*entrance 1 0 0 0\n1 2 30 0 0\n2 3 0.1 0 0\n3 1 30.1 180 0") == [[]]
}

test "a suspect that another loop speaks for comes last" {
  survey = survey_of("""
    *entrance 1 0 0 0
    1 2 10 0 0
    1 5 7.07 315 0
    2 3 10 90 0
    3 4 10.1 0 0
    4 1 10 270 0
    5 2 7.07 45 0
    """)
  suspects = survey.suspects[1]
  expect suspects.map(suspect => (suspect.step.leg, suspect.effect.spoils)) == [(3, []), (0, [0])]
}

test "a suspect that explains two loops comes before one that explains only one" {
  survey = survey_of("""
    *entrance 1 0 0 0
    1 2 10.2 180 0
    2 3 10 90 0
    3 4 10 180 0
    4 1 10 270 0
    2 5 10 270 0
    5 6 10 180 0
    6 1 10 90 0
    """)
  expect survey.suspects.size == 2
  for suspects in survey.suspects {
    expect suspects.size == 2 and suspects[0].step.leg == 0 and suspects[0].effect.closes == [0, 1]
  }
}

test "the map still uses a suspect reading as it's written" {
  survey = survey_of("*entrance 1 0 0 0\n1 2 10 0 0\n3 2 10 180 0\n*entrance 3 0 0 0")
  expect not survey.suspects[0].is_empty() and survey.position(1).length() < 0.000_001
}

test "a leg is reversed in any way that one of its readings could be" {
  ends = "*entrance 1 0 0 0\n*entrance 2 0 10 0\n"
  expect suspects_in("{ends}1 2 10 180/0 0/0") == [[(3, :compass)]]
  expect suspects_in("{ends}1 2 10 180/0 0/1") == [[(3, :compass), (3, :stations)]]
}

test "a reading is tried alone only if its leg disagrees" {
  expect suspects_in(triangle("1 2 20 0 30\n1 2 20 180 30")) == [[(3, :compass)]]

  // Reversing either of these alone would close the loop.
  expect suspects_in("*entrance 1 0 0 0\n*entrance 2 0 0 0\n1 2 10 0/180 0/0") == [[]]
}
