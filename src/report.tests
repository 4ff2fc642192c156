import ./caves { report_on, survey_of }

// Readings and stations

test "each reading is counted, and those that aren't used are listed" {
  text = report_on("*entrance 1 0 0 0\n1 2 5 0 0\n*exclude 2 3 5 0 0\n3 4 5 0 0\n4 10 5 0 0")
  expect text.contains("""
    Readings: 4 (1 used, 1 excluded, 2 not connected to an entrance)
      line 3  2 to 3   excluded
      line 4  3 to 4   not connected to an entrance
      line 5  4 to 10  not connected to an entrance
    """)
}

test "a backsight counts as two readings, unless it's excluded" {
  text = report_on("""
    *entrance a 0 0 100
    *entrance b 10 0 100
    a b 10 270/90 0/0
    b c 5 0 0
    *exclude c b 5 1?0/0 0/0
    x y 4 10/10 0/0
    """)
  expect text == """
    Cave survey
    3 stations, 15.00 m surveyed, 0.00 m from top to bottom

    Readings: 6 (3 used, 1 excluded, 2 not connected to an entrance)
      line 5  c to b  excluded
      line 6  x to y  not connected to an entrance
      line 6  y to x  not connected to an entrance

    Legs read more than once: 1 (0 disagreeing)

    Loops: 1 (1 missing badly)
      Loop 1 MISSES BADLY: 20.00 m out in 10.00 m, with 0.60 m allowed
        a b (entrance to entrance)
        One reversed reading would explain it. The likeliest is first:
          line 3  a to b  compasses reversed  leaves 0.00 m
    Nothing was corrected. Check the readings, and mend or *exclude the wrong one.

    """
}

test "stations are listed with their positions" {
  survey = survey_of("*entrance 1 0 0 100\n1 2 10 360 -30\n*exclude 2 3 5 0 0")
  text = report(survey, lists_stations: true)
  expect text.starts_with("Cave survey\n2 stations, 10.00 m surveyed, 5.00 m from top to bottom\n")
  expect text.ends_with("""
    Station  East  North  Height
    1        0.00   0.00  100.00  entrance
    2        0.00   8.66   95.00
    3           -      -       -  not connected

    """)
}

test "a notebook with no entrance says so" {
  expect report_on("1 2 5 0 0").contains("There's no *entrance line")
}

// Legs that are read more than once

test "repeats that agree are counted, and make no loop" {
  survey = survey_of("""
    *entrance 1 0 0 100
    1 2 10 90 0
    2 3 8.1 0 -30
    2 3 8.2 1 -30
    2 3 8.3 359 -31
    *accuracy 0.02 0.3
    2 1 10.4 271 0
    """)
  expect report(survey, lists_stations: true) == """
    Cave survey
    3 stations, 18.40 m surveyed, 4.14 m from top to bottom

    Readings: 5 (5 used, 0 excluded, 0 not connected to an entrance)

    Legs read more than once: 2 (0 disagreeing)

    Loops: 0 (0 missing badly)

    Station   East  North  Height
    1         0.00   0.00  100.00  entrance
    2        10.37  -0.17  100.00
    3        10.37   6.91   95.86

    """
}

test "a loop and a shaft with backsights are counted once" {
  text = report_on("""
    *entrance a 0 0 100
    *walls a 1 1 2 0
    a b 12 90/272 0/+1 1 2 2 1
    b c 9 359/181 0/0 1 1 1 1
    c a 15 233 0
    c d 6 - down/up 2 2 1 1
    """)
  expect text == """
    Cave survey
    4 stations, 42.00 m surveyed, 6.07 m from top to bottom

    Readings: 7 (7 used, 0 excluded, 0 not connected to an entrance)

    Legs read more than once: 3 (0 disagreeing)

    Loops: 1 (0 missing badly)
      Loop 1 closes: 0.26 m out in 36.00 m, with 1.23 m allowed
        a b c a

    """
}

test "legs that disagree are listed though there's no loop" {
  text = report_on("""
    *entrance 1 0 0 100
    1 2 10 90 -20
    1 2 10 91 20
    2 1 10 270 21
    2 3 10 0 0
    2 3 9.4 0 0
    3 2 10.6 180 0
    3 4 5 40/41 -10/-10
    """)
  expect text == """
    Cave survey
    4 stations, 25.00 m surveyed, 1.19 m from top to bottom

    Readings: 8 (8 used, 0 excluded, 0 not connected to an entrance)

    Legs read more than once: 3 (3 disagreeing)
      1 to 2 DISAGREES on lines 2, 3, 4: 7.01 m apart, with 0.85 m allowed
        One reversed reading would explain it. The likeliest is first:
          line 3  1 to 2  slope -20, not 20  leaves 0.24 m
      2 to 3 DISAGREES on lines 5, 6, 7: 1.20 m apart, with 0.85 m allowed
        No one reversed reading would explain it.
      3 to 4 DISAGREES on line 8: 10.00 m apart, with 0.56 m allowed
        One reversed reading would explain it. The likeliest is first:
          line 8  3 to 4  stations swapped  leaves 0.09 m
          line 8  4 to 3  stations swapped  leaves 0.09 m

    Loops: 0 (0 missing badly)
    Nothing was corrected. Check the readings, and mend or *exclude the wrong one.

    """
}

test "a reversed reading is named under its leg, and under its loop" {
  text = report_on("""
    *entrance a 0 0 100
    a b 12 90/270 0/0
    b c 9 180/181 0/0
    c a 15 233/53 0/0
    """)
  expect text == """
    Cave survey
    3 stations, 36.00 m surveyed, 0.00 m from top to bottom

    Readings: 6 (6 used, 0 excluded, 0 not connected to an entrance)

    Legs read more than once: 3 (1 disagreeing)
      b to c DISAGREES on line 3: 18.00 m apart, with 0.79 m allowed
        One reversed reading would explain it. The likeliest is first:
          line 3  b to c  compass 0, not 180  leaves 0.16 m, and closes loop 1
          line 3  c to b  compass 1, not 181  leaves 0.16 m

    Loops: 1 (1 missing badly)
      Loop 1 MISSES BADLY: 9.03 m out in 36.00 m, with 1.23 m allowed
        a b c a
        One reversed reading would explain it. The likeliest is first:
          line 3  b to c  compass 0, not 180  leaves 0.10 m
    Nothing was corrected. Check the readings, and mend or *exclude the wrong one.

    """
}

test "a leg's suspect that would spoil a loop comes last" {
  text = report_on("""
    *entrance a 0 0 100
    a b 12 90/270 4/4
    b c 9 0 0
    c a 15 233 3
    """)
  expect text == """
    Cave survey
    3 stations, 36.00 m surveyed, 0.35 m from top to bottom

    Readings: 4 (4 used, 0 excluded, 0 not connected to an entrance)

    Legs read more than once: 1 (1 disagreeing)
      a to b DISAGREES on line 2: 1.67 m apart, with 0.98 m allowed
        One reversed reading would explain it. The likeliest is first:
          line 2  a to b  slope -4, not 4  leaves 0.00 m
          line 2  b to a  slope -4, not 4  leaves 0.00 m, but would spoil loop 1

    Loops: 1 (0 missing badly)
      Loop 1 closes: 0.79 m out in 36.00 m, with 1.23 m allowed
        a b c a
    Nothing was corrected. Check the readings, and mend or *exclude the wrong one.

    """
}

// Loops and their suspects

test "each loop is listed with its route and its miss" {
  text = report_on("""
    *entrance 1 0 0 0
    *entrance 3 0 25 0
    1 2 10 0 0
    2 3 10 0 0
    2 4 10 90 0
    4 5 5.1 270 0
    5 2 5.1 270 0
    """)
  expect text.contains("""
    Loops: 2 (1 missing badly)
      Loop 1 MISSES BADLY: 5.00 m out in 20.00 m, with 0.85 m allowed
        1 2 3 (entrance to entrance)
        No one reversed reading would explain it.
      Loop 2 closes: 0.20 m out in 20.20 m, with 0.83 m allowed
        2 4 5 2
    """)
}

test "suspects are listed under their loop, with what the other loops say" {
  text = report_on("""
    *entrance 1 0 0 0
    1 2 10 0 0
    1 5 7.07 315 0
    2 3 10 90 0
    3 4 10.1 0.1 0
    4 1 10 270 0
    5 2 7.07 45 0
    """)
  expect text.ends_with("""
      Loop 2 MISSES BADLY: 20.10 m out in 40.10 m, with 1.21 m allowed
        1 2 3 4 1
        One reversed reading would explain it. The likeliest is first:
          line 5  3 to 4  compass 180.1, not 0.1  leaves 0.10 m
          line 2  1 to 2  compass 180, not 0      leaves 0.10 m, but would spoil loop 1
    Nothing was corrected. Check the readings, and mend or *exclude the wrong one.

    """)
}

test "a reversed slope and swapped stations are each put in words" {
  ends = "*entrance 1 0 0 0\n*entrance 2 0 8.66 5\n"
  (readings, row) = each(
    ("1 2 10 0 -30", "line 3  1 to 2  slope 30, not -30"),
    ("2 1 10 0 30", "line 3  2 to 1  stations swapped"),
    ("1 2 10 0/180 -30/30\n2 1 10 180 30", "lines 3, 4  1 to 2  slopes reversed"),
    ("1 2 10 0/180 30/30", "line 3  2 to 1  slope -30, not 30"),
  )
  expect report_on("{ends}{readings}").contains("      {row}  leaves 0.00 m\n")
}

test "a leg's readings are reversed together, and named by their lines" {
  text = report_on("""
    *entrance a 0 0 100
    a b 12 90 0
    b c 9.5 180 18
    b c 9.5 181 19
    b c 9.5 179 18
    c a 15.3 233/53 11/-11
    """)
  expect text == """
    Cave survey
    3 stations, 36.80 m surveyed, 2.97 m from top to bottom

    Readings: 6 (6 used, 0 excluded, 0 not connected to an entrance)

    Legs read more than once: 2 (0 disagreeing)

    Loops: 1 (1 missing badly)
      Loop 1 MISSES BADLY: 19.00 m out in 36.80 m, with 1.25 m allowed
        a b c a
        One reversed reading would explain it. The likeliest is first:
          lines 3, 4, 5  b to c  stations swapped  leaves 0.07 m
    Nothing was corrected. Check the readings, and mend or *exclude the wrong one.

    """
}

test "a rough reading across a loop doesn't hide a reversal in it" {
  text = report_on("""
    *entrance a 0 0 0
    a b 10 0 0
    b c 4 270 0
    c d 10.8 201.8 0
    d e 3 0 0
    e a 3 180 0
    *accuracy 1 20
    a c 10.8 21.8 0
    """)
  expect text.contains("line 3  b to c  compass 90, not 270")
}

// Several entrances

test "a second entrance that's a few metres out doesn't hide a reversal" {
  text = report_on("""
    *entrance a 0 0 100
    *entrance c 16 9 100
    a b 12 90 0
    b c 9 180 0
    c a 15 233 0
    """)
  expect text == """
    Cave survey
    3 stations, 36.00 m surveyed, 0.00 m from top to bottom

    Readings: 3 (3 used, 0 excluded, 0 not connected to an entrance)

    Loops: 3 (3 missing badly)
      Loop 1 MISSES BADLY: 4.02 m out in 15.00 m, with 0.84 m allowed
        c a (entrance to entrance)
        No one reversed reading would explain it.
      Loop 2 MISSES BADLY: 18.44 m out in 21.00 m, with 0.89 m allowed
        a b c (entrance to entrance)
        No one reversed reading would explain it.
      Loop 3 MISSES BADLY: 18.03 m out in 36.00 m, with 1.23 m allowed
        a b c a
        One reversed reading would explain it. The likeliest is first:
          line 4  b to c  compass 0, not 180  leaves 0.03 m
    Nothing was corrected. Check the readings, and mend or *exclude the wrong one.

    """
}

test "an entrance that's off the loop doesn't hide a reversal in it either" {
  text = report_on("""
    *entrance top 0 0 100
    *entrance low 24 12 100
    top 1 3 90 0
    1 2 16 90 0
    2 3 12 180 0
    3 4 20 270 0
    4 1 12.6 162 0
    3 low 2 90 0
    """)
  expect text == """
    Cave survey
    6 stations, 65.60 m surveyed, 0.00 m from top to bottom

    Readings: 6 (6 used, 0 excluded, 0 not connected to an entrance)

    Loops: 3 (3 missing badly)
      Loop 1 MISSES BADLY: 24.19 m out in 33.00 m, with 1.22 m allowed
        top 1 2 3 low (entrance to entrance)
        No one reversed reading would explain it.
      Loop 2 MISSES BADLY: 2.89 m out in 37.60 m, with 1.39 m allowed
        top 1 4 3 low (entrance to entrance)
        No one reversed reading would explain it.
      Loop 3 MISSES BADLY: 23.98 m out in 60.60 m, with 1.73 m allowed
        1 2 3 4 1
        One reversed reading would explain it. The likeliest is first:
          line 5  2 to 3  compass 0, not 180  leaves 0.11 m
    Nothing was corrected. Check the readings, and mend or *exclude the wrong one.

    """
}

test "a loop through two entrances counts among those that a reversal explains" {
  text = report_on("""
    *entrance a 0 0 100
    *entrance c 12 9 100
    a b 12 90 0
    b c 9 180 0
    c a 15 233 0
    """)
  expect text == """
    Cave survey
    3 stations, 36.00 m surveyed, 0.00 m from top to bottom

    Readings: 3 (3 used, 0 excluded, 0 not connected to an entrance)

    Loops: 3 (2 missing badly)
      Loop 1 closes: 0.03 m out in 15.00 m, with 0.84 m allowed
        c a (entrance to entrance)
      Loop 2 MISSES BADLY: 18.00 m out in 21.00 m, with 0.89 m allowed
        a b c (entrance to entrance)
        One reversed reading would explain it. The likeliest is first:
          line 4  b to c  compass 0, not 180  leaves 0.00 m, and explains 2 loops
      Loop 3 MISSES BADLY: 18.03 m out in 36.00 m, with 1.23 m allowed
        a b c a
        One reversed reading would explain it. The likeliest is first:
          line 4  b to c  compass 0, not 180  leaves 0.03 m, and explains 2 loops
    Nothing was corrected. Check the readings, and mend or *exclude the wrong one.

    """
}

test "a loop through two entrances isn't listed if it closes" {
  text = report_on("""
    *entrance a 0 0 100
    *entrance c 16 9 100
    a b 12 90 0
    b c 9 0 0
    c a 15 233 0
    """)
  expect text == """
    Cave survey
    3 stations, 36.00 m surveyed, 0.00 m from top to bottom

    Readings: 3 (3 used, 0 excluded, 0 not connected to an entrance)

    Loops: 2 (2 missing badly)
      Loop 1 MISSES BADLY: 4.02 m out in 15.00 m, with 0.84 m allowed
        c a (entrance to entrance)
        No one reversed reading would explain it.
      Loop 2 MISSES BADLY: 4.00 m out in 21.00 m, with 0.89 m allowed
        a b c (entrance to entrance)
        No one reversed reading would explain it.
    Nothing was corrected. Check the readings, and mend or *exclude the wrong one.

    """
}

// Joined names

test "joined names connect a survey" {
  survey = survey_of("""
    *entrance A1 0 0 100
    A1 A2 10 90 0
    B1 B2 8 0 -30
    *same A2 B1
    """)
  expect report(survey, lists_stations: true) == """
    Cave survey
    3 stations, 18.00 m surveyed, 4.00 m from top to bottom

    Readings: 2 (2 used, 0 excluded, 0 not connected to an entrance)

    Loops: 0 (0 missing badly)

    Station   East  North  Height
    A1        0.00   0.00  100.00  entrance
    A2       10.00   0.00  100.00  also B1
    B2       10.00   6.93   96.00

    """
}

test "joined names close a loop" {
  survey = survey_of("""
    *same B1 A3
    *entrance A1 0 0 100
    A1 A2 12 90 0
    A2 A3 9 0 0
    A3 A4 6 - down
    B1 B2 15.3 233 0
    *walls B2 1 1 2 0
    *same A1 B2  # the bolt at the gate
    """)
  expect report(survey, lists_stations: true) == """
    Cave survey
    4 stations, 42.30 m surveyed, 6.00 m from top to bottom

    Readings: 4 (4 used, 0 excluded, 0 not connected to an entrance)

    Loops: 1 (0 missing badly)
      Loop 1 closes: 0.30 m out in 36.30 m, with 1.24 m allowed
        A1 A2 B1 A1

    Station   East  North  Height
    A1        0.00   0.00  100.00  entrance, also B2
    A2       12.07   0.07  100.00
    B1       12.11   9.11  100.00  also A3
    A4       12.11   9.11   94.00

    """
}

test "joined names make two readings one leg" {
  survey = survey_of("""
    *entrance A1 0 0 100
    A1 A2 10 90 0
    A2 A3 8 0 0
    B1 B2 9.5 180 0
    *same A3 B1
    *same A2 B2
    """)
  expect report(survey, lists_stations: false) == """
    Cave survey
    3 stations, 18.75 m surveyed, 0.00 m from top to bottom

    Readings: 3 (3 used, 0 excluded, 0 not connected to an entrance)

    Legs read more than once: 1 (1 disagreeing)
      A2 to A3 DISAGREES on lines 3, 4: 1.50 m apart, with 0.78 m allowed
        No one reversed reading would explain it.

    Loops: 0 (0 missing badly)
    Nothing was corrected. Check the readings, and mend or *exclude the wrong one.

    """
}

test "a suspect's stations go by their first names in the *same lines" {
  survey = survey_of("""
    *entrance A1 0 0 100
    A1 A2 12 90 0
    B1 B2 9 180 0
    B2 B3 15 233 0
    *same A2 B1
    *same A1 B3
    """)
  expect report(survey, lists_stations: false) == """
    Cave survey
    3 stations, 36.00 m surveyed, 0.00 m from top to bottom

    Readings: 3 (3 used, 0 excluded, 0 not connected to an entrance)

    Loops: 1 (1 missing badly)
      Loop 1 MISSES BADLY: 18.03 m out in 36.00 m, with 1.23 m allowed
        A1 A2 B2 A1
        One reversed reading would explain it. The likeliest is first:
          line 3  A2 to B2  compass 0, not 180  leaves 0.03 m
    Nothing was corrected. Check the readings, and mend or *exclude the wrong one.

    """
}

test "excluded and unconnected readings go by their stations' first names too" {
  survey = survey_of("""
    *entrance A1 0 0 100
    A1 A2 10 90 0
    *exclude B1 B2 6 1?0 0
    B2 B3 4 0 0
    C1 C2 5 90 0
    *same A2 B1
    *same B3 C1
    """)
  expect report(survey, lists_stations: true) == """
    Cave survey
    2 stations, 10.00 m surveyed, 0.00 m from top to bottom

    Readings: 4 (1 used, 1 excluded, 2 not connected to an entrance)
      line 3  A2 to B2  excluded
      line 4  B2 to B3  not connected to an entrance
      line 5  B3 to C2  not connected to an entrance

    Loops: 0 (0 missing badly)

    Station   East  North  Height
    A1        0.00   0.00  100.00  entrance
    A2       10.00   0.00  100.00  also B1
    B2           -      -       -  not connected
    B3           -      -       -  not connected, also C1
    C2           -      -       -  not connected

    """
}

test "a station's row ends with its other names, each once" {
  survey = survey_of("""
    *same A1 B1
    *same gate C1
    *entrance gate 500 700 100
    A1 A2 10 90 0
    B1 B2 5 0 0
    C1 C2 7 - down
    *same C1 B1
    *same B1 A1
    """)
  expect report(survey, lists_stations: true) == """
    Cave survey
    4 stations, 22.00 m surveyed, 7.00 m from top to bottom

    Readings: 3 (3 used, 0 excluded, 0 not connected to an entrance)

    Loops: 0 (0 missing badly)

    Station    East   North  Height
    A1       500.00  700.00  100.00  entrance, also B1, gate, C1
    A2       510.00  700.00  100.00
    B2       500.00  705.00  100.00
    C2       500.00  700.00   93.00

    """
}
