import ./caves { survey_of }
import ./plan
import ./side
import ./svg_reader { has_stroke }

const square = "*entrance 1 0 0 0\n1 2 10 0 0\n2 3 14 90 0\n3 4 8 180 0\n4 1 14.1 262 0\n"

test "a cave that closes has no warnings" {
  file = plan.svg(survey_of(square))
  expect ["1", "2", "3", "4"].all(name => file.contains(">{name}</text>"))
  expect not file.contains("badly") and not file.contains("reversed")
}

test "a bad loop and its likeliest cause are marked" {
  survey = survey_of(square.replace("1 2 10 0", "1 2 10 180") + "3 5 5 0 0\n8 9 5 0 0")
  expect marks_of(survey) == [:suspect, :in_bad_loop, :in_bad_loop, :in_bad_loop, none]

  file = plan.svg(survey)
  expect file.contains(
    "1 loop misses badly, and no reading was corrected. 1 reading is not connected"
  )
  expect file.contains("fill='{red}'>2</text>") and not file.contains(">9</text>")
}

test "two readings that would explain a loop equally well are both marked" {
  survey = survey_of("*entrance 1 0 0 0\n1 2 10 180 0\n2 3 14 90 0\n3 4 10 180 0\n4 1 14 270 0")
  expect marks_of(survey) == [:suspect, :in_bad_loop, :suspect, :in_bad_loop]
}

test "a disagreeing leg is orange, or red if it has a suspect that spoils no loop" {
  (readings, is_red) = each(
    ("1 2 10 0/190 0/0", false),
    ("1 2 10 0/0 0/0", true),
    ("1 2 10 - down/down", true),
    ("1 2 10 - down\n2 1 13 - up", false),
    ("1 2 10 0/180 20/20", true),
    ("1 2 10 0/180 20/20\n*entrance 2 0 9.4 0", false),
  )
  survey = survey_of("*entrance 1 0 0 0\n{readings}")
  for file in [plan.svg(survey), side.svg(survey)] {
    expect has_stroke(file, "suspects") == is_red and has_stroke(file, "bad-loops") != is_red
    expect file.contains(">reading that may be reversed<") == is_red
    expect file.contains(">leg whose readings disagree<") != is_red
    expect file.contains(">1 leg disagrees, and no reading was corrected.<")
      and not file.contains("badly")
  }
}

test "a disagreeing leg with no suspect of its own is red if a loop suspects it" {
  survey = survey_of(square.replace("1 2 10 0 0", "1 2 10 176/4 0/0") + "3 5 5 0/200 0/0")
  expect survey.leg_suspects[0].is_empty()
  expect marks_of(survey) == [:suspect, :in_bad_loop, :in_bad_loop, :in_bad_loop, :disagreeing]
  expect warning(survey) == "1 loop misses badly, 2 legs disagree, and no reading was corrected."
}
