import ./caves { survey_of }

fn hundred_metres() -> Sheet { Sheet.around([vec2(0.0, 0.0), vec2(110.0, 50.0)]) }

test "north is up and east is right, at one scale" {
  page = hundred_metres()
  expect page.place(vec2(0.0, 50.0)) == vec2(70.0, 110.0)
  expect page.place(vec2(10.0, 40.0)) == vec2(170.0, 210.0)
}

test "the scale bar is as long as it says" {
  file = hundred_metres().finish(survey_of(""), "plan", "")
  expect file.contains("id='scale-bar' x='70' y='675' width='100'") and file.contains(">10 m<")
}

test "lines that meet are strung together, whatever their order" {
  (a, b, c) = (vec2(0.0, 50.0), vec2(1.0, 50.0), vec2(1.0, 49.0))
  lines = [Line { start: b, end: c }, Line { start: a, end: b }]
  expect hundred_metres().path(lines) == "M70 110L80 110L80 120\n"
  expect hundred_metres().path(lines + [Line { start: c, end: a }])
    == "M80 110L80 120L70 110L80 110\n"
}

test "a title can't break the file" {
  file = hundred_metres().finish(survey_of("*title <Rat & Hole>"), "plan", "")
  expect file.contains("<title>&lt;Rat &amp; Hole&gt;: plan</title>")
}
