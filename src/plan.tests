// These test the plan's tints and labels. Its lines are tested in plan_outline.tests.
import ./caves { survey_of }
import ./measuring { plan_of }
import ./shapes { Flat }
import ./svg_reader

type Width = Int where 4 <= it <= 15
type Rise = Int where 5 <= it <= 40

// Returns the tint of the floor that's painted last at the point.
fn tint_at(text: Str, point: Flat) -> Text? {
  survey = survey_of(text)
  tubes = plan_outline.tubes_of(Layout.of(survey))
  page = Sheet.around(tubes.flat_map(tube => copy tube.shape.corners))
  spot = page.place(point)
  painted = svg_reader.floors(svg(survey))
  painted.last_where(floor => floor.shape.clip(spot, spot, with_edges: true) is not none)?.fill
}

test "a leg is a shaft if any of its readings is vertical, and has one label" {
  readings = each("1 2 14 - down\n2 1 16 40 88", "1 2 14 40 -88\n2 1 16 - up")
  file = svg(survey_of("*entrance 1 0 0 100\n{readings}"))
  expect file.count(">pitch ") == 1 and file.contains(">pitch 15 m<")
}

test "a shaft is tinted as its top, over the room at its foot, and the key gives the range of heights" {
  file = svg(survey_of("*entrance 1 0 0 100\n1 2 15 - down\n2 3 20 90 0"))
  expect svg_reader.floors(file).map(floor => copy floor.fill) == [0.0, 0.0, 1.0].map(sheet.tint)
  expect [">85 m<", ">100 m<", ">pitch 15 m<"].all(words => file.contains(words))
}

test "a passage above a chamber is solid and on top, though a shaft rises from the chamber" {
  (cave, level, tint) = each(
    ("1 2 20 90 0 10 10 2 0\n2 3 20 90 0\n2 7 12 - up", 110, sheet.tint(10.0 / 12.0)),
    ("1 2 20 90 0\n2 3 40 - down 10 10 3 0", 90, sheet.tint(30.0 / 40.0)),
  )
  text = "*entrance 1 0 0 100\n*entrance 5 27 -20 {level}\n5 6 40 0 0\n{cave}"
  found = plan_of(text)
  expect found.centres[0].dashed.is_empty() and tint_at(text, vec2(27.0, 3.0)) == tint

  // The chamber's wall is dashed on each side, where it passes under, and has its own tint.
  dashes = found.walls.dashed.filter(line => line.start.x > 26.0)
  expect dashes.all(line => (line.at(0.5).x - 27.0).abs() < 0.45)
  expect dashes.any(line => line.start.y > 5.0) and dashes.any(line => line.start.y < -5.0)
  expect tint_at(text, vec2(20.0, 5.0)) == sheet.tint(0.0)
}

test "no passage is dashed beneath a chamber below it, or painted under it, whatever its shaft" (
  radius: Width,
  depth: Rise,
  height: Rise,
  offset: Width,
  bearing: caves.Compass,
  has_way_in: Bool,
  has_way_on: Bool,
) {
  shaft = each("foot top {depth} - up", "top foot {depth} - down", "top foot {depth} 0/0 -90/90")
  var text = "*entrance a {offset - 2} -20 {height}\n*entrance b {offset - 2} 20 {height}\n"
  text.add("*entrance foot 0 0 0\n*entrance top 0 0 {depth}\na b 40 0 0\n{shaft}\n")
  text.add("*walls foot {radius} {radius} 3 0\n")
  if has_way_in { text.add("in foot 20 {bearing} 0\n") }
  if has_way_on { text.add("top on 20 270 0\n") }

  expect plan_of(text).centres[0].dashed.is_empty()
  (bottom, top) = survey_of(text).height_range() else panic("the cave has stations")
  share = (F64(height) - bottom) / (top - bottom)
  expect tint_at(text, vec2(F64(offset - 2), 0.0)) == sheet.tint(share)
}
