test "crowded labels don't overlap, and an entrance's comes first" {
  page = Sheet.around([Flat.zero()])
  var wanted = List.filled(9, Label { at: Flat.zero(), words: "A1", kind: :station })
  wanted.push(Label { at: Flat.zero(), words: "Top", kind: :entrance })
  drawn = draw(page, wanted).map(label => copy label.text())
  expect drawn.size == 4 and Set.of(drawn).size == 4 and drawn[0].contains(">Top<")
}
