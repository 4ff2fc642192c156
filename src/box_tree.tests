import vectors { vec2 }

test "it finds what trying every box finds" (drawn: List<(i8, i8, u8, u8)>) {
  boxes = drawn.map(((x, y, width, height)) => {
    low = vec2(F64(x), F64(y))
    Bounds { low, high: low + vec2(F64(width), F64(height)) }
  })

  tree = BoxTree.of(boxes)
  for wanted in boxes {
    var expected = List<Size>()
    for at, other in boxes {
      gap = wanted.low.max(other.low) - wanted.high.min(other.high)
      if gap.x <= 0.0 and gap.y <= 0.0 { expected.push(at) }
    }

    expect tree.touching(wanted).sorted() == expected
  }
}
