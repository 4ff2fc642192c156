fn square() -> Shape {
  Shape.around([
    vec2(4.0, 4.0),
    vec2(0.0, 0.0),
    vec2(2.0, 0.0),
    vec2(1.0, 1.0),
    vec2(4.0, 0.0),
    vec2(0.0, 4.0),
    vec2(0.0, 0.0),
  ])
}

test "a hull keeps only its corners" {
  expect square().corners == [vec2(0.0, 0.0), vec2(4.0, 0.0), vec2(4.0, 4.0), vec2(0.0, 4.0)]
}

test "a line is clipped to the part inside" {
  expect square().clip(vec2(-2.0, 1.0), vec2(6.0, 1.0), false) == Span { from: 0.25, to: 0.75 }
  expect square().clip(vec2(1.0, 1.0), vec2(2.0, 2.0), false) == Span { from: 0.0, to: 1.0 }
  expect square().clip(vec2(-2.0, 1.0), vec2(1.0, -2.0), true) is none
}

test "a line along an edge is inside only if edges count" {
  expect square().clip(vec2(0.0, 0.0), vec2(8.0, 0.0), true) == Span { from: 0.0, to: 0.5 }
  expect square().clip(vec2(0.0, 0.0), vec2(8.0, 0.0), false) is none
}

test "no point is outside its hull" (drawn: List<(i8, i8)>) {
  points = drawn.map(((x, y)) => vec2(F64(x), F64(y))) + [Flat.zero()]
  hull = Shape.around(points)
  for at, corner in hull.corners {
    expect points.has(corner)
    expect points.all(point => (hull.after(at) - corner).cross(point - corner) >= 0.0)
  }
}
