import vectors { vec2 }
import ./measuring { length }

fn block(left: F64, bottom: F64, right: F64, top: F64) -> Tube {
  corners = [vec2(left, bottom), vec2(right, bottom), vec2(right, top), vec2(left, top)]
  middle = (bottom + top) / 2.0
  Tube {
    shape: Shape.around(corners),
    centre: Line { start: vec2(left, middle), end: vec2(right, middle) },
  }
}

// Each is 10 by 2, so its walls are 24 long.
fn cross() -> List<Tube> { [block(-5.0, -1.0, 5.0, 1.0), block(-1.0, -5.0, 1.0, 5.0)] }

test "joined tubes have no walls between them, but keep their centre lines" {
  outline = trace(cross(), (_, _, _) => :joined)
  expect length(outline.walls.solid) == 40.0 and outline.walls.dashed.is_empty()
  expect length(outline.centres[0].solid) == 10.0
}

test "only the lower tube is dashed, and only where it's covered" {
  outline = trace(cross(), (own, _, _) => if own == 0 { :beneath } else { :on_top })
  expect length(outline.walls.solid) == 44.0
  expect outline.walls.dashed == [
    Line { start: vec2(-1.0, -1.0), end: vec2(1.0, -1.0) },
    Line { start: vec2(1.0, 1.0), end: vec2(-1.0, 1.0) },
  ]
  expect length(outline.centres[0].dashed) == 2.0 and length(outline.centres[0].solid) == 8.0
}

test "a passage that's surveyed twice has its walls drawn once" {
  outline = trace([cross()[0], cross()[0]], (_, _, _) => :joined)
  expect length(outline.walls.solid) == 24.0
}

test "a ramp is dashed from where it parts from the passage above" {
  tubes = [block(0.0, -1.0, 10.0, 1.0), block(-1.0, -2.0, 11.0, 2.0)]
  outline = trace(tubes, (own, _, point) => {
    if point.x < 3.0 { :joined } else if own == 0 { :beneath } else { :on_top }
  })

  expect length(outline.walls.dashed) == 16.0 and length(outline.walls.solid) == 32.0
}

test "two tubes are compared at the creases of each" {
  var tubes = [block(0.0, -1.0, 10.0, 1.0), block(-1.0, -2.0, 11.0, 2.0)]
  tubes[each(0, 1)].creases = [0.8, 0.2, 0.5]
  outline = trace(tubes, (own, _, point) => {
    if not (2.0 < (point.x - 5.0).abs() < 4.0) {
      :joined
    } else if own == 0 {
      :beneath
    } else {
      :on_top
    }
  })

  expect outline.walls.dashed.map(line => length([line])) == [2.0, 2.0, 2.0, 2.0]
}
