// Flat geometry for the pictures, in metres, with y up.
import math { tau }
import vectors { Vec2, vec2 }

pub type Flat = Vec2<F64>

// A difference that's no more than this may only come from rounding.
pub const rounding: F64 = 0.000_001

pub data Bounds { low: Flat, high: Flat }

pub fn Bounds.around(points: [Flat]) -> Bounds {
  require not points.is_empty()

  var bounds = Bounds { low: points[0], high: points[0] }
  for point in points { bounds = bounds.union(Bounds { low: point, high: point }) }
  bounds
}

pub fn Bounds.union(self, other: Bounds) -> Bounds {
  Bounds { low: @low.min(other.low), high: @high.max(other.high) }
}

pub fn Bounds.touches(self, other: Bounds) -> Bool {
  @low.x <= other.high.x
    and other.low.x <= @high.x
    and @low.y <= other.high.y
    and other.low.y <= @high.y
}

pub fn Bounds.size(self) -> Flat { @high - @low }

pub data Line { start: Flat, end: Flat }

pub fn Line.at(self, part: F64) -> Flat { @start.mix(@end, part) }

pub fn Line.length(self) -> F64 { (@end - @start).length() }

// Returns a unit vector, or zero if the line has no length.
pub fn Line.direction(self) -> Flat { (@end - @start).normalize_or_zero() }

// Returns how far along the line the point is abreast of.
pub fn Line.part_beside(self, point: Flat) -> F64 {
  (point - @start).dot(@end - @start) / (@end - @start).length_squared()
}

// Returns the part of the line, if any, that's abreast of the place or past it, going this way.
pub fn Line.past(self, place: Flat, onward: Flat) -> Span? {
  (start, end) = ((@start - place).dot(onward), (@end - place).dot(onward))
  match (start >= 0.0, end >= 0.0) {
    (true, true) => Span { from: 0.0, to: 1.0 }
    (true, false) => Span { from: 0.0, to: start / (start - end) }
    (false, true) => Span { from: start / (start - end), to: 1.0 }
    (false, false) => none
  }
}

// A stretch of a line, which runs from 0 at its start to 1 at its end.
pub data Span { from: F64, to: F64 }

pub fn Span.within(self, other: Span) -> Span? {
  (from, to) = (max(@from, other.from), min(@to, other.to))
  if from <= to { Span { from, to } } else { none }
}

// Returns what's left of the spans outside the gap.
pub fn without(spans: [Span], gap: Span) -> List<Span> {
  claim if gap.from <= gap.to {
    every part: F64 {
      takes_in(result, part) == (takes_in(spans, part) and not (gap.from <= part < gap.to))
    }
  }

  var left = List<Span>()
  for span in spans {
    if span.from < gap.from {
      left.push(Span { from: span.from, to: min(span.to, gap.from) })
    }

    if gap.to < span.to {
      left.push(Span { from: max(span.from, gap.to), to: span.to })
    }
  }

  left
}

spec fn takes_in(spans: [Span], part: F64) -> Bool {
  any span in spans { span.from <= part < span.to }
}

pub fn without_all(take spans: List<Span>, gaps: [Span]) -> List<Span> {
  for gap in gaps { spans = without(spans, gap) }
  spans
}

// A convex polygon whose corners run anticlockwise.
pub type Shape { pub readonly corners: List<Flat>, pub readonly bounds: Bounds }

// Returns the convex hull. Its corners are moved to a binary grid of about a millimetre, where
// the arithmetic is exact, so two shapes agree about an edge that they share.
pub fn Shape.around(points: [Flat]) -> Shape {
  var snapped = points.map(point => point.map(x => (x * 1024.0).round() / 1024.0))
  snapped.sort_by(point => (point.x, point.y))
  corners = half_hull(snapped) + half_hull(snapped.reversed())
  Shape { corners, bounds: Bounds.around(snapped) }
}

// A corner that's been moved to the grid is well within this of where it was.
pub const grid_error: F64 = 0.01

// Leaves out the last point, which begins the other half.
fn half_hull(sorted: [Flat]) -> List<Flat> {
  var hull = List<Flat>()
  for point in sorted {
    while hull.last_items(2) is [a, b] and (b - a).cross(point - b) <= 0.0 { _ = hull.pop() }
    hull.push(point)
  }

  _ = hull.pop()
  hull
}

// Returns the corner at which the edge from corner `at` ends.
pub fn Shape.after(self, at: Size) -> Flat { @corners[(at + 1) % @corners.size] }

// Returns the part of the line that's inside the shape. `with_edges` says whether that includes a
// line that runs exactly along an edge.
pub fn Shape.clip(self, start: Flat, end: Flat, with_edges: Bool) -> Span? {
  var from = 0.0, to = 1.0
  for at, corner in @corners {
    edge = @after(at) - corner
    inset = edge.cross(start - corner)
    approach = edge.cross(end - start)
    if approach > 0.0 {
      from = max(from, -inset / approach)
    } else if approach < 0.0 {
      to = min(to, -inset / approach)
    } else if inset < 0.0 or (inset == 0.0 and not with_edges) {
      return none
    }

    if from >= to { return none }
  }

  Span { from, to }
}

// Returns the corners of the area that the two shapes share, some of them twice.
pub fn Shape.overlap_corners(self, other: Shape) -> List<Flat> {
  @edge_ends_inside(other) + other.edge_ends_inside(self)
}

fn Shape.edge_ends_inside(self, other: Shape) -> List<Flat> {
  var found = List<Flat>()
  for at, start in @corners {
    end = @after(at)
    span = other.clip(start, end, with_edges: true) else continue
    found.extend([start.mix(end, span.from), start.mix(end, span.to)])
  }

  found
}

// Returns points around an ellipse, given its two radii as vectors.
pub fn ellipse(centre: Flat, first: Flat, second: Flat) -> List<Flat> {
  circle.map(way => centre + first.scale(way.x) + second.scale(way.y))
}

const circle: List<Flat> = List.filled_by(16, at => {
  angle = tau * F64(at) / 16.0
  vec2(angle.cos(), angle.sin())
})
