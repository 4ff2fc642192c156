// Works out which lines of overlapping passages are drawn solid, dashed or not at all.
import ./box_tree { BoxTree }
import ./shapes { Bounds, Flat, Line, Shape, Span, without }

// One leg's passage, or a part of it, as it's seen in a picture.
pub data Tube {
  shape: Shape,
  centre: Line,
  creases: List<F64> = [],  // how far along `centre` its floor and ceiling may change their slope
}

// Adds how far along the line it crosses each crease, within the span.
fn Tube.find_creases(self, line: Line, span: Span, edit found: List<F64>) {
  if @creases.is_empty() { return }
  (start, end) = (@centre.part_beside(line.start), @centre.part_beside(line.end))
  for crease in @creases {
    if (crease < start) == (crease < end) { continue }
    part = (crease - start) / (end - start)
    if span.from < part < span.to { found.push(part) }
  }
}

// How one tube stands to another, at a point that's inside both in the picture. Tubes that are
// joined have no wall between them.
pub type Overlap = joined | beneath | on_top

pub data Strokes { solid: List<Line> = [], dashed: List<Line> = [] }

pub fn Strokes.append(edit self, more: Strokes) {
  @solid.extend(more.solid)
  @dashed.extend(more.dashed)
}

pub data Outline {
  walls: Strokes,
  centres: List<Strokes>,  // for each tube
}

pub fn Outline.has_dashed_walls(self) -> Bool { not @walls.dashed.is_empty() }

// `overlap` is given the positions of two tubes in the list, and says how the first stands.
// `openings` returns any parts of a line along which they're joined, whatever `overlap` says.
pub fn trace(
  tubes: [Tube],
  overlap: fn(Size, Size, Flat) -> Overlap,
  openings: fn(Size, Size, Line) -> List<Span> = no_openings,
) -> Outline {
  tree = BoxTree.of(tubes.map(tube => tube.shape.bounds))
  var walls = Strokes {}, centres = List<Strokes>()
  for own, tube in tubes {
    others = tree.touching(tube.shape.bounds).filter(other => other != own)
    for at, corner in tube.shape.corners {
      wall = Line { start: corner, end: tube.shape.after(at) }
      walls.add(wall, cut(tubes, own, others, wall, is_wall: true, overlap, openings))
    }

    var centre = Strokes {}
    centre.add(tube.centre, cut(tubes, own, others, tube.centre, is_wall: false, overlap, openings))
    centres.push(centre)
  }

  Outline { walls, centres }
}

pub fn no_openings(_own: Size, _other: Size, _line: Line) -> List<Span> { [] }

// The parts of one line that are drawn.
type Parts { solid: List<Span>, dashed: List<Span> }

fn Strokes.add(edit self, line: Line, parts: Parts) {
  @solid.append(lines_along(line, parts.solid))
  @dashed.append(lines_along(line, parts.dashed))
}

fn lines_along(line: Line, spans: [Span]) -> List<Line> {
  spans.map(span => Line { start: line.at(span.from), end: line.at(span.to) })
}

fn cut(
  tubes: [Tube],
  own: Size,
  others: [Size],
  line: Line,
  is_wall: Bool,
  overlap: fn(Size, Size, Flat) -> Overlap,
  openings: fn(Size, Size, Line) -> List<Span>,
) -> Parts {
  bounds = Bounds.around([line.start, line.end])
  var open: List<Span> = [Span { from: 0.0, to: 1.0 }]  // not inside a tube that it's joined to
  var solid = copy open
  for other in others {
    shape = tubes[other].shape
    if not shape.bounds.touches(bounds) { continue }

    // Of two tubes that share an edge, the earlier one draws it.
    inside = shape.clip(line.start, line.end, with_edges: other < own) else continue
    var creases = List<F64>()
    tubes[own].find_creases(line, inside, edit creases)
    tubes[other].find_creases(line, inside, edit creases)
    var standings = sort_out(inside, creases, part => overlap(own, other, line.at(part)))
    if standings.any(((_, standing)) => standing is not :joined) {
      for gap in openings(own, other, line) {
        if gap.within(inside) is some(span) { standings = joined_along(standings, span) }
      }
    }

    for (span, standing) in standings {
      is_opening = is_wall and standing is :joined
      if is_opening { open = without(open, span) }
      if is_opening or standing is :beneath { solid = without(solid, span) }
    }

    if open.is_empty() { break }
  }

  for span in solid { open = without(open, span) }
  Parts { solid, dashed: open }
}

// Splits a span where the way that the tubes stand changes, as where a ramp parts from the passage
// above it. Between two creases it can't change and change back, so it's compared at each of them.
// A change is placed by halving, to within a thousandth of the span.
fn sort_out(
  span: Span,
  take creases: List<F64>,
  standing_at: fn(F64) -> Overlap,
) -> List<(Span, Overlap)> {
  creases.sort()
  var found = List<(Span, Overlap)>(), from = span.from, standing = standing_at(span.from)
  var same = from
  for at in 0..=creases.size {
    stop = creases.get(at) else span.to
    last = standing_at(stop)
    while standing != last {
      var changed = stop
      for _ in 0..10 {
        middle = (same + changed) / 2.0
        if standing_at(middle) == standing { same = middle } else { changed = middle }
      }

      found.push((Span { from, to: changed }, standing))
      from = changed
      same = changed
      standing = standing_at(changed)
    }

    same = stop
  }

  found.push((Span { from, to: span.to }, standing))
  found
}

fn joined_along(standings: [(Span, Overlap)], gap: Span) -> List<(Span, Overlap)> {
  var found: List<(Span, Overlap)> = [(gap, :joined)]
  for (span, standing) in standings {
    for left in without([span], gap) { found.push((left, standing)) }
  }

  found
}
