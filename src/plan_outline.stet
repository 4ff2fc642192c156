// Decides where two passages are open to each other on the plan, and where the lower is dashed.
// Their heights decide (piece.stet), except that they're always open in a junction (layout.stet),
// and where one leads steadily away from the other's rounded end (rounded_ends.stet).
import ./layout { Layout }
import ./outline { Outline, Strokes, Tube }
import ./piece { Piece }
import ./rounded_ends { RoundedEnds }
import ./shapes { Line, Span }

// Returns a tube for each piece.
pub fn tubes_of(cave: Layout) -> List<Tube> { cave.pieces.map(piece => piece.tube(cave.rooms)) }

pub fn trace(cave: Layout, tubes: [Tube]) -> Outline {
  pieces = cave.pieces
  var ends = RoundedEnds.of(cave)
  outline.trace(
    tubes,
    (own, other, point) => pieces[own].overlap(pieces[other], point),
    (own, other, line) => openings(cave, edit ends, pieces[own], pieces[other], line),
  )
}

// Returns the parts of the line along which two pieces are open, whatever their heights say.
fn openings(
  cave: Layout,
  edit ends: RoundedEnds,
  own: Piece,
  other: Piece,
  line: Line,
) -> List<Span> {
  var found = ends.openings(own, other.leg, line)
  found.append(ends.openings(other, own.leg, line))
  if cave.junction(own, other)?.clip(line) is some(span) { found.push(span) }
  found
}

// Returns each leg's centre line, from an outline that has one for each piece.
pub fn leg_centres(cave: Layout, traced: Outline) -> List<Strokes> {
  cave.main_pieces.map(at => copy traced.centres[at])
}
