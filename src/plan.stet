// The cave as it's seen from above.
import markup
import vectors { vec2 }
import ./labels { Label }
import ./marks { View }
import ./outline { Outline, Overlap, Tube }
import ./piece { Piece, pieces_of }
import ./rooms { Room }
import ./rounded_ends { RoundedEnds }
import ./shapes { Flat, Line, Shape, Span, slack }
import ./sheet { Sheet }
import ./survey { Survey }

pub fn svg(survey: Survey) -> Text {
  spaces = rooms.rooms(survey)
  pieces = pieces_of(survey)
  tubes = tubes_of(survey, spaces, pieces)
  places = survey.positions.map(position => position?.xy())
  page = Sheet.around(
    places.filter_map(place => place) + tubes.flat_map(tube => copy tube.shape.corners)
  )
  traced = trace(survey, spaces, pieces, tubes)
  notes = shaft_labels(survey)
  view = View {
    places,
    centres: traced.centres,
    has_dashed_walls: traced.has_dashed_walls(),
    notes,
  }

  drawing: Html = """
    {floors(survey, page, pieces, tubes)}{page.passages(traced)}
    {marks.draw(survey, page, view)}
    {north_arrow(page)}
    """
  page.finish(survey, "plan", drawing)
}

// A plan can't show how deep a shaft is, so it's written beside it.
fn shaft_labels(survey: Survey) -> List<Label> {
  survey.network.legs.filter(leg => leg.is_shaft).map(leg => Label {
    at: survey.position(leg.from).xy(),
    words: "pitch {leg.length.round_to(1)} m",
    kind: :note,
  })
}

// The lowest are painted first, so that higher passages cover them.
fn floors(survey: Survey, page: Sheet, pieces: [Piece], tubes: [Tube]) -> Html {
  (lowest, top) = survey.height_range() else return ""
  bottom = min(lowest, top - 5.0)  // A cave that's nearly level gets nearly one tint.
  heights = pieces.map(piece => (survey.position(piece.from).z + survey.position(piece.to).z) / 2.0)
  order = List<Size>.filled_by(tubes.size, at => at).sorted_by(at => heights[at])
  painted = order.map(at => {
    page.floor(tubes[at].shape, sheet.tint((heights[at] - bottom) / (top - bottom)))
  })

  "{painted}{height_key(page, bottom, top)}"
}

fn height_key(page: Sheet, bottom: F64, top: F64) -> Html {
  (x, y) = (page.size.x / 2.0 - 80.0, page.size.y - 48.0)
  bands = List<Html>.filled_by(8, at => {
    fill = sheet.tint(F64(at) / 7.0)
    "<rect x='{x + 20.0 * F64(at)}' y='{y}' width='20' height='10' fill='{fill}'/>"
  })

  """
    <g id='heights' text-anchor='middle'>{bands}
    {sheet.text(vec2(x, y + 24.0), sheet.height(bottom))}{sheet.text(vec2(x + 160.0, y + 24.0), sheet.height(top))}
    {sheet.text(vec2(x + 80.0, y - 6.0), "height")}</g>

    """
}

fn north_arrow(page: Sheet) -> Html {
  x = page.size.x - sheet.margin / 2.0
  """
    <path d='M{x} 44 l8 34 l-8 -8 l-8 8 z' fill='{sheet.ink}'/>
    {sheet.text(vec2(x - 5.0, 38.0), "N", size: 14.0)}
    """
}

fn tubes_of(survey: Survey, spaces: [Room], pieces: [Piece]) -> List<Tube> {
  List.filled_by(pieces.size, at => {
    piece = pieces[at]

    // A loop can leave a shaft leaning, so its top is drawn all the way along to its foot.
    legs = survey.network.legs
    (from, to) = if at < legs.size { (legs[at].from, legs[at].to) } else { (piece.from, piece.to) }
    (start, end) = (survey.position(from).xy(), survey.position(to).xy())
    points = spaces[piece.from].footprint.map(point => start + point)
      + spaces[piece.to].footprint.map(point => end + point)

    // These are where `headroom` comes to an end of the leg, and levels off.
    creases: List<F64> = if has_length(survey, spaces, piece) { [0.0, 1.0] } else { [] }
    Tube { shape: Shape.around(points), centre: Line { start, end }, creases }
  })
}

// Says that the piece is neither too short nor too steep for one end to be told from the other.
fn has_length(survey: Survey, spaces: [Room], piece: Piece) -> Bool {
  run = (survey.position(piece.to) - survey.position(piece.from)).xy()
  run.length() > max(spaces[piece.from].radius, spaces[piece.to].radius)
}

fn trace(survey: Survey, spaces: [Room], pieces: [Piece], tubes: [Tube]) -> Outline {
  var ends = RoundedEnds.of(survey, spaces, (a, b, point) => {
    standing(survey, spaces, pieces[a], pieces[b], point)
  })

  outline.trace(
    tubes,
    (own, other, point) => by_height(survey, spaces, pieces[own], pieces[other], point),
    (own, other, line) => {
      var found = [(own, other), (other, own)].flat_map(((end, way)) => {
        ends.openings(pieces[end], pieces[way].leg, line, (leg, point) => {
          standing(survey, spaces, pieces[end], pieces[leg], point)
        })
      })

      if in_junction(survey, spaces, pieces[own], pieces[other], line) is some(span) {
        found.push(span)
      }

      found
    },
  )
}

// Says how one piece stands to another at a point, leaving aside their rounded ends.
fn standing(survey: Survey, spaces: [Room], own: Piece, other: Piece, point: Flat) -> Overlap {
  if in_junction(survey, spaces, own, other, Line { start: point, end: point }) is not none {
    return :joined
  }

  by_height(survey, spaces, own, other, point)
}

// Two legs that meet are open to each other as far along both as their station's walls reach.
// Returns the part of the line that's that near.
fn in_junction(survey: Survey, spaces: [Room], own: Piece, other: Piece, line: Line) -> Span? {
  legs = survey.network.legs
  station = try legs[own.leg].shared_station(legs[other.leg])
  place = survey.position(station).xy()

  // The far end of a shaft is on another level, unless the shaft is only a step.
  if by_height(survey, spaces, own, other, place) is not :joined { return none }

  var near = Span { from: 0.0, to: 1.0 }
  for piece in [own, other] {
    if not has_length(survey, spaces, piece) { continue }
    onward = (survey.position(legs[piece.leg].other_end(station)).xy() - place).normalize_or_zero()
    limit = place + onward.scale(spaces[station].reach() + slack)
    near = try near.within(try line.past(limit, -onward))
  }

  near
}

// Says how one piece stands to another at a point, going by their heights alone.
fn by_height(survey: Survey, spaces: [Room], own: Piece, other: Piece, point: Flat) -> Overlap {
  stacking(headroom(survey, spaces, own, point), headroom(survey, spaces, other, point))
}

// The heights between which a passage is open.
type Headroom { floor: F64, ceiling: F64 }

// Any less than this could be an error of rounding.
const least_rock: F64 = 0.01

// One passage is beneath another if there's rock between its ceiling and the other's floor.
fn stacking(own: Headroom, other: Headroom) -> Overlap {
  claim if own.ceiling + 0.01 < other.floor { result is :beneath }

  // It's never the upper one that's dashed, nor one that's open to the other.
  claim if result is :beneath { own.ceiling < other.floor }

  if own.ceiling + least_rock < other.floor {
    :beneath
  } else if other.ceiling + least_rock < own.floor {
    :on_top
  } else {
    :joined
  }
}

// Returns a piece's headroom at a point on the plan. In a short or steep one, any point stands for
// all of it, and the headroom takes in all its heights.
fn headroom(survey: Survey, spaces: [Room], piece: Piece, point: Flat) -> Headroom {
  (from, to) = (survey.position(piece.from), survey.position(piece.to))
  (first, second) = (spaces[piece.from], spaces[piece.to])

  var near = 0.0, far = 1.0
  if has_length(survey, spaces, piece) {
    near = Line { start: from.xy(), end: to.xy() }.part_beside(point).clamp(0.0, 1.0)
    far = near
  }

  floor = (from.z - first.down, to.z - second.down)
  ceiling = (from.z + first.up, to.z + second.up)
  Headroom {
    floor: min(between(floor, near), between(floor, far)),
    ceiling: max(between(ceiling, near), between(ceiling, far)),
  }
}

fn between(ends: (F64, F64), part: F64) -> F64 { ends.0 * (1.0 - part) + ends.1 * part }
