// The cave's pieces as they lie on the plan, and the junctions where they meet.
import ./piece { Piece }
import ./rooms { Room }
import ./shapes { Flat, Line, Span }
import ./survey { Survey }

pub type Layout {
  pub readonly survey: read Survey,
  pub readonly rooms: List<Room>,  // for each station
  pub readonly pieces: List<Piece>,

  // For each leg, the position in `pieces` of the one that runs along it. A shaft's is its top.
  pub readonly main_pieces: List<Size>,
}

pub fn Layout.of(survey: Survey) -> Layout {
  spaces = rooms.rooms(survey)
  var pieces = List<Piece>(), feet = List<Piece>(), main_pieces = List<Size>()
  for at, leg in survey.network.legs {
    (from, to) = (survey.position(leg.from), survey.position(leg.to))
    centre = Line { start: from.xy(), end: to.xy() }
    main_pieces.push(pieces.size)
    if not leg.is_shaft {
      pieces.push(Piece.of(survey, spaces, at, [leg.from, leg.to], centre))
      continue
    }

    // A loop can leave a shaft leaning, so its top is drawn all the way along to its foot.
    top = if from.z > to.z { leg.from } else { leg.to }
    pieces.push(Piece.of(survey, spaces, at, [top, top], centre))

    foot = leg.other_end(top)
    place = survey.position(foot).xy()
    feet.push(Piece.of(survey, spaces, at, [foot, foot], Line { start: place, end: place }))
  }

  pieces.append(feet)
  Layout { survey, rooms: spaces, pieces, main_pieces }
}

pub fn Layout.main_piece(self, leg: Size) -> Piece { @pieces[@main_pieces[leg]] }

pub fn Layout.place(self, station: Size) -> Flat { @survey.position(station).xy() }

// Says that two pieces are open to each other at a point, by their heights or in a junction. That's
// what the survey shows, before anything is guessed about their rounded ends.
pub fn Layout.are_open(self, own: Piece, other: Piece, point: Flat) -> Bool {
  own.overlap(other, point) is :joined
    or (@junction(own, other) is some(junction) and junction.contains(point))
}

// Two legs that meet are open to each other as far along both as their station's walls reach.
pub fn Layout.junction(self, own: Piece, other: Piece) -> Junction? {
  legs = @survey.network.legs
  station = try legs[own.leg].shared_station(legs[other.leg])

  // The far end of a shaft is on another level, unless the shaft is only a step.
  if own.overlap(other, @place(station)) is not :joined { return none }

  Junction { edges: [@junction_edge(station, own), @junction_edge(station, other)] }
}

// A junction reaches this much past its station's walls, so that it still takes in a wall whose
// corners have been moved to the shapes' grid.
const junction_margin: F64 = 0.01

// Returns where the junction ends along a piece. A compact piece has no edge, since all of it is in
// the junction.
fn Layout.junction_edge(self, station: Size, piece: Piece) -> Edge? {
  if piece.is_compact { return none }

  place = @place(station)
  onward = (@place(@survey.network.legs[piece.leg].other_end(station)) - place).normalize_or_zero()
  Edge { place: place + onward.scale(@rooms[station].reach() + junction_margin), inward: -onward }
}

// The part of the plan that's on the station's side of each edge.
pub type Junction { edges: [Edge?; 2] }

// An edge runs across a leg at this place.
type Edge { place: Flat, inward: Flat }

fn Junction.contains(self, point: Flat) -> Bool {
  @edges.all(edge => {
    Edge { place, inward } = edge else return true
    (point - place).dot(inward) >= 0.0
  })
}

// Returns the part of the line that's in the junction.
pub fn Junction.clip(self, line: Line) -> Span? {
  var inside = Span { from: 0.0, to: 1.0 }
  for edge in @edges {
    Edge { place, inward } = edge else continue
    inside = try inside.within(try line.past(place, inward))
  }

  inside
}
