// The plan is drawn in pieces. Most are a whole leg, but a shaft's two ends are on different
// levels.
import ./survey { Survey }

// A piece is drawn around the rooms of two stations, and has their heights. For a shaft, both are
// its top, or both its foot.
pub data Piece { leg: Size, from: Size, to: Size }

// Returns a piece for each leg, in their order, and then one for the room at each shaft's foot.
pub fn pieces_of(survey: Survey) -> List<Piece> {
  var pieces = List<Piece>(), feet = List<Piece>()
  for at, leg in survey.network.legs {
    if not leg.is_shaft {
      pieces.push(Piece { leg: at, from: leg.from, to: leg.to })
      continue
    }

    top = if survey.position(leg.from).z > survey.position(leg.to).z { leg.from } else { leg.to }
    foot = leg.other_end(top)
    pieces.push(Piece { leg: at, from: top, to: top })
    feet.push(Piece { leg: at, from: foot, to: foot })
  }

  pieces + feet
}
