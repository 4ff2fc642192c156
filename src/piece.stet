// The plan is drawn in pieces. Most are a whole leg, but a shaft's two ends are on different
// levels, so each is a piece.
import ./outline { Overlap, Tube }
import ./rooms { Room }
import ./shapes { Flat, Line, Shape }
import ./survey { Survey }

pub type Piece {
  pub readonly leg: Size,

  // It has these stations' rooms and heights. For a shaft, both are its top, or both its foot.
  pub readonly stations: [Size; 2],
  pub readonly centre: Line,  // from where the first room is drawn to where the second is
  pub readonly middle_height: F64,

  // Says that its stations are no farther apart on the plan than half the width of the wider room,
  // so that one end can't be told from the other. A long leg can be steep enough for that.
  pub readonly is_compact: Bool,
  headrooms: [Headroom; 2],  // at its stations
}

// The heights between which a passage is open.
type Headroom { floor: F64, ceiling: F64 }

pub fn Piece.of(
  survey: Survey,
  spaces: [Room],
  leg: Size,
  stations: [Size; 2],
  centre: Line,
) -> Piece {
  (from, to) = (survey.position(stations[0]), survey.position(stations[1]))
  (first, second) = (spaces[stations[0]], spaces[stations[1]])
  Piece {
    leg,
    stations,
    centre,
    middle_height: (from.z + to.z) / 2.0,
    is_compact: (to - from).xy().length() <= max(first.radius, second.radius),
    headrooms: [
      Headroom { floor: from.z - first.down, ceiling: from.z + first.up },
      Headroom { floor: to.z - second.down, ceiling: to.z + second.up },
    ],
  }
}

pub fn Piece.tube(self, spaces: [Room]) -> Tube {
  points = spaces[@stations[0]].footprint.map(point => @centre.start + point)
    + spaces[@stations[1]].footprint.map(point => @centre.end + point)

  // These are where `headroom` comes to an end of the leg, and levels off.
  creases: List<F64> = if @is_compact { [] } else { [0.0, 1.0] }
  Tube { shape: Shape.around(points), centre: @centre, creases }
}

// Says how this piece stands to another at a point, going by their heights alone.
pub fn Piece.overlap(self, other: Piece, point: Flat) -> Overlap {
  stacking(@headroom(point), other.headroom(point))
}

// Returns the headroom at a point on the plan. A compact piece takes in all its heights everywhere.
fn Piece.headroom(self, point: Flat) -> Headroom {
  [first, second] = @headrooms
  if @is_compact {
    return Headroom {
      floor: min(first.floor, second.floor),
      ceiling: max(first.ceiling, second.ceiling),
    }
  }

  part = @centre.part_beside(point).clamp(0.0, 1.0)
  Headroom {
    floor: first.floor * (1.0 - part) + second.floor * part,
    ceiling: first.ceiling * (1.0 - part) + second.ceiling * part,
  }
}

// Any less than this could be an error of rounding.
const least_rock: F64 = 0.01

// One passage is beneath another if there's rock between its ceiling and the other's floor.
fn stacking(own: Headroom, other: Headroom) -> Overlap {
  claim if own.ceiling + 0.01 < other.floor { result is :beneath }

  // It's never the upper one that's dashed, nor one that's open to the other.
  claim if result is :beneath { own.ceiling < other.floor }

  if own.ceiling + least_rock < other.floor {
    :beneath
  } else if other.ceiling + least_rock < own.floor {
    :on_top
  } else {
    :joined
  }
}
