// A trunk is a leg's passage on the plan without its rounded ends: the part that was surveyed.
import ./box_tree { BoxTree }
import ./layout { Layout }
import ./leg { Leg }
import ./shapes { Flat, Line, Shape, Span, grid_error, rounding, without_all }

pub type Trunk {
  from: Size,
  to: Size,
  centre: Line,  // between those two stations
  shape: Shape,

  // Says that the leg's readings put both its stations on one spot of the plan.
  pub readonly is_spot: Bool,
}

// A trunk widens to the walls at each station, unless the leg is too short to leave that room.
// Walls that were measured facing another way can lie past the leg's ends, but its trunk doesn't.
pub fn Trunk.of(cave: Layout, leg: Leg) -> Trunk {
  centre = Line { start: cave.place(leg.from), end: cave.place(leg.to) }
  (run, onward) = (centre.length(), centre.direction())
  across = onward.perpendicular().scale(min(cave.rooms[leg.from].radius, cave.rooms[leg.to].radius))
  corners = [leg.from, leg.to].flat_map(at => {
    var sides: List<Flat> = [across, -across]
    if run > cave.rooms[at].radius { sides.extend(cave.rooms[at].sides) }
    sides.map(side => cave.place(at) + side)
  })

  shape = Shape.around(corners.map(corner => {
    along = (corner - centre.start).dot(onward)
    corner - onward.scale(along - along.clamp(0.0, run))
  }))

  Trunk {
    from: leg.from,
    to: leg.to,
    centre,
    shape,
    is_spot: leg.length == 0.0 or leg.is_shaft or cancels(leg),
  }
}

// A reading whose compass is reversed can cancel another on the plan.
pub fn cancels(leg: Leg) -> Bool {
  leg.readings.size > 1 and leg.offset.xy().length() <= rounding
}

// Returns the part of the line, if any, that's past the end at this station. Everything is past a
// spot.
pub fn Trunk.past(self, station: Size, line: Line) -> List<Span> {
  if @is_spot { return [Span { from: 0.0, to: 1.0 }] }

  Line { start, end } = @centre
  (near, far) = if station == @from { (start, end) } else { (end, start) }
  span = line.past(near, near - far) else return []
  [span]
}

// Returns the parts of the line that are in the trunk.
pub fn Trunk.clip(self, line: Line) -> List<Span> {
  inside = @shape.clip(line.start, line.end, with_edges: true) else return []
  without_all([inside], @past(@from, line) + @past(@to, line))
}

// Returns the corners of the ground that both trunks cover. That has to have some length, so there
// are none for a spot, or for two trunks that lie end to end and overlap only on the grid.
fn Trunk.shared_ground(self, other: Trunk) -> List<Flat> {
  if @is_spot or other.is_spot { return [] }

  corners = @shape.overlap_corners(other.shape)
  onward = @centre.direction()
  if corners.any(corner => (corner - corners[0]).dot(onward).abs() >= grid_error) {
    corners
  } else {
    []
  }
}

// Given each leg's trunk, returns for each leg those whose trunks run over or under its own.
pub fn crossings(cave: Layout, trunks: [Trunk]) -> List<List<Size>> {
  tree = BoxTree.of(trunks.map(trunk => trunk.shape.bounds))
  List.filled_by(trunks.size, own => {
    tree.touching(trunks[own].shape.bounds).filter(other => {
      other != own and trunks[own].shared_ground(trunks[other]).any(corner => {
        not cave.are_open(cave.main_piece(own), cave.main_piece(other), corner)
      })
    })
  })
}
