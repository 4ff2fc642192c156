// The space around each station. A passage is drawn as the shape that joins two of these.
import vectors { vec2 }
import ./leg { Leg, UsedReading }
import ./notebook { Walls }
import ./shapes { Flat, ellipse }
import ./survey { Survey }

// How far away a wall is drawn if it wasn't measured.
const unmeasured: F64 = 0.5

// Keeps a passage that's measured as nothing from vanishing.
pub const least_radius: F64 = 0.05

pub data Room {
  footprint: List<Flat>,  // seen from above, with the station at the origin
  sides: List<Flat>,      // the points of the footprint at which its left and right walls are
  radius: F64,            // half of its width
  up: F64,
  down: F64,
  roundness: F64,  // how far it reaches along the passage, as a share of how far across
}

// Returns how far the farthest wall is from the station.
pub fn Room.reach(self) -> F64 {
  @sides.map(side => side.length()).max() else panic("a room has walls")
}

// Returns a room for each station.
pub fn rooms(survey: Survey) -> List<Room> {
  stations = survey.notebook.stations
  legs_at = survey.network.legs_at_stations()
  List.filled_by(stations.size, at => {
    var readings = List<UsedReading>()
    for leg in legs_at[at] { readings.extend(survey.network.legs[leg].readings) }
    readings.sort_by(reading => reading.line)
    room(at, stations[at].walls, readings, roundness_at(survey.network.legs, legs_at[at]))
  })
}

// Nothing was surveyed past a dead end, so it's drawn blunt.
fn roundness_at(legs: [Leg], meeting: [Size]) -> F64 {
  if meeting.any(at => legs[at].is_shaft) { 1.0 } else if meeting.size < 2 { 0.35 } else { 0.8 }
}

// A cross-section that was measured at a station.
type Section { facing: Flat, walls: Walls }

// A station's walls may be measured more than once, and the room takes in all of them.
fn room(station: Size, own_walls: Walls?, readings: [UsedReading], roundness: F64) -> Room {
  facing = readings.filter_map(reading => reading.shot.heading()).first() else vec2(0.0, 1.0)
  var sections = List<Section>()
  if own_walls is some(walls) { sections.push(Section { facing, walls }) }
  for reading in readings {
    if reading.to == station and reading.walls is some(walls) {
      sections.push(Section { facing: reading.shot.heading() else facing, walls })
    }
  }

  up = sections.filter_map(section => section.walls.up).max() else unmeasured
  down = sections.filter_map(section => section.walls.down).max() else unmeasured

  sections.retain(section => section.walls.left is not none or section.walls.right is not none)
  if sections.is_empty() {
    sections.push(Section { facing, walls: Walls { left: none, right: none, up, down } })
  }

  var footprint = List<Flat>(), sides = List<Flat>(), radius = 0.0
  for section in sections {
    left = section.walls.left else unmeasured
    right = section.walls.right else unmeasured
    half = max((left + right) / 2.0, least_radius)
    leftward = section.facing.perpendicular()
    centre = leftward.scale((left - right) / 2.0)
    footprint.append(ellipse(centre, leftward.scale(half), section.facing.scale(half * roundness)))
    sides.extend([centre + leftward.scale(half), centre - leftward.scale(half)])
    radius = max(radius, half)
  }

  Room { footprint, sides, radius, up, down, roundness }
}
