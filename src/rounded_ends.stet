// The rounded end that the plan draws past a station is only a guess. Whatever the heights say,
// it's open to any passage that leads steadily away from that station.
import ./box_tree { BoxTree }
import ./layout { Layout }
import ./leg { Leg }
import ./piece { Piece }
import ./rooms { Room }
import ./shapes { Flat, Line, Shape, Span, slack, without_all }
import ./survey { Survey }

// Distances that differ by less than this are the same.
const rounding: F64 = 0.000_001

// How many searches are remembered. The same ones are wanted again soon, or not at all.
const most_remembered = 100_000

pub type RoundedEnds {
  cave: read Layout,
  legs: [Leg],
  legs_at: List<List<Size>>,  // for each station
  rooms: List<Shape?>,  // for each station that has a position
  trunks: List<Shape>,  // for each leg, its passage without the rounded ends
  crossings: List<List<Size>>,  // for each leg, those whose trunks run over or under its own
  reached: Map<(Size, Size), Bool> = Map(),  // recent answers of `is_reached_steadily`
}

pub fn RoundedEnds.of(cave: Layout) -> RoundedEnds {
  survey = cave.survey
  spaces = cave.rooms
  legs = survey.network.legs
  trunks = legs.map(leg => trunk(survey, spaces, leg))
  tree = BoxTree.of(trunks.map(shape => shape.bounds))
  crossings = List.filled_by(legs.size, own => {
    tree.touching(trunks[own].bounds).filter(other => {
      if other == own or not has_run(legs[own]) or not has_run(legs[other]) { return false }
      corners = trunks[own].overlap_corners(trunks[other])
      corners.any(at => not cave.are_open(cave.main_piece(own), cave.main_piece(other), at))
        and not is_sliver(survey, legs[own], corners)
    })
  })

  placed = List<Shape?>.filled_by(spaces.size, at => {
    place = (try survey.positions[at]).xy()
    Shape.around(spaces[at].footprint.map(point => place + point))
  })

  legs_at = survey.network.legs_at_stations()
  RoundedEnds { cave, legs, legs_at, rooms: placed, trunks, crossings }
}

// A trunk widens to the walls at each station, unless the leg is too short to leave that room.
// Walls that were measured facing another way can lie past the leg's ends, but its trunk doesn't.
fn trunk(survey: Survey, spaces: [Room], leg: Leg) -> Shape {
  (start, end) = (survey.position(leg.from).xy(), survey.position(leg.to).xy())
  (run, onward) = ((end - start).length(), (end - start).normalize_or_zero())
  across = onward.perpendicular().scale(min(spaces[leg.from].radius, spaces[leg.to].radius))
  corners = [leg.from, leg.to].flat_map(at => {
    var sides: List<Flat> = [across, -across]
    if run > spaces[at].radius { sides.extend(spaces[at].sides) }
    sides.map(side => survey.position(at).xy() + side)
  })

  Shape.around(corners.map(corner => {
    along = (corner - start).dot(onward)
    corner - onward.scale(along - along.clamp(0.0, run))
  }))
}

// Rounding can make two trunks that lie end to end overlap by a hair's breadth.
fn is_sliver(survey: Survey, leg: Leg, corners: [Flat]) -> Bool {
  onward = (survey.position(leg.to) - survey.position(leg.from)).xy().normalize_or_zero()
  corners.all(corner => (corner - corners[0]).dot(onward).abs() < slack)
}

// Says that the leg goes somewhere on the plan.
fn has_run(leg: Leg) -> Bool { leg.length > 0.0 and not leg.is_shaft and not cancels(leg) }

// A reading whose compass is reversed can cancel another on the plan.
fn cancels(leg: Leg) -> Bool {
  leg.readings.size > 1 and leg.offset.xy().length() <= rounding
}

// Returns the parts of the line at which a rounded end of `own` is open to the leg `way`.
pub fn RoundedEnds.openings(edit self, own: Piece, way: Size, line: Line) -> List<Span> {
  var found = List<Span>()
  for station in own.stations {
    if @leads_away(station, way) { found.append(@in_rounded_end(@legs[own.leg], station, line)) }
  }

  // Where the end lies within a leg that the way runs over or under, it's no longer a guess.
  for crossed in @crossings[way] {
    if found.is_empty() { break }
    for surveyed in @in_trunk(crossed, line) {
      for part in found.filter_map(span => span.within(surveyed)) {
        middle = line.at((part.from + part.to) / 2.0)
        if @cave.are_open(own, @cave.main_piece(crossed), middle) {
          found = without_all(found, [part])
        }
      }
    }
  }

  found
}

fn RoundedEnds.in_trunk(self, at: Size, line: Line) -> List<Span> {
  leg = @legs[at]
  inside = @trunks[at].clip(line.start, line.end, with_edges: true) else return []
  without_all([inside], @past(leg, leg.from, line) + @past(leg, leg.to, line))
}

// Every leg at a station is drawn around its whole room, and so shares the others' rounded ends.
fn RoundedEnds.in_rounded_end(self, leg: Leg, station: Size, line: Line) -> List<Span> {
  found = if leg.is_shaft { List<Span>() } else { @past(leg, station, line) }
  inside = @rooms[station]?.clip(line.start, line.end, with_edges: true) else return found
  var rest: List<Span> = [inside]
  for at in @legs_at[station] {
    rest = without_all(rest, @past(@legs[at], station, line))
    if rest.is_empty() { break }
  }

  found + without_all([inside], rest)
}

// Returns the part of the line, if any, that's past this end of the leg.
fn RoundedEnds.past(self, leg: Leg, station: Size, line: Line) -> List<Span> {
  if not has_run(leg) { return [Span { from: 0.0, to: 1.0 }] }

  place = @cave.place(station)
  span = line.past(place, place - @cave.place(leg.other_end(station))) else return []
  [span]
}

// Says that the leg is part of a passage that leads steadily away from the station.
fn RoundedEnds.leads_away(edit self, station: Size, leg: Size) -> Bool {
  @may_lead_away(station, leg)
    and @is_reached_steadily(station, @legs[leg].from)
    and @is_reached_steadily(station, @legs[leg].to)
}

// A shaft doesn't. Nor does a leg that doubles back over or under one of the station's own, even if
// it's so long that it ends farther away than it began.
fn RoundedEnds.may_lead_away(self, station: Size, leg: Size) -> Bool {
  Leg { from, to, is_shaft, .. } = @legs[leg]
  part = Line { start: @cave.place(from), end: @cave.place(to) }.part_beside(@cave.place(station))
  doubles_back = 0.0 < part < 1.0 and @crossings[leg].any(other => @legs[other].has_end(station))
  not is_shaft and (not doubles_back or @is_at_cancelled_end(station, part))
}

// Rounding can put the two ends of a leg that cancels a hair's breadth past each other.
fn RoundedEnds.is_at_cancelled_end(self, station: Size, part: F64) -> Bool {
  min(part, 1.0 - part) <= rounding and @legs_at[station].any(at => cancels(@legs[at]))
}

fn RoundedEnds.is_reached_steadily(edit self, station: Size, goal: Size) -> Bool {
  if @reached.get((station, goal)) is some(known) { return known }
  answer = @search_back(station, goal)
  if @reached.size == most_remembered { @reached.clear() }
  @reached[(station, goal)] = answer
  answer
}

// Starting from the goal, this never has to look farther from the station than that.
fn RoundedEnds.search_back(self, station: Size, goal: Size) -> Bool {
  origin = @cave.place(station)
  var waiting: List<Size> = [goal], seen = Set<Size>()
  while waiting.pop() is some(at) {
    if at == station or @reached.get((station, at)) == true { return true }
    for leg in @legs_at[at] {
      before = @legs[leg].other_end(at)
      gain = (@cave.place(at) - origin).length() - (@cave.place(before) - origin).length()

      // A leg with no run only gives one spot a second name.
      is_steady = gain > rounding or not has_run(@legs[leg])
      if is_steady and @may_lead_away(station, leg) and seen.add(before) { waiting.push(before) }
    }
  }

  false
}
