// The rounded end that the plan draws past a station is only a guess. Whatever the heights say,
// it's open to any passage that leads steadily away from that station.
import ./layout { Layout }
import ./leg { Leg }
import ./piece { Piece }
import ./shapes { Line, Shape, Span, rounding, without_all }
import ./trunk { Trunk }

// How many searches are remembered. The same ones are wanted again soon, or not at all.
const most_remembered = 100_000

pub type RoundedEnds {
  cave: read Layout,
  legs: [Leg],
  legs_at: List<List<Size>>,  // for each station
  rooms: List<Shape?>,  // for each station that has a position
  blurs: List<F64>,  // for each station, as `blur` gives it
  trunks: List<Trunk>,  // for each leg
  crossings: List<List<Size>>,  // for each leg, those whose trunks run over or under its own
  reached: Map<(Size, Size), Bool> = Map(),  // recent answers of `is_reached_steadily`
}

pub fn RoundedEnds.of(cave: Layout) -> RoundedEnds {
  legs = cave.survey.network.legs
  legs_at = cave.survey.network.legs_at_stations()
  rooms = List<Shape?>.filled_by(cave.rooms.size, at => {
    place = (try cave.survey.positions[at]).xy()
    Shape.around(cave.rooms[at].footprint.map(point => place + point))
  })

  blurs = legs_at.map(meeting => blur(legs, meeting))
  trunks = legs.map(leg => Trunk.of(cave, leg))
  crossings = trunk.crossings(cave, trunks)
  RoundedEnds { cave, legs, legs_at, rooms, blurs, trunks, crossings }
}

// Returns the share of a leg's length by which the station where these legs meet may seem out of
// place. Rounding can put the two ends of a leg that cancels a hair's breadth past each other.
fn blur(legs: [Leg], meeting: [Size]) -> F64 {
  if meeting.any(at => trunk.cancels(legs[at])) { rounding } else { 0.0 }
}

// Returns the parts of the line at which a rounded end of `own` is open to the leg `way`.
pub fn RoundedEnds.openings(edit self, own: Piece, way: Size, line: Line) -> List<Span> {
  var found = List<Span>()
  for station in own.stations {
    if @leads_away(station, way) { found.append(@in_rounded_end(own.leg, station, line)) }
  }

  // Where the end lies within a leg that the way runs over or under, it's no longer a guess.
  for crossed in @crossings[way] {
    if found.is_empty() { break }
    for surveyed in @trunks[crossed].clip(line) {
      for part in found.filter_map(span => span.within(surveyed)) {
        middle = line.at((part.from + part.to) / 2.0)
        if @cave.are_open(own, @cave.main_piece(crossed), middle) {
          found = without_all(found, [part])
        }
      }
    }
  }

  found
}

// Every leg at a station is drawn around its whole room, and so shares the others' rounded ends.
fn RoundedEnds.in_rounded_end(self, leg: Size, station: Size, line: Line) -> List<Span> {
  found = if @legs[leg].is_shaft { List<Span>() } else { @trunks[leg].past(station, line) }
  inside = @rooms[station]?.clip(line.start, line.end, with_edges: true) else return found
  var rest: List<Span> = [inside]
  for at in @legs_at[station] {
    rest = without_all(rest, @trunks[at].past(station, line))
    if rest.is_empty() { break }
  }

  found + without_all([inside], rest)
}

// Says that the leg is part of a passage that leads steadily away from the station.
fn RoundedEnds.leads_away(edit self, station: Size, leg: Size) -> Bool {
  @may_lead_away(station, leg)
    and @is_reached_steadily(station, @legs[leg].from)
    and @is_reached_steadily(station, @legs[leg].to)
}

// A shaft doesn't. Nor does a leg that doubles back over or under one of the station's own, even if
// it's so long that it ends farther away than it began.
fn RoundedEnds.may_lead_away(self, station: Size, leg: Size) -> Bool {
  Leg { from, to, is_shaft, .. } = @legs[leg]
  part = Line { start: @cave.place(from), end: @cave.place(to) }.part_beside(@cave.place(station))
  passes_station = min(part, 1.0 - part) > @blurs[station]
  doubles_back = passes_station and @crossings[leg].any(other => @legs[other].has_end(station))
  not is_shaft and not doubles_back
}

fn RoundedEnds.is_reached_steadily(edit self, station: Size, goal: Size) -> Bool {
  if @reached.get((station, goal)) is some(known) { return known }
  answer = @search_back(station, goal)
  if @reached.size == most_remembered { @reached.clear() }
  @reached[(station, goal)] = answer
  answer
}

// Starting from the goal, this never has to look farther from the station than that.
fn RoundedEnds.search_back(self, station: Size, goal: Size) -> Bool {
  origin = @cave.place(station)
  var waiting: List<Size> = [goal], seen = Set<Size>()
  while waiting.pop() is some(at) {
    if at == station or @reached.get((station, at)) == true { return true }
    for leg in @legs_at[at] {
      before = @legs[leg].other_end(at)
      gain = (@cave.place(at) - origin).length() - (@cave.place(before) - origin).length()

      // A leg that stays on one spot only gives it a second name.
      is_steady = gain > rounding or @trunks[leg].is_spot
      if is_steady and @may_lead_away(station, leg) and seen.add(before) { waiting.push(before) }
    }
  }

  false
}
