// Finds the loops, and how far each one misses before any adjustment. A way from one entrance to
// another is a loop too, since their fixed positions close it.
import ./network { Leg, Network }
import ./notebook { Station }
import ./shot { Point }

// A loop misses badly if it's out by more than this many times its expected error.
const tolerance: F64 = 3.0

// One of the network's legs, walked with or against the way that it was read.
pub data Step { leg: Size, is_forward: Bool }

pub fn Step.start(self, legs: [Leg]) -> Size {
  if @is_forward { legs[@leg].from } else { legs[@leg].to }
}

pub fn Step.end(self, legs: [Leg]) -> Size {
  if @is_forward { legs[@leg].to } else { legs[@leg].from }
}

pub fn Step.along(self, offset: Point) -> Point {
  if @is_forward { offset } else { -offset }
}

pub data Loop {
  steps: List<Step>,
  length: F64,
  miss: Point,     // from where the loop should end to where its readings do
  allowance: F64,  // the most that honest readings should miss by
}

pub fn Loop.allows(self, miss: Point) -> Bool { miss.length() <= @allowance }

pub fn Loop.misses_badly(self) -> Bool { not @allows(@miss) }

// Returns a set of loops from which any other can be put together. Legs are added from the
// entrances inward, and each that joins two known stations closes a loop with the fewest legs that
// it can. Short loops show up a misreading best.
pub fn find(stations: [Station], network: Network) -> List<Loop> {
  legs = network.legs
  var maze = Maze.new(stations.size + 1), found = List<Loop>()
  for at in inward_order(network) {
    from = place_of(stations, legs[at].from)
    to = place_of(stations, legs[at].to)
    if maze.has(from) and maze.has(to) {
      steps = maze.shortest_way(to, from) + [Step { leg: at, is_forward: true }]
      found.push(measure(stations, legs, in_reading_order(stations, legs, steps)))
    }

    maze.add(at, from, to)
  }

  found
}

// All of the entrances count as this one place.
const surface = 0

fn place_of(stations: [Station], station: Size) -> Size {
  if stations[station].entrance is none { station + 1 } else { surface }
}

// In this order, at least one end of each leg has been reached already.
fn inward_order(network: Network) -> List<Size> {
  depth = network.steps
  List<Size>.filled_by(network.legs.size, at => at).sorted_by(at => {
    leg = network.legs[at]
    (some(from), some(to)) = (depth[leg.from], depth[leg.to]) else panic("a leg is connected")
    from + to
  })
}

// Turns the loop to run the way of its earliest reading, from an entrance if it has one.
fn in_reading_order(stations: [Station], legs: [Leg], take steps: List<Step>) -> List<Step> {
  if steps.min_by(step => step.leg)?.is_forward == false {
    steps = steps.reversed().map(step => Step { ..step, is_forward: not step.is_forward })
  }

  first = steps.find_min_by(step => (stations[step.start(legs)].entrance is none, step.leg))
    else panic("a loop has a leg")
  steps[first..] + steps[..first]
}

fn measure(stations: [Station], legs: [Leg], take steps: List<Step>) -> Loop {
  var miss = Point.zero()
  for step in steps { miss += step.along(legs[step.leg].shot.offset()) }

  start = stations[steps[0].start(legs)]
  end = stations[steps[steps.size - 1].end(legs)]
  if (start.entrance, end.entrance) is (some(from), some(to)) { miss -= to - from }

  length = steps.sum(step => legs[step.leg].shot.tape)
  variance = steps.sum(step => legs[step.leg].shot.variance())
  Loop { steps, length, miss, allowance: tolerance * variance.sqrt() }
}

// The legs that have been added so far.
type Maze {
  exits: List<List<(Step, Size)>>,  // for each place, the steps out of it and where they lead
}

fn Maze.new(place_count: Size) -> Maze { Maze { exits: List.filled(place_count, []) } }

fn Maze.has(self, place: Size) -> Bool { place == surface or not @exits[place].is_empty() }

fn Maze.add(edit self, leg: Size, from: Size, to: Size) {
  @exits[from].push((Step { leg, is_forward: true }, to))
  @exits[to].push((Step { leg, is_forward: false }, from))
}

fn Maze.shortest_way(self, start: Size, goal: Size) -> List<Step> {
  // For each place that's been reached, the step that led there and where it came from.
  var arrivals = Map<Size, (Step, Size)>(), queue = Deque<Size>()
  queue.push_back(start)
  while start != goal and not arrivals.has(goal) {
    place = queue.pop_front() else panic("the maze is all connected to the surface")
    for (step, next) in @exits[place] {
      if next != start and not arrivals.has(next) {
        arrivals[next] = (step, place)
        queue.push_back(next)
      }
    }
  }

  var way = List<Step>(), at = goal
  while arrivals.get(at) is some((step, previous)) {
    way.push(step)
    at = previous
  }

  way.reversed()
}
