// Lays the cave out flat for the side view. Each leg keeps its level length and its rise, and runs
// to the right or the left. A loop can't lie flat, so it's cut, and one of its legs ends loose.
import ./shapes { Flat }
import ./survey { Survey }

// The space between caves that aren't joined underground, in metres.
const gap: F64 = 20.0

// Where a leg's two ends are drawn along the page. If it's loose, the station at `to` is really
// drawn somewhere else.
pub data Stretch { from: F64, to: F64, is_loose: Bool = false }

pub data Unrolled { stations: List<F64?>, legs: List<Stretch> }

// A leg as it's walked away from the entrance.
type Branch { leg: Size, near: Size, far: Size, is_loose: Bool }

pub fn unroll(survey: Survey) -> Unrolled {
  stations = survey.notebook.stations
  legs = survey.network.legs
  var walk = Walk.new(survey)
  var places = List<F64?>.filled(stations.size, none)
  var stretches = List.filled(legs.size, Stretch { from: 0.0, to: 0.0 })
  var edge = 0.0
  for entrance, station in stations {
    if station.entrance is none or walk.has_reached[entrance] { continue }

    branches = walk.branches_from(survey, entrance)
    spans = lay_out(survey, entrance, branches)
    var leftmost = 0.0
    for (_, far) in spans { leftmost = min(leftmost, far) }

    shift = edge - leftmost
    places[entrance] = shift
    edge = shift + gap
    for at, branch in branches {
      (near, far) = (spans[at].0 + shift, spans[at].1 + shift)
      (from, to) = if legs[branch.leg].from == branch.near { (near, far) } else { (far, near) }
      stretches[branch.leg] = Stretch { from, to, is_loose: branch.is_loose }

      if not branch.is_loose { places[branch.far] = far }
      edge = max(edge, far + gap)
    }
  }

  Unrolled { stations: places, legs: stretches }
}

type Walk { legs_at: List<List<Size>>, has_reached: List<Bool>, has_walked: List<Bool> }

fn Walk.new(survey: Survey) -> Walk {
  Walk {
    legs_at: survey.network.legs_at_stations(),
    has_reached: List.filled(survey.positions.size, false),
    has_walked: List.filled(survey.network.legs.size, false),
  }
}

// Returns all the legs of the entrance's cave, each after the one that leads to it. The earliest
// reading is always walked next, so a loop is cut at the reading that closed it in the notebook.
fn Walk.branches_from(edit self, survey: Survey, entrance: Size) -> List<Branch> {
  var branches = List<Branch>(), waiting = Heap<(Size, Size)>()
  @reach(entrance, edit waiting)
  while waiting.pop((a, b) => a < b) is some((at, near)) {
    if @has_walked[at] { continue }
    @has_walked[at] = true
    leg = survey.network.legs[at]
    if @has_reached[leg.from] and @has_reached[leg.to] {
      branches.push(Branch { leg: at, near: leg.from, far: leg.to, is_loose: true })
    } else {
      far = leg.other_end(near)
      branches.push(Branch { leg: at, near, far, is_loose: false })
      @reach(far, edit waiting)
    }
  }

  branches
}

fn Walk.reach(edit self, station: Size, edit waiting: Heap<(Size, Size)>) {
  @has_reached[station] = true
  for leg in @legs_at[station] { waiting.push((leg, station), (a, b) => a < b) }
}

fn Branch.run(self, survey: Survey) -> Flat {
  (survey.position(@far) - survey.position(@near)).xy()
}

// How a station is reached. `way` is 1 for going right, and -1 for going left.
type Arrival { place: F64, way: F64, run: Flat }

// Returns where each branch starts and ends, with the entrance at 0. The longest way on from a
// station keeps going the same way. Another turns back if it does so underground, or at an entrance
// or a shaft, where there's nothing behind it to draw over.
fn lay_out(survey: Survey, entrance: Size, branches: [Branch]) -> List<(F64, F64)> {
  // For each station, the length of the longest way on, and its first leg.
  var longest = Map<Size, (F64, Size)>()
  for branch in reverse branches {
    beyond = if branch.is_loose { 0.0 } else { longest.get(branch.far)?.0 else 0.0 }
    length = branch.run(survey).length() + beyond
    edit best = longest.get_or_insert(branch.near, (length, branch.leg))
    if length >= best.0 { best = (length, branch.leg) }
  }

  var arrivals = Map<Size, Arrival>(), spans = List<(F64, F64)>()
  arrivals[entrance] = Arrival { place: 0.0, way: 1.0, run: Flat.zero() }
  for branch in branches {
    arrival = arrivals[branch.near]
    run = branch.run(survey)
    goes_on = branch.leg == longest[branch.near].1 or run.dot(arrival.run) > 0.0
    way = if goes_on { arrival.way } else { -arrival.way }
    place = arrival.place + way * run.length()
    spans.push((arrival.place, place))
    if not branch.is_loose {
      is_shaft = survey.network.legs[branch.leg].is_shaft
      arrivals[branch.far] = Arrival { place, way, run: if is_shaft { Flat.zero() } else { run } }
    }
  }

  spans
}
