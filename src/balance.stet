// Checks the adjustment's answer against the legs. The weighted sum of squared errors is least just
// when each station that's free to move is at the weighted mean of where its legs would put it.
// That takes one pass to check, and shares no code with the solver.
import ./network { Leg }
import ./notebook { Station }
import ./shot { Point }

// Says that every position is a finite number, that both ends of every leg have one, and that every
// station but an entrance is where its legs balance.
pub spec fn is_balanced(stations: [Station], legs: [Leg], positions: [Point?]) -> Bool {
  (every position in positions {
    if position is some(point) { point.is_finite() }
  })
    and (every leg in legs { error_of(leg, positions) is not none })
    and every at, station in stations {
      (pull, weight) = pull_on(at, legs, positions)
      station.entrance is not none or pull.length() <= weight * slack(stations, legs)
    }
}

// How much the map has changed the leg from what was written.
spec fn error_of(leg: Leg, positions: [Point?]) -> Point? {
  if leg.from >= positions.size or leg.to >= positions.size { return none }
  (some(from), some(to)) = (positions[leg.from], positions[leg.to]) else return none
  to - from - leg.shot.offset()
}

// The weighted errors of the station's legs, and their weights. A less certain leg weighs less.
spec fn pull_on(station: Int, legs: [Leg], positions: [Point?]) -> (Point, F64) {
  leg = legs.last() else return (Point.zero(), 0.0)
  (pull, total) = pull_on(station, legs[..legs.size - 1], positions)
  error = error_of(leg, positions) else return (pull, total)
  weight = 1.0 / leg.shot.variance()
  if station == leg.from { return (pull + error.scale(weight), total + weight) }
  if station == leg.to { return (pull - error.scale(weight), total + weight) }
  (pull, total)
}

// Returns how far rounding may leave a station from its point of balance. That's a micrometre, and
// for each leg a few of the last bits of the largest coordinate that the cave could have.
fn slack(stations: [Station], legs: [Leg]) -> F64 {
  farthest = stations.filter_map(station => station.entrance?.max_abs_component()).max() else 0.0
  reach = farthest + legs.sum(leg => leg.shot.tape)
  1e-6 + 1e-15 * reach * F64(legs.size)
}

pub fn check(stations: [Station], legs: [Leg], positions: [Point?]) -> Bool {
  claim if result { is_balanced(stations, legs, positions) }

  if positions.any(position => position is some(point) and not point.is_finite()) { return false }

  var pulls = List.filled(stations.size, (Point.zero(), 0.0))
  for done, leg in legs {
    invariant every at, pull in pulls { identical(pull, pull_on(at, legs[..done], positions)) }
    invariant every earlier in legs[..done] { error_of(earlier, positions) is not none }

    (some(from), some(to)) = (positions[leg.from], positions[leg.to]) else return false
    weight = 1.0 / leg.shot.variance()
    pull = (to - from - leg.shot.offset()).scale(weight)
    pulls[leg.from] = (pulls[leg.from].0 + pull, pulls[leg.from].1 + weight)
    pulls[leg.to] = (pulls[leg.to].0 - pull, pulls[leg.to].1 + weight)
  }

  allowed = slack(stations, legs)
  for at, station in stations {
    (pull, weight) = pulls[at]
    if station.entrance is none and not (pull.length() <= weight * allowed) { return false }
  }

  true
}
