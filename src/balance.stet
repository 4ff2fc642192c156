// Checks the adjustment's answer against the readings. The weighted sum of squared errors is least
// just when each station that's free to move is at the weighted mean of where its readings would
// put it. That takes one pass to check, and shares no code with the solver.
import ./leg { UsedReading }
import ./notebook { Station }
import ./shot { Point }

// Says that every position is a finite number, that both ends of every reading have one, and that
// every station but an entrance is where its readings balance.
pub spec fn is_balanced(stations: [Station], readings: [UsedReading], positions: [Point?]) -> Bool {
  (every position in positions {
    if position is some(point) { point.is_finite() }
  })
    and (every reading in readings { error_of(reading, positions) is not none })
    and every at, station in stations {
      (pull, weight) = pull_on(at, readings, positions)
      station.entrance is not none or pull.length() <= weight * slack(stations, readings)
    }
}

// How much the map has changed the reading from what was written.
spec fn error_of(reading: UsedReading, positions: [Point?]) -> Point? {
  if reading.from >= positions.size or reading.to >= positions.size { return none }
  (some(from), some(to)) = (positions[reading.from], positions[reading.to]) else return none
  to - from - reading.shot.offset()
}

// The weighted errors of the station's readings, and their weights. A less certain reading weighs
// less.
spec fn pull_on(station: Int, readings: [UsedReading], positions: [Point?]) -> (Point, F64) {
  reading = readings.last() else return (Point.zero(), 0.0)
  (pull, total) = pull_on(station, readings[..readings.size - 1], positions)
  error = error_of(reading, positions) else return (pull, total)
  weight = 1.0 / reading.shot.variance()
  if station == reading.from { return (pull + error.scale(weight), total + weight) }
  if station == reading.to { return (pull - error.scale(weight), total + weight) }
  (pull, total)
}

// Returns how far rounding may leave a station from its point of balance. That's a micrometre, and
// for each reading a few of the last bits of the largest coordinate that the cave could have.
fn slack(stations: [Station], readings: [UsedReading]) -> F64 {
  farthest = stations.filter_map(station => station.entrance?.max_abs_component()).max() else 0.0
  reach = farthest + readings.sum(reading => reading.shot.tape)
  1e-6 + 1e-15 * reach * F64(readings.size)
}

pub fn check(stations: [Station], readings: [UsedReading], positions: [Point?]) -> Bool {
  claim if result { is_balanced(stations, readings, positions) }

  if positions.any(position => position is some(point) and not point.is_finite()) { return false }

  var pulls = List.filled(stations.size, (Point.zero(), 0.0))
  for done, reading in readings {
    invariant every at, pull in pulls { identical(pull, pull_on(at, readings[..done], positions)) }
    invariant every earlier in readings[..done] { error_of(earlier, positions) is not none }

    (some(from), some(to)) = (positions[reading.from], positions[reading.to]) else return false
    weight = 1.0 / reading.shot.variance()
    pull = (to - from - reading.shot.offset()).scale(weight)
    pulls[reading.from] = (pulls[reading.from].0 + pull, pulls[reading.from].1 + weight)
    pulls[reading.to] = (pulls[reading.to].0 - pull, pulls[reading.to].1 + weight)
  }

  allowed = slack(stations, readings)
  for at, station in stations {
    (pull, weight) = pulls[at]
    if station.entrance is none and not (pull.length() <= weight * allowed) { return false }
  }

  true
}
