// Links the readings to the entrances, and decides which of them make up the map.
import graph { UnionFind }
import ./leg { Leg, UsedReading, are_legs_of, legs_of }
import ./notebook { Notebook, Reading }

pub type Fate = used | excluded | not_connected

pub data Network {
  // For each station, the fewest readings that lead to it from an entrance, if any do.
  steps: List<Size?>,
  fates: List<Fate>,  // for each reading
  used: List<UsedReading>,
  legs: List<Leg>,
}

pub fn link(notebook: Notebook) -> Network {
  claim is_connection(notebook, result.steps)
  claim result.fates.size == notebook.readings.size
  claim every at, reading in notebook.readings {
    match result.fates[at] {
      :used => reading.shot is not none and result.steps[reading.from] is not none
      :excluded => reading.shot is none
      :not_connected => reading.shot is not none and result.steps[reading.from] is none
    }
  }

  claim result.used.size == result.count(:used)
  claim are_used_of(notebook.readings, result.steps, result.used)
  claim are_legs_of(result.used, result.legs)
  claim result.count(:used) + result.count(:excluded) + result.count(:not_connected)
    == notebook.readings.size

  steps = steps_from_entrances(notebook)
  var fates = List<Fate>(), used = List<UsedReading>()
  for done, Reading { line, from, to, shot, walls } in notebook.readings {
    invariant are_used_of(notebook.readings[..done], steps, used)

    match shot {
      none => fates.push(:excluded)
      some(_) if steps[from] is none => fates.push(:not_connected)
      some(measured) => {
        fates.push(:used)
        used.push(UsedReading { line, from, to, shot: measured, walls })
      }
    }
  }

  Network { steps, fates, legs: legs_of(used), used }
}

// Says that `kept` has the used readings, one for one and in the notebook's order.
pub spec fn are_used_of(readings: [Reading], steps: [Size?], kept: [UsedReading]) -> Bool {
  used = readings.filter(reading => is_used(steps, reading))
  kept.size == used.size and every at, reading in kept { is_as_written(reading, used[at]) }
}

spec fn is_used(steps: [Size?], reading: Reading) -> Bool {
  reading.shot is not none and is_reached(steps, reading.from) and is_reached(steps, reading.to)
}

spec fn is_reached(steps: [Size?], station: Size) -> Bool {
  station < steps.size and steps[station] is not none
}

spec fn is_as_written(used: UsedReading, reading: Reading) -> Bool {
  (used.line, used.from, used.to) == (reading.line, reading.from, reading.to)
    and reading.shot is some(shot)
    and identical(used.shot, shot)
    and identical(used.walls, reading.walls)
}

pub fn Network.count(self, fate: Fate) -> Size { @fates.count(each => each == fate) }

// Returns, for each station, the positions in `legs` of those that start or end there.
pub fn Network.legs_at_stations(self) -> List<List<Size>> {
  var found = List.filled(@steps.size, List<Size>())
  for at, leg in @legs {
    found[leg.from].push(at)
    found[leg.to].push(at)
  }

  found
}

// Returns the notebook as it would be if only the first entrance of each cave were fixed. A cave is
// what the legs join.
pub fn with_first_entrances(notebook: Notebook, legs: [Leg]) -> Notebook {
  claim result.stations.size == notebook.stations.size
  claim every at, station in result.stations {
    if station.entrance is not none { notebook.stations[at].entrance is not none }
  }

  var caves = UnionFind.new()
  for leg in legs { _ = caves.union(leg.from, leg.to) }

  var stations = copy notebook.stations, entrances = List<Size>(), entered = Set<Size>()
  for at in notebook.entrances {
    if entered.add(caves.find(at)) { entrances.push(at) } else { stations[at].entrance = none }
  }

  Notebook { ..notebook, stations, entrances }
}

// Says that the stations with steps are exactly those that are connected to an entrance.
pub spec fn is_connection(notebook: Notebook, steps: [Size?]) -> Bool {
  is_sound(notebook, steps) and every reading in notebook.readings {
    if reading.shot is not none { (steps[reading.from] is none) == (steps[reading.to] is none) }
  }
}

spec fn is_sound(notebook: Notebook, steps: [Size?]) -> Bool {
  steps.size == notebook.stations.size and every at, station in notebook.stations {
    if station.entrance is not none { steps[at] == 0 } else { has_way_out(notebook, steps, at) }
  }
}

// If the station has steps, a reading joins it to a station with fewer.
spec fn has_way_out(notebook: Notebook, steps: [Size?], at: Int) -> Bool {
  require 0 <= at < steps.size == notebook.stations.size

  count = steps[at] else return true
  any nearer in 0..steps.size {
    are_joined(notebook.readings, at, nearer) and steps[nearer] is some(fewer) and fewer < count
  }
}

spec fn are_joined(readings: [Reading], a: Int, b: Int) -> Bool {
  any reading in readings { joins(reading, a, b) }
}

spec fn joins(reading: Reading, a: Int, b: Int) -> Bool {
  reading.shot is not none
    and ((reading.from == a and reading.to == b) or (reading.from == b and reading.to == a))
}

pub fn steps_from_entrances(notebook: Notebook) -> List<Size?> {
  claim is_connection(notebook, result)

  neighbours = neighbours_of(notebook)
  var steps = List<Size?>(), queue = List<Size>()
  for at, station in notebook.stations {
    invariant steps.size == at

    steps.push(if station.entrance is none { none } else { 0 })
    if station.entrance is not none { queue.push(at) }
  }

  var done = 0
  while done < queue.size {
    invariant 0 <= done <= queue.size and is_queue_of(steps, queue) and is_sound(notebook, steps)
    invariant every i in 0..done { are_reached(steps, neighbours[queue[i]]) }

    at = queue[done]
    count = steps[at] else panic("a station is queued when it's reached")
    for tried, next in neighbours[at] {
      invariant is_queue_of(steps, queue) and is_sound(notebook, steps) and steps[at] == count
      invariant every i in 0..done { are_reached(steps, neighbours[queue[i]]) }
      invariant are_reached(steps, neighbours[at][..tried])

      if steps[next] is none {
        steps[next] = count + 1
        queue.push(next)
      }
    }

    done += 1
  }

  steps
}

spec fn is_queue_of(steps: [Size?], queue: [Size]) -> Bool {
  are_reached(steps, queue) and every at in 0..steps.size {
    if steps[at] is not none { queue.has(at) }
  }
}

spec fn are_reached(steps: [Size?], stations: [Size]) -> Bool {
  every at in stations { is_reached(steps, at) }
}

fn neighbours_of(notebook: Notebook) -> List<List<Size>> {
  claim result.size == notebook.stations.size
  claim every at, list in result {
    every next in list {
      next < result.size and are_joined(notebook.readings, next, at)
    }
  }

  claim every reading in notebook.readings {
    if reading.shot is not none {
      result[reading.from].has(reading.to) and result[reading.to].has(reading.from)
    }
  }

  var neighbours = List.filled(notebook.stations.size, List<Size>())
  for reading in notebook.readings {
    if reading.is_excluded() { continue }
    neighbours[reading.from].push(reading.to)
    neighbours[reading.to].push(reading.from)
  }

  neighbours
}
