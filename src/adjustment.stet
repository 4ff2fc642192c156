// Gives each station its one position. Where loops make the readings disagree, the error is spread
// by least squares, with each reading weighted by how accurate it should be.
import ./balance
import ./network { Network, is_connection }
import ./notebook { Notebook, Station }
import ./shot { Point }
import ./springs { Springs }

// Returns each station's position, or none if it isn't connected to an entrance.
pub fn positions(notebook: Notebook, network: Network) -> List<Point?> {
  proved require is_connection(notebook, network.steps)
  claim result.size == notebook.stations.size
  claim every at, station in notebook.stations {
    if station.entrance is not none { identical(result[at], station.entrance) }
  }

  claim every at in 0..result.size { (result[at] is none) == (network.steps[at] is none) }
  claim balance.is_balanced(notebook.stations, network.used, result)

  solved = springs_of(notebook.stations, network).solve()
  var placed = List<Point?>()
  for at, station in notebook.stations {
    if network.steps[at] is none {
      placed.push(none)
    } else {
      placed.push(station.entrance else solved[at] else panic("a reading leads to this station"))
    }
  }

  if not balance.check(notebook.stations, network.used, placed) {
    panic("the springs come to rest where the readings balance")
  }

  placed
}

// An entrance isn't one of the points that move. It only anchors its neighbours.
fn springs_of(stations: [Station], network: Network) -> Springs {
  var springs = Springs.new(stations.size)
  for reading in network.used {
    offset = reading.shot.offset()
    weight = 1.0 / reading.shot.variance()
    match (stations[reading.from].entrance, stations[reading.to].entrance) {
      (none, none) => springs.join(reading.from, reading.to, offset, weight)
      (some(from), none) => springs.anchor(reading.to, from + offset, weight)
      (none, some(to)) => springs.anchor(reading.from, to - offset, weight)
      (some(_), some(_)) => {}
    }
  }

  springs
}
