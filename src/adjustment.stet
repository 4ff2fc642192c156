// Gives each station its one position. Where loops make the readings disagree, the error is spread
// by least squares, with each reading weighted by how accurate it should be.
import ./balance
import ./network { Network, is_connection }
import ./notebook { Notebook, Station }
import ./shot { Point }
import ./springs { Springs }

// Returns each station's position, or none if it isn't connected to an entrance.
pub fn positions(notebook: Notebook, network: Network) -> List<Point?> {
  proved require is_connection(notebook, network.steps)
  claim result.size == notebook.stations.size
  claim every at, station in notebook.stations {
    if station.entrance is not none { identical(result[at], station.entrance) }
  }

  claim every at in 0..result.size { (result[at] is none) == (network.steps[at] is none) }
  claim balance.is_balanced(notebook.stations, network.legs, result)

  solved = springs_of(notebook.stations, network).solve()
  var placed = List<Point?>()
  for at, station in notebook.stations {
    if network.steps[at] is none {
      placed.push(none)
    } else {
      placed.push(station.entrance else solved[at] else panic("a leg leads to this station"))
    }
  }

  if not balance.check(notebook.stations, network.legs, placed) {
    panic("the springs come to rest where the legs balance")
  }

  placed
}

// An entrance isn't one of the points that move. It only anchors its neighbours.
fn springs_of(stations: [Station], network: Network) -> Springs {
  var springs = Springs.new(stations.size)
  for leg in network.legs {
    offset = leg.shot.offset()
    weight = 1.0 / leg.shot.variance()
    match (stations[leg.from].entrance, stations[leg.to].entrance) {
      (none, none) => springs.join(leg.from, leg.to, offset, weight)
      (some(from), none) => springs.anchor(leg.to, from + offset, weight)
      (none, some(to)) => springs.anchor(leg.from, to - offset, weight)
      (some(_), some(_)) => {}
    }
  }

  springs
}
