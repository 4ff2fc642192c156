// All that's worked out from a notebook. The report and the pictures are made from this.
import ./adjustment
import ./balance
import ./loops { Loop }
import ./network { Network }
import ./notebook { Notebook }
import ./shot { Point }
import ./suspects { Suspect }

pub type Survey {
  pub readonly notebook: Notebook,
  pub readonly network: Network,
  pub readonly positions: List<Point?>,  // for each station
  pub readonly loops: List<Loop>,
  pub readonly suspects: List<List<Suspect>>,  // for each loop, the likeliest first
}

pub fn Survey.of(take notebook: Notebook) -> Survey {
  claim identical(result.notebook, old notebook)
  claim identical(result.network, network.link(old notebook))
  claim result.positions.size == result.notebook.stations.size

  // Each station that's connected to an entrance has a position, and no other has.
  claim network.is_connection(result.notebook, result.network.steps)
  claim every at, position in result.positions {
    (position is none) == (result.network.steps[at] is none)
  }

  // A fixed entrance never moves.
  claim every at, station in result.notebook.stations {
    if station.entrance is not none { identical(result.positions[at], station.entrance) }
  }

  // The legs are the used readings as they were written, and the positions are their best fit.
  claim network.are_legs_of(result.notebook.readings, result.network.steps, result.network.legs)
  claim balance.is_balanced(result.notebook.stations, result.network.legs, result.positions)

  // Each listed loop is a loop of the cave, and every leg that's on a loop is on a listed one.
  claim every listed in result.loops {
    loops.is_loop(result.notebook.stations, result.network.legs, listed.steps)
      and loops.is_measured(result.notebook.stations, result.network.legs, listed)
  }

  claim loops.covers_every_loop(result.notebook.stations, result.network.legs, result.loops)

  // Every reversal that would explain a loop is a suspect.
  claim result.suspects.size == result.loops.size
  claim every at, found in result.loops {
    suspects.are_suspects_of(result.network.legs, found, result.suspects[at])
  }

  linked = network.link(notebook)
  positions = adjustment.positions(notebook, linked)
  found = loops.find(notebook.stations, linked)
  suspected = suspects.find(linked.legs, found)
  Survey { notebook, network: linked, positions, loops: found, suspects: suspected }
}

pub fn Survey.position(self, station: Size) -> Point {
  @positions[station] else panic("only a connected station's position is asked for")
}

// Returns the heights of the lowest and the highest station, if any has a position.
pub fn Survey.height_range(self) -> (F64, F64)? {
  heights = @positions.filter_map(position => position?.z)
  (try heights.min(), try heights.max())
}
