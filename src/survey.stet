// All that's worked out from a notebook. The report and the pictures are made from this.
import ./adjustment
import ./balance
import ./disagreements { LegSuspect }
import ./leg { are_legs_of }
import ./loops { Loop }
import ./network { Network }
import ./notebook { Notebook }
import ./shot { Point }
import ./suspects { Suspect }

pub type Survey {
  pub readonly notebook: Notebook,
  pub readonly network: Network,
  pub readonly positions: List<Point?>,  // for each station
  pub readonly loops: List<Loop>,
  pub readonly suspects: List<List<Suspect>>,         // for each loop, the likeliest first
  pub readonly leg_suspects: List<List<LegSuspect>>,  // for each leg, the likeliest first
}
  claim @positions.size == @notebook.stations.size

  // Each station that's connected to an entrance has a position, and no other has.
  claim network.is_connection(@notebook, @network.steps)
  claim every at, position in @positions { (position is none) == (@network.steps[at] is none) }

  // A fixed entrance never moves.
  claim every at, station in @notebook.stations {
    if station.entrance is not none { identical(@positions[at], station.entrance) }
  }

  // The used readings are as they were written, and the positions are their best fit.
  claim network.are_used_of(@notebook.readings, @network.steps, @network.used)
  claim balance.is_balanced(@notebook.stations, @network.used, @positions)

  // All the used readings between two stations are one leg.
  claim are_legs_of(@network.used, @network.legs)

  // Each listed loop is a loop of the cave, and every leg that's on a loop is on a listed one.
  claim every listed in @loops {
    loops.is_loop(@notebook.stations, @network.legs, listed.steps)
      and loops.is_measured(@notebook.stations, @network.legs, listed)
  }

  claim loops.covers_every_loop(@notebook.stations, @network.legs, @loops)

  // Every reversal that would explain a loop is a suspect.
  claim @suspects.size == @loops.size
  claim every at, found in @loops {
    suspects.are_suspects_of(@network.legs, found, @suspects[at])
  }

  // So is every reversal of one reading that would make a leg agree.
  claim @leg_suspects.size == @network.legs.size
  claim every at, leg in @network.legs { disagreements.are_suspects_of(leg, @leg_suspects[at]) }

pub fn Survey.of(take notebook: Notebook) -> Survey {
  claim identical(result.notebook, old notebook)
  claim identical(result.network, network.link(old notebook))

  linked = network.link(notebook)
  positions = adjustment.positions(notebook, linked)
  found = loops.find(notebook, linked)
  suspected = suspects.find(linked.legs, found)
  leg_suspects = disagreements.find(linked.legs, found)
  Survey { notebook, network: linked, positions, loops: found, suspects: suspected, leg_suspects }
}

pub fn Survey.position(self, station: Size) -> Point {
  @positions[station] else panic("only a connected station's position is asked for")
}

// Returns the heights of the lowest and the highest station, if any has a position.
pub fn Survey.height_range(self) -> (F64, F64)? {
  heights = @positions.filter_map(position => position?.z)
  (try heights.min(), try heights.max())
}
