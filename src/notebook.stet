// A surveyor's notebook. Stations are numbered in the order that they're first named, except
// that those which only an excluded reading names come last. A *same line doesn't count.
import ./shot { Point, Shot }

// The distances from a station to the walls, facing the way that a reading was taken. Any of them
// may not have been measured.
pub data Walls { left: F64?, right: F64?, up: F64?, down: F64? }

pub data Station {
  name: Text,
  aliases: List<Text> = [],  // its other names, in the order that the *same lines give them
  entrance: Point? = none,   // where it's fixed, if it's an entrance
  walls: Walls? = none,      // from a *walls line
}

// A line with a backsight is two of these.
pub data Reading {
  line: Size,
  from: Size,
  to: Size,
  shot: Shot?,           // An excluded reading has none, so it can't get into the map.
  walls: Walls? = none,  // at `to`
}

pub fn Reading.is_excluded(self) -> Bool { @shot is none }

pub data Notebook {
  title: Text,
  stations: List<Station>,
  entrances: List<Size>,  // the fixed stations, in the order of their *entrance lines
  readings: List<Reading>,
} where readings.all(reading => reading.from < stations.size and reading.to < stations.size)

// Returns a reading's two stations, as in "A1 to A2".
pub fn Notebook.ends(self, from: Size, to: Size) -> Text {
  "{@stations[from].name} to {@stations[to].name}"
}
