// All the used readings between two stations are one leg. The adjustment works on the readings,
// and the loops and the pictures on the legs.
import ./gaps { End, Gap }
import ./notebook { Walls }
import ./shot { Point, Reversal, Shot }

pub data UsedReading { line: Size, from: Size, to: Size, shot: Shot, walls: Walls? }
  where from != to

// This is the same whichever way the reading was taken.
pub fn UsedReading.stations(self) -> (Size, Size) { (min(@from, @to), max(@from, @to)) }

// Turns a vector that goes the way the reading was taken, so that it goes from the station `start`.
fn UsedReading.turned(self, start: Size, offset: Point) -> Point {
  if @from == start { offset } else { -offset }
}

pub fn UsedReading.end(self, start: Size) -> End {
  End { offset: @turned(start, @shot.offset()), variance: @shot.variance() }
}

fn UsedReading.weight(self) -> F64 { 1.0 / @shot.variance() }

pub type Leg {
  pub readonly readings: List<UsedReading>,  // in the notebook's order
  pub readonly from: Size,
  pub readonly to: Size,
  pub readonly offset: Point,  // the way from `from` to `to`, before any adjustment
  pub readonly length: F64,
  pub readonly variance: F64,
  pub readonly is_shaft: Bool,
  pub readonly worst_gap: Gap?,  // if its readings disagree
  weight: F64,                   // of all its readings
}

// Returns the legs in the order of their first readings.
pub fn legs_of(used: [UsedReading]) -> List<Leg> {
  claim are_legs_of(used, result)

  used.group_by(reading => reading.stations()).values().map(readings => Leg.of(readings))
}

// Says that every reading has a leg, that a leg has just the readings between its two stations, and
// that no other leg joins those.
pub spec fn are_legs_of(used: [UsedReading], legs: [Leg]) -> Bool {
  (every reading in used {
    any leg in legs { leg.stations() == reading.stations() }
  })
    and every at, leg in legs {
      identical(leg.readings, used.filter(reading => reading.stations() == leg.stations()))
        and every earlier in 0..at { legs[earlier].stations() != leg.stations() }
    }
}

fn Leg.of(take readings: List<UsedReading>) -> Leg {
  UsedReading { from, to, .. } = readings[0]
  weight = readings.sum(reading => reading.weight())
  var offset = Point.zero()
  for reading in readings {
    offset += reading.turned(from, reading.shot.offset()).scale(reading.weight() / weight)
  }

  // Reading a leg again doesn't cure a badly placed station, so it's no surer than its best
  // reading.
  surest = readings.min_by(reading => reading.shot.variance()) else panic("a leg has a reading")
  variance = surest.shot.variance()
  length = readings.sum(reading => reading.shot.tape) / F64(readings.size)
  is_shaft = readings.any(reading => reading.shot.is_vertical())
  worst_gap = gaps.worst(readings.map(reading => reading.end(from)))
  Leg { readings, from, to, offset, length, variance, is_shaft, worst_gap, weight }
}

pub fn Leg.disagrees(self) -> Bool { @worst_gap is not none }

pub fn Leg.stations(self) -> (Size, Size) { (min(@from, @to), max(@from, @to)) }

pub fn Leg.has_end(self, station: Size) -> Bool { station == @from or station == @to }

pub fn Leg.other_end(self, station: Size) -> Size {
  if station == @from { @to } else { @from }
}

pub fn Leg.meets(self, other: Leg) -> Bool { other.has_end(@from) or other.has_end(@to) }

// A reversal of one of a leg's readings, or of all of them together if `reading` is none.
pub data Slip { reversal: Reversal, reading: Size? = none }

// Returns each way in which the readings could be reversed together.
pub fn Leg.joint_slips(self) -> List<Slip> {
  Reversal.all
    .filter(reversal => @readings.any(reading => reading.shot.can_reverse(reversal)))
    .map(reversal => Slip { reversal })
}

// Returns each way in which one reading could be reversed alone. Readings that agree vouch for one
// another, so then there are none.
pub fn Leg.lone_slips(self) -> List<Slip> {
  var slips = List<Slip>()
  if not @disagrees() { return slips }
  for at, reading in @readings {
    for reversal in Reversal.all {
      if reading.shot.can_reverse(reversal) { slips.push(Slip { reversal, reading: at }) }
    }
  }

  slips
}

pub fn Leg.reversed_by(self, slip: Slip) -> [UsedReading] {
  if slip.reading is some(at) { @readings[at..at + 1] } else { @readings[..] }
}

// Returns how far the slip would move the end of the leg.
pub fn Leg.shift(self, slip: Slip) -> Point {
  var total = Point.zero()
  for reading in @reversed_by(slip) {
    change = reading.shot.reversed(slip.reversal).offset() - reading.shot.offset()
    total += reading.turned(@from, change).scale(reading.weight() / @weight)
  }

  total
}
