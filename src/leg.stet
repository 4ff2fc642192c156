// All the used readings between two stations are one leg. The adjustment works on the readings,
// and the loops and the pictures on the legs.
import ./gaps { End, Gap }
import ./notebook { Walls }
import ./shot { Point, Reversal, Shot }

pub data UsedReading { line: Size, from: Size, to: Size, shot: Shot, walls: Walls? }
  where from != to

// This is the same whichever way the reading was taken.
pub fn UsedReading.stations(self) -> (Size, Size) { (min(@from, @to), max(@from, @to)) }

// Turns a vector that goes the way the reading was taken, so that it goes from the station `start`.
fn UsedReading.turned(self, start: Size, offset: Point) -> Point {
  if @from == start { offset } else { -offset }
}

pub fn UsedReading.end(self, start: Size) -> End {
  End { offset: @turned(start, @shot.offset()), variance: @shot.variance() }
}

fn UsedReading.weight(self) -> F64 { 1.0 / @shot.variance() }

pub type Leg {
  pub readonly readings: List<UsedReading>,  // in the notebook's order
  pub readonly from: Size,
  pub readonly to: Size,
  pub readonly offset: Point,  // the way from `from` to `to`, before any adjustment
  pub readonly length: F64,
  pub readonly variance: F64,
  pub readonly is_shaft: Bool,
  pub readonly worst_gap: Gap?,  // if its readings disagree
  weight: F64,                   // of all its readings
}
  claim @from != @to
  claim @readings.size > 0 and (@from, @to) == (@readings[0].from, @readings[0].to)
  claim identical(@weight, @readings.sum(reading => 1.0 / reading.shot.variance()))
  claim identical(@offset, weighted_sum(@readings, @from, @weight))

  // It has its surest reading's expected error.
  claim any reading in @readings { identical(@variance, reading.shot.variance()) }
  claim every reading in @readings { not (reading.shot.variance() < @variance) }

  // Readings that disagree are never averaged without the leg's saying so.
  claim (@worst_gap is none) == gaps.agree(ends_of(@readings, @from))
  claim if @worst_gap is some(gap) { gaps.is_too_wide(ends_of(@readings, @from), gap) }

// Adds up where the readings lead from `start`, each by its share of the weight `total`.
spec fn weighted_sum(readings: [UsedReading], start: Size, total: F64) -> Point {
  UsedReading { from, shot, .. } = readings.last() else return Point.zero()
  way = if from == start { shot.offset() } else { -shot.offset() }
  weighted_sum(readings[..readings.size - 1], start, total)
    + way.scale(1.0 / shot.variance() / total)
}

spec fn ends_of(readings: [UsedReading], start: Size) -> [End] {
  readings.map(reading => reading.end(start))
}

// Returns the legs in the order of their first readings.
pub fn legs_of(used: [UsedReading]) -> List<Leg> {
  claim are_legs_of(used, result)

  used.group_by(reading => reading.stations()).values().map(readings => Leg.of(readings))
}

// Says that every reading has a leg, that a leg has just the readings between its two stations, and
// that no other leg joins those.
pub spec fn are_legs_of(used: [UsedReading], legs: [Leg]) -> Bool {
  (every reading in used {
    any leg in legs { leg.stations() == reading.stations() }
  })
    and every at, leg in legs {
      identical(leg.readings, used.filter(reading => reading.stations() == leg.stations()))
        and every earlier in 0..at { legs[earlier].stations() != leg.stations() }
    }
}

fn Leg.of(take readings: List<UsedReading>) -> Leg {
  claim identical(result.readings, old readings)

  UsedReading { from, to, .. } = readings[0]
  weight = readings.sum(reading => reading.weight())
  var offset = Point.zero()
  for done, reading in readings {
    invariant identical(offset, weighted_sum(readings[..done], from, weight))

    offset += reading.turned(from, reading.shot.offset()).scale(reading.weight() / weight)
  }

  // Reading a leg again doesn't cure a badly placed station, so it's no surer than its best
  // reading.
  surest = readings.min_by(reading => reading.shot.variance()) else panic("a leg has a reading")
  variance = surest.shot.variance()
  length = readings.sum(reading => reading.shot.tape) / F64(readings.size)
  is_shaft = readings.any(reading => reading.shot.is_vertical())
  worst_gap = gaps.worst(readings.map(reading => reading.end(from)))
  Leg { readings, from, to, offset, length, variance, is_shaft, worst_gap, weight }
}

pub fn Leg.disagrees(self) -> Bool { @worst_gap is not none }

pub fn Leg.stations(self) -> (Size, Size) { (min(@from, @to), max(@from, @to)) }

pub fn Leg.has_end(self, station: Size) -> Bool { station == @from or station == @to }

pub fn Leg.other_end(self, station: Size) -> Size {
  if station == @from { @to } else { @from }
}

pub fn Leg.shared_station(self, other: Leg) -> Size? {
  if other.has_end(@from) { @from } else if other.has_end(@to) { @to } else { none }
}

// A reversal of one of a leg's readings, or of all of them together if `reading` is none.
pub data Slip { reversal: Reversal, reading: Size? = none }

// A leg's readings are reversed together in any way that one of them could be, and each alone if
// they disagree.
pub spec fn Leg.is_tried(self, slip: Slip) -> Bool {
  match slip.reading {
    none => any reading in @readings { reading.shot.can_reverse(slip.reversal) }
    some(at) =>
      @disagrees() and at < @readings.size and @readings[at].shot.can_reverse(slip.reversal)
  }
}

pub fn Leg.slips(self) -> List<Slip> {
  claim every slip: Slip { result.has(slip) == @is_tried(slip) }

  @joint_slips() + @lone_slips()
}

// Returns each way in which the readings could be reversed together.
fn Leg.joint_slips(self) -> List<Slip> {
  claim every slip: Slip {
    result.has(slip) == (slip.reading is none and @is_tried(slip))
  }

  Reversal.all
    .filter(reversal => @readings.any(reading => reading.shot.can_reverse(reversal)))
    .map(reversal => Slip { reversal })
}

// Returns each way in which one reading could be reversed alone. Readings that agree vouch for one
// another, so then there are none.
pub fn Leg.lone_slips(self) -> List<Slip> {
  claim every slip: Slip {
    result.has(slip) == (slip.reading is not none and @is_tried(slip))
  }

  var slips = List<Slip>()
  if not @disagrees() { return slips }
  for at, reading in @readings {
    for tried, reversal in Reversal.all {
      invariant every slip: Slip {
        slips.has(slip)
          == (@is_tried(slip)
            and slip.reading is some(done)
            and (done < at or (done == at and Reversal.all[..tried].has(slip.reversal))))
      }

      if reading.shot.can_reverse(reversal) { slips.push(Slip { reversal, reading: at }) }
    }
  }

  slips
}

pub fn Leg.reversed_by(self, slip: Slip) -> [UsedReading] {
  if slip.reading is some(at) { @readings[at..at + 1] } else { @readings[..] }
}

// Returns how far the slip would move the end of the leg.
pub fn Leg.shift(self, slip: Slip) -> Point {
  var total = Point.zero()
  for reading in @reversed_by(slip) {
    change = reading.shot.reversed(slip.reversal).offset() - reading.shot.offset()
    total += reading.turned(@from, change).scale(reading.weight() / @weight)
  }

  total
}
