// Tests whether one reversed reading would make a disagreeing leg agree. The legs are only read, so
// nothing here can change the map.
import ./gaps { End }
import ./leg { Leg, Slip }
import ./loops { Loop }
import ./shot { Reversal }
import ./suspects { Use }

pub data LegSuspect {
  slip: Slip,
  gap_left: F64,       // the widest that there would still be
  closes: List<Size>,  // the loops that miss badly, and would close
  spoils: List<Size>,  // the loops that close, and would miss badly
}

pub fn LegSuspect.is_doubtful(self) -> Bool { not @spoils.is_empty() }

// Returns each leg's suspects, with the likeliest first.
pub fn find(legs: [Leg], loops: [Loop]) -> List<List<LegSuspect>> {
  uses = suspects.uses_of(legs, loops)
  List.filled_by(legs.size, at => suspects_of(legs[at], loops, uses[at]))
}

fn suspects_of(leg: Leg, loops: [Loop], uses: [Use]) -> List<LegSuspect> {
  worst = leg.worst_gap else return []
  var found = List<LegSuspect>()
  for slip in leg.lone_slips() {
    // Reversing any other reading would leave these two apart.
    if slip.reading is some(at) and (at == worst.earlier or at == worst.later) {
      ends = ends_after(leg, at, slip.reversal)
      if gaps.worst(ends) is not none { continue }
      (closes, spoils) = suspects.effect_on_loops(loops, uses, leg.shift(slip))
      found.push(LegSuspect { slip, gap_left: gaps.widest(ends), closes, spoils })
    }
  }

  // Gaps are compared as they're printed, so that rounding can't put a later reading first.
  found.sorted_by(
    suspect => (suspect.is_doubtful(), -suspect.closes.size, suspect.gap_left.round_to(2))
  )
}

// Returns where the leg's readings would end if the one at this position were reversed.
fn ends_after(leg: Leg, at: Size, reversal: Reversal) -> List<End> {
  var readings = copy leg.readings
  readings[at].shot = readings[at].shot.reversed(reversal)
  readings.map(reading => reading.end(leg.from))
}
