// Tests whether one reversed reading would make a disagreeing leg agree. The legs are only read, so
// nothing here can change the map.
import ./gaps { End }
import ./leg { Leg, Slip, UsedReading }
import ./loop_effect { LoopEffect, Use, uses_of }
import ./loops { Loop }
import ./shot { Reversal }

pub data LegSuspect {
  slip: Slip,
  gap_left: F64,  // the widest that there would still be
  effect: LoopEffect,
}

// Returns each leg's suspects, with the likeliest first.
pub fn find(legs: [Leg], loops: [Loop]) -> List<List<LegSuspect>> {
  claim result.size == legs.size
  claim every at, leg in legs { are_suspects_of(leg, result[at]) }

  uses = uses_of(legs, loops)
  List.filled_by(legs.size, at => suspects_of(legs[at], loops, uses[at]))
}

// Says that the suspects are all the reversals of one reading that would make the leg agree, and no
// others.
pub spec fn are_suspects_of(leg: Leg, found: [LegSuspect]) -> Bool {
  (every suspect in found { would_mend(leg, suspect.slip) }) and every slip: Slip {
    if would_mend(leg, slip) { names(found, slip) }
  }
}

spec fn would_mend(leg: Leg, slip: Slip) -> Bool {
  at = slip.reading else return false
  leg.is_tried(slip) and gaps.agree(mended_ends(leg, at, slip.reversal))
}

spec fn mended_ends(leg: Leg, mended: Size, reversal: Reversal) -> [End] {
  range_list(0, leg.readings.size).map(at => {
    reading = leg.readings[at]
    shot = if at == mended { reading.shot.reversed(reversal) } else { reading.shot }
    UsedReading { ..reading, shot }.end(leg.from)
  })
}

spec fn names(found: [LegSuspect], slip: Slip) -> Bool {
  any suspect in found { suspect.slip == slip }
}

fn suspects_of(leg: Leg, loops: [Loop], uses: [Use]) -> List<LegSuspect> {
  claim are_suspects_of(leg, result)

  worst = leg.worst_gap else return []
  var found = List<LegSuspect>()
  slips = leg.lone_slips()
  for tried, slip in slips {
    invariant every suspect in found { would_mend(leg, suspect.slip) }
    invariant every earlier in slips[..tried] {
      if would_mend(leg, earlier) { names(found, earlier) }
    }

    // Reversing any other reading would leave these two apart.
    proof mends_worst_gap(leg, slip)
    if slip.reading is some(at) and (at == worst.earlier or at == worst.later) {
      ends = ends_after(leg, at, slip.reversal)
      if gaps.worst(ends) is not none { continue }
      effect = LoopEffect.of(loops, uses, leg.shift(slip))
      found.push(LegSuspect { slip, gap_left: gaps.widest(ends), effect })
    }
  }

  // Gaps are compared as they're printed, so that rounding can't put a later reading first.
  found.sorted_by(suspect => (suspect.effect.rank(), suspect.gap_left.round_to(2)))
}

proof fn mends_worst_gap(leg: Leg, slip: Slip) {
  claim if would_mend(leg, slip) and leg.worst_gap is some(gap) {
    slip.reading == gap.earlier or slip.reading == gap.later
  }

  if slip.reading is some(at)
      and leg.worst_gap is some(gap)
      and at != gap.earlier
      and at != gap.later {
    prove gaps.is_too_wide(mended_ends(leg, at, slip.reversal), gap)
  }
}

// Returns where the leg's readings would end if the one at this position were reversed.
fn ends_after(leg: Leg, at: Size, reversal: Reversal) -> List<End> {
  claim identical(result, mended_ends(leg, at, reversal))

  var readings = copy leg.readings
  readings[at].shot = readings[at].shot.reversed(reversal)
  readings.map(reading => reading.end(leg.from))
}
