// Tests whether one reversed leg or reading would explain a loop that misses badly. The legs are
// only read, so nothing here can change the map.
import ./leg { Leg, Slip }
import ./loop_effect { LoopEffect, Use, uses_of }
import ./loops { Loop, Step }

pub data Suspect {
  step: Step,
  slip: Slip,
  miss_left: F64,  // how far the loop would still miss
  effect: LoopEffect,
}

// Returns each loop's suspects, with the likeliest first.
pub fn find(legs: [Leg], loops: [Loop]) -> List<List<Suspect>> {
  claim result.size == loops.size
  claim every at, found in loops { are_suspects_of(legs, found, result[at]) }

  uses = uses_of(legs, loops)
  loops.map(found => suspects_of(legs, loops, uses, found))
}

// Says that the suspects are all of the reversals that would explain the loop, and no others.
pub spec fn are_suspects_of(legs: [Leg], found: Loop, suspects: [Suspect]) -> Bool {
  (every suspect in suspects { is_fair(legs, found, suspect) })
    and every step in found.steps { names_all(legs, found, suspects, step) }
}

spec fn is_fair(legs: [Leg], found: Loop, suspect: Suspect) -> Bool {
  found.steps.has(suspect.step) and would_explain(legs, found, suspect.step, suspect.slip)
}

spec fn names_all(legs: [Leg], found: Loop, suspects: [Suspect], step: Step) -> Bool {
  every slip: Slip {
    if would_explain(legs, found, step, slip) { names(suspects, step, slip) }
  }
}

spec fn would_explain(legs: [Leg], found: Loop, step: Step, slip: Slip) -> Bool {
  leg = legs.get(step.leg) else return false
  found.misses_badly()
    and leg.is_tried(slip)
    and found.allows(found.miss + step.along(leg.shift(slip)))
}

spec fn names(suspects: [Suspect], step: Step, slip: Slip) -> Bool {
  any suspect in suspects { suspect.step == step and suspect.slip == slip }
}

fn suspects_of(legs: [Leg], loops: [Loop], uses: [List<Use>], found: Loop) -> List<Suspect> {
  claim are_suspects_of(legs, found, result)

  var suspects = List<Suspect>()
  if not found.misses_badly() { return suspects }
  for done, step in found.steps {
    invariant every suspect in suspects { is_fair(legs, found, suspect) }
    invariant every earlier in found.steps[..done] { names_all(legs, found, suspects, earlier) }

    slips = legs[step.leg].slips()
    for tried, slip in slips {
      invariant every suspect in suspects { is_fair(legs, found, suspect) }
      invariant every earlier in slips[..tried] {
        if would_explain(legs, found, step, earlier) { names(suspects, step, earlier) }
      }

      change = legs[step.leg].shift(slip)
      miss = found.miss + step.along(change)
      if found.allows(miss) {
        effect = LoopEffect.of(loops, uses[step.leg], change)
        suspects.push(Suspect { step, slip, miss_left: miss.length(), effect })
      }
    }
  }

  suspects.sorted_by(suspect => (suspect.effect.rank(), suspect.miss_left))
}
