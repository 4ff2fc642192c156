// Tests whether one reversed leg or reading would explain a loop that misses badly. The legs are
// only read, so nothing here can change the map.
import ./loops { Loop, Step }
import ./leg { Leg, Slip }
import ./shot { Point }

pub data Suspect {
  step: Step,
  slip: Slip,
  miss_left: F64,        // how far the loop would still miss
  explains: List<Size>,  // all the loops that miss badly, and would close
  spoils: List<Size>,    // the loops that close, and would miss badly
}

// Returns each loop's suspects, with the likeliest first.
pub fn find(legs: [Leg], loops: [Loop]) -> List<List<Suspect>> {
  claim result.size == loops.size
  claim every at, found in loops { are_suspects_of(legs, found, result[at]) }

  uses = uses_of(legs, loops)
  loops.map(found => suspects_of(legs, loops, uses, found))
}

// Says that the suspects are all of the reversals that would explain the loop, and no others.
pub spec fn are_suspects_of(legs: [Leg], found: Loop, suspects: [Suspect]) -> Bool {
  (every suspect in suspects { is_fair(legs, found, suspect) })
    and every step in found.steps { names_all(legs, found, suspects, step) }
}

spec fn is_fair(legs: [Leg], found: Loop, suspect: Suspect) -> Bool {
  found.steps.has(suspect.step) and would_explain(legs, found, suspect.step, suspect.slip)
}

spec fn names_all(legs: [Leg], found: Loop, suspects: [Suspect], step: Step) -> Bool {
  every slip: Slip {
    if would_explain(legs, found, step, slip) { names(suspects, step, slip) }
  }
}

spec fn would_explain(legs: [Leg], found: Loop, step: Step, slip: Slip) -> Bool {
  leg = legs.get(step.leg) else return false
  found.misses_badly()
    and leg.is_tried(slip)
    and found.allows(found.miss + step.along(leg.shift(slip)))
}

spec fn names(suspects: [Suspect], step: Step, slip: Slip) -> Bool {
  any suspect in suspects { suspect.step == step and suspect.slip == slip }
}

// A leg's part in a loop.
pub type Use { loop_index: Size, step: Step }

// Returns each leg's parts in the loops, in the loops' order.
pub fn uses_of(legs: [Leg], loops: [Loop]) -> List<List<Use>> {
  var uses = List.filled(legs.size, List<Use>())
  for at, found in loops {
    for step in found.steps { uses[step.leg].push(Use { loop_index: at, step }) }
  }

  uses
}

fn suspects_of(legs: [Leg], loops: [Loop], uses: [List<Use>], found: Loop) -> List<Suspect> {
  claim are_suspects_of(legs, found, result)

  var suspects = List<Suspect>()
  if not found.misses_badly() { return suspects }
  for done, step in found.steps {
    invariant every suspect in suspects { is_fair(legs, found, suspect) }
    invariant every earlier in found.steps[..done] { names_all(legs, found, suspects, earlier) }

    slips = legs[step.leg].slips()
    for tried, slip in slips {
      invariant every suspect in suspects { is_fair(legs, found, suspect) }
      invariant every earlier in slips[..tried] {
        if would_explain(legs, found, step, earlier) { names(suspects, step, earlier) }
      }

      change = legs[step.leg].shift(slip)
      miss = found.miss + step.along(change)
      if found.allows(miss) {
        (explains, spoils) = effect_on_loops(loops, uses[step.leg], change)
        suspects.push(Suspect { step, slip, miss_left: miss.length(), explains, spoils })
      }
    }
  }

  suspects.sorted_by(suspect => (suspect.is_doubtful(), -suspect.explains.size, suspect.miss_left))
}

// A loop that closes as it is speaks for each of its readings, unless two mistakes cancel.
pub fn Suspect.is_doubtful(self) -> Bool { not @spoils.is_empty() }

// Returns the loops that a change to one leg would close, and those that it would spoil.
pub fn effect_on_loops(loops: [Loop], uses: [Use], change: Point) -> (List<Size>, List<Size>) {
  var closed = List<Size>(), spoiled = List<Size>()
  for Use { loop_index, step } in uses {
    other = loops[loop_index]
    would_close = other.allows(other.miss + step.along(change))
    if other.misses_badly() and would_close { closed.push(loop_index) }
    if not other.misses_badly() and not would_close { spoiled.push(loop_index) }
  }

  (closed, spoiled)
}
