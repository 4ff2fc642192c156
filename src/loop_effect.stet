// What a reversal would do to the loops. The suspects of a bad loop and those of a disagreeing leg
// are both weighed by this.
import ./leg { Leg }
import ./loops { Loop, Step }
import ./shot { Point }

pub data LoopEffect {
  closes: List<Size>,  // the loops that miss badly, and would close
  spoils: List<Size>,  // the loops that close, and would miss badly
}

// Returns the effect of moving the end of the leg that has these uses by `change`.
pub fn LoopEffect.of(loops: [Loop], uses: [Use], change: Point) -> LoopEffect {
  var closes = List<Size>(), spoils = List<Size>()
  for Use { loop_index, step } in uses {
    found = loops[loop_index]
    would_close = found.allows(found.miss + step.along(change))
    if found.misses_badly() and would_close { closes.push(loop_index) }
    if not found.misses_badly() and not would_close { spoils.push(loop_index) }
  }

  LoopEffect { closes, spoils }
}

// A loop that closes as it is speaks for each of its readings, unless two mistakes cancel.
pub fn LoopEffect.is_doubtful(self) -> Bool { not @spoils.is_empty() }

// Returns a key that sorts the likelier reversals first.
pub fn LoopEffect.rank(self) -> (Bool, Int) { (@is_doubtful(), -@closes.size) }

// A leg's part in a loop.
pub type Use { loop_index: Size, step: Step }

// Returns each leg's parts in the loops, in the loops' order.
pub fn uses_of(legs: [Leg], loops: [Loop]) -> List<List<Use>> {
  var uses = List.filled(legs.size, List<Use>())
  for at, found in loops {
    for step in found.steps { uses[step.leg].push(Use { loop_index: at, step }) }
  }

  uses
}
