// Compares where the readings of one leg end.
import ./shot { Point }

// Two readings disagree if they're apart by more than this many times their expected error.
const tolerance: F64 = 3.0

// Where a reading leads from its leg's first station.
pub data End { offset: Point, variance: F64 }

// The gap between two of a list's ends, which are given by their positions in it.
pub data Gap { earlier: Size, later: Size, width: F64, allowance: F64 }

fn Gap.excess(self) -> F64 { @width - @allowance }

// Says that no two of the ends are too far apart.
pub spec fn agree(ends: [End]) -> Bool {
  every earlier, a in ends {
    every later in earlier + 1..ends.size { not are_apart(a, ends[later]) }
  }
}

spec fn are_apart(a: End, b: End) -> Bool {
  (a.offset - b.offset).length() > 3.0 * (a.variance + b.variance).sqrt()
}

pub spec fn is_too_wide(ends: [End], gap: Gap) -> Bool {
  gap.earlier < gap.later < ends.size and are_apart(ends[gap.earlier], ends[gap.later])
}

// Returns the gap that's most metres over its allowance, if any is over.
pub fn worst(ends: [End]) -> Gap? {
  claim (result is none) == agree(ends)
  claim if result is some(gap) { is_too_wide(ends, gap) }

  var found: Gap? = none
  for earlier, a in ends {
    invariant if found is some(gap) { is_too_wide(ends, gap) }

    for later in earlier + 1..ends.size {
      invariant found is not none or every done in 0..earlier {
        every other in done + 1..ends.size { not are_apart(ends[done], ends[other]) }
      }

      invariant found is not none
        or every done in earlier + 1..later { not are_apart(a, ends[done]) }

      width = (a.offset - ends[later].offset).length()
      allowance = tolerance * (a.variance + ends[later].variance).sqrt()
      gap = Gap { earlier, later, width, allowance }
      if found is some(wider) and wider.excess() >= gap.excess() { continue }
      if width > allowance { found = gap }
    }
  }

  found
}

// Returns the greatest distance between two of the ends, whatever they're allowed.
pub fn widest(ends: [End]) -> F64 {
  var found = 0.0
  for at, a in ends {
    for b in ends[at + 1..] { found = max(found, (a.offset - b.offset).length()) }
  }

  found
}
