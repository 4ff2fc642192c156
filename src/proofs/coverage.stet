// Why no leg that lies on a loop is left out. A leg that's on no listed loop divides the places
// into a near side and a far side, and is the only leg that crosses between them. A loop that
// crossed by it would have no way back.
part of loops

spec fn forward(leg: Size) -> Step { Step { leg, is_forward: true } }

spec fn is_known(stations: [Station], legs: [Leg], added: [Size], at: Int) -> Bool {
  at == surface or any leg in added {
    start_place(stations, legs, forward(leg)) == at or end_place(stations, legs, forward(leg)) == at
  }
}

// Says that the way by which the place was first reached goes through the leg `divider`.
spec fn is_beyond(stations: [Station], legs: [Leg], added: [Size], divider: Int, at: Int) -> Bool {
  leg = added.last() else return false
  earlier = added[..added.size - 1]
  (from, to) = (start_place(stations, legs, forward(leg)), end_place(stations, legs, forward(leg)))
  if is_known(stations, legs, earlier, at) or (at != from and at != to) {
    return is_beyond(stations, legs, earlier, divider, at)
  }

  if at == from and not is_known(stations, legs, earlier, to) {
    return is_beyond(stations, legs, earlier, divider, at)
  }

  is_beyond(stations, legs, earlier, divider, if at == to { from } else { to }) != (leg == divider)
}

spec fn crosses(stations: [Station], legs: [Leg], added: [Size], divider: Int, step: Step) -> Bool {
  is_beyond(stations, legs, added, divider, start_place(stations, legs, step))
    != is_beyond(stations, legs, added, divider, end_place(stations, legs, step))
}

spec fn divides(stations: [Station], legs: [Leg], added: [Size], divider: Int) -> Bool {
  every leg in added {
    crosses(stations, legs, added, divider, forward(leg)) == (leg == divider)
  }
}

spec fn unlisted_legs_divide(
  stations: [Station],
  legs: [Leg],
  added: [Size],
  listed: [Loop],
) -> Bool {
  every leg in 0..legs.size {
    is_listed(listed, leg) or divides(stations, legs, added, leg)
  }
}

// Partway around a loop, the side has changed just if the one leg that crosses has been walked.
proof fn side_after(
  stations: [Station],
  legs: [Leg],
  added: [Size],
  divider: Int,
  steps: [Step],
  crossing: Size,
  last: Int,
) {
  require is_loop(stations, legs, steps), 0 <= last < steps.size
  require every step in steps {
    crosses(stations, legs, added, divider, step) == (step.leg == crossing)
  }

  claim (is_beyond(stations, legs, added, divider, start_place(stations, legs, steps[0]))
      != is_beyond(stations, legs, added, divider, end_place(stations, legs, steps[last])))
    == any at in 0..=last { steps[at].leg == crossing }

  if last > 0 {
    side_after(stations, legs, added, divider, steps, crossing, last - 1)
  }
}

// If no other leg of a loop crosses between the sides, this one doesn't either.
proof fn no_lone_crossing(
  stations: [Station],
  legs: [Leg],
  added: [Size],
  divider: Int,
  steps: [Step],
  leg: Size,
) {
  require is_loop(stations, legs, steps), walks(steps, leg)
  require every step in steps {
    step.leg == leg or not crosses(stations, legs, added, divider, forward(step.leg))
  }

  claim not crosses(stations, legs, added, divider, forward(leg))

  if crosses(stations, legs, added, divider, forward(leg)) {
    side_after(stations, legs, added, divider, steps, leg, steps.size - 1)
  }
}

// A leg either reaches a new place, or closes a loop that's then listed.
proof fn still_divide(
  stations: [Station],
  legs: [Leg],
  added: [Size],
  leg: Size,
  before: [Loop],
  after: [Loop],
) {
  require leg < legs.size, unlisted_legs_divide(stations, legs, added, before)
  require every other in 0..legs.size {
    if is_listed(before, other) { is_listed(after, other) }
  }

  require if closes_loop(stations, legs, added, leg) {
    after.last() is some(newest)
      and is_loop(stations, legs, newest.steps)
      and walks(newest.steps, leg)
      and every other: Size {
        if walks(newest.steps, other) { other == leg or added.has(other) }
      }
  }

  claim unlisted_legs_divide(stations, legs, added + [leg], after)

  prove every divider in 0..legs.size {
    if not is_listed(after, divider) { divides(stations, legs, added + [leg], divider) }
  } by {
    if closes_loop(stations, legs, added, leg) {
      no_lone_crossing(stations, legs, added, divider, after[after.size - 1].steps, leg)
    }

    still_divides(stations, legs, added, leg, divider)
  }
}

spec fn closes_loop(stations: [Station], legs: [Leg], added: [Size], leg: Size) -> Bool {
  is_known(stations, legs, added, start_place(stations, legs, forward(leg)))
    and is_known(stations, legs, added, end_place(stations, legs, forward(leg)))
}

proof fn still_divides(stations: [Station], legs: [Leg], added: [Size], leg: Size, divider: Int) {
  require leg < legs.size, divides(stations, legs, added, divider)
  require if closes_loop(stations, legs, added, leg) {
    leg != divider and not crosses(stations, legs, added, divider, forward(leg))
  }

  claim divides(stations, legs, added + [leg], divider)
}

proof fn divider_is_on_no_loop(
  stations: [Station],
  legs: [Leg],
  added: [Size],
  divider: Size,
  steps: [Step],
) {
  require every leg in 0..legs.size { added.has(leg) }
  require divides(stations, legs, added, divider), is_loop(stations, legs, steps)
  claim not walks(steps, divider)

  prove every step in steps { added.has(step.leg) }

  if walks(steps, divider) {
    no_lone_crossing(stations, legs, added, divider, steps, divider)
  }
}

proof fn unlisted_legs_are_on_no_loop(
  stations: [Station],
  legs: [Leg],
  added: [Size],
  listed: [Loop],
) {
  require every leg in 0..legs.size { added.has(leg) }
  require unlisted_legs_divide(stations, legs, added, listed)
  claim covers_every_loop(stations, legs, listed)

  prove every steps: List<Step> {
    if is_loop(stations, legs, steps) {
      every step in steps { is_listed(listed, step.leg) }
    }
  } by {
    prove every step in steps { is_listed(listed, step.leg) } by {
      if not is_listed(listed, step.leg) {
        divider_is_on_no_loop(stations, legs, added, step.leg, steps)
      }
    }
  }
}
