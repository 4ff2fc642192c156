// Why the loops that are found are unbroken. The search knows only places, where all the entrances
// are one. A ring of places is a loop of stations too, once it's turned to start from the surface.
part of loops

spec fn place(stations: [Station], station: Size) -> Int {
  if is_entrance(stations, station) { surface } else { station + 1 }
}

spec fn start_place(stations: [Station], legs: [Leg], step: Step) -> Int {
  leg = legs.get(step.leg) else return surface
  place(stations, if step.is_forward { leg.from } else { leg.to })
}

spec fn end_place(stations: [Station], legs: [Leg], step: Step) -> Int {
  leg = legs.get(step.leg) else return surface
  place(stations, if step.is_forward { leg.to } else { leg.from })
}

spec fn leads(stations: [Station], legs: [Leg], step: Step, from: Int, to: Int) -> Bool {
  step.leg < legs.size
    and start_place(stations, legs, step) == from
    and end_place(stations, legs, step) == to
}

// Places are ranked in the order that a search reaches them, from 0 at its start.
spec fn rank(ranks: SpecMap<Size, Int>, at: Size) -> Int { ranks.get(at) else 0 }

// Each place was arrived at by a step from one that was reached before it.
spec fn Maze.is_search(
  self,
  start: Size,
  arrivals: Map<Size, (Step, Size)>,
  ranks: SpecMap<Size, Int>,
) -> Bool {
  rank(ranks, start) == 0 and every next, (step, previous) in arrivals {
    next != start
      and (previous == start or arrivals.has(previous))
      and rank(ranks, previous) < rank(ranks, next) <= arrivals.size
      and leads(@stations, @legs, step, previous, next)
      and @added.has(step.leg)
  }
}

spec fn Maze.is_lead(self, lead: Lead) -> Bool {
  @added.has(lead.step.leg) and leads(@stations, @legs, lead.step, lead.from, lead.to)
}

// Each step starts at the place where the last one ended, and no two end at the same place.
spec fn is_chain(stations: [Station], legs: [Leg], steps: [Step]) -> Bool {
  (every step in steps { step.leg < legs.size })
    and (every at in 1..steps.size {
      end_place(stations, legs, steps[at - 1]) == start_place(stations, legs, steps[at])
    })
    and every at, step in steps {
      every earlier in 0..at {
        end_place(stations, legs, steps[earlier]) != end_place(stations, legs, step)
      }
    }
}

spec fn is_way(stations: [Station], legs: [Leg], steps: [Step], from: Int, to: Int) -> Bool {
  if steps.is_empty() { return from == to }
  is_chain(stations, legs, steps)
    and start_place(stations, legs, steps[0]) == from
    and end_place(stations, legs, steps[steps.size - 1]) == to
    and every step in steps { end_place(stations, legs, step) != from }
}

spec fn is_ring(stations: [Station], legs: [Leg], steps: [Step]) -> Bool {
  not steps.is_empty()
    and is_chain(stations, legs, steps)
    and are_different_legs(legs, steps)
    and start_place(stations, legs, steps[0]) == end_place(stations, legs, steps[steps.size - 1])
}

proof fn closed_way_is_ring(stations: [Station], legs: [Leg], way: [Step], closing: Step) {
  require is_way(
    stations,
    legs,
    way,
    end_place(stations, legs, closing),
    start_place(stations, legs, closing),
  )
  require closing.leg < legs.size, every step in way { step.leg != closing.leg }
  claim is_ring(stations, legs, way + [closing])
}

proof fn backward_ring_is_ring(stations: [Station], legs: [Leg], ring: [Step], backward: [Step]) {
  require is_ring(stations, legs, ring), backward.size == ring.size
  require every at, step in backward {
    step.leg == ring[ring.size - 1 - at].leg
      and step.is_forward != ring[ring.size - 1 - at].is_forward
  }

  claim is_ring(stations, legs, backward)
}

proof fn turned_ring_is_ring(
  stations: [Station],
  legs: [Leg],
  ring: [Step],
  first: Int,
  turned: [Step],
) {
  require is_ring(stations, legs, ring),
    0 <= first < ring.size,
    turned == ring[first..] + ring[..first]
  claim is_ring(stations, legs, turned)
}

proof fn ring_is_loop(stations: [Station], legs: [Leg], ring: [Step]) {
  require is_ring(stations, legs, ring)
  require every step in ring {
    if start_place(stations, legs, step) == surface {
      start_place(stations, legs, ring[0]) == surface
    }
  }

  claim is_loop(stations, legs, ring)
}
