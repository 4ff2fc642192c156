// Finds the loops, and how far each one misses before any adjustment. A way from one entrance to
// another is a loop too, since their fixed positions close it.
part proofs/loops, proofs/coverage

import ./leg { Leg }
import ./network { Network }
import ./notebook { Notebook, Station }
import ./shot { Point }

// A loop misses badly if it's out by more than this many times its expected error.
const tolerance: F64 = 3.0

// One of the network's legs, walked with or against the way that it was first read.
pub data Step { leg: Size, is_forward: Bool }

pub fn Step.start(self, legs: [Leg]) -> Size {
  if @is_forward { legs[@leg].from } else { legs[@leg].to }
}

pub fn Step.end(self, legs: [Leg]) -> Size {
  if @is_forward { legs[@leg].to } else { legs[@leg].from }
}

pub fn Step.along(self, offset: Point) -> Point {
  if @is_forward { offset } else { -offset }
}

pub data Loop {
  steps: List<Step>,
  length: F64,
  miss: Point,     // from where the loop should end to where its readings do
  allowance: F64,  // the most that honest readings should miss by
}

pub fn Loop.allows(self, miss: Point) -> Bool { miss.length() <= @allowance }

pub fn Loop.misses_badly(self) -> Bool { not @allows(@miss) }

// This is the same wherever the loop is started from.
fn Loop.sorted_legs(self) -> List<Size> { @steps.map(step => step.leg).sorted() }

// Returns the loops to be judged. An entrance that's fixed in the wrong place makes the ways to it
// miss, which can hide a reversal on them. So after the cave's basic loops come any others that
// would miss badly with only its first entrance fixed.
pub fn find(notebook: Notebook, linked: Network) -> List<Loop> {
  claim every listed in result { is_loop(notebook.stations, linked.legs, listed.steps) }
  claim every listed in result { is_measured(notebook.stations, linked.legs, listed) }
  claim covers_every_loop(notebook.stations, linked.legs, result)

  basic = basic_loops(notebook.stations, linked)
  basic + hidden_loops(notebook, linked, basic)
}

// Returns the loops of the first entrances alone that miss badly, and aren't among `listed`.
fn hidden_loops(notebook: Notebook, linked: Network, listed: [Loop]) -> List<Loop> {
  claim every hidden in result { is_measured(notebook.stations, linked.legs, hidden) }

  simpler = network.with_first_entrances(notebook, linked.legs)
  if simpler.entrances == notebook.entrances { return [] }

  relinked = Network { ..linked, steps: network.steps_from_entrances(simpler) }
  known = Set.of(listed.map(each => each.sorted_legs()))
  var found = List<Loop>()
  for Loop { steps, .. } in basic_loops(simpler.stations, relinked) {
    other = measure(notebook.stations, linked.legs, steps)
    if other.misses_badly() and not known.has(other.sorted_legs()) { found.push(other) }
  }

  found
}

// Returns a set of loops from which any other can be put together. Legs are added from the
// entrances inward, and each that joins two known stations closes the loop with the least expected
// error that it can. That loop has the smallest allowance, so it shows up a misreading best.
fn basic_loops(stations: [Station], network: Network) -> List<Loop> {
  claim every listed in result { is_loop(stations, network.legs, listed.steps) }
  claim every listed in result { is_measured(stations, network.legs, listed) }
  claim covers_every_loop(stations, network.legs, result)

  legs = network.legs
  order = inward_order(network)
  var maze = Maze.new(stations, legs), found = List<Loop>()
  for done, at in order {
    // Each leg is added once, so the way that it closes can't have used it.
    invariant maze.added == order[..done]

    // This is why no loop is left out. proofs/coverage has the argument.
    invariant unlisted_legs_divide(stations, legs, maze.added, found)

    spec before = found
    from = place_of(stations, legs[at].from)
    to = place_of(stations, legs[at].to)
    if maze.has(from) and maze.has(to) {
      way = maze.surest_way(to, from)
      closing = Step { leg: at, is_forward: true }
      proof closed_way_is_ring(stations, legs, way, closing)
      steps = in_reading_order(stations, legs, way + [closing])

      // The new loop has only this leg and earlier ones.
      prove every leg: Size {
        if walks(steps, leg) { leg == at or maze.added.has(leg) }
      }

      prove walks(steps, at)
      found.push(measure(stations, legs, steps))
    }

    proof still_divide(stations, legs, maze.added, at, before, found)
    maze.add(at)
  }

  proof unlisted_legs_are_on_no_loop(stations, legs, order, found)
  found
}

// Says that each step starts at the station where the one before it ended, that no leg is walked
// twice, and that the steps come back to their start or go from one entrance to another.
pub spec fn is_loop(stations: [Station], legs: [Leg], steps: [Step]) -> Bool {
  if steps.is_empty() or not are_different_legs(legs, steps) { return false }
  first = steps[0].start(legs)
  last = steps[steps.size - 1].end(legs)
  (first == last or (is_entrance(stations, first) and is_entrance(stations, last)))
    and every at in 1..steps.size { steps[at - 1].end(legs) == steps[at].start(legs) }
}

// Says that the loop's miss is how far its legs, before any adjustment, lead from where they
// should, and that it's allowed three times their expected error.
pub spec fn is_measured(stations: [Station], legs: [Leg], listed: Loop) -> Bool {
  steps = listed.steps
  if not is_loop(stations, legs, steps) { return false }
  first = stations.get(steps[0].start(legs))?.entrance
  last = stations.get(steps[steps.size - 1].end(legs))?.entrance
  walked = total_offset(legs, steps)
  miss = if (first, last) is (some(from), some(to)) { walked - (to - from) } else { walked }
  identical(listed.miss, miss)
    and identical(listed.allowance, 3.0 * total_variance(legs, steps).sqrt())
}

spec fn total_offset(legs: [Leg], steps: [Step]) -> Point {
  step = steps.last() else return Point.zero()
  before = total_offset(legs, steps[..steps.size - 1])
  leg = legs.get(step.leg) else return before
  before + if step.is_forward { leg.offset } else { -leg.offset }
}

spec fn total_variance(legs: [Leg], steps: [Step]) -> F64 {
  step = steps.last() else return 0.0
  before = total_variance(legs, steps[..steps.size - 1])
  leg = legs.get(step.leg) else return before
  before + leg.variance
}

// Says that a leg which lies on any loop of the cave lies on a listed one.
pub spec fn covers_every_loop(stations: [Station], legs: [Leg], listed: [Loop]) -> Bool {
  every steps: List<Step> {
    if is_loop(stations, legs, steps) {
      every step in steps { is_listed(listed, step.leg) }
    }
  }
}

spec fn is_listed(listed: [Loop], leg: Int) -> Bool {
  any found in listed { walks(found.steps, leg) }
}

spec fn walks(steps: [Step], leg: Int) -> Bool {
  any step in steps { step.leg == leg }
}

spec fn are_different_legs(legs: [Leg], steps: [Step]) -> Bool {
  every at, step in steps {
    step.leg < legs.size and every earlier in 0..at { steps[earlier].leg != step.leg }
  }
}

spec fn is_entrance(stations: [Station], station: Size) -> Bool {
  station < stations.size and stations[station].entrance is not none
}

// All of the entrances count as this one place.
const surface = 0

fn place_of(stations: [Station], station: Size) -> Size {
  if stations[station].entrance is none { station + 1 } else { surface }
}

// In this order, at least one end of each leg has been reached already.
fn inward_order(network: Network) -> List<Size> {
  claim every at, leg in result { leg < network.legs.size and not result[..at].has(leg) }
  claim every leg in 0..network.legs.size { result.has(leg) }

  depth = network.steps
  List<Size>.filled_by(network.legs.size, at => at).sorted_by(at => {
    leg = network.legs[at]
    (some(from), some(to)) = (depth[leg.from], depth[leg.to]) else panic("a leg is connected")
    from + to
  })
}

// Turns the loop to run the way of its earliest reading, from an entrance if it has one.
fn in_reading_order(stations: [Station], legs: [Leg], take steps: List<Step>) -> List<Step> {
  proved require is_ring(stations, legs, steps)
  claim is_loop(stations, legs, result)
  claim every leg: Size { walks(result, leg) == walks(old steps, leg) }

  if steps.min_by(step => step.leg)?.is_forward == false {
    spec before = steps
    steps = steps.reversed().map(step => Step { ..step, is_forward: not step.is_forward })
    proof backward_ring_is_ring(stations, legs, before, steps)
  }

  first = steps.find_min_by(step => (stations[step.start(legs)].entrance is none, step.leg))
    else panic("a loop has a leg")
  proof turned_ring_is_ring(stations, legs, steps, first, steps[first..] + steps[..first])
  proof ring_is_loop(stations, legs, steps[first..] + steps[..first])
  steps[first..] + steps[..first]
}

fn measure(stations: [Station], legs: [Leg], take steps: List<Step>) -> Loop {
  proved require is_loop(stations, legs, steps)
  claim result.steps == old steps
  claim is_measured(stations, legs, result)

  var miss = Point.zero(), variance = 0.0
  for done, step in steps {
    invariant identical(miss, total_offset(legs, steps[..done]))
    invariant identical(variance, total_variance(legs, steps[..done]))

    miss += step.along(legs[step.leg].offset)
    variance += legs[step.leg].variance
  }

  start = stations[steps[0].start(legs)]
  end = stations[steps[steps.size - 1].end(legs)]
  if (start.entrance, end.entrance) is (some(from), some(to)) { miss -= to - from }

  length = steps.sum(step => legs[step.leg].length)
  Loop { steps, length, miss, allowance: tolerance * variance.sqrt() }
}

// The legs that have been added so far.
type Maze {
  stations: [Station],
  legs: [Leg],
  exits: List<List<(Step, Size)>>,  // for each place, the steps out of it and where they lead
  added: ProofOnly<List<Size>> = proof_only([]),
}
  claim every place, exits in @exits {
    every (step, next) in exits {
      @added.has(step.leg) and leads(@stations, @legs, step, place, next)
    }
  }

  claim every at in 0..@exits.size {
    (at == surface or not @exits[at].is_empty()) == is_known(@stations, @legs, @added, at)
  }

fn Maze.new(stations: [Station], legs: [Leg]) -> Maze {
  Maze { stations, legs, exits: List.filled(stations.size + 1, []) }
}

fn Maze.has(self, place: Size) -> Bool { place == surface or not @exits[place].is_empty() }

fn Maze.add(edit self, leg: Size) {
  from = place_of(@stations, @legs[leg].from)
  to = place_of(@stations, @legs[leg].to)
  @exits[from].push((Step { leg, is_forward: true }, to))
  @exits[to].push((Step { leg, is_forward: false }, from))
  @added = proof_only(@added + [leg])
}

// A step that a search could take next. `variance` is that of the whole way to its end.
type Lead { step: Step, from: Size, to: Size, variance: F64 }

fn is_surer(a: Lead, b: Lead) -> Bool { (a.variance, a.step.leg) < (b.variance, b.step.leg) }

fn Maze.add_leads(self, from: Size, so_far: F64, edit found: Heap<Lead>) {
  claim every lead in found.items() {
    (lead.from == from and @is_lead(lead))
      or any earlier in (old found).items() { identical(earlier, lead) }
  }

  for (step, to) in @exits[from] {
    variance = so_far + @legs[step.leg].variance
    found.push(Lead { step, from, to, variance }, is_surer)
  }
}

// Returns the way whose legs have the least variance in all.
fn Maze.surest_way(self, start: Size, goal: Size) -> List<Step> {
  claim is_way(@stations, @legs, result, start, goal)
  claim every step in result { @added.has(step.leg) }

  // For each place that's been reached, the step that led there and where it came from.
  var arrivals = Map<Size, (Step, Size)>(), leads_on = Heap<Lead>()
  spec var ranks = SpecMap<Size, Int>()
  @add_leads(start, 0.0, edit leads_on)
  while start != goal and not arrivals.has(goal) {
    invariant @is_search(start, arrivals, ranks)
    invariant every lead in leads_on.items() {
      (lead.from == start or arrivals.has(lead.from)) and @is_lead(lead)
    }

    lead = leads_on.pop(is_surer) else panic("the maze is all connected to the surface")
    if lead.to != start and not arrivals.has(lead.to) {
      arrivals[lead.to] = (lead.step, lead.from)
      spec ranks = ranks.with_entry(lead.to, arrivals.size)
      @add_leads(lead.to, lead.variance, edit leads_on)
    }
  }

  var way = List<Step>(), at = goal
  while arrivals.get(at) is some((step, previous)) {
    invariant at == start or arrivals.has(at)
    invariant is_way(@stations, @legs, way.reversed(), at, goal)
    invariant every later in way {
      rank(ranks, at) < rank(ranks, end_place(@stations, @legs, later))
    }

    prove (way + [step]).reversed() == [step] + way.reversed()
    way.push(step)
    at = previous
  }

  way.reversed()
}
