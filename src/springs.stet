// Least squares on a network, seen as points that are joined by springs. Each spring pulls its ends
// toward a given offset from one another, and the answer is where they all come to rest.
//
// Points are taken out one at a time, and their neighbours joined by springs that have the same
// effect. This is Gaussian elimination, but each spring keeps its own offset and no weight is ever
// subtracted, so a very weak spring isn't lost among strong ones. Taking the point with the fewest
// neighbours first removes dead ends and plain passages without adding any springs.
import ./shot { Point }

// A spring as seen from one end. `moment` is its weight times the offset to the other end, so
// springs that are side by side just add up.
type Spring { weight: F64 = 0.0, moment: Point = Point.zero() }

fn Spring.add(edit self, other: Spring) {
  @weight += other.weight
  @moment += other.moment
}

// Returns the spring that replaces the way in by `first` and out by `second`, at a point whose
// springs weigh `total`.
fn bypass(first: Spring, second: Spring, total: F64) -> Spring {
  Spring {
    weight: first.weight * second.weight / total,
    moment: second.moment.scale(first.weight / total) - first.moment.scale(second.weight / total),
  }
}

type Node {
  links: Map<Size, Spring> = Map(),  // by neighbour
  anchor: Spring = Spring {},        // to the origin
}

fn Node.weight(self) -> F64 {
  var total = @anchor.weight
  for _, link in @links { total += link.weight }
  total
}

fn Node.link(edit self, to: Size, spring: Spring) {
  @links.get_or_insert(to, Spring {}).add(spring)
}

pub type Springs { nodes: List<Node> }

pub fn Springs.new(point_count: Size) -> Springs {
  Springs { nodes: List.filled(point_count, Node {}) }
}

// Pulls the point toward a fixed place.
pub fn Springs.anchor(edit self, at: Size, place: Point, weight: F64) {
  @nodes[at].anchor.add(Spring { weight, moment: place.scale(-weight) })
}

// Pulls `to` toward `from` plus `offset`.
pub fn Springs.join(edit self, from: Size, to: Size, offset: Point, weight: F64) {
  require from != to

  @nodes[from].link(to, Spring { weight, moment: offset.scale(weight) })
  @nodes[to].link(from, Spring { weight, moment: offset.scale(-weight) })
}

// Returns where each point comes to rest, or none if it has no springs. Every point that has a
// spring must be connected to an anchor.
pub fn Springs.solve(take self) -> List<Point?> {
  var places = List<Point?>.filled(@nodes.size, none)
  order = @eliminate_all()
  for at in reverse order {
    var pull = -@nodes[at].anchor.moment
    for other, link in @nodes[at].links {
      place = places[other] else panic("a point's remaining neighbours are taken out after it")
      pull += place.scale(link.weight) - link.moment
    }

    places[at] = pull.scale(1.0 / @nodes[at].weight())
  }

  places
}

// Returns the points in the order that they were taken out.
fn Springs.eliminate_all(edit self) -> List<Size> {
  var waiting = Heap<(Size, Size)>(), order = List<Size>()
  for at, node in @nodes {
    if node.weight() > 0.0 { waiting.push((node.links.size, at), (a, b) => a < b) }
  }

  var is_out = List.filled(@nodes.size, false)
  while waiting.pop((a, b) => a < b) is some((link_count, at)) {
    // A point is queued again whenever its links change, so this entry may be out of date.
    if is_out[at] or @nodes[at].links.size != link_count { continue }
    @eliminate(at)
    is_out[at] = true
    order.push(at)
    for other, _ in @nodes[at].links {
      waiting.push((@nodes[other].links.size, other), (a, b) => a < b)
    }
  }

  order
}

// The point keeps its own links, from which `solve` later places it.
fn Springs.eliminate(edit self, at: Size) {
  node = copy @nodes[at]
  total = node.weight()
  if total == 0.0 { panic("every point with a spring is connected to an anchor") }
  for other, link in node.links {
    edit neighbour = @nodes[other]
    _ = neighbour.links.swap_remove(at)
    neighbour.anchor.add(bypass(link, node.anchor, total))
    for third, onward in node.links {
      if third != other { neighbour.link(third, bypass(link, onward, total)) }
    }
  }
}
