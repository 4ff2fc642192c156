// The cave as it's seen from the side, once it's been unrolled.
import markup
import vectors { vec2 }
import ./labels { Label }
import ./leg { Leg }
import ./marks { View }
import ./outline { Outline, Tube }
import ./rooms { Room, least_radius }
import ./shapes { Bounds, Flat, Line, Shape, ellipse }
import ./sheet { Sheet, pixels }
import ./survey { Survey }
import ./unrolling { Unrolled }

pub fn svg(survey: Survey) -> Text {
  spaces = rooms.rooms(survey)
  unrolled = unrolling.unroll(survey)
  tubes = tubes_of(survey, spaces, unrolled)
  places = List<Flat?>.filled_by(unrolled.stations.size, at => {
    unrolled.stations[at].map(x => vec2(x, survey.position(at).z))
  })

  page = Sheet.around(
    places.filter_map(place => place) + tubes.flat_map(tube => copy tube.shape.corners)
  )
  traced = trace(survey, spaces, tubes)
  notes = loose_ends(survey, unrolled, tubes)
  view = View {
    places,
    centres: traced.centres,
    has_dashed_walls: traced.has_dashed_walls(),
    notes,
  }

  drawing: Html = """
    {height_lines(page)}{floors(page, tubes)}{page.passages(traced)}
    {marks.draw(survey, page, view)}
    """
  page.finish(survey, "unrolled side view", drawing)
}

fn tubes_of(survey: Survey, spaces: [Room], unrolled: Unrolled) -> List<Tube> {
  List.filled_by(unrolled.legs.size, at => {
    leg = survey.network.legs[at]
    start = vec2(unrolled.legs[at].from, survey.position(leg.from).z)
    end = vec2(unrolled.legs[at].to, survey.position(leg.to).z)
    points = profile(spaces[leg.from], start) + profile(spaces[leg.to], end)
    Tube { shape: Shape.around(points), centre: Line { start, end } }
  })
}

fn profile(room: Room, station: Flat) -> List<Flat> {
  ellipse(
    station + vec2(0.0, (room.up - room.down) / 2.0),
    vec2(room.radius * room.roundness, 0.0),
    vec2(0.0, max((room.up + room.down) / 2.0, least_radius)),
  )
}

// Unrolling can lay one passage over another that's really apart from it, even if the two come from
// one junction. The lower one is then dashed, or the later one in the notebook if they're level.
fn trace(survey: Survey, spaces: [Room], tubes: [Tube]) -> Outline {
  courses = List.filled_by(tubes.size, at => {
    Course.of(survey, spaces, survey.network.legs[at], tubes[at].centre)
  })

  outline.trace(tubes, (own, other, point) => {
    if courses[own].touches(courses[other], point.x) { return :joined }

    rise = (courses[own].height(point.x) - courses[other].height(point.x)).round_to(2)
    if rise < 0.0 or (rise == 0.0 and own > other) { :beneath } else { :on_top }
  })
}

// The ground that a passage takes up around one point of the plan.
type Disc { centre: Flat, radius: F64 }

fn Disc.bounds(self) -> Bounds {
  Bounds { low: @centre - vec2(@radius, @radius), high: @centre + vec2(@radius, @radius) }
}

fn Disc.touches(self, other: Disc) -> Bool {
  (@centre - other.centre).length_squared() <= (@radius + other.radius).powi(2)
}

// The room at one end of a leg. It's drawn `reach` to each side of its place along the page.
type EndRoom { disc: Disc, place: F64, reach: F64 }

// Each room is taken to be this much larger, so that rounding can't part two that only just touch.
const room_margin: F64 = 0.01

fn EndRoom.of(centre: Flat, room: Room, place: F64) -> EndRoom {
  reach = room.radius * room.roundness + room_margin
  EndRoom { disc: Disc { centre, radius: room.radius + room_margin }, place, reach }
}

fn EndRoom.room_at(self, place: F64) -> Disc? {
  if (place - @place).abs() <= @reach { @disc } else { none }
}

// Says what part of the cave a leg shows at each place along the page.
type Course {
  drawn: Line,
  ends: [EndRoom; 2],
  bounds: Bounds,  // on the plan
  is_shaft: Bool,
}

fn Course.of(survey: Survey, spaces: [Room], leg: Leg, drawn: Line) -> Course {
  first = EndRoom.of(survey.position(leg.from).xy(), spaces[leg.from], drawn.start.x)
  second = EndRoom.of(survey.position(leg.to).xy(), spaces[leg.to], drawn.end.x)
  bounds = first.disc.bounds().union(second.disc.bounds())
  Course { drawn, ends: [first, second], bounds, is_shaft: leg.is_shaft }
}

// Says that what the two legs show at this place along the page is one space underground.
fn Course.touches(self, other: Course, place: F64) -> Bool {
  // Most legs that overlap are nowhere near each other.
  if not @bounds.touches(other.bounds) { return false }

  others = other.discs(place)
  @discs(place).any(disc => others.any(beside => disc.touches(beside)))
}

// Returns the passage at this place, and the room at each end if that reaches so far.
fn Course.discs(self, place: F64) -> [Disc; 3] {
  [first, second] = @ends
  part = @part_along(place)
  passage = Disc {
    centre: first.disc.centre.mix(second.disc.centre, part),
    radius: first.disc.radius * (1.0 - part) + second.disc.radius * part,
  }

  [passage, first.room_at(place) else passage, second.room_at(place) else passage]
}

// As on the plan, a shaft counts as its top, even if a loop has left it leaning.
fn Course.height(self, place: F64) -> F64 {
  if @is_shaft or @drawn.start.x == @drawn.end.x { return max(@drawn.start.y, @drawn.end.y) }
  @drawn.at(@part_along(place)).y
}

// Returns how far along the leg it's drawn at this place, or else nearest to that.
fn Course.part_along(self, place: F64) -> F64 {
  run = @drawn.end.x - @drawn.start.x
  if run == 0.0 { 0.0 } else { ((place - @drawn.start.x) / run).clamp(0.0, 1.0) }
}

fn loose_ends(survey: Survey, unrolled: Unrolled, tubes: [Tube]) -> List<Label> {
  var labels = List<Label>()
  for at, leg in survey.network.legs {
    if unrolled.legs[at].is_loose {
      words = "to {survey.notebook.stations[leg.to].name}"
      labels.push(Label { at: tubes[at].centre.end, words, kind: :note })
    }
  }

  labels
}

fn floors(page: Sheet, tubes: [Tube]) -> Html {
  (bottom, top) = (pixels(page.place(page.cave.low).y), pixels(page.place(page.cave.high).y))
  stops = [0.0, 0.5, 1.0].map(share => stop(share))
  """
    <linearGradient id='tint' gradientUnits='userSpaceOnUse' x1='0' y1='{bottom}' x2='0' y2='{top}'>{stops}</linearGradient>
    {tubes.map(tube => page.floor(tube.shape, "url(#tint)"))}
    """
}

fn stop(share: F64) -> Html { "<stop offset='{share}' stop-color='{sheet.tint(share)}'/>" }

fn height_lines(page: Sheet) -> List<Html> {
  // A mistyped entrance can make the page enormously tall.
  step = page.round_length(max(50.0, page.size.y / 200.0))
  var lines = List<Html>(), height = (page.cave.low.y / step).ceil() * step
  while height <= page.cave.high.y {
    y = pixels(page.place(vec2(0.0, height)).y)
    lines.push("<path d='M12 {y} H{page.size.x - 12.0}' stroke='#e4ded3'/>\n")
    lines.push(sheet.text(vec2(12.0, y - 4.0), sheet.height(height), colour: sheet.faint))
    height += step
  }

  lines
}
