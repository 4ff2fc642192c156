// The cave as it's seen from the side, once it's been unrolled.
import markup
import vectors { vec2 }
import ./marks { Label }
import ./leg { Leg }
import ./outline { Line, Outline, Tube }
import ./rooms { Room, least_radius }
import ./shapes { Flat, Shape, ellipse }
import ./sheet { Sheet, pixels }
import ./survey { Survey }
import ./unrolling { Unrolled }

pub fn svg(survey: Survey) -> Text {
  spaces = rooms.rooms(survey)
  unrolled = unrolling.unroll(survey)
  tubes = tubes_of(survey, spaces, unrolled)
  places = List<Flat?>.filled_by(unrolled.stations.size, at => {
    unrolled.stations[at].map(x => vec2(x, survey.position(at).z))
  })

  page = Sheet.around(
    places.filter_map(place => place) + tubes.flat_map(tube => copy tube.shape.corners)
  )
  traced = trace(survey, spaces, tubes)
  drawing: Html = """
    {height_lines(page)}{floors(page, tubes)}{page.passages(traced)}
    {marks.draw(survey, page, traced, places, loose_ends(survey, unrolled, tubes))}
    """
  page.finish(survey, "unrolled side view", drawing)
}

fn tubes_of(survey: Survey, spaces: [Room], unrolled: Unrolled) -> List<Tube> {
  List.filled_by(unrolled.legs.size, at => {
    leg = survey.network.legs[at]
    start = vec2(unrolled.legs[at].from, survey.position(leg.from).z)
    end = vec2(unrolled.legs[at].to, survey.position(leg.to).z)
    points = profile(spaces[leg.from], start) + profile(spaces[leg.to], end)
    Tube { shape: Shape.around(points), centre: Line { start, end } }
  })
}

fn profile(room: Room, station: Flat) -> List<Flat> {
  ellipse(
    station + vec2(0.0, (room.up - room.down) / 2.0),
    vec2(room.radius * room.roundness, 0.0),
    vec2(0.0, max((room.up + room.down) / 2.0, least_radius)),
  )
}

// Unrolling can lay one passage over another that's really far away. The lower one is then dashed,
// or the later one in the notebook if they're level.
fn trace(survey: Survey, spaces: [Room], tubes: [Tube]) -> Outline {
  legs = survey.network.legs
  radii = legs.map(leg => max(spaces[leg.from].radius, spaces[leg.to].radius))
  on_plan = legs.map(leg => Line {
    start: survey.position(leg.from).xy(),
    end: survey.position(leg.to).xy(),
  })

  outline.trace(tubes, (own, other, point) => {
    (own_part, other_part) = (
      part_along(legs[own], tubes[own].centre, point),
      part_along(legs[other], tubes[other].centre, point),
    )
    apart = (on_plan[own].at(own_part) - on_plan[other].at(other_part)).length()
    if legs[own].meets(legs[other]) or apart <= radii[own] + radii[other] { return :joined }

    rise = (tubes[own].centre.at(own_part).y - tubes[other].centre.at(other_part).y).round_to(2)
    if rise < 0.0 or (rise == 0.0 and own > other) { :beneath } else { :on_top }
  })
}

// Returns how far along the line it's straight above or below the point, or else nearest to that.
// As on the plan, a shaft counts as its top, even if a loop has left it leaning.
fn part_along(leg: Leg, line: Line, point: Flat) -> F64 {
  run = line.end.x - line.start.x
  if leg.is_shaft or run == 0.0 {
    return if line.start.y >= line.end.y { 0.0 } else { 1.0 }
  }

  ((point.x - line.start.x) / run).clamp(0.0, 1.0)
}

fn loose_ends(survey: Survey, unrolled: Unrolled, tubes: [Tube]) -> List<Label> {
  var labels = List<Label>()
  for at, leg in survey.network.legs {
    if unrolled.legs[at].is_loose {
      words = "to {survey.notebook.stations[leg.to].name}"
      labels.push(Label { at: tubes[at].centre.end, words, kind: :note })
    }
  }

  labels
}

fn floors(page: Sheet, tubes: [Tube]) -> Html {
  (bottom, top) = (pixels(page.place(page.cave.low).y), pixels(page.place(page.cave.high).y))
  stops = [0.0, 0.5, 1.0].map(share => stop(share))
  """
    <linearGradient id='tint' gradientUnits='userSpaceOnUse' x1='0' y1='{bottom}' x2='0' y2='{top}'>{stops}</linearGradient>
    {tubes.map(tube => page.floor(tube.shape, "url(#tint)"))}
    """
}

fn stop(share: F64) -> Html { "<stop offset='{share}' stop-color='{sheet.tint(share)}'/>" }

fn height_lines(page: Sheet) -> List<Html> {
  // A mistyped entrance can make the page enormously tall.
  step = page.round_length(max(50.0, page.size.y / 200.0))
  var lines = List<Html>(), height = (page.cave.low.y / step).ceil() * step
  while height <= page.cave.high.y {
    y = pixels(page.place(vec2(0.0, height)).y)
    lines.push("<path d='M12 {y} H{page.size.x - 12.0}' stroke='#e4ded3'/>\n")
    lines.push(sheet.text(vec2(12.0, y - 4.0), sheet.height(height), colour: sheet.faint))
    height += step
  }

  lines
}
