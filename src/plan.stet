// The cave as it's seen from above.
import markup
import vectors { vec2 }
import ./labels { Label }
import ./layout { Layout }
import ./marks { View }
import ./outline { Tube }
import ./piece { Piece }
import ./plan_outline
import ./sheet { Sheet }
import ./survey { Survey }

pub fn svg(survey: Survey) -> Text {
  cave = Layout.of(survey)
  tubes = plan_outline.tubes_of(cave)
  places = survey.positions.map(position => position?.xy())
  page = Sheet.around(
    places.filter_map(place => place) + tubes.flat_map(tube => copy tube.shape.corners)
  )
  traced = plan_outline.trace(cave, tubes)
  notes = shaft_labels(survey)
  view = View {
    places,
    centres: plan_outline.leg_centres(cave, traced),
    has_dashed_walls: traced.has_dashed_walls(),
    notes,
  }

  drawing: Html = """
    {floors(survey, page, cave.pieces, tubes)}{page.passages(traced)}
    {marks.draw(survey, page, view)}
    {north_arrow(page)}
    """
  page.finish(survey, "plan", drawing)
}

// A plan can't show how deep a shaft is, so it's written beside it.
fn shaft_labels(survey: Survey) -> List<Label> {
  survey.network.legs.filter(leg => leg.is_shaft).map(leg => Label {
    at: survey.position(leg.from).xy(),
    words: "pitch {leg.length.round_to(1)} m",
    kind: :note,
  })
}

// The lowest are painted first, so that higher passages cover them.
fn floors(survey: Survey, page: Sheet, pieces: [Piece], tubes: [Tube]) -> Html {
  (lowest, top) = survey.height_range() else return ""
  bottom = min(lowest, top - 5.0)  // A cave that's nearly level gets nearly one tint.
  order = List<Size>.filled_by(tubes.size, at => at).sorted_by(at => pieces[at].middle_height)
  painted = order.map(at => {
    page.floor(tubes[at].shape, sheet.tint((pieces[at].middle_height - bottom) / (top - bottom)))
  })

  "{painted}{height_key(page, bottom, top)}"
}

fn height_key(page: Sheet, bottom: F64, top: F64) -> Html {
  (x, y) = (page.size.x / 2.0 - 80.0, page.size.y - 48.0)
  bands = List<Html>.filled_by(8, at => {
    fill = sheet.tint(F64(at) / 7.0)
    "<rect x='{x + 20.0 * F64(at)}' y='{y}' width='20' height='10' fill='{fill}'/>"
  })

  """
    <g id='heights' text-anchor='middle'>{bands}
    {sheet.text(vec2(x, y + 24.0), sheet.height(bottom))}{sheet.text(vec2(x + 160.0, y + 24.0), sheet.height(top))}
    {sheet.text(vec2(x + 80.0, y - 6.0), "height")}</g>

    """
}

fn north_arrow(page: Sheet) -> Html {
  x = page.size.x - sheet.margin / 2.0
  """
    <path d='M{x} 44 l8 34 l-8 -8 l-8 8 z' fill='{sheet.ink}'/>
    {sheet.text(vec2(x - 5.0, 38.0), "N", size: 14.0)}
    """
}
