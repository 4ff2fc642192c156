// What's drawn over the passages in both pictures: doubtful legs, stations, names and warnings.
import markup
import vectors { vec2 }
import ./labels { Kind, Label }
import ./outline { Strokes }
import ./shapes { Flat, Line }
import ./sheet { Pen, Sheet, green, pixels, red }
import ./survey { Survey }

// How one of the two pictures shows the cave.
pub data View {
  places: [Flat?],     // for each station
  centres: [Strokes],  // for each leg
  has_dashed_walls: Bool,
  notes: [Label],  // any labels besides the stations' names
}

pub fn draw(survey: Survey, page: Sheet, view: View) -> Html {
  marked = marked_legs(survey, page, view)
  stations = station_labels(survey, view.places, marked)
  """
    {strokes_in(page, :warning, marked)}{strokes_in(page, :suspect, marked)}
    <g id='stations'>{stations.map(station => dot(page.place(station.at), station.kind))}</g>
    <g id='labels' stroke='{sheet.paper}' stroke-width='2.5' stroke-opacity='0.75' paint-order='stroke' stroke-linejoin='round'>
    {labels.draw(page, view.notes + stations)}</g>
    {key(page, key_rows(view, marked))}{sheet.text(vec2(sheet.margin, 80.0), warning(survey), colour: red)}
    """
}

// Marks are drawn, and listed in the key, in this order. A leg gets the last that fits it.
table Mark    | pen: Pen | meaning: Str {
  in_bad_loop | :warning | "loop that misses badly"
  disagreeing | :warning | "leg whose readings disagree"
  suspect     | :suspect | "reading that may be reversed"
}

// Returns each leg's mark, if it has one.
fn marks_of(survey: Survey) -> List<Mark?> {
  var marks = List<Mark?>.filled(survey.network.legs.size, none)
  for found in survey.loops {
    if not found.misses_badly() { continue }
    for step in found.steps { marks[step.leg] = :in_bad_loop }
  }

  for at, leg in survey.network.legs {
    if leg.disagrees() { marks[at] = :disagreeing }
  }

  for at in likely_suspects(survey) { marks[at] = :suspect }
  marks
}

// Returns the legs to mark as suspects. One is only left out if other loops speak for it or point
// to a better one, since a small difference in what two would leave can be chance.
fn likely_suspects(survey: Survey) -> Set<Size> {
  var legs = Set<Size>()
  for at, suspects in survey.leg_suspects {
    if suspects.any(suspect => not suspect.effect.is_doubtful()) { legs.add(at) }
  }

  for suspects in survey.suspects {
    for suspect in suspects {
      closes_most = suspect.effect.closes.size == suspects[0].effect.closes.size
      if closes_most and not suspect.effect.is_doubtful() { legs.add(suspect.step.leg) }
    }
  }

  legs
}

type MarkedLeg { leg: Size, mark: Mark, strokes: Strokes }

// Returns the legs that have a mark, in the order that they're drawn.
fn marked_legs(survey: Survey, page: Sheet, view: View) -> List<MarkedLeg> {
  marks = marks_of(survey)
  var marked = List<MarkedLeg>()
  for at, leg in survey.network.legs {
    mark = marks[at] else continue
    var strokes = copy view.centres[at]
    if leg.disagrees() and (view.places[leg.from], view.places[leg.to]) is (some(from), some(to)) {
      strokes.solid.append(cross_if_unseen(page, from, to))
    }

    marked.push(MarkedLeg { leg: at, mark, strokes })
  }

  marked.sort_by_int(each => Int(each.mark))
  marked
}

// A shaft on the plan, or a leg whose readings cancel, is too short to show a colour.
fn cross_if_unseen(page: Sheet, from: Flat, to: Flat) -> List<Line> {
  reach = 5.0 / page.scale
  if (to - from).length() > reach { return [] }
  arms: List<Flat> = [vec2(reach, reach), vec2(reach, -reach)]
  arms.map(arm => Line { start: from - arm, end: from + arm })
}

// Draws the legs whose marks use this pen.
fn strokes_in(page: Sheet, pen: Pen, marked: [MarkedLeg]) -> Html {
  var all = Strokes {}
  for MarkedLeg { mark, strokes, .. } in marked {
    if mark.pen == pen { all.append(strokes) }
  }

  page.strokes(pen, all)
}

// Returns a label for each station that's drawn.
fn station_labels(survey: Survey, places: [Flat?], marked: [MarkedLeg]) -> List<Label> {
  legs = survey.network.legs
  var suspect_ends = Set<Size>()
  for MarkedLeg { leg, mark, .. } in marked {
    if mark is :suspect { suspect_ends.extend([legs[leg].from, legs[leg].to]) }
  }

  var found = List<Label>()
  for at, station in survey.notebook.stations {
    place = places[at] else continue
    kind: Kind = if station.entrance is not none {
      :entrance
    } else if suspect_ends.has(at) {
      :suspect
    } else {
      :station
    }

    found.push(Label { at: place, words: station.name, kind })
  }

  found
}

fn dot(at: Flat, kind: Kind) -> Html {
  (x, y) = (pixels(at.x), pixels(at.y))
  if kind is :entrance {
    return "<path d='M{x} {y} m0 -7 l6 10.5 h-12 z' fill='{green}'/>\n"
  }

  "<circle cx='{x}' cy='{y}' r='1.6' fill='{kind.colour}'/>\n"
}

type KeyRow { pen: Pen, dashes: Text = "none", meaning: Text }

// The key only has what the picture uses.
fn key_rows(view: View, marked: [MarkedLeg]) -> List<KeyRow> {
  var rows = List<KeyRow>()
  if view.has_dashed_walls {
    rows.push(KeyRow {
      pen: :wall,
      dashes: sheet.dash_pattern,
      meaning: "hidden by another passage",
    })
  }

  for mark in Mark.all {
    if marked.any(each => each.mark == mark) {
      rows.push(KeyRow { pen: mark.pen, meaning: mark.meaning })
    }
  }

  rows
}

fn key(page: Sheet, rows: [KeyRow]) -> Html {
  // A fourth row would run off the page, so the key then starts higher.
  x = page.size.x - sheet.margin - 190.0
  var y = page.size.y - 21.0 - 17.0 * F64(max(rows.size, 3))
  var items: List<Html> = [
    dot(vec2(x + 12.0, y), :entrance),
    sheet.text(vec2(x + 32.0, y + 4.0), "entrance"),
  ]
  for KeyRow { pen, dashes, meaning } in rows {
    y += 17.0
    items.push(
      "<path d='M{x} {y} h25' stroke='{pen.colour}' stroke-width='{pen.width}' stroke-dasharray='{dashes}'/>\n"
    )
    items.push(sheet.text(vec2(x + 32.0, y + 4.0), meaning))
  }

  "<g id='key'>{items}</g>\n"
}

// A picture may be passed on without the report, so it says what's wrong with it.
fn warning(survey: Survey) -> Text {
  var faults = List<Text>(), sentences = List<Text>()
  bad = survey.loops.count(found => found.misses_badly())
  if bad > 0 {
    faults.push("{bad.with_noun("loop misses", "loops miss")} badly")
  }

  disagreeing = survey.network.legs.count(leg => leg.disagrees())
  if disagreeing > 0 {
    faults.push(disagreeing.with_noun("leg disagrees", "legs disagree"))
  }

  if not faults.is_empty() {
    sentences.push("{faults.join(", ")}, and no reading was corrected.")
  }

  lost = survey.network.count(:not_connected)
  if lost > 0 {
    sentences.push("{lost.with_noun("reading is", "readings are")} not connected, and not drawn.")
  }

  sentences.join(" ")
}
