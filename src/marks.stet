// What's drawn over the passages in both pictures: stations, names and warnings.
import markup
import vectors { vec2 }
import ./outline { Outline, Strokes }
import ./shapes { Bounds, Flat, Line }
import ./sheet { Sheet, ink, pixels }
import ./survey { Survey }

const orange = "#e08a00"
const red = "#c9202b"
const green = "#1f6f3f"

// Where labels compete for room, the kinds that come first here get it.
pub table Kind | colour: Str {
  entrance     | green
  suspect      | red
  note         | ink
  station      | ink
}

pub data Label { at: Flat, words: Text, kind: Kind }

// `places` says where each station is in this picture, and `notes` are any labels of its own.
pub fn draw(
  survey: Survey,
  page: Sheet,
  traced: Outline,
  places: [Flat?],
  take notes: List<Label>,
) -> Html {
  (in_bad_loop, is_suspect) = doubts(survey)
  var bad_loops = Strokes {}, disagreeing = Strokes {}, suspects = Strokes {}
  var suspect_ends = Set<Size>()
  for at, leg in survey.network.legs {
    if not (is_suspect[at] or leg.disagrees() or in_bad_loop[at]) { continue }
    var centre = copy traced.centres[at]
    if leg.disagrees() and (places[leg.from], places[leg.to]) is (some(from), some(to)) {
      centre.solid.append(cross_if_unseen(page, from, to))
    }

    if is_suspect[at] {
      suspects.append(centre)
      suspect_ends.extend([leg.from, leg.to])
    } else if leg.disagrees() {
      disagreeing.append(centre)
    } else {
      bad_loops.append(centre)
    }
  }

  var dots = List<Html>()
  for at, station in survey.notebook.stations {
    place = places[at] else continue
    kind: Kind = if station.entrance is not none {
      :entrance
    } else if suspect_ends.has(at) {
      :suspect
    } else {
      :station
    }

    dots.push(dot(page.place(place), kind))
    notes.push(Label { at: place, words: station.name, kind })
  }

  var orange_legs = copy bad_loops
  orange_legs.append(disagreeing)
  """
    {page.strokes("bad-loops", orange_legs, orange, 2.0)}{page.strokes("suspects", suspects, red, 3.0)}
    <g id='stations'>{dots}</g>
    <g id='labels' stroke='{sheet.paper}' stroke-width='2.5' stroke-opacity='0.75' paint-order='stroke' stroke-linejoin='round'>
    {labels(page, notes)}</g>
    {key(page, traced, bad_loops, disagreeing, suspects)}{sheet.text(vec2(sheet.margin, 80.0), warning(survey), colour: red)}
    """
}

// A shaft on the plan, or a leg whose readings cancel, is too short to show a colour.
fn cross_if_unseen(page: Sheet, from: Flat, to: Flat) -> List<Line> {
  reach = 5.0 / page.scale
  if (to - from).length() > reach { return [] }
  arms: List<Flat> = [vec2(reach, reach), vec2(reach, -reach)]
  arms.map(arm => Line { start: from - arm, end: from + arm })
}

// Returns which legs are in a loop that misses badly, and which are suspects. A suspect is
// only left unmarked if other loops speak for it or point to a better one, since a small difference
// in what two would leave can be chance.
fn doubts(survey: Survey) -> (List<Bool>, List<Bool>) {
  var in_bad_loop = List.filled(survey.network.legs.size, false)
  var is_suspect =
    survey.leg_suspects.map(found => found.any(suspect => not suspect.effect.is_doubtful()))
  for at, found in survey.loops {
    if not found.misses_badly() { continue }
    for step in found.steps { in_bad_loop[step.leg] = true }
    for suspect in survey.suspects[at] {
      if not suspect.effect.is_doubtful()
          and suspect.effect.closes.size == survey.suspects[at][0].effect.closes.size {
        is_suspect[suspect.step.leg] = true
      }
    }
  }

  (in_bad_loop, is_suspect)
}

// A picture may be passed on without the report, so it says what's wrong with it.
fn warning(survey: Survey) -> Text {
  var faults = List<Text>(), sentences = List<Text>()
  bad = survey.loops.count(found => found.misses_badly())
  if bad > 0 {
    faults.push("{bad.with_noun("loop misses", "loops miss")} badly")
  }

  disagreeing = survey.network.legs.count(leg => leg.disagrees())
  if disagreeing > 0 {
    faults.push(disagreeing.with_noun("leg disagrees", "legs disagree"))
  }

  if not faults.is_empty() {
    sentences.push("{faults.join(", ")}, and no reading was corrected.")
  }

  lost = survey.network.count(:not_connected)
  if lost > 0 {
    sentences.push("{lost.with_noun("reading is", "readings are")} not connected, and not drawn.")
  }

  sentences.join(" ")
}

fn dot(at: Flat, kind: Kind) -> Html {
  (x, y) = (pixels(at.x), pixels(at.y))
  if kind is :entrance {
    return "<path d='M{x} {y} m0 -7 l6 10.5 h-12 z' fill='{green}'/>\n"
  }

  "<circle cx='{x}' cy='{y}' r='1.6' fill='{kind.colour}'/>\n"
}

// The key only has what the picture uses.
fn key(
  page: Sheet,
  traced: Outline,
  bad_loops: Strokes,
  disagreeing: Strokes,
  suspects: Strokes,
) -> Html {
  rows = [
    (not traced.walls.dashed.is_empty(), ink, 1.4, "4 3", "hidden by another passage"),
    (bad_loops != Strokes {}, orange, 2.0, "none", "loop that misses badly"),
    (disagreeing != Strokes {}, orange, 2.0, "none", "leg whose readings disagree"),
    (suspects != Strokes {}, red, 3.0, "none", "reading that may be reversed"),
  ].filter(row => row.0)

  // A fourth row would run off the page, so the key then starts higher.
  x = page.size.x - sheet.margin - 190.0
  var y = page.size.y - 21.0 - 17.0 * F64(max(rows.size, 3))
  var items: List<Html> = [
    dot(vec2(x + 12.0, y), :entrance),
    sheet.text(vec2(x + 32.0, y + 4.0), "entrance"),
  ]
  for (_, colour, width, dashes, words) in rows {
    y += 17.0
    items.push(
      "<path d='M{x} {y} h25' stroke='{colour}' stroke-width='{width}' stroke-dasharray='{dashes}'/>\n"
    )
    items.push(sheet.text(vec2(x + 32.0, y + 4.0), words))
  }

  "<g id='key'>{items}</g>\n"
}

const label_size: F64 = 10.0

// Each label takes the first corner of its point that's free, and is left out if none is.
fn labels(page: Sheet, wanted: [Label]) -> List<Html> {
  var taken = Set<(Int, Int)>(), drawn = List<Html>()
  for label in wanted.sorted_by(label => Int(label.kind)) {
    at = page.place(label.at)
    width = 0.62 * label_size * F64(label.words.char_count())
    gap = if label.kind is :entrance { 7.0 } else { 4.0 }
    (left, right, above, below) = (-gap - width, gap, -4.0, 4.0 + label_size)
    for (x, y) in [(right, above), (right, below), (left, above), (left, below)] {
      start = at + vec2(x, y)
      needed = cells(Bounds { low: start - vec2(0.0, label_size), high: start + vec2(width, 0.0) })
      if start.x < 0.0 or start.x + width > page.size.x or needed.any(cell => taken.has(cell)) {
        continue
      }

      taken.extend(needed)
      drawn.push(sheet.text(start, label.words, label_size, label.kind.colour))
      break
    }
  }

  drawn
}

// Returns the squares of a coarse grid that the box touches.
fn cells(bounds: Bounds) -> List<(Int, Int)> {
  var found = List<(Int, Int)>()
  for x in cell(bounds.low.x)..=cell(bounds.high.x) {
    for y in cell(bounds.low.y)..=cell(bounds.high.y) { found.push((x, y)) }
  }

  found
}

fn cell(length: F64) -> Int {
  (length / 5.0).floor().to_int() else panic("the page is finite")
}
