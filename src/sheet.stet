// What the two pictures have in common: the page, and how things are drawn on it.
import markup
import vectors { Vec3, vec2, vec3 }
import ./outline { Outline, Strokes }
import ./report
import ./shapes { Bounds, Flat, Line, Shape }
import ./survey { Survey }

// Lengths on the page are in pixels, with y down.
pub const margin: F64 = 70.0
const header: F64 = 110.0
const footer: F64 = 110.0
const least_width: F64 = 900.0

pub const paper = "#fdfbf6"
pub const ink = "#2b2622"
pub const faint = "#7a7067"
pub const orange = "#e08a00"
pub const red = "#c9202b"
pub const green = "#1f6f3f"

pub table Pen | id: Str       | colour: Str | width: F64 {
  centre_line | "centre-line" | faint       | 0.7
  wall        | "walls"       | ink         | 1.4
  warning     | "bad-loops"   | orange      | 2.0
  suspect     | "suspects"    | red         | 3.0
}

pub const dash_pattern = "4 3"

pub type Sheet {
  pub readonly cave: Bounds,  // in metres
  pub readonly scale: F64,    // pixels to the metre
  pub readonly size: Flat,
}

// A small cave fills a screen. A large one gets a larger page, so that its passages stay legible.
pub fn Sheet.around(points: [Flat]) -> Sheet {
  cave = Bounds.around(if points.is_empty() { [Flat.zero()] } else { points })
  scale = min(1100.0 / cave.size().x, 800.0 / cave.size().y).clamp(6.0, 40.0)
  drawn = cave.size().scale(scale)
  size = vec2(max(drawn.x + 2.0 * margin, least_width), drawn.y + header + footer)
  Sheet { cave, scale, size: size.map(length => length.ceil()) }
}

// Returns where a point of the cave is on the page.
pub fn Sheet.place(self, point: Flat) -> Flat {
  middle = (@cave.low.x + @cave.high.x) / 2.0
  vec2(@size.x / 2.0 + (point.x - middle) * @scale, header + (@cave.high.y - point.y) * @scale)
}

pub fn pixels(length: F64) -> F64 { length.round_to(1) }

fn Sheet.coordinates(self, point: Flat) -> Text {
  placed = @place(point)
  "{pixels(placed.x)} {pixels(placed.y)}"
}

// Returns SVG path data. Lines that meet are strung together, or each short one would begin its
// dashes afresh and look solid.
pub fn Sheet.path(self, lines: [Line]) -> Text {
  var leaving = Map<Text, List<Text>>(), ends = Set<Text>()
  for line in lines {
    (start, end) = (@coordinates(line.start), @coordinates(line.end))
    if start == end { continue }
    leaving.get_or_insert(start, []).push(end)
    ends.add(end)
  }

  var path = ""
  for start in leaving.keys().sorted_by(start => ends.has(start)) {
    while not leaving[start].is_empty() {
      path.add("M{start}")
      var at = copy start
      while leaving.get(at)?.pop() is some(next) {
        path.add("L{next}")
        at = next
      }

      path.add("\n")
    }
  }

  path
}

pub fn Sheet.floor(self, shape: Shape, fill: Str) -> Html {
  points = shape.corners.map(corner => @coordinates(corner)).join(" ")
  "<polygon points='{points}' fill='{fill}'/>\n"
}

// Returns the tint for a height, from blue at the bottom of the cave to sand at the top.
pub fn tint(share: F64) -> Text {
  (low, middle, high) =
    (vec3(140.0, 184.0, 222.0), vec3(190.0, 220.0, 180.0), vec3(246.0, 214.0, 150.0))
  colour = if share < 0.5 {
    low.mix(middle, 2.0 * share)
  } else {
    middle.mix(high, 2.0 * share - 1.0)
  }

  "#{[colour.x, colour.y, colour.z].map(part => part.to_int_clamped(0, 255).hex(2)).join("")}"
}

pub fn Sheet.strokes(self, pen: Pen, strokes: Strokes) -> Html {
  """
    <g id='{pen.id}' fill='none' stroke='{pen.colour}' stroke-width='{pen.width}' stroke-linejoin='round'>
    <path class='solid' stroke-linecap='round' d='{@path(strokes.solid)}'/>
    <path class='dashed' stroke-dasharray='{dash_pattern}' d='{@path(strokes.dashed)}'/>
    </g>

    """
}

pub fn Sheet.passages(self, traced: Outline) -> Html {
  var centres = Strokes {}
  for centre in traced.centres { centres.append(centre) }

  "{@strokes(:centre_line, centres)}{@strokes(:wall, traced.walls)}"
}

pub fn text(at: Flat, words: Str, size: F64 = 12.0, colour: Str = ink) -> Html {
  "<text x='{pixels(at.x)}' y='{pixels(at.y)}' font-size='{size}' fill='{colour}'>{words}</text>\n"
}

pub fn height(metres: F64) -> Text { "{metres.round() + 0.0} m" }

// Returns the least of 1, 2, 5, 10, 20 and so on that takes up this many pixels.
pub fn Sheet.round_length(self, least_pixels: F64) -> F64 {
  var power = 1.0
  loop {
    for step in [1.0, 2.0, 5.0] {
      if step * power * @scale >= least_pixels { return step * power }
    }

    power *= 10.0
  }
}

fn Sheet.scale_bar(self) -> Html {
  metres = @round_length(80.0)
  (width, y) = (pixels(metres * @scale), @size.y - 45.0)
  """
    <rect id='scale-bar' x='{margin}' y='{y}' width='{width}' height='5' fill='white' stroke='{ink}'/>
    <rect x='{margin}' y='{y}' width='{width / 2.0}' height='5' fill='{ink}'/>
    {text(vec2(margin + width + 8.0, y + 7.0), "{metres} m")}
    """
}

// Returns the whole SVG file.
pub fn Sheet.finish(self, survey: Survey, view: Str, drawing: Html) -> Text {
  title = "{survey.notebook.title}: {view}"
  page: Html = """
    <svg xmlns='http://www.w3.org/2000/svg' width='{@size.x}' height='{@size.y}'
      viewBox='0 0 {@size.x} {@size.y}' font-family='Helvetica, Arial, sans-serif'>
    <title>{title}</title>
    <rect width='100%' height='100%' fill='{paper}'/>
    {drawing}
    {text(vec2(margin, 42.0), title, size: 24.0)}
    {text(vec2(margin, 62.0), report.summary(survey), colour: faint)}
    {@scale_bar()}
    </svg>

    """
  page.xml()
}
