// Reads a picture back as a viewer would see it, for the tests of several modules. Lengths are in
// pixels.
import vectors { vec2 }
import ./outline { Strokes }
import ./shapes { Flat, Line, Shape }

// Returns the lines in the group with this id.
pub fn strokes(file: Str, id: Str) -> Strokes {
  var found = Strokes {}
  for path in tags(text_between(file, "<g id='{id}'", "</g>"), "path") {
    lines = attribute(path, "d").lines().flat_map(stroke => {
      points = points_in(stroke.trim_prefix("M").replace("L", " "))
      List.filled_by(points.size - 1, at => Line { start: points[at], end: points[at + 1] })
    })

    if path.contains("stroke-dasharray='4 3'") {
      found.dashed.append(lines)
    } else {
      found.solid.append(lines)
    }
  }

  found
}

pub fn has_stroke(file: Str, id: Str) -> Bool { strokes(file, id) != Strokes {} }

pub data Floor { shape: Shape, fill: Text }

// Returns the floors in the order that they're painted.
pub fn floors(file: Str) -> List<Floor> {
  tags(file, "polygon").map(polygon => Floor {
    shape: Shape.around(points_in(attribute(polygon, "points"))),
    fill: attribute(polygon, "fill"),
  })
}

// Returns what's inside each opening tag of this name.
fn tags(text: Str, name: Str) -> List<Text> {
  text.split_text("<{name}").list()[1..].map(rest => copy rest.cut('>').0)
}

fn attribute(tag: Str, name: Str) -> Text { text_between(tag, " {name}='", "'") }

fn text_between(text: Str, before: Str, after: Str) -> Text {
  rest = text.cut_text(before).1 else panic("the picture has this part")
  rest.cut_text(after).0
}

fn points_in(text: Str) -> List<Flat> {
  text.words().map(word => word.to_float()).chunks(2).map(pair => {
    [some(x), some(y)] = pair else panic("a point is two numbers")
    vec2(x, y)
  })
}
