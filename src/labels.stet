// Finds room on the page for the stations' names, and for other words that belong at a point.
import markup
import vectors { vec2 }
import ./shapes { Bounds, Flat }
import ./sheet { Sheet, green, ink, red }

// Where labels compete for room, the kinds that come first here get it.
pub table Kind | colour: Str {
  entrance     | green
  suspect      | red
  note         | ink
  station      | ink
}

pub data Label { at: Flat, words: Text, kind: Kind }

const label_size: F64 = 10.0

// Each label takes the first corner of its point that's free, and is left out if none is.
pub fn draw(page: Sheet, wanted: [Label]) -> List<Html> {
  var taken = Set<(Int, Int)>(), drawn = List<Html>()
  for label in wanted.sorted_by(label => Int(label.kind)) {
    at = page.place(label.at)
    width = 0.62 * label_size * F64(label.words.char_count())
    gap = if label.kind is :entrance { 7.0 } else { 4.0 }
    (left, right, above, below) = (-gap - width, gap, -4.0, 4.0 + label_size)
    for (x, y) in [(right, above), (right, below), (left, above), (left, below)] {
      start = at + vec2(x, y)
      needed = cells(Bounds { low: start - vec2(0.0, label_size), high: start + vec2(width, 0.0) })
      if start.x < 0.0 or start.x + width > page.size.x or needed.any(cell => taken.has(cell)) {
        continue
      }

      taken.extend(needed)
      drawn.push(sheet.text(start, label.words, label_size, label.kind.colour))
      break
    }
  }

  drawn
}

// Returns the squares of a coarse grid that the box touches.
fn cells(bounds: Bounds) -> List<(Int, Int)> {
  var found = List<(Int, Int)>()
  for x in cell(bounds.low.x)..=cell(bounds.high.x) {
    for y in cell(bounds.low.y)..=cell(bounds.high.y) { found.push((x, y)) }
  }

  found
}

fn cell(length: F64) -> Int {
  (length / 5.0).floor().to_int() else panic("the page is finite")
}
