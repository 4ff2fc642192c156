// Small caves for the tests of several modules.
import ./parser
import ./report { report }
import ./shot { Point, Reversal }
import ./survey { Survey }

pub fn survey_of(text: Str) -> Survey { Survey.of(parser.parse(text)) }

pub fn report_on(text: Str) -> Text { report(survey_of(text), lists_stations: false) }

// Returns each loop's suspects, as a line number and a reversal.
pub fn suspects_in(text: Str) -> List<List<(Size, Reversal)>> {
  survey = survey_of(text)
  survey.suspects.map(suspects => {
    suspects.map(suspect => {
      readings = survey.network.legs[suspect.step.leg].reversed_by(suspect.slip)
      (readings[0].line, suspect.slip.reversal)
    })
  })
}

// Returns the tape, compass and slope that a perfect surveyor would write.
pub fn shot_along(way: Point) -> Text {
  compass = way.x.atan2(way.y).to_degrees().floor_mod(360.0)
  "{way.length()} {compass} {way.z.atan2(way.xy().length()).to_degrees()}"
}

// With so few names, readings often make loops.
pub type Name = Int where 0 <= it < 8
pub type Tape = Int where 0 <= it <= 40
pub type Compass = Int where 0 <= it <= 360
pub type Slope = Int where -90 <= it <= 90
pub type Wall = Int where 0 <= it <= 4

pub data Row {
  from: Name,
  to: Name,
  tape: Tape,
  compass: Compass,
  slope: Slope,
  walls: [Wall?; 4]?,  // left, right, up and down
}

// Returns the exact backsight.
pub fn Row.backward(self) -> Row {
  Row { ..self, from: @to, to: @from, compass: (@compass + 180) % 360, slope: -@slope, walls: none }
}

pub fn Row.line(self, backsight: Row? = none) -> Text {
  var line = match backsight {
    none => "{@from} {@to} {@tape} {@compass} {@slope}"
    some(back) => "{@from} {@to} {@tape} {@compass}/{back.compass} {@slope}/{back.slope}"
  }

  if @walls is some(walls) {
    for wall in walls {
      line.add(if wall is some(metres) { " {metres}" } else { " -" })
    }
  }

  line
}

// A cave whose readings needn't agree at all. Station 0 is always an entrance.
pub data Tangle { other_entrances: List<(Name, i8, i8, i8)>, rows: List<Row> }

// Keeps only the first row between any two stations.
pub fn Tangle.read_once(self) -> Tangle {
  var joined = Set<(Int, Int)>()
  rows = @rows.filter(row => joined.add((min(row.from, row.to), max(row.from, row.to))))
  Tangle { ..self, rows }
}

// The ways to read a row again, with no error.
pub type Rereading = no_more | backsight | repeat | backward_at_end

// The rows take turns at the ways in `again`.
pub fn Tangle.text(self, again: [Rereading] = [:no_more]) -> Text {
  var text = "*entrance 0 0 0 0\n", fixed = Set<Int>.of([0])
  for (name, east, north, height) in @other_entrances.first_items(2) {
    if not fixed.has(name) { text.add("*entrance {name} {east} {north} {height}\n") }
    fixed.add(name)
  }

  var end = ""
  for at, row in @rows.first_items(30) {
    if row.from == row.to { continue }
    match again[at % again.size] {
      :no_more => text.add("{row.line()}\n")
      :backsight => text.add("{row.line(row.backward())}\n")
      :repeat => text.add("{row.line()}\n".repeat(2))
      :backward_at_end => {
        text.add("{row.line()}\n")
        end.add("{row.backward().line()}\n")
      }
    }
  }

  text + end
}
