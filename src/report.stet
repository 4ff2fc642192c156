// The text that the command prints.
import unicode
import ./network { Fate }
import ./survey { Survey }

pub fn report(survey: Survey, lists_stations: Bool) -> Text {
  var sections: List<Text> = [
    "{survey.notebook.title}\n{summary(survey)}\n",
    readings_section(survey),
  ]
  if lists_stations { sections.push(stations_section(survey)) }
  sections.join("\n")
}

// Rounding first keeps a tiny negative number from being written as -0.00.
fn metres(length: F64) -> Text { (length.round_to(2) + 0.0).to_fixed(2) }

pub fn summary(survey: Survey) -> Text {
  heights = survey.positions.filter_map(position => position?.z)
  (some(top), some(bottom)) = (heights.max(), heights.min())
    else return "There's no *entrance line, so no station has a position."

  length = survey.network.legs.sum(leg => leg.shot.tape)
  "{heights.size.with_noun("station", "stations")}, {metres(length)} m surveyed, {metres(top - bottom)} m from top to bottom"
}

table label(fate: Fate) -> Str {
  :used          => "used"
  :excluded      => "excluded"
  :not_connected => "not connected to an entrance"
}

fn readings_section(survey: Survey) -> Text {
  Survey { notebook, network, .. } = survey
  counts = Fate.all.map(fate => "{network.count(fate)} {label(fate)}")
  var rows = List<List<Text>>()
  for at, reading in notebook.readings {
    fate = network.fates[at]
    if fate is not :used {
      rows.push(["  line {reading.line}", notebook.ends(reading.from, reading.to), label(fate)])
    }
  }

  total = notebook.readings.size
  "Readings: {total} ({counts.join(", ")})\n{unicode.format_table(rows, [])}"
}

fn stations_section(survey: Survey) -> Text {
  var rows: List<List<Text>> = [["Station", "East", "North", "Height"]]
  for at, station in survey.notebook.stations {
    rows.push(match survey.positions[at] {
      some(point) => [station.name, metres(point.x), metres(point.y), metres(point.z)]
      none => [station.name, "-", "-", "-", "not connected"]
    })

    if station.entrance is not none { rows[at + 1].push("entrance") }
  }

  unicode.format_table(rows, [:left, :right, :right, :right])
}
