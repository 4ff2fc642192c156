// The text that the command prints.
import unicode
import ./loops { Loop }
import ./network { Fate }
import ./survey { Survey }

pub fn report(survey: Survey, lists_stations: Bool) -> Text {
  var sections: List<Text> = [
    "{survey.notebook.title}\n{summary(survey)}\n",
    readings_section(survey),
    loops_section(survey),
  ]
  if lists_stations { sections.push(stations_section(survey)) }
  sections.join("\n")
}

// Rounding first keeps a tiny negative number from being written as -0.00.
fn metres(length: F64) -> Text { (length.round_to(2) + 0.0).to_fixed(2) }

pub fn summary(survey: Survey) -> Text {
  heights = survey.positions.filter_map(position => position?.z)
  (some(top), some(bottom)) = (heights.max(), heights.min())
    else return "There's no *entrance line, so no station has a position."

  length = survey.network.legs.sum(leg => leg.shot.tape)
  "{heights.size.with_noun("station", "stations")}, {metres(length)} m surveyed, {metres(top - bottom)} m from top to bottom"
}

table label(fate: Fate) -> Str {
  :used          => "used"
  :excluded      => "excluded"
  :not_connected => "not connected to an entrance"
}

fn readings_section(survey: Survey) -> Text {
  Survey { notebook, network, .. } = survey
  counts = Fate.all.map(fate => "{network.count(fate)} {label(fate)}")
  var rows = List<List<Text>>()
  for at, reading in notebook.readings {
    fate = network.fates[at]
    if fate is not :used {
      rows.push(["  line {reading.line}", notebook.ends(reading.from, reading.to), label(fate)])
    }
  }

  total = notebook.readings.size
  "Readings: {total} ({counts.join(", ")})\n{unicode.format_table(rows, [])}"
}

fn loops_section(survey: Survey) -> Text {
  bad = survey.loops.count(found => found.misses_badly())
  var text = "Loops: {survey.loops.size} ({bad} missing badly)\n"
  for at, found in survey.loops {
    verdict = if found.misses_badly() { "MISSES BADLY" } else { "closes" }
    text.add("  Loop {at + 1} {verdict}: {metres(found.miss.length())} m out")
    text.add(" in {metres(found.length)} m, with {metres(found.allowance)} m allowed\n")
    text.add("    {route(survey, found)}\n")
  }

  text
}

fn route(survey: Survey, found: Loop) -> Text {
  legs = survey.network.legs
  start = found.steps[0].start(legs)
  stations = [start] + found.steps.map(step => step.end(legs))
  names = stations.map(at => survey.notebook.stations[at].name).join(" ")
  if stations.last() == start { names } else { "{names} (entrance to entrance)" }
}

fn stations_section(survey: Survey) -> Text {
  var rows: List<List<Text>> = [["Station", "East", "North", "Height"]]
  for at, station in survey.notebook.stations {
    rows.push(match survey.positions[at] {
      some(point) => [station.name, metres(point.x), metres(point.y), metres(point.z)]
      none => [station.name, "-", "-", "-", "not connected"]
    })

    if station.entrance is not none { rows[at + 1].push("entrance") }
  }

  unicode.format_table(rows, [:left, :right, :right, :right])
}
