// The text that the command prints.
import unicode
import ./disagreements { LegSuspect }
import ./leg { Leg, Slip, UsedReading }
import ./loop_effect { LoopEffect }
import ./loops { Loop }
import ./network { Fate }
import ./shot { Reversal, Shot }
import ./survey { Survey }
import ./suspects { Suspect }

pub fn report(survey: Survey, lists_stations: Bool) -> Text {
  var sections: List<Text> = [
    "{survey.notebook.title}\n{summary(survey)}\n",
    readings_section(survey),
  ]
  if legs_section(survey) is some(section) { sections.push(section) }
  sections.push(loops_section(survey))
  if lists_stations { sections.push(stations_section(survey)) }
  sections.join("\n")
}

// Rounding first keeps a tiny negative number from being written as -0.00.
fn metres(length: F64) -> Text { (length.round_to(2) + 0.0).to_fixed(2) }

pub fn summary(survey: Survey) -> Text {
  (bottom, top) =
    survey.height_range() else return "There's no *entrance line, so no station has a position."

  stations =
    survey.positions.count(position => position is not none).with_noun("station", "stations")
  length = survey.network.legs.sum(leg => leg.length)
  "{stations}, {metres(length)} m surveyed, {metres(top - bottom)} m from top to bottom"
}

table label(fate: Fate) -> Str {
  :used          => "used"
  :excluded      => "excluded"
  :not_connected => "not connected to an entrance"
}

fn readings_section(survey: Survey) -> Text {
  Survey { notebook, network, .. } = survey
  counts = Fate.all.map(fate => "{network.count(fate)} {label(fate)}")
  var rows = List<List<Text>>()
  for at, reading in notebook.readings {
    fate = network.fates[at]
    if fate is not :used {
      rows.push(["  line {reading.line}", notebook.ends(reading.from, reading.to), label(fate)])
    }
  }

  total = notebook.readings.size
  "Readings: {total} ({counts.join(", ")})\n{unicode.format_table(rows, [])}"
}

// Returns none if no leg has several readings.
fn legs_section(survey: Survey) -> Text? {
  legs = survey.network.legs
  repeated = legs.count(leg => leg.readings.size > 1)
  if repeated == 0 { return none }

  var text =
    "Legs read more than once: {repeated} ({legs.count(leg => leg.disagrees())} disagreeing)\n"
  for at, leg in legs {
    gap = leg.worst_gap else continue
    text.add("  {survey.notebook.ends(leg.from, leg.to)} DISAGREES on {lines_of(leg.readings)}:")
    text.add(" {metres(gap.width)} m apart, with {metres(gap.allowance)} m allowed\n")
    text.add(
      suspects_table(survey.leg_suspects[at].map(suspect => leg_suspect_row(survey, leg, suspect)))
    )
  }

  text
}

fn loops_section(survey: Survey) -> Text {
  bad = survey.loops.count(found => found.misses_badly())
  var text = "Loops: {survey.loops.size} ({bad} missing badly)\n"
  for at, found in survey.loops {
    verdict = if found.misses_badly() { "MISSES BADLY" } else { "closes" }
    text.add("  Loop {at + 1} {verdict}: {metres(found.miss.length())} m out")
    text.add(" in {metres(found.length)} m, with {metres(found.allowance)} m allowed\n")
    text.add("    {route(survey, found)}\n")
    if found.misses_badly() {
      text.add(
        suspects_table(survey.suspects[at].map(suspect => loop_suspect_row(survey, suspect)))
      )
    }
  }

  if bad > 0 or survey.network.legs.any(leg => leg.disagrees()) {
    text.add("Nothing was corrected. Check the readings, and mend or *exclude the wrong one.\n")
  }

  text
}

fn suspects_table(rows: [List<Text>]) -> Text {
  if rows.is_empty() { return "    No one reversed reading would explain it.\n" }
  "    One reversed reading would explain it. The likeliest is first:\n{unicode.format_table(rows, [])}"
}

fn leg_suspect_row(survey: Survey, leg: Leg, suspect: LegSuspect) -> List<Text> {
  credit = suspect.effect.closes.first().map(bad => "closes loop {bad + 1}")
  slip_row(survey, leg, suspect.slip, outcome(suspect.gap_left, credit, suspect.effect))
}

// It's listed under a loop that it closes, so that's only worth saying if it closes others too.
fn loop_suspect_row(survey: Survey, suspect: Suspect) -> List<Text> {
  count = suspect.effect.closes.size
  credit: Text? = if count > 1 { "explains {count} loops" } else { none }
  leg = survey.network.legs[suspect.step.leg]
  slip_row(survey, leg, suspect.slip, outcome(suspect.miss_left, credit, suspect.effect))
}

// Says how many metres a reversal would leave, and what speaks for it and against it.
fn outcome(left: F64, credit: Text?, effect: LoopEffect) -> Text {
  var text = "leaves {metres(left)} m"
  if credit is some(words) { text.add(", and {words}") }
  if effect.spoils.first() is some(good) { text.add(", but would spoil loop {good + 1}") }
  text
}

fn slip_row(survey: Survey, leg: Leg, slip: Slip, verdict: Str) -> List<Text> {
  readings = leg.reversed_by(slip)
  UsedReading { from, to, shot, .. } = readings[0]
  change: Text = if readings.size == 1 {
    change_to(shot, slip.reversal)
  } else {
    joint_change(slip.reversal)
  }

  ["      {lines_of(readings)}", survey.notebook.ends(from, to), change, verdict]
}

fn lines_of(readings: [UsedReading]) -> Text {
  var lines = readings.map(reading => "{reading.line}")
  lines.dedup()
  "{if lines.size == 1 { "line" } else { "lines" }} {lines.join(", ")}"
}

fn change_to(shot: Shot, reversal: Reversal) -> Text {
  reversed = shot.reversed(reversal)
  match reversal {
    :compass => {
      (some(written), some(other)) =
        (shot.compass, reversed.compass) else panic("a reversed compass has a bearing")
      "compass {other.round_to(4)}, not {written}"
    }
    :slope => "slope {reversed.slope}, not {shot.slope}"
    :stations => "stations swapped"
  }
}

table joint_change(reversal: Reversal) -> Str {
  :compass  => "compasses reversed"
  :slope    => "slopes reversed"
  :stations => "stations swapped"
}

fn route(survey: Survey, found: Loop) -> Text {
  legs = survey.network.legs
  start = found.steps[0].start(legs)
  stations = [start] + found.steps.map(step => step.end(legs))
  names = stations.map(at => survey.notebook.stations[at].name).join(" ")
  if stations.last() == start { names } else { "{names} (entrance to entrance)" }
}

fn stations_section(survey: Survey) -> Text {
  var rows: List<List<Text>> = [["Station", "East", "North", "Height"]]
  for at, station in survey.notebook.stations {
    var row: List<Text> = [station.name], notes = List<Text>()
    match survey.positions[at] {
      some(point) => row.extend([point.x, point.y, point.z].map(metres))
      none => {
        row.extend(["-", "-", "-"])
        notes.push("not connected")
      }
    }

    if station.entrance is not none { notes.push("entrance") }
    if not station.aliases.is_empty() { notes.push("also {station.aliases.join(", ")}") }
    if not notes.is_empty() { row.push(notes.join(", ")) }
    rows.push(row)
  }

  unicode.format_table(rows, [:left, :right, :right, :right])
}
