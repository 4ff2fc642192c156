// The text that the command prints.
import unicode
import ./network { Fate, Network }
import ./notebook { Notebook }

pub fn report(notebook: Notebook, network: Network) -> Text {
  sections = ["{notebook.title}\n", readings_section(notebook, network)]
  sections.join("\n")
}

table label(fate: Fate) -> Str {
  :used          => "used"
  :excluded      => "excluded"
  :not_connected => "not connected to an entrance"
}

fn readings_section(notebook: Notebook, network: Network) -> Text {
  counts = Fate.all.map(fate => "{network.count(fate)} {label(fate)}")
  var rows = List<List<Text>>()
  for at, reading in notebook.readings {
    fate = network.fates[at]
    if fate is not :used {
      rows.push(["  line {reading.line}", notebook.ends(reading.from, reading.to), label(fate)])
    }
  }

  total = notebook.readings.size
  "Readings: {total} ({counts.join(", ")})\n{unicode.format_table(rows, [])}"
}
