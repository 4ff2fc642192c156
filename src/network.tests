import ./caves { Tangle }
import ./notebook { Walls }
import ./parser

fn fates_in(text: Str) -> List<Fate> { link(parser.parse(text)).fates }

test "readings are linked whatever their order and direction" {
  expect fates_in("3 4 5 0 0\n3 2 5 0 0\n1 2 5 0 0\n*entrance 1 0 0 0") == [:used, :used, :used]
}

test "an excluded reading cuts off what lies beyond it" {
  expect fates_in("*entrance 1 0 0 0\n1 2 5 0 0\n*exclude 2 3 5 0 0\n3 4 5 0 0\n*exclude 4 5 5 0 0")
    == [:used, :excluded, :not_connected, :excluded]
}

test "with no entrance, nothing is connected" {
  expect fates_in("1 2 5 0 0") == [:not_connected]
  expect fates_in("") == []
}

type Name = Int where 0 <= it < 8

test "the used readings are those that a flood from the entrances reaches" (
  entrances: Set<Name>,
  drawn: List<(Name, Name, Bool)>,
) {
  readings = drawn.filter(((from, to, _)) => from != to)
  var text = ""
  for (from, to, is_excluded) in readings {
    text.add("{if is_excluded { "*exclude " } else { "" }}{from} {to} 5 0 0\n")
  }

  for name in entrances { text.add("*entrance {name} 0 0 0\n") }

  var flooded = copy entrances
  for _ in 0..8 {
    for (from, to, is_excluded) in readings {
      if not is_excluded and (flooded.has(from) or flooded.has(to)) { flooded.extend([from, to]) }
    }
  }

  var lines = List<Size>()
  for at, (from, _, is_excluded) in readings {
    if not is_excluded and flooded.has(from) { lines.push(at + 1) }
  }

  expect link(parser.parse(text)).used.map(reading => reading.line) == lines
}

// The claims on `link` start from a Notebook. This starts from its text.
test "each used reading can be written out again as the line that it came from" (tangle: Tangle) {
  text = tangle.text()
  notebook = parser.parse(text)
  for UsedReading { line, from, to, shot, walls } in link(notebook).used {
    var numbers: List<F64?> = [shot.tape, shot.compass, shot.slope]
    if walls is some(Walls { left, right, up, down }) { numbers.extend([left, right, up, down]) }

    var written = "{notebook.stations[from].name} {notebook.stations[to].name}"
    for number in numbers {
      written.add(if number is some(value) { " {value}" } else { " -" })
    }

    expect written == text.lines()[line - 1]
  }
}
