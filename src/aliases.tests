import ./caves { Name, Row, Tangle, survey_of }
import ./plan
import ./report { report }
import ./side

fn listed(found: Map<Text, Text>) -> Text { found.map((name, main) => "{name}={main}").join(" ") }

test "two stations that are joined later take the earliest name of either" {
  pairs: List<(Text, Text)> = [("z", "b"), ("x", "y"), ("gate", "c"), ("c", "b"), ("b", "z")]
  expect listed(main_names(pairs)) == "z=z b=z x=x y=x gate=z c=z"
  expect main_names([]).is_empty()
}

// A slow model, which spreads along the pairs.
fn joined_to(name: Str, pairs: [(Text, Text)]) -> Set<Text> {
  var reached = Set<Text>.of([name])
  for _ in pairs {
    for (one, other) in pairs {
      if reached.has(one) or reached.has(other) { reached.extend([one, other]) }
    }
  }

  reached
}

test "each name is called by the earliest that it's joined to" (drawn: List<(Name, Name)>) {
  pairs = drawn.first_items(10).map(((one, other)) => ("{one}", "{other}"))
  var names = List<Text>()
  for (one, other) in pairs { names.extend([one, other]) }

  var expected = Map<Text, Text>()
  for name in names {
    joined = joined_to(name, pairs)
    expected[name] = names.filter(other => joined.has(other))[0]
  }

  expect listed(main_names(pairs)) == listed(expected)
}

// Station 3 can be written as 3, 3a or 3b.
table Trip | suffix: Str {
  first    | ""
  second   | "a"
  third    | "b"
}

fn name_columns(first_word: Str) -> List<Size> {
  match first_word {
    "*exclude" => [1, 2]
    "*entrance" | "*walls" => [1]
    else => [0, 1]
  }
}

// A tangle as several trips would write it, with an excluded reading and a *walls line.
data Trips { tangle: Tangle, excluded: Row, turns: [Trip; 7], shuffle: [u8; 11] }

fn Trips.with_one_name(self) -> Text {
  "*exclude {@excluded.line()}\n{@tangle.text([:no_more, :backsight])}*walls 0 3 1 2 1"
}

// Returns the notebook's lines with the stations renamed, and the *same lines that undo that.
fn Trips.with_many_names(self) -> (List<Text>, List<Text>) {
  var lines = List<Text>(), same_lines = List<Text>(), latest = Map<Text, Text>(), count = 0
  for line in @with_one_name().lines() {
    var words = line.words().map(word => copy word)
    for at in name_columns(words[0]) {
      // A name that's only on a *walls line can't be joined.
      name = if words[0] == "*walls" {
        copy latest[words[at]]
      } else {
        "{words[at]}{@turns[count % 7].suffix}"
      }

      if latest.get(words[at]) is some(last) and last != name {
        same_lines.push(if count % 3 == 0 { "*same {name} {last}" } else { "*same {last} {name}" })
      }

      latest[words[at]] = name
      words[at] = name
      count += 1
    }

    lines.push(words.join(" "))
  }

  (lines, same_lines)
}

fn Trips.with_same_lines_anywhere(self) -> Text {
  (renamed, same_lines) = @with_many_names()
  var lines = renamed
  for at, line in same_lines {
    lines.insert(Int(@shuffle[at % 11]) % (lines.size + 1), line)
  }

  lines.join("\n")
}

test "joined names are exactly where one name would be, wherever the *same lines are" (
  trips: Trips,
) {
  joined = survey_of(trips.with_same_lines_anywhere())
  expect joined.positions == survey_of(trips.with_one_name()).positions
}

// Renames each station on every line, as a surveyor would have to without *same.
fn renamed_by_hand(text: Str) -> Text {
  var first_names = Map<u8, Text>()
  for line in text.lines() {
    if line.strip_prefix("*same") is some(names) {
      for name in names.words() { _ = first_names.get_or_insert(name[0], name) }
    }
  }

  text.lines()
    .map(line => {
      var words = line.words().map(word => copy word)
      if words[0] == "*same" { return "" }
      for at in name_columns(words[0]) {
        if first_names.get(words[at][0]) is some(name) { words[at] = name }
      }

      words.join(" ")
    })
    .join("\n")
}

test "the report and both pictures are as if the stations were renamed by hand" (trips: Trips) {
  text = trips.with_same_lines_anywhere()
  (joined, renamed) = (survey_of(text), survey_of(renamed_by_hand(text)))
  expect report(joined, lists_stations: false) == report(renamed, lists_stations: false)
  expect plan.svg(joined) == plan.svg(renamed)
  expect side.svg(joined) == side.svg(renamed)
}
