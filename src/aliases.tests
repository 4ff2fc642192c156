import ./caves { Name }

fn listed(found: Map<Text, Text>) -> Text { found.map((name, main) => "{name}={main}").join(" ") }

test "two stations that are joined later take the earliest name of either" {
  pairs: List<(Text, Text)> = [("z", "b"), ("x", "y"), ("gate", "c"), ("c", "b"), ("b", "z")]
  expect listed(main_names(pairs)) == "z=z b=z x=x y=x gate=z c=z"
  expect main_names([]).is_empty()
}

// A slow model, which spreads along the pairs.
fn joined_to(name: Str, pairs: [(Text, Text)]) -> Set<Text> {
  var reached = Set<Text>.of([name])
  for _ in pairs {
    for (one, other) in pairs {
      if reached.has(one) or reached.has(other) { reached.extend([one, other]) }
    }
  }

  reached
}

test "each name is called by the earliest that it's joined to" (drawn: List<(Name, Name)>) {
  pairs = drawn.first_items(10).map(((one, other)) => ("{one}", "{other}"))
  var names = List<Text>()
  for (one, other) in pairs { names.extend([one, other]) }

  var expected = Map<Text, Text>()
  for name in names {
    joined = joined_to(name, pairs)
    expected[name] = names.filter(other => joined.has(other))[0]
  }

  expect listed(main_names(pairs)) == listed(expected)
}
