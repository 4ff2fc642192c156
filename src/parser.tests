import unicode

fn mistakes_in(text: [u8]) -> List<Text> {
  _ = parse(text) catch e {
    return e.all.map(mistake => "{mistake.line}: {mistake.message}")
  }

  []
}

const every_kind_of_line = """
  *title Otter  Pot  # a comment
  *entrance 1 100 200 -3.5
  *walls 1 1 2 - 0

  1 2 10.5 045 -5  0.5 - 2 1
  *declination -2
  *accuracy 0.02 0.5
  2 3 8 - down
  *exclude 3 4 smudged
  """

test "every kind of line is read" {
  notebook = parse(every_kind_of_line)
  expect notebook.title == "Otter Pot"
  expect notebook.stations.map(station => station.name) == ["1", "2", "3", "4"]
  expect notebook.stations[0].entrance == vec3(100.0, 200.0, -3.5)
  expect notebook.stations[0].walls == Walls { left: 1.0, right: 2.0, up: none, down: 0.0 }

  pitch = Shot {
    tape: 8.0,
    compass: none,
    slope: -90.0,
    declination: -2.0,
    accuracy: Accuracy { length: 0.02, angle: 0.5 },
  }

  expect notebook.readings == [
    Reading {
      line: 5,
      from: 0,
      to: 1,
      shot: Shot { tape: 10.5, compass: 45.0, slope: -5.0 },
      walls: Walls { left: 0.5, right: none, up: 2.0, down: 1.0 },
    },
    Reading { line: 8, from: 1, to: 2, shot: pitch },
    Reading { line: 9, from: 2, to: 3, shot: none },
  ]
}

test "any system's line endings will do" {
  end = each("\n", "\r\n", "\r")
  notebook = parse("\u{feff}*entrance 1 0 0 0{end}1\t2\t3\t-\tup{end}")
  expect notebook.readings[0].line == 2 and notebook.readings[0].shot?.slope == 90.0
}

test "only a comment can be in another encoding" {
  expect mistakes_in(concat(["# H", [0xf6], "hle\n", [0xf6], " 2 5 0 0"]))
    == ["2: the line isn't UTF-8"]
}

test "numbers are checked against their ranges" {
  expect mistakes_in("1 2 0 0 -90\n1 2 100000 360 90") == []
  expect mistakes_in("1 2 -1 0 0\n1 2 nan 0 0\n1 2 5 361 0\n1 2 5 0 91\n1 2 5 0 0 1 -1 1 1") == [
    "1: the tape must be a number from 0 to 100000, not -1",
    "2: the tape must be a number from 0 to 100000, not nan",
    "3: the compass must be a number from 0 to 360, not 361",
    "4: the slope must be a number from -90 to 90, not 91",
    "5: a wall's distance must be a number from 0 to 100000, not -1",
  ]

  expect mistakes_in("*entrance 1 1e300 0 0\n*declination 181\n*accuracy 0 1\n*accuracy 1 -1") == [
    "1: a coordinate must be a number from -100000000 to 100000000, not 1e300",
    "2: the declination must be a number from -180 to 180, not 181",
    "3: the length accuracy must be a number from 0.001 to 100, not 0",
    "4: the angle accuracy must be a number from 0 to 90, not -1",
  ]
}

test "a line that makes no sense is refused" {
  expect mistakes_in("1 2 5 0\n1 1 5 0 0\n1 2 5 - 10\n1 2\u{1b} 5 0 0") == [
    "1: expected FROM TO TAPE COMPASS SLOPE, and perhaps LEFT RIGHT UP DOWN",
    "2: the reading goes from 1 to itself",
    "3: only a vertical reading can leave out the compass",
    "4: the line has a control character",
  ]

  expect mistakes_in("entrance 1 0 0 0\n*fix 1 0 0 0\n*exclude 1\n*walls 9 1 1 1 1") == [
    "1: a command needs a star, as in *entrance",
    "2: there's no command *fix",
    "3: expected *exclude FROM TO ...",
    "4: no line above names 9",
  ]
}

test "*exclude can't be mistaken for a way to strike out another line" {
  expect mistakes_in("1 2 5 0 0\n*exclude 1 2")
    == ["2: put *exclude at the start of the reading's own line"]
}

test "an excluded reading keeps its place, but its stations are numbered last" {
  notebook = parse("*exclude 9 2 smudged\n1 2 5 0 0")
  expect notebook.stations.map(station => station.name) == ["1", "2", "9"]
  expect notebook.readings.map(reading => (reading.line, reading.from, reading.to))
    == [(1, 2, 1), (2, 0, 1)]
}

test "excluding a reading doesn't spoil its stations' *walls lines" {
  expect mistakes_in("*exclude 1 2 smudged\n*walls 1 1 1 1 1\n*walls 2 1 1 1 1") == []
}

test "a station can't be fixed twice, or have two *walls lines" {
  expect mistakes_in("*entrance 1 0 0 0\n*entrance 1 5 0 0\n*walls 1 1 1 1 1\n*walls 1 2 2 2 2")
    == ["2: 1 is already fixed", "4: 1 already has a *walls line"]
}

test "a damaged notebook is read or refused, with no panic" (position: u16, new_byte: u8?) {
  var bytes = concat([every_kind_of_line, "\n3 5 4 90/271 -5/+4\n5 6 3 - down/up\n*same 6 4"])
  at = Int(position) % bytes.size
  if new_byte is some(byte) { bytes[at] = byte } else { bytes.truncate(at) }
  _ = mistakes_in(bytes)
}

table Sample    | text: Str              | is_reading: Bool | is_mistake: Bool {
  blank         | " "                    | false            | false
  comment       | "# 1 2 5 0 0"          | false            | false
  title         | "*title 1 2 5 0"       | false            | false
  reading       | "1 2 5 0 0 # wet"      | true             | false
  with_walls    | "2 3 5 - up 1 - 1 1"   | true             | false
  excluded      | "*exclude 3 4 smudged" | true             | false
  lone_word     | "sump"                 | false            | true
  spare_word    | "1 2 5 0 0 1"          | false            | true
  spare_wall    | "1 2 5 0 0 1 1 1 1 1"  | false            | true
  bad_wall      | "1 2 5 0 0 1 1 1 x"    | false            | true
  spare_operand | "*declination 1 2"     | false            | true
  no_operand    | "*title"               | false            | true
  lone_star     | "*"                    | false            | true
}

test "no line is skipped in silence, whatever comes before it" (samples: List<Sample>) {
  // The second pass has no mistakes, so that the readings are seen too.
  for lines in [samples, samples.filter(sample => not sample.is_mistake)] {
    numbers = List<Size>.filled_by(lines.size, at => at + 1)
    wrong = numbers.filter(line => lines[line - 1].is_mistake)
    notebook = parse(lines.map(sample => sample.text).join("\n")) catch e {
      expect e.all.map(mistake => mistake.line) == wrong and not wrong.is_empty()
      continue
    }

    expect wrong.is_empty()
    expect notebook.readings.map(reading => reading.line)
      == numbers.filter(line => lines[line - 1].is_reading)
  }
}

test "a second file that's joined on with its byte-order mark goes on from the same station" {
  notebook = parse("\u{feff}1 2 5 0 0\n\u{feff}2 3 5 90 0\n3 1 7 225 0")
  expect notebook.stations.map(station => station.name) == ["1", "2", "3"]
}

table Unseen       | text: Str {
  nothing          | ""
  byte_order_mark  | "\u{feff}"
  zero_width_space | "\u{200b}"
  joiner           | "\u{200d}"
  soft_hyphen      | "\u{ad}"
}

table Gap  | text: Str {
  space    | " "
  no_break | "\u{a0}"
  padded   | "\u{a0} "
  wide     | "\u{3000}"
  hollow   | " \u{200b} "
}

// Each word has something unseen on both sides and a gap after it, and its accents may be split.
test "notebooks that look alike are read alike" (changes: [(Unseen, Unseen, Gap, Bool); 7]) {
  plain = """
    *entrance Entrée 0 0 0
    Entrée Höhle 5 0 0
    *walls Höhle 1 1 - 1
    # a comment
    *exclude Höhle Lac smudged
    *walls Lac 1 1 1 1
    Höhle Entrée 5 - down
    """
  var typed = "", count = 0
  for line in plain.lines() {
    for word in line.words() {
      (before, after, gap, is_split) = changes[count % 7]
      spelling = if is_split { unicode.nfd(word) } else { copy word }
      typed.add("{before.text}{spelling}{after.text}{gap.text}")
      count += 1
    }

    typed.add("\n")
  }

  expect parse(typed) == parse(plain)
}

test "a title keeps its joiners" {
  expect parse("\u{feff}*title a\u{200c}b").title == "a\u{200c}b"
}

test "a mistake in a reading isn't blamed on its station's *walls line too" {
  expect mistakes_in("1 2 5 400 0\n*walls 1 1 1 1 1")
    == ["1: the compass must be a number from 0 to 360, not 400"]
}

test "a refused line names its very first two words for *walls, and its stations for *same" {
  (refused, is_for_walls, is_for_same) = each(
    ("a x 5", true, true),
    ("*declination x", true, false),
    ("sump# x", true, false),
    ("a x# wet", false, true),
    ("\u{200b} a x 5", false, true),
    ("*exclude a x", false, true),
  )
  found = mistakes_in("a b 5 0 0\n{refused}\n*walls x 1 1 1 1")
  expect found.has("3: no line above names x") != is_for_walls

  joined = mistakes_in("a b 5 0 0\n{refused}\n*same b x")
  expect joined.has("3: no reading or entrance names x") != is_for_same
}

table Damage | ending: Str {
  spare_word | " 1"
  bad_number | "x"
  control    | " \u{1b}"
}

test "a damaged line is the only one that's named" {
  var lines: List<Text> = [
    "*entrance 1 0 0 0",
    "*walls 1 1 1 1 1",
    "1 2 5 0 0",
    "*walls 2 1 1 1 1",
    "3 2 5 0 0 1 1 1 1",
    "*walls 3 1 1 1 1",
  ]
  at = each(0..6)
  lines[at].add(each(Damage.all).ending)
  found = mistakes_in(lines.join("\n"))
  expect found.size == 1 and found[0].starts_with("{at + 1}: ")
}

test "shots to a wall are refused, and don't meet at a station called -" {
  expect mistakes_in("*entrance 1 0 0 0\n1 2 10 90 0\n1 - 2 0 0\n2 - 2 180 0\n")
    == ["3: a station needs a name, not -", "4: a station needs a name, not -"]
}

// Every place where a line can name a station.
table Slot      | before: Str       | after: Str        | is_checked: Bool {
  from          | ""                | " other 5 0 0"    | true
  to            | "other "          | " 5 - up - 1 - 1" | true
  entrance      | "*entrance "      | " 0 0 0"          | true
  walls         | "*walls "         | " 1 - 1 1"        | true
  same_first    | "*same "          | " other"          | true
  same_second   | "*same other "    | ""                | true
  excluded_from | "*exclude "       | " other smudged"  | false
  excluded_to   | "*exclude other " | " 5 0 0"          | false
}

fn Slot.line(self, name: Str) -> Text { "{@before}{name}{@after}\n" }

test "only an excluded reading may have - for a station, though a name may have one in it" {
  slot = each(Slot.all)
  (name, is_dash) = each(("-", true), ("\u{feff}-", true), ("-1", false), ("a-b", false))
  found = mistakes_in(Slot.excluded_to.line(name) + slot.line(name))
  expect found.join("\n")
    == if is_dash and slot.is_checked { "2: a station needs a name, not -" } else { "" }
}

test "a slip of capitals is refused, and doesn't leave a loop open" {
  found = mistakes_in("""
    *entrance A1 0 0 0
    A1 A2 10 90 0
    A2 A3 10 180 0
    A3 A4 10 270 0
    A4 a1 10 180 0
    """)
  expect found == ["5: a1 differs from A1 only in capitals"]
}

table Spelling | text: Str | station: Int {
  capital      | "Höhle"   | 0
  small        | "höhle"   | 0
  accent       | "hÖhle"   | 0
  no_accent    | "hohle"   | 1
  greek        | "ΒΥΘΟΣ"   | 2
  final_sigma  | "βυθος"   | 2
  sharp_s      | "maße"    | 3
  double_s     | "masse"   | 4
}

test "the first line to spell a station settles its capitals, unless it's excluded" (
  lines: [(Slot, Spelling); 8],
) {
  var text = "", settled = Map<Int, Spelling>(), expected = List<Text>()
  for at, (slot, spelling) in lines {
    text.add(slot.line(spelling.text))
    if not slot.is_checked { continue }
    first = settled.get_or_insert(spelling.station, spelling)
    if first != spelling {
      expected.push("{at + 1}: {spelling.text} differs from {first.text} only in capitals")
    }
  }

  expect mistakes_in(text).filter(mistake => mistake.contains("capitals")) == expected
}

test "a reading can't spell one station both ways" {
  expect mistakes_in("A1 a1 5 0 0") == ["1: a1 differs from A1 only in capitals"]
}

test "a refused line still settles its other station's capitals" {
  expect mistakes_in("A B 5 0 0\n{each("a", "-")} C 5 0 0\nB c 5 0 0")[1..]
    == ["3: c differs from C only in capitals"]
}

test "an excluded command is refused, and isn't counted as a reading" {
  expect mistakes_in("*entrance 1 0 0 0\n*exclude *entrance 2 0 0 0\n1 2 10 0 0\n")
    == ["2: *exclude is only for readings; put # before a command"]
}

test "no word that begins with a star can be excluded, whatever follows it" {
  name = each(Command.all.map(command => copy command.name) + ["fix", ""])
  expect mistakes_in("*exclude {each(Unseen.all).text}*{name}{" 1".repeat(each(0..10))}")
    == ["1: *exclude is only for readings; put # before a command"]
}

test "a backsight is a second reading the other way, with the same tape and no walls" {
  (both, first, second) = each(
    ("90/271 -5/+4", "90 -5", "271 +4"),
    ("- down/up", "- down", "- up"),
    ("-/- down/up", "- down", "- up"),
    ("- -90/down", "- down", "- down"),
    ("-/45 down/88", "- down", "45 88"),
  )
  start = "*declination 2\n*accuracy 0.02 0.5\n"
  apart = parse("{start}a b 12 {first} 1 2 3 4\nb a 12 {second}")
  expect parse("{start}a b 12 {both} 1 2 3 4")
    == Notebook { ..apart, readings: apart.readings.map(reading => Reading { ..reading, line: 3 }) }
}

test "half a backsight is refused" {
  angles = each(
    "90/270 -5",
    "90 -5/5",
    "- -5/5",
    "- down/85",
    "- 85/down",
    "90 down/up",
    "-/- down",
    "90/ -5/5",
    "90/270 /5",
    "- down/",
  )
  expect mistakes_in("*entrance a 0 0 100\na b 12 {angles}\n")
    == ["2: a backsight needs a compass and a slope"]
}

test "both halves of a backsight are checked like any reading" {
  expect mistakes_in("a b 5 361/1 0/0\na b 5 0/180 0/91\na b 5 0/1/2 0/0\na b 5 0/- 0/0") == [
    "1: the compass must be a number from 0 to 360, not 361",
    "2: the slope must be a number from -90 to 90, not 91",
    "3: the compass must be a number from 0 to 360, not 1/2",
    "4: only a vertical reading can leave out the compass",
  ]
}

test "a slash in an excluded line, or in a name, makes no second reading" {
  expect parse(
    each("*exclude a b 5 0/180 0/0", "*exclude a b 5 0/180 0", "a/1 a/2 5 0 0")
  ).readings.size == 1
}

test "joined names are one station, in the earliest place of any, wherever the line stands" {
  var lines: List<Text> = [
    "*exclude x B1 smudged",
    "A1 A2 5 0 0",
    "B2 B1 5 0 0",
    "*entrance B1 1 2 3",
  ]
  lines.insert(each(0..=4), "*same B1 A2")
  notebook = parse(lines.join("\n"))
  expect notebook.stations.map(station => station.name) == ["A1", "B1", "B2", "x"]
  expect notebook.readings.map(reading => (reading.from, reading.to)) == [(3, 1), (0, 1), (2, 1)]
  expect notebook.entrances == [1] and notebook.stations[1].entrance == vec3(1.0, 2.0, 3.0)
}

test "a *same line that makes no sense is refused" {
  (line, message) = each(
    ("*same", "expected *same STATION STATION"),
    ("*same A2", "expected *same STATION STATION"),
    ("*same A1 A2 B1", "expected *same STATION STATION"),
    ("*same A2 A2", "*same needs two different names"),
    ("*same B9 B9", "*same needs two different names"),
    ("*same A2 B9", "no reading or entrance names B9"),
    ("*same B9 A2", "no reading or entrance names B9"),
    ("*same C9 B9", "no reading or entrance names C9"),
    ("*same A2 a2", "a2 differs from A2 only in capitals"),
    ("*same - -", "a station needs a name, not -"),
    ("same A2 B1", "a command needs a star, as in *same"),
  )
  expect mistakes_in("*entrance A1 0 0 100\nA1 A2 10 90 0\n{line}\nB1 B2 8 0 -30\n")
    == ["3: {message}"]
}

test "only a reading's or an entrance's station can be joined" {
  line = each("*title x", "*walls x 1 1 1 1", "*same b x", "# x", "a b x 0 0", "*exclude a b x")
  expect mistakes_in("*same a x\na b 5 0 0\n{line}\n{line}")[0]
    == "1: no reading or entrance names x"
}

test "a refused *same line joins nothing, and is named in its turn" {
  expect mistakes_in("*title\n*same a x\na b 5 0 0\n*title\n*same x b") == [
    "1: expected *title WORDS",
    "2: no reading or entrance names x",
    "4: expected *title WORDS",
    "5: no reading or entrance names x",
  ]
}

test "a damaged line isn't blamed on a *same line too, or on the other name's *walls line" {
  damaged = each("*entrance x 0 0 0", "x y 5 0 0", "y x 5 0 0") + each(Damage.all).ending
  found = mistakes_in("*same a x\n{damaged}\n*walls a 1 1 1 1\na b 5 0 0")
  expect found.size == 1 and found[0].starts_with("2: ")
}

test "a name is joined however it's typed" {
  (unseen, gap) = (each(Unseen.all).text, each(Gap.all).text)
  notebook =
    parse("{unseen}*entrance{gap}Entre\u{301}e 0 0 0\na b 5 0 0\n*same Entrée{gap}a{unseen}")
  expect notebook.stations.map(station => station.name) == ["Entrée", "b"]
}

test "a reading between two names of one station is refused, unless it's excluded" {
  rest = "*same c a\n*same b c\nc d 5 0 0"
  expect mistakes_in("a b 0 0 0\n{rest}") == ["1: the reading goes from a to itself"]
  expect mistakes_in("*exclude a b 0 0 0\n{rest}") == []
}

test "a station can't be fixed twice, or have two *walls lines, by its two names" {
  expect mistakes_in(
    "*entrance a 0 0 0\n*entrance b {each(0, 5)} 0 0\n*walls b 1 1 1 1\n*walls a 1 1 1 1\n*same a b"
  ) == ["2: b is already fixed", "4: a already has a *walls line"]
}

test "a *walls line can use any name of a station that's named above" {
  above = each("a x 5 0 0", "*entrance a 0 0 0", "*exclude a x smudged", "*exclude x a smudged")
  notebook = parse("{above}\n*walls b 1 2 3 4\nb y 5 0 0\n*same {each("a b", "b a")}")
  reading = notebook.readings[notebook.readings.size - 1]
  expect notebook.stations[reading.from].walls
    == Walls { left: 1.0, right: 2.0, up: 3.0, down: 4.0 }
}

test "a *same line doesn't name a station for *walls, wherever it stands" {
  (above, below) = each(("*same a b", ""), ("", "*same a b"))
  expect mistakes_in("{above}\n*walls b 1 1 1 1\na x 5 0 0\nb y 5 0 0\n{below}")
    == ["2: no line above names b, and *same lines don't count"]
}

test "a reading can still start from a station called same" {
  notebook = parse("same a 5 0 0\nsame b 5 0 0 1 1 1 1")
  expect notebook.stations.map(station => station.name) == ["same", "a", "b"]
}
