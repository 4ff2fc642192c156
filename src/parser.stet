// Reads a notebook's text. README.md describes the format.
import unicode
import vectors { vec3 }
import ./aliases
import ./line_words
import ./notebook { Notebook, Reading, Station, Walls }
import ./shot { Accuracy, Shot }

pub data Mistake { line: Size, message: Text }

// Every line that couldn't be read, so that they can all be mended at once.
pub data Mistakes { all: List<Mistake> }

type BadLine { message: Text }

// The limits on lengths are beyond any cave. They keep the arithmetic finite.
table Quantity | label: Str            | low: F64       | high: F64 {
  tape         | "the tape"            | 0.0            | 100_000.0
  compass      | "the compass"         | 0.0            | 360.0
  slope        | "the slope"           | -90.0          | 90.0
  wall         | "a wall's distance"   | 0.0            | 100_000.0
  coordinate   | "a coordinate"        | -100_000_000.0 | 100_000_000.0
  declination  | "the declination"     | -180.0         | 180.0
  length_error | "the length accuracy" | 0.001          | 100.0
  angle_error  | "the angle accuracy"  | 0.0            | 90.0
}

table Command | operands: Str {
  title       | "WORDS"
  entrance    | "STATION EAST NORTH HEIGHT"
  walls       | "STATION LEFT RIGHT UP DOWN"
  same        | "STATION STATION"
  exclude     | "FROM TO ..."
  declination | "DEGREES"
  accuracy    | "METRES DEGREES"
}

fn misused(command: Command) -> BadLine {
  BadLine { message: "expected *{command.name} {command.operands}" }
}

type Excluded { line: Size, from: Text, to: Text }
type SameLine { line: Size, one: Text, other: Text }

type Parser {
  // What each joined name's station is called. `numbers` and `mentioned` go by that.
  main_names: Map<Text, Text> = Map(),
  title: Text = "Cave survey",
  stations: List<Station> = [],
  numbers: Map<Text, Size> = Map(),
  spellings: Map<Text, Text> = Map(),  // each name as it was first written, by its folded form
  entrances: List<Size> = [],
  readings: List<Reading> = [],
  excluded: List<Excluded> = [],
  same_lines: List<SameLine> = [],
  mentioned: Set<Text> = Set(),  // the stations of lines that are excluded or refused
  declination: F64 = 0.0,
  accuracy: Accuracy = Accuracy {},
  mistakes: List<Mistake> = [],
}

pub fn parse(bytes: [u8]) -> Notebook {
  text = bytes.replace("\r\n", "\n").replace("\r", "\n")
  var parser = Parser {}
  parser.add_lines(text)

  // A *same line changes what the lines above it mean, so they're all read again.
  if not parser.same_lines.is_empty() {
    parser = Parser.joining(parser.same_lines, surveyed_names(text))
    parser.add_lines(text)
  }

  if not parser.mistakes.is_empty() {
    fail Mistakes { all: parser.mistakes.sorted_by(mistake => mistake.line) }
  }

  parser.number_excluded_readings()
  parser.add_aliases()
  Notebook {
    title: parser.title,
    stations: parser.stations,
    entrances: parser.entrances,
    readings: parser.readings,
  }
}

// Returns a new parser that has joined the names on each line, or else refused it.
fn Parser.joining(same_lines: [SameLine], surveyed: Set<Text>) -> Parser {
  var pairs = List<(Text, Text)>(), mistakes = List<Mistake>()
  for SameLine { line, one, other } in same_lines {
    if [one, other].first_where(name => not surveyed.has(name)) is some(unknown) {
      mistakes.push(Mistake { line, message: "no reading or entrance names {unknown}" })
    } else {
      pairs.push((one, other))
    }
  }

  Parser { main_names: aliases.main_names(pairs), mistakes }
}

// Returns the names in readings and *entrance lines. Those that are refused count too, so that a
// *same line isn't blamed for their mistakes.
fn surveyed_names(text: [u8]) -> Set<Text> {
  var names = Set<Text>()
  for line in text.split('\n') {
    words = line_words.of(line)
    match words {
      ["*entrance", name, ..] => names.add(name)
      ["*exclude", ..] => names.extend(words[1..].first_items(2))
      [first, ..] if not first.starts_with("*") => names.extend(words.first_items(2))
      else => {}
    }
  }

  names
}

fn Parser.add_lines(edit self, text: [u8]) {
  for index, line in text.split('\n').list() {
    @add_line(index + 1, line) catch bad {
      @mistakes.push(Mistake { line: index + 1, message: bad.message })

      // The line may still name stations, so a *walls line below it isn't at fault. Since it made
      // no sense, this is only a guess at which words those are.
      for word in line_words.very_first_two(line) { @mention(word) }
    }
  }
}

fn Parser.add_line(edit self, line: Size, bytes: [u8]) {
  if line_words.fault(bytes) is some(message) { fail BadLine { message } }

  words = line_words.of(bytes)
  first = words.first() else return
  name = first.strip_prefix("*") else return @add_reading(line, words)
  command = Command.from_name(name) else fail BadLine { message: "there's no command {first}" }
  operands = words[1..]
  match command {
    :title => @set_title(line_words.as_typed(bytes)[1..])
    :entrance => @add_entrance(operands)
    :walls => @add_walls(operands)
    :same => @add_same_line(line, operands)
    :exclude => @add_excluded(line, operands)
    :declination => @set_declination(operands)
    :accuracy => @set_accuracy(operands)
  }
}

fn Parser.set_title(edit self, operands: [Text]) {
  if operands.is_empty() { fail misused(:title) }
  @title = operands.join(" ")
}

fn Parser.add_entrance(edit self, operands: [Text]) {
  @check_names(operands.first_items(1))
  [name, east, north, height] = operands else fail misused(:entrance)
  at = @station(name)
  if @stations[at].entrance is not none { fail BadLine { message: "{name} is already fixed" } }
  @stations[at].entrance =
    vec3(number(east, :coordinate), number(north, :coordinate), number(height, :coordinate))
  @entrances.push(at)
}

fn Parser.add_walls(edit self, operands: [Text]) {
  @check_names(operands.first_items(1))
  [name, _, _, _, _] = operands else fail misused(:walls)
  if not @is_named_above(name) {
    but = if @main_names.has(name) { ", and *same lines don't count" } else { "" }
    fail BadLine { message: "no line above names {name}{but}" }
  }

  edit station = @stations[@station(name)]
  if station.walls is not none { fail BadLine { message: "{name} already has a *walls line" } }
  station.walls = parse_walls(operands[1..])
}

fn Parser.add_same_line(edit self, line: Size, operands: [Text]) {
  @check_names(operands.first_items(2))
  [one, other] = operands else fail misused(:same)
  if one == other { fail BadLine { message: "*same needs two different names" } }
  @same_lines.push(SameLine { line, one, other })
}

// Only the stations are read, since the reading may have been excluded for being illegible.
fn Parser.add_excluded(edit self, line: Size, operands: [Text]) {
  if operands is [first, ..] and first.starts_with("*") {
    fail BadLine { message: "*exclude is only for readings; put # before a command" }
  }

  // Taking this as a new reading would leave the one that was meant in the map.
  if operands.size == 2 {
    fail BadLine { message: "put *exclude at the start of the reading's own line" }
  }

  [from, to, ..] = operands else fail misused(:exclude)
  @excluded.push(Excluded { line, from, to })
  @mention(from)
  @mention(to)
}

fn Parser.set_declination(edit self, operands: [Text]) {
  [degrees] = operands else fail misused(:declination)
  @declination = number(degrees, :declination)
}

fn Parser.set_accuracy(edit self, operands: [Text]) {
  [length, angle] = operands else fail misused(:accuracy)
  @accuracy = Accuracy { length: number(length, :length_error), angle: number(angle, :angle_error) }
}

fn Parser.add_reading(edit self, line: Size, words: [Text]) {
  // Without its star, "entrance A1 0 0 0" would pass for a reading. "same A1 B1" wouldn't, and
  // older notebooks may have a station called same.
  if Command.from_name(words[0]) is some(command) and (command is not :same or words.size == 3) {
    fail BadLine { message: "a command needs a star, as in *{words[0]}" }
  }

  @check_names(words.first_items(2))
  if words.size != 5 and words.size != 9 {
    fail BadLine { message: "expected FROM TO TAPE COMPASS SLOPE, and perhaps LEFT RIGHT UP DOWN" }
  }

  if @main_name(words[0]) == @main_name(words[1]) {
    fail BadLine { message: "the reading goes from {words[0]} to itself" }
  }

  // If both sights have a mistake, it's the backsight's that's named.
  (foresight, backsight) = sights(words[3], words[4])
  back: Shot? = if backsight is some(sight) { @shot(words[2], sight) } else { none }
  shot = @shot(words[2], foresight)
  walls: Walls? = if words.size == 9 { parse_walls(words[5..]) } else { none }
  (from, to) = (@station(words[0]), @station(words[1]))
  @readings.push(Reading { line, from, to, shot, walls })
  if back is not none {
    @readings.push(Reading { line, from: to, to: from, shot: back })
  }
}

// A compass and a slope, as they're written.
type Sight { compass: Str, slope: Str }

// Returns the sight before the slashes, and the backsight after them if there is one.
fn sights(compasses: Str, slopes: Str) -> (Sight, Sight?) {
  (compass, back_compass) = compasses.cut('/')
  (slope, back_slope) = slopes.cut('/')
  backsight: Sight? = match (back_compass, back_slope) {
    (none, none) => none
    (some(bearing), some(rise)) if not [compass, slope, bearing, rise].has("") => {
      Sight { compass: bearing, slope: rise }
    }
    (none, some(rise)) if compass == "-" and is_vertical(slope) and is_vertical(rise) => {
      Sight { compass, slope: rise }
    }
    else => fail BadLine { message: "a backsight needs a compass and a slope" }
  }

  (Sight { compass, slope }, backsight)
}

fn Parser.shot(self, tape: Str, sight: Sight) -> Shot {
  shot = Shot {
    tape: number(tape, :tape),
    compass: optional_number(sight.compass, :compass),
    slope: parse_slope(sight.slope),
    declination: @declination,
    accuracy: @accuracy,
  }

  if shot.compass is none and not shot.is_vertical() {
    fail BadLine { message: "only a vertical reading can leave out the compass" }
  }

  shot
}

// The first line to name a station settles its capitals, even if that line is refused.
fn Parser.check_names(edit self, names: [Text]) {
  settled = names.map(name => copy @spellings.get_or_insert(unicode.fold_simple(name), name))

  // Other programs write this for the far end of every shot to a wall.
  if names.has("-") { fail BadLine { message: "a station needs a name, not -" } }
  for at, name in names {
    if name != settled[at] {
      fail BadLine { message: "{name} differs from {settled[at]} only in capitals" }
    }
  }
}

// This comes last so that an excluded reading can't change any other station's number. The numbers
// decide which entrance the side view starts from, and which labels get room.
fn Parser.number_excluded_readings(edit self) {
  for Excluded { line, from, to } in replace(edit @excluded, []) {
    @readings.push(Reading { line, from: @station(from), to: @station(to), shot: none })
  }

  @readings.sort_by_int(reading => reading.line)
}

fn Parser.add_aliases(edit self) {
  for name, main_name in @main_names {
    if name != main_name { @stations[@numbers[main_name]].aliases.push(name) }
  }
}

fn Parser.main_name(self, name: Str) -> Text { @main_names.get(name) else name }

// Lets a *walls line below use the name, without giving its station a number.
fn Parser.mention(edit self, name: Str) { @mentioned.add(@main_name(name)) }

fn Parser.is_named_above(self, name: Str) -> Bool {
  main_name = @main_name(name)
  @numbers.has(main_name) or @mentioned.has(main_name)
}

// Returns the station's number, and adds it if it's new.
fn Parser.station(edit self, name: Str) -> Size {
  main_name = @main_name(name)
  if @numbers.get(main_name) is some(known) { return known }
  @numbers[main_name] = @stations.size
  @stations.push(Station { name: main_name })
  @stations.size - 1
}

fn parse_slope(word: Str) -> F64 {
  match word {
    "up" => 90.0
    "down" => -90.0
    else => number(word, :slope)
  }
}

fn is_vertical(slope: Str) -> Bool {
  (parse_slope(slope).abs() == 90.0) catch _ { false }
}

fn parse_walls(words: [Text]) -> Walls {
  require words.size == 4

  Walls {
    left: optional_number(words[0], :wall),
    right: optional_number(words[1], :wall),
    up: optional_number(words[2], :wall),
    down: optional_number(words[3], :wall),
  }
}

fn optional_number(word: Str, quantity: Quantity) -> F64? {
  if word == "-" { none } else { number(word, quantity) }
}

fn number(word: Str, quantity: Quantity) -> F64 {
  if word.to_float() is some(value) and quantity.low <= value <= quantity.high { return value }
  fail BadLine {
    message: "{quantity.label} must be a number from {quantity.low} to {quantity.high}, not {word}",
  }
}
