// Splits one line of a notebook into words.
import unicode

// Returns the words before any comment, in the form in which they're compared. A line that has a
// fault still has words.
pub fn of(line: [u8]) -> List<Text> {
  visible_words(before_comment(line).utf8_lossy()).map(as_seen)
}

// Returns the same words with their invisible characters, which some scripts need in a title.
pub fn as_typed(line: [u8]) -> List<Text> {
  visible_words(before_comment(line).utf8_lossy()).map(word => copy word)
}

// Returns the first two words of the whole line. Unlike `of`, this doesn't stop at a #, and counts
// a word that's wholly invisible. That decides which *walls lines are refused after a refused line.
pub fn very_first_two(line: [u8]) -> List<Text> {
  unicode.words(line.utf8_lossy()).first_items(2).map(as_seen)
}

// Returns what's wrong with the line's characters, if anything is. A comment can hold any bytes.
pub fn fault(line: [u8]) -> Text? {
  text = before_comment(line).utf8() else return "the line isn't UTF-8"
  if text.words().any(word => word.chars.any(c => c.is_unsafe_to_print())) {
    return "the line has a control character"
  }

  none
}

fn before_comment(line: [u8]) -> [u8] { line.cut('#').0 }

fn visible_words(text: Str) -> List<Str> {
  unicode.words(text).filter(word => not word.chars.all(unicode.is_default_ignorable))
}

// Drops what can't be seen, such as a byte-order mark, and joins accents to their letters, so that
// one station can't be taken for two.
fn as_seen(word: Str) -> Text {
  if word.is_ascii() { return word }

  var visible = ""
  for c in word.chars {
    if not unicode.is_default_ignorable(c) { visible.push_char(c) }
  }

  unicode.nfc(visible)
}
