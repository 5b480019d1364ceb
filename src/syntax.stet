// What the cable list, the scenes and the sheet have in common: lines, headings, lists of names and
// levels.
import unicode
import ./scenes { Decibels, Level }

pub data Mistake { line: Int, message: Text }
pub data Line { number: Int, text: Str }

// The lines that say something. A comment takes a whole line, so that "Mic #2" can be a name.
pub fn read_lines(file: Str) -> List<Line> {
  var lines = List<Line>()
  for index, raw in file.trim_prefix("\u{feff}").lines() {
    line = Line { number: index + 1, text: unicode.trim(raw) }

    // Comments are tested too, since an editor may show a stray CR as the start of a new line.
    if raw.chars.any(c => c != '\t' and c.is_unsafe_to_print()) {
      fail line.mistake("this line has a hidden control character, so please type it again")
    }

    if not line.text.is_empty() and not line.text.starts_with("#") { lines.push(line) }
  }

  lines
}

// Two spellings of a name or a keyword are the same if they only differ in case and spacing.
pub fn key(name: Str) -> Text { unicode.name_key(unicode.words(name).join(" ")) }

pub fn Line.mistake(self, take message: Text) -> Mistake { Mistake { line: @number, message } }

// What is between the brackets, if this is a heading such as "[Ch 1]".
pub fn Line.heading(self) -> Str? {
  unicode.trim(try (try @text.strip_prefix("[")).strip_suffix("]"))
}

// Splits a text such as "fader: -5" at its colon.
pub fn split_setting(text: Str) -> (Str, Str)? {
  (label, value) = text.cut(':')
  (unicode.trim(label), unicode.trim(try value))
}

// Splits a list from this line at its commas. There is always at least one item.
pub fn Line.items(self, list: Str) -> List<Text> {
  var items = List<Text>()
  for item in list.split(',') {
    words = unicode.words(item)
    if words.is_empty() { fail @mistake("a name is missing") }
    items.push(words.join(" "))
  }

  items
}

pub fn read_level(text: Str) -> Level? {
  word = key(text)
  number = word.trim_suffix("db").trim()
  if word == "off" or number == "-inf" { return :off }

  // `Decibels.read` allows an exponent, and would take a mistyped "-5e0" for -5.
  if number.bytes.any(byte => byte.is_letter()) { return none }
  :at(try Decibels.read(number))
}
