// Splits the host's file into sections. Each starts with a keyword, and cards and patterns have
// rows below it.
import unicode

pub table Keyword | has_rows: Bool | has_names: Bool {
  balls           | false          | false
  card            | true           | true
  pattern         | true           | true
  game            | false          | true
  once            | false          | true
  finale          | false          | true
  pace            | false          | false
  check           | false          | false
  gap             | false          | false
  interval        | false          | false
  time            | false          | false
  chance          | false          | false
  start           | false          | false
}

// `line` is none if the mistake is something that the file leaves out.
pub data Mistake { line: Int?, message: Text }

pub data Row { line: Int, text: Text }

// `value` is the rest of the keyword's line.
pub data Section { line: Int, keyword: Keyword, value: Text, rows: List<Row> = [] }

pub fn Row.mistake(self, message: Str) -> Mistake { Mistake { line: @line, message } }

pub fn Section.mistake(self, message: Str) -> Mistake { Mistake { line: @line, message } }

pub fn split(text: Str) -> List<Section> {
  var sections = List<Section>()
  for index, line in text.trim_prefix("\u{feff}").lines() {
    word = first_word(line) else ""
    found = Keyword.from_name(word)
    row = Row { line: index + 1, text: without_comment(line, found?.has_names else false).trim() }
    if has_stray_break(line) {
      fail row.mistake("this line has a stray line break. Delete it, and start a new line there")
    }

    if row.text.is_empty() { continue }
    if found is some(keyword) {
      sections.push(Section { line: row.line, keyword, value: row.text.trim_prefix(word).trim() })
    } else if is_meant_as_keyword(word) {
      keywords = Keyword.all.map(keyword => keyword.name).join(", ")
      fail row.mistake("\"{word}\" isn't one of {keywords}")
    } else if edit sections.last() is some(section) and section.keyword.has_rows {
      section.rows.push(row)
    } else {
      fail row.mistake("this row doesn't follow a card or a pattern")
    }
  }

  sections
}

// A # starts a new word, as a space does. So "card#1" begins with a keyword, and "27#1" with 27.
fn first_word(text: Str) -> Str? {
  word = try text.words().first()
  word[..1 + word.bytes[1..].find_or_end('#')]
}

// The words that follow the keyword.
pub fn Section.words(self) -> List<Str> {
  var words = List<Str>(), rest = @value[..]
  while first_word(rest) is some(word) {
    words.push(word)
    rest = rest.trim_start()[word.size..]
  }

  words
}

// An editor may show such a line as two. The breaks all count as whitespace, so those that are left
// after trimming have text on both sides.
fn has_stray_break(line: Str) -> Bool {
  unicode.trim(line).chars
    .any(char => char is '\r' | '\u{b}' | '\u{c}' | '\u{85}' | '\u{2028}' | '\u{2029}')
}

// On a line that has names, a # with a digit straight after it is part of one, as in "Special #1".
fn without_comment(line: Str, has_names: Bool) -> Str {
  for at, byte in line.bytes {
    if byte != '#' { continue }
    is_in_name = has_names and line.get(at + 1) is some(next) and next.is_digit()
    if not is_in_name { return line[..at] }
  }

  line
}

// The only letters that start a row are a pattern's `x` and `or`.
fn is_meant_as_keyword(word: Str) -> Bool {
  word[0].is_letter() and word[0].lower_ascii() != 'x' and word != "or"
}

pub fn all(sections: [Section], keyword: Keyword) -> List<Section> {
  sections.filter(section => section.keyword == keyword)
}

// Finds a setting, which may be given only once.
pub fn setting(sections: [Section], keyword: Keyword) -> Section? {
  check_not_repeated(sections, keyword)
  sections.first_where(section => section.keyword == keyword)
}

pub fn check_not_repeated(sections: [Section], keyword: Keyword) {
  if all(sections, keyword).get(1) is some(again) {
    fail again.mistake("{keyword.name} is given twice")
  }
}
