// The layout that workbooks and orders share: a keyword and a value on each line. Indentation is
// only for the reader's eye.
import unicode

// `number` counts from 1.
pub data Line { number: Int, keyword: Text, value: Text }

// A heading, and the lines up to the next one.
pub data Block { heading: Line, body: List<Line> }

// Something in a file that the tailor has to correct.
pub data Mistake { line: Int, message: Text }

pub fn Line.mistake(self, message: Str) -> Mistake { Mistake { line: @number, message } }

pub fn Line.malformed(self, example: Str) -> Mistake {
  @mistake("expected a line such as '{@keyword} {example}'")
}

pub fn Line.misplaced(self, allowed: Str) -> Mistake {
  @mistake("expected {allowed} here, but found '{@keyword}'")
}

// The parts of the value between commas.
pub fn Line.fields(self) -> List<Text> { @value.split(',').map(field => "{unicode.trim(field)}") }

pub fn Line.name(self) -> Text {
  if @value.is_empty() { fail @mistake("expected a name after '{@keyword}'") }
  @value
}

// Leaves out blank lines and comments, and makes each run of spaces a single one.
pub fn split(text: Str) -> List<Line> {
  var found = List<Line>()
  for index, raw in text.trim_prefix("\u{FEFF}").lines() {
    if unicode.trim(raw).char_list().any(is_line_break) {
      fail Mistake { line: index + 1, message: "expected a Unix or Windows line ending" }
    }

    content = unicode.trim(raw).words().list().join(" ")
    if content.is_empty() or content.starts_with("#") { continue }
    (keyword, value) = content.cut(' ')
    line = Line { number: index + 1, keyword: keyword.lower_ascii(), value: value else "" }
    if content.char_list().any(char => char.is_unsafe_to_print()) {
      fail line.mistake("the line has a control character")
    }

    found.push(line)
  }

  found
}

// An editor may start a new line at any of these, so what follows mustn't pass for part of a
// comment.
fn is_line_break(char: Char) -> Bool {
  char is '\r' | '\u{b}' | '\u{c}' | '\u{85}' | '\u{2028}' | '\u{2029}'
}

// Returns the lines before the first heading, and then the blocks.
pub fn group(all: [Line], headings: [Str]) -> (List<Line>, List<Block>) {
  var leading = List<Line>(), blocks = List<Block>()
  for line in all {
    if headings.has(line.keyword) {
      blocks.push(Block { heading: line, body: [] })
    } else if blocks.is_empty() {
      leading.push(line)
    } else {
      blocks[blocks.size - 1].body.push(line)
    }
  }

  (leading, blocks)
}
