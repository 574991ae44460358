// iCalendar's lines and text values (RFC 5545, sections 3.1 and 3.3.11).

const max_line_bytes = 75

// Splits a line into the pieces that a file holds, never inside a character. Each piece after the
// first begins with a space, which counts toward its length.
fn fold(line: Str) -> List<Text> {
  claim every piece in result { piece.size <= 75 }

  var pieces = List<Text>(), piece = ""
  for c in line.chars {
    if piece.size + c.utf8_size() > max_line_bytes { pieces.push(replace(edit piece, " ")) }
    piece.push_char(c)
  }

  pieces + [piece]
}

// Returns the text of a file with these lines.
pub fn write(lines: [Text]) -> Text {
  var text = ""
  for line in lines {
    for piece in fold(line) { text.add("{piece}\r\n") }
  }

  text
}

// Returns a file's lines, unfolded.
pub fn parse(text: Str) -> List<Text> {
  var lines = List<Text>()
  for piece in text.lines() {
    if piece.get(0) is some(' ' | '\t') and edit lines.last() is some(line) {
      line.add(piece[1..])
    } else {
      lines.push(piece)
    }
  }

  lines
}

pub fn escape(text: Str) -> Text {
  text.replace(`\`, `\\`).replace(";", `\;`).replace(",", `\,`).replace("\n", `\n`)
}

// Returns none if a backslash is followed by something that it can't escape.
pub fn unescape(value: Str) -> Text? {
  var text = "", is_escaped = false
  for c in value.chars {
    match (is_escaped, c) {
      (false, '\\') => {}
      (false, _) | (true, '\\' | ';' | ',') => text.push_char(c)
      (true, 'n' | 'N') => text.push('\n')
      (true, _) => return none
    }

    is_escaped = not is_escaped and c == '\\'
  }

  if is_escaped { none } else { text }
}
