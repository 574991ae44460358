// iCalendar's lines and text values (RFC 5545, sections 3.1 and 3.3.11).
part proofs/content_lines

const max_line_bytes = 75

spec fn is_continuation(piece: [u8]) -> Bool {
  piece.size > 0 and (piece[0] == ' ' or piece[0] == '\t')
}

// The lines that a reader makes of a file's pieces, as the RFC tells it to.
pub spec fn unfolded(pieces: [[u8]]) -> List<List<u8>> {
  claim (result.size == 0) == (pieces.size == 0)

  piece = pieces.last() else return []
  lines = unfolded(pieces[..pieces.size - 1])
  if is_continuation(piece) and lines.last() is some(line) {
    lines[..lines.size - 1] + [line + piece[1..]]
  } else {
    lines + [piece]
  }
}

// Whether a file can hold this as one line.
pub spec fn is_line(line: [u8]) -> Bool { not line.has('\n') and not is_continuation(line) }

pub spec fn are_lines(lines: [[u8]]) -> Bool {
  every line in lines { is_line(line) }
}

// Splits a line into the pieces that a file holds, never inside a character. Each piece after the
// first begins with a space, which counts toward its length.
fn fold(line: Str) -> List<Text> {
  claim every piece in result { piece.size <= 75 }
  claim unfolded(result) == [line]
  claim if is_line(line) {
    not is_continuation(result[0]) and every piece in result { not piece.bytes.has('\n') }
  }

  var pieces = List<Text>(), piece = ""
  for c in line.chars {
    invariant _rest.size <= line.size and _rest.bytes == line.bytes[line.size - _rest.size..]
    invariant unfolded(pieces + [piece]) == [line.bytes[..line.size - _rest.size]]

    invariant if is_line(line) {
      not piece.bytes.has('\n')
        and (every done in pieces { not done.bytes.has('\n') })
        and (pieces.size == 0 or not is_continuation(pieces[0]))
    }

    if piece.size + c.utf8_size() > max_line_bytes { pieces.push(replace(edit piece, " ")) }
    piece.push_char(c)
  }

  pieces + [piece]
}

spec fn with_endings(pieces: [[u8]]) -> List<u8> { pieces.flat_map(piece => piece + "\r\n") }

// Whether each of a file's lines fits in 75 bytes, has only whole characters, and ends with CR LF.
pub spec fn is_folded(file: [u8]) -> Bool {
  file == with_endings(file.line_list())
    and every piece in file.line_list() { piece.size <= 75 and is_utf8(piece) }
}

// Returns the text of a file with these lines.
pub fn write(lines: [Text]) -> Text {
  claim if are_lines(lines) {
    is_folded(result) and unfolded(result.bytes.line_list()) == lines
  }

  var text = ""
  spec var written: List<List<u8>> = []
  for at, line in lines {
    invariant text == with_endings(written)
    invariant every piece in written { piece.size <= 75 and is_utf8(piece) }
    invariant if are_lines(lines) {
      unfolded(written) == lines[..at] and every piece in written { not piece.has('\n') }
    }

    pieces = fold(line)
    for done, piece in pieces {
      invariant text == with_endings(written) + with_endings(pieces[..done])

      text.add("{piece}\r\n")
    }

    proof if are_lines(lines) { unfolded_in_parts(written, pieces) }
    spec written = written + pieces
  }

  proof if are_lines(lines) { lines_end_there(written) }
  proof first_piece_starts_line(written)

  text
}

// Returns a file's lines, unfolded.
pub fn parse(text: Str) -> List<Text> {
  claim result == unfolded(text.lines())

  var lines = List<Text>()
  pieces = text.lines()
  for piece in pieces {
    if piece.get(0) is some(' ' | '\t') and edit lines.last() is some(line) {
      line.add(piece[1..])
    } else {
      lines.push(piece)
    }
  }

  lines
}

// A text as a property's value.
pub spec fn escaped(text: [u8]) -> List<u8> {
  claim not result.has('\n')

  text.flat_map(byte => match byte {
    '\\' | ';' | ',' => ['\\', byte]
    '\n' => ['\\', 'n']
    else => [byte]
  })
}

pub fn escape(text: Str) -> Text {
  claim result == escaped(text)

  proof replacing_escapes(text)
  text.replace(`\`, `\\`).replace(";", `\;`).replace(",", `\,`).replace("\n", `\n`)
}

// Returns none if a backslash is followed by something that it can't escape.
pub fn unescape(value: Str) -> Text? {
  claim every original: Text {
    if value == escaped(original) { result == original }
  }

  var text = "", is_escaped = false
  for c in value.chars {
    invariant every original: Text {
      if value == escaped(original) { is_partway(original, text, is_escaped, _rest) }
    }

    prove every original: Text {
      if value == escaped(original) {
        if is_escaped {
          c is '\\' | ';' | ',' | 'n'
            and is_partway(
              original,
              text + if c == 'n' { "\n".bytes } else { utf8_of(Int(c)) },
              false,
              _rest,
            )
        } else if c == '\\' {
          is_partway(original, text, true, _rest)
        } else {
          is_partway(original, text + utf8_of(Int(c)), false, _rest)
        }
      }
    } by {
      first_byte_escaped(original.bytes[text.size..])
      if not is_escaped and c != '\\' {
        plain_bytes_read_back(original.bytes[text.size..], utf8_of(Int(c)), _rest)
      }
    }

    match (is_escaped, c) {
      (false, '\\') => {}
      (false, _) | (true, '\\' | ';' | ',') => text.push_char(c)
      (true, 'n' | 'N') => text.push('\n')
      (true, _) => return none
    }

    is_escaped = not is_escaped and c == '\\'
  }

  if is_escaped { none } else { text }
}
