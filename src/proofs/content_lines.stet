// The lemmas behind the claims on folding and escaping.
part of content_lines

proof fn unfolded_in_parts(first: [[u8]], second: [[u8]]) {
  require second.size > 0, not is_continuation(second[0])

  claim unfolded(first + second) == unfolded(first) + unfolded(second)

  if second.size > 1 { unfolded_in_parts(first, second[..second.size - 1]) }
}

proof fn lines_end_there(pieces: [[u8]]) {
  require every piece in pieces { not piece.has('\n') }

  claim with_endings(pieces).line_list() == pieces

  if pieces.size > 0 {
    lines_end_there(pieces[1..])
    prove with_endings(pieces) == pieces[0] + "\r\n" + with_endings(pieces[1..])
  }
}

proof fn replace_in_parts(first: u8, rest: [u8], part: u8, by: [u8]) {
  claim ([first] + rest).replace([part], by)
    == (if first == part { by } else { [first] }) + rest.replace([part], by)

  text = [first] + rest
  prove every i in 0..rest.size {
    appears_at(text, [part], i + 1) == appears_at(rest, [part], i)
  }

  prove appears_at(text, [part], 0) == (first == part)
  if first != part and rest.find(part) is some(at) {
    prove text.find(part) == at + 1
    prove text[at + 2..] == rest[at + 1..]
  }
}

spec fn swapped(text: [u8], part: u8, by: [u8]) -> List<u8> {
  text.flat_map(byte => if byte == part { by } else { [byte] })
}

proof fn replace_swaps(text: [u8], part: u8, by: [u8]) {
  claim text.replace([part], by) == swapped(text, part, by)

  if text.size > 0 {
    replace_swaps(text[1..], part, by)
    replace_in_parts(text[0], text[1..], part, by)
  }
}

proof fn swapping_escapes(text: [u8]) {
  claim swapped(swapped(swapped(swapped(text, '\\', `\\`), ';', `\;`), ',', `\,`), '\n', `\n`)
    == escaped(text)

  if text.size > 0 { swapping_escapes(text[..text.size - 1]) }
}

proof fn replacing_escapes(text: [u8]) {
  claim text.replace(`\`, `\\`).replace(";", `\;`).replace(",", `\,`).replace("\n", `\n`)
    == escaped(text)

  swapping_escapes(text)

  // Each of the four replacements that `escape` makes is one of those swaps.
  replace_swaps(text, '\\', `\\`)
  first = swapped(text, '\\', `\\`)
  replace_swaps(first, ';', `\;`)

  // The comma and the line break go the same way, each in the text that the last step left.
  second = swapped(first, ';', `\;`)
  replace_swaps(second, ',', `\,`)
  replace_swaps(swapped(second, ',', `\,`), '\n', `\n`)
}

// Whether `done` is the start of the original, and what's left to read stands for the rest of it.
spec fn is_partway(original: [u8], done: [u8], is_escaped: Bool, rest: [u8]) -> Bool {
  original.starts_with(done)
    and escaped(original[done.size..]) == if is_escaped { `\` + rest } else { rest }
}

// Bytes with no backslash stand for themselves.
proof fn plain_bytes_read_back(original: [u8], plain: [u8], rest: [u8]) {
  require escaped(original) == plain + rest, not plain.has('\\')

  claim original.starts_with(plain) and escaped(original[plain.size..]) == rest

  if plain.size > 0 {
    first_byte_escaped(original)
    plain_bytes_read_back(original[1..], plain[1..], rest)
  }
}

proof fn first_byte_escaped(text: [u8]) {
  claim if text.size == 0 {
    escaped(text) == []
  } else {
    escaped(text) == escaped([text[0]]) + escaped(text[1..])
  }
}

proof fn first_piece_starts_line(pieces: [[u8]]) {
  claim if pieces.size > 0 { unfolded(pieces)[0].starts_with(pieces[0]) }

  if pieces.size > 1 { first_piece_starts_line(pieces[..pieces.size - 1]) }
}
