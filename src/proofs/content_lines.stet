part of content_lines

proof fn unfolded_in_parts(first: [[u8]], second: [[u8]]) {
  require second.size > 0, not is_continuation(second[0])

  claim unfolded(first + second) == unfolded(first) + unfolded(second)

  if second.size > 1 { unfolded_in_parts(first, second[..second.size - 1]) }
}

proof fn lines_end_there(pieces: [[u8]]) {
  require every piece in pieces { not piece.has('\n') }

  claim with_endings(pieces).line_list() == pieces

  if pieces.size > 0 {
    lines_end_there(pieces[1..])
    prove with_endings(pieces) == pieces[0] + "\r\n" + with_endings(pieces[1..])
    prove with_endings(pieces).find_or_end('\n') == pieces[0].size + 1
  }
}
