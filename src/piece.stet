// Cuts a list at its separators. It doesn't look at what the pieces between them say.

part proofs/piece

import ./comma { is_ambiguous_comma, is_packed_at }
import ./line { ends_line, find_line_end, is_rest_of_line }
import ./scan { chars_of, is_white }

// A piece without the white space around it, and where that starts in the list, in bytes. It starts
// a line if only blank pieces come before it there.
pub data Piece { text: Str, offset: Size, starts_line: Bool }

// Blank pieces are left out, since they cover nothing. A comma that may mark thousands stays
// inside its piece, since splitting "1,496–500" there could turn it into other numbers.
pub fn split(list: Str) -> List<Piece> {
  claim are_pieces_before(list, list.size, result)
  claim every piece in result {
    appears_at(list, piece.text, piece.offset) and stays_whole(piece.text)
  }

  claim are_in_order(result)

  // Only white space and separators are left out.
  claim every at in 0..list.size { is_accounted_for(list, result, at) }

  // No page starts with a zero, so a number such as 1,005 is never cut in two.
  claim every at in 0..list.size {
    if list[at] == ',' and comma.is_in_thousands(list, at) and list[at + 1] == '0' {
      any piece in result { piece.offset <= at < piece.end() }
    }
  }

  can_pack = comma.may_have_packed_lines(list)
  var pieces = List<Piece>(), start = 0
  while start <= list.size {
    decreases list.size + 1 - start
    invariant start == 0 or start > list.size or ends_line(list, start - 1)

    // The claims hold for the lines so far.
    invariant is_split_before(list, start, pieces)

    end = find_line_end(list, start)
    is_packed = can_pack and comma.is_packed_line(list, start, end)
    split_line(edit pieces, list, start, end, is_packed)
    start = end + 1
  }

  pieces
}

fn split_line(
  edit pieces: List<Piece>,
  list: Str,
  line_start: Size,
  line_end: Size,
  is_packed: Bool,
) {
  from list

  proved require line_start == 0 or ends_line(list, line_start - 1)
  proved require is_rest_of_line(list, line_start, line_end)
  proved require is_packed == is_packed_at(list, line_start)
  proved require is_split_before(list, line_start, pieces)

  claim is_split_before(list, line_end + 1, pieces)

  var start = line_start, starts_line = true
  for end in line_start..line_end + 1 {
    invariant start <= end and is_split_before(list, start, pieces)
    invariant if end > line_end { start == end } else { start == piece_start(list, end) }
    invariant if end <= line_end { starts_line == is_first_on_line(list, start) }
    invariant if end <= line_end { is_packed == is_packed_at(list, end) }

    if end < line_end and list[end] != ',' { continue }
    if not is_packed and comma.may_mark_thousands(list, end) { continue }
    proof piece_stays_whole(list, start, end)
    if trimmed(list, start, end, starts_line) is some(piece) {
      pieces.push(piece)
      starts_line = false
    }

    start = end + 1
  }
}

// Returns a piece of the list without the white space around it, or none if it's blank.
fn trimmed(list: Str, start: Size, end: Size, starts_line: Bool) -> Piece? {
  require start <= end <= list.size and list.is_boundary(start) and list.is_boundary(end)

  claim inked(list, start, end) == if result is some(piece) { [piece.text.bytes] } else { [] }
  claim if result is some(piece) {
    start <= piece.offset <= end - piece.text.size and appears_at(list, piece.text, piece.offset)
  }

  claim every at in start..end {
    is_white(chars_of(list)[at])
      or (result is some(piece) and piece.offset <= at < piece.offset + piece.text.size)
  }

  proof scan.slice_keeps_chars(list, start, end)
  (space, rest) = scan.split_prefix_where(list[start..end], is_white)
  if rest.is_empty() { return none }
  (text, _) = scan.split_suffix_where(rest, is_white)
  Piece { text, offset: start + space.size, starts_line }
}

// Whether these are the pieces up to the one that ends here, leaving out the blanks.
pub spec fn are_pieces_before(list: [u8], end: Int, pieces: [Piece]) -> Bool {
  opaque

  require -1 <= end <= list.size
  decreases end + 1

  if end < 0 { return pieces.size == 0 }
  start = piece_start(list, end)
  text = inked(list, start, end).first() else return are_pieces_before(list, start - 1, pieces)
  pieces.last() is some(last)
    and last.text == text
    and last.starts_line == is_first_on_line(list, start)
    and are_pieces_before(list, start - 1, pieces[..pieces.size - 1])
}

// Whether the piece that starts here has only blank ones before it on its line.
pub spec fn is_first_on_line(list: [u8], start: Int) -> Bool {
  opaque

  require 0 <= start <= list.size
  decreases start

  if start == 0 or ends_line(list, start - 1) { return true }
  previous = piece_start(list, start - 1)
  inked(list, previous, start - 1) == [] and is_first_on_line(list, previous)
}

// Where the piece starts that's going on at `end`.
pub spec fn piece_start(list: [u8], end: Int) -> Int {
  require 0 <= end <= list.size
  decreases end

  claim 0 <= result <= end and every at in result..end { not separates(list, at) }
  claim result == 0 or separates(list, result - 1)

  if end == 0 or separates(list, end - 1) { end } else { piece_start(list, end - 1) }
}

// A piece without the white space around it, or nothing if it's blank.
pub spec fn inked(list: [u8], start: Int, end: Int) -> [[u8]] {
  require 0 <= start <= end <= list.size

  first = scan.past_white_space(chars_of(list), start)
  if first >= end {
    []
  } else {
    [list[first..max(scan.before_white_space(chars_of(list), end), first)]]
  }
}

pub spec fn separates(list: [u8], at: Int) -> Bool {
  require 0 <= at < list.size

  ends_line(list, at)
    or (list[at] == ',' and (is_packed_at(list, at) or not is_ambiguous_comma(list, at)))
}

// Whether the text stays one entry anywhere in a list that has ", " or "; " between its entries.
pub spec fn stays_whole(text: [u8]) -> Bool {
  is_utf8(text) and text.size > 0 and scan.is_trimmed(text) and every at, byte in text {
    not ends_line(text, at) and (byte != ',' or is_ambiguous_comma(text, at))
  }
}

spec fn Piece.end(self) -> Int { @offset + @text.size }

spec fn are_in_order(pieces: [Piece]) -> Bool {
  every j in 0..pieces.size {
    every i in 0..j { pieces[i].end() < pieces[j].offset }
  }
}

spec fn is_accounted_for(list: [u8], pieces: [Piece], at: Int) -> Bool {
  require 0 <= at < list.size

  separates(list, at)
    or is_white(chars_of(list)[at])
    or any piece in pieces { piece.offset <= at < piece.offset + piece.text.size }
}
