part of piece

// What `split` claims, of the part of the list before the piece that starts here.
spec fn is_split_before(list: [u8], start: Int, pieces: [Piece]) -> Bool {
  0 <= start <= list.size + 1
    and are_pieces_before(list, start - 1, pieces)
    and are_in_order(pieces)
    and (every at in 0..min(start, list.size) { is_accounted_for(list, pieces, at) })
    and every piece in pieces {
      appears_at(list, piece.text, piece.offset) and stays_whole(piece.text) and piece.end() < start
    }
}

// The digits around a comma are in its own piece, so it marks thousands there too.
proof fn piece_stays_whole(list: [u8], start: Int, end: Int) {
  require is_utf8(list), 0 <= start <= end <= list.size
  require start == 0 or separates(list, start - 1), end == list.size or separates(list, end)
  require every at in start..end { not separates(list, at) }

  claim every text in inked(list, start, end) {
    if is_utf8(text) { stays_whole(text) }
  }

  spec first = scan.past_white_space(chars_of(list), start)
  spec last = scan.before_white_space(chars_of(list), end)
  if first < end and is_utf8(list[first..max(last, first)]) {
    utf8_match(list, list[first..last], first)
    scan.slice_keeps_chars(list, first, last)
    prove every at in first..last {
      if list[at] == ',' { is_ambiguous_comma(list[first..last], at - first) }
    } by {
      comma.ambiguous_comma_is_local(list, list[first..last], first, at)
    }

    prove every at in 0..last - first { not ends_line(list[first..last], at) } by {
      line.wrapping_is_local(list, list[first..last], first, first + at)
    }
  }
}
