part of list

spec fn is_never_packed(list: [u8]) -> Bool {
  every at in 0..list.size { not is_packed_at(list, at) }
}

// A comma that's doubtful in a list is so in its entry alone, and stays so once that entry is
// joined to others by ", ".
proof fn doubt_is_local(list: [u8], text: [u8], first: Int, at: Int) {
  spec end = first + text.size

  require appears_at(list, text, first), first <= at < end
  require chars_of(list)[first..end] == chars_of(text)
  require not has_digit(list, first - 1), not has_digit(list, end)

  spec is_set_off =
    (first == 0 or list[first - 1] == ' ') and (end == list.size or list[end] == ',')
  claim if is_doubtful(list, at) { is_doubtful(text, at - first) }
  claim if is_set_off and is_doubtful(text, at - first) { is_doubtful(list, at) }

  prove every i in first - 1..=end { has_digit(list, i) == has_digit(text, i - first) }
  prove is_in_thousands(list, at) == is_in_thousands(text, at - first)
  if is_in_thousands(list, at) {
    spec start = group_start(list, at)
    prove group_start(text, at - first) == start - first
    prove every from in 0..text.size {
      if joins_digits(text, from, start - first) { joins_digits(list, from + first, start) }
    }

    if is_set_off {
      prove every to in 0..list.size {
        if joins_digits(list, at + 4, to) { joins_digits(text, at - first + 4, to - first) }
      }
    }
  }
}

// A line break inside an entry looks back no further than that entry's first character.
proof fn wrapping_is_local(list: [u8], text: [u8], first: Int, at: Int) {
  spec end = first + text.size

  require appears_at(list, text, first), first <= at < end
  require chars_of(list)[first..end] == chars_of(text), scan.is_trimmed(text)

  claim ends_line(list, at) == ends_line(text, at - first)

  spec inner = scan.before_spaces(chars_of(text), at - first)
  if at > first {
    prove inner > 0 and chars_of(list)[first + inner - 1] == chars_of(text)[inner - 1]
    prove scan.before_spaces(chars_of(list), at) == first + inner
  }
}

// The digits around a comma are in its own piece, so it marks thousands there too.
proof fn piece_stays_whole(list: [u8], start: Int, end: Int) {
  require is_utf8(list), 0 <= start <= end <= list.size
  require start == 0 or separates(list, start - 1), end == list.size or separates(list, end)
  require every at in start..end { not separates(list, at) }

  claim every text in inked(list, start, end) {
    if is_utf8(text) { stays_whole(text) }
  }

  spec first = scan.past_spaces(chars_of(list), start)
  spec last = scan.before_spaces(chars_of(list), end)
  if first < end and is_utf8(list[first..max(last, first)]) {
    utf8_match(list, list[first..last], first)
    scan.slice_keeps_chars(list, first, last)
    prove every at in first..last {
      if list[at] == ',' { is_doubtful(list[first..last], at - first) }
    } by {
      doubt_is_local(list, list[first..last], first, at)
    }

    prove every at in 0..last - first { not ends_line(list[first..last], at) } by {
      wrapping_is_local(list, list[first..last], first, first + at)
    }
  }
}

pub proof fn joined_entries_split_back(texts: [[u8]]) {
  require every text in texts { stays_whole(text) }

  claim entries(texts.join(", ")) == texts

  spec list = texts.join(", ")
  if texts.size > 0 {
    // Two entries or more have a space after a comma, and one alone has no comma that separates. So
    // a comma inside an entry still marks thousands.
    prove is_never_packed(list)
    splits_back_before(list, texts)
  }
}

proof fn splits_back_before(list: [u8], texts: [[u8]]) {
  spec joined = texts.join(", ")

  require texts.size > 0, every text in texts { stays_whole(text) }
  require is_never_packed(list), list.starts_with(joined)
  require list.size == joined.size or appears_at(list, ", ", joined.size)
  decreases texts.size

  claim entries_before(list, joined.size) == texts

  spec front = texts[..texts.size - 1]
  spec text = texts[texts.size - 1]
  spec first = joined.size - text.size
  prove joined == list[..first] + text
  if texts.size > 1 { splits_back_before(list, front) }

  is_a_piece(list, text, first)
}

// An entry that has ", " or an end of the list on each side is all of its piece.
proof fn is_a_piece(list: [u8], text: [u8], first: Int) {
  spec end = first + text.size

  require stays_whole(text), is_never_packed(list), appears_at(list, text, first)
  require is_utf8(list[..first]), first == 0 or appears_at(list, ", ", first - 2)
  require end == list.size or list[end] == ','

  spec start = max(first - 1, 0)
  claim piece_start(list, end) == start and inked(list, start, end) == [text]

  prove list == list[..first] + (text + list[end..])
  scan.join_keeps_chars(list[..first], text + list[end..])
  prove chars_of(list)[first..end] == chars_of(text)
  prove every at in first..end {
    if list[at] == ',' { is_doubtful(text, at - first) and is_doubtful(list, at) }
  } by {
    doubt_is_local(list, text, first, at)
  }

  prove every at in first..end { not ends_line(list, at) } by {
    wrapping_is_local(list, text, first, at)
  }

  prove start == 0 or separates(list, start - 1)
  prove scan.past_spaces(chars_of(list), start) == first
  prove scan.before_spaces(chars_of(list), end) == end
}
