part of layout

pub proof fn joined_entries_split_back(given: [Found], spacing: Spacing) {
  require every each in given { each.is_valid() }
  require is_label_doubt_unbroken(given)

  claim is_read_as(joined(given, spacing), given)

  // A list with no spaces is only chosen if it reads back, which leaves these two.
  spec padding = if spacing is :spaced { Padding.everywhere } else { Padding.where_needed }

  if given.size > 0 {
    splits_back_before(joined_with(given, padding), given, padding)
  }
}

// An entry is still whole with its carried label in front, and that's then its own label.
proof fn label_can_go_in_front(next: Found) {
  require next.is_valid()

  spec text = next.in_full()
  claim stays_whole(text) and label_of(text) == next.label()

  spec first = next.carried.size
  if first > 0 {
    prefix.label_goes_on(next.carried, next.text)
    scan.join_keeps_chars(next.carried, next.text)
    prove every at in 0..first { text[at] is not ',' | ';' | '\n' | '\r' }
    prove every at in first..text.size {
      not ends_line(text, at) and (text[at] != ',' or is_ambiguous_comma(text, at))
    } by {
      line.wrapping_is_local(text, next.text, first, at)
      comma.ambiguous_comma_is_local(text, next.text, first, at)
    }
  }
}

// Whether the list is these entries, and then nothing or a separator.
spec fn opens_with(list: [u8], given: [Found], padding: Padding) -> Bool {
  joined = joined_with(given, padding)
  given.size > 0
    and padding is not :nowhere
    and (every each in given { each.is_valid() })
    and list.starts_with(joined)
    and (list.size == joined.size or can_set_off(list, joined.size, given[given.size - 1].text))
}

// Whether there's a separator here even if the line isn't packed. Beside an entry that has a comma
// of its own, it mustn't make the line packed either.
spec fn can_set_off(list: [u8], at: Int, text: [u8]) -> Bool {
  0 <= at < list.size - 1
    and (list[at] == ';'
      or (list[at] == ','
        and (list[at + 1] == ' ' or not (is_ambiguous_comma(list, at) or text.has(',')))))
}

// Where the separator is before the entry that starts here.
spec fn separator_before(list: [u8], first: Int) -> Int {
  if 0 < first <= list.size and list[first - 1] == ' ' { first - 2 } else { first - 1 }
}

// Whether the list has this entry here, with a separator or an end of the list on each side.
spec fn is_placed(list: [u8], text: [u8], first: Int) -> Bool {
  end = first + text.size
  stays_whole(text)
    and appears_at(list, text, first)
    and chars_of(list)[first..end] == chars_of(text)
    and (first == 0 or can_set_off(list, separator_before(list, first), text))
    and (end == list.size or can_set_off(list, end, text))
}

proof fn last_is_placed(list: [u8], given: [Found], padding: Padding) {
  require opens_with(list, given, padding)

  spec front = given[..given.size - 1]
  spec last = given[given.size - 1]
  spec text = text_after(front, last)
  spec joined = joined_with(given, padding)
  spec first = joined.size - text.size
  spec separator = joined_with(front, padding).size
  claim is_placed(list, text, first)
  claim if front.size == 0 {
    first == 0
  } else {
    separator_before(list, first) == separator
      and opens_with(list, front, padding)
      and list[separator] == separator_after(front, last)[0]
  }

  label_can_go_in_front(last)
  scan.join_keeps_chars(joined[..first], text)
  scan.join_keeps_chars(joined, list[joined.size..])
  if front.size > 0 {
    comma.ambiguous_comma_is_local(list, joined, 0, separator)
    spec left = front[front.size - 1].text
    ends_with_last(front, padding)
    comma.pair_shows_ambiguous_comma(
      joined_with(front, padding)[..separator - left.size],
      left,
      text,
    )
  }
}

// A list ends with its last entry's text, which follows a label, a separator or nothing.
proof fn ends_with_last(given: [Found], padding: Padding) {
  require given.size > 0, every each in given { each.is_valid() }

  spec joined = joined_with(given, padding)
  spec text = given[given.size - 1].text
  spec first = joined.size - text.size
  claim first >= 0 and joined == joined[..first] + text and is_utf8(joined[..first])
  claim not has_digit(joined, first - 1)
}

proof fn splits_back_before(list: [u8], given: [Found], padding: Padding) {
  require opens_with(list, given, padding), is_label_doubt_unbroken(given)
  decreases given.size

  spec end = joined_with(given, padding).size
  claim are_kept(found_before(list, end), given)
  claim if end < list.size and list[end] == ',' {
    as_carried(label_of(last_labeled(list, end + 1))) == as_carried(last_label(given))
  }

  claim if end < list.size and list[end] == ',' and given[given.size - 1].leaves_label_in_doubt() {
    has_label_in_doubt(last_labeled(list, end + 1))
  }

  spec front = given[..given.size - 1]
  spec last = given[given.size - 1]
  spec text = text_after(front, last)
  spec start = separator_before(list, end - text.size) + 1
  last_is_placed(list, given, padding)
  if front.size > 0 { splits_back_before(list, front, padding) }

  is_a_piece(list, text, end - text.size)
  spec carried = as_carried(label_of(last_labeled(list, start)))

  // Before an entry with no label, a semicolon has ended any that was carrying on.
  prove carried == if last.label() == [] { [] } else { as_carried(last_label(front)) }
  prove if last.is_in_doubt {
    front.size > 0 and passes_label_in_doubt(front[front.size - 1], last)
  }

  prove if last.is_in_doubt {
    text == last.text and has_label_in_doubt(last_labeled(list, start))
  }
}

proof fn placed_stays_whole(list: [u8], text: [u8], first: Int) {
  require is_placed(list, text, first)

  claim every at in first..first + text.size {
    not ends_line(list, at) and (list[at] != ',' or is_ambiguous_comma(list, at))
  } by {
    line.wrapping_is_local(list, text, first, at)
    comma.ambiguous_comma_is_local(list, text, first, at)
  }
}

// An entry that has a comma has a line to itself, or a comma with a space rules out packing.
proof fn own_comma_is_not_packed(list: [u8], text: [u8], first: Int, at: Int) {
  require is_placed(list, text, first), text.has(','), first <= at < first + text.size
  decreases at

  claim not is_packed_at(list, at)

  placed_stays_whole(list, text, first)
  if at > first { own_comma_is_not_packed(list, text, first, at - 1) }
}

// An entry that has a separator or an end of the list on each side is all of its piece.
proof fn is_a_piece(list: [u8], text: [u8], first: Int) {
  spec end = first + text.size

  require is_placed(list, text, first)

  spec start = separator_before(list, first) + 1
  claim piece_start(list, end) == start and inked(list, start, end) == [text]

  placed_stays_whole(list, text, first)
  prove every at in first..end { not separates(list, at) } by {
    if list[at] == ',' { own_comma_is_not_packed(list, text, first, at) }
  }
}
