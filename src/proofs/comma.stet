part of comma

// A comma that's ambiguous in a list is so in its entry alone, and stays so once that entry is
// joined to others.
pub proof fn ambiguous_comma_is_local(list: [u8], text: [u8], first: Int, at: Int) {
  spec end = first + text.size

  require appears_at(list, text, first), first <= at < end
  require chars_of(list)[first..end] == chars_of(text)
  require not has_digit(list, first - 1), not has_digit(list, end)

  spec is_set_off = (first == 0
      or list[first - 1] is ',' | ';'
      or is_white(chars_of(list)[first - 1]))
    and (end == list.size or list[end] is ',' | ';')
  claim if is_ambiguous_comma(list, at) { is_ambiguous_comma(text, at - first) }
  claim if is_set_off and is_ambiguous_comma(text, at - first) { is_ambiguous_comma(list, at) }

  prove every i in first - 1..=end { has_digit(list, i) == has_digit(text, i - first) }
  prove is_in_thousands(list, at) == is_in_thousands(text, at - first)
  if is_in_thousands(list, at) {
    spec start = group_start(list, at)
    prove group_start(text, at - first) == start - first
    prove every from in 0..text.size {
      if joins_digits(text, from, start - first) { joins_digits(list, from + first, start) }
    }

    if is_set_off {
      prove every to in 0..list.size {
        if joins_digits(list, at + 4, to) { joins_digits(text, at - first + 4, to - first) }
      }
    }
  }
}

// The two entries beside a comma are enough to tell that it's ambiguous.
pub proof fn pair_shows_ambiguous_comma(before: [u8], left: [u8], right: [u8]) {
  require is_utf8(before), not has_digit(before, before.size - 1)

  spec pair = left + [','] + right
  claim if is_ambiguous_comma(before + pair, before.size + left.size) {
    is_ambiguous_comma(pair, left.size)
  }

  scan.join_keeps_chars(before, pair)
}
