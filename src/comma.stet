// Tells a comma that separates entries from an ambiguous one, which may mark thousands. On a line
// that's packed, as "1,3,100" is in a print dialog, every comma separates.

part proofs/comma

import ./line { ends_line, is_rest_of_line, line_start }
import ./range_text { is_dash }
import ./scan { chars_of, is_white }

const separators = ascii_set(",;\n\r")

// Whether there's a comma here, with one to three digits before it and exactly three after. That of
// "1-5,100-120" doesn't count, since no entry has three numbers. But no range starts with a zero.
pub fn may_mark_thousands(list: Str, at: Size) -> Bool {
  claim result == (list.get(at) == ',' and is_ambiguous_comma(list, at))

  if list.get(at) != ',' or digits_beside(list, at, 1) != 3 { return false }
  digits = digits_beside(list, at, -1)
  if digits is not 1..=3 { return false }
  list[at + 1] == '0' or not (is_range_end(list, at - digits) and is_range_start(list, at + 4))
}

// Whether the number that starts here comes after a digit and a dash.
fn is_range_end(list: Str, start: Int) -> Bool {
  proved require has_digit(list, start)

  claim result == any from in 0..list.size { joins_digits(list, from, start) }

  proof scan.cut_keeps_chars(list, start)
  (before, dash) = scan.split_suffix_where(list[..start], is_dash)
  not dash.is_empty() and before.bytes.last() is some('0'..='9')
}

// Whether the number that ends here comes before a dash and a digit.
fn is_range_start(list: Str, end: Int) -> Bool {
  proved require has_digit(list, end - 1)

  claim result == any to in 0..list.size { joins_digits(list, end, to) }

  proof scan.cut_keeps_chars(list, end)
  (dash, after) = scan.split_prefix_where(list[end..], is_dash)
  not dash.is_empty() and after.get(0) is some('0'..='9')
}

// Counts the digits in a row to one side of a position, as far as four.
fn digits_beside(list: [u8], at: Size, step: Int) -> Int {
  require step == 1 or step == -1

  for count in 0..4 {
    if list.get(at + step * (count + 1)) is not some('0'..='9') { return count }
  }

  4
}

// A writer who puts a space after some commas may mean something else by the others, and one who
// writes 1,005 is likely to mark thousands elsewhere too.
pub fn may_have_packed_lines(list: Str) -> Bool {
  claim result == allows_packing(list)

  for at, byte in list.bytes {
    invariant every before in 0..at { not rules_out_packing(list, before) }

    if byte != ',' { continue }
    if may_mark_thousands(list, at) and list.get(at + 1) == '0' { return false }
    proof scan.cut_keeps_chars(list, at + 1)
    proof scan.first_char(list.bytes[at + 1..])
    if list[at + 1..].chars.first() is some(next) and is_white(next) { return false }
  }

  true
}

// Whether a line is like "1,3,100-120", whose first comma can only be there to separate two
// entries. A stray comma shows nothing, and nor does one on another line.
pub fn is_packed_line(list: Str, start: Size, end: Size) -> Bool {
  require end <= list.size
  proved require is_rest_of_line(list, start, end)

  claim result == has_packing_comma(list, start)

  for at in start..end {
    if list[at] != ',' { continue }
    follows_entry = list.get(at - 1) is some(last) and (last.is_digit() or last.is_letter())
    precedes_entry = list.get(at + 1) is some(next) and not separators.has(next)
    if follows_entry and precedes_entry and not may_mark_thousands(list, at) { return true }
  }

  false
}

// Whether a comma here may be part of a number.
pub spec fn is_ambiguous_comma(list: [u8], at: Int) -> Bool {
  is_in_thousands(list, at)
    and (list[at + 1] == '0' or not (range_ends(list, at) and range_goes_on(list, at + 4)))
}

// Whether a digit, dashes and one to three digits come just before this position.
spec fn range_ends(list: [u8], at: Int) -> Bool {
  any from in 0..list.size { joins_digits(list, from, group_start(list, at)) }
}

spec fn group_start(list: [u8], at: Int) -> Int {
  if not has_digit(list, at - 2) {
    at - 1
  } else if not has_digit(list, at - 3) {
    at - 2
  } else {
    at - 3
  }
}

spec fn range_goes_on(list: [u8], at: Int) -> Bool {
  any to in 0..list.size { joins_digits(list, at, to) }
}

// Whether this stretch is dashes, with a digit on each side.
spec fn joins_digits(list: [u8], from: Int, to: Int) -> Bool {
  from < to
    and has_digit(list, from - 1)
    and has_digit(list, to)
    and every at in from..to { is_dash(chars_of(list)[at]) }
}

pub spec fn is_in_thousands(list: [u8], at: Int) -> Bool {
  has_digit(list, at - 1)
    and not (has_digit(list, at - 2) and has_digit(list, at - 3) and has_digit(list, at - 4))
    and has_digit(list, at + 1)
    and has_digit(list, at + 2)
    and has_digit(list, at + 3)
    and not has_digit(list, at + 4)
}

pub spec fn has_digit(list: [u8], at: Int) -> Bool { 0 <= at < list.size and list[at].is_digit() }

// Whether the line here is written as in a print dialog, where no comma marks thousands.
pub spec fn is_packed_at(list: [u8], at: Int) -> Bool {
  require 0 <= at <= list.size

  allows_packing(list) and has_packing_comma(list, line_start(list, at))
}

spec fn allows_packing(list: [u8]) -> Bool {
  opaque

  every at in 0..list.size { not rules_out_packing(list, at) }
}

spec fn rules_out_packing(list: [u8], at: Int) -> Bool {
  0 <= at < list.size - 1
    and list[at] == ','
    and (is_white(chars_of(list)[at + 1]) or (is_in_thousands(list, at) and list[at + 1] == '0'))
}

spec fn has_packing_comma(list: [u8], start: Int) -> Bool {
  opaque

  require 0 <= start <= list.size

  any at in start..list.size {
    is_packing_comma(list, at) and every before in start..at { not ends_line(list, before) }
  }
}

// Whether there's a comma here that can't mark thousands, with an entry right against each side.
spec fn is_packing_comma(list: [u8], at: Int) -> Bool {
  0 < at < list.size - 1
    and list[at] == ','
    and not is_ambiguous_comma(list, at)
    and (list[at - 1].is_digit() or list[at - 1].is_letter())
    and list[at + 1] is not ',' | ';' | '\n' | '\r'
}
