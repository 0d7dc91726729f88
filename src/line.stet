// Finds the lines of a list. Here a semicolon ends a line, as a line break does, and a line that's
// wrapped after a dash or a comma is still one line.

import ./range_text { is_dash }
import ./scan { chars_of, is_white }

// Returns where the line ends that starts here.
pub fn find_line_end(list: Str, start: Size) -> Size {
  require list.is_boundary(start)
  proved require start == 0 or ends_line(list, start - 1)

  claim is_rest_of_line(list, start, result)

  // This repeats a part of that claim, so that an importer's check can see that `piece.split` ends.
  claim start <= result

  // A line break looks back only as far as the last one, or blank lines would take quadratic time.
  var from = start, is_open = false
  for at in start..list.size {
    invariant start <= from <= at and list.is_boundary(from) and is_open == runs_on(list, from)

    if list[at] == ';' { return at }
    if list[at] is not '\n' | '\r' { continue }
    proof scan.slice_keeps_chars(list, from, at)
    (text, _) = scan.split_suffix_where(list[from..at], is_white)
    (_, tail) = scan.split_suffix_where(text, c => c == ',' or is_dash(c))
    if not text.is_empty() { is_open = not tail.is_empty() }
    prove is_open == runs_on(list, at)
    if not is_open { return at }
    from = at
  }

  list.size
}

pub spec fn ends_line(list: [u8], at: Int) -> Bool {
  require 0 <= at < list.size

  list[at] == ';' or (list[at] is '\n' | '\r' and not runs_on(list, at))
}

// Whether a dash or a comma comes before this position, with only white space between.
spec fn runs_on(list: [u8], at: Int) -> Bool {
  opaque

  require 0 <= at <= list.size

  last = scan.before_white_space(chars_of(list), at) - 1
  last >= 0 and (list[last] == ',' or is_dash(chars_of(list)[last]))
}

pub spec fn line_start(list: [u8], at: Int) -> Int {
  require 0 <= at <= list.size
  decreases at

  claim 0 <= result <= at

  if at == 0 or ends_line(list, at - 1) { at } else { line_start(list, at - 1) }
}

pub spec fn is_rest_of_line(list: [u8], from: Int, end: Int) -> Bool {
  0 <= from <= end <= list.size
    and (end == list.size or ends_line(list, end))
    and every at in from..end { not ends_line(list, at) }
}

// A line break inside an entry looks back no further than that entry's first character.
pub proof fn wrapping_is_local(list: [u8], text: [u8], first: Int, at: Int) {
  spec end = first + text.size

  require appears_at(list, text, first), first <= at < end
  require chars_of(list)[first..end] == chars_of(text), scan.is_trimmed(text)

  claim ends_line(list, at) == ends_line(text, at - first)
}
