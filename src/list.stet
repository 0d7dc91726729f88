// Splits a written list into its entries.

part proofs/list

import ./citation_text
import ./comma { has_digit, is_ambiguous_comma, is_packed_at }
import ./layout
import ./line { ends_line, find_line_end, is_rest_of_line }
import ./prefix { label_of }
import ./scan { chars_of, is_white }

// An entry without the space around it, and where it starts in the list, in bytes. `carried` is the
// label that reaches it from an earlier entry, and is empty if it has one of its own.
// `is_in_doubt` says that the label which reaches it may not be what the writer meant, or is too
// long to be carried.
pub data Item { text: Str, offset: Size, carried: Str, is_in_doubt: Bool = false }

// An entry as the claims see it, with what reaches it from the entries before.
pub spec data Found { carried: [u8], text: [u8], is_in_doubt: Bool }

pub spec fn Item.found(self) -> Found {
  Found { carried: @carried.bytes, text: @text.bytes, is_in_doubt: @is_in_doubt }
}

pub spec fn Found.in_full(self) -> [u8] { @carried + @text }

pub spec fn Found.label(self) -> [u8] {
  if @carried == [] { label_of(@text) } else { @carried }
}

// Whether a label in doubt carries on from this entry.
spec fn Found.leaves_label_in_doubt(self) -> Bool {
  @is_in_doubt or (@carried == [] and has_label_in_doubt(@text))
}

pub spec fn in_full(all: [Found]) -> [[u8]] { all.map(found => found.in_full()) }

// A list's entries, each with any label that's carried to it in front.
pub spec fn entries(list: [u8]) -> [[u8]] { in_full(found_in(list)) }

pub spec fn found_in(list: [u8]) -> [Found] { found_before(list, list.size) }

spec fn found_before(list: [u8], end: Int) -> [Found] {
  opaque

  require -1 <= end <= list.size
  decreases end + 1

  if end < 0 { return [] }
  start = piece_start(list, end)
  before = found_before(list, start - 1)
  text = inked(list, start, end).first() else return before
  owner = if label_of(text) == [] { last_labeled(list, start) } else { [] }
  before
    + [Found { carried: as_carried(label_of(owner)), text, is_in_doubt: has_label_in_doubt(owner) }]
}

spec fn as_carried(label: [u8]) -> [u8] {
  if label.size > prefix.max_label_size { [] } else { label }
}

// The last piece on this line that has its own label, before the one that starts here, or nothing
// if there's none.
spec fn last_labeled(list: [u8], start: Int) -> [u8] {
  opaque

  require 0 <= start <= list.size
  decreases start

  if start == 0 or ends_line(list, start - 1) { return [] }
  previous = piece_start(list, start - 1)
  if inked(list, previous, start - 1).first() is some(text) and label_of(text) != [] {
    text
  } else {
    last_labeled(list, previous)
  }
}

// Whether an entry has a label of its own that's in doubt.
spec fn has_label_in_doubt(text: [u8]) -> Bool {
  opaque

  claim if result { label_of(text) != [] and not citation_text.has_meaning(text) }

  label = label_of(text)
  label != []
    and not citation_text.has_meaning(text)
    and (label.size > prefix.max_label_size or not word_has_digit(text, label.size))
}

// Whether a digit comes before any white space, from this position on.
spec fn word_has_digit(text: [u8], start: Int) -> Bool {
  require 0 <= start

  any at in start..text.size {
    text[at].is_digit() and every before in start..at { not is_white(chars_of(text)[before]) }
  }
}

// Whether each entry in doubt comes right after the one that leaves it so.
pub spec fn is_label_doubt_unbroken(all: [Found]) -> Bool {
  every at, next in all {
    if next.is_in_doubt { at > 0 and passes_label_in_doubt(all[at - 1], next) }
  }
}

spec fn passes_label_in_doubt(previous: Found, next: Found) -> Bool {
  previous.leaves_label_in_doubt()
    and next.carried == as_carried(previous.label())
    and label_of(next.text) == []
}

// Where the piece starts that's going on at `end`.
spec fn piece_start(list: [u8], end: Int) -> Int {
  require 0 <= end <= list.size
  decreases end

  claim 0 <= result <= end and every at in result..end { not separates(list, at) }
  claim result == 0 or separates(list, result - 1)

  if end == 0 or separates(list, end - 1) { end } else { piece_start(list, end - 1) }
}

// A piece without the space around it, or nothing if it's blank.
spec fn inked(list: [u8], start: Int, end: Int) -> [[u8]] {
  require 0 <= start <= end <= list.size

  first = scan.past_white_space(chars_of(list), start)
  if first >= end {
    []
  } else {
    [list[first..max(scan.before_white_space(chars_of(list), end), first)]]
  }
}

pub spec fn separates(list: [u8], at: Int) -> Bool {
  require 0 <= at < list.size

  ends_line(list, at)
    or (list[at] == ',' and (is_packed_at(list, at) or not is_ambiguous_comma(list, at)))
}

// Whether the text stays one entry anywhere in a list that has ", " or "; " between its entries.
pub spec fn stays_whole(text: [u8]) -> Bool {
  is_utf8(text) and text.size > 0 and scan.is_trimmed(text) and every at, byte in text {
    not ends_line(text, at) and (byte != ',' or is_ambiguous_comma(text, at))
  }
}

// Whether a list can have this text as an entry, with this label carried to it.
pub spec fn is_entry(carried: [u8], text: [u8]) -> Bool {
  opaque

  stays_whole(text)
    and carried.size <= prefix.max_label_size
    and (carried == [] or (prefix.is_label(carried) and label_of(text) == []))
}

// Blank entries are left out, since they cover nothing. A comma that may mark thousands stays
// inside its entry, since splitting "1,496–500" there could turn it into other numbers.
pub fn split(list: Str) -> List<Item> {
  claim are_found_as(found_in(list), result)
  claim every item in result { appears_at(list, item.text, item.offset) }
  claim every j in 0..result.size {
    every i in 0..j { result[i].offset + result[i].text.size < result[j].offset }
  }

  claim every item in result { is_entry(item.carried, item.text) }

  // Only spaces and separators are left out.
  claim every at in 0..list.size { is_accounted_for(list, result, at) }

  // No page starts with a zero, so a number such as 1,005 is never cut in two.
  claim every at in 0..list.size {
    if list[at] == ',' and comma.is_in_thousands(list, at) and list[at + 1] == '0' {
      any item in result { item.offset <= at < item.offset + item.text.size }
    }
  }

  can_pack = comma.may_have_packed_lines(list)
  var line_end = find_line_end(list, 0)
  var is_packed = can_pack and comma.is_packed_line(list, 0, line_end)
  var items = List<Item>(), start = 0, label: Str = "", is_in_doubt = false
  for end in 0..list.size + 1 {
    invariant 0 <= start <= end and (start == 0 or start > list.size or separates(list, start - 1))
    invariant if end > list.size {
      start == end
    } else {
      every at in start..end { not separates(list, at) }
    }

    invariant if end <= list.size { is_rest_of_line(list, end, line_end) }
    invariant if end <= list.size { is_packed == is_packed_at(list, end) }
    invariant if end <= list.size { label == as_carried(label_of(last_labeled(list, start))) }
    invariant if end <= list.size { is_in_doubt == has_label_in_doubt(last_labeled(list, start)) }
    invariant label == "" or prefix.is_label(label)
    invariant are_found_as(found_before(list, start - 1), items)
    invariant every item in items { is_entry(item.carried, item.text) }
    invariant every item in items {
      appears_at(list, item.text, item.offset) and item.offset + item.text.size < start
    }

    invariant every at in 0..min(start, list.size) { is_accounted_for(list, items, at) }

    if end < line_end and list[end] != ',' { continue }
    if not is_packed and comma.may_mark_thousands(list, end) { continue }
    proof piece_stays_whole(list, start, end)
    if trimmed(list, start, end) is some(item) {
      (own, rest) = prefix.cut_after_label(item.text)
      if own.is_empty() {
        items.push(Item { ..item, carried: label, is_in_doubt })
      } else {
        items.push(item)
        label = if own.size > prefix.max_label_size { "" } else { own }
        is_in_doubt = is_label_in_doubt(item.text, rest)
      }
    }

    start = end + 1
    if end == line_end and end < list.size {
      label = ""
      is_in_doubt = false
      line_end = find_line_end(list, start)
      is_packed = can_pack and comma.is_packed_line(list, start, line_end)
    }
  }

  items
}

// `rest` is what follows the entry's label. With no number right after it, the label of an entry
// that has a problem may be cut short, as in "Exhibit C 1", or be no label at all, as in "et seq.".
fn is_label_in_doubt(text: Str, rest: Str) -> Bool {
  proved require label_of(text) != [] and scan.is_cut(text, label_of(text), rest)

  claim result == has_label_in_doubt(text)

  (word, _) = scan.split_prefix_where(rest, c => not is_white(c))
  is_too_long = text.size - rest.size > prefix.max_label_size
  if not is_too_long and word.bytes.any(byte => byte.is_digit()) { return false }

  // No sound entry with a tag or notes gets this far, so the answer holds for reading ranges too.
  _ = citation_text.read(text) catch _ { return true }
  false
}

spec fn are_found_as(all: [Found], items: [Item]) -> Bool {
  all.size == items.size and every at in 0..items.size { all[at] == items[at].found() }
}

spec fn is_accounted_for(list: [u8], items: [Item], at: Int) -> Bool {
  require 0 <= at < list.size

  separates(list, at)
    or is_white(chars_of(list)[at])
    or any item in items { item.offset <= at < item.offset + item.text.size }
}

// Returns a piece of the list without the space around it, or none if it's blank.
fn trimmed(list: Str, start: Size, end: Size) -> Item? {
  require start <= end <= list.size and list.is_boundary(start) and list.is_boundary(end)

  claim inked(list, start, end) == if result is some(item) { [item.text.bytes] } else { [] }
  claim if result is some(item) {
    start <= item.offset <= end - item.text.size and appears_at(list, item.text, item.offset)
  }

  claim every at in start..end {
    is_white(chars_of(list)[at])
      or (result is some(item) and item.offset <= at < item.offset + item.text.size)
  }

  proof scan.slice_keeps_chars(list, start, end)
  (space, rest) = scan.split_prefix_where(list[start..end], is_white)
  if rest.is_empty() { return none }
  (text, _) = scan.split_suffix_where(rest, is_white)
  Item { text, offset: start + space.size, carried: "" }
}
