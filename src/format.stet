// Describes a list's entries and their labels, for the claims. None of it runs, and it has to stay
// apart from the code that it checks.

part proofs/format

import ./citation
import ./citation_text
import ./line { ends_line }
import ./piece { Piece, inked, piece_start, stays_whole }
import ./prefix { label_of, max_label_size }
import ./scan { word_has_digit }

// An entry as the claims see it. `carried` is the label that reaches it from an earlier one. That's
// empty if the entry has its own, or if the label is too long.
pub spec data Found { carried: [u8], text: [u8], is_in_doubt: Bool }

// Whether a list can have this text as an entry, with this label carried to it.
pub spec fn Found.is_valid(self) -> Bool {
  opaque

  stays_whole(@text)
    and @carried.size <= max_label_size
    and (@carried == [] or (prefix.is_label(@carried) and label_of(@text) == []))
}

pub spec fn Found.in_full(self) -> [u8] { @carried + @text }

pub spec fn Found.label(self) -> [u8] {
  if @carried == [] { label_of(@text) } else { @carried }
}

// A label that's too long isn't carried, but the entries that it leaves in doubt are under it.
pub spec fn Found.is_under_label(self) -> Bool { @label() != [] or @is_in_doubt }

// Whether a label in doubt carries on from this entry.
pub spec fn Found.leaves_label_in_doubt(self) -> Bool {
  @is_in_doubt or (@carried == [] and has_label_in_doubt(@text))
}

pub spec fn in_full(all: [Found]) -> [[u8]] { all.map(found => found.in_full()) }

// The entry for a written citation, whose label is carried to it.
pub spec fn lifted(text: [u8]) -> Found {
  Found { carried: label_of(text), text: text[label_of(text).size..], is_in_doubt: false }
}

// A list's entries, each with any label that's carried to it in front.
pub spec fn entries(list: [u8]) -> [[u8]] { in_full(found_in(list)) }

pub spec fn found_in(list: [u8]) -> [Found] { found_before(list, list.size) }

pub spec fn found_before(list: [u8], end: Int) -> [Found] {
  opaque

  require -1 <= end <= list.size
  decreases end + 1

  if end < 0 { return [] }
  start = piece_start(list, end)
  before = found_before(list, start - 1)
  text = inked(list, start, end).first() else return before
  before + [found_after(last_labeled(list, start), text)]
}

// An entry, given the last one before it on its line that has a label of its own.
spec fn found_after(owner: [u8], text: [u8]) -> Found {
  if label_of(text) != [] { return Found { carried: [], text, is_in_doubt: false } }
  Found { carried: as_carried(label_of(owner)), text, is_in_doubt: has_label_in_doubt(owner) }
}

pub spec fn as_carried(label: [u8]) -> [u8] {
  if label.size > max_label_size { [] } else { label }
}

// The last piece on this line that has its own label, before the one that starts here, or nothing
// if there's none.
pub spec fn last_labeled(list: [u8], start: Int) -> [u8] {
  opaque

  require 0 <= start <= list.size
  decreases start

  if start == 0 or ends_line(list, start - 1) { return [] }
  previous = piece_start(list, start - 1)
  if inked(list, previous, start - 1).first() is some(text) and label_of(text) != [] {
    text
  } else {
    last_labeled(list, previous)
  }
}

// Whether an entry has a label of its own that's in doubt.
pub spec fn has_label_in_doubt(text: [u8]) -> Bool {
  opaque

  claim if result { label_of(text) != [] and not citation_text.has_meaning(text) }

  label = label_of(text)
  label != []
    and not citation_text.has_meaning(text)
    and (label.size > max_label_size or not word_has_digit(text, label.size))
}

// Whether each entry in doubt comes right after the one that leaves it so.
pub spec fn is_label_doubt_unbroken(all: [Found]) -> Bool {
  every at, next in all {
    if next.is_in_doubt { at > 0 and passes_label_in_doubt(all[at - 1], next) }
  }
}

pub spec fn passes_label_in_doubt(previous: Found, next: Found) -> Bool {
  previous.leaves_label_in_doubt()
    and next.carried == as_carried(previous.label())
    and label_of(next.text) == []
}
