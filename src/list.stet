// Splits a written list into its entries.

part proofs/list

import ./citation_text
import ./line { ends_line }
import ./piece { Piece, inked, piece_start, stays_whole }
import ./prefix { label_of }
import ./scan { chars_of, is_white }

// An entry without the space around it, and where it starts in the list, in bytes. `carried` is the
// label that reaches it from an earlier entry, and is empty if it has one of its own.
// `is_in_doubt` says that the label which reaches it may not be what the writer meant, or is too
// long to be carried.
pub data Item { text: Str, offset: Size, carried: Str, is_in_doubt: Bool = false }

// An entry as the claims see it, with what reaches it from the entries before.
pub spec data Found { carried: [u8], text: [u8], is_in_doubt: Bool }

pub spec fn Item.found(self) -> Found {
  Found { carried: @carried.bytes, text: @text.bytes, is_in_doubt: @is_in_doubt }
}

pub spec fn Found.in_full(self) -> [u8] { @carried + @text }

pub spec fn Found.label(self) -> [u8] {
  if @carried == [] { label_of(@text) } else { @carried }
}

// Whether a label in doubt carries on from this entry.
pub spec fn Found.leaves_label_in_doubt(self) -> Bool {
  @is_in_doubt or (@carried == [] and has_label_in_doubt(@text))
}

pub spec fn in_full(all: [Found]) -> [[u8]] { all.map(found => found.in_full()) }

// A list's entries, each with any label that's carried to it in front.
pub spec fn entries(list: [u8]) -> [[u8]] { in_full(found_in(list)) }

pub spec fn found_in(list: [u8]) -> [Found] { found_before(list, list.size) }

pub spec fn found_before(list: [u8], end: Int) -> [Found] {
  opaque

  require -1 <= end <= list.size
  decreases end + 1

  if end < 0 { return [] }
  start = piece_start(list, end)
  before = found_before(list, start - 1)
  text = inked(list, start, end).first() else return before
  before + [found_after(last_labeled(list, start), text)]
}

// An entry, given the last one before it on its line that has a label of its own.
spec fn found_after(owner: [u8], text: [u8]) -> Found {
  if label_of(text) != [] { return Found { carried: [], text, is_in_doubt: false } }
  Found { carried: as_carried(label_of(owner)), text, is_in_doubt: has_label_in_doubt(owner) }
}

pub spec fn as_carried(label: [u8]) -> [u8] {
  if label.size > prefix.max_label_size { [] } else { label }
}

// The last piece on this line that has its own label, before the one that starts here, or nothing
// if there's none.
pub spec fn last_labeled(list: [u8], start: Int) -> [u8] {
  opaque

  require 0 <= start <= list.size
  decreases start

  if start == 0 or ends_line(list, start - 1) { return [] }
  previous = piece_start(list, start - 1)
  if inked(list, previous, start - 1).first() is some(text) and label_of(text) != [] {
    text
  } else {
    last_labeled(list, previous)
  }
}

// Whether an entry has a label of its own that's in doubt.
pub spec fn has_label_in_doubt(text: [u8]) -> Bool {
  opaque

  claim if result { label_of(text) != [] and not citation_text.has_meaning(text) }

  label = label_of(text)
  label != []
    and not citation_text.has_meaning(text)
    and (label.size > prefix.max_label_size or not word_has_digit(text, label.size))
}

// Whether a digit comes before any white space, from this position on.
spec fn word_has_digit(text: [u8], start: Int) -> Bool {
  require 0 <= start

  any at in start..text.size {
    text[at].is_digit() and every before in start..at { not is_white(chars_of(text)[before]) }
  }
}

// Whether each entry in doubt comes right after the one that leaves it so.
pub spec fn is_label_doubt_unbroken(all: [Found]) -> Bool {
  every at, next in all {
    if next.is_in_doubt { at > 0 and passes_label_in_doubt(all[at - 1], next) }
  }
}

pub spec fn passes_label_in_doubt(previous: Found, next: Found) -> Bool {
  previous.leaves_label_in_doubt()
    and next.carried == as_carried(previous.label())
    and label_of(next.text) == []
}

// Whether a list can have this text as an entry, with this label carried to it.
pub spec fn is_entry(carried: [u8], text: [u8]) -> Bool {
  opaque

  stays_whole(text)
    and carried.size <= prefix.max_label_size
    and (carried == [] or (prefix.is_label(carried) and label_of(text) == []))
}

// Gives each piece of a list the label that reaches it.
pub fn split(list: Str) -> List<Item> {
  claim are_found_as(found_in(list), result)
  claim every item in result { appears_at(list, item.text, item.offset) }
  claim every item in result { is_entry(item.carried, item.text) }

  pieces = piece.split(list)
  proof pieces_are_found(list, list.size, pieces)
  var items = List<Item>(), label: Str = "", is_in_doubt = false
  for at, next in pieces {
    spec owner = label_owner(pieces[..at])

    invariant label == as_carried(label_of(owner)) and is_in_doubt == has_label_in_doubt(owner)
    invariant label == "" or prefix.is_label(label)
    invariant are_found_as(found_in(list)[..at], items)

    if next.starts_line {
      label = ""
      is_in_doubt = false
    }

    Piece { text, offset, .. } = next
    (own, rest) = prefix.cut_after_label(text)
    if own.is_empty() {
      items.push(Item { text, offset, carried: label, is_in_doubt })
    } else {
      items.push(Item { text, offset, carried: "" })
      label = if own.size > prefix.max_label_size { "" } else { own }
      is_in_doubt = is_label_in_doubt(text, rest)
    }
  }

  items
}

// `rest` is what follows the entry's label. With no number right after it, the label of an entry
// that has a problem may be cut short, as in "Exhibit C 1", or be no label at all, as in "et seq.".
fn is_label_in_doubt(text: Str, rest: Str) -> Bool {
  proved require label_of(text) != [] and scan.is_cut(text, label_of(text), rest)

  claim result == has_label_in_doubt(text)

  (word, _) = scan.split_prefix_where(rest, c => not is_white(c))
  is_too_long = text.size - rest.size > prefix.max_label_size
  if not is_too_long and word.bytes.any(byte => byte.is_digit()) { return false }

  // No sound entry with a tag or notes gets this far, so the answer holds for reading ranges too.
  _ = citation_text.read(text) catch _ { return true }
  false
}

spec fn are_found_as(all: [Found], items: [Item]) -> Bool {
  all.size == items.size and every at in 0..items.size { all[at] == items[at].found() }
}
