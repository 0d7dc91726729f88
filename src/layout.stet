// Joins entries into a written list, so that each is read under its own label.

part proofs/layout

import ./comma { has_digit, is_ambiguous_comma, is_packed_at }
import ./entry { Entry, Label, as_found }
import ./format {
  Found, as_carried, found_before, found_in, has_label_in_doubt, is_label_doubt_unbroken,
  label_owner, last_labeled, passes_label_in_doubt, pieces_are_found,
}
import ./line { ends_line }
import ./piece { inked, piece_start, separates, stays_whole }
import ./prefix { label_of }
import ./reader
import ./scan { chars_of }

// Whether the caller wants a space between one entry and the next.
pub type Spacing = spaced | compact

// Which separators get a space after them. A compact list takes one of the last two.
type Padding = everywhere | nowhere | where_needed

// A compact list has no spaces between its entries, unless it would then be misread. "5,100" would
// have an ambiguous comma, and "1,3,1,234" would make two pages of the problem "1,234". The entries
// after the first `sound_count` have problems.
pub fn join(entries: [Entry], sound_count: Size, spacing: Spacing) -> Text {
  proved require every each in entries { each.is_valid() }
  proved require are_sound_until(as_found(entries), sound_count)

  claim result == joined(as_found(entries), spacing)

  if spacing is :spaced { return join_with(entries, :everywhere) }

  // How a comma is read depends on the whole list, so all of it is split again to see.
  tight = join_with(entries, :nowhere)
  if reads_back(tight, entries, sound_count) { tight } else { join_with(entries, :where_needed) }
}

fn reads_back(text: Str, entries: [Entry], sound_count: Size) -> Bool {
  proved require are_sound_until(as_found(entries), sound_count)

  claim result == is_read_as(text, as_found(entries))

  pieces = piece.split(text)
  proof pieces_are_found(text, text.size, pieces)
  if pieces.size != entries.size { return false }
  var label = Label.absent
  for at, meant in entries {
    invariant label.comes_from(label_owner(pieces[..at]))

    // Each entry so far has been read as it was meant.
    invariant are_kept(found_in(text)[..at], as_found(entries)[..at])

    next = Entry.of_piece(pieces[at], label)
    if next.carried() + next.text != meant.carried() + meant.text { return false }
    if meant.label.is_in_doubt() and not next.label.is_in_doubt() { return false }

    // It's the entry that was written, so there's no need to read it to see if it has a problem.
    label = next.label_after(has_problem: at >= sound_count)
  }

  true
}

// Writes a carried label only where it doesn't carry on from the entry before. It never reads the
// text that it's adding to, which would take quadratic time in JavaScript.
fn join_with(entries: [Entry], padding: Padding) -> Text {
  proved require every each in entries { each.is_valid() }

  claim result == joined_with(as_found(entries), padding)

  first = entries.first() else return ""
  var text = first.carried() + first.text
  for at in 1..entries.size {
    invariant text == joined_with(as_found(entries)[..at], padding)

    (previous, next) = (entries[at - 1], entries[at])
    front: Str = if next.carried() == previous.label.text() { "" } else { next.carried() }

    // After a comma, the previous label would carry on.
    ends_label = previous.label is not :absent and next.label is :absent
    has_space = match padding {
      :everywhere => true
      :nowhere => false
      :where_needed => not ends_label and needs_space(previous.text, front + next.text)
    }

    text.push(if ends_label { ';' } else { ',' })
    if has_space { text.push(' ') }
    text.add(front)
    text.add(next.text)
  }

  text
}

// Without its space, a comma between two entries could pass for part of a number. Or it could make
// its line look like a print dialog's, where an entry's own comma would separate too.
fn needs_space(left: Str, right: Str) -> Bool {
  left.has(',') or right.has(',') or comma.may_mark_thousands("{left},{right}", left.size)
}

spec fn are_sound_until(entries: [Found], end: Int) -> Bool {
  every at, each in entries { reader.is_sound(each, :citations) == (at < end) }
}

// Whether a list is read as these entries, and each that's in doubt still is.
pub spec fn is_read_as(text: [u8], entries: [Found]) -> Bool { are_kept(found_in(text), entries) }

spec fn are_kept(all: [Found], entries: [Found]) -> Bool {
  all.size == entries.size and every at, each in entries {
    all[at].in_full() == each.in_full() and (all[at].is_in_doubt or not each.is_in_doubt)
  }
}

// The one way that these entries are written as a list.
pub spec fn joined(entries: [Found], spacing: Spacing) -> [u8] {
  opaque

  claim if are_utf8(entries) { is_utf8(result) }

  if spacing is :spaced { return joined_with(entries, :everywhere) }
  tight = joined_with(entries, :nowhere)
  if is_read_as(tight, entries) { tight } else { joined_with(entries, :where_needed) }
}

spec fn joined_with(entries: [Found], padding: Padding) -> [u8] {
  opaque

  decreases entries.size

  claim if are_utf8(entries) { is_utf8(result) }

  last = entries.last() else return []
  front = entries[..entries.size - 1]
  text = text_after(front, last)
  if front.size == 0 { return text }
  joined_with(front, padding)
    + separator_after(front, last)
    + space_after(front, last, padding)
    + text
}

spec fn are_utf8(entries: [Found]) -> Bool {
  every each in entries { is_utf8(each.carried) and is_utf8(each.text) }
}

spec fn separator_after(front: [Found], next: Found) -> [u8] {
  if front.last() is some(last) and last.is_under_label() and not next.is_under_label() {
    ";"
  } else {
    ","
  }
}

// What follows that separator.
spec fn space_after(front: [Found], next: Found, padding: Padding) -> [u8] {
  require front.size > 0

  left = front[front.size - 1].text
  right = text_after(front, next)
  is_needed = separator_after(front, next) == ","
    and (left.has(',') or right.has(',') or is_ambiguous_comma(left + [','] + right, left.size))
  if padding is :everywhere or (padding is :where_needed and is_needed) { " " } else { "" }
}

spec fn text_after(front: [Found], next: Found) -> [u8] {
  if next.label() == last_label(front) { next.text } else { next.in_full() }
}

spec fn last_label(entries: [Found]) -> [u8] {
  if entries.last() is some(last) { last.label() } else { [] }
}
