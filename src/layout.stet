// Joins entries into a written list, so that each is read under its own label.

part proofs/layout

import ./comma { has_digit, is_ambiguous_comma, is_packed_at }
import ./line { ends_line }
import ./list as lists {
  as_carried, found_before, has_label_in_doubt, is_entry, is_label_doubt_unbroken, last_labeled,
  passes_label_in_doubt,
}
import ./piece { inked, piece_start, separates, stays_whole }
import ./prefix { label_of }
import ./range_text { is_bare }
import ./scan { chars_of }

// Whether the caller wants a space between one entry and the next.
pub type Spacing = spaced | compact

// Which separators get a space after them. A compact list takes one of the last two.
pub type Padding = everywhere | nowhere | where_needed

// An entry's text, and the label that's carried to it. That's empty if the text has one of its own.
// An entry that was reached by a label in doubt has to be written so that it still is.
pub data Entry { carried: Text, text: Text, is_in_doubt: Bool = false }

// Takes the label off an entry, so that it's only written where it's needed.
pub fn Entry.lift_label(text: Str) -> Entry {
  proved require is_bare(text), label_of(text).size <= prefix.max_label_size

  claim result.in_full() == text and label_of(result.text) == []
  claim lists.is_entry(result.carried, result.text) and not result.is_in_doubt

  (label, rest) = prefix.cut_after_label(text)
  Entry { carried: label, text: rest }
}

pub spec fn Entry.found(self) -> lists.Found {
  lists.Found { carried: @carried.bytes, text: @text.bytes, is_in_doubt: @is_in_doubt }
}

pub spec fn Entry.in_full(self) -> [u8] { @carried.bytes + @text }

pub spec fn Entry.label(self) -> [u8] { @found().label() }

// A label that's too long isn't carried, but the entries that it leaves in doubt are under it.
pub spec fn Entry.is_under_label(self) -> Bool { @label() != [] or @is_in_doubt }

pub spec fn as_found(entries: [Entry]) -> [lists.Found] { entries.map(each => each.found()) }

pub spec fn in_full(entries: [Entry]) -> [[u8]] { entries.map(each => each.in_full()) }

// Whether a list is read as these entries, and each that's in doubt still is.
pub spec fn is_read_as(text: [u8], entries: [Entry]) -> Bool {
  are_kept(lists.found_in(text), entries)
}

pub spec fn are_kept(all: [lists.Found], entries: [Entry]) -> Bool {
  all.size == entries.size and every at, each in entries {
    all[at].in_full() == each.in_full() and (all[at].is_in_doubt or not each.is_in_doubt)
  }
}

// The one way that these entries are written as a list.
pub spec fn joined(entries: [Entry], spacing: Spacing) -> [u8] {
  opaque

  claim is_utf8(result)

  if spacing is :spaced { return joined_with(entries, :everywhere) }
  tight = joined_with(entries, :nowhere)
  if is_read_as(tight, entries) { tight } else { joined_with(entries, :where_needed) }
}

pub spec fn joined_with(entries: [Entry], padding: Padding) -> [u8] {
  opaque

  decreases entries.size

  claim is_utf8(result)

  last = entries.last() else return []
  front = entries[..entries.size - 1]
  text = text_after(front, last)
  if front.size == 0 { return text }
  joined_with(front, padding)
    + separator_after(front, last)
    + space_after(front, last, padding)
    + text
}

pub spec fn separator_after(front: [Entry], next: Entry) -> [u8] {
  if front.last() is some(last) and last.is_under_label() and not next.is_under_label() {
    ";"
  } else {
    ","
  }
}

// What follows that separator.
pub spec fn space_after(front: [Entry], next: Entry, padding: Padding) -> [u8] {
  require front.size > 0

  left = front[front.size - 1].text.bytes
  right = text_after(front, next)
  is_needed = separator_after(front, next) == ","
    and (left.has(',')
      or right.has(',')
      or comma.is_ambiguous_comma(left + [','] + right, left.size))
  if padding is :everywhere or (padding is :where_needed and is_needed) { " " } else { "" }
}

pub spec fn text_after(front: [Entry], next: Entry) -> [u8] {
  if next.label() == last_label(front) { next.text.bytes } else { next.in_full() }
}

pub spec fn last_label(entries: [Entry]) -> [u8] {
  if entries.last() is some(last) { last.label() } else { [] }
}

// A compact list has no spaces between its entries, unless it would then be misread. "5,100" would
// have an ambiguous comma, and "1,3,1,234" would make two pages of the problem "1,234".
pub fn join(entries: [Entry], spacing: Spacing) -> Text {
  claim result == joined(entries, spacing)

  if spacing is :spaced { return join_with(entries, :everywhere) }

  // How a comma is read depends on the whole list, so the reader decides.
  tight = join_with(entries, :nowhere)
  if reads_back(tight, entries) { tight } else { join_with(entries, :where_needed) }
}

fn reads_back(text: Str, entries: [Entry]) -> Bool {
  claim result == is_read_as(text, entries)

  items = lists.split(text)
  if items.size != entries.size { return false }
  for at, item in items {
    if item.carried + item.text != entries[at].carried + entries[at].text { return false }
    if entries[at].is_in_doubt and not item.is_in_doubt { return false }
  }

  true
}

// Writes a carried label only where it doesn't carry on from the entry before. It never reads the
// text that it's adding to, which would take quadratic time in JavaScript.
fn join_with(entries: [Entry], padding: Padding) -> Text {
  claim result == joined_with(entries, padding)

  var text = "", previous: Str = ""
  for at, next in entries {
    invariant text == joined_with(entries[..at], padding) and previous == last_label(entries[..at])

    label = if next.carried.is_empty() {
      prefix.cut_after_label(next.text).0
    } else {
      next.carried[..]
    }

    front: Str = if label == previous { "" } else { next.carried }
    if at > 0 {
      // After a comma, the previous label would carry on, and so would its doubt.
      follows_label = not previous.is_empty() or entries[at - 1].is_in_doubt
      ends_label = follows_label and label.is_empty() and not next.is_in_doubt
      has_space = match padding {
        :everywhere => true
        :nowhere => false
        :where_needed => not ends_label and needs_space(entries[at - 1].text, front + next.text)
      }

      text.push(if ends_label { ';' } else { ',' })
      if has_space { text.push(' ') }
    }

    text.add(front)
    text.add(next.text)
    previous = label
  }

  text
}

// Without its space, a comma between two entries could pass for part of a number. Or it could make
// its line look like a print dialog's, where an entry's own comma would separate too.
fn needs_space(left: Str, right: Str) -> Bool {
  left.has(',') or right.has(',') or comma.may_mark_thousands("{left},{right}", left.size)
}
