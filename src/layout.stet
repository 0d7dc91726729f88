// Joins entries into a written list, so that each is read under its own label.

import ./entry { is_bare }
import ./list
import ./prefix { label_of }

// An entry's text, and the label that's carried to it. That's empty if the text has one of its own.
pub data Entry { carried: Text, text: Text }

// Takes the label off an entry, so that it's only written where it's needed.
pub fn Entry.lift_label(text: Str) -> Entry {
  proved require is_bare(text)

  claim result.in_full() == text and label_of(result.text) == []
  claim list.is_entry(result.carried, result.text)

  (label, rest) = prefix.cut_after_label(text)
  Entry { carried: label, text: rest }
}

pub spec fn Entry.in_full(self) -> [u8] { @carried.bytes + @text }

pub spec fn Entry.label(self) -> [u8] {
  if @carried == "" { label_of(@text) } else { @carried.bytes }
}

pub spec fn in_full(entries: [Entry]) -> [[u8]] { entries.map(each => each.in_full()) }

// The one way that these entries are written as a list.
pub spec fn joined(entries: [Entry]) -> [u8] {
  opaque

  decreases entries.size

  claim is_utf8(result)

  last = entries.last() else return []
  front = entries[..entries.size - 1]
  joined(front) + separator_after(front, last) + text_after(front, last)
}

pub spec fn separator_after(front: [Entry], next: Entry) -> [u8] {
  if front.size == 0 { return [] }
  if next.label() == [] and last_label(front) != [] { "; " } else { ", " }
}

pub spec fn text_after(front: [Entry], next: Entry) -> [u8] {
  if next.label() == last_label(front) { next.text.bytes } else { next.in_full() }
}

pub spec fn last_label(entries: [Entry]) -> [u8] {
  if entries.last() is some(last) { last.label() } else { [] }
}

// Writes a carried label only where it doesn't carry on from the entry before.
pub fn join(entries: [Entry]) -> Text {
  claim result == joined(entries)

  var text = "", previous: Str = ""
  for at, next in entries {
    invariant text == joined(entries[..at]) and previous == last_label(entries[..at])

    label = if next.carried.is_empty() {
      prefix.cut_after_label(next.text).0
    } else {
      next.carried[..]
    }

    // After a comma, the previous label would carry on.
    if at > 0 {
      text.add(if label.is_empty() and not previous.is_empty() { "; " } else { ", " })
    }

    if label != previous { text.add(next.carried) }
    text.add(next.text)
    previous = label
  }

  text
}
