// Splits a written list into its entries.

import unicode

// An entry without the space around it, and where it starts in the list, in bytes.
pub data Item { text: Str, offset: Size }

const separators = ascii_set(",;\n\r")

// Blank entries are left out, since they cover nothing. A comma that may mark thousands stays
// inside its entry, since splitting "1,496–500" there could turn it into other numbers.
pub fn split(list: Str) -> List<Item> {
  is_packed = has_packed_entries(list)
  var items = List<Item>(), start = 0
  for end in 0..=list.size {
    if end < list.size and not separators.has(list[end]) { continue }
    if not is_packed and may_mark_thousands(list, end) { continue }
    (space, rest) = unicode.split_prefix_where(list[start..end], c => c.is_space())
    if not rest.is_empty() {
      items.push(Item { text: unicode.trim(rest), offset: start + space.size })
    }

    start = end + 1
  }

  items
}

// Whether the list is written as in a print dialog, like "1,3,100-120": no comma has a space after
// it, and at least one can only be a separator.
fn has_packed_entries(list: Str) -> Bool {
  var has_separator = false
  for at, byte in list.bytes {
    if byte != ',' { continue }
    next = list[at + 1..].chars.first() else continue
    if next.is_space() { return false }
    if not may_mark_thousands(list, at) { has_separator = true }
  }

  has_separator
}

// Whether there's a comma here, with one to three digits before it and exactly three after.
fn may_mark_thousands(list: [u8], at: Size) -> Bool {
  list.get(at) == ',' and 1 <= digits_beside(list, at, -1) <= 3 and digits_beside(list, at, 1) == 3
}

// Counts the digits in a row to one side of a position, as far as four.
fn digits_beside(list: [u8], at: Size, step: Int) -> Int {
  require step == 1 or step == -1

  for count in 0..4 {
    if list.get(at + step * (count + 1)) is not some('0'..='9') { return count }
  }

  4
}
