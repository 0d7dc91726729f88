// Splits a written list into its entries.

import unicode

// An entry without the space around it, and where it starts in the list, in bytes.
pub data Item { text: Str, offset: Size }

const separators = ascii_set(",;\n\r")

// Blank entries are left out, since they cover nothing.
pub fn split(list: Str) -> List<Item> {
  var items = List<Item>(), start = 0
  for end in 0..=list.size {
    if end < list.size and not separators.has(list[end]) { continue }
    (space, rest) = unicode.split_prefix_where(list[start..end], c => c.is_space())
    if not rest.is_empty() {
      items.push(Item { text: unicode.trim(rest), offset: start + space.size })
    }

    start = end + 1
  }

  items
}
