// Builds lists in which the label of each entry is known, and checks that none moves to another.
// These tests use neither the model nor the claims' rule for labels.

import elide { Dash, Prefix, Range, Sequence, Spacing, Style }
import ./helpers { pick }

// Some differ only in their case or their spaces, and one begins with another.
const labels: List<Text> = [
  "",
  "Fig. ",
  "",
  "Fig. ",
  "Table ",
  "fig. ",
  "Fig.  ",
  "Fig.\u{a0}",
  "Fig. S ",
  "図\u{3000}",
]

const commas: List<Text> = [", ", " ,", ", , ", ",\n", ", \r\n\r\n"]
const line_ends: List<Text> = [";", "; ", "\n", "\r", " \r\n", ",;", ";, ", "\n, "]

type Page = Int where 0 <= it <= 6

data Entry {
  label: u8,
  page: Page,
  is_supplement: Bool,
  is_doubtful: Bool,
  repeats_label: Bool,
  starts_line: Bool,
  separator: u8,
}

fn Entry.attached(self) -> Str {
  if @is_supplement { "S" } else { "" }
}

fn Entry.range(self) -> Range {
  prefix: Prefix = "{pick(labels, @label)}{@attached()}"
  Range { sequence: Sequence { prefix }, first: @page, last: @page }
}

// A doubtful entry has a question mark after its number.
fn list_of(entries: [Entry]) -> Text {
  var text = "", current = ""
  for entry in entries {
    label = pick(labels, entry.label)
    starts_line = entry.starts_line or (label == "" and current != "")
    text.add(pick(if starts_line { line_ends } else { commas }, entry.separator))
    if starts_line or entry.repeats_label or label != current { text.add(label) }
    text.add("{entry.attached()}{entry.page}{if entry.is_doubtful { "?" } else { "" }}")
    current = label
  }

  text
}

fn pages(ranges: [Range]) -> Set<(Sequence, Int)> {
  var found = Set<(Sequence, Int)>()
  for range in ranges {
    for page in range.first..=range.last { found.add((range.sequence, page)) }
  }

  found
}

test "each number stays under its label when a list is read, restyled or written" (
  entries: List<Entry>,
  style: Style,
  dash: Dash,
) {
  spacing = each(Spacing.all)
  text = list_of(entries)
  ranges = entries.filter(entry => not entry.is_doubtful).map(entry => entry.range())
  expect elide.read_lossy(text).ranges == ranges
  expect pages(elide.read_lossy(elide.restyle(text, style, dash, spacing).text).ranges)
    == pages(ranges)
  expect pages(elide.read(elide.write(ranges, style, dash, spacing))) == pages(ranges)
}

test "a problem that's mended after restyling is under the label that it had before" (
  entries: List<Entry>,
  style: Style,
) {
  doubtful = entries.filter(entry => entry.is_doubtful).map(entry => entry.range())
  restyled = elide.restyle(list_of(entries), style, spacing: each(Spacing.all)).text
  expect elide.read_lossy(restyled).problems.size == doubtful.size
  expect elide.read(restyled.replace("?", "")).last_items(doubtful.size) == doubtful
}
