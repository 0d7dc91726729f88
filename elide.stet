// Compresses and expands written references such as "321–28, 330, xii–xiv".

pub module

// Lists come from people, so no text may put an index or a sum out of range.
must only panic explicitly

import ./src/ending
import ./src/entry
import ./src/fault
import ./src/list
import ./src/prefix
import ./src/range
import ./src/sequence

pub type Style = ending.Style
pub type Dash = entry.Dash
pub type Number = ending.Number
pub type Range = range.Range
pub type Sequence = sequence.Sequence
pub type Prefix = prefix.Prefix
pub type Numerals = sequence.Numerals
pub type Fault = fault.Fault

// An entry that has no one sure meaning. `offset` is where it starts in the given text, in bytes.
pub data Problem { entry: Text, offset: Size, fault: Fault }

pub Problem is Shown {
  fn text(self) -> Text { "\"{@entry}\": {@fault}" }
}

pub data Restyled { text: Text, problems: List<Problem> }
pub data Reading { ranges: List<Range>, problems: List<Problem> }

// Rewrites a list in a style, merging its ranges as `write` does. An entry that has a problem is
// reported, and kept as it was written at the end of the list.
pub fn restyle(text: Str, style: Style, dash: Dash = :en_dash) -> Restyled {
  Reading { ranges, problems } = read_lossy(text)
  entries = written_entries(ranges, style, dash) + problems.map(problem => problem.entry)
  Restyled { text: entries.join(", "), problems }
}

// Returns a range for each entry, in the order written. Fails on the first entry with a problem.
pub fn read(text: Str) -> List<Range> fails Problem {
  Reading { ranges, problems } = read_lossy(text)
  if problems.first() is some(problem) { fail problem }
  ranges
}

// Reads as `read` does, but carries on past problems. The ranges leave those entries out.
pub fn read_lossy(text: Str) -> Reading {
  // No entry goes missing.
  claim result.ranges.size + result.problems.size == list.split(text).size

  var ranges = List<Range>(), problems = List<Problem>()
  for item in list.split(text) {
    ranges.push(entry.read(item.text)) catch reason {
      problems.push(Problem { entry: item.text, offset: item.offset, fault: reason })
    }
  }

  Reading { ranges, problems }
}

// Writes ranges as a list. Those of each sequence are sorted, and merged where they touch or
// overlap. The sequences keep the order in which they first appear.
pub fn write(ranges: [Range], style: Style, dash: Dash = :en_dash) -> Text {
  written_entries(ranges, style, dash).join(", ")
}

fn written_entries(ranges: [Range], style: Style, dash: Dash) -> List<Text> {
  range.merge(ranges).map(merged => entry.write(merged, style, dash))
}
