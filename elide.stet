// Compresses and expands written references such as "321–28, 330, xii–xiv".

pub module

// Lists come from people, so no text may put an index or a sum out of range.
must only panic explicitly

import ./src/ending
import ./src/entry
import ./src/fault
import ./src/list
import ./src/prefix
import ./src/range
import ./src/sequence

pub type Style = ending.Style
pub type Dash = entry.Dash
pub type Number = ending.Number
pub type Range = range.Range
pub type Sequence = sequence.Sequence
pub type Prefix = prefix.Prefix
pub type Numerals = sequence.Numerals
pub type Fault = fault.Fault

// An entry that has no one sure meaning. `offset` is where it starts in the given text, in bytes.
pub data Problem { entry: Text, offset: Size, fault: Fault }

pub Problem is Shown {
  fn text(self) -> Text { "\"{@entry}\": {@fault}" }
}

pub data Restyled { text: Text, problems: List<Problem> }
pub data Reading { ranges: List<Range>, problems: List<Problem> }

// Rewrites a list in a style, merging its ranges as `write` does. An entry that has a problem is
// reported, and kept as it was written at the end of the list.
pub fn restyle(text: Str, style: Style, dash: Dash = :en_dash) -> Restyled {
  Reading { ranges, problems } = read_lossy(text)
  entries = written_entries(ranges, style, dash) + problems.map(problem => problem.entry)
  Restyled { text: entries.join(", "), problems }
}

// Returns a range for each entry, in the order written. Fails on the first entry with a problem.
pub fn read(text: Str) -> List<Range> fails Problem {
  claim succeeds == (doubtful_entries(text).size == 0)
  claim if succeeds { are_meant(list.entries(text), result) }
  claim if fails problem { problem.entry == doubtful_entries(text)[0] }

  Reading { ranges, problems } = read_lossy(text)
  proof if problems.is_empty() { filter_all(list.entries(text), found => has_meaning(found)) }
  if problems.first() is some(problem) { fail problem }
  ranges
}

// Reads as `read` does, but carries on past problems. The ranges leave those entries out.
pub fn read_lossy(text: Str) -> Reading {
  // No entry goes missing.
  claim result.ranges.size + result.problems.size == list.entries(text).size

  // Each one that has a meaning gives that range, and each other one is pointed out where it is.
  claim are_meant(sound_entries(text), result.ranges)
  claim entries_of(result.problems) == doubtful_entries(text)
  claim every problem in result.problems {
    appears_at(text, problem.entry, problem.offset) and list.stays_whole(problem.entry)
  }

  var ranges = List<Range>(), problems = List<Problem>()
  for at, item in list.split(text) {
    spec done = list.entries(text)[..at]

    invariant are_meant(done.filter(found => has_meaning(found)), ranges)
    invariant entries_of(problems) == done.filter(found => not has_meaning(found))
    invariant every problem in problems {
      appears_at(text, problem.entry, problem.offset) and list.stays_whole(problem.entry)
    }

    prove list.entries(text)[..at + 1] == list.entries(text)[..at] + [item.text.bytes]
    ranges.push(entry.read(item.text)) catch reason {
      problems.push(Problem { entry: item.text, offset: item.offset, fault: reason })
    }
  }

  Reading { ranges, problems }
}

// Writes ranges as a list. Those of each sequence are sorted, and merged where they touch or
// overlap. The sequences keep the order in which they first appear.
pub fn write(ranges: [Range], style: Style, dash: Dash = :en_dash) -> Text {
  written_entries(ranges, style, dash).join(", ")
}

fn written_entries(ranges: [Range], style: Style, dash: Dash) -> List<Text> {
  range.merge(ranges).map(merged => entry.write(merged, style, dash))
}

spec fn has_meaning(text: [u8]) -> Bool {
  any range: Range { entry.means(text, range) }
}

spec fn sound_entries(text: [u8]) -> [[u8]] {
  list.entries(text).filter(found => has_meaning(found))
}

spec fn doubtful_entries(text: [u8]) -> [[u8]] {
  list.entries(text).filter(found => not has_meaning(found))
}

// Whether each entry means the range in its place, and no other.
spec fn are_meant(entries: [[u8]], ranges: [Range]) -> Bool {
  entries.size == ranges.size and every at, meant in ranges {
    entry.means(entries[at], meant) and every other: Range {
      if entry.means(entries[at], other) { other == meant }
    }
  }
}

spec fn entries_of(problems: [Problem]) -> [[u8]] { problems.map(problem => problem.entry.bytes) }
