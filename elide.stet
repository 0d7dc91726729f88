// Compresses and expands written references such as "321–28, 330, xii–xiv".

pub module

// Lists come from people, so no text may put an index or a sum out of range.
must only panic explicitly

part src/proofs/elide

import ./src/ending
import ./src/entry
import ./src/fault
import ./src/list
import ./src/prefix
import ./src/range
import ./src/sequence

pub type Style = ending.Style
pub type Dash = entry.Dash
pub type Number = ending.Number
pub type Range = range.Range
pub type Sequence = sequence.Sequence
pub type Prefix = prefix.Prefix
pub type Numerals = sequence.Numerals
pub type Fault = fault.Fault

// An entry that has no one sure meaning. `offset` is where it starts in the given text, in bytes.
pub data Problem { entry: Text, offset: Size, fault: Fault }

pub Problem is Shown {
  fn text(self) -> Text { "\"{@entry}\": {@fault}" }
}

pub data Restyled { text: Text, problems: List<Problem> }
pub data Reading { ranges: List<Range>, problems: List<Problem> }

// Rewrites a list in a style, merging its ranges as `write` does. An entry that has a problem is
// reported, and kept as it was written at the end of the list.
pub fn restyle(text: Str, style: Style, dash: Dash = :en_dash) -> Restyled {
  claim terminates

  // The new text covers just the same numbers of each sequence.
  claim every sequence: Sequence {
    every number: Int {
      covers(result.text, sequence, number) == covers(text, sequence, number)
    }
  }

  // It's the merged ranges in the style, and then each doubtful entry, which is still doubtful.
  claim are_meant(sound_entries(result.text), range.merge(read_lossy(text).ranges))
  claim list.entries(result.text)
    == in_style(range.merge(read_lossy(text).ranges), style, dash) + doubtful_entries(text)
  claim doubtful_entries(result.text) == doubtful_entries(text)
  claim result.problems == read_lossy(text).problems
  claim result.text == list.entries(result.text).join(", ")

  Reading { ranges, problems } = read_lossy(text)
  entries = written_entries(ranges, style, dash) + problems.map(problem => problem.entry)
  proof joined_reads_back(entries, range.merge(ranges), style, dash, entries_of(problems))
  proof covers_as_its_ranges(text, ranges)
  proof covers_as_its_ranges(entries.join(", "), range.merge(ranges))
  Restyled { text: entries.join(", "), problems }
}

// Returns a range for each entry, in the order written. Fails on the first entry with a problem.
pub fn read(text: Str) -> List<Range> fails Problem {
  claim succeeds == (doubtful_entries(text).size == 0)
  claim if succeeds { are_meant(list.entries(text), result) }
  claim if fails problem { problem.entry == doubtful_entries(text)[0] }
  claim if fails problem { problem == read_lossy(text).problems[0] }

  Reading { ranges, problems } = read_lossy(text)
  if problems.first() is some(problem) { fail problem }
  ranges
}

// Reads as `read` does, but carries on past problems. The ranges leave those entries out.
pub fn read_lossy(text: Str) -> Reading {
  // No entry goes missing.
  claim result.ranges.size + result.problems.size == list.entries(text).size

  // Each one that has a meaning gives that range, and each other one is pointed out where it is.
  claim are_meant(sound_entries(text), result.ranges)
  claim entries_of(result.problems) == doubtful_entries(text)
  claim every problem in result.problems {
    appears_at(text, problem.entry, problem.offset) and list.stays_whole(problem.entry)
  }

  claim offsets_of(result.problems) == doubtful_offsets(list.split(text))

  var ranges = List<Range>(), problems = List<Problem>()
  for at, item in list.split(text) {
    spec done = list.entries(text)[..at]

    invariant are_meant(done.filter(found => has_meaning(found)), ranges)
    invariant entries_of(problems) == done.filter(found => not has_meaning(found))
    invariant offsets_of(problems) == doubtful_offsets(list.split(text)[..at])

    ranges.push(entry.read(item.text)) catch reason {
      problems.push(Problem { entry: item.text, offset: item.offset, fault: reason })
    }
  }

  Reading { ranges, problems }
}

// Writes ranges as a list. Those of each sequence are sorted, and merged where they touch or
// overlap. The sequences keep the order in which they first appear.
pub fn write(ranges: [Range], style: Style, dash: Dash = :en_dash) -> Text {
  // The text can be read, and covers just the same numbers of each sequence.
  claim range.cover_the_same(read(result), ranges)

  // It's the merged ranges in the style.
  claim read(result) == range.merge(ranges)
  claim list.entries(result) == in_style(range.merge(ranges), style, dash)
  claim result == list.entries(result).join(", ")

  entries = written_entries(ranges, style, dash)
  proof joined_reads_back(entries, range.merge(ranges), style, dash, [])
  entries.join(", ")
}

fn written_entries(ranges: [Range], style: Style, dash: Dash) -> List<Text> {
  claim result == in_style(range.merge(ranges), style, dash)
  claim every at, merged in range.merge(ranges) {
    entry.means_only(result[at], merged) and list.stays_whole(result[at])
  }

  range.merge(ranges).map(merged => entry.write(merged, style, dash))
}

spec fn in_style(ranges: [Range], style: Style, dash: Dash) -> [[u8]] {
  ranges.map(each => entry.written(each, style, dash))
}

// Whether some entry of a written list stands for this number of this sequence, among others.
spec fn covers(text: [u8], sequence: Sequence, number: Int) -> Bool {
  opaque

  any found in list.entries(text) {
    any meant: Range {
      entry.means(found, meant)
        and meant.sequence == sequence
        and meant.first <= number <= meant.last
    }
  }
}

spec fn has_meaning(text: [u8]) -> Bool {
  any range: Range { entry.means(text, range) }
}

spec fn sound_entries(text: [u8]) -> [[u8]] {
  list.entries(text).filter(found => has_meaning(found))
}

spec fn doubtful_entries(text: [u8]) -> [[u8]] {
  list.entries(text).filter(found => not has_meaning(found))
}

spec fn are_meant(entries: [[u8]], ranges: [Range]) -> Bool {
  entries.size == ranges.size and every at, meant in ranges { entry.means_only(entries[at], meant) }
}

spec fn entries_of(problems: [Problem]) -> [[u8]] { problems.map(problem => problem.entry.bytes) }

spec fn offsets_of(problems: [Problem]) -> [Size] { problems.map(problem => problem.offset) }

spec fn doubtful_offsets(items: [list.Item]) -> [Size] {
  items.filter(item => not has_meaning(item.text)).map(item => item.offset)
}
