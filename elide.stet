// Compresses and expands written references such as "321–28, 330, xii–xiv".

pub module

// Lists come from people, so no text may put an index or a sum out of range.
must only panic explicitly

part src/proofs/elide

import ./src/citation { merge, without_suffixes }
import ./src/citation_text
import ./src/ending
import ./src/entry { as_found }
import ./src/fault
import ./src/format { Found, in_full }
import ./src/layout
import ./src/prefix
import ./src/range
import ./src/range_text
import ./src/reader {
  Contents, Form, Rejected, are_meant, is_sound, problem_entries, problems_in, sound_entries,
}
import ./src/sequence

pub type Style = ending.Style
pub type Dash = range_text.Dash
pub type Spacing = layout.Spacing
pub type Number = ending.Number
pub type Range = range.Range
pub type Sequence = sequence.Sequence
pub type Prefix = prefix.Prefix
pub type Numerals = sequence.Numerals
pub type Citation = citation.Citation
pub type Suffix = citation.Suffix
pub type Tag = citation.Tag
pub type Notes = citation.Notes
pub type Fault = fault.Fault
pub type Target = citation.Target  // Only claims use it.

// An entry that has no one sure meaning. `offset` is where it starts in the given text, in bytes.
pub data Problem { entry: Text, offset: Size, fault: Fault }

pub Problem is Shown {
  fn text(self) -> Text { "\"{@entry}\": {@fault}" }
}

pub data Restyled { text: Text, problems: List<Problem> }
pub data Reading { ranges: List<Range>, problems: List<Problem> }
pub data CitationReading { citations: List<Citation>, problems: List<Problem> }

// Rewrites a list in a style, merging its entries as `write_citations` does. An entry that has a
// problem is reported, and kept as it was written at the end of the list, under the same label.
pub fn restyle(
  text: Str,
  style: Style,
  dash: Dash = :en_dash,
  spacing: Spacing = :spaced,
) -> Restyled {
  claim terminates

  // The new text covers just the same pages, plainly and under each tag, and the same notes.
  claim every target: Target { covers(result.text, target) == covers(text, target) }

  // It's the merged citations in the style, and then each problem's entry, which is still a
  // problem.
  spec given = read_citations_lossy(text).citations
  spec kept = problem_entries(text, :citations)
  claim are_meant(sound_entries(result.text, :citations), merge(given))
  claim format.entries(result.text) == in_style(merge(given), style, dash) + kept
  claim problem_entries(result.text, :citations) == kept
  claim result.problems == read_citations_lossy(text).problems

  spec written = written_entries(merge(given), style, dash)
  spec unsound = problems_in(format.found_in(text), :citations)
  claim result.text == layout.joined(written + unsound, spacing)

  Contents { citations, rejected } = reader.read(text, :citations)
  texts = write_merged(citations, style, dash)
  entries = entry.lift_labels(texts) + rejected.map(each => each.entry)
  prove as_found(entries) == written + unsound
  proof problems_keep_label_doubt(text, written, unsound)
  proof joined_reads_back(as_found(entries), merge(citations), style, dash, spacing, kept)
  proof covers_as_its_citations(text, citations)
  proof covers_as_its_citations(layout.joined(as_found(entries), spacing), merge(citations))
  Restyled { text: layout.join(entries, texts.size, spacing), problems: rejected.map(as_problem) }
}

// Returns a range for each entry, in the order written. Fails on the first entry with a problem.
// One with a tag or notes is unreadable here, and needs `read_citations`.
pub fn read(text: Str) -> List<Range> fails Problem {
  claim succeeds == (problem_entries(text, :ranges).size == 0)
  claim if succeeds { are_meant(format.entries(text), without_suffixes(result)) }
  claim if fails problem { problem == read_lossy(text).problems[0] }

  Reading { ranges, problems } = read_lossy(text)
  if problems.first() is some(problem) { fail problem }
  ranges
}

// Reads as `read` does, but carries on past problems. The ranges leave those entries out.
pub fn read_lossy(text: Str) -> Reading {
  // No entry goes missing.
  claim result.ranges.size + result.problems.size == format.entries(text).size

  // Each sound one gives its range, and each other one is pointed out where it is.
  claim are_meant(sound_entries(text, :ranges), without_suffixes(result.ranges))
  claim are_problems_of(text, :ranges, result.problems)

  Contents { citations, rejected } = reader.read(text, :ranges)
  var ranges = List<Range>()
  ranges.reserve(citations.size)
  spec given = citations
  for at, cited in take citations {
    invariant ranges == given[..at].map(done => done.pages)

    ranges.push(cited.pages)
  }

  Reading { ranges, problems: rejected.map(as_problem) }
}

// Reads as `read` does, and gives each entry's tag or notes along with its pages.
pub fn read_citations(text: Str) -> List<Citation> fails Problem {
  claim succeeds == (problem_entries(text, :citations).size == 0)
  claim if succeeds { are_meant(format.entries(text), result) }
  claim if fails problem { problem == read_citations_lossy(text).problems[0] }

  CitationReading { citations, problems } = read_citations_lossy(text)
  if problems.first() is some(problem) { fail problem }
  citations
}

// Reads as `read_citations` does, but carries on past problems, and leaves those entries out.
pub fn read_citations_lossy(text: Str) -> CitationReading {
  claim result.citations.size + result.problems.size == format.entries(text).size
  claim are_meant(sound_entries(text, :citations), result.citations)
  claim are_problems_of(text, :citations, result.problems)

  Contents { citations, rejected } = reader.read(text, :citations)
  CitationReading { citations, problems: rejected.map(as_problem) }
}

// Writes ranges as a list. Those of each sequence are sorted, and merged where they touch or
// overlap. The sequences keep the order in which they first appear. A label is left out where it
// carries on from the range before. A `:compact` list has no spaces between its entries, unless it
// would then be misread, as "5,100" would.
pub fn write(
  ranges: [Range],
  style: Style,
  dash: Dash = :en_dash,
  spacing: Spacing = :spaced,
) -> Text {
  // The text can be read, and covers just the same numbers of each sequence.
  claim range.cover_the_same(read(result), ranges)

  // It's the merged ranges in the style.
  spec given = without_suffixes(ranges)
  claim without_suffixes(read(result)) == merge(given)
  claim format.entries(result) == in_style(merge(given), style, dash)
  claim result == layout.joined(written_entries(merge(given), style, dash), spacing)

  text = write_citations(without_suffixes(ranges), style, dash, spacing)
  proof ranges_read_back(text, ranges, given, merge(given))
  text
}

// Writes as `write` does, with tags and notes. Pages merge only under the same tag, and notes only
// on the same pages.
pub fn write_citations(
  citations: [Citation],
  style: Style,
  dash: Dash = :en_dash,
  spacing: Spacing = :spaced,
) -> Text {
  // The text can be read, and covers just the same pages and notes.
  claim citation.cover_the_same(read_citations(result), citations)

  // It's the merged citations in the style.
  claim read_citations(result) == merge(citations)
  claim are_meant(format.entries(result), merge(citations))
  claim format.entries(result) == in_style(merge(citations), style, dash)
  claim result == layout.joined(written_entries(merge(citations), style, dash), spacing)

  texts = write_merged(citations, style, dash)
  entries = entry.lift_labels(texts)
  proof joined_reads_back(as_found(entries), merge(citations), style, dash, spacing, [])
  layout.join(entries, texts.size, spacing)
}

fn as_problem(rejected: Rejected) -> Problem {
  Problem { entry: rejected.entry.text, offset: rejected.offset, fault: rejected.fault }
}

fn write_merged(citations: [Citation], style: Style, dash: Dash) -> List<Text> {
  claim result.map(text => text.bytes) == in_style(merge(citations), style, dash)
  claim every at, merged in merge(citations) { citation_text.means_only(result[at], merged) }
  claim every text in result {
    range_text.is_bare(text) and prefix.label_of(text).size <= prefix.max_label_size
  }

  merge(citations).map(merged => citation_text.write(merged, style, dash))
}

spec fn written_entries(citations: [Citation], style: Style, dash: Dash) -> [Found] {
  in_style(citations, style, dash).map(text => format.lifted(text))
}

spec fn in_style(citations: [Citation], style: Style, dash: Dash) -> [[u8]] {
  citations.map(each => citation_text.written(each, style, dash))
}

// Whether some entry of a written list stands for this page or note, among others.
spec fn covers(text: [u8], target: Target) -> Bool {
  opaque

  any found in format.found_in(text) {
    not found.is_in_doubt and any meant: Citation {
      citation_text.means(found.in_full(), meant) and meant.covers(target)
    }
  }
}

// Whether the problems are the entries that aren't sound, each as it's written and where it is.
spec fn are_problems_of(text: Str, form: Form, problems: [Problem]) -> Bool {
  places = reader.problem_places(format.found_in(text), form)
  problems.size == places.size and every at, problem in problems {
    reader.is_entry_at(text, places[at], problem.entry, problem.offset)
  }
}
