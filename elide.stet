// Compresses and expands written references such as "321–28, 330, xii–xiv".

pub module

// Lists come from people, so no text may put an index or a sum out of range.
must only panic explicitly

part src/proofs/elide

import ./src/citation { merge, without_suffixes }
import ./src/citation_text
import ./src/ending
import ./src/entry { Entry, Label, as_found }
import ./src/fault
import ./src/layout
import ./src/list { Found, in_full }
import ./src/piece
import ./src/prefix
import ./src/range
import ./src/range_text
import ./src/scan
import ./src/sequence

pub type Style = ending.Style
pub type Dash = range_text.Dash
pub type Spacing = layout.Spacing
pub type Number = ending.Number
pub type Range = range.Range
pub type Sequence = sequence.Sequence
pub type Prefix = prefix.Prefix
pub type Numerals = sequence.Numerals
pub type Citation = citation.Citation
pub type Suffix = citation.Suffix
pub type Tag = citation.Tag
pub type Notes = citation.Notes
pub type Fault = fault.Fault
pub type Target = citation.Target  // Only claims use it.

// An entry that has no one sure meaning. `offset` is where it starts in the given text, in bytes.
pub data Problem { entry: Text, offset: Size, fault: Fault }

pub Problem is Shown {
  fn text(self) -> Text { "\"{@entry}\": {@fault}" }
}

pub data Restyled { text: Text, problems: List<Problem> }
pub data Reading { ranges: List<Range>, problems: List<Problem> }
pub data CitationReading { citations: List<Citation>, problems: List<Problem> }

// What a list's entries are read as. A Range has no place for a tag or notes, so there an entry
// that has them is unreadable, and isn't taken for plain pages.
type Form = ranges | citations

// Rewrites a list in a style, merging its entries as `write_citations` does. An entry that has a
// problem is reported, and kept as it was written at the end of the list, under the same label.
pub fn restyle(
  text: Str,
  style: Style,
  dash: Dash = :en_dash,
  spacing: Spacing = :spaced,
) -> Restyled {
  claim terminates

  // The new text covers just the same pages, plainly and under each tag, and the same notes.
  claim every target: Target { covers(result.text, target) == covers(text, target) }

  // It's the merged citations in the style, and then each problem's entry, which is still a
  // problem.
  spec given = read_citations_lossy(text).citations
  spec kept = problem_entries(text, :citations)
  claim are_meant(sound_entries(result.text, :citations), merge(given))
  claim list.entries(result.text) == in_style(merge(given), style, dash) + kept
  claim problem_entries(result.text, :citations) == kept
  claim result.problems == read_citations_lossy(text).problems
  claim result.text == layout.joined(
    written_entries(merge(given), style, dash) + problems_in(list.found_in(text), :citations),
    spacing,
  )

  (CitationReading { citations, problems }, rejected) = read_entries(text, :citations)
  texts = write_merged(citations, style, dash)
  proof problems_keep_label_doubt(
    text,
    written_entries(merge(citations), style, dash),
    as_found(rejected),
  )
  entries = entry.lift_labels(texts) + rejected
  proof joined_reads_back(as_found(entries), merge(citations), style, dash, spacing, kept)
  proof covers_as_its_citations(text, citations)
  proof covers_as_its_citations(layout.joined(as_found(entries), spacing), merge(citations))
  Restyled { text: layout.join(entries, texts.size, spacing), problems }
}

// Returns a range for each entry, in the order written. Fails on the first entry with a problem.
// One with a tag or notes is unreadable here, and needs `read_citations`.
pub fn read(text: Str) -> List<Range> fails Problem {
  claim succeeds == (problem_entries(text, :ranges).size == 0)
  claim if succeeds { are_meant(list.entries(text), without_suffixes(result)) }
  claim if fails problem { problem == read_lossy(text).problems[0] }

  Reading { ranges, problems } = read_lossy(text)
  if problems.first() is some(problem) { fail problem }
  ranges
}

// Reads as `read` does, but carries on past problems. The ranges leave those entries out.
pub fn read_lossy(text: Str) -> Reading {
  // No entry goes missing.
  claim result.ranges.size + result.problems.size == list.entries(text).size

  // Each sound one gives its range, and each other one is pointed out where it is.
  claim are_meant(sound_entries(text, :ranges), without_suffixes(result.ranges))
  claim are_problems_of(text, :ranges, result.problems)

  (CitationReading { citations, problems }, _) = read_entries(text, :ranges)
  var ranges = List<Range>()
  ranges.reserve(citations.size)
  spec given = citations
  for at, cited in take citations {
    invariant ranges == given[..at].map(done => done.pages)

    ranges.push(cited.pages)
  }

  Reading { ranges, problems }
}

// Reads as `read` does, and gives each entry's tag or notes along with its pages.
pub fn read_citations(text: Str) -> List<Citation> fails Problem {
  claim succeeds == (problem_entries(text, :citations).size == 0)
  claim if succeeds { are_meant(list.entries(text), result) }
  claim if fails problem { problem == read_citations_lossy(text).problems[0] }

  CitationReading { citations, problems } = read_citations_lossy(text)
  if problems.first() is some(problem) { fail problem }
  citations
}

// Reads as `read_citations` does, but carries on past problems, and leaves those entries out.
pub fn read_citations_lossy(text: Str) -> CitationReading {
  claim result.citations.size + result.problems.size == list.entries(text).size
  claim are_meant(sound_entries(text, :citations), result.citations)
  claim are_problems_of(text, :citations, result.problems)

  read_entries(text, :citations).0
}

// Writes ranges as a list. Those of each sequence are sorted, and merged where they touch or
// overlap. The sequences keep the order in which they first appear. A label is left out where it
// carries on from the range before. A `:compact` list has no spaces between its entries, unless it
// would then be misread, as "5,100" would.
pub fn write(
  ranges: [Range],
  style: Style,
  dash: Dash = :en_dash,
  spacing: Spacing = :spaced,
) -> Text {
  // The text can be read, and covers just the same numbers of each sequence.
  claim range.cover_the_same(read(result), ranges)

  // It's the merged ranges in the style.
  spec given = without_suffixes(ranges)
  claim without_suffixes(read(result)) == merge(given)
  claim list.entries(result) == in_style(merge(given), style, dash)
  claim result == layout.joined(written_entries(merge(given), style, dash), spacing)

  text = write_citations(without_suffixes(ranges), style, dash, spacing)
  proof ranges_read_back(text, ranges, given, merge(given))
  text
}

// Writes as `write` does, with tags and notes. Pages merge only under the same tag, and notes only
// on the same pages.
pub fn write_citations(
  citations: [Citation],
  style: Style,
  dash: Dash = :en_dash,
  spacing: Spacing = :spaced,
) -> Text {
  // The text can be read, and covers just the same pages and notes.
  claim citation.cover_the_same(read_citations(result), citations)

  // It's the merged citations in the style.
  claim read_citations(result) == merge(citations)
  claim are_meant(list.entries(result), merge(citations))
  claim list.entries(result) == in_style(merge(citations), style, dash)
  claim result == layout.joined(written_entries(merge(citations), style, dash), spacing)

  texts = write_merged(citations, style, dash)
  entries = entry.lift_labels(texts)
  proof joined_reads_back(as_found(entries), merge(citations), style, dash, spacing, [])
  layout.join(entries, texts.size, spacing)
}

// Also returns the entry of each problem.
fn read_entries(text: Str, form: Form) -> (CitationReading, List<Entry>) {
  claim result.0.citations.size + result.0.problems.size == list.entries(text).size
  claim are_meant(sound_entries(text, form), result.0.citations)
  claim if form is :ranges {
    every cited in result.0.citations { cited.suffix is :plain }
  }

  claim are_problems_of(text, form, result.0.problems)
  claim as_found(result.1) == problems_in(list.found_in(text), form)
  claim every kept in result.1 { kept.is_valid() }

  pieces = piece.split(text)
  proof list.pieces_are_found(text, text.size, pieces)
  var citations = List<Citation>(), problems = List<Problem>(), rejected = List<Entry>()
  var label = Label.absent
  for at, source in pieces {
    spec done = list.found_in(text)[..at]

    invariant label.comes_from(list.label_owner(pieces[..at]))
    invariant are_meant(in_full(sound_in(done, form)), citations)
    invariant as_found(rejected) == problems_in(done, form)
    invariant problems.size == rejected.size and every i, problem in problems {
      is_entry_at(text, problem_places(done, form)[i], problem.entry, problem.offset)
    }

    next = Entry.of_piece(source, label)
    prove next.found() == list.found_in(text)[at]
    var has_problem = false
    citations.push(read_entry(next, form)) catch reason {
      problems.push(Problem { entry: next.text, offset: source.offset, fault: reason })
      rejected.push(next)
      has_problem = true
    }

    proof label_doubt_is_the_same_in_each_form(next.text, form)
    label = next.label_after(has_problem)
  }

  (CitationReading { citations, problems }, rejected)
}

fn read_entry(next: Entry, form: Form) -> Citation fails Fault {
  claim succeeds == is_sound(next.found(), form)
  claim if succeeds { citation_text.means_only(next.found().in_full(), result) }
  claim if succeeds and form is :ranges { result.suffix is :plain }

  // Most entries have no label carried to them, and needn't be copied.
  cited = if next.carried().is_empty() {
    read_as(form, next.text)
  } else {
    read_as(form, next.carried() + next.text)
  }

  // This comes last, so that an entry keeps any fault of its own.
  if next.label.is_in_doubt() { fail :ambiguous_label }
  cited
}

fn read_as(form: Form, text: Str) -> Citation fails Fault {
  claim succeeds == has_meaning(text, form)
  claim if succeeds { citation_text.means_only(text, result) } by {
    if form is :ranges { citation_text.range_is_plain(text, result.pages) }
  }

  claim if succeeds and form is :ranges { result.suffix is :plain }

  match form {
    :ranges => Citation { pages: range_text.read(text) }
    :citations => citation_text.read(text)
  }
}

fn write_merged(citations: [Citation], style: Style, dash: Dash) -> List<Text> {
  claim result.map(text => text.bytes) == in_style(merge(citations), style, dash)
  claim every at, merged in merge(citations) { citation_text.means_only(result[at], merged) }
  claim every text in result {
    range_text.is_bare(text) and prefix.label_of(text).size <= prefix.max_label_size
  }

  merge(citations).map(merged => citation_text.write(merged, style, dash))
}

spec fn written_entries(citations: [Citation], style: Style, dash: Dash) -> [Found] {
  in_style(citations, style, dash).map(text => list.lifted(text))
}

spec fn in_style(citations: [Citation], style: Style, dash: Dash) -> [[u8]] {
  citations.map(each => citation_text.written(each, style, dash))
}

// Whether some entry of a written list stands for this page or note, among others.
spec fn covers(text: [u8], target: Target) -> Bool {
  opaque

  any found in list.found_in(text) {
    not found.is_in_doubt and any meant: Citation {
      citation_text.means(found.in_full(), meant) and meant.covers(target)
    }
  }
}

spec fn has_meaning(text: [u8], form: Form) -> Bool {
  match form {
    :ranges => any range: Range { range_text.means(text, range) }
    :citations => citation_text.has_meaning(text)
  }
}

spec fn is_sound(found: Found, form: Form) -> Bool {
  has_meaning(found.in_full(), form) and not found.is_in_doubt
}

spec fn sound_in(all: [Found], form: Form) -> [Found] { all.filter(found => is_sound(found, form)) }

spec fn problems_in(all: [Found], form: Form) -> [Found] {
  all.filter(found => not is_sound(found, form))
}

spec fn sound_entries(text: [u8], form: Form) -> [[u8]] {
  in_full(sound_in(list.found_in(text), form))
}

spec fn problem_entries(text: [u8], form: Form) -> [[u8]] {
  in_full(problems_in(list.found_in(text), form))
}

// Where each entry that isn't sound comes among them all.
spec fn problem_places(all: [Found], form: Form) -> [Int] {
  decreases all.size

  claim result.size == problems_in(all, form).size
    and every place in result { 0 <= place < all.size }

  last = all.last() else return []
  before = problem_places(all[..all.size - 1], form)
  if is_sound(last, form) { before } else { before + [all.size - 1] }
}

// Whether the problems are the entries that aren't sound, each as it's written and where it is.
spec fn are_problems_of(text: Str, form: Form, problems: [Problem]) -> Bool {
  places = problem_places(list.found_in(text), form)
  problems.size == places.size and every at, problem in problems {
    is_entry_at(text, places[at], problem.entry, problem.offset)
  }
}

// Whether the entry that has this place among a list's entries has this text and offset.
spec fn is_entry_at(text: Str, place: Int, written: [u8], offset: Int) -> Bool {
  list.found_in(text).get(place) is some(found)
    and found.text == written
    and piece.split(text).get(place) is some(own)
    and own.offset == offset
    and appears_at(text, written, offset)
    and piece.stays_whole(written)
}

spec fn are_meant(entries: [[u8]], citations: [Citation]) -> Bool {
  entries.size == citations.size
    and every at, meant in citations { citation_text.means_only(entries[at], meant) }
}
