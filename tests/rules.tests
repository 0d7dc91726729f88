// Tests the rules in NOTES.md on whole lists, as a user of the package sees them.

import elide { Dash, Number, Range, Style }
import ./helpers { jumble }
import ./model

// A small world, so that entries often touch. Position 0 of each kind is i, or else 96, which puts
// the step from two digits to three in the middle.
type Kind = plain | appendix | figure | front_matter | plate
type Position = Int where 0 <= it <= 9
data Entry { kind: Kind, from: Position, to: Position }

const romans: List<Text> = ["i", "ii", "iii", "iv", "v", "vi", "vii", "viii", "ix", "x"]

fn page(kind: Kind, position: Int) -> Text {
  match kind {
    :plain => "{96 + position}"
    :appendix => "A-{96 + position}"
    :figure => "C{96 + position}"
    :front_matter => romans[position]
    :plate => romans[position].upper_ascii()
  }
}

fn Entry.text(self) -> Text { "{page(@kind, @from)}-{page(@kind, @to)}" }

// An entry such as 100-96 looks backward, but it's the short way to write 100-196.
fn Entry.end(self) -> Int {
  if @kind is :plain and @to < 4 <= @from { @to + 100 } else { @to }
}

// Marks each page that's covered, and writes out the runs of marks.
fn model_runs(entries: [Entry], kind: Kind) -> List<Text> {
  marks = List.filled_by(
    105,
    at => entries.any(entry => entry.kind == kind and entry.from <= at <= entry.end()),
  )
  var runs = List<Text>(), length = 0
  for at, is_marked in marks {
    if not is_marked and length == 1 { runs.push(page(kind, at - 1)) }
    if not is_marked and length > 1 { runs.push("{page(kind, at - length)}–{page(kind, at - 1)}") }
    length = if is_marked { length + 1 } else { 0 }
  }

  runs
}

test "restyling agrees with a model that marks every page" (entries: List<Entry>, style: Style) {
  var kinds = List<Kind>()
  for entry in entries {
    if entry.from <= entry.end() { kinds.push_unique(entry.kind) }
  }

  backward = entries.filter(entry => entry.from > entry.end()).map(entry => entry.text())
  expected = kinds.flat_map(kind => model_runs(entries, kind)) + backward

  restyled = elide.restyle(entries.map(entry => entry.text()).join(", "), style)
  expect restyled.problems.map(problem => problem.entry) == backward
  expect elide.restyle(restyled.text, :full).text == expected.join(", ")
}

test "any range reads back as it was written" (range: Range, style: Style, dash: Dash) {
  expect elide.read(elide.write([range], style, dash)) == [range]
}

test "every short range reads back, in every style" {
  style = each(Style.all)
  for first in 0..1020 {
    for last in first..first + 25 {
      range = Range { first, last }
      expect elide.read(elide.write([range], style)) == [range]
    }
  }
}

// Random text is seldom a list, so these are strung together instead.
const scraps: List<Text> =
  "0|1|9|12|100|x|I|C|A|p.|p. |Fig. 3, |and|or |f|9t|n|9nn|§|é|-|-|–| |\u{a0}|,|, |, |;|.|\n".split(
    '|'
  ).map(scrap => "{scrap}")

fn expect_nothing_changes(text: Str, style: Style, dash: Dash) {
  before = elide.read_citations_lossy(text)
  restyled = elide.restyle(text, style, dash)
  after = elide.read_citations_lossy(restyled.text)

  expect elide.write_citations(after.citations, :full)
    == elide.write_citations(before.citations, :full)
  expect after == model.read_citations(restyled.text)
  expect model.in_full(restyled.text, after.problems) == model.in_full(text, before.problems)
  expect restyled.problems.all(problem => text[problem.offset..].starts_with(problem.entry))
  expect_model_agrees(text, style, dash)

  compact = elide.restyle(text, style, dash, :compact)
  expect compact.problems == restyled.problems
  expect elide.restyle(compact.text, :full).text == elide.restyle(restyled.text, :full).text
}

// A misreading that's the same before and after would pass a test that only uses the package's
// reader, so here the model reads both.
fn expect_model_agrees(text: Str, style: Style, dash: Dash) {
  meant = model.read_citations(text)
  expect elide.read_citations_lossy(text) == meant
  expect elide.read_lossy(text) == model.read(text)

  restyled = elide.restyle(text, style, dash)
  expect restyled.text == model.restyle(text, style, dash)
  expect restyled.problems == meant.problems
  expect model.read_citations(restyled.text).citations == model.runs(meant.citations)
}

test "restyling keeps the numbers and the problems of a jumbled list" (
  picks: List<u8>,
  style: Style,
  dash: Dash,
) {
  expect_nothing_changes(jumble(scraps, picks), style, dash)
}

test "restyling keeps the numbers and the problems of any text" (
  text: Text,
  style: Style,
  dash: Dash,
) {
  expect_nothing_changes(text, style, dash)
}

test "restyling keeps a range, whatever three scraps come before it" {
  range = each("121–28", "x–xii")
  for a in scraps {
    for b in scraps {
      for c in scraps { expect_nothing_changes("{a}{b}{c}{range}", :full, :hyphen) }
    }
  }
}

// These include every space and dash, and letters and marks of each kind.
test "each character up to U+30FF has the part in a list that the model gives it" {
  (before, after) = each(("", "1"), ("A", "1"), ("p", "x"), ("1", "2"), ("1", ""), ("1t", "2t"))
  for c in '\u{0}'..='\u{30ff}' {
    text = "{before}{c}{after}"
    expect elide.read_lossy(text) == model.read(text)
    expect elide.read_citations_lossy(text) == model.read_citations(text)
  }
}

test "every entry of up to six digits, tags and dashes is read as the model reads it" {
  var entries: List<Text> = [each("0", "1", "32", "n", "x", "A-3")]
  for _ in 0..5 {
    entries = entries.flat_map(front => "1 0 t n - x".words().map(next => front + next))
    for text in entries {
      expect elide.read_citations_lossy(text) == model.read_citations(text)
    }
  }
}

test "every short entry of letters, digits and dashes is read as the model reads it" {
  var entries: List<Text> = [each("", "p.", "p. ")]
  for _ in 0..5 {
    entries = entries.flat_map(front => "ACIi3-– ".chars.map(next => "{front}{next}"))
    for text in entries { expect elide.read_lossy(text) == model.read(text) }
  }
}
