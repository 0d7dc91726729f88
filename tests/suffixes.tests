// Lists with tags and notes, as a user of the package sees them.

import elide { Citation, Dash, Notes, Problem, Range, Reading, Restyled, Sequence, Style, Tag }
import ./helpers { restyle_sound }

test "tags and notes stand among the other pages, and merge with their own kind" {
  (given, restyled) = each(
    ("120, 113t, 46n4, 45, 112f, 47, 46n3", "45, 46nn3–4, 47, 112f, 113t, 120"),
    ("46n3, 46n, 46t, 46f, 46–47, 45t, 46n3", "45–46t, 46–47, 46f, 46n, 46n3"),
    ("45, 46n3, 47", "45, 46n3, 47"),
    ("45–47, 46n3", "45–47, 46n3"),
    ("A9n1, xii, 7f, 3, A2", "A2, A9n1, xii, 3, 7f"),
  )
  expect restyle_sound(given, :chicago) == restyled
}

test "only the full style repeats a tag" {
  text = "S321t–S324t, S325–28t, S322f–23f"
  expect restyle_sound(text, :chicago) == "S321–28t, S322–23f"
  expect restyle_sound(text, :full) == "S321t–S328t, S322f–S323f"
}

test "notes take the list's style and dash" {
  text = "169–170n124, 170n125, 169n121–2, 169n123, 169n119"
  expect restyle_sound(text, :chicago) == "169n119, 169nn121–23, 169–70n124, 170n125"
  expect restyle_sound(text, :minimal, :hyphen) == "169n119, 169nn121-3, 169-70n124, 170n125"
}

test "a range that starts at a note ends at a note, and not at a page" {
  expect restyle_sound("46n3–47, 46n48", :chicago) == "46nn3–48"
}

test "a label carries on past notes, and the notes don't" {
  text = "pp. 46nn3–5, 8, xii; 46n6"
  restyled = "pp. 8, 46nn3–5, xii; 46n6"
  expect restyle_sound(text, :chicago) == restyled
  expect elide.read_citations(text)[0] == Citation {
    pages: Range { sequence: Sequence { prefix: "pp. " }, first: 46, last: 46 },
    suffix: :notes(Notes { first: 3, last: 5 }),
  }

  expect elide.write_citations(elide.read_citations(text), :chicago) == restyled
}

test "a tag or notes with a problem are pointed out, and kept" {
  text = "46nn5–3, 9t–12, 46nn3, 7n02, 200ff., 5t"
  problems: List<Problem> = [
    Problem { entry: "46nn5–3", offset: 0, fault: :backward },
    Problem { entry: "9t–12", offset: 11, fault: :mixed_sequences },
    Problem { entry: "46nn3", offset: 20, fault: :unreadable },
    Problem { entry: "7n02", offset: 27, fault: :leading_zero },
    Problem { entry: "200ff.", offset: 33, fault: :unreadable },
  ]
  expect elide.restyle(text, :chicago)
    == Restyled { text: "5t, 46nn5–3, 9t–12, 46nn3, 7n02, 200ff.", problems }
  expect elide.read_citations_lossy(text).problems == problems
  expect elide.read_citations(text) fails Problem { offset: 0, .. }
}

test "commas and wrapped lines follow the same rules beside a tag or notes" {
  expect restyle_sound("112t–\n14t,\n46nn3–\r\n5", :chicago) == "46nn3–5, 112–14t"
  expect restyle_sound("1,46n3,100,7f", :chicago) == "1, 7f, 46n3, 100"
  expect elide.read_citations("1, 46n3,100") fails Problem { fault: :ambiguous_comma, .. }
}

test "a program that knows only ranges still compiles, and never takes a note for a page" {
  Reading { ranges, problems } = elide.read_lossy("45, 46n3, 112f, 9–3t")
  [Range { sequence: Sequence { prefix, numerals }, first, last }] = ranges else panic("one range")
  expect prefix == "" and numerals == :arabic and first == 45 and last == 45
  expect problems.map(problem => problem.fault) == [:unreadable, :unreadable, :unreadable]
}

test "citations can be built and written" {
  page = Range { first: 46, last: 46 }
  citations = [
    Citation { pages: page, suffix: :notes(Notes { first: 4, last: 5 }) },
    Citation { pages: Range { first: 45, last: 46 }, suffix: :tag(:table) },
    Citation { pages: page, suffix: :notes(Notes { first: 3, last: 3 }) },
    Citation { pages: page },
  ]
  expect elide.write_citations(citations, :chicago) == "45–46t, 46, 46nn3–5"
  expect elide.write_citations(citations, :full, :hyphen) == "45t-46t, 46, 46nn3-5"
}

// The last test builds indexes whose meaning is known, and lists each page and note that they
// cover. It uses neither the model nor the claims' rules for merging.

// A small world, so that entries often touch. Numbers start at 98, just below a third digit.
type Step = Int where 0 <= it <= 3
data Span { from: Step, is_long: Bool }
type Kind = plain | tagged(Tag) | noted(Span)
data Entry { has_prefix: Bool, pages: Span, kind: Kind, is_spelled_out: Bool }

fn Span.first(self) -> elide.Number { 98 + @from }

fn Span.last(self) -> elide.Number {
  @first() + if @is_long { 1 } else { 0 }
}

fn Span.text(self, start_tag: Str = "") -> Text {
  if not @is_long { return "{@first()}" }
  "{@first()}{start_tag}–{if @first() >= 100 { @last() % 10 } else { @last() }}"
}

table letter(tag: Tag) -> Str {
  :figure => "f"
  :table  => "t"
  :note   => "n"
}

fn Entry.text(self) -> Text {
  prefix = if @has_prefix { "n" } else { "" }
  prefix + match @kind {
    :plain => @pages.text()
    :tagged(tag) => @pages.text(if @is_spelled_out { letter(tag) } else { "" }) + letter(tag)
    :noted(notes) if notes.is_long and @is_spelled_out => "{@pages.text()}nn{notes.text()}"
    :noted(notes) => "{@pages.text()}n{notes.text()}"
  }
}

fn Entry.citation(self) -> Citation {
  sequence = Sequence { prefix: if @has_prefix { "n" } else { "" } }
  Citation {
    pages: Range { sequence, first: @pages.first(), last: @pages.last() },
    suffix: match @kind {
      :plain => :plain
      :tagged(tag) => :tag(tag)
      :noted(notes) => :notes(Notes { first: notes.first(), last: notes.last() })
    },
  }
}

// Names what a citation covers, and as many neighbors on each side as `reach` says.
fn covered(cited: Citation, reach: Step = 0) -> List<Text> {
  Range { sequence, first, last } = cited.pages
  (name, from, to) = match cited.suffix {
    :plain => ("page of {sequence.prefix}", first, last)
    :tag(tag) => ("{tag} of {sequence.prefix}", first, last)
    :notes(notes) => ("note on {sequence.prefix}{first} to {last}", notes.first, notes.last)
  }

  List.filled_by(to - from + 1 + 2 * reach, at => "{name}: {from - reach + at}")
}

fn all_covered(citations: [Citation]) -> Set<Text> {
  Set.of(citations.flat_map(cited => covered(cited)))
}

// Text that sorts as an index does.
fn sort_key(cited: Citation) -> Text {
  cited.pages.first.zero_pad(3) + match cited.suffix {
    :plain => "a"
    :tag(:figure) => "b"
    :tag(:table) => "c"
    :tag(:note) => "d"
    :notes(notes) => "e{cited.pages.last.zero_pad(3)}{notes.first.zero_pad(3)}"
  }
}

test "an index keeps its pages and notes, and comes back in order with nothing to merge" (
  entries: List<Entry>,
  style: Style,
  dash: Dash,
) {
  text = entries.map(entry => entry.text()).join(", ")
  given = entries.map(entry => entry.citation())
  expect elide.read_citations(text) == given

  restyled = elide.restyle(text, style, dash).text
  expect elide.write_citations(given, style, dash) == restyled

  found = elide.read_citations(restyled)
  expect all_covered(found) == all_covered(given)
  for at, later in found {
    for earlier in found[..at] {
      expect not Set.of(covered(earlier, 1)).has_any(Set.of(covered(later)))
      if earlier.pages.sequence == later.pages.sequence {
        expect sort_key(earlier) < sort_key(later)
      } else {
        expect earlier.pages.sequence == given[0].pages.sequence
      }
    }
  }
}
