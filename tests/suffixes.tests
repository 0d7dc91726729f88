// Builds indexes whose meaning is known, and lists each page and note that they cover. These tests
// use neither the model nor the claims' rules for merging.

import elide { Citation, Dash, Notes, Range, Sequence, Style, Tag }

// A small world, so that entries often touch. Numbers start at 98, just below a third digit.
type Step = Int where 0 <= it <= 3
data Span { from: Step, is_long: Bool }
type Kind = plain | tagged(Tag) | noted(Span)
data Entry { has_prefix: Bool, pages: Span, kind: Kind, is_spelled_out: Bool }

fn Span.first(self) -> elide.Number { 98 + @from }

fn Span.last(self) -> elide.Number {
  @first() + if @is_long { 1 } else { 0 }
}

fn Span.text(self, start_tag: Str = "") -> Text {
  if not @is_long { return "{@first()}" }
  "{@first()}{start_tag}–{if @first() >= 100 { @last() % 10 } else { @last() }}"
}

table letter(tag: Tag) -> Str {
  :figure => "f"
  :table  => "t"
  :note   => "n"
}

fn Entry.text(self) -> Text {
  prefix = if @has_prefix { "n" } else { "" }
  prefix + match @kind {
    :plain => @pages.text()
    :tagged(tag) => @pages.text(if @is_spelled_out { letter(tag) } else { "" }) + letter(tag)
    :noted(notes) if notes.is_long and @is_spelled_out => "{@pages.text()}nn{notes.text()}"
    :noted(notes) => "{@pages.text()}n{notes.text()}"
  }
}

fn Entry.citation(self) -> Citation {
  sequence = Sequence { prefix: if @has_prefix { "n" } else { "" } }
  Citation {
    pages: Range { sequence, first: @pages.first(), last: @pages.last() },
    suffix: match @kind {
      :plain => :plain
      :tagged(tag) => :tag(tag)
      :noted(notes) => :notes(Notes { first: notes.first(), last: notes.last() })
    },
  }
}

// Names what a citation covers, and as many neighbors on each side as `reach` says.
fn covered(cited: Citation, reach: Step = 0) -> List<Text> {
  Range { sequence, first, last } = cited.pages
  (name, from, to) = match cited.suffix {
    :plain => ("page of {sequence.prefix}", first, last)
    :tag(tag) => ("{tag} of {sequence.prefix}", first, last)
    :notes(notes) => ("note on {sequence.prefix}{first} to {last}", notes.first, notes.last)
  }

  List.filled_by(to - from + 1 + 2 * reach, at => "{name}: {from - reach + at}")
}

fn all_covered(citations: [Citation]) -> Set<Text> {
  Set.of(citations.flat_map(cited => covered(cited)))
}

// Text that sorts as an index does.
fn sort_key(cited: Citation) -> Text {
  cited.pages.first.zero_pad(3) + match cited.suffix {
    :plain => "a"
    :tag(:figure) => "b"
    :tag(:table) => "c"
    :tag(:note) => "d"
    :notes(notes) => "e{cited.pages.last.zero_pad(3)}{notes.first.zero_pad(3)}"
  }
}

test "an index keeps its pages and notes, and comes back in order with nothing to merge" (
  entries: List<Entry>,
  style: Style,
  dash: Dash,
) {
  text = entries.map(entry => entry.text()).join(", ")
  given = entries.map(entry => entry.citation())
  expect elide.read_citations(text) == given

  restyled = elide.restyle(text, style, dash).text
  expect elide.write_citations(given, style, dash) == restyled

  found = elide.read_citations(restyled)
  expect all_covered(found) == all_covered(given)
  for at, later in found {
    for earlier in found[..at] {
      expect not Set.of(covered(earlier, 1)).has_any(Set.of(covered(later)))
      if earlier.pages.sequence == later.pages.sequence {
        expect sort_key(earlier) < sort_key(later)
      } else {
        expect earlier.pages.sequence == given[0].pages.sequence
      }
    }
  }
}
