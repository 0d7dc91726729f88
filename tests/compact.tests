// Lists with no spaces between their entries, as a user of the package sees them.

import elide { Dash, Problem, Range, Restyled, Style }
import ./helpers { pick, restyle_sound }
import ./model

fn compact(text: Str) -> Restyled { elide.restyle(text, :chicago, spacing: :compact) }

test "a list is compact only if that's asked for" {
  text = "7, 1, 5-6, 3, 12"
  expect restyle_sound(text, :full, :hyphen, :compact) == "1,3,5-7,12"
  expect restyle_sound(text, :full, :hyphen) == "1, 3, 5-7, 12"
}

test "a compact list is merged and styled as any other" {
  expect restyle_sound("321–328, 329, xii–xiv, S101–S108", :chicago, spacing: :compact)
    == "321–29,xii–xiv,S101–8"
}

test "a label keeps its space in a compact list, and carries on" {
  expect restyle_sound("Fig. 5, 3, Table 2, 6; 9", :chicago, spacing: :compact)
    == "Fig. 3,5,Table 2,6;9"
}

test "tags and notes can be written compactly" {
  (text, written) = ("47, 46n4, 45, 46n3, 52f", "45,46nn3–4,47,52f")
  expect restyle_sound(text, :chicago, spacing: :compact) == written
  citations = elide.read_citations(each(text, written))
  expect elide.write_citations(citations, :chicago, spacing: :compact) == written
}

test "an entry with a problem keeps its own spaces in a compact list" {
  expect compact("9 – 3, 4, 12ff., 5") == Restyled {
    text: "4–5,9 – 3,12ff.",
    problems: [
      Problem { entry: "9 – 3", offset: 0, fault: :backward },
      Problem { entry: "12ff.", offset: 12, fault: :unreadable },
    ],
  }
}

test "ranges can be written compactly" {
  ranges = [
    Range { first: 42, last: 44 },
    Range { first: 50, last: 50 },
    Range { first: 45, last: 45 },
  ]
  expect elide.write(ranges, :oxford, :hyphen, :compact) == "42-5,50"
  expect elide.write([], :oxford, :hyphen, :compact) == ""
}

test "a comma keeps its space where two pages would be read as one number" {
  (text, written) = each(
    ("5, 100", "5, 100"),
    ("101, 105, 230", "101, 105, 230"),
    ("321–28, 330", "321–28, 330"),
    ("46n3, 100", "46n3, 100"),
    ("Fig. 1, 3; 5, 100", "Fig. 1,3;5, 100"),
    ("Fig. 1, 3, 100; 5, 100", "Fig. 1,3, 100;5, 100"),
  )
  expect restyle_sound(text, :chicago, spacing: :compact) == written
  expect elide.write_citations(elide.read_citations(text), :chicago, spacing: :compact) == written
}

test "a comma keeps its space where a problem would become pages, or swallow one" {
  (text, written) = each(
    ("1, 3, 1,234", "1,3, 1,234"),
    ("1,234, ?", "1,234, ?"),
    ("1, 3, 007", "1,3, 007"),
    ("1, 3, 100, 1,005", "1,3, 100, 1,005"),
    ("5, 328–321", "5, 328–321"),
  )
  expect compact(text).text == written
}

test "no space is kept in a list that reads back without any" {
  (text, written) = each(
    ("1, 3, 100", "1,3,100"),
    ("101, 105, 1000", "101,105,1000"),
    ("1–5, 100–120", "1–5,100–120"),
    ("5f, 100", "5f,100"),
    ("7, 1,005", "7,1,005"),
    ("Fig. 1, 3; 1,234", "Fig. 1,3;1,234"),
  )
  expect compact(text).text == written
}

// Entries that begin or end in each way that matters to a comma beside them. None has a space after
// a comma of its own, so taking those spaces out of a list leaves its entries alone.
const samples: List<Text> = [
  "1", "3", "100", "1000", "102–5", "5–7", "200f", "46n3", "xii", "A9", "Fig. 3", "Fig. 300",
  "007", "1,234", "1,005", "234,567–9", "328–321", "9 –\n3", "5–", "?", "é", "and 7",
]

fn expect_only_spaces_go(text: Str, style: Style, dash: Dash) {
  ordinary = elide.restyle(text, style, dash)
  restyled = elide.restyle(text, style, dash, :compact)
  expect restyled.problems == ordinary.problems
  expect restyled.text == model.restyle(text, style, dash, :compact)

  tight = ordinary.text.replace(", ", ",").replace("; ", ";")
  meant = meaning(ordinary.text)
  expect restyled.text.replace(", ", ",") == tight
  expect meaning(restyled.text) == meant
  expect (restyled.text == tight) == (meaning(tight) == meant)
}

fn meaning(text: Str) -> (List<elide.Citation>, List<(Text, elide.Fault)>) {
  reading = model.read_citations(text)
  (reading.citations, model.in_full(text, reading.problems))
}

test "any three entries mean the same in a compact list, and keep a space only if they must" {
  a = each(samples)
  for b in samples {
    for c in samples { expect_only_spaces_go("{a}, {b}, {c}", :chicago, :en_dash) }
  }
}

// A longer list nearly always has an ambiguous comma.
type Picks = List<(u8, Bool)> where it.size <= 20

test "a compact list is the ordinary one, less the spaces between its entries" (
  picks: Picks,
  style: Style,
  dash: Dash,
) {
  var text = ""
  for (sample, ends_line) in picks {
    text.add("{pick(samples, sample)}{if ends_line { "; " } else { ", " }}")
  }

  expect_only_spaces_go(text, style, dash)
}
