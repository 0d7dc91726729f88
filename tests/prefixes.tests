// Numbers with a prefix, such as A1, or the C-1 whose letter is also a Roman numeral.

import elide { Dash, Prefix, Problem, Range, Restyled, Sequence, Style }
import ./helpers { restyle_sound }

test "each prefix is a sequence of its own, and applies to one entry unless it has a space" {
  expect restyle_sound("A1, 2, B2, a2, A2, A 3", :chicago) == "A1–2, 2, B2, a2, A 3"
}

test "a prefix that wouldn't read back can't be made" {
  expect Prefix.of(each("A", "A-", "Table A.", "§ ")) is not none
  expect Prefix.of(each("A1", "A,", "A\n", " A", "-", "A -", "A-B", "x-", "x ")) is none
}

test "an invisible mark before a number is pointed out" {
  marked = "{each("\u{fe0f}", "\u{34f}")}12"
  expect elide.restyle("11, {marked}, 13", :chicago) == Restyled {
    text: "11, 13, {marked}",
    problems: [Problem { entry: marked, offset: 4, fault: :unreadable }],
  }
}

test "appendix C has pages, as A and B do" {
  expect elide.restyle("A-1, B-1, C-1, C-2, E-1", :chicago)
    == Restyled { text: "A-1, B-1, C-1–2, E-1", problems: [] }
}

test "appendix pages and Roman ranges can share a list" {
  expect elide.restyle("i-5, B-1, C-2, C-1, D-1–D-4, I-V, Table C-7, C-8", :chicago) == Restyled {
    text: "B-1, C-1–2, D-1–4, I–V, Table C-7–8; i-5",
    problems: [Problem { entry: "i-5", offset: 0, fault: :mixed_sequences }],
  }
}

test "a range of appendix pages reads back when it's written with a hyphen" {
  expect elide.restyle("C-2, C-1", :full, :hyphen).text == "C-1-C-2"
  expect elide.read("C-1-C-2") == [Range { sequence: Sequence { prefix: "C-" }, first: 1, last: 2 }]
}

test "any capital letter and a hyphen is a prefix, alone or after a label" {
  label = each("", "Table ", "Suppl. Fig.\u{a0}")
  for letter in "ABCDEFGHIJKLMNOPQRSTUVWXYZÉΩЖ".chars {
    prefix: Prefix = "{label}{letter}-"
    range = Range { sequence: Sequence { prefix }, first: 121, last: 128 }
    for end in ["-8", "–28", " - 128", "-{letter}-128", "–{prefix}128"] {
      expect elide.read("{prefix}121{end}, {letter}-121{end}") == [range, range]
    }

    for style in Style.all {
      for dash in Dash.all {
        expect elide.read(elide.write([range], style, dash)) == [range]
      }
    }
  }
}

test "a hyphen before a Roman numeral is still a range's dash" {
  prefix: Prefix = each("", "pl. ", "pl.")
  for first in [1, 5, 10, 50, 100, 500, 1000] {
    for last in first..=1001 {
      range = Range { sequence: Sequence { prefix, numerals: :upper_roman }, first, last }
      expect elide.read(elide.write([range], :chicago, :hyphen)) == [range]
    }
  }
}
