// Pages such as A-1 and C-1, whose letter may also be a Roman numeral.

import elide { Dash, Prefix, Problem, Range, Restyled, Sequence, Style }

test "appendix C has pages, as A and B do" {
  expect elide.restyle("A-1, B-1, C-1, C-2, E-1", :chicago)
    == Restyled { text: "A-1, B-1, C-1–2, E-1", problems: [] }
}

test "appendix pages and Roman ranges can share a list" {
  expect elide.restyle("i-5, B-1, C-2, C-1, D-1–D-4, I-V, Table C-7, C-8", :chicago) == Restyled {
    text: "B-1, C-1–2, D-1–4, I–V, Table C-7–8; i-5",
    problems: [Problem { entry: "i-5", offset: 0, fault: :mixed_sequences }],
  }
}

test "a range of appendix pages reads back when it's written with a hyphen" {
  expect elide.restyle("C-2, C-1", :full, :hyphen).text == "C-1-C-2"
  expect elide.read("C-1-C-2") == [Range { sequence: Sequence { prefix: "C-" }, first: 1, last: 2 }]
}

test "any capital letter and a hyphen is a prefix, alone or after a label" {
  label = each("", "Table ", "Suppl. Fig.\u{a0}")
  for letter in "ABCDEFGHIJKLMNOPQRSTUVWXYZÉΩЖ".chars {
    prefix: Prefix = "{label}{letter}-"
    range = Range { sequence: Sequence { prefix }, first: 121, last: 128 }
    for end in ["-8", "–28", " - 128", "-{letter}-128", "–{prefix}128"] {
      expect elide.read("{prefix}121{end}, {letter}-121{end}") == [range, range]
    }

    for style in Style.all {
      for dash in Dash.all {
        expect elide.read(elide.write([range], style, dash)) == [range]
      }
    }
  }
}

test "a hyphen before a Roman numeral is still a range's dash" {
  prefix: Prefix = each("", "pl. ", "pl.")
  for first in [1, 5, 10, 50, 100, 500, 1000] {
    for last in first..=1001 {
      range = Range { sequence: Sequence { prefix, numerals: :upper_roman }, first, last }
      expect elide.read(elide.write([range], :chicago, :hyphen)) == [range]
    }
  }
}
