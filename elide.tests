import ./tests/helpers { restyle_sound }

test "the spec's list in each style" {
  text = "321–28, 330, xii–xiv"
  expect restyle_sound(text, :full) == "321–328, 330, xii–xiv"
  expect restyle_sound(text, each(Style.chicago, Style.two_digits)) == text
  expect restyle_sound(text, each(Style.oxford, Style.minimal)) == "321–8, 330, xii–xiv"
  expect restyle(text, :full, :hyphen).text == "321-328, 330, xii-xiv"
}

test "ranges that touch are merged, but only within a sequence" {
  expect restyle_sound("330, 321–8, 329", :chicago) == "321–30"
  expect restyle_sound("xii, 13, XIV, xi, 12, XIII", :full) == "xi–xii, 12–13, XIII–XIV"
}

test "an empty list stays empty" { expect restyle_sound(each("", " , "), :full) == "" }

test "a doubtful entry is pointed out, kept as written and merged with nothing" {
  restyled = restyle("9-3, 4, 1998-02, 1997", :full)
  expect restyled.text == "4, 1997, 9-3, 1998-02"
  expect restyled.problems == [
    Problem { entry: "9-3", offset: 0, fault: :backward },
    Problem { entry: "1998-02", offset: 8, fault: :ambiguous_ending },
  ]
  expect "{restyled.problems[0]}" == `"9-3": it ends before it starts`
}

test "read expands each entry, and fails on the first problem" {
  expect read("330, 321–9") == [Range { first: 330, last: 330 }, Range { first: 321, last: 329 }]
  expect read("1, 9-3, ?") fails Problem { entry: "9-3", offset: 3, fault: :backward }
  expect read_lossy("9-3, 1").ranges == [Range { first: 1, last: 1 }]
}

test "write turns loose pages into ranges" {
  pages: List<Number> = [103, 101, 7, 102, 101]
  expect write(pages.map(page => Range { first: page, last: page }), :chicago) == "7, 101–3"
}

test "each prefix is a sequence of its own, and applies to one entry unless it has a space" {
  expect restyle_sound("A1, 2, B2, a2, A2, A 3", :chicago) == "A1–2, 2, B2, a2, A 3"
}

test "a prefix that wouldn't read back can't be made" {
  expect Prefix.of(each("A", "A-", "Table A.", "§ ")) is not none
  expect Prefix.of(each("A1", "A,", "A\n", " A", "-", "A -", "A-B", "x-", "x ")) is none
}

test "a comma that may mark thousands is pointed out" {
  expect restyle("1,496–500, 2", :full) == Restyled {
    text: "2, 1,496–500",
    problems: [Problem { entry: "1,496–500", offset: 0, fault: :ambiguous_comma }],
  }
}

test "a stray comma doesn't make a number's own comma a separator" {
  expect read(each(",1,496–500", "1,496–500,,", "1,496–500,;")) fails Problem {
    entry: "1,496–500",
    fault: :ambiguous_comma,
    ..,
  }
}

test "a packed line doesn't make a separator of a comma on another line" {
  expect restyle(each("1,496–500\n1,502\n3,4", "3,4; 1,496–500; 1,502"), :full).text
    == "3–4, 1,496–500, 1,502"
}

test "a packed line doesn't cut a number before a zero" {
  expect restyle("7,9-1,005", :full) == Restyled {
    text: "7, 9-1,005",
    problems: [Problem { entry: "9-1,005", offset: 2, fault: :ambiguous_comma }],
  }

  expect restyle("7,1,005,1,200", :full).text == "7, 1,005, 1,200"
}

test "a comma between two ranges separates them" {
  expect restyle_sound("1-5,100-120", :full) == "1–5, 100–120"
  expect restyle_sound("101--105,107--109,200", :chicago) == "101–5, 107–9, 200"
  expect restyle_sound("3, 321–28,329–35", :chicago) == "3, 321–35"
}

test "an invisible mark before a number is pointed out" {
  marked = "{each("\u{fe0f}", "\u{34f}")}12"
  expect restyle("11, {marked}, 13", :chicago) == Restyled {
    text: "11, 13, {marked}",
    problems: [Problem { entry: marked, offset: 4, fault: :unreadable }],
  }
}

test "a range that's wrapped at its dash is one entry" {
  expect restyle_sound("321–{each("\n", "\r\n", "\r", " \n\n\t")}28", :chicago) == "321–28"
}

test "a wrapped entry with a problem is kept as written" {
  expect restyle("9–\r\n3\r\n1", :chicago) == Restyled {
    text: "1, 9–\r\n3",
    problems: [Problem { entry: "9–\r\n3", offset: 0, fault: :backward }],
  }
}

fn single(prefix: Prefix, number: Number) -> Range {
  Range { sequence: Sequence { prefix }, first: number, last: number }
}

test "a label carries on until the next one" {
  text = "Fig. 3, 5, Table 2, 6"
  expect restyle_sound(text, :chicago) == text
  expect read(text)
    == [single("Fig. ", 3), single("Fig. ", 5), single("Table ", 2), single("Table ", 6)]
  expect restyle_sound("pp. 12–15, 16", :chicago) == "pp. 12–16"
  expect restyle_sound("pp. 12–15, 16, pp. 20, xii", :chicago) == "pp. 12–16, 20, xii"
}

test "a semicolon or a line break ends a label, unless the line is wrapped" {
  expect restyle_sound("12, Fig. 3, 13; 13", :chicago) == "12–13, Fig. 3, 13"
  line_break = each("\n", "\r\n")
  expect restyle_sound("Fig. 3{line_break}4", :chicago) == "Fig. 3; 4"
  expect restyle_sound(
    "pp. 300,{line_break}321–{line_break}28, 329{each("", line_break)}",
    :chicago,
  ) == "pp. 300, 321–29"
}

test "a prefix carries on only as far as its last space" {
  text = "Fig. S3, S4, 7; A12, 15"
  expect restyle_sound(text, :full) == "Fig. S3–S4, 7; A12, 15"
  expect read(text)[2..] == [single("Fig. ", 7), single("A", 12), single("", 15)]
  expect read("Fig.3, 5") == [single("Fig.", 3), single("", 5)]
}

test "write gives a label once, and ends it with a semicolon" {
  expect write([single("Fig. ", 3), single("Fig. ", 5), single("", 6)], :chicago) == "Fig. 3, 5; 6"
}

test "an entry with a problem stays under its label" {
  expect restyle("Fig. 3, 9–3, Table 2a, 5; 8–1", :chicago) == Restyled {
    text: "Fig. 3, Table 5, Fig. 9–3, Table 2a; 8–1",
    problems: [
      Problem { entry: "9–3", offset: 8, fault: :backward },
      Problem { entry: "Table 2a", offset: 15, fault: :unreadable },
      Problem { entry: "8–1", offset: 28, fault: :backward },
    ],
  }

  text = each("Fig. 3, 9–3", "Fig. 3, Fig. 9–3", "Fig. 3; 1,234", "Fig. 3; 5–Fig. 7")
  expect restyle(text, :chicago).text == text
}

test "a conjunction is no label" {
  word = each("and", "or")
  expect restyle("Figs. 3, 4, {word} 7, 5", :chicago) == Restyled {
    text: "Figs. 3–5, {word} 7",
    problems: [Problem { entry: "{word} 7", offset: 12, fault: :unreadable }],
  }

  expect restyle("Figs. 3, 5, {word} 7, Tables 2, 4, {word} 8", :chicago).text
    == "Figs. 3, 5, Tables 2, 4, Figs. {word} 7, Tables {word} 8"
}

test "citations can be built and written" {
  page = Range { first: 46, last: 46 }
  citations = [
    Citation { pages: page, suffix: :notes(Notes { first: 4, last: 5 }) },
    Citation { pages: Range { first: 45, last: 46 }, suffix: :tag(:table) },
    Citation { pages: page, suffix: :notes(Notes { first: 3, last: 3 }) },
    Citation { pages: page },
  ]
  expect write_citations(citations, :chicago) == "45–46t, 46, 46nn3–5"
  expect write_citations(citations, :full, :hyphen) == "45t-46t, 46, 46nn3-5"
}
