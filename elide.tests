import ./tests/helpers { restyle_sound }

test "the spec's list in each style" {
  text = "321–28, 330, xii–xiv"
  expect restyle_sound(text, :full) == "321–328, 330, xii–xiv"
  expect restyle_sound(text, each(Style.chicago, Style.two_digits)) == text
  expect restyle_sound(text, each(Style.oxford, Style.minimal)) == "321–8, 330, xii–xiv"
  expect restyle(text, :full, :hyphen).text == "321-328, 330, xii-xiv"
}

test "ranges that touch are merged, but only within a sequence" {
  expect restyle_sound("330, 321–8, 329", :chicago) == "321–30"
  expect restyle_sound("xii, 13, XIV, xi, 12, XIII", :full) == "xi–xii, 12–13, XIII–XIV"
}

test "an empty list stays empty" { expect restyle_sound(each("", " , "), :full) == "" }

test "a doubtful entry is pointed out, kept as written and merged with nothing" {
  restyled = restyle("9-3, 4, 1998-02, 1997", :full)
  expect restyled.text == "4, 1997, 9-3, 1998-02"
  expect restyled.problems == [
    Problem { entry: "9-3", offset: 0, fault: :backward },
    Problem { entry: "1998-02", offset: 8, fault: :ambiguous_ending },
  ]
  expect "{restyled.problems[0]}" == `"9-3": it ends before it starts`
}

test "read expands each entry, and fails on the first problem" {
  expect read("330, 321–9") == [Range { first: 330, last: 330 }, Range { first: 321, last: 329 }]
  expect read("1, 9-3, ?") fails Problem { entry: "9-3", offset: 3, fault: :backward }
  expect read_lossy("9-3, 1").ranges == [Range { first: 1, last: 1 }]
}

test "write turns loose pages into ranges" {
  pages: List<Number> = [103, 101, 7, 102, 101]
  expect write(pages.map(page => Range { first: page, last: page }), :chicago) == "7, 101–3"
}

test "a comma that may mark thousands is pointed out" {
  expect restyle("1,496–500, 2", :full) == Restyled {
    text: "2, 1,496–500",
    problems: [Problem { entry: "1,496–500", offset: 0, fault: :ambiguous_comma }],
  }
}

test "a stray comma doesn't make a number's own comma a separator" {
  expect read(each(",1,496–500", "1,496–500,,", "1,496–500,;")) fails Problem {
    entry: "1,496–500",
    fault: :ambiguous_comma,
    ..,
  }
}

test "a packed line doesn't make a separator of a comma on another line" {
  expect restyle(each("1,496–500\n1,502\n3,4", "3,4; 1,496–500; 1,502"), :full).text
    == "3–4, 1,496–500, 1,502"
}

test "a packed line doesn't cut a number before a zero" {
  expect restyle("7,9-1,005", :full) == Restyled {
    text: "7, 9-1,005",
    problems: [Problem { entry: "9-1,005", offset: 2, fault: :ambiguous_comma }],
  }

  expect restyle("7,1,005,1,200", :full).text == "7, 1,005, 1,200"
}

test "a comma between two ranges separates them" {
  expect restyle_sound("1-5,100-120", :full) == "1–5, 100–120"
  expect restyle_sound("101--105,107--109,200", :chicago) == "101–5, 107–9, 200"
  expect restyle_sound("3, 321–28,329–35", :chicago) == "3, 321–35"
}

test "a range that's wrapped at its dash is one entry" {
  expect restyle_sound("321–{each("\n", "\r\n", "\r", " \n\n\t")}28", :chicago) == "321–28"
}

test "a wrapped entry with a problem is kept as written" {
  expect restyle("9–\r\n3\r\n1", :chicago) == Restyled {
    text: "1, 9–\r\n3",
    problems: [Problem { entry: "9–\r\n3", offset: 0, fault: :backward }],
  }
}

test "citations can be built and written" {
  page = Range { first: 46, last: 46 }
  citations = [
    Citation { pages: page, suffix: :notes(Notes { first: 4, last: 5 }) },
    Citation { pages: Range { first: 45, last: 46 }, suffix: :tag(:table) },
    Citation { pages: page, suffix: :notes(Notes { first: 3, last: 3 }) },
    Citation { pages: page },
  ]
  expect write_citations(citations, :chicago) == "45–46t, 46, 46nn3–5"
  expect write_citations(citations, :full, :hyphen) == "45t-46t, 46, 46nn3-5"
}
