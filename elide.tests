import ./tests/helpers { restyle_sound }

test "the spec's list in each style" {
  text = "321–28, 330, xii–xiv"
  expect restyle_sound(text, :full) == "321–328, 330, xii–xiv"
  expect restyle_sound(text, each(Style.chicago, Style.two_digits)) == text
  expect restyle_sound(text, each(Style.oxford, Style.minimal)) == "321–8, 330, xii–xiv"
  expect restyle(text, :full, :hyphen).text == "321-328, 330, xii-xiv"
}

test "ranges that touch are merged, but only within a sequence" {
  expect restyle_sound("330, 321–8, 329", :chicago) == "321–30"
  expect restyle_sound("xii, 13, XIV, xi, 12, XIII", :full) == "xi–xii, 12–13, XIII–XIV"
}

test "an ending with fewer digits is shortened, even if it looks backward" {
  expect restyle_sound("1000–999", :chicago) == "1000–1999"
}

test "an empty list stays empty" { expect restyle_sound(each("", " , "), :full) == "" }

test "an entry with a problem is pointed out, kept as written and merged with nothing" {
  restyled = restyle("9-3, 4, 1998-02, 1997", :full)
  expect restyled.text == "4, 1997, 9-3, 1998-02"
  expect restyled.problems == [
    Problem { entry: "9-3", offset: 0, fault: :backward },
    Problem { entry: "1998-02", offset: 8, fault: :ambiguous_ending },
  ]
  expect "{restyled.problems[0]}" == `"9-3": it ends before it starts`
}

test "read expands each entry, and fails on the first problem" {
  expect read("330, 321–9") == [Range { first: 330, last: 330 }, Range { first: 321, last: 329 }]
  expect read("1, 9-3, ?") fails Problem { entry: "9-3", offset: 3, fault: :backward }
  expect read_lossy("9-3, 1").ranges == [Range { first: 1, last: 1 }]
}

test "write turns loose pages into ranges" {
  pages: List<Number> = [103, 101, 7, 102, 101]
  expect write(pages.map(page => Range { first: page, last: page }), :chicago) == "7, 101–3"
}
