// Such a character has nothing to attach to there, so it may not show at all.
test "no word begins with a mark or a formatting character" {
  (before, after) = each(("", ""), ("", "A"), ("", "-"), ("", " "), ("Fig. ", ""), ("Fig. ", "S "))
  for c in '\u{0}'..='\u{10ffff}' {
    if unicode.category(c).label is "Mn" | "Mc" | "Me" | "Cf" {
      expect not is_valid("{before}{c}{after}")
    }
  }
}

test "a letter can have accents" {
  expect is_valid(each("e\u{301}", "pa\u{301}g. ", "Fig. E\u{323}\u{302}-", "चित्र "))
}

test "a label is the longest valid prefix that ends in a space" {
  (label, rest) = each(
    ("Fig. ", "S3"),
    ("Table ", "2a"),
    ("Suppl.  Fig.\u{a0} ", "3 – Fig. 5"),
    ("pp. ", "xii – xiv"),
    ("see ", "also"),
    ("Fig. ", "\u{fe0f}S 3"),
  )
  expect cut_after_label("{label}{rest}") == (label, rest)
}

test "other texts have no label" {
  text = each("", "12", "A12", "p.12", "Fig.", "Fig.\t3", "A- 3", "xii 15", "12 to 15", " A 1")
  expect cut_after_label(text) == ("", text)
}

test "only the whole words and and or are refused, and only before a space" {
  word = each("and", "or")
  expect not is_valid(each("{word} ", "{word}\u{a0}S", "Figs. {word} ", "A {word} B "))
  expect is_valid(each(word, "{word}-", "{word}. ", "Fig.{word} ", "b{word} ", "Fig. {word}"))
  expect is_valid(each("And ", "OR ", "und ", "see "))
}
