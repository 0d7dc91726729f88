// Such a character has nothing to attach to there, so it may not show at all.
test "no word begins with a mark or a formatting character" {
  (before, after) = each(("", ""), ("", "A"), ("", "-"), ("", " "), ("Fig. ", ""), ("Fig. ", "S "))
  for c in '\u{0}'..='\u{10ffff}' {
    if unicode.category(c).label is "Mn" | "Mc" | "Me" | "Cf" {
      expect not is_valid("{before}{c}{after}")
    }
  }
}

test "a letter can have accents" {
  expect is_valid(each("e\u{301}", "pa\u{301}g. ", "Fig. E\u{323}\u{302}-", "चित्र "))
}
