part of reader

// An entry with a tag or notes is a problem among ranges, but a digit follows its label.
proof fn label_doubt_is_the_same_in_each_form(text: [u8], form: Form) {
  spec has_digit = scan.word_has_digit(text, prefix.label_of(text).size)
  claim has_digit or has_meaning(text, form) == citation_text.has_meaning(text)

  prove every cited: Citation {
    if citation_text.means(text, cited) { has_digit or range_text.means(text, cited.pages) }
  } by {
    if citation_text.means(text, cited) { citation_text.label_is_in_prefix(text, cited) }
  }

  prove every pages: Range {
    if range_text.means(text, pages) { citation_text.means(text, Citation { pages }) }
  }
}
