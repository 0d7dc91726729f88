part of citation_text

// Where a letter first follows a digit, or the text's size if none does.
spec fn suffix_start(text: [u8]) -> Int {
  opaque

  claim 0 <= result <= text.size and (result == text.size or is_letter_after_digit(text, result))
  claim every at in 0..result { not is_letter_after_digit(text, at) }

  for at in 0..text.size {
    if is_letter_after_digit(text, at) { return at }
  }

  text.size
}

spec fn is_letter_after_digit(text: [u8], at: Int) -> Bool {
  0 < at < text.size and text[at].is_letter() and text[at - 1].is_digit()
}

spec fn is_like_suffix(text: [u8]) -> Bool {
  text is ['f' | 't' | 'n'] | ['n', '0'..='9', ..] | ['n', 'n', '0'..='9', ..]
}

// Whether the citation's pages and suffix are the two sides of the cut that the reader makes.
spec fn is_cut_as(text: [u8], cited: Citation) -> Bool {
  at = suffix_start(text)
  range_text.means(text[..at], cited.pages) and spells(text[at..], cited.suffix)
}

// The same as `means`, but it says where to look.
spec fn is_found(text: [u8], cited: Citation) -> Bool {
  at = suffix_start(text)
  if at + 1 < text.size and not text[at + 1].is_digit() and not text[at + 1].is_letter() {
    cited.suffix is :tag(tag)
      and text[at..at + 1] == tag.letter
      and is_cut_as(text[..at] + text[at + 1..], cited)
  } else {
    is_cut_as(text, cited)
  }
}

proof fn notes_stand_out(text: [u8], suffix: Suffix) {
  claim if spells(text, suffix) and suffix is not :plain {
    is_like_suffix(text) and not text.has(',')
  }

  claim if spells(text, suffix) and text.starts_with("nn") {
    any byte in text[2..] { not byte.is_digit() }
  }

  if spells(text, suffix) and suffix is :notes(notes) {
    range_text.digits_stand_out(text[if text.starts_with("nn") { 2 } else { 1 }..], notes.numbers())
  }
}

proof fn cut_is_found(text: [u8], at: Int, cited: Citation) {
  require 0 <= at <= text.size,
    range_text.means(text[..at], cited.pages),
    spells(text[at..], cited.suffix)

  claim suffix_start(text) == at and is_found(text, cited) and not text.has(',')

  range_text.digits_stand_out(text[..at], cited.pages)
  notes_stand_out(text[at..], cited.suffix)
}

proof fn start_tag_is_found(text: [u8], cited: Citation, tag: Tag) {
  require cited.suffix == :tag(tag), is_tagged_twice(text, cited.pages, tag)

  claim is_found(text, cited) and not text.has(',')

  spec at = locator.spelling(cited.pages.sequence, cited.pages.first).size
  spec pages = text[..at] + text[at + 1..text.size - 1]
  range_text.digits_stand_out(pages, cited.pages)
}

proof fn found_start_tag_is_meant(text: [u8], cited: Citation, tag: Tag) {
  spec at = suffix_start(text)

  require at + 1 < text.size, not text[at + 1].is_digit(), not text[at + 1].is_letter()
  require cited.suffix == :tag(tag), is_found(text, cited)

  claim is_tagged_twice(text, cited.pages, tag)

  spec once = text[..at] + text[at + 1..]
  spec pages = once[..suffix_start(once)]
  range_text.digits_stand_out(pages, cited.pages)
}

proof fn meaning_is_found(text: [u8], cited: Citation) {
  claim means(text, cited) == is_found(text, cited)
  claim if means(text, cited) { not text.has(',') }
  claim if is_cut_as(text, cited) and suffix_start(text) < text.size {
    is_like_suffix(text[suffix_start(text)..])
  }

  prove every at in 0..=text.size {
    if range_text.means(text[..at], cited.pages) and spells(text[at..], cited.suffix) {
      is_found(text, cited) and not text.has(',')
    }
  } by {
    cut_is_found(text, at, cited)
  }

  if cited.suffix is :tag(tag) {
    if is_tagged_twice(text, cited.pages, tag) { start_tag_is_found(text, cited, tag) }
    if is_found(text, cited) and not is_cut_as(text, cited) {
      found_start_tag_is_meant(text, cited, tag)
    }
  }
}

// This relies on the claims of `read`, so the text has to be one that code could hold.
proof fn has_one_meaning(text: Str, cited: Citation) {
  require means(text, cited), text.size <= Size.max_items()
  claim means_only(text, cited)
  prove read(text) == cited
}

proof fn notes_are_spelled(letters: Str, numbers: Str, notes: Notes) {
  require letters == if notes.first == notes.last { "n" } else { "nn" }
  require range_text.means(numbers, notes.numbers()), is_bare(numbers)

  spec text = letters.bytes + numbers
  claim spells(text, :notes(notes)) and is_bare(text)

  range_text.digits_stand_out(numbers, notes.numbers())
  scan.join_keeps_chars(letters, numbers)
}

proof fn suffix_can_follow(pages: Str, back: Str, cited: Citation) {
  require range_text.means(pages, cited.pages), is_bare(pages)
  require spells(back, cited.suffix), back == "" or is_bare(back)

  spec text = pages.bytes + back
  claim means(text, cited) and is_bare(text)

  scan.join_keeps_chars(pages, back)
  prove text[..pages.size] == pages and text[pages.size..] == back
}

proof fn tag_can_go_twice(pages: Str, at: Int, cited: Citation, tag: Tag) {
  spec start = locator.spelling(cited.pages.sequence, cited.pages.first)

  require range_text.means(pages, cited.pages), is_bare(pages), at == start.size
  require cited.suffix == :tag(tag), cited.pages.first < cited.pages.last

  claim at < pages.size and pages.is_boundary(at) and pages.bytes[..at] == start

  spec text = start + tag.letter + pages.bytes[at..] + tag.letter
  claim means(text, cited) and is_bare(text)

  range_text.digits_stand_out(pages, cited.pages)
  spec rest = pages.bytes[at..]
  scan.cut_keeps_chars(pages, at)
  scan.join_keeps_chars(start, tag.letter)
  scan.join_keeps_chars(start + tag.letter, rest)
  scan.join_keeps_chars(start + tag.letter + rest, tag.letter)
  prove text[..at] + text[at + 1..text.size - 1] == pages
  prove is_tagged_twice(text, cited.pages, tag)
}

// An entry that means a range means the same as a citation.
pub proof fn range_is_plain(text: Str, pages: Range) {
  require range_text.means(text, pages), text.size <= Size.max_items()

  claim means_only(text, Citation { pages })

  has_one_meaning(text, Citation { pages })
}

pub proof fn plain_is_range(text: [u8], cited: Citation) {
  claim if means(text, cited) and cited.suffix is :plain { range_text.means(text, cited.pages) }
}

// An entry's label is a part of its prefix, since no word of a label has a numeral in it. So it's
// within the limit, and the word after it holds the first page.
pub proof fn label_is_in_prefix(text: [u8], cited: Citation) {
  require means(text, cited)

  claim prefix.label_of(text).size <= prefix.max_label_size
  claim cited.suffix is :plain or scan.word_has_digit(text, prefix.label_of(text).size)

  spec pages = cited.pages
  meaning_is_found(text, cited)
  spec at = suffix_start(text)
  spec once = if is_cut_as(text, cited) { text } else { text[..at] + text[at + 1..] }
  spec front = once[..suffix_start(once)]
  spec end = locator.spelling(pages.sequence, pages.first).size
  range_text.start_has_numeral(front, pages)
  range_text.digits_stand_out(front, pages)

  prefix.label_stops_at_numeral(text, pages.sequence.prefix, end, pages.first)
}
