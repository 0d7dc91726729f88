// Reads and writes a citation: a range of pages and then any tag or notes, as in 112–14t or
// 46nn3–5.

part proofs/citation_text

import ./citation { Citation, Notes, Suffix, Tag }
import ./ending { Style }
import ./fault { Fault }
import ./locator
import ./prefix
import ./range { Range }
import ./range_text { Dash, is_bare }
import ./scan

// Whether the text is a way to write this citation. It's the pages, and then the suffix. A tag may
// be on the start of a range too.
pub spec fn means(text: [u8], cited: Citation) -> Bool {
  opaque

  (any at in 0..=text.size {
    range_text.means(text[..at], cited.pages) and spells(text[at..], cited.suffix)
  }) or (cited.suffix is :tag(tag) and is_tagged_twice(text, cited.pages, tag))
}

pub spec fn has_meaning(text: [u8]) -> Bool {
  any cited: Citation { means(text, cited) }
}

pub spec fn means_only(text: [u8], cited: Citation) -> Bool {
  means(text, cited) and every other: Citation {
    if means(text, other) { other == cited }
  }
}

spec fn spells(text: [u8], suffix: Suffix) -> Bool {
  match suffix {
    :plain => text == []
    :tag(tag) => text == tag.letter
    :notes(notes) => if text.starts_with("nn") {
      range_text.means(text[2..], notes.numbers()) and text[2..] != decimal(notes.first)
    } else {
      text.starts_with("n") and range_text.means(text[1..], notes.numbers())
    }
  }
}

spec fn is_tagged_twice(text: [u8], pages: Range, tag: Tag) -> Bool {
  at = locator.spelling(pages.sequence, pages.first).size
  last = text.size - 1
  at + 1 < last
    and text[at..at + 1] == tag.letter
    and text[last..] == tag.letter
    and range_text.means(text[..at] + text[at + 1..last], pages)
}

// Reads a citation that has no white space around it.
pub fn read(text: Str) -> Citation fails Fault {
  // Nothing is guessed at, and nothing is refused that has a meaning. So no text has two.
  claim if succeeds { means(text, result) } by { meaning_is_found(text, result) }
  claim every cited: Citation {
    if means(text, cited) { succeeds and result == cited }
  } by {
    meaning_is_found(text, cited)
  }

  claim if succeeds { prefix.label_of(text).size <= prefix.max_label_size } by {
    label_is_in_prefix(text, result)
  }

  at = find_letter_after_digit(text)
  if at == text.size { return Citation { pages: range_text.read(text) } }
  if text.has(',') { fail :ambiguous_comma }
  if start_tag(text[at..]) is some(tag) { return read_tagged(text[..at] + text[at + 1..], tag) }
  (front, back) = cut_before_suffix(text)
  pages = range_text.read(front)
  Citation { pages, suffix: read_suffix(back) }
}

// The way that a style writes a citation.
pub spec fn written(cited: Citation, style: Style, dash: Dash) -> [u8] {
  opaque

  pages = range_text.written(cited.pages, style, dash)
  start = locator.spelling(cited.pages.sequence, cited.pages.first)
  back = written_suffix(cited.suffix, style, dash)
  is_repeated = cited.suffix is :tag(_) and style is :full and start.size < pages.size
  if is_repeated { start + back + pages[start.size..] + back } else { pages + back }
}

spec fn written_suffix(suffix: Suffix, style: Style, dash: Dash) -> [u8] {
  match suffix {
    :plain => []
    :tag(:figure) => ['f']
    :tag(:table) => ['t']
    :tag(:note) => ['n']
    :notes(notes) if notes.first == notes.last => ['n'] + decimal(notes.first)
    :notes(notes) => ['n', 'n'] + range_text.written(notes.numbers(), style, dash)
  }
}

pub fn write(cited: Citation, style: Style, dash: Dash) -> Text {
  claim result == written(cited, style, dash)

  // It reads back as the same citation, whatever is around it in a list.
  claim means_only(result, cited) by { has_one_meaning(result, cited) }
  claim read(result) == cited
  claim is_bare(result)
  claim prefix.label_of(result).size <= prefix.max_label_size by {
    label_is_in_prefix(result, cited)
  }

  Citation { pages, suffix } = cited
  var text = range_text.write(pages, style, dash)
  if suffix is :tag(tag) and style is :full and pages.first < pages.last {
    at = pages.sequence.prefix.size + "{pages.first}".size
    proof tag_can_go_twice(text, at, cited, tag)
    return "{text[..at]}{tag.letter}{text[at..]}{tag.letter}"
  }

  back = write_suffix(suffix, style, dash)
  proof suffix_can_follow(text, back, cited)
  text.add(back)
  text
}

fn write_suffix(suffix: Suffix, style: Style, dash: Dash) -> Text {
  claim result == written_suffix(suffix, style, dash)
  claim spells(result, suffix) and (result == "" or is_bare(result))

  match suffix {
    :plain => ""
    :tag(tag) => tag.letter
    :notes(notes) => {
      letters = if notes.first == notes.last { "n" } else { "nn" }
      numbers = range_text.write(notes.numbers(), style, dash)
      proof notes_are_spelled(letters, numbers, notes)
      letters + numbers
    }
  }
}

// Reads a range whose start had this tag.
fn read_tagged(text: Str, tag: Tag) -> Citation fails Fault {
  claim if succeeds { result.suffix == :tag(tag) and is_cut_as(text, result) }
  claim every cited: Citation {
    if cited.suffix == :tag(tag) and is_cut_as(text, cited) { succeeds and result == cited }
  }

  (front, back) = cut_before_suffix(text)
  if back == tag.letter {
    return Citation { pages: range_text.read(front), suffix: :tag(tag) }
  }

  // Each number may have a fault of its own, but those of two sequences can't be compared.
  _ = range_text.read(front) catch :backward | :ambiguous_ending {}
  fail :mixed_sequences
}

fn read_suffix(text: Str) -> Suffix fails Fault {
  claim if succeeds { spells(text, result) }
  claim every suffix: Suffix {
    if spells(text, suffix) { succeeds and result == suffix }
  } by {
    notes_stand_out(text, suffix)
  }

  if text.is_empty() { return :plain }
  if tag_of(text) is some(tag) { return :tag(tag) }
  numbers = note_numbers(text) else fail :unreadable
  if text.starts_with("nn") and ending.is_digits(numbers) { fail :unreadable }

  // Notes have no other sequences, so "46n3–n5" is just another spelling.
  notes = range_text.read(numbers) catch :mixed_sequences { fail :unreadable }
  proof range_text.digits_stand_out(numbers, notes)
  :notes(Notes { first: notes.first, last: notes.last })
}

// Returns an entry's pages and its suffix, which is empty unless it's a tag or begins as notes do.
fn cut_before_suffix(text: Str) -> (Str, Str) {
  spec start = suffix_start(text)
  spec cut = if is_like_suffix(text.bytes[start..]) { start } else { text.size }
  claim result.0 == text.bytes[..cut] and result.1 == text.bytes[cut..]

  at = find_letter_after_digit(text)
  back = text[at..]
  if tag_of(back) is none and note_numbers(back) is none { (text, "") } else { (text[..at], back) }
}

// Returns the text's size if there's none. Only a suffix can put a letter there.
fn find_letter_after_digit(text: Str) -> Size {
  claim result == suffix_start(text)

  for at in 1..text.size {
    if text[at].is_letter() and text[at - 1].is_digit() { return at }
  }

  text.size
}

// The tag that a text begins with, if the rest of a range may follow it, as in "t–14t".
fn start_tag(text: Str) -> Tag? {
  next = try text.get(1)
  if next.is_digit() or next.is_letter() { none } else { tag_of(text.bytes[..1]) }
}

fn tag_of(text: [u8]) -> Tag? { Tag.all.first_where(tag => text == tag.letter) }

// What follows the "n" or "nn" that a text begins with, if it starts with a digit.
fn note_numbers(text: Str) -> Str? {
  numbers = try (text.strip_prefix("nn") else text.strip_prefix("n"))
  if numbers.get(0) is some('0'..='9') { numbers } else { none }
}
