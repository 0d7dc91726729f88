// Reads and writes a range: one number, or two with a dash between them.

part proofs/range_text

import ./ending { Number, Style }
import ./fault { Fault }
import ./locator { Locator }
import ./prefix
import ./range { Range }
import ./scan { chars_of, is_white, past_white_space }
import ./sequence { Sequence }

// The mark that's written between a range's numbers.
pub table Dash | mark: Str {
  en_dash      | "–"
  hyphen       | "-"
}

// Whether the text is a way to write this range. It's the first number in full, and then either
// nothing, or a dash and an end.
pub spec fn means(text: [u8], range: Range) -> Bool {
  opaque

  start = locator.spelling(range.sequence, range.first)
  if text == start { return range.first == range.last }
  text.starts_with(start) and past_dash(text, start.size) is some(at) and is_end(text[at..], range)
}

pub spec fn means_only(text: [u8], range: Range) -> Bool {
  means(text, range) and every other: Range {
    if means(text, other) { other == range }
  }
}

// Fewer digits than the start has replace its last ones, and have to come out above it. Any other
// end is the last number in full, after the prefix, its attached part or neither.
spec fn is_end(text: [u8], range: Range) -> Bool {
  Range { sequence, first, last } = range
  is_digits = every byte in text { byte.is_digit() }
  if sequence.numerals is :arabic and is_digits and 0 < text.size < decimal(first).size {
    return first < last and last == ending.with_ending(first, text)
  }

  numeral = locator.numeral_of(sequence.numerals, last)
  text == numeral
    or text == sequence.prefix.bytes + numeral
    or text == prefix.attached(sequence.prefix) + numeral
}

// Where the text goes on, if it has one or more dashes here, with any white space around them.
spec fn past_dash(text: [u8], from: Int) -> Int? {
  require 0 <= from <= text.size

  claim if result is some(at) { from < at <= text.size }

  start = past_white_space(chars_of(text), from)
  end = past_dashes(chars_of(text), start)
  if start < end { past_white_space(chars_of(text), end) } else { none }
}

spec fn past_dashes(chars: [Char], from: Int) -> Int {
  require 0 <= from <= chars.size
  decreases chars.size - from

  claim from <= result <= chars.size and every at in from..result { is_dash(chars[at]) }
  claim result == chars.size or not is_dash(chars[result])

  if from < chars.size and is_dash(chars[from]) { past_dashes(chars, from + 1) } else { from }
}

// Whether there's some text, with no white space around it and nothing in it that can separate
// entries. Any white space in it is of the kind that a label has.
pub spec fn is_bare(text: [u8]) -> Bool {
  text.size > 0
    and scan.is_trimmed(text)
    and (every byte in text { byte is not ',' | ';' | '\n' | '\r' })
    and every c in chars_of(text) { not is_white(c) or prefix.is_label_space(c) }
}

// Reads a range that has no white space around it.
pub fn read(text: Str) -> Range fails Fault {
  // Nothing is guessed at, and nothing is refused that has a meaning. So no text has two.
  claim if succeeds { means(text, result) }
  claim every range: Range {
    if means(text, range) { succeeds and result == range }
  } by {
    has_no_separator(text, range)
    roman_has_no_digit(text, range)
  }

  if text.has(',') { fail :ambiguous_comma }
  (before, after) = cut_at_dash(text)
  start = locator.read(before)
  last = if after is some(end) { read_end(start, end) } else { start.number }
  if last < start.number { fail :backward }
  Range { sequence: start.sequence, first: start.number, last }
}

// The way that a style writes a range.
pub spec fn written(range: Range, style: Style, dash: Dash) -> [u8] {
  opaque

  start = locator.spelling(range.sequence, range.first)
  if range.first == range.last { start } else { start + dash.mark + written_end(range, style) }
}

spec fn written_end(range: Range, style: Style) -> [u8] {
  Range { sequence, first, last } = range
  numeral = locator.numeral_of(sequence.numerals, last)
  if style is :full { return prefix.attached(sequence.prefix) + numeral }
  if sequence.numerals is not :arabic { return numeral }
  numeral[numeral.size - ending.kept_digits(first, last, style)..]
}

pub fn write(range: Range, style: Style, dash: Dash) -> Text {
  claim result == written(range, style, dash)

  // It reads back as the same range, whatever is around it in a list.
  claim means(result, range) and read(result) == range
  claim means_only(result, range)
  claim is_bare(result)

  start = range.sequence.prefix + locator.write_numeral(range.sequence, range.first)
  proof start_is_bare(range.sequence, range.first)
  if range.first == range.last { return start }
  end = write_end(range, style)
  proof joined_by_dash(start, dash, end, range)
  "{start}{dash.mark}{end}"
}

fn read_end(start: Locator, text: Str) -> Number fails Fault {
  claim if succeeds { start.sequence.has(result) }
  claim every range: Range {
    if range.sequence == start.sequence and range.first == start.number {
      is_end(text, range) == (succeeds and result == range.last)
    }
  } by {
    end_is_a_locator(range.sequence, range.last)
  }

  if start.sequence.numerals is :arabic {
    match ending.expand(start.number, text) {
      :number(last) => return last
      :ambiguous => fail :ambiguous_ending
      :too_large => fail :too_large
      :not_shortened => {}
    }
  }

  end = locator.read(text)
  if not continues(start.sequence, end.sequence) { fail :mixed_sequences }
  end.number
}

// The end of a range may repeat the start's prefix, just its attached part, or none of it.
fn continues(start: Sequence, end: Sequence) -> Bool {
  end.numerals == start.numerals
    and (end.prefix.is_empty()
      or end.prefix == start.prefix
      or end.prefix == prefix.attached_part(start.prefix))
}

fn write_end(range: Range, style: Style) -> Text {
  require range.first < range.last

  claim result == written_end(range, style)
  claim is_end(result, range)
  claim is_bare(result) and not is_dash(chars_of(result)[0])

  proof ending.larger_is_no_shorter(range.first, range.last)
  proof full_end_is_bare(range.sequence, range.last)
  numeral = locator.write_numeral(range.sequence, range.last)
  if style is :full { return prefix.attached_part(range.sequence.prefix) + numeral }

  // A Roman numeral has no places to drop, and xii–iv would be read as backward.
  if range.sequence.numerals is not :arabic { return numeral }
  ending.shorten(range.first, range.last, style)
}

// Returns what's before the dash and what's after it, or the whole text if it has no dash.
fn cut_at_dash(text: Str) -> (Str, Str?) {
  claim match result.1 {
    some(end) => text.starts_with(result.0)
      and past_dash(text, result.0.size) is some(at)
      and end == text.bytes[at..]
    none => result.0 == text
  }

  claim every sequence: Sequence {
    every number: Number {
      if opens_with(text, sequence, number) { result.0 == locator.spelling(sequence, number) }
    }
  } by {
    opening_chars(text, sequence, number)
  }

  (_, rest) = scan.split_prefix_where(after_prefix_hyphen(text), c => not is_dash(c))
  if rest.is_empty() { return (text, none) }
  proof scan.cut_keeps_chars(text, text.size - rest.size)
  (before, _) = scan.split_suffix_where(text.trim_suffix(rest), is_white)

  // TeX spells its dashes with several hyphens.
  (_, spaced) = scan.split_prefix_where(rest, is_dash)
  (_, after) = scan.split_prefix_where(spaced, is_white)
  prove past_white_space(chars_of(text), before.size) == text.size - rest.size
  prove past_dashes(chars_of(text), text.size - rest.size) == text.size - spaced.size
  prove past_white_space(chars_of(text), text.size - spaced.size) == text.size - after.size
  (before, after)
}

// Skips a prefix that ends in a hyphen, if a digit follows. So "I-5" is a page, and "I-V" a range.
fn after_prefix_hyphen(text: Str) -> Str {
  claim result.size <= text.size
    and scan.is_cut(text, text.bytes[..text.size - result.size], result)
  claim every sequence: Sequence {
    every number: Number {
      if opens_with(text, sequence, number) {
        text.size - result.size
          == if sequence.prefix.ends_with("-") { sequence.prefix.size } else { 0 }
      }
    }
  } by {
    opening_chars(text, sequence, number)
  }

  (before, after) = text.cut('-')
  proof if after is some(rest) { scan.cut_keeps_chars(text, text.size - rest.size) }
  rest = after else return text
  if rest.get(0) is some('0'..='9') and prefix.is_valid("{before}-") { rest } else { text }
}

// U+2010 to U+2015 are Unicode's hyphens and dashes, and U+2212 is its minus sign.
pub fn is_dash(c: Char) -> Bool {
  // `means` calls this too, so the dashes are listed again here.
  claim result == (c is '-' | '‐' | '‑' | '‒' | '–' | '—' | '―' | '−')

  c is '-' | '\u{2010}'..='\u{2015}' | '\u{2212}'
}
