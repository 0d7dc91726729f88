// One entry of a list: a number, or two with a dash between them.

import unicode
import ./ending { Number, Style }
import ./fault { Fault }
import ./label { Label }
import ./prefix
import ./range { Range }
import ./sequence { Sequence }

// The mark that's written between a range's numbers.
pub table Dash | mark: Str {
  en_dash      | "–"
  hyphen       | "-"
}

// Reads an entry that has no space around it.
pub fn read(text: Str) -> Range fails Fault {
  if text.has(',') { fail :ambiguous_comma }
  (before, after) = cut_at_dash(text)
  start = label.read(before)
  last = if after is some(end) { read_end(start, end) } else { start.number }
  if last < start.number { fail :backward }
  Range { sequence: start.sequence, first: start.number, last }
}

pub fn write(range: Range, style: Style, dash: Dash) -> Text {
  start = range.sequence.prefix + label.write_numeral(range.sequence, range.first)
  if range.first == range.last { start } else { "{start}{dash.mark}{write_end(range, style)}" }
}

fn read_end(start: Label, text: Str) -> Number fails Fault {
  if start.sequence.numerals is :arabic {
    match ending.expand(start.number, text) {
      :number(last) => return last
      :ambiguous => fail :ambiguous_ending
      :too_large => fail :too_large
      :not_shortened => {}
    }
  }

  end = label.read(text)
  if not continues(start.sequence, end.sequence) { fail :mixed_sequences }
  end.number
}

// The end of a range may repeat the start's prefix, just its attached part, or none of it.
fn continues(start: Sequence, end: Sequence) -> Bool {
  end.numerals == start.numerals
    and (end.prefix.is_empty()
      or end.prefix == start.prefix
      or end.prefix == prefix.attached_part(start.prefix))
}

fn write_end(range: Range, style: Style) -> Text {
  require range.first < range.last

  numeral = label.write_numeral(range.sequence, range.last)
  if style is :full { return prefix.attached_part(range.sequence.prefix) + numeral }

  // A Roman numeral has no places to drop, and xii–iv would be read as backward.
  if range.sequence.numerals is not :arabic { return numeral }
  ending.shorten(range.first, range.last, style)
}

// Returns what's before the dash and what's after it, or the whole text if it has no dash.
fn cut_at_dash(text: Str) -> (Str, Str?) {
  (_, rest) = unicode.split_prefix_where(after_prefix_hyphen(text), c => not is_dash(c))
  if rest.is_empty() { return (text, none) }

  // TeX spells its dashes with several hyphens.
  (_, after) = unicode.split_prefix_where(rest, is_dash)
  (unicode.trim(text.trim_suffix(rest)), unicode.trim(after))
}

// Skips a prefix that ends in a hyphen, since "A-12" is one page and not a range.
fn after_prefix_hyphen(text: Str) -> Str {
  (before, after) = text.cut('-')
  if after is some(rest) and prefix.is_valid("{before}-") { rest } else { text }
}

// U+2010 to U+2015 are Unicode's hyphens and dashes, and U+2212 is its minus sign.
fn is_dash(c: Char) -> Bool { c is '-' | '\u{2010}'..='\u{2015}' | '\u{2212}' }
