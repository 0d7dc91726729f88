// One number written out in full, such as 321, xii or A12.

import unicode
import ./ending { Number }
import ./fault { Fault }
import ./prefix
import ./roman
import ./sequence { Numerals, Sequence }

pub data Label { sequence: Sequence, number: Number }

pub fn read(text: Str) -> Label fails Fault {
  (before, numeral) = cut_before_numeral(text)
  if not prefix.is_valid(before) { fail :unreadable }
  (numerals, number) = read_numeral(numeral)
  if numerals is not :arabic and not prefix.is_set_off(before) { fail :unreadable }
  Label { sequence: Sequence { prefix: before, numerals }, number }
}

// Writes a number in full, without its prefix.
pub fn write_numeral(sequence: Sequence, number: Number) -> Text {
  require sequence.has(number)

  match sequence.numerals {
    :arabic => "{number}"
    :lower_roman => roman.write(number)
    :upper_roman => roman.write(number).upper_ascii()
  }
}

// The numeral is the digits that the text ends with, or if there are none, the ASCII letters.
fn cut_before_numeral(text: Str) -> (Str, Str) {
  (before, digits) = unicode.split_suffix_where(text, c => c is '0'..='9')
  if not digits.is_empty() { return (before, digits) }
  unicode.split_suffix_where(text, c => c is 'a'..='z' | 'A'..='Z')
}

fn read_numeral(text: Str) -> (Numerals, Number) fails Fault {
  if ending.is_digits(text) {
    if text.size > 1 and text.starts_with("0") { fail :leading_zero }
    return (:arabic, text.parse_digits(10) else fail :too_large)
  }

  if roman.read(text) is some(number) { return (:lower_roman, number) }
  if text != text.upper_ascii() { fail :unreadable }
  (:upper_roman, roman.read(text.lower_ascii()) else fail :unreadable)
}
