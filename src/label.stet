// One number written out in full, such as 321 or xii.

import ./ending { Number }
import ./fault { Fault }
import ./roman
import ./sequence { Numerals, Sequence }

pub data Label { sequence: Sequence, number: Number }

pub fn read(text: Str) -> Label fails Fault {
  (numerals, number) = read_numeral(text)
  Label { sequence: Sequence { numerals }, number }
}

pub fn write(sequence: Sequence, number: Number) -> Text {
  require sequence.has(number)

  match sequence.numerals {
    :arabic => "{number}"
    :lower_roman => roman.write(number)
    :upper_roman => roman.write(number).upper_ascii()
  }
}

fn read_numeral(text: Str) -> (Numerals, Number) fails Fault {
  if ending.is_digits(text) {
    if text.size > 1 and text.starts_with("0") { fail :leading_zero }
    return (:arabic, text.parse_digits(10) else fail :too_large)
  }

  if roman.read(text) is some(number) { return (:lower_roman, number) }
  if text != text.upper_ascii() { fail :unreadable }
  (:upper_roman, roman.read(text.lower_ascii()) else fail :unreadable)
}
