// One number written out in full, such as 321, xii or A12.

import ./ending { Number }
import ./fault { Fault }
import ./prefix
import ./roman
import ./scan { chars_of }
import ./sequence { Numerals, Sequence }

pub data Locator { sequence: Sequence, number: Number }

// The one way to write a number in full.
pub spec fn spelling(sequence: Sequence, number: Number) -> [u8] {
  sequence.prefix.bytes + numeral_of(sequence.numerals, number)
}

pub spec fn numeral_of(numerals: Numerals, number: Number) -> [u8] {
  match numerals {
    :arabic => decimal(number)
    :lower_roman => roman.spelling(number)
    :upper_roman => roman.spelling(number).map(letter => letter.upper_ascii())
  }
}

pub fn read(text: Str) -> Locator fails Fault {
  // It accepts each number's spelling, as that number of that sequence, and nothing else.
  claim if succeeds {
    result.sequence.has(result.number) and text == spelling(result.sequence, result.number)
  }

  claim every sequence: Sequence {
    every number: Number {
      if sequence.has(number) and text == spelling(sequence, number) {
        succeeds and result.sequence == sequence and result.number == number
      }
    }
  }

  (before, numeral) = cut_before_numeral(text)
  if not prefix.is_valid(before) { fail :unreadable }
  (numerals, number) = read_numeral(numeral)
  if numerals is not :arabic and not prefix.is_set_off(before) { fail :unreadable }
  Locator { sequence: Sequence { prefix: before, numerals }, number }
}

// Writes a number in full, without its prefix.
pub fn write_numeral(sequence: Sequence, number: Number) -> Text {
  require sequence.has(number)

  claim result == numeral_of(sequence.numerals, number)

  match sequence.numerals {
    :arabic => "{number}"
    :lower_roman => roman.write(number)
    :upper_roman => roman.write(number).upper_ascii()
  }
}

// The numeral is the digits that the text ends with, or if there are none, the ASCII letters.
fn cut_before_numeral(text: Str) -> (Str, Str) {
  claim text == result.0 + result.1
  claim every sequence: Sequence {
    every number: Number {
      if sequence.has(number) and text == spelling(sequence, number) {
        result.0 == sequence.prefix and result.1 == numeral_of(sequence.numerals, number)
      }
    }
  } by {
    numeral_stands_out(sequence, number)
  }

  (before, digits) = scan.split_suffix_where(text, c => c is '0'..='9')
  if not digits.is_empty() { return (before, digits) }
  scan.split_suffix_where(text, c => c is 'a'..='z' | 'A'..='Z')
}

fn read_numeral(text: Str) -> (Numerals, Number) fails Fault {
  claim if succeeds {
    (result.0 is :arabic or 1 <= result.1 <= roman.largest)
      and text == numeral_of(result.0, result.1)
  }

  claim every numerals: Numerals {
    every number: Number {
      if (numerals is :arabic or 1 <= number <= roman.largest)
          and text == numeral_of(numerals, number) {
        succeeds and result.0 == numerals and result.1 == number
      }
    }
  }

  if ending.is_digits(text) {
    if text.size > 1 and text.starts_with("0") { fail :leading_zero }
    proof one_decimal(text)
    return (:arabic, text.parse_digits(10) else fail :too_large)
  }

  if roman.read(text) is some(number) { return (:lower_roman, number) }
  if text != text.upper_ascii() { fail :unreadable }
  (:upper_roman, roman.read(text.lower_ascii()) else fail :unreadable)
}

// A numeral is all digits or all letters, and the prefix doesn't end in one of the same kind.
pub proof fn numeral_stands_out(sequence: Sequence, number: Number) {
  spec numeral = numeral_of(sequence.numerals, number)
  spec before = sequence.prefix.bytes
  claim if sequence.has(number) { numeral.size > 0 }
  claim if sequence.numerals is :arabic {
    (every byte in numeral { byte.is_digit() })
      and (before.size == 0 or not before[before.size - 1].is_digit())
  } else {
    (every byte in numeral { byte.is_letter() })
      and (before.size == 0 or not before[before.size - 1].is_letter())
  }
}
