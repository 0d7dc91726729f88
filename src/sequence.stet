// Numbering sequences. Pages 12, xii, XII and A12 are four different pages.

import ./ending { Number }
import ./prefix { Prefix, is_set_off }
import ./roman

pub type Numerals = arabic | lower_roman | upper_roman

pub data Sequence { prefix: Prefix = "", numerals: Numerals = :arabic }
  where numerals is :arabic or is_set_off(prefix)

// Whether the sequence has a way to write this number.
pub fn Sequence.has(self, number: Number) -> Bool {
  claim result == (@numerals is :arabic or (number != 0 and number < 4000))

  @numerals is :arabic or 1 <= number <= roman.largest
}
