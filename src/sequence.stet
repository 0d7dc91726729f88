// Numbering sequences. Pages 12, xii and XII are three different pages.

import ./ending { Number }
import ./roman

pub type Numerals = arabic | lower_roman | upper_roman

pub data Sequence { numerals: Numerals = :arabic }

// Whether the sequence has a way to write this number.
pub fn Sequence.has(self, number: Number) -> Bool {
  @numerals is :arabic or 1 <= number <= roman.largest
}
