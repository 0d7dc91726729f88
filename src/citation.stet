// What an index points to: pages, or the figures, tables or notes on them.

import ./ending { Number }
import ./range { Range }

pub table Tag | letter: Str {
  figure      | "f"
  table       | "t"
  note        | "n"  // One that has no number.
}

// The notes from `first` to `last`, including both. They're equal for one note.
pub data Notes { first: Number, last: Number } where first <= last

pub type Suffix = plain | tag(Tag) | notes(Notes)

// A Roman page takes no suffix, which would run into its letters.
pub data Citation { pages: Range, suffix: Suffix = :plain }
  where suffix is :plain or pages.sequence.numerals is :arabic

// Notes are numbered as plain pages are.
pub fn Notes.numbers(self) -> Range { Range { first: @first, last: @last } }
