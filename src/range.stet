// Runs of numbers.

import ./ending { Number }
import ./sequence { Sequence }

// The numbers from `first` to `last` of one sequence, including both. They're equal for one number.
pub data Range { sequence: Sequence = Sequence {}, first: Number, last: Number }
  where first <= last and sequence.has(first) and sequence.has(last)

// Whether a list includes this number of this sequence.
pub spec fn covers(ranges: [Range], sequence: Sequence, number: Int) -> Bool {
  any range in ranges {
    range.sequence == sequence and range.first <= number <= range.last
  }
}

// Whether two lists include just the same numbers of each sequence.
pub spec fn cover_the_same(these: [Range], those: [Range]) -> Bool {
  every sequence: Sequence {
    every number: Int {
      covers(these, sequence, number) == covers(those, sequence, number)
    }
  }
}
