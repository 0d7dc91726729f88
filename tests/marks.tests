// A file's byte order mark, U+FEFF, is white space.

import elide { Restyled }

const mark = "\u{feff}"

test "a byte order mark doesn't spoil the first entry" {
  expect elide.restyle("{mark}Fig. 3, 5; 4", :chicago)
    == Restyled { text: "Fig. 3, 5; 4", problems: [] }
}
