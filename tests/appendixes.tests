// Pages such as A-1 and C-1, whose letter may also be a Roman numeral.

import elide { Restyled }

test "appendix C has pages, as A and B do" {
  expect elide.restyle("A-1, B-1, C-1, C-2, E-1", :chicago)
    == Restyled { text: "A-1, B-1, C-1–2, E-1", problems: [] }
}
