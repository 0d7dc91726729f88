// Labels that may have been cut short, or may not be labels at all, and the entries that they
// reach.

import elide

test "a number isn't given a label that nobody wrote" {
  (text, entries) =
    each(("Exhibit B 1, 3, Exhibit C 1, 4", "Exhibit C 1|4"), ("12, et seq., 13", "et seq.|13"))
  restyled = elide.restyle(text, :chicago)
  expect restyled.text == text
  expect restyled.problems.map(problem => problem.entry).join("|") == entries
}
