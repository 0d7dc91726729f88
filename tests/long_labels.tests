// A label has at most 200 bytes, with its spaces.

import elide { Problem, Restyled }

test "a label that's too long is refused, and so are the entries that it would reach" {
  longest = "{"a".repeat(199)} "
  expect elide.restyle("{longest}1, 2", :chicago) == Restyled { text: "{longest}1–2", problems: [] }
  expect elide.restyle("a{longest}1, 2", :chicago) == Restyled {
    text: "a{longest}1, 2",
    problems: [
      Problem { entry: "a{longest}1", offset: 0, fault: :unreadable },
      Problem { entry: "2", offset: 204, fault: :ambiguous_label },
    ],
  }
}
