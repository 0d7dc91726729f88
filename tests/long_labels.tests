// A label has at most 200 bytes, with its spaces.

import elide { Prefix, Problem, Restyled }

test "a label that's too long is refused, and so are the entries that it would reach" {
  longest = "{"a".repeat(199)} "
  expect elide.restyle("{longest}1, 2", :chicago) == Restyled { text: "{longest}1–2", problems: [] }
  expect elide.restyle("a{longest}1, 2", :chicago) == Restyled {
    text: "a{longest}1, 2",
    problems: [
      Problem { entry: "a{longest}1", offset: 0, fault: :unreadable },
      Problem { entry: "2", offset: 204, fault: :ambiguous_label },
    ],
  }
}

test "a prefix can be made, and read, just if its label has at most 200 bytes" {
  end = each(" ", "   ", "\u{3000}", " 図 b. ")
  attached: Text = each("", "S", "C-", "S".repeat(300))
  for size in 195..=205 {
    prefix = "a".repeat(size - end.size) + end + attached
    expect (Prefix.of(prefix) is not none) == (size <= 200)
    expect elide.read_lossy("{prefix}1, 3").problems.map(problem => problem.fault.name).join(" ")
      == if size <= 200 { "" } else { "unreadable ambiguous_label" }
  }
}
