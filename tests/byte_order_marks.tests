// A file's byte order mark, U+FEFF, is white space.

import elide { Problem, Restyled, Spacing }
import ./helpers { pick }

const byte_order_mark = "\u{feff}"

test "a byte order mark doesn't spoil the first entry" {
  expect elide.restyle("{byte_order_mark}Fig. 3, 5; 4", :chicago)
    == Restyled { text: "Fig. 3, 5; 4", problems: [] }
}

test "a byte order mark is dropped, but offsets count its bytes" {
  expect elide.restyle("{byte_order_mark}Fig. 3, 5; 4, 9–3", :chicago) == Restyled {
    text: "Fig. 3, 5; 4, 9–3",
    problems: [Problem { entry: "9–3", offset: 17, fault: :backward }],
  }

  expect elide.restyle("3\n{byte_order_mark}4", :chicago) == Restyled { text: "3–4", problems: [] }
  expect elide.restyle(byte_order_mark, :chicago) == Restyled { text: "", problems: [] }
}

// This uses neither the model nor the claims' rule for white space.
fn expect_marks_act_as_tabs(tabbed: Str) {
  for spacing in Spacing.all {
    meant = elide.restyle(tabbed, :chicago, spacing: spacing)
    problems = meant.problems.map(problem => Problem {
      entry: problem.entry.replace("\t", byte_order_mark),
      offset: tabbed[..problem.offset].replace("\t", byte_order_mark).size,
      fault: problem.fault,
    })

    expect elide.restyle(tabbed.replace("\t", byte_order_mark), :chicago, spacing: spacing)
      == Restyled { text: meant.text.replace("\t", byte_order_mark), problems }
  }
}

// These have each thing that white space matters beside.
const scraps: List<Text> = [
  "", "1", "28", "1,3", ",100", "xii", "C", "Fig.", "Fig. A", "9t", "-", "–", " ", ",", ";", "\n",
]

test "a byte order mark acts as a tab does, wherever it's put in a list" {
  text = each("Fig. 3 – 5,\n7t–\n9t; A-1", "1,3,100,200", "Table A1, 4", "1-5,100-120\n46nn3-5")
  for at in 0..=text.size {
    if text.is_boundary(at) { expect_marks_act_as_tabs("{text[..at]}\t{text[at..]}") }
  }
}

test "byte order marks act as tabs do in a jumbled list" (picks: List<(u8, u8)>) {
  expect_marks_act_as_tabs(picks.map(((a, b)) => pick(scraps, a) + pick(scraps, b)).join("\t"))
}
