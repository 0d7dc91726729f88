// Lists with tags and notes, as a user of the package sees them.

import elide { Citation, Notes, Problem, Range, Reading, Restyled, Sequence }
import ./helpers { restyle_sound }

test "tags and notes stand among the other pages, and merge with their own kind" {
  (given, restyled) = each(
    ("120, 113t, 46n4, 45, 112f, 47, 46n3", "45, 46nn3–4, 47, 112f, 113t, 120"),
    ("46n3, 46n, 46t, 46f, 46–47, 45t, 46n3", "45–46t, 46–47, 46f, 46n, 46n3"),
    ("45, 46n3, 47", "45, 46n3, 47"),
    ("45–47, 46n3", "45–47, 46n3"),
    ("A9n1, xii, 7f, 3, A2", "A2, A9n1, xii, 3, 7f"),
  )
  expect restyle_sound(given, :chicago) == restyled
}

test "only the full style repeats a tag" {
  text = "S321t–S324t, S325–28t, S322f–23f"
  expect restyle_sound(text, :chicago) == "S321–28t, S322–23f"
  expect restyle_sound(text, :full) == "S321t–S328t, S322f–S323f"
}

test "notes take the list's style and dash" {
  text = "169–170n124, 170n125, 169n121–2, 169n123, 169n119"
  expect restyle_sound(text, :chicago) == "169n119, 169nn121–23, 169–70n124, 170n125"
  expect restyle_sound(text, :minimal, :hyphen) == "169n119, 169nn121-3, 169-70n124, 170n125"
}

test "a label carries on past notes, and the notes don't" {
  text = "pp. 46nn3–5, 8, xii; 46n6"
  restyled = "pp. 8, 46nn3–5, xii; 46n6"
  expect restyle_sound(text, :chicago) == restyled
  expect elide.read_citations(text)[0] == Citation {
    pages: Range { sequence: Sequence { prefix: "pp. " }, first: 46, last: 46 },
    suffix: :notes(Notes { first: 3, last: 5 }),
  }

  expect elide.write_citations(elide.read_citations(text), :chicago) == restyled
}

test "a tag or notes with a problem are pointed out, and kept" {
  text = "46nn5–3, 9t–12, 46nn3, 7n02, 200ff., 5t"
  problems: List<Problem> = [
    Problem { entry: "46nn5–3", offset: 0, fault: :backward },
    Problem { entry: "9t–12", offset: 11, fault: :mixed_sequences },
    Problem { entry: "46nn3", offset: 20, fault: :unreadable },
    Problem { entry: "7n02", offset: 27, fault: :leading_zero },
    Problem { entry: "200ff.", offset: 33, fault: :unreadable },
  ]
  expect elide.restyle(text, :chicago)
    == Restyled { text: "5t, 46nn5–3, 9t–12, 46nn3, 7n02, 200ff.", problems }
  expect elide.read_citations_lossy(text).problems == problems
  expect elide.read_citations(text) fails Problem { offset: 0, .. }
}

test "commas and wrapped lines follow the same rules beside a tag or notes" {
  expect restyle_sound("112t–\n14t,\n46nn3–\r\n5", :chicago) == "46nn3–5, 112–14t"
  expect restyle_sound("1,46n3,100,7f", :chicago) == "1, 7f, 46n3, 100"
  expect elide.read_citations("1, 46n3,100") fails Problem { fault: :ambiguous_comma, .. }
}

test "a program that knows only ranges still compiles, and never takes a note for a page" {
  Reading { ranges, problems } = elide.read_lossy("45, 46n3, 112f, 9–3t")
  [Range { sequence: Sequence { prefix, numerals }, first, last }] = ranges else panic("one range")
  expect prefix == "" and numerals == :arabic and first == 45 and last == 45
  expect problems.map(problem => problem.fault) == [:unreadable, :unreadable, :unreadable]
}
