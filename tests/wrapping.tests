// Lines that are wrapped after a dash or a comma.

import elide { Problem, Restyled }
import ./helpers { dashes, pick, restyle_sound }

test "a range that's wrapped at its dash is one entry" {
  expect restyle_sound("321–{each("\n", "\r\n", "\r", " \n\n\t")}28", :chicago) == "321–28"
}

test "Unicode's line separator doesn't end an entry" {
  expect elide.restyle("3\u{2028}4, 5", :chicago) == Restyled {
    text: "5, 3\u{2028}4",
    problems: [Problem { entry: "3\u{2028}4", offset: 0, fault: :unreadable }],
  }
}

test "a wrapped entry with a problem is kept as written" {
  expect elide.restyle("9–\r\n3\r\n1", :chicago) == Restyled {
    text: "1, 9–\r\n3",
    problems: [Problem { entry: "9–\r\n3", offset: 0, fault: :backward }],
  }
}

// The last test wraps lists as pasted text is wrapped, and compares them with the same lists on one
// line. So it uses neither the model nor the claims' rule for where a line ends.

// These include the ends of lines, and what makes a comma ambiguous or a line packed.
const scraps: List<Text> = ["", "1", "28", "321", "1,3", ",100", "xii", "A", "pp. 3", ";4", "5\n6"]
const joints: List<Text> = dashes + [",", ",", ","]
const gaps: List<Text> = ["", "", "\n", "\r", "\r\n", " \n", "\u{a0}\t\r\n  ", "\n\n"]

fn on_one_line(text: Str) -> Text { text.replace("\n", " ").replace("\r", " ") }

test "a line break after a dash or a comma is read as a space would be" (
  picks: List<(u8, u8, u8, u8)>,
  last: u8,
) {
  var wrapped = "", spaced = ""
  for (first, second, joint, gap) in picks {
    front = "{pick(scraps, first)}{pick(scraps, second)}{pick(joints, joint)}"
    wrapped.add(front + pick(gaps, gap))
    spaced.add(front + on_one_line(pick(gaps, gap)))
  }

  found = elide.read_lossy(wrapped + pick(scraps, last))
  meant = elide.read_lossy(spaced + pick(scraps, last))
  expect found.ranges == meant.ranges
  expect found.problems.map(problem => (on_one_line(problem.entry), problem.offset, problem.fault))
    == meant.problems.map(problem => (problem.entry, problem.offset, problem.fault))
}
