// Wraps lists as pasted text is wrapped, and compares them with the same lists on one line. So this
// uses neither the model nor the claims' rule for where a line ends.

import elide
import ./helpers { dashes, pick }

// These include the ends of lines, and what makes a comma doubtful or a line packed.
const scraps: List<Text> = ["", "1", "28", "321", "1,3", ",100", "xii", "A", "pp. 3", ";4", "5\n6"]
const joints: List<Text> = dashes + [",", ",", ","]
const gaps: List<Text> = ["", "", "\n", "\r", "\r\n", " \n", "\u{a0}\t\r\n  ", "\n\n"]

fn on_one_line(text: Str) -> Text { text.replace("\n", " ").replace("\r", " ") }

test "a line break after a dash or a comma is read as a space would be" (
  picks: List<(u8, u8, u8, u8)>,
  last: u8,
) {
  var wrapped = "", spaced = ""
  for (first, second, joint, gap) in picks {
    front = "{pick(scraps, first)}{pick(scraps, second)}{pick(joints, joint)}"
    wrapped.add(front + pick(gaps, gap))
    spaced.add(front + on_one_line(pick(gaps, gap)))
  }

  found = elide.read_lossy(wrapped + pick(scraps, last))
  meant = elide.read_lossy(spaced + pick(scraps, last))
  expect found.ranges == meant.ranges
  expect found.problems.map(problem => (on_one_line(problem.entry), problem.offset, problem.fault))
    == meant.problems.map(problem => (problem.entry, problem.offset, problem.fault))
}
