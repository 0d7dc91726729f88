// Which commas separate entries, and which may mark thousands.

import elide { Problem, Range, Restyled, Spacing }
import ./helpers { dashes, jumble, pick, restyle_sound }

test "a comma that may mark thousands is pointed out" {
  expect elide.restyle("1,496–500, 2", :full) == Restyled {
    text: "2, 1,496–500",
    problems: [Problem { entry: "1,496–500", offset: 0, fault: :ambiguous_comma }],
  }
}

test "a stray comma doesn't make a number's own comma a separator" {
  expect elide.read(each(",1,496–500", "1,496–500,,", "1,496–500,;")) fails Problem {
    entry: "1,496–500",
    fault: :ambiguous_comma,
    ..,
  }
}

test "a packed line doesn't make a separator of a comma on another line" {
  expect elide.restyle(each("1,496–500\n1,502\n3,4", "3,4; 1,496–500; 1,502"), :full).text
    == "3–4, 1,496–500, 1,502"
}

test "a packed line doesn't cut a number before a zero" {
  expect elide.restyle("7,9-1,005", :full) == Restyled {
    text: "7, 9-1,005",
    problems: [Problem { entry: "9-1,005", offset: 2, fault: :ambiguous_comma }],
  }

  expect elide.restyle("7,1,005,1,200", :full).text == "7, 1,005, 1,200"
}

test "a packed line has no thousands" {
  expect restyle_sound("1,496–500,1,502", :chicago, spacing: each(Spacing.all)) == "1, 496–500, 502"
}

test "a comma between two ranges separates them" {
  expect restyle_sound("1-5,100-120", :full) == "1–5, 100–120"
  expect restyle_sound("101--105,107--109,200", :chicago) == "101–5, 107–9, 200"
  expect restyle_sound("3, 321–28,329–35", :chicago) == "3, 321–35"
}

// The other tests build lists in which the job of each comma is known. The model and the claims
// share the package's rule for commas, so these use neither.

type Thousands = Int where 1 <= it <= 999
type Units = Int where 0 <= it <= 999
type Place = alone | prefixed | start | end | both

// An entry that has a number with a comma in it.
data Grouped { thousands: Thousands, units: Units, place: Place }

fn Grouped.text(self) -> Text {
  number = (@thousands * 1000 + @units).with_commas()
  match @place {
    :alone => number
    :prefixed => "A-{number}-9"
    :start => "{number}–99"
    :end => "998-{number}"
    :both => "{number}–999,999"
  }
}

const blanks: List<Text> = [",", ",", ",", ";", " ", "\u{a0}"]
const lines: List<Text> = ["3,4\n", "5;", "1,3,100-120\r\n", "x,xii;", "Smith,J.\n", "6, 7\n", ",;"]

test "a number that has a line to itself is pointed out whole, whatever else is in the list" (
  grouped: Grouped,
  above: List<u8>,
  before: List<u8>,
  after: List<u8>,
  below: List<u8>,
) {
  front = jumble(lines, above) + jumble(blanks, before)
  back = "{jumble(blanks, after)}{each(";", "\n", "\r")}{jumble(lines, below)}"
  problem = elide.Problem { entry: grouped.text(), offset: front.size, fault: :ambiguous_comma }
  expect elide.read_lossy(front + grouped.text() + back).problems.has(problem)
}

type Page = Int where 1 <= it <= 1100
type Length = Int where 1 <= it <= 50

test "a list of ranges can be read, with or without spaces after its commas" (
  entries: List<(Page, Length, u8, Bool)>,
) {
  var text = "", ranges = List<Range>()
  for (first, length, dash, is_spaced) in entries {
    ranges.push(Range { first, last: first + length })
    text.add("{first}{pick(dashes, dash)}{first + length}{if is_spaced { ", " } else { "," }}")
  }

  expect elide.read(text) == ranges
}
