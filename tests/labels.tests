// How a label carries on, when it's in doubt, and how long it may be.

import elide { Dash, Fault, Number, Prefix, Problem, Range, Restyled, Sequence, Spacing, Style }
import ./helpers { pick, restyle_sound }
import ./model

fn single(prefix: Prefix, number: Number) -> Range {
  Range { sequence: Sequence { prefix }, first: number, last: number }
}

test "a label carries on until the next one" {
  text = "Fig. 3, 5, Table 2, 6"
  expect restyle_sound(text, :chicago) == text
  expect elide.read(text)
    == [single("Fig. ", 3), single("Fig. ", 5), single("Table ", 2), single("Table ", 6)]
  expect restyle_sound("pp. 12–15, 16", :chicago) == "pp. 12–16"
  expect restyle_sound("pp. 12–15, 16, pp. 20, xii", :chicago) == "pp. 12–16, 20, xii"
}

test "a semicolon or a line break ends a label, unless the line is wrapped" {
  expect restyle_sound("12, Fig. 3, 13; 13", :chicago) == "12–13, Fig. 3, 13"
  line_break = each("\n", "\r\n")
  expect restyle_sound("Fig. 3{line_break}4", :chicago) == "Fig. 3; 4"
  expect restyle_sound(
    "pp. 300,{line_break}321–{line_break}28, 329{each("", line_break)}",
    :chicago,
  ) == "pp. 300, 321–29"
}

test "a prefix carries on only as far as its last space" {
  text = "Fig. S3, S4, 7; A12, 15"
  expect restyle_sound(text, :full) == "Fig. S3–S4, 7; A12, 15"
  expect elide.read(text)[2..] == [single("Fig. ", 7), single("A", 12), single("", 15)]
  expect elide.read("Fig.3, 5") == [single("Fig.", 3), single("", 5)]
}

test "write gives a label once, and ends it with a semicolon" {
  expect elide.write([single("Fig. ", 3), single("Fig. ", 5), single("", 6)], :chicago)
    == "Fig. 3, 5; 6"
}

test "an entry with a problem stays under its label" {
  expect elide.restyle("Fig. 3, 9–3, Table 2a, 5; 8–1", :chicago) == Restyled {
    text: "Fig. 3, Table 5, Fig. 9–3, Table 2a; 8–1",
    problems: [
      Problem { entry: "9–3", offset: 8, fault: :backward },
      Problem { entry: "Table 2a", offset: 15, fault: :unreadable },
      Problem { entry: "8–1", offset: 28, fault: :backward },
    ],
  }

  text = each("Fig. 3, 9–3", "Fig. 3, Fig. 9–3", "Fig. 3; 1,234", "Fig. 3; 5–Fig. 7")
  expect elide.restyle(text, :chicago).text == text
}

test "a conjunction is no label" {
  word = each("and", "or")
  expect elide.restyle("Figs. 3, 4, {word} 7, 5", :chicago) == Restyled {
    text: "Figs. 3–5, {word} 7",
    problems: [Problem { entry: "{word} 7", offset: 12, fault: :unreadable }],
  }

  expect elide.restyle("Figs. 3, 5, {word} 7, Tables 2, 4, {word} 8", :chicago).text
    == "Figs. 3, 5, Tables 2, 4, Figs. {word} 7, Tables {word} 8"
}

test "a label after a conjunction doesn't carry on" {
  expect elide.restyle("Figs. 3, and Tables 2, 4", :chicago) == Restyled {
    text: "Figs. 3–4, and Tables 2",
    problems: [Problem { entry: "and Tables 2", offset: 9, fault: :unreadable }],
  }
}

test "the label of a Roman page is sure, though no digit follows it" {
  expect restyle_sound("Exhibit C, 4, 5", :chicago) == "Exhibit C, 4–5"
  expect restyle_sound("Exhibit C, 4, 5", :chicago, spacing: :compact) == "Exhibit C,4–5"
}

test "a number isn't given a label that nobody wrote" {
  (text, entries) =
    each(("Exhibit B 1, 3, Exhibit C 1, 4", "Exhibit C 1|4"), ("12, et seq., 13", "et seq.|13"))
  restyled = elide.restyle(text, :chicago)
  expect restyled.text == text
  expect restyled.problems.map(problem => problem.entry).join("|") == entries
}

test "a label that's cut short is ambiguous" {
  text = "Exhibit B 1, 3, Exhibit C 1, 4"
  (spacing, written) =
    each((Spacing.spaced, text), (Spacing.compact, "Exhibit B 1,3,Exhibit C 1,4"))
  expect elide.restyle(text, :chicago, spacing: spacing) == Restyled {
    text: written,
    problems: [
      Problem { entry: "Exhibit C 1", offset: 16, fault: :unreadable },
      Problem { entry: "4", offset: 29, fault: :ambiguous_label },
    ],
  }
}

test "an entry in doubt keeps a fault of its own, and a semicolon ends the doubt" {
  text = "12, et seq., 13, 9–3; 11"
  expect elide.restyle(text, :chicago) == Restyled {
    text: "11–12, et seq., 13, 9–3",
    problems: [
      Problem { entry: "et seq.", offset: 4, fault: :unreadable },
      Problem { entry: "13", offset: 13, fault: :ambiguous_label },
      Problem { entry: "9–3", offset: 17, fault: :backward },
    ],
  }

  expect elide.read_lossy(text).ranges
    == [Range { first: 12, last: 12 }, Range { first: 11, last: 11 }]
}

test "an entry with its own label ends the doubt, even if it's the same label" {
  expect elide.restyle("Table A, 4, Table 6, 5", :chicago) == Restyled {
    text: "Table 5–6, Table A, 4",
    problems: [
      Problem { entry: "Table A", offset: 0, fault: :unreadable },
      Problem { entry: "4", offset: 9, fault: :ambiguous_label },
    ],
  }
}

test "a label is sure if a digit follows it, or if it's only carried to a problem" {
  expect elide.restyle("Fig. 2a, 4, passim, 3", :chicago) == Restyled {
    text: "Fig. 3–4, Fig. 2a, passim",
    problems: [
      Problem { entry: "Fig. 2a", offset: 0, fault: :unreadable },
      Problem { entry: "passim", offset: 12, fault: :unreadable },
    ],
  }
}

test "notes under a label in doubt are ambiguous as citations, and unreadable as ranges" {
  text = "Table A, 46n3, 4; 5"
  var problems: List<Problem> = [
    Problem { entry: "Table A", offset: 0, fault: :unreadable },
    Problem { entry: "46n3", offset: 9, fault: :ambiguous_label },
    Problem { entry: "4", offset: 15, fault: :ambiguous_label },
  ]
  expect elide.restyle(text, :chicago) == Restyled { text: "5, Table A, 46n3, 4", problems }

  problems[1].fault = :unreadable
  expect elide.read_lossy(text).problems == problems
}

test "a label that's too long is refused, and so are the entries that it would reach" {
  longest = "{"a".repeat(199)} "
  expect elide.restyle("{longest}1, 2", :chicago) == Restyled { text: "{longest}1–2", problems: [] }
  expect elide.restyle("a{longest}1, 2", :chicago) == Restyled {
    text: "a{longest}1, 2",
    problems: [
      Problem { entry: "a{longest}1", offset: 0, fault: :unreadable },
      Problem { entry: "2", offset: 204, fault: :ambiguous_label },
    ],
  }
}

test "an ambiguous comma is reported before a label that's too long" {
  long = "{"a".repeat(200)} 1,234"
  (spacing, space) = each((Spacing.spaced, " "), (Spacing.compact, ""))
  expect elide.restyle("{long}, 2; 9–3, 7", :chicago, spacing: spacing) == Restyled {
    text: "7, {long}, 2;{space}9–3",
    problems: [
      Problem { entry: long, offset: 0, fault: :ambiguous_comma },
      Problem { entry: "2", offset: 208, fault: :ambiguous_label },
      Problem { entry: "9–3", offset: 211, fault: :backward },
    ],
  }
}

test "a prefix can be made, and read, just if its label has at most 200 bytes" {
  end = each(" ", "   ", "\u{3000}", " 図 b. ")
  attached: Text = each("", "S", "C-", "S".repeat(300))
  for size in 195..=205 {
    prefix = "a".repeat(size - end.size) + end + attached
    expect (Prefix.of(prefix) is not none) == (size <= 200)
    expect elide.read_lossy("{prefix}1, 3").problems.map(problem => problem.fault.name).join(" ")
      == if size <= 200 { "" } else { "unreadable ambiguous_label" }
  }
}

// The next two tests build lists in which the label of each entry is known, and check that none
// moves to another. They use neither the model nor the claims' rule for labels.

// Some differ only in their case or their spaces, and one begins with another.
const labels: List<Text> = [
  "",
  "Fig. ",
  "",
  "Fig. ",
  "Table ",
  "fig. ",
  "Fig.  ",
  "Fig.\u{a0}",
  "Fig. S ",
  "図\u{3000}",
]

const commas: List<Text> = [", ", " ,", ", , ", ",\n", ", \r\n\r\n"]
const line_ends: List<Text> = [";", "; ", "\n", "\r", " \r\n", ",;", ";, ", "\n, "]

type Page = Int where 0 <= it <= 6

data Entry {
  label: u8,
  page: Page,
  is_supplement: Bool,
  has_problem: Bool,
  repeats_label: Bool,
  starts_line: Bool,
  separator: u8,
}

fn Entry.attached(self) -> Str {
  if @is_supplement { "S" } else { "" }
}

fn Entry.range(self) -> Range {
  prefix: Prefix = "{pick(labels, @label)}{@attached()}"
  Range { sequence: Sequence { prefix }, first: @page, last: @page }
}

// An entry with a problem has a question mark after its number.
fn list_of(entries: [Entry]) -> Text {
  var text = "", current = ""
  for entry in entries {
    label = pick(labels, entry.label)
    starts_line = entry.starts_line or (label == "" and current != "")
    text.add(pick(if starts_line { line_ends } else { commas }, entry.separator))
    if starts_line or entry.repeats_label or label != current { text.add(label) }
    text.add("{entry.attached()}{entry.page}{if entry.has_problem { "?" } else { "" }}")
    current = label
  }

  text
}

fn pages(ranges: [Range]) -> Set<(Sequence, Int)> {
  var found = Set<(Sequence, Int)>()
  for range in ranges {
    for page in range.first..=range.last { found.add((range.sequence, page)) }
  }

  found
}

test "each number stays under its label when a list is read, restyled or written" (
  entries: List<Entry>,
  style: Style,
  dash: Dash,
) {
  spacing = each(Spacing.all)
  text = list_of(entries)
  ranges = entries.filter(entry => not entry.has_problem).map(entry => entry.range())
  expect elide.read_lossy(text).ranges == ranges
  expect pages(elide.read_lossy(elide.restyle(text, style, dash, spacing).text).ranges)
    == pages(ranges)
  expect pages(elide.read(elide.write(ranges, style, dash, spacing))) == pages(ranges)
}

test "a problem that's mended after restyling is under the label that it had before" (
  entries: List<Entry>,
  style: Style,
) {
  mended = entries.filter(entry => entry.has_problem).map(entry => entry.range())
  restyled = elide.restyle(list_of(entries), style, spacing: each(Spacing.all)).text
  expect elide.read_lossy(restyled).problems.size == mended.size
  expect elide.read(restyled.replace("?", "")).last_items(mended.size) == mended
}

// The last test builds lists in which it's known which labels are in doubt.

// What an entry's own label is, if it has one.
type Label = absent | sure | in_doubt

const samples: List<(Text, Label, Fault?)> = [
  ("4", :absent, none),
  ("5", :absent, none),
  ("100", :absent, none),
  ("xiii", :absent, none),
  ("S121 - 128", :absent, none),
  ("46n3", :absent, none),
  ("9–3", :absent, :backward),
  ("1,234", :absent, :ambiguous_comma),
  ("passim", :absent, :unreadable),
  ("and 7", :absent, :unreadable),
  ("Table 6", :sure, none),
  ("Table 47n3", :sure, none),
  ("Table xii – xiv", :sure, none),
  ("Table 2a", :sure, :unreadable),
  ("Fig. (2) b", :sure, :unreadable),
  ("Table x–3", :sure, :mixed_sequences),
  ("Table A", :in_doubt, :unreadable),
  ("Exhibit C 1", :in_doubt, :unreadable),
  ("et seq.", :in_doubt, :unreadable),
  ("Table A\t1", :in_doubt, :unreadable),
  ("Table \t1", :in_doubt, :unreadable),
  ("Table ٣", :in_doubt, :unreadable),
  ("Table xiv–xii", :in_doubt, :backward),
  ("Table x–\n3", :in_doubt, :mixed_sequences),
  ("Table C 1,234", :in_doubt, :ambiguous_comma),
  ("{"𝐀".repeat(49)}ab  S1", :sure, none),  // This label has 200 bytes, and those below have 201.
  ("{"𝐀".repeat(49)}ab   1", :in_doubt, :unreadable),
  ("{"𝐀".repeat(50)} xii", :in_doubt, :unreadable),
  ("{"𝐀".repeat(50)} 9–3", :in_doubt, :unreadable),
  ("{"𝐀".repeat(50)} 1,234", :in_doubt, :ambiguous_comma),
]

const separators: List<Text> = [", ", ", ", ",\n", ", , ", "; ", "\n"]

// Each pick is a sample, and the separator after it.
type Picks = List<(u8, u8)> where it.size <= 20

test "just the entries that a label in doubt reaches are reported, and they stay problems" (
  picks: Picks,
  style: Style,
) {
  var text = "", problems = List<Problem>(), range_problems = List<Problem>(), is_in_doubt = false
  for (sample, choice) in picks {
    (entry, label, own_fault) = pick(samples, sample)
    is_reached = is_in_doubt and label is :absent
    fault: Fault? = if is_reached { own_fault else :ambiguous_label } else { own_fault }
    if fault is some(found) {
      problems.push(Problem { entry, offset: text.size, fault: found })
    }

    range_fault: Fault? = if entry.ends_with("n3") { :unreadable } else { fault }
    if range_fault is some(found) {
      range_problems.push(Problem { entry, offset: text.size, fault: found })
    }

    separator = pick(separators, choice)
    text.add(entry + separator)
    is_in_doubt = (is_reached or label is :in_doubt) and separator.has(',')
  }

  reading = elide.read_citations_lossy(text)
  expect reading.problems == problems
  expect elide.read_lossy(text).problems == range_problems
  for spacing in Spacing.all {
    restyled = elide.restyle(text, style, spacing: spacing)
    expect restyled.problems == problems
    expect restyled.text == model.restyle(text, style, :en_dash, spacing)

    again = elide.read_citations_lossy(restyled.text)
    expect again.citations == model.runs(reading.citations)
    expect model.in_full(restyled.text, again.problems) == model.in_full(text, problems)
  }
}
