// Labels that may have been cut short, or may not be labels at all, and the entries that they
// reach.

import elide { Fault, Problem, Range, Restyled, Spacing, Style }
import ./helpers { pick }
import ./model

test "a number isn't given a label that nobody wrote" {
  (text, entries) =
    each(("Exhibit B 1, 3, Exhibit C 1, 4", "Exhibit C 1|4"), ("12, et seq., 13", "et seq.|13"))
  restyled = elide.restyle(text, :chicago)
  expect restyled.text == text
  expect restyled.problems.map(problem => problem.entry).join("|") == entries
}

test "a label that's cut short is ambiguous" {
  text = "Exhibit B 1, 3, Exhibit C 1, 4"
  (spacing, written) =
    each((Spacing.spaced, text), (Spacing.compact, "Exhibit B 1,3,Exhibit C 1,4"))
  expect elide.restyle(text, :chicago, spacing: spacing) == Restyled {
    text: written,
    problems: [
      Problem { entry: "Exhibit C 1", offset: 16, fault: :unreadable },
      Problem { entry: "4", offset: 29, fault: :ambiguous_label },
    ],
  }
}

test "an entry in doubt keeps a fault of its own, and a semicolon ends the doubt" {
  text = "12, et seq., 13, 9–3; 11"
  expect elide.restyle(text, :chicago) == Restyled {
    text: "11–12, et seq., 13, 9–3",
    problems: [
      Problem { entry: "et seq.", offset: 4, fault: :unreadable },
      Problem { entry: "13", offset: 13, fault: :ambiguous_label },
      Problem { entry: "9–3", offset: 17, fault: :backward },
    ],
  }

  expect elide.read_lossy(text).ranges
    == [Range { first: 12, last: 12 }, Range { first: 11, last: 11 }]
}

test "an entry with its own label ends the doubt, even if it's the same label" {
  expect elide.restyle("Table A, 4, Table 6, 5", :chicago) == Restyled {
    text: "Table 5–6, Table A, 4",
    problems: [
      Problem { entry: "Table A", offset: 0, fault: :unreadable },
      Problem { entry: "4", offset: 9, fault: :ambiguous_label },
    ],
  }
}

test "a label is sure if a digit follows it, or if it's only carried to a problem" {
  expect elide.restyle("Fig. 2a, 4, passim, 3", :chicago) == Restyled {
    text: "Fig. 3–4, Fig. 2a, passim",
    problems: [
      Problem { entry: "Fig. 2a", offset: 0, fault: :unreadable },
      Problem { entry: "passim", offset: 12, fault: :unreadable },
    ],
  }
}

// What an entry's own label is, if it has one.
type Label = absent | sure | in_doubt

const samples: List<(Text, Label, Fault?)> = [
  ("4", :absent, none),
  ("5", :absent, none),
  ("100", :absent, none),
  ("xiii", :absent, none),
  ("S121 - 128", :absent, none),
  ("46n3", :absent, none),
  ("9–3", :absent, :backward),
  ("1,234", :absent, :ambiguous_comma),
  ("passim", :absent, :unreadable),
  ("and 7", :absent, :unreadable),
  ("Table 6", :sure, none),
  ("Table 47n3", :sure, none),
  ("Table xii – xiv", :sure, none),
  ("Table 2a", :sure, :unreadable),
  ("Fig. (2) b", :sure, :unreadable),
  ("Table x–3", :sure, :mixed_sequences),
  ("Table A", :in_doubt, :unreadable),
  ("Exhibit C 1", :in_doubt, :unreadable),
  ("et seq.", :in_doubt, :unreadable),
  ("Table A\t1", :in_doubt, :unreadable),
  ("Table \t1", :in_doubt, :unreadable),
  ("Table ٣", :in_doubt, :unreadable),
  ("Table xiv–xii", :in_doubt, :backward),
  ("Table x–\n3", :in_doubt, :mixed_sequences),
  ("Table C 1,234", :in_doubt, :ambiguous_comma),
  ("{"𝐀".repeat(49)}ab  S1", :sure, none),  // This label has 200 bytes, and those below have 201.
  ("{"𝐀".repeat(49)}ab   1", :in_doubt, :unreadable),
  ("{"𝐀".repeat(50)} xii", :in_doubt, :unreadable),
  ("{"𝐀".repeat(50)} 9–3", :in_doubt, :unreadable),
  ("{"𝐀".repeat(50)} 1,234", :in_doubt, :ambiguous_comma),
]

const separators: List<Text> = [", ", ", ", ",\n", ", , ", "; ", "\n"]

// Each pick is a sample, and the separator after it.
type Picks = List<(u8, u8)> where it.size <= 20

test "just the entries that a label in doubt reaches are reported, and they stay problems" (
  picks: Picks,
  style: Style,
) {
  var text = "", problems = List<Problem>(), range_problems = List<Problem>(), is_in_doubt = false
  for (sample, choice) in picks {
    (entry, label, own_fault) = pick(samples, sample)
    is_reached = is_in_doubt and label is :absent
    fault: Fault? = if is_reached { own_fault else :ambiguous_label } else { own_fault }
    if fault is some(found) {
      problems.push(Problem { entry, offset: text.size, fault: found })
    }

    range_fault: Fault? = if entry.ends_with("n3") { :unreadable } else { fault }
    if range_fault is some(found) {
      range_problems.push(Problem { entry, offset: text.size, fault: found })
    }

    separator = pick(separators, choice)
    text.add(entry + separator)
    is_in_doubt = (is_reached or label is :in_doubt) and separator.has(',')
  }

  reading = elide.read_citations_lossy(text)
  expect reading.problems == problems
  expect elide.read_lossy(text).problems == range_problems
  for spacing in Spacing.all {
    restyled = elide.restyle(text, style, spacing: spacing)
    expect restyled.problems == problems
    expect restyled.text == model.restyle(text, style, :en_dash, spacing)

    again = elide.read_citations_lossy(restyled.text)
    expect again.citations == model.runs(reading.citations)
    expect model.in_full(restyled.text, again.problems) == model.in_full(text, problems)
  }
}
