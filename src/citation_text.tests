import ./ending { Number }
import ./sequence { Sequence }

fn noted(first: Number, last: Number, notes: Notes) -> Citation {
  Citation { pages: Range { first, last }, suffix: :notes(notes) }
}

test "a tag follows a page, the end of a range or both of its ends" {
  (letter, tag) = each(("f", Tag.figure), ("t", Tag.table), ("n", Tag.note))
  expect read("112{letter}")
    == Citation { pages: Range { first: 112, last: 112 }, suffix: :tag(tag) }
  expect read(
    "112{each("", letter)}{each("–", "-", " -- ", "–\n")}{each("4", "14", "114")}{letter}"
  ) == Citation { pages: Range { first: 112, last: 114 }, suffix: :tag(tag) }
}

test "tags that don't agree mix sequences" {
  expect read(
    each("9t–12", "9t–12f", "9n-12", "9t–3", "1998t–02f", "9t–xii", "xii–15t", "46t–47n04")
  ) fails :mixed_sequences
}

test "tagged pages have the faults of plain ones" {
  expect read(each("9–3t", "9t–3t")) fails :backward
  expect read(each("1998–02f", "1998f–02f")) fails :ambiguous_ending
  expect read(each("07f", "07f–9", "7f–09t")) fails :leading_zero
  expect read("1,234t") fails :ambiguous_comma
}

test "notes follow a page or a range" {
  expect read(each("46n3", "46n3–3", "46nn3–3")) == noted(46, 46, Notes { first: 3, last: 3 })
  expect read(each("46nn3–5", "46n3–5", "46nn3 - 5")) == noted(46, 46, Notes { first: 3, last: 5 })
  expect read("169–70n4") == noted(169, 170, Notes { first: 4, last: 4 })
  expect read("169–70nn101–08") == noted(169, 170, Notes { first: 101, last: 108 })
}

test "notes have the faults of plain numbers" {
  expect read("46nn5–3") fails :backward
  expect read("46nn98–2") fails :ambiguous_ending
  expect read("7n02") fails :leading_zero
  expect read("7n9223372036854775808") fails :too_large
  expect read(each("46n3,100", "9–3n3,100")) fails :ambiguous_comma
}

test "the pages' fault comes before the notes'" {
  expect read(each("9–3n02", "9–3nn4", "9–3nn98–2")) fails :backward
  expect read("07nn5–3") fails :leading_zero
}

test "an n that follows no digit is part of a prefix" {
  expect read("xiin3")
    == Citation { pages: Range { sequence: Sequence { prefix: "xiin" }, first: 3, last: 3 } }
  expect read("n3–n5").suffix == :plain
}

test "other spellings are unreadable" {
  expect read(
    each("xiif", "x–xiit", "200ff.", "200ff", "112f.", "112T", "112 f", "9–3x")
  ) fails :unreadable
  expect read(each("112tt", "11t2t", "1t2", "9t–", "9t–t", "9t–12ff", "1t–2t–3t")) fails :unreadable
  expect read(
    each("46nn3", "46nn", "46nnn3–5", "46N3", "46 n. 3", "46n 3", "46tn3", "46n3t")
  ) fails :unreadable
  expect read(
    each("46n3–47n4", "46n3–47t", "46n3–n5", "46nn3–v", "46niv", "46n3–")
  ) fails :unreadable
}

test "only the full style writes a tag on both ends, and notes are shortened as pages are" {
  (short, full) = each(
    ("112f", "112f"),
    ("112–14t", "112t–114t"),
    ("Fig. A-3–5n", "Fig. A-3n–A-5n"),
    ("n3–5n", "n3n–n5n"),
    ("169–70n4", "169–170n4"),
    ("S169–70nn101–8", "S169–S170nn101–108"),
  )
  expect write(read(short), :full, :en_dash) == full
  expect write(read(full), :chicago, :en_dash) == short
}

test "one note has n, and a range of them has nn" {
  expect write(read("46n3–5"), :minimal, :hyphen) == "46nn3-5"
  expect write(read("46nn3–3"), :minimal, :hyphen) == "46n3"
}

test "any citation reads back as it was written" (cited: Citation, style: Style, dash: Dash) {
  expect read(write(cited, style, dash)) == cited
}
