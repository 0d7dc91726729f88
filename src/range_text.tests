import /tests/helpers { dashes }

fn restyled(text: Str, style: Style) -> Text { write(read(text), style, :en_dash) }

test "a range is written as one number or two" {
  expect read("0") == Range { first: 0, last: 0 }
  expect read(each("321–8", "321–28", "321–328")) == Range { first: 321, last: 328 }
  expect read("98–102") == Range { first: 98, last: 102 }
  expect read("100–96") == Range { first: 100, last: 196 }
  expect restyled("321–321", :full) == "321"
  expect write(Range { first: 321, last: 328 }, :chicago, :hyphen) == "321-28"
}

test "any dash will do, with or without spaces" {
  dash = each(dashes)
  space = each("", " ", "\u{a0}")
  expect read("3{space}{dash}{space}5") == Range { first: 3, last: 5 }
}

test "Roman numerals keep their case, and are never shortened" {
  expect read("xii–xiv")
    == Range { sequence: Sequence { numerals: :lower_roman }, first: 12, last: 14 }
  text = each("xii–xiv", "CCCXXI–CCCXXVIII")
  expect restyled(text, each(Style.all)) == text
}

test "a backward range is refused" {
  expect read(each("328–321", "9–3", "xiv–xii", "xii–iv")) fails :backward
}

test "a short ending isn't carried into the next ten or hundred" {
  expect read(each("1998–02", "98–2", "328–21", "1900–00")) fails :ambiguous_ending
}

test "a range can't cross from one sequence to another" {
  expect read(each("xii–15", "xii–5", "3–x", "x–XII")) fails :mixed_sequences
}

test "only a shortened ending may start with a zero" {
  expect read("101–08").last == 108
  expect read(each("007", "00", "1–05", "01–5", "98–02")) fails :leading_zero
}

test "numbers go up to the largest Int" {
  expect read("0–9223372036854775807").last == Int.max_value()
  expect read(
    each("9223372036854775808", "1–9223372036854775808", "9223372036854775807–8")
  ) fails :too_large
}

test "anything else is unreadable" {
  expect read(
    each("", "-", "5–", "–5", "1–2–3", "12ff.", "1.5", "12 15", "Xii", "iiii", "٣")
  ) fails :unreadable
}

test "a prefix carries over the dash, and may be repeated there" {
  expect read(each("S121–8", "S121–28", "S121–128", "S121–S128"))
    == Range { sequence: Sequence { prefix: "S" }, first: 121, last: 128 }
  expect restyled(each("Fig. S3–5", "Fig. S3–S5", "Fig. S3 – Fig. S5"), :chicago) == "Fig. S3–5"
}

test "only the full style repeats a prefix, and only its attached part" {
  (short, full) = each(
    ("A121–28", "A121–A128"),
    ("A8–12", "A8–A12"),
    ("Fig. S3–5", "Fig. S3–S5"),
    ("§§\u{a0}101–8", "§§\u{a0}101–108"),
    ("pp. xii–xiv", "pp. xii–xiv"),
    ("p.xii–xiv", "p.xii–p.xiv"),
    ("図121–28", "図121–図128"),
  )
  expect restyled(short, :full) == full
  expect restyled(full, :chicago) == short
}

test "a hyphen belongs to the prefix, unless it follows a Roman numeral that's no lone capital" {
  expect read("A-12") == Range { sequence: Sequence { prefix: "A-" }, first: 12, last: 12 }
  expect restyled(each("A-12-15", "A-12-A-15", "A-12–5"), :full) == "A-12–A-15"
  expect read("I-5") == Range { sequence: Sequence { prefix: "I-" }, first: 5, last: 5 }
  expect restyled("p.xii-xiv", :chicago) == "p.xii–xiv"
  expect read(
    each("i-5", "XII-15", "pp. xii-15", "App.C-3", "C–3", "C- 3", "C -3", "C--3")
  ) fails :mixed_sequences
}

test "a letter before digits is a prefix, even if it's a Roman numeral" {
  expect read("C12").sequence == Sequence { prefix: "C" }
}

test "a range can't change its prefix" {
  expect read(each("A1–B5", "1–A5", "A1–a5", "A1–v")) fails :mixed_sequences
}

test "an ending that repeats the prefix is a whole number" { expect read("A12–A5") fails :backward }

test "a prefix can't hide a second number" {
  expect read(
    each("12 to 15", "xii 15", "xii xiv", "3.12", "12n3", ".5", "éxii", "A")
  ) fails :unreadable
}
