fn written(pairs: [(Number, Number)], style: Style) -> Text {
  pairs.map(((first, last)) => "{first}–{shorten(first, last, style)}").join(" ")
}

test "Chicago style matches the manual's examples" {
  expect written([(3, 10), (71, 72), (96, 117)], :chicago) == "3–10 71–72 96–117"
  expect written([(100, 104), (1100, 1113)], :chicago) == "100–104 1100–1113"
  expect written([(101, 108), (808, 833), (1103, 1104)], :chicago) == "101–8 808–33 1103–4"
  expect written([(321, 328), (498, 532), (1087, 1089)], :chicago) == "321–28 498–532 1087–89"
  expect written([(1496, 1500), (11564, 11615), (12991, 13001)], :chicago)
    == "1496–500 11564–615 12991–3001"
}

test "the other styles keep their own numbers of digits" {
  pairs: List<(Number, Number)> = [
    (0, 7),
    (10, 12),
    (42, 45),
    (100, 104),
    (118, 119),
    (120, 121),
    (2787, 2816),
  ]
  expect written(pairs, :full) == "0–7 10–12 42–45 100–104 118–119 120–121 2787–2816"
  expect written(pairs, :two_digits) == "0–7 10–12 42–45 100–04 118–19 120–21 2787–816"
  expect written(pairs, :oxford) == "0–7 10–12 42–5 100–4 118–19 120–1 2787–816"
  expect written(pairs, :minimal) == "0–7 10–2 42–5 100–4 118–9 120–1 2787–816"
}

test "a short ending replaces the last digits of the start" {
  expect expand(321, each("8", "28")) == :number(328)
  expect expand(101, "08") == :number(108)
}

test "an ending as long as the start is the whole number" {
  expect not is_shortened(98, "102")
  expect not is_shortened(328, "321")
}

test "text that isn't a shortened ending isn't expanded" {
  expect expand(321, each("", "x", "328", `"28"`, "99999999999999999999")) == :not_shortened
}

test "a short ending that doesn't pass the start is ambiguous" {
  expect expand(1998, each("2", "02", "8", "98")) == :ambiguous
}

test "an ending may be the largest Int, and no more" {
  expect expand(Int.max_value() - 1, "7") == :number(Int.max_value())
  expect expand(Int.max_value() - 1, "8") == :too_large
}
