fn pieces(list: Str) -> Text { split(list).map(piece => piece.text).join("|") }

test "commas, semicolons and line breaks separate entries" {
  expect pieces("1, 2–3;4\r\n5\r6,7") == "1|2–3|4|5|6|7"
}

test "blank entries are left out" {
  expect split(each("", " ", ",;", "\u{a0}\n")).is_empty()
  expect pieces(",1,, 2 ,") == "1|2"
}

test "an offset counts the bytes before the entry's first character" {
  expect split(" 1–2,\u{a0}x ").map(piece => piece.offset) == [1, 9]
}

test "a comma that may mark thousands doesn't split an entry" {
  text =
    each("1,496–500", "998–1,002", "100,200,300", "A1,000", "A-1,100-200", "1-5,100-", "1-5,000-7")
  expect pieces(each(text, "{text},")) == text
  expect pieces("3,4, {text}") == "3|4|{text}"
}

test "a comma that can't mark thousands separates entries" {
  text = each("1,23", "1,2345", "1234,567", "x,100")
  expect pieces("9, {text}") == "9|{text.replace(",", "|")}"
}

test "in a print dialog's list, every comma separates entries" {
  expect pieces("1,3,100-120,200") == "1|3|100-120|200"
}
