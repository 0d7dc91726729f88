fn entries(list: Str) -> Text { split(list).map(item => item.text).join("|") }

test "commas, semicolons and line breaks separate entries" {
  expect entries("1, 2–3;4\r\n5\r6,7") == "1|2–3|4|5|6|7"
}

test "blank entries are left out" {
  expect split(each("", " ", ",;", "\u{a0}\n")).is_empty()
  expect entries(",1,, 2 ,") == "1|2"
}

test "an offset counts the bytes before the entry's first character" {
  expect split(" 1–2,\u{a0}x ").map(item => item.offset) == [1, 9]
}
