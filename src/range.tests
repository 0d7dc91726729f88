fn plain(first: Number, last: Number) -> Range { Range { first, last } }

fn roman(first: Number, last: Number) -> Range {
  Range { sequence: Sequence { numerals: :lower_roman }, first, last }
}

test "ranges that touch, overlap or repeat become one" {
  expect merge([plain(1, 3), plain(4, 6)]) == [plain(1, 6)]
  expect merge([plain(3, 6), plain(1, 4), plain(1, 4)]) == [plain(1, 6)]
  expect merge([plain(1, 9), plain(1, 2), plain(4, 5)]) == [plain(1, 9)]
  expect merge([plain(1, 2), plain(4, 5), plain(3, 3)]) == [plain(1, 5)]
}

test "a gap of one number keeps ranges apart" {
  expect merge([plain(5, 6), plain(1, 3)]) == [plain(1, 3), plain(5, 6)]
}

test "sequences stay apart, in the order that they first appear" {
  expect merge([roman(3, 4), plain(5, 6), roman(1, 2)]) == [roman(1, 4), plain(5, 6)]
  expect merge([plain(5, 6), roman(5, 6)]) == [plain(5, 6), roman(5, 6)]
}

test "no ranges, and the widest range" {
  top = Int.max_value()
  expect merge([]).is_empty()
  expect merge([plain(top, top), plain(0, top)]) == [plain(0, top)]
}
