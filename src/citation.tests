import ./citation_text

fn plain(first: Number, last: Number) -> Range { Range { first, last } }

fn roman(first: Number, last: Number) -> Range {
  Range { sequence: Sequence { numerals: :lower_roman }, first, last }
}

fn merged(ranges: [Range]) -> List<Range> {
  citations = merge(without_suffixes(ranges))
  expect citations.all(cited => cited.suffix is :plain)
  citations.map(cited => cited.pages)
}

test "ranges that touch, overlap or repeat become one" {
  expect merged([plain(1, 3), plain(4, 6)]) == [plain(1, 6)]
  expect merged([plain(3, 6), plain(1, 4), plain(1, 4)]) == [plain(1, 6)]
  expect merged([plain(1, 9), plain(1, 2), plain(4, 5)]) == [plain(1, 9)]
  expect merged([plain(1, 2), plain(4, 5), plain(3, 3)]) == [plain(1, 5)]
}

test "a gap of one number keeps ranges apart" {
  expect merged([plain(5, 6), plain(1, 3)]) == [plain(1, 3), plain(5, 6)]
}

test "sequences stay apart, in the order that they first appear" {
  expect merged([roman(3, 4), plain(5, 6), roman(1, 2)]) == [roman(1, 4), plain(5, 6)]
  expect merged([plain(5, 6), roman(5, 6)]) == [plain(5, 6), roman(5, 6)]
}

test "no ranges, and the widest range" {
  top = Int.max_value()
  expect merged([]).is_empty()
  expect merged([plain(top, top), plain(0, top)]) == [plain(0, top)]
}

fn cited(list: Str) -> List<Citation> { list.words().map(word => citation_text.read(word)) }

test "pages merge only under the same tag" {
  expect merge(cited("3f 2 4t 1f 2f 3t 1 5n")) == cited("1–2 1–3f 3–4t 5n")
  apart = cited(each("45 46n3 47", "45–47 46n3", "45 46f 47", "1f A2f"))
  expect merge(apart) == apart
}

test "notes merge only on exactly the same pages" {
  expect merge(cited("46n5 46nn1–3 46–47n4 46n2 46n4")) == cited("46nn1–5 46–47n4")
  apart =
    cited(each("46n3 46n5", "46n3 47n3", "46n3 47n4", "46n 46n0", "46n3 A46n4", "1–3n1 2–3n1"))
  expect merge(apart) == apart
}

test "on one first page, tags come before notes, which go by last page and then by number" {
  ordered = cited("4–5n9 5–9 5–8f 5–7t 5–6n 5n7 5n9 5–6n1 6n1")
  expect merge(ordered.reversed()) == ordered
}

test "the widest range of notes" {
  top = Int.max_value()
  expect merge(cited("1n{top} 1nn0–{top} 1n0")) == cited("1nn0–{top}")
}
