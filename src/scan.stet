// Cuts text by its characters. The splits do what the functions of those names in `unicode` do, and
// claim it, so that the reader's proofs can rely on them.

part proofs/scan

// For each byte of a text, the character that it's a part of. So "a–b" gives a, three dashes and b,
// and a claim can use one position for both.
pub spec fn chars_of(text: [u8]) -> [Char] {
  opaque

  decreases text.size

  claim result.size == text.size
  claim every at in 0..text.size {
    if text[at] < 128 { Int(result[at]) == text[at] } else { Int(result[at]) >= 128 }
  }

  if text.size == 0 { return [] }
  if not utf8_whole(text, 0) { return ['\u{fffd}'] + chars_of(text[1..]) }
  width = utf8_width(text[0])
  c = Char.of(u32(utf8_point(text, 0))) else '\u{fffd}'
  [c, c, c, c][..width] + chars_of(text[width..])
}

// White space is Unicode's, and the byte order mark that a file may begin with.
pub fn is_white(c: Char) -> Bool { c.is_space() or c == '\u{feff}' }

// Whether the text neither starts nor ends with white space.
pub spec fn is_trimmed(text: [u8]) -> Bool {
  text.size == 0 or not (is_white(chars_of(text)[0]) or is_white(chars_of(text)[text.size - 1]))
}

// Where the white space ends that starts here, if there is any.
pub spec fn past_white_space(chars: [Char], from: Int) -> Int {
  require 0 <= from <= chars.size
  decreases chars.size - from

  claim from <= result <= chars.size and every at in from..result { is_white(chars[at]) }
  claim result == chars.size or not is_white(chars[result])

  if from < chars.size and is_white(chars[from]) { past_white_space(chars, from + 1) } else { from }
}

// Where the white space starts that ends here, if there is any.
pub spec fn before_white_space(chars: [Char], to: Int) -> Int {
  require 0 <= to <= chars.size
  decreases to

  claim 0 <= result <= to and every at in result..to { is_white(chars[at]) }
  claim result == 0 or not is_white(chars[result - 1])

  if to > 0 and is_white(chars[to - 1]) { before_white_space(chars, to - 1) } else { to }
}

// Whether a digit comes before any white space, from this position on.
pub spec fn word_has_digit(text: [u8], start: Int) -> Bool {
  require 0 <= start

  any at in start..text.size {
    text[at].is_digit() and every before in start..at { not is_white(chars_of(text)[before]) }
  }
}

// Splits a text after the characters that it starts with which all pass a test.
pub inline fn split_prefix_where(text: Str, passes: fn(Char) -> Bool) -> (Str, Str) {
  claim is_cut(text, result.0, result.1)
  claim every at in 0..result.0.size { passes(chars_of(text)[at]) }
  claim result.1.size == 0 or not passes(chars_of(text)[result.0.size])

  var rest = text
  loop {
    invariant rest.size <= text.size and rest == text.bytes[text.size - rest.size..]
    invariant every at in 0..text.size - rest.size { passes(chars_of(text)[at]) }

    proof cut_keeps_chars(text, text.size - rest.size)
    proof first_char(rest)
    var after = rest
    if after.next_char() is some(c) and passes(c) { rest = after } else { break }
  }

  (text[..text.size - rest.size], rest)
}

// Splits a text before the characters that it ends with which all pass a test.
pub inline fn split_suffix_where(text: Str, passes: fn(Char) -> Bool) -> (Str, Str) {
  claim is_cut(text, result.0, result.1)
  claim every at in result.0.size..text.size { passes(chars_of(text)[at]) }
  claim result.0.size == 0 or not passes(chars_of(text)[result.0.size - 1])

  var rest = text
  loop {
    invariant rest.size <= text.size and rest == text.bytes[..rest.size]

    proof cut_keeps_chars(text, rest.size)
    var before = rest
    c = before.next_back() else break
    proof cut_keeps_chars(rest, before.size)
    proof first_char(rest.bytes[before.size..])
    if passes(c) { rest = before } else { break }
  }

  (rest, text[rest.size..])
}

// Whether these are the two sides of a cut between characters.
pub spec fn is_cut(text: [u8], before: [u8], after: [u8]) -> Bool {
  text == before + after and chars_of(text) == chars_of(before) + chars_of(after)
}
