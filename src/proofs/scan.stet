part of scan

pub proof fn join_keeps_chars(front: [u8], back: [u8]) {
  require is_utf8(front)
  decreases front.size

  claim chars_of(front + back) == chars_of(front) + chars_of(back)

  if front.size > 0 {
    spec width = utf8_width(front[0])
    join_keeps_chars(front[width..], back)
    prove utf8_whole(front + back, 0) and utf8_point(front + back, 0) == utf8_point(front, 0)
  }
}

pub proof fn cut_keeps_chars(text: [u8], at: Int) {
  require is_utf8(text), text.is_boundary(at)

  claim is_utf8(text[..at]) and is_utf8(text[at..]) and is_cut(text, text[..at], text[at..])

  join_keeps_chars(text[..at], text[at..])
}

pub proof fn first_char(text: [u8]) {
  claim if text.size > 0 and utf8_whole(text, 0) {
    every at in 0..utf8_width(text[0]) { Int(chars_of(text)[at]) == utf8_point(text, 0) }
  }
}

pub proof fn slice_keeps_chars(text: [u8], from: Int, to: Int) {
  require is_utf8(text), text.is_boundary(from), text.is_boundary(to), from <= to

  claim is_utf8(text[from..to]) and chars_of(text[from..to]) == chars_of(text)[from..to]

  cut_keeps_chars(text, to)
  cut_keeps_chars(text[..to], from)
}

pub proof fn chars_change_at_boundaries(text: [u8], at: Int) {
  require is_utf8(text), 0 < at < text.size, chars_of(text)[at - 1] != chars_of(text)[at]
  decreases at

  claim text.is_boundary(at)

  spec width = utf8_width(text[0])
  if at > width { chars_change_at_boundaries(text[width..], at - width) }
}
