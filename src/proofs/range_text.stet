part of range_text

// Whether the text is this number in full, and then nothing or a dash. A text with a digit in it
// doesn't open with a Roman number, since the C of "C-3" is a prefix.
spec fn opens_with(text: [u8], sequence: Sequence, number: Number) -> Bool {
  start = locator.spelling(sequence, number)
  sequence.has(number)
    and text.starts_with(start)
    and (text == start or past_dash(text, start.size) is not none)
    and (sequence.numerals is :arabic or every byte in text { not byte.is_digit() })
}

// The characters of a text that starts with a number are those of its prefix, and then its numeral.
proof fn opening_chars(text: [u8], sequence: Sequence, number: Number) {
  spec start = locator.spelling(sequence, number)
  spec size = sequence.prefix.size
  spec chars = chars_of(text)
  claim if sequence.has(number) and text.starts_with(start) {
    size < start.size
      and chars[..size] == chars_of(sequence.prefix)
      and prefix.is_harmless(sequence.prefix)
      and (every at in size..start.size { text[at].is_digit() or text[at].is_letter() })
      and text[size].is_digit() == (sequence.numerals is :arabic)
      and not is_white(chars[start.size - 1])
      and every at in 0..start.size {
        not is_dash(chars[at]) or (at == size - 1 and text[at] == '-')
      }
  }

  if sequence.has(number) and text.starts_with(start) {
    locator.numeral_stands_out(sequence, number)
    scan.join_keeps_chars(sequence.prefix, text[size..])
    prove text == sequence.prefix.bytes + text[size..]
    prove every at in size..start.size {
      text[at] == locator.numeral_of(sequence.numerals, number)[at - size]
    }
  }
}

// Each way to write an end in full is the spelling of a number in some sequence.
proof fn end_is_a_locator(sequence: Sequence, number: Number) {
  spec numeral = locator.numeral_of(sequence.numerals, number)
  spec part = prefix.attached_part(sequence.prefix)
  claim prefix.is_valid(part)
  claim sequence.numerals is :arabic or prefix.is_set_off(part)
  claim locator.spelling(Sequence { numerals: sequence.numerals }, number) == numeral
  claim locator.spelling(Sequence { prefix: part, numerals: sequence.numerals }, number)
    == part.bytes + numeral
}

pub proof fn has_no_separator(text: [u8], range: Range) {
  claim if means(text, range) {
    every byte in text { byte is not ',' | ';' }
  }

  opening_chars(text, range.sequence, range.first)
  locator.numeral_stands_out(range.sequence, range.last)
}

proof fn roman_has_no_digit(text: [u8], range: Range) {
  claim if means(text, range) and range.sequence.numerals is not :arabic {
    every byte in text { not byte.is_digit() }
  }

  opening_chars(text, range.sequence, range.first)
  locator.numeral_stands_out(range.sequence, range.first)
  locator.numeral_stands_out(range.sequence, range.last)
}

pub proof fn start_has_numeral(text: [u8], range: Range) {
  require means(text, range)

  spec start = locator.spelling(range.sequence, range.first)
  claim text.starts_with(range.sequence.prefix)
  claim prefix.has_numeral(text, range.sequence.prefix.size, start.size, range.first)
}

// A range's only digits are its Arabic numbers, and no letter follows one. So a suffix stands out.
pub proof fn digits_stand_out(text: [u8], range: Range) {
  require means(text, range)

  spec start = locator.spelling(range.sequence, range.first)
  spec is_arabic = range.sequence.numerals is :arabic
  claim 0 < start.size <= text.size and text.starts_with(start) and not text.has(',')
  claim if text == start { range.first == range.last }
  claim text[0].is_digit() == (range.sequence == Sequence {})
  claim text[start.size - 1].is_digit() == is_arabic and text[text.size - 1].is_digit() == is_arabic
  claim text == start or not (text[start.size].is_digit() or text[start.size].is_letter())
  claim every at in 1..text.size {
    if text[at - 1].is_digit() { at == start.size or text[at].is_digit() }
  }

  has_no_separator(text, range)
  digits_come_last(range.sequence, range.first)
  if text != start and past_dash(text, start.size) is some(from) {
    end_has_digits_last(text[from..], range)
  }
}

// Whether the text ends in digits just if its numerals are Arabic, and has none before those.
spec fn has_digits_last(text: [u8], sequence: Sequence) -> Bool {
  text.size > 0
    and text[text.size - 1].is_digit() == (sequence.numerals is :arabic)
    and every at in 1..text.size {
      if text[at - 1].is_digit() { text[at].is_digit() }
    }
}

proof fn digits_come_last(sequence: Sequence, number: Number) {
  require sequence.has(number)

  spec text = locator.spelling(sequence, number)
  claim has_digits_last(text, sequence)
  claim text[0].is_digit() == (sequence == Sequence {})
}

proof fn end_has_digits_last(text: [u8], range: Range) {
  require is_end(text, range)

  claim has_digits_last(text, range.sequence)
}

proof fn start_is_bare(sequence: Sequence, number: Number) {
  spec start = locator.spelling(sequence, number)
  claim if sequence.has(number) { is_bare(start) and not is_dash(chars_of(start)[0]) }

  opening_chars(start, sequence, number)
}

proof fn full_end_is_bare(sequence: Sequence, number: Number) {
  spec numeral = locator.numeral_of(sequence.numerals, number)
  spec end = prefix.attached(sequence.prefix) + numeral
  claim if sequence.has(number) { is_bare(numeral) and not is_dash(chars_of(numeral)[0]) }
  claim if sequence.has(number) { is_bare(end) and not is_dash(chars_of(end)[0]) }

  start_is_bare(
    Sequence { prefix: prefix.attached_part(sequence.prefix), numerals: sequence.numerals },
    number,
  )
}

proof fn joined_by_dash(start: Str, dash: Dash, end: Str, range: Range) {
  require start == locator.spelling(range.sequence, range.first), is_bare(start)
  require is_end(end, range), is_bare(end), not is_dash(chars_of(end)[0])

  spec text = start.bytes + dash.mark + end
  claim means(text, range) and is_bare(text)

  scan.join_keeps_chars(start, dash.mark.bytes + end)
  scan.first_char(dash.mark)
  prove every c in chars_of(dash.mark) { is_dash(c) }
  prove chars_of(text) == chars_of(start) + chars_of(dash.mark) + chars_of(end)
  prove past_white_space(chars_of(text), start.size) == start.size
  prove past_dash(text, start.size) == start.size + dash.mark.size
}
