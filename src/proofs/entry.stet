part of entry

// Whether the text is this number in full, and then nothing or a dash.
spec fn opens_with(text: [u8], sequence: Sequence, number: Number) -> Bool {
  start = label.spelling(sequence, number)
  sequence.has(number)
    and text.starts_with(start)
    and (text == start or past_dash(text, start.size) is not none)
}

// The characters of a text that starts with a number are those of its prefix, and then its numeral.
proof fn opening_chars(text: [u8], sequence: Sequence, number: Number) {
  spec start = label.spelling(sequence, number)
  spec size = sequence.prefix.size
  spec chars = chars_of(text)
  claim if sequence.has(number) and text.starts_with(start) {
    size < start.size
      and chars[..size] == chars_of(sequence.prefix)
      and prefix.is_harmless(sequence.prefix)
      and (every at in size..start.size { text[at].is_digit() or text[at].is_letter() })
      and not chars[start.size - 1].is_space()
      and every at in 0..start.size {
        not is_dash(chars[at]) or (at == size - 1 and text[at] == '-')
      }
  }

  if sequence.has(number) and text.starts_with(start) {
    label.numeral_stands_out(sequence, number)
    scan.join_keeps_chars(sequence.prefix, text[size..])
    prove text == sequence.prefix.bytes + text[size..]
    prove every at in size..start.size {
      text[at] == label.numeral_of(sequence.numerals, number)[at - size]
    }
  }
}

// The first number, up to a hyphen that follows it, can't pass for a prefix.
proof fn opening_is_no_prefix(text: Str, sequence: Sequence, number: Number, end: Int) {
  spec size = label.spelling(sequence, number).size
  claim if opens_with(text, sequence, number) and size < end <= text.size and text[end - 1] == '-' {
    not prefix.is_harmless(text.bytes[..end]) or prefix.ends_in_roman_and_hyphen(text.bytes[..end])
  }

  if opens_with(text, sequence, number) and size < end <= text.size and text[end - 1] == '-' {
    opening_chars(text, sequence, number)
    label.numeral_stands_out(sequence, number)
    scan.cut_keeps_chars(text, end)
    spec front = text.bytes[..end]
    if sequence.numerals is :arabic {
      prove front[size - 1].is_digit()
      prove not prefix.is_harmless(front)
    } else if end == size + 1 {
      prove front[sequence.prefix.size..end - 1] == label.numeral_of(sequence.numerals, number)
      prove front[sequence.prefix.size..end - 1].lower_ascii() == roman.spelling(number)
      prove prefix.ends_in_roman_and_hyphen(front)
    } else {
      spec dash = past_spaces(chars_of(text), size)
      prove is_dash(chars_of(front)[dash])
      prove not prefix.is_harmless(front)
    }
  }
}

// Each way to write an end in full is the spelling of a number in some sequence.
proof fn end_is_a_label(sequence: Sequence, number: Number) {
  spec numeral = label.numeral_of(sequence.numerals, number)
  spec part = prefix.attached_part(sequence.prefix)
  claim prefix.is_valid(part)
  claim sequence.numerals is :arabic or prefix.is_set_off(part)
  claim label.spelling(Sequence { numerals: sequence.numerals }, number) == numeral
  claim label.spelling(Sequence { prefix: part, numerals: sequence.numerals }, number)
    == part.bytes + numeral
}

pub proof fn has_no_separator(text: [u8], range: Range) {
  claim if means(text, range) {
    every byte in text { byte is not ',' | ';' }
  }

  unfold means(text, range)
  opening_chars(text, range.sequence, range.first)
  label.numeral_stands_out(range.sequence, range.last)
}
