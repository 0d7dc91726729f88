part of prefix

// A label that's put in front of a text goes on with that text's own label.
pub proof fn label_goes_on(label: [u8], text: [u8]) {
  require is_utf8(label), label_of(label) == label
  decreases label.size

  claim label_of(label + text).size >= label.size
  claim if can_follow(label, text) { label_of(label + text) == label + label_of(text) }

  spec whole = label + text
  scan.join_keeps_chars(label, text)
  if chars_of(label).find_where(c => is_label_space(c)) is some(gap) {
    spec next = past_gap(chars_of(label), gap)
    prove chars_of(whole).find_where(c => is_label_space(c)) == gap
    if next < label.size {
      scan.chars_change_at_boundaries(label, next)
      label_goes_on(label[next..], text)
    }
  }
}

proof fn one_more_word(label: [u8], word: [u8], gap: [u8]) {
  require is_label(label), stands_alone(word), is_utf8(word), is_utf8(gap)
  require word.size > 0, every c in chars_of(word) { is_inert(c) }
  require gap.size > 0, every c in chars_of(gap) { is_label_space(c) }

  spec spaced = word + gap
  claim is_label(label + spaced)

  scan.join_keeps_chars(word, gap)
  scan.join_keeps_chars(label, spaced)
  prove chars_of(spaced).find_where(c => is_label_space(c)) == word.size
  prove past_gap(chars_of(spaced), word.size) == spaced.size
  prove spaced[..word.size] == word
  prove label_of(spaced) == spaced
  label_goes_on(label, spaced)
}

// Whether a text has a numeral here that no word of a label could hold.
pub spec fn has_numeral(text: [u8], from: Int, to: Int, number: Int) -> Bool {
  0 <= from < to <= text.size
    and (every at in from..to { text[at].is_digit() or text[at].is_letter() })
    and (text[from].is_digit()
      or (sets_off(text[..from])
        and 1 <= number <= roman.largest
        and text[from..to].map(byte => byte.lower_ascii()) == roman.spelling(number)
        and (to == text.size or not is_inert(chars_of(text)[to]))))
}

pub proof fn label_stops_at_numeral(text: [u8], own: Prefix, end: Int, number: Int) {
  require text.starts_with(own), has_numeral(text, own.size, end, number)

  claim label_of(text).size <= max_label_size
  claim if text[own.size].is_digit() { scan.word_has_digit(text, label_of(text).size) }

  spec cut = own.size - attached(own).size
  spec label = own.bytes[..cut]
  spec rest = text[cut..]
  prove is_label(label)
  prove text == label + rest
  scan.join_keeps_chars(label, rest)
  scan.join_keeps_chars(own, text[own.size..])
  numeral_is_no_label(rest, own.size - cut, end - cut, number)
  label_goes_on(label, rest)
}

proof fn numeral_is_no_label(text: [u8], from: Int, to: Int, number: Int) {
  require has_numeral(text, from, to, number),
    every at in 0..to { not is_label_space(chars_of(text)[at]) }

  claim label_of(text) == []

  if chars_of(text).find_where(c => is_label_space(c)) is some(gap) and stands_alone(text[..gap]) {
    spec word = text[..gap]
    prove to <= gap
    prove is_utf8(word) and can_stand_alone(word)
    scan.join_keeps_chars(word, text[gap..])
    prove is_inert(chars_of(text)[from])
    prove word[from..].lower_ascii() == roman.spelling(number)
    prove if from > 0 { not is_label_space(chars_of(text[..from])[from - 1]) } by {
      scan.cut_keeps_chars(word, from)
    }

    prove from == 0 or word[from - 1] == '.'
  }
}
