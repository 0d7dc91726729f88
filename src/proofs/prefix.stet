part of prefix

// A label that's put in front of a text goes on with that text's own label.
pub proof fn label_goes_on(label: [u8], text: [u8]) {
  require is_utf8(label), label_of(label) == label
  decreases label.size

  claim label_of(label + text).size >= label.size
  claim if can_follow(label, text) { label_of(label + text) == label + label_of(text) }

  spec whole = label + text
  scan.join_keeps_chars(label, text)
  if chars_of(label).find_where(c => is_space(c)) is some(gap) {
    spec next = past_gap(chars_of(label), gap)
    prove chars_of(whole).find_where(c => is_space(c)) == gap
    if next < label.size {
      scan.chars_change_at_boundaries(label, next)
      label_goes_on(label[next..], text)
    }
  }
}

proof fn one_more_word(label: [u8], word: [u8], gap: [u8]) {
  require is_label(label), stands_alone(word), is_utf8(word), is_utf8(gap)
  require word.size > 0, every c in chars_of(word) { is_inert(c) }
  require gap.size > 0, every c in chars_of(gap) { is_space(c) }

  spec spaced = word + gap
  claim is_label(label + spaced)

  scan.join_keeps_chars(word, gap)
  scan.join_keeps_chars(label, spaced)
  prove chars_of(spaced).find_where(c => is_space(c)) == word.size
  prove past_gap(chars_of(spaced), word.size) == spaced.size
  prove spaced[..word.size] == word
  prove label_of(spaced) == spaced
  label_goes_on(label, spaced)
}
