// The text before a number that names its sequence, such as "A", "A-", "§ " or "Fig. S". The part
// up to its last space is its label, which carries on to later entries of a list.

part proofs/prefix

import unicode
import ./roman
import ./scan { chars_of, is_white }

// In bytes, with its spaces. Each entry that a label reaches gets a copy of it.
pub const max_label_size = 200

// It's empty for a sequence that has no prefix.
pub type Prefix = Text where is_valid(it)

// A prefix is words with spaces between them, and the last may end in a hyphen. It holds no digits
// and no Roman numeral that's set off, or "12 15" and "xii-15" would each pass for one number. But
// any one capital can come before the hyphen, since "C-3" is a page of an appendix.
pub fn is_valid(text: Str) -> Bool {
  // It's a label, and then a part that can be attached. This claim spells the limit out, so that a
  // slip in `max_label_size` would break it.
  spec label = text.bytes[..text.size - attached(text).size]
  claim result == (is_label(label) and label.size <= 200 and can_attach(attached_part(text)))

  // Nothing in it could be read as a part of a number, a range or a list.
  claim if result { is_harmless(text) }
  claim if result and ends_in_roman_and_hyphen(text) { is_capital_and_hyphen(attached(text)) }

  // The claims about reading are about valid prefixes, so they'd say little if none were valid.
  claim if text.bytes.all(byte => byte.is_letter()) { result }
  claim if is_capital_and_hyphen(attached(text)) and is_label(label) {
    result == (label.size <= max_label_size)
  }

  (spaced, last) = cut_before_attached(text)
  spaced.size <= max_label_size and cut_after_label(spaced).1.is_empty() and can_attach(last)
}

// Returns the label that a text begins with, which may be empty or too long, and the rest. So
// "Fig. S3" gives "Fig. " and "S3".
pub fn cut_after_label(text: Str) -> (Str, Str) {
  claim scan.is_cut(text, result.0, result.1) and result.0 == label_of(text)
  claim is_label(result.0) and can_follow(result.0, result.1) and label_of(result.1) == []

  // It's the longest one.
  claim every end in 0..=text.size {
    if is_label(text.bytes[..end]) { end <= result.0.size }
  } by {
    label_goes_on(text.bytes[..end], text.bytes[end..])
  }

  // Most entries are plain numbers, and needn't be searched for a space.
  if text.get(0) is some('0'..='9') { return ("", text) }

  var rest = text
  loop {
    decreases rest.size
    invariant rest.size <= text.size and rest == text.bytes[text.size - rest.size..]

    spec label = text.bytes[..text.size - rest.size]

    // What's been passed is a label, with all of its last word's spaces.
    invariant is_label(label) and can_follow(label, rest)

    (word, after) = scan.split_prefix_where(rest, c => not is_label_space(c))

    // Refusing an empty word here shows importers that the loop ends, with no claim to prove.
    if word.is_empty() or after.is_empty() or not can_be_in_label(word) {
      prove label_of(rest) == []
      break
    }

    (gap, next) = scan.split_prefix_where(after, is_label_space)
    proof one_more_word(label, word, gap)
    rest = next
  }

  proof label_goes_on(text.bytes[..text.size - rest.size], rest)
  (text[..text.size - rest.size], rest)
}

// The part that's joined to the number, which a range may repeat: the S of "Fig. S3–S5".
pub fn attached_part(prefix: Str) -> Str {
  claim result == attached(prefix)

  cut_before_attached(prefix).1
}

// Whether a Roman numeral can follow the prefix without running into its letters.
pub fn is_set_off(prefix: Str) -> Bool {
  claim result == sets_off(prefix)

  attached_part(prefix).is_empty() or prefix.ends_with(".")
}

// What follows the last space.
pub spec fn attached(prefix: [u8]) -> [u8] {
  prefix[(chars_of(prefix).find_last_where(c => is_label_space(c)) else -1) + 1..]
}

// The words that a text begins with, each with the spaces after it.
pub spec fn label_of(text: [u8]) -> [u8] {
  opaque

  decreases text.size

  claim result.size <= text.size

  gap = chars_of(text).find_where(c => is_label_space(c)) else return []
  if gap == 0 or not stands_alone(text[..gap]) { return [] }
  next = past_gap(chars_of(text), gap)
  text[..next] + label_of(text[next..])
}

// Whether the text is a whole label, or is empty.
pub spec fn is_label(text: [u8]) -> Bool {
  is_utf8(text)
    and label_of(text) == text
    and (text.size == 0 or is_label_space(chars_of(text)[text.size - 1]))
    and every at, c in chars_of(text) { is_inert(c) or (at > 0 and is_label_space(c)) }
}

// Whether a text can be put after a label without adding to the label's spaces.
pub spec fn can_follow(label: [u8], text: [u8]) -> Bool {
  label.size == 0 or text.size == 0 or not is_label_space(chars_of(text)[0])
}

// A proof's bytes can be passed as a Str only if they're valid and not too many for one.
spec fn stands_alone(word: [u8]) -> Bool {
  opaque

  is_utf8(word) and word.size <= 1 << 48 and can_be_in_label(word)
}

spec fn past_gap(chars: [Char], from: Int) -> Int {
  require 0 <= from <= chars.size
  decreases chars.size - from

  claim from <= result <= chars.size and every at in from..result { is_label_space(chars[at]) }
  claim result == chars.size or not is_label_space(chars[result])

  if from < chars.size and is_label_space(chars[from]) { past_gap(chars, from + 1) } else { from }
}

pub spec fn sets_off(prefix: [u8]) -> Bool {
  prefix.size == 0
    or prefix[prefix.size - 1] == '.'
    or is_label_space(chars_of(prefix)[prefix.size - 1])
}

// Whether nothing in the text could be taken for a digit, a range's dash, a separator or the space
// around an entry. Its only hyphen is the last character, and follows a word.
pub spec fn is_harmless(text: [u8]) -> Bool {
  chars = chars_of(text)
  every at in 0..text.size {
    is_inert(chars[at])
      or (at > 0 and is_label_space(chars[at]))
      or (at > 0 and at == text.size - 1 and chars[at] == '-' and is_inert(chars[at - 1]))
  }
}

pub spec fn is_inert(c: Char) -> Bool {
  not (is_white(c) or c is '0'..='9' | ',' | ';' | '-' | '\u{2010}'..='\u{2015}' | '\u{2212}')
}

spec fn is_capital_and_hyphen(text: [u8]) -> Bool { text is ['A'..='Z', '-'] }

// Whether the text ends as "xii-" and "pp. XII-" do.
pub spec fn ends_in_roman_and_hyphen(text: [u8]) -> Bool {
  any at in 0..text.size {
    any number in 1..=roman.largest {
      text[text.size - 1] == '-'
        and text[at..text.size - 1].lower_ascii() == roman.spelling(number)
        and (at == 0 or text[at - 1] == '.' or is_label_space(chars_of(text)[at - 1]))
    }
  }
}

fn cut_before_attached(prefix: Str) -> (Str, Str) {
  claim scan.is_cut(prefix, result.0, result.1) and result.1 == attached(prefix)
  claim every at in result.0.size..prefix.size { not is_label_space(chars_of(prefix)[at]) }
  claim if prefix.bytes.all(byte => byte.is_letter()) { result.0 == "" and result.1 == prefix }
  claim result.0.size == 0 or is_label_space(chars_of(prefix)[result.0.size - 1])

  scan.split_suffix_where(prefix, c => not is_label_space(c))
}

fn can_attach(text: Str) -> Bool {
  claim if result {
    every at in 0..text.size {
      is_inert(chars_of(text)[at]) or (0 < at and at == text.size - 1 and text[at] == '-')
    }
  }

  claim if result and ends_in_roman_and_hyphen(text) { is_capital_and_hyphen(text) }
  claim if text.bytes.all(byte => byte.is_letter()) or is_capital_and_hyphen(text) { result }

  proof if text.ends_with("-") { scan.cut_keeps_chars(text, text.size - 1) }
  if text.strip_suffix("-") is some(word) {
    return word.bytes is ['A'..='Z'] or can_stand_alone(word)
  }

  text.is_empty() or is_word(text)
}

// As a label, "and" would put the last figure and the last table of two lists in one sequence.
fn can_be_in_label(word: Str) -> Bool { word != "and" and word != "or" and can_stand_alone(word) }

fn can_stand_alone(word: Str) -> Bool {
  claim if result {
    word.size > 0 and every c in chars_of(word) { is_inert(c) }
  }

  claim every at in 0..=word.size {
    every number in 1..=roman.largest {
      if (at == 0 or word[at - 1] == '.')
          and word.bytes[at..].lower_ascii() == roman.spelling(number) {
        not result
      }
    }
  }

  (_, last_part) = scan.split_suffix_where(word, c => c != '.')
  is_word(word) and roman.read(last_part.lower_ascii()) is none
}

fn is_word(text: Str) -> Bool {
  claim if result {
    text.size > 0 and every c in chars_of(text) { is_inert(c) }
  }

  claim if text.size > 0 and text.bytes.all(byte => byte.is_letter()) { result }

  // A mark with nothing before it may be invisible, and would make a sequence that nobody can see.
  first = text.chars.first() else return false
  if first == '.' or is_combining_mark(first) { return false }
  scan.split_prefix_where(text, is_in_word).1.is_empty()
}

fn is_in_word(c: Char) -> Bool {
  claim if result { is_inert(c) }

  unicode.is_letter(c) or c is '.' | '§' | '¶' | '#' or is_combining_mark(c)
}

fn is_combining_mark(c: Char) -> Bool { unicode.category(c) is :nonspacing_mark | :spacing_mark }

// The white space that can follow a label's words. Tabs and line breaks don't count.
pub fn is_label_space(c: Char) -> Bool {
  claim if result { is_white(c) and c is not '\n' | '\r' }

  c.is_space() and unicode.category(c) is :space_separator
}
