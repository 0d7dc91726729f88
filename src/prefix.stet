// The text before a number that names its sequence, such as "A", "A-", "§ " or "Fig. S".

import unicode
import ./roman
import ./scan { chars_of }

// It's empty for a sequence that has no prefix.
pub type Prefix = Text where is_valid(it)

// A prefix is words with spaces between them, and the last may end in a hyphen. It holds no digits
// and no Roman numeral that's set off, or "12 15" and "xii-15" would each pass for one number.
pub fn is_valid(text: Str) -> Bool {
  claim if result { is_harmless(text) and not ends_in_roman_and_hyphen(text) }

  // The claims about reading are about valid prefixes, so they'd say little if none were valid.
  claim if text.bytes.all(byte => byte.is_letter()) { result }

  // So a range's end can repeat just the attached part.
  claim if result { can_attach(attached_part(text)) }
  claim if attached(text) == text { result == can_attach(text) }

  (spaced, last) = cut_before_attached(text)
  are_words(spaced) and can_attach(last)
}

// The part that's joined to the number, which a range may repeat: the S of "Fig. S3–S5".
pub fn attached_part(prefix: Str) -> Str {
  claim result == attached(prefix)

  cut_before_attached(prefix).1
}

// Whether a Roman numeral can follow the prefix without running into its letters.
pub fn is_set_off(prefix: Str) -> Bool {
  claim result == sets_off(prefix)

  attached_part(prefix).is_empty() or prefix.ends_with(".")
}

// What follows the last space.
pub spec fn attached(prefix: [u8]) -> [u8] {
  prefix[(chars_of(prefix).find_last_where(c => is_space(c)) else -1) + 1..]
}

pub spec fn sets_off(prefix: [u8]) -> Bool {
  prefix.size == 0 or prefix[prefix.size - 1] == '.' or is_space(chars_of(prefix)[prefix.size - 1])
}

// Whether nothing in the text could be taken for a digit, a range's dash, a separator or the space
// around an entry. Its only hyphen is the last character, and follows a word.
pub spec fn is_harmless(text: [u8]) -> Bool {
  chars = chars_of(text)
  every at in 0..text.size {
    is_inert(chars[at])
      or (at > 0 and is_space(chars[at]))
      or (at > 0 and at == text.size - 1 and chars[at] == '-' and is_inert(chars[at - 1]))
  }
}

pub spec fn is_inert(c: Char) -> Bool {
  not (c.is_space() or c is '0'..='9' | ',' | ';' | '-' | '\u{2010}'..='\u{2015}' | '\u{2212}')
}

// Whether the text ends as "xii-" and "pp. XII-" do.
pub spec fn ends_in_roman_and_hyphen(text: [u8]) -> Bool {
  any at in 0..text.size {
    any number in 1..=roman.largest {
      text[text.size - 1] == '-'
        and text[at..text.size - 1].lower_ascii() == roman.spelling(number)
        and (at == 0 or text[at - 1] == '.' or is_space(chars_of(text)[at - 1]))
    }
  }
}

fn cut_before_attached(prefix: Str) -> (Str, Str) {
  claim scan.is_cut(prefix, result.0, result.1) and result.1 == attached(prefix)
  claim every at in result.0.size..prefix.size { not is_space(chars_of(prefix)[at]) }
  claim result.0.size == 0 or is_space(chars_of(prefix)[result.0.size - 1])

  scan.split_suffix_where(prefix, c => not is_space(c))
}

// Whether the text is words, each with spaces after it.
fn are_words(text: Str) -> Bool {
  claim if result {
    every at in 0..text.size {
      is_inert(chars_of(text)[at]) or (at > 0 and is_space(chars_of(text)[at]))
    }
  }

  claim if text.is_empty() { result }

  var rest = text
  while not rest.is_empty() {
    decreases rest.size
    invariant rest.size <= text.size and chars_of(rest) == chars_of(text)[text.size - rest.size..]
    invariant every at in 0..text.size - rest.size {
      is_inert(chars_of(text)[at]) or (at > 0 and is_space(chars_of(text)[at]))
    }

    (word, after) = scan.split_prefix_where(rest, c => not is_space(c))

    // Refusing an empty word here shows importers that the loop ends, with no claim to prove.
    if word.is_empty() or not can_stand_alone(word) { return false }
    rest = scan.split_prefix_where(after, is_space).1
  }

  true
}

fn can_attach(text: Str) -> Bool {
  claim if result {
    every at in 0..text.size {
      is_inert(chars_of(text)[at]) or (0 < at and at == text.size - 1 and text[at] == '-')
    }
  }

  claim if result { not ends_in_roman_and_hyphen(text) }

  proof if text.ends_with("-") { scan.cut_keeps_chars(text, text.size - 1) }
  if text.strip_suffix("-") is some(word) { return can_stand_alone(word) }
  text.is_empty() or is_word(text)
}

fn can_stand_alone(word: Str) -> Bool {
  claim if result {
    word.size > 0 and every c in chars_of(word) { is_inert(c) }
  }

  claim every at in 0..=word.size {
    every number in 1..=roman.largest {
      if (at == 0 or word[at - 1] == '.')
          and word.bytes[at..].lower_ascii() == roman.spelling(number) {
        not result
      }
    }
  }

  (_, last_part) = scan.split_suffix_where(word, c => c != '.')
  is_word(word) and roman.read(last_part.lower_ascii()) is none
}

fn is_word(text: Str) -> Bool {
  claim if result {
    text.size > 0 and every c in chars_of(text) { is_inert(c) }
  }

  // A mark with nothing before it may be invisible, and would make a sequence that nobody can see.
  first = text.chars.first() else return false
  if first == '.' or is_mark(first) { return false }
  scan.split_prefix_where(text, is_in_word).1.is_empty()
}

fn is_in_word(c: Char) -> Bool {
  claim if result { is_inert(c) }

  unicode.is_letter(c) or c is '.' | '§' | '¶' | '#' or is_mark(c)
}

fn is_mark(c: Char) -> Bool { unicode.category(c) is :nonspacing_mark | :spacing_mark }

// Line breaks don't count, since they separate entries.
fn is_space(c: Char) -> Bool {
  claim if result { c.is_space() and c is not '\n' | '\r' }

  c.is_space() and unicode.category(c) is :space_separator
}
