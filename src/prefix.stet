// The text before a number that names its sequence, such as "A", "A-", "§ " or "Fig. S".

import unicode
import ./roman

// It's empty for a sequence that has no prefix.
pub type Prefix = Text where is_valid(it)

// A prefix is words with spaces between them, and the last may end in a hyphen. It holds no digits
// and no Roman numeral that's set off, or "12 15" and "xii-15" would each pass for one number.
pub fn is_valid(text: Str) -> Bool {
  (spaced, attached) = unicode.split_suffix_where(text, c => not is_space(c))
  words = unicode.split_where(spaced, is_space)
  if not spaced.is_empty() and words.first() == "" { return false }
  if not words.all(word => word.is_empty() or can_stand_alone(word)) { return false }
  if attached.strip_suffix("-") is some(word) { return can_stand_alone(word) }
  attached.is_empty() or is_word(attached)
}

// The part that's joined to the number, which a range may repeat: the S of "Fig. S3–S5".
pub fn attached_part(prefix: Str) -> Str {
  unicode.split_suffix_where(prefix, c => not is_space(c)).1
}

// Whether a Roman numeral can follow the prefix without running into its letters.
pub fn is_set_off(prefix: Str) -> Bool { attached_part(prefix).is_empty() or prefix.ends_with(".") }

fn can_stand_alone(word: Str) -> Bool {
  (_, last_part) = unicode.split_suffix_where(word, c => c != '.')
  is_word(word) and roman.read(last_part.lower_ascii()) is none
}

fn is_word(text: Str) -> Bool {
  not text.is_empty() and not text.starts_with(".") and text.chars.all(is_in_word)
}

fn is_in_word(c: Char) -> Bool {
  unicode.is_letter(c)
    or c is '.' | '§' | '¶' | '#'
    or unicode.category(c) is :nonspacing_mark | :spacing_mark
}

// Line breaks don't count, since they separate entries.
fn is_space(c: Char) -> Bool { unicode.category(c) is :space_separator }
