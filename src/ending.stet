// Drops digits from the second number of a range, and puts them back.

pub type Number = Int where it >= 0

// How many digits the second number of a range keeps. Every style keeps all that changed.
pub type Style =
  | full        // All of them: 321–328, 101–108.
  | two_digits  // At least two, as in MLA style: 321–28, 101–08.
  | chicago     // The Chicago Manual of Style: 71–72, 100–104, 101–8, 321–28.
  | oxford      // New Hart's Rules, which keep 10 to 19 whole: 321–8, 114–18.
  | minimal     // No more: 321–8, 114–8.

// What the text after a range's dash stands for, if it's a shortened ending.
pub type Ending =
  | number(Number)
  // Shortened digits that don't come out above the start. In 1998–02 they may be a slip, or may
  // stand for 2002.
  | ambiguous
  | too_large
  | not_shortened

// Returns the digits that stand for `last` in a range that starts at `first`.
pub fn shorten(first: Number, last: Number, style: Style) -> Text {
  require first < last

  // Digits are dropped only if they can be recovered.
  claim if is_shortened(first, result) {
    expand(first, result) == :number(last)
  } else {
    result == "{last}"
  }

  // It keeps the digits that changed, and more only where the style asks for them.
  claim decimal(last).ends_with(result)
  claim result.size == kept_digits(first, last, style)

  start = "{first}"
  end = "{last}"
  proof number_reads_back(last, 0)
  proof larger_is_no_shorter(first, last)
  proof changed_digits_follow_the_shared(first, last)
  if start.size != end.size { return end }
  fewest = fewest_digits(style, first % 100) else return end
  dropped = min(shared_digits(start, end), max(end.size - fewest, 0))
  end[dropped..]
}

// Reads a shortened ending, whose digits replace the last ones of `first`.
pub fn expand(first: Number, digits: [u8]) -> Ending {
  spec meant = with_ending(first, digits)
  claim if is_shortened(first, digits) {
    match result {
      :number(last) => last == meant and meant > first
      :ambiguous => meant <= first
      :too_large => meant > Int.max_value()
      :not_shortened => false
    }
  } else {
    result is :not_shortened
  }

  if not is_shortened(first, digits) { return :not_shortened }
  start = "{first}"
  dropped = start.bytes[..start.size - digits.size]
  proof ending_replaces_digits(first, digits)
  last = (dropped + digits).parse_digits(10) else return :too_large
  if last <= first { :ambiguous } else { :number(last) }
}

// How many digits of `last` each publisher prints. It's worked out by arithmetic, and without
// `fewest_digits`, so that a slip in the code isn't made here too.
pub spec fn kept_digits(first: Int, last: Int, style: Style) -> Int {
  require 0 <= first <= last

  all = decimal(last).size
  tens = first / 10 % 10
  wanted = match style {
    :full => all
    :two_digits => 2
    :chicago => if first % 100 == 0 { all } else if tens == 0 { 1 } else { 2 }
    :oxford => if tens == 1 { 2 } else { 1 }
    :minimal => 1
  }

  min(max(changed_digits(first, last), wanted), all)
}

// How many digits have to be taken off the end of two numbers to leave them equal.
spec fn changed_digits(first: Int, last: Int) -> Int {
  require 0 <= first <= last
  decreases last

  claim result >= 0

  if first == last { 0 } else { 1 + changed_digits(first / 10, last / 10) }
}

// The number whose last digits are these, and whose others are those of `first`.
pub spec fn with_ending(first: Int, digits: [u8]) -> Int {
  digit = digits.last() else return first
  with_ending(first / 10, digits[..digits.size - 1]) * 10 + (Int(digit) - '0')
}

// Whether the text is digits, and fewer of them than `first` has.
fn is_shortened(first: Number, text: [u8]) -> Bool {
  is_digits(text) and text.size < "{first}".size
}

pub fn is_digits(text: [u8]) -> Bool { not text.is_empty() and text.all(byte => byte.is_digit()) }

// The fewest digits that a style keeps, by the last two of the start. None means that it keeps all.
table fewest_digits(style: Style, start_in_hundred: Int) -> Int? {
  :full       | _       => none
  :two_digits | _       => 2
  :chicago    | 0       => none
  :chicago    | 1..=9   => 1
  :chicago    | _       => 2
  :oxford     | 10..=19 => 2
  :oxford     | _       => 1
  :minimal    | _       => 1
}

// Counts the digits that two numbers of one length begin with alike.
fn shared_digits(start: [u8], end: [u8]) -> Int {
  require start.size == end.size

  claim 0 <= result <= end.size and start[..result] == end[..result]
  claim result == end.size or start[result] != end[result]

  for at, digit in end {
    if digit != start[at] { return at }
  }

  end.size
}

pub proof fn larger_is_no_shorter(small: Int, large: Int) {
  require 0 <= small <= large
  decreases small

  claim decimal(small).size <= decimal(large).size

  if small >= 10 { larger_is_no_shorter(small / 10, large / 10) }
}

proof fn changed_digits_follow_the_shared(first: Int, last: Int) {
  require 0 <= first < last
  decreases last

  spec start = decimal(first)
  spec end = decimal(last)
  spec shared = end.size - changed_digits(first, last)
  claim if start.size == end.size {
    0 <= shared < end.size and start[..shared] == end[..shared] and start[shared] != end[shared]
  } else {
    shared == 0
  }

  if first / 10 < last / 10 { changed_digits_follow_the_shared(first / 10, last / 10) }
}

proof fn ending_replaces_digits(first: Int, digits: [u8]) {
  require first >= 0, digits.size < decimal(first).size
  require every digit in digits { '0' <= digit <= '9' }
  decreases digits.size

  spec start = decimal(first)
  claim value_of_digits(start[..start.size - digits.size] + digits, 10)
    == with_ending(first, digits)

  if digits.size > 0 {
    ending_replaces_digits(first / 10, digits[..digits.size - 1])
  }
}
