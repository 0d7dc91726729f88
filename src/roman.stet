// Roman numerals in lower case, in their standard spelling.

// Larger numbers need marks above the letters, which plain text doesn't have.
pub const largest = 3999

const symbols: List<(Text, Int)> = [
  ("m", 1000),
  ("cm", 900),
  ("d", 500),
  ("cd", 400),
  ("c", 100),
  ("xc", 90),
  ("l", 50),
  ("xl", 40),
  ("x", 10),
  ("ix", 9),
  ("v", 5),
  ("iv", 4),
  ("i", 1),
]

pub fn write(number: Int) -> Text {
  require 1 <= number <= largest

  var numeral = "", left = number
  for (symbol, value) in symbols {
    for _ in 0..left / value { numeral.add(symbol) }
    left %= value
  }

  numeral
}

// Accepts only what `write` produces. Otherwise words such as "mid" and "ill" would pass for
// numbers.
pub fn read(numeral: Str) -> Int? {
  claim if result is some(number) { 1 <= number <= largest }

  var rest = numeral, total = 0
  for (symbol, value) in symbols {
    // No symbol comes more than three times.
    for _ in 0..3 {
      rest = rest.strip_prefix(symbol) else break
      total += value
    }
  }

  if 1 <= total <= largest and write(total) == numeral { total } else { none }
}
