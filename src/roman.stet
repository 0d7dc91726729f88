// Roman numerals in lower case, in their standard spelling.

part proofs/roman

// Larger numbers need marks above the letters, which plain text doesn't have.
pub const largest = 3999

const symbols: List<(Text, Int)> = [
  ("m", 1000),
  ("cm", 900),
  ("d", 500),
  ("cd", 400),
  ("c", 100),
  ("xc", 90),
  ("l", 50),
  ("xl", 40),
  ("x", 10),
  ("ix", 9),
  ("v", 5),
  ("iv", 4),
  ("i", 1),
]

// The standard spelling, a decimal place at a time.
pub spec fn spelling(number: Int) -> [u8] {
  opaque

  claim if 1 <= number <= largest { result.size > 0 }
  claim every letter in result { letter is 'i' | 'v' | 'x' | 'l' | 'c' | 'd' | 'm' }

  place(number / 1000, 'm', 'm', 'm')
    + place(number / 100 % 10, 'c', 'd', 'm')
    + place(number / 10 % 10, 'x', 'l', 'c')
    + place(number % 10, 'i', 'v', 'x')
}

spec fn place(digit: Int, one: u8, five: u8, ten: u8) -> [u8] {
  claim every letter in result { letter == one or letter == five or letter == ten }

  match digit {
    1 => [one]
    2 => [one, one]
    3 => [one, one, one]
    4 => [one, five]
    5 => [five]
    6 => [five, one]
    7 => [five, one, one]
    8 => [five, one, one, one]
    9 => [one, ten]
    else => []
  }
}

pub fn write(number: Int) -> Text {
  require 1 <= number <= largest

  claim result == spelling(number)

  var numeral = "", left = number
  for at, (symbol, value) in symbols {
    invariant 0 <= left < limit(at) and numeral + spelling(left) == spelling(number)

    while left >= value {
      decreases left
      invariant 0 <= left < limit(at) and numeral + spelling(left) == spelling(number)

      proof starts_with_largest(left, at)
      numeral.add(symbol)
      left -= value
    }
  }

  numeral
}

// Accepts only what `write` produces. Otherwise words such as "mid" and "ill" would pass for
// numbers.
pub fn read(numeral: Str) -> Int? {
  claim if result is some(number) { 1 <= number <= largest and numeral == spelling(number) }
  claim every number in 1..=largest {
    if numeral == spelling(number) { result == number }
  }

  var rest = numeral, total = 0
  for at, (symbol, value) in symbols {
    // No symbol comes more than three times.
    for count in 0..3 {
      invariant every number in 1..=largest {
        if numeral == spelling(number) {
          0 <= number - total < limit(at) - count * value and rest == spelling(number - total)
        }
      }

      prove every number in 1..=largest {
        if numeral == spelling(number) {
          if number - total >= value {
            rest == symbol + spelling(number - total - value)
          } else {
            not rest.starts_with(symbol)
          }
        }
      } by {
        starts_with_largest(number - total, at)
      }

      rest = rest.strip_prefix(symbol) else break
      total += value
    }
  }

  if 1 <= total <= largest and write(total) == numeral { total } else { none }
}
