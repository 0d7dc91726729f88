part of roman

// What's left to spell is less than this when the symbol at `at` has its turn.
spec fn limit(at: Int) -> Int {
  require 0 <= at <= symbols.size

  if at == 0 { largest + 1 } else { symbols[at - 1].1 }
}

// A spelling starts with the largest symbol that fits, and goes on with the spelling of the rest.
proof fn starts_with_largest(number: Int, at: Int) {
  require 0 <= at < symbols.size, 0 <= number < limit(at)

  spec symbol = symbols[at].0
  spec value = symbols[at].1
  claim if number >= value {
    spelling(number) == symbol + spelling(number - value)
  } else {
    not spelling(number).starts_with(symbol)
  } by {
    cases at
  }
}
