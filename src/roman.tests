test "every numeral is spelled a decimal place at a time, and reads back" {
  ones = ["", "i", "ii", "iii", "iv", "v", "vi", "vii", "viii", "ix"]
  tens = ["", "x", "xx", "xxx", "xl", "l", "lx", "lxx", "lxxx", "xc"]
  hundreds = ["", "c", "cc", "ccc", "cd", "d", "dc", "dcc", "dccc", "cm"]
  for n in 1..=3999 {
    numeral = "{"m".repeat(n / 1000)}{hundreds[n / 100 % 10]}{tens[n / 10 % 10]}{ones[n % 10]}"
    expect write(n) == numeral
    expect read(numeral) == n
  }
}

test "other spellings aren't numerals" {
  expect read(each("", "iiii", "ic", "vv", "ixi", "mmmm", "mid", "ill", "x1", "é")) is none
}
