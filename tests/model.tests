// A slow reader and writer, written from README.md and NOTES.md. They call nothing in the package,
// and find things another way: by trying every cut of an entry, and by arithmetic for the digits.

import elide { Dash, Fault, Number, Numerals, Problem, Range, Reading, Sequence, Style }
import unicode

// An entry as it's written, with its own label or else the one that reaches it.
data Found { text: Text, offset: Size, label: Text, is_carried: Bool }

fn Found.in_full(self) -> Text {
  if @is_carried { @label + @text } else { @text }
}

pub fn read(text: Str) -> Reading {
  var ranges = List<Range>(), problems = List<Problem>()
  for found in entries(text) {
    ranges.push(read_entry(found.in_full().char_list())) catch fault {
      problems.push(Problem { entry: found.text, offset: found.offset, fault })
    }
  }

  Reading { ranges, problems }
}

// Each problem's entry with any label that's carried to it in front, and its fault.
pub fn in_full(text: Str, problems: [Problem]) -> List<(Text, Fault)> {
  by_offset = Map.of(entries(text), found => (found.offset, found.in_full()))
  problems.map(problem => (by_offset[problem.offset], problem.fault))
}

fn entries(text: Str) -> List<Found> {
  written = text.char_list()
  chars = unwrapped(written)
  spans = entry_spans(chars)
  labels = spans.map(((from, to)) => (from, label(chars[from..to]))).filter(((_, own)) => own != "")
  spans.map(((from, to)) => {
    line_break = chars[..from].find_last_where(c => c is ';' | '\n' | '\r') else -1
    nearest = labels.last_where(((at, _)) => line_break < at <= from)
    Found {
      text: text_of(written[from..to]),
      offset: written[..from].sum(c => c.utf8_size()),
      label: if nearest is some((_, own)) { own } else { "" },
      is_carried: nearest is some((at, _)) and at < from,
    }
  })
}

fn label(chars: [Char]) -> Text {
  for size in reverse 1..=chars.size {
    if is_gap(chars[size - 1]) and is_prefix(chars[..size]) { return text_of(chars[..size]) }
  }

  ""
}

fn text_of(chars: [Char]) -> Text { chars.map(c => "{c}").join("") }

// Puts a space for each line break that follows a dash or a comma.
fn unwrapped(chars: [Char]) -> List<Char> {
  List.filled_by(chars.size, at => {
    is_wrap = chars[at] is '\n' | '\r'
      and chars[..at].last_where(c => not c.is_space()) is some(last)
      and (last == ',' or is_dash(last))
    if is_wrap { ' ' } else { chars[at] }
  })
}

fn entry_spans(chars: [Char]) -> List<(Int, Int)> {
  places = List.filled_by(chars.size, at => at)
  commas = places.filter(at => chars[at] == ',' and at + 1 < chars.size)
  is_prose = commas.any(at => chars[at + 1].is_space())
    or commas.any(at => chars[at + 1] == '0' and is_in_thousands(chars, at))
  packed_lines = commas.filter(at => not is_prose and is_bare(chars, at)).map(at => line(chars, at))
  pieces = places.split_where(at => {
    chars[at] is ';' | '\n' | '\r'
      or (chars[at] == ','
        and (packed_lines.has(line(chars, at)) or not is_in_thousands(chars, at)))
  })

  pieces.filter_map(piece => {
    inked = piece.filter(at => not chars[at].is_space())
    (try inked.first(), try inked.last() + 1)
  })
}

fn line(chars: [Char], at: Int) -> Int { chars[..at].count(c => c is ';' | '\n' | '\r') }

fn is_bare(chars: [Char], at: Int) -> Bool {
  chars.get(at - 1) is some('0'..='9' | 'a'..='z' | 'A'..='Z')
    and chars[at + 1] is not ',' | ';' | '\n' | '\r'
    and not is_in_thousands(chars, at)
}

fn is_in_thousands(chars: [Char], at: Int) -> Bool {
  before = chars[..at].last_items(4).split_where(c => not is_digit(c)).last() else []
  after = chars[at + 1..].first_items(4).split_where(c => not is_digit(c)).first() else []
  1 <= before.size <= 3
    and after.size == 3
    and (after[0] == '0'
      or not (opens_with_range(chars[..at].reversed()) and opens_with_range(chars[at + 1..])))
}

fn opens_with_range(chars: [Char]) -> Bool {
  var shape: List<Char> =
    chars.map(c => if is_digit(c) { '9' } else if is_dash(c) { '-' } else { c })
  shape.dedup()
  text_of(shape).starts_with("9-9")
}

fn is_digit(c: Char) -> Bool { "0123456789".chars.has(c) }

fn is_dash(c: Char) -> Bool { "-‐‑‒–—―−".chars.has(c) }

data Locator { prefix: Text, numerals: Numerals, numeral: Text }

fn read_entry(chars: [Char]) -> Range fails Fault {
  if chars.has(',') { fail :ambiguous_comma }
  var readings = List<(Locator, List<Char>?)>()
  for cut in 1..=chars.size {
    end = after_dash(chars[cut..])
    if end is none and cut < chars.size { continue }
    if locator(chars[..cut]) is some(start) { readings.push((start, end)) }
  }

  if readings.size > 1 { panic("the rules give {text_of(chars)} two meanings") }
  (start, end) = readings.first() else fail :unreadable
  first = value(start)
  last = if end is some(text) {
    last_number(start, locator(text) else fail :unreadable)
  } else {
    first
  }

  if last < first { fail :backward }
  Range { sequence: Sequence { prefix: start.prefix, numerals: start.numerals }, first, last }
}

fn after_dash(chars: [Char]) -> List<Char>? {
  var at = 0
  while chars.get(at) is some(c) and c.is_space() { at += 1 }
  if not is_dash(try chars.get(at)) { return none }
  while chars.get(at) is some(c) and is_dash(c) { at += 1 }
  while chars.get(at) is some(c) and c.is_space() { at += 1 }
  chars[at..]
}

fn last_number(start: Locator, end: Locator) -> Number fails Fault {
  is_plain = start.numerals is :arabic and end.numerals is :arabic and end.prefix == ""
  if is_plain and end.numeral.size < start.numeral.size {
    first = value(start)
    round = first - first % 10.pow(end.numeral.size)
    last = round.checked_add(end.numeral.to_int() else panic("digits")) else fail :too_large
    return if last > first { last } else { fail :ambiguous_ending }
  }

  last = value(end)
  is_same = end.numerals == start.numerals
    and (end.prefix == "" or end.prefix == start.prefix or end.prefix == last_word(start.prefix))
  if is_same { last } else { fail :mixed_sequences }
}

fn value(locator: Locator) -> Number fails Fault {
  if locator.numerals is not :arabic { return romans[locator.numeral.lower_ascii()] }
  if locator.numeral != "0" and locator.numeral[0] == '0' { fail :leading_zero }
  locator.numeral.to_int() else fail :too_large
}

fn locator(chars: [Char]) -> Locator? {
  // A Roman numeral runs from the last space or dot, and digits run from the last other character.
  is_roman = not is_digit(try chars.last())
  edge = chars.find_last_where(c => if is_roman { c == '.' or is_gap(c) } else { not is_digit(c) })
  cut = (edge else -1) + 1
  if not is_prefix(chars[..cut]) { return none }
  (prefix, numeral) = (text_of(chars[..cut]), text_of(chars[cut..]))
  if not is_roman { return Locator { prefix, numerals: :arabic, numeral } }
  if romans.has(numeral) { return Locator { prefix, numerals: :lower_roman, numeral } }
  if not romans.has(numeral.lower_ascii()) or numeral != numeral.upper_ascii() { return none }
  Locator { prefix, numerals: :upper_roman, numeral }
}

fn is_prefix(chars: [Char]) -> Bool {
  var part = ""  // Since the last dot or space.
  var word = ""  // Since the last space.
  for at, c in chars {
    starts_word = at == 0 or is_gap(chars[at - 1])
    is_allowed = match c {
      '.' => not starts_word
      '-' => not starts_word and at == chars.size - 1 and not romans.has(part)
      _ if is_gap(c) => at > 0 and not romans.has(part) and word != "and" and word != "or"
      _ if unicode.category(c).label is "Mn" | "Mc" => not starts_word
      _ => c is '§' | '¶' | '#' or unicode.is_letter(c)
    }

    if not is_allowed { return false }
    if c == '.' or is_gap(c) { part.clear() } else { part.push_char(c.lower_ascii()) }
    if is_gap(c) { word.clear() } else { word.push_char(c) }
  }

  true
}

fn is_gap(c: Char) -> Bool { unicode.category(c).label == "Zs" }

fn last_word(prefix: Str) -> Text {
  text_of(prefix.char_list().split_where(is_gap).last() else [])
}

const romans: Map<Text, Number> = Map.of(List.filled_by(3999, at => at + 1), n => (roman(n), n))

fn roman(n: Int) -> Text {
  ones = ["", "i", "ii", "iii", "iv", "v", "vi", "vii", "viii", "ix"]
  tens = ["", "x", "xx", "xxx", "xl", "l", "lx", "lxx", "lxxx", "xc"]
  hundreds = ["", "c", "cc", "ccc", "cd", "d", "dc", "dcc", "dccc", "cm"]
  "{"m".repeat(n / 1000)}{hundreds[n / 100 % 10]}{tens[n / 10 % 10]}{ones[n % 10]}"
}

// The longest runs of covered numbers. Each goes from a number that has none covered just below it
// to the next that has none just above.
pub fn runs(ranges: [Range]) -> List<Range> {
  var sequences = List<Sequence>(), found = List<Range>()
  for range in ranges { sequences.push_unique(range.sequence) }
  for sequence in sequences {
    own = ranges.filter(range => range.sequence == sequence)
    firsts =
      own.map(range => range.first).filter(n => not own.any(r => r.first < n and n - 1 <= r.last))
    lasts = own.map(range => range.last).filter(n => not own.any(r => r.first - 1 <= n < r.last))
    for first in Set.of(firsts).keys().sorted() {
      last = lasts.filter(n => n >= first).min() else panic("every run ends")
      found.push(Range { sequence, first, last })
    }
  }

  found
}

pub fn restyle(text: Str, style: Style, dash: Dash) -> Text {
  Reading { ranges, problems } = read(text)
  kept = entries(text).filter(found => problems.any(problem => problem.offset == found.offset))
  list_of(written_runs(ranges, style, dash) + kept)
}

pub fn write(ranges: [Range], style: Style, dash: Dash) -> Text {
  list_of(written_runs(ranges, style, dash))
}

fn written_runs(ranges: [Range], style: Style, dash: Dash) -> List<Found> {
  runs(ranges).map(run => {
    own = label(run.sequence.prefix.char_list())
    Found {
      text: write_entry(run, style, dash)[own.size..],
      offset: 0,
      label: own,
      is_carried: true,
    }
  })
}

fn list_of(all: [Found]) -> Text {
  var text = ""
  for at, found in all {
    before: Str = if at == 0 { "" } else { all[at - 1].label }
    separator = if at == 0 { "" } else if found.label == "" and before != "" { "; " } else { ", " }
    front: Str = if found.is_carried and found.label != before { found.label } else { "" }
    text.add("{separator}{front}{found.text}")
  }

  text
}

pub fn write_entry(range: Range, style: Style, dash: Dash) -> Text {
  Range { sequence, first, last } = range
  start = "{sequence.prefix}{numeral(sequence.numerals, first)}"
  if first == last { return start }
  end = if style is :full {
    last_word(sequence.prefix) + numeral(sequence.numerals, last)
  } else if sequence.numerals is :arabic {
    ending(first, last, style)
  } else {
    numeral(sequence.numerals, last)
  }

  "{start}{if dash is :hyphen { "-" } else { "\u{2013}" }}{end}"
}

pub fn numeral(numerals: Numerals, number: Int) -> Text {
  match numerals {
    :arabic => "{number}"
    :lower_roman => roman(number)
    :upper_roman => roman(number).upper_ascii()
  }
}

fn ending(first: Int, last: Int, style: Style) -> Text {
  if style is :chicago and first % 100 == 0 { return "{last}" }
  keeps_two = style is :two_digits
    or (style is :chicago and first / 10 % 10 != 0)
    or (style is :oxford and first / 10 % 10 == 1)
  for count in (if keeps_two { 2 } else { 1 })..=18 {
    unit = 10.pow(count)
    if first >= unit and first / unit == last / unit { return (last % unit).zero_pad(count) }
  }

  "{last}"
}
