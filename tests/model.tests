// A slow reader and writer, written from README.md and NOTES.md. They call nothing in the package,
// and find things another way: by trying every cut of an entry, and by arithmetic for the digits.

import elide {
  Citation, CitationReading, Dash, Fault, Notes, Number, Numerals, Problem, Range, Reading,
  Sequence, Spacing, Style, Suffix,
}
import unicode

// An entry as it's written, with its own label or else the one that reaches it.
data Found { text: Text, offset: Size, label: Text, is_carried: Bool }

fn Found.in_full(self) -> Text {
  if @is_carried { @label + @text } else { @text }
}

fn Found.word_after_label(self) -> List<Char> {
  @text[@label.size..].char_list().split_where(c => is_white(c)).first() else []
}

pub fn read(text: Str) -> Reading {
  CitationReading { citations, problems } = read_with(text, chars => read_pages(chars, []))
  Reading { ranges: citations.map(cited => cited.pages), problems }
}

pub fn read_citations(text: Str) -> CitationReading { read_with(text, read_citation) }

fn read_with(text: Str, read_entry: fn([Char]) -> Citation fails Fault) -> CitationReading {
  var citations = List<Citation>(), problems = List<Problem>()
  all = entries(text)
  for at, found in all {
    entry: Text = if found.label.size > 200 { found.text } else { found.in_full() }
    cited = read_entry(entry.char_list()) catch fault {
      problems.push(Problem { entry: found.text, offset: found.offset, fault })
      continue
    }

    is_in_doubt = found.is_carried
      and all[..at].last_where(earlier => not earlier.is_carried) is some(owner)
      and problems.any(problem => problem.offset == owner.offset)
      and (owner.label.size > 200 or not owner.word_after_label().any(is_digit))
    if is_in_doubt {
      problems.push(Problem { entry: found.text, offset: found.offset, fault: :ambiguous_label })
    } else {
      citations.push(cited)
    }
  }

  CitationReading { citations, problems }
}

// Each problem's entry with any label that's carried to it in front, and its fault.
pub fn in_full(text: Str, problems: [Problem]) -> List<(Text, Fault)> {
  by_offset = Map.of(entries(text), found => (found.offset, found.in_full()))
  problems.map(problem => (by_offset[problem.offset], problem.fault))
}

fn entries(text: Str) -> List<Found> {
  written = text.char_list()
  chars = unwrapped(written)
  spans = entry_spans(chars)
  labels = spans.map(((from, to)) => (from, label(chars[from..to]))).filter(((_, own)) => own != "")
  spans.map(((from, to)) => {
    line_break = chars[..from].find_last_where(c => c is ';' | '\n' | '\r') else -1
    nearest = labels.last_where(((at, _)) => line_break < at <= from)
    Found {
      text: text_of(written[from..to]),
      offset: written[..from].sum(c => c.utf8_size()),
      label: if nearest is some((_, own)) { own } else { "" },
      is_carried: nearest is some((at, _)) and at < from,
    }
  })
}

fn label(chars: [Char]) -> Text {
  for size in reverse 1..=chars.size {
    if is_gap(chars[size - 1]) and is_prefix(chars[..size]) { return text_of(chars[..size]) }
  }

  ""
}

fn text_of(chars: [Char]) -> Text { chars.map(c => "{c}").join("") }

// Puts a space for each line break that follows a dash or a comma.
fn unwrapped(chars: [Char]) -> List<Char> {
  List.filled_by(chars.size, at => {
    is_wrap = chars[at] is '\n' | '\r'
      and chars[..at].last_where(c => not is_white(c)) is some(last)
      and (last == ',' or is_dash(last))
    if is_wrap { ' ' } else { chars[at] }
  })
}

fn entry_spans(chars: [Char]) -> List<(Int, Int)> {
  places = List.filled_by(chars.size, at => at)
  commas = places.filter(at => chars[at] == ',' and at + 1 < chars.size)
  is_prose = commas.any(at => is_white(chars[at + 1]))
    or commas.any(at => chars[at + 1] == '0' and is_in_thousands(chars, at))
  packed_lines = commas.filter(at => not is_prose and is_bare(chars, at)).map(at => line(chars, at))
  pieces = places.split_where(at => {
    chars[at] is ';' | '\n' | '\r'
      or (chars[at] == ','
        and (packed_lines.has(line(chars, at)) or not is_in_thousands(chars, at)))
  })

  pieces.filter_map(piece => {
    inked = piece.filter(at => not is_white(chars[at]))
    (try inked.first(), try inked.last() + 1)
  })
}

fn line(chars: [Char], at: Int) -> Int { chars[..at].count(c => c is ';' | '\n' | '\r') }

fn is_bare(chars: [Char], at: Int) -> Bool {
  chars.get(at - 1) is some('0'..='9' | 'a'..='z' | 'A'..='Z')
    and chars[at + 1] is not ',' | ';' | '\n' | '\r'
    and not is_in_thousands(chars, at)
}

fn is_in_thousands(chars: [Char], at: Int) -> Bool {
  before = chars[..at].last_items(4).split_where(c => not is_digit(c)).last() else []
  after = chars[at + 1..].first_items(4).split_where(c => not is_digit(c)).first() else []
  1 <= before.size <= 3
    and after.size == 3
    and (after[0] == '0'
      or not (opens_with_range(chars[..at].reversed()) and opens_with_range(chars[at + 1..])))
}

fn opens_with_range(chars: [Char]) -> Bool {
  var shape: List<Char> =
    chars.map(c => if is_digit(c) { '9' } else if is_dash(c) { '-' } else { c })
  shape.dedup()
  text_of(shape).starts_with("9-9")
}

fn is_white(c: Char) -> Bool { c.is_space() or Int(c) == 0xfeff }

fn is_digit(c: Char) -> Bool { "0123456789".chars.has(c) }

fn is_dash(c: Char) -> Bool { "-‐‑‒–—―−".chars.has(c) }

const tags: List<(Char, Suffix)> = [('f', :tag(:figure)), ('t', :tag(:table)), ('n', :tag(:note))]

data Locator { prefix: Text, numerals: Numerals, numeral: Text, suffix: Suffix = :plain }

fn read_citation(chars: [Char]) -> Citation fails Fault {
  if chars.has(',') { fail :ambiguous_comma }
  for at in 1..chars.size {
    shape = text_of(chars[at - 1..].first_items(4).map(c => if is_digit(c) { '9' } else { c }))
    if not shape.starts_with("9n9") and shape != "9nn9" { continue }
    pages = read_pages(chars[..at], tags).pages
    numbers = chars[at + (if shape == "9nn9" { 2 } else { 1 })..]
    if shape == "9nn9" and numbers.all(is_digit) { fail :unreadable }
    notes = (read_pages(numbers, []) catch :mixed_sequences { fail :unreadable }).pages
    return Citation { pages, suffix: :notes(Notes { first: notes.first, last: notes.last }) }
  }

  read_pages(chars, tags)
}

fn read_pages(chars: [Char], known_tags: [(Char, Suffix)]) -> Citation fails Fault {
  if chars.has(',') { fail :ambiguous_comma }
  var readings = List<(Locator, List<Char>?)>()
  for cut in 1..=chars.size {
    // A hyphen between a prefix's letters and a digit is no dash.
    if chars[cut..] is ['-', '0'..='9', ..] and is_prefix(chars[..cut + 1]) { continue }
    end = after_dash(chars[cut..])
    if end is none and cut < chars.size { continue }
    if tagged_locator(chars[..cut], known_tags) is some(start) { readings.push((start, end)) }
  }

  if readings.size > 1 { panic("the rules give {text_of(chars)} two meanings") }
  (start, rest) = readings.first() else fail :unreadable
  first = value(start)
  end = if rest is some(text) {
    tagged_locator(text, known_tags) else fail :unreadable
  } else {
    start
  }

  is_mixed = start.suffix != :plain and start.suffix != end.suffix
  last = last_number(start, end) catch fault {
    fail if is_mixed and fault is :ambiguous_ending { Fault.mixed_sequences } else { fault }
  }

  if is_mixed { fail :mixed_sequences }
  if last < first { fail :backward }
  sequence = Sequence { prefix: start.prefix, numerals: start.numerals }
  Citation { pages: Range { sequence, first, last }, suffix: end.suffix }
}

fn tagged_locator(chars: [Char], known_tags: [(Char, Suffix)]) -> Locator? {
  for (letter, suffix) in known_tags {
    if chars is [.., digit, last] and is_digit(digit) and last == letter {
      return Locator { ..try locator(chars[..chars.size - 1]), suffix }
    }
  }

  locator(chars)
}

fn after_dash(chars: [Char]) -> List<Char>? {
  var at = 0
  while chars.get(at) is some(c) and is_white(c) { at += 1 }
  if not is_dash(try chars.get(at)) { return none }
  while chars.get(at) is some(c) and is_dash(c) { at += 1 }
  while chars.get(at) is some(c) and is_white(c) { at += 1 }
  chars[at..]
}

fn last_number(start: Locator, end: Locator) -> Number fails Fault {
  is_plain = start.numerals is :arabic and end.numerals is :arabic and end.prefix == ""
  if is_plain and end.numeral.size < start.numeral.size {
    first = value(start)
    round = first - first % 10.pow(end.numeral.size)
    last = round.checked_add(end.numeral.to_int() else panic("digits")) else fail :too_large
    return if last > first { last } else { fail :ambiguous_ending }
  }

  last = value(end)
  is_same = end.numerals == start.numerals
    and (end.prefix == "" or end.prefix == start.prefix or end.prefix == last_word(start.prefix))
  if is_same { last } else { fail :mixed_sequences }
}

fn value(locator: Locator) -> Number fails Fault {
  if locator.numerals is not :arabic { return romans[locator.numeral.lower_ascii()] }
  if locator.numeral != "0" and locator.numeral[0] == '0' { fail :leading_zero }
  locator.numeral.to_int() else fail :too_large
}

fn locator(chars: [Char]) -> Locator? {
  // A Roman numeral runs from the last space or dot, and digits run from the last other character.
  is_roman = not is_digit(try chars.last())
  edge = chars.find_last_where(c => if is_roman { c == '.' or is_gap(c) } else { not is_digit(c) })
  cut = (edge else -1) + 1
  if not is_prefix(chars[..cut]) { return none }
  (prefix, numeral) = (text_of(chars[..cut]), text_of(chars[cut..]))
  if prefix.size - last_word(prefix).size > 200 { return none }
  if not is_roman { return Locator { prefix, numerals: :arabic, numeral } }
  if romans.has(numeral) { return Locator { prefix, numerals: :lower_roman, numeral } }
  if not romans.has(numeral.lower_ascii()) or numeral != numeral.upper_ascii() { return none }
  Locator { prefix, numerals: :upper_roman, numeral }
}

fn is_prefix(chars: [Char]) -> Bool {
  var part = ""  // Since the last dot or space.
  var word = ""  // Since the last space.
  for at, c in chars {
    starts_word = at == 0 or is_gap(chars[at - 1])
    is_allowed = match c {
      '.' => not starts_word
      '-' => not starts_word
        and at == chars.size - 1
        and (word.bytes is ['A'..='Z'] or not romans.has(part))
      _ if is_gap(c) => at > 0 and not romans.has(part) and word != "and" and word != "or"
      _ if unicode.category(c).label is "Mn" | "Mc" => not starts_word
      _ => c is '§' | '¶' | '#' or unicode.is_letter(c)
    }

    if not is_allowed { return false }
    if c == '.' or is_gap(c) { part.clear() } else { part.push_char(c.lower_ascii()) }
    if is_gap(c) { word.clear() } else { word.push_char(c) }
  }

  true
}

fn is_gap(c: Char) -> Bool { unicode.category(c).label == "Zs" }

fn last_word(prefix: Str) -> Text {
  text_of(prefix.char_list().split_where(is_gap).last() else [])
}

const romans: Map<Text, Number> = Map.of(List.filled_by(3999, at => at + 1), n => (roman(n), n))

fn roman(n: Int) -> Text {
  ones = ["", "i", "ii", "iii", "iv", "v", "vi", "vii", "viii", "ix"]
  tens = ["", "x", "xx", "xxx", "xl", "l", "lx", "lxx", "lxxx", "xc"]
  hundreds = ["", "c", "cc", "ccc", "cd", "d", "dc", "dcc", "dccc", "cm"]
  "{"m".repeat(n / 1000)}{hundreds[n / 100 % 10]}{tens[n / 10 % 10]}{ones[n % 10]}"
}

// The numbers that a citation counts, which are its notes if it has any, and else its pages.
fn numbers(cited: Citation) -> (Number, Number) {
  if cited.suffix is :notes(notes) {
    (notes.first, notes.last)
  } else {
    (cited.pages.first, cited.pages.last)
  }
}

fn renumbered(cited: Citation, first: Number, last: Number) -> Citation {
  if cited.suffix is :notes(_) {
    Citation { ..cited, suffix: :notes(Notes { first, last }) }
  } else {
    Citation { ..cited, pages: Range { ..cited.pages, first, last } }
  }
}

// The longest runs of covered numbers, among citations that differ in nothing else. Each goes from
// a number that has none covered just below it to the next that has none just above.
pub fn runs(citations: [Citation]) -> List<Citation> {
  var found = List<Citation>()
  for kind, group in citations.group_by(cited => renumbered(cited, 1, 1)) {
    own = group.map(numbers)
    firsts = own.map(r => r.0).filter(n => not own.any(r => r.0 < n and n - 1 <= r.1))
    lasts = own.map(r => r.1).filter(n => not own.any(r => r.0 - 1 <= n < r.1))
    for first in Set.of(firsts) {
      last = lasts.filter(n => n >= first).min() else panic("every run ends")
      found.push(renumbered(kind, first, last))
    }
  }

  // The sorts are stable, so the last one counts the most.
  found.sort_by(run => numbers(run).0)
  found.sort_by(run => run.pages.last)
  found.sort_by(run => tags.find_where(((_, suffix)) => suffix == run.suffix) else -1)
  found.sort_by(run => run.suffix is :notes(_))
  found.sort_by(run => run.pages.first)
  found.sort_by(
    run => citations.find_where(cited => cited.pages.sequence == run.pages.sequence)
      else panic("it was given")
  )
  found
}

pub fn restyle(text: Str, style: Style, dash: Dash, spacing: Spacing = :spaced) -> Text {
  CitationReading { citations, problems } = read_citations(text)
  kept = entries(text).filter(found => problems.any(problem => problem.offset == found.offset))
  list_of(written_runs(citations, style, dash) + kept, spacing)
}

pub fn write(ranges: [Range], style: Style, dash: Dash, spacing: Spacing = :spaced) -> Text {
  list_of(written_runs(ranges.map(pages => Citation { pages }), style, dash), spacing)
}

fn written_runs(citations: [Citation], style: Style, dash: Dash) -> List<Found> {
  runs(citations).map(run => {
    own = label(run.pages.sequence.prefix.char_list())
    Found {
      text: write_citation(run, style, dash)[own.size..],
      offset: 0,
      label: own,
      is_carried: true,
    }
  })
}

fn list_of(all: [Found], spacing: Spacing) -> Text {
  var spaced = "", tight = "", careful = ""
  for at, found in all {
    before: Str = if at == 0 { "" } else { all[at - 1].label }
    separator = if at == 0 { "" } else if found.label == "" and before != "" { "; " } else { ", " }
    front: Str = if found.is_carried and found.label != before { found.label } else { "" }
    text = front + found.text
    is_kept = separator == ", " and keeps_space(all[at - 1].text, text)
    spaced.add(separator + text)
    tight.add(separator.trim() + text)
    careful.add((if is_kept { separator } else { separator.trim() }) + text)
  }

  if spacing is :spaced { return spaced }
  is_misread = entries(tight).map(found => found.in_full()) != all.map(found => found.in_full())
  if is_misread { careful } else { tight }
}

fn keeps_space(left: Str, right: Str) -> Bool {
  pair = "{left},{right}"
  pair.count(",") > 1 or is_in_thousands(pair.char_list(), left.char_count())
}

fn write_citation(cited: Citation, style: Style, dash: Dash) -> Text {
  if tags.first_where(((_, suffix)) => suffix == cited.suffix) is some((letter, _)) {
    return "{write_entry(cited.pages, style, dash, if style is :full { "{letter}" } else { "" })}{letter}"
  }

  pages = write_entry(cited.pages, style, dash)
  :notes(Notes { first, last }) = cited.suffix else return pages
  "{pages}{if first < last { "nn" } else { "n" }}{write_entry(Range { first, last }, style, dash)}"
}

pub fn write_entry(range: Range, style: Style, dash: Dash, start_tag: Str = "") -> Text {
  Range { sequence, first, last } = range
  start = "{sequence.prefix}{numeral(sequence.numerals, first)}"
  if first == last { return start }
  end = if style is :full {
    last_word(sequence.prefix) + numeral(sequence.numerals, last)
  } else if sequence.numerals is :arabic {
    ending(first, last, style)
  } else {
    numeral(sequence.numerals, last)
  }

  "{start}{start_tag}{if dash is :hyphen { "-" } else { "\u{2013}" }}{end}"
}

pub fn numeral(numerals: Numerals, number: Int) -> Text {
  match numerals {
    :arabic => "{number}"
    :lower_roman => roman(number)
    :upper_roman => roman(number).upper_ascii()
  }
}

fn ending(first: Int, last: Int, style: Style) -> Text {
  if style is :chicago and first % 100 == 0 { return "{last}" }
  keeps_two = style is :two_digits
    or (style is :chicago and first / 10 % 10 != 0)
    or (style is :oxford and first / 10 % 10 == 1)
  for count in (if keeps_two { 2 } else { 1 })..=18 {
    unit = 10.pow(count)
    if first >= unit and first / unit == last / unit { return (last % unit).zero_pad(count) }
  }

  "{last}"
}
