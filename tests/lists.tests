// Builds lists whose meaning is known, and spells them in every way that README.md allows.

import elide { Dash, Fault, Numerals, Range, Sequence, Style }
import ./helpers { dashes, pick }
import ./model

const sequences: List<Sequence> = [
  Sequence {},
  Sequence { numerals: :lower_roman },
  Sequence { numerals: :upper_roman },
  Sequence { prefix: "C" },
  Sequence { prefix: "c" },
  Sequence { prefix: "A-" },
  Sequence { prefix: "C-" },
  Sequence { prefix: "Fig. S" },
  Sequence { prefix: "§\u{a0}" },
  Sequence { prefix: "図" },
  Sequence { prefix: "p." },
  Sequence { prefix: "p.", numerals: :lower_roman },
  Sequence { prefix: "pl. ", numerals: :upper_roman },
]

// Ranges start just below one of these, so that they often touch, and cross a ten, a hundred or a
// thousand. The last one of each list lets a range end on the sequence's largest number.
const plain_bases: List<Int> = [0, 92, 108, 195, 993, 1492, 12_991, 999_995, Int.max_value() - 24]
const roman_bases: List<Int> = [1, 35, 395, 3975]

const spaces: List<Text> = ["", " ", "\t", "\u{a0}", " \u{2009}", "\u{3000}"]

const separators: List<Text> = [
  ", ",
  ";",
  "; ",
  "\n",
  "\r",
  "\r\n",
  ",\n",
  " ,\u{a0}",
  ", , ",
  ";;",
]

const faulty: List<(Text, Fault)> = [
  ("328–321", :backward),
  ("xiv - xii", :backward),
  ("A12–A5", :backward),
  ("9–\r\n3", :backward),
  ("1998–02", :ambiguous_ending),
  ("108-8", :ambiguous_ending),
  ("007", :leading_zero),
  ("xii–15", :mixed_sequences),
  ("C1–c5", :mixed_sequences),
  ("9223372036854775808", :too_large),
  ("1,496–500", :ambiguous_comma),
  ("12ff.", :unreadable),
  ("5–", :unreadable),
  ("“?”", :unreadable),
]

type Step = Int where 0 <= it <= 12
type Ending = whole | after_prefix | shortened(u8)
data Sound { sequence: u8, base: u8, from: Step, length: Step, ending: Ending, dash: u8, space: u8 }
type Entry = sound(Sound) | problem(u8)

fn Sound.range(self) -> Range {
  sequence = pick(sequences, @sequence)
  base = if sequence.numerals is :arabic {
    pick(plain_bases, @base)
  } else {
    pick(roman_bases, @base)
  }

  Range { sequence, first: base + @from, last: base + @from + @length }
}

fn Sound.text(self) -> Text {
  Range { sequence, first, last } = @range()
  (start, end) = (model.numeral(sequence.numerals, first), model.numeral(sequence.numerals, last))
  if first == last and @ending is :shortened(_) { return sequence.prefix + start }

  var dropped = 0
  if @ending is :shortened(most) and sequence.numerals is :arabic and start.size == end.size {
    dropped = min(start.common_prefix(end).size, Int(most) + 1)
  }

  repeated = if @ending is :after_prefix { "{sequence.prefix}" } else { "" }
  space = pick(spaces, @space)
  "{sequence.prefix}{start}{space}{pick(dashes, @dash)}{space}{repeated}{end[dropped..]}"
}

test "a list means the same however it's spelled" (
  entries: List<(Entry, u8)>,
  style: Style,
  dash: Dash,
) {
  var text = "", ranges = List<Range>(), problems = List<elide.Problem>()
  var is_under_label = false
  for (entry, choice) in entries {
    has_label =
      entry is :sound(sound) and sound.range().sequence.prefix.chars.any(c => c.is_space())
    if is_under_label and not has_label { text.add(";") }
    match entry {
      :sound(sound) => {
        ranges.push(sound.range())
        text.add(sound.text())
      }
      :problem(kind) => {
        (written, fault) = pick(faulty, kind)
        problems.push(elide.Problem { entry: written, offset: text.size, fault })
        text.add(written)
      }
    }

    // A line break alone doesn't end an entry that ends in a dash.
    var separator = pick(separators, choice)
    if text.ends_with("–") and separator.is_blank() { separator.insert(0, ";") }
    text.add(separator)
    is_under_label = has_label and separator.has(',')
  }

  expect elide.read_lossy(text) == elide.Reading { ranges, problems }
  expect model.read(text) == elide.Reading { ranges, problems }

  expect elide.write(ranges, style, dash) == model.write(ranges, style, dash)
  expect elide.restyle(text, style, dash)
    == elide.Restyled { text: model.restyle(text, style, dash), problems }

  expect elide.write(ranges, style, dash, :compact) == model.write(ranges, style, dash, :compact)
  expect elide.restyle(text, style, dash, :compact)
    == elide.Restyled { text: model.restyle(text, style, dash, :compact), problems }
}

test "each style keeps the model's digits, for every start in a hundred" {
  style = each(Style.all)
  hundred = each(0, 100, 900, 1900, 12_900, 9_223_372_036_854_774_900)
  for first in hundred..hundred + 100 {
    for length in [1, 2, 5, 9, 10, 11, 50, 99, 100, 101, 800] {
      range = Range { first, last: first + length }
      expect elide.write([range], style) == model.write_entry(range, style, :en_dash)
    }
  }
}
