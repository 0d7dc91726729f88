// Restyles lists and entries far longer than any index has, so that quadratic work would show.

import elide

const count = 200_000

// Each list takes a few seconds at most, and quadratic work would take over a minute.
const time_limit = 20s

data WrongAnswer { name: Text }
data TooSlow { name: Text }

fn check(
  name: Str,
  list: Str,
  expected: Str,
  problem_count: Int,
  spacing: elide.Spacing = :spaced,
) {
  started = Clock.monotonic()
  restyled = elide.restyle(list, :full, spacing: spacing)
  elapsed = Clock.monotonic() - started
  Console.print("{name}: {list.size} bytes in {elapsed}")
  if elapsed > time_limit { fail TooSlow { name } }
  if restyled.text != expected or restyled.problems.size != problem_count {
    fail WrongAnswer { name }
  }
}

fn check_label(name: Str, label: Str, numbers: Str, problem_count: Int) {
  list = label + numbers
  check(name, list, list, problem_count)
  check("{name}, compact", list, list.replace(", ", ","), problem_count, :compact)
}

fn list_of(entry: fn(Int) -> Text) -> Text { List.filled_by(count, at => entry(at)).join(", ") }

// Spells a number in letters, to make a prefix that no other number has.
fn letters(number: Int) -> Text {
  "{number}".bytes.map(digit => digit - '0' + 'a').utf8_lossy()
}

fn main() {
  check("one run, in reverse", list_of(at => "{count - at}"), "1–{count}", 0)
  check(
    "ranges with gaps",
    list_of(at => "{(count - at) * 10}-5"),
    list_of(at => "{at * 10 + 10}–{at * 10 + 15}"),
    0,
  )

  prefixed = list_of(at => "{letters(at)}1")
  check("a sequence for each entry", prefixed, prefixed, 0)

  labeled = list_of(at => "q{letters(at)} 1, 3")
  check("a label for every two entries", labeled, labeled, 0)
  check("one label for all", "pp. {list_of(at => "{count - at}")}", "pp. 1–{count}", 0)

  odd = list_of(at => "{at * 2 + 1}")
  fewer = List.filled_by(20_000, at => "{at * 2 + 1}").join(", ")
  check_label("the longest label", "a".repeat(199) + " ", fewer, 0)
  check_label("a label of 4,000 words", "ab ".repeat(4000), fewer, 20_000)
  check_label(
    "a label too long even to compare for each entry",
    "図 ".repeat(1_000_000),
    odd,
    count,
  )

  wordy = "{"Fig. ".repeat(count)}1, 3"
  check("one long label", wordy, wordy, 2)

  backward = list_of(_ => "9-3")
  check("a problem in each entry", backward, backward, count)

  check("many packed lines", "1,3,100\n".repeat(count), "1, 3, 100", 0)
  check("one line, packed only at its end", "{"100,".repeat(count)}5", "5, 100", 0)
  check("ranges with no spaces", "100-105,".repeat(count), "100–105", 0)
  check("many wrapped ranges", "321–\n28,\n".repeat(count), "321–328", 0)
  check("blank lines in a range", "321–{" \n".repeat(count)}28", "321–328", 0)

  check(
    "every suffix on each page",
    list_of(at => "1n{count - at}, {count - at}t, {count - at}f, {count - at}"),
    "1–{count}, 1f–{count}f, 1t–{count}t, 1nn1–{count}",
    0,
  )
  check("notes on many pages", list_of(at => "{count - at}n3-5"), list_of(at => "{at + 1}nn3–5"), 0)

  check("compact", odd, odd.replace(" ", ""), 0, :compact)
  check("compact, with labels", labeled, labeled.replace(", ", ","), 0, :compact)

  // One ambiguous comma has each of the others looked at, whatever its entries are like.
  for (front, back) in [("", ""), ("", "nn3–5"), ("図", "f")] {
    pages = list_of(at => "{front}{at * 2 + 1000}{back}")
    check(
      "compact, with one space and entries like {front}1000{back}",
      "Fig. 5, 100; {pages}",
      "Fig. 5, 100;{pages.replace(" ", "")}",
      0,
      :compact,
    )
  }

  careful = List.filled_by(count, at => "{if 50 <= at < 500 { " " } else { "" }}{at * 2 + 1}")
  check("compact, with a few spaces", "{odd}, 1,234", "{careful.join(",")}, 1,234", 1, :compact)

  grouped = list_of(_ => "1,234")
  check("compact, with every space needed", grouped, grouped, count, :compact)

  for piece in ["9", "m", "-", "-\n", "A-", "p. x", "11,1", "1n", "1t-"] {
    entry = "{piece.repeat(count)}00?"
    check("one long entry of {piece}", entry, entry, 1)
  }
}
