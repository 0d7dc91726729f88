# elide
A Stet package that compresses and expands written references such as "321–28, 330, xii–xiv". It expands shortened endings, merges ranges that touch, keeps Roman, plain and prefixed sequences apart, and points out entries that are backward or ambiguous.

Add it to a project with `stet add DIR local/elide`, where DIR is this folder.

```stet
import local/elide { Range }

fn main() {
  restyled = elide.restyle("321-328, 329, xii–xiv, S101–S108, 9–3", :chicago)
  Console.print(restyled.text)  // 321–29, xii–xiv, S101–8, 9–3
  for problem in restyled.problems {
    Console.print("{problem}")  // "9–3": it ends before it starts
  }

  pages = [Range { first: 42, last: 44 }, Range { first: 45, last: 45 }]
  Console.print(elide.write(pages, :oxford, :hyphen))  // 42-5
}
```

The demo shows a list in every style: `stet run demo/main.stet -- "1496-1500, 114-118"`.

| Call | What it does |
|-|-|
| `restyle(text, style, dash)` | Returns the new `text` and its `problems`. An entry with a problem is kept as written, at the end. |
| `read(text)` | Returns a `Range` for each entry, with its `sequence`, `first` and `last`. Fails on the first problem. |
| `read_lossy(text)` | Returns the `ranges` that could be read, and the `problems`. |
| `write(ranges, style, dash)` | Merges ranges and writes them. |

Each sequence's ranges come out in ascending order, and the sequences in the order that they first appear. `dash` is `:en_dash`, unless you pass `:hyphen`.

## Styles
A list in any style, or a mix of them, can be read without saying which.

| `:full` | `:two_digits` (MLA) | `:chicago` | `:oxford` | `:minimal` |
|-|-|-|-|-|
| 42–45 | 42–45 | 42–45 | 42–5 | 42–5 |
| 100–104 | 100–04 | 100–104 | 100–4 | 100–4 |
| 114–118 | 114–18 | 114–18 | 114–18 | 114–8 |
| 201–208 | 201–08 | 201–8 | 201–8 | 201–8 |
| S321–S328 | S321–28 | S321–28 | S321–8 | S321–8 |
| xii–xiv | xii–xiv | xii–xiv | xii–xiv | xii–xiv |

## Lists and their problems
Commas, semicolons and line breaks separate entries, and a hyphen or a dash makes a range. A number may have a prefix, as in `A12`, `A-12`, `§ 12`, `Fig. S3` or `pp. xii`. A prefix applies to its own entry alone.

A `Problem` has the `entry`, its byte `offset` in the text that you passed, and a `fault`:

| Fault | Example | Why |
|-|-|-|
| `:backward` | 328–321 | It ends before it starts. |
| `:ambiguous_ending` | 1998–02 | It may end at 1902 or 2002. |
| `:ambiguous_comma` | 1,234 | It may be one number or two. A space after the comma makes it two. |
| `:leading_zero` | 007 | The zeros may matter, and restyling would lose them. |
| `:mixed_sequences` | xii–15 | It doesn't say where the Roman pages stop. |
| `:too_large` | 9223372036854775808 | It doesn't fit in an Int. |
| `:unreadable` | 12ff. | It isn't a number or a range. |

## What's proved, and what's tested
Proved for every input:
- In every style, the digits that end a range are either the whole number, or expand back to it from the range's start.
- Merging neither adds nor loses a number in any sequence, so it never moves one to another sequence.
- After merging, each sequence's ranges ascend, and no two of them touch.
- `read_lossy` gives as many ranges and problems, together, as the entries that it found.
- No text puts an index or a sum out of range in the package's own code.

The rest is only tested: finding the entries, reading and writing prefixes, dashes and Roman numerals, choosing each entry's fault, and keeping as many digits as each publisher does. So the rule that a restyled *text* covers the same numbers rests on tests too. They compare it with a model that marks every page, read back generated ranges and jumbled lists, and try every Roman numeral and lists of 200,000 entries.
