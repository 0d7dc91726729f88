# elide
This Stet package tidies lists of page numbers and other references, such as "321–28, 330, xii–xiv". Indexes, citations and print dialogs each shorten a range in their own way. You pass in a list and a style, and get back the same numbers in that style, sorted and merged. An entry that's backward, ambiguous or unreadable is reported and kept as it was written.

## Getting started
In your project, run `stet add DIR local/elide`, where DIR is this folder. Then save this as example.stet, and run `stet run example.stet`.

```stet
import local/elide

fn main() {
  restyled = elide.restyle("321-328, 329, xii–xiv, S101–S108, 9–3", :chicago)
  Console.print(restyled.text)
  for problem in restyled.problems { Console.print("{problem}") }
}
```

It prints the new list, and then its one problem:

```text
321–29, xii–xiv, S101–8, 9–3
"9–3": it ends before it starts
```

To see a list in every style, run `stet run demo/main.stet -- "1496-1500, 114-118"` in this folder.

| Call | What it does |
|-|-|
| `restyle(text, style, dash, spacing)` | Returns the new `text` and its `problems`. |
| `read(text)` | Returns a `Range` for each entry, with its `sequence`, `first` and `last`. Fails on the first problem. |
| `read_lossy(text)` | Returns the `ranges` that could be read, and the `problems`. |
| `write(ranges, style, dash, spacing)` | Merges ranges and writes them. |
| `read_citations`, `read_citations_lossy`, `write_citations` | Do the same with a `Citation` for each entry, which can have a tag or notes. |

`dash` is `:en_dash` unless you pass `:hyphen`, and `spacing` is `:spaced` unless you pass `:compact`.

## Styles
A style says how many digits the second number of a range keeps. A list in any style, or a mix of them, can be read without saying which.

| `:full` | `:two_digits` (MLA) | `:chicago` | `:oxford` | `:minimal` |
|-|-|-|-|-|
| 42–45 | 42–45 | 42–45 | 42–5 | 42–5 |
| 100–104 | 100–04 | 100–104 | 100–4 | 100–4 |
| 114–118 | 114–18 | 114–18 | 114–18 | 114–8 |
| 201–208 | 201–08 | 201–8 | 201–8 | 201–8 |
| S321–S328 | S321–28 | S321–28 | S321–8 | S321–8 |
| xii–xiv | xii–xiv | xii–xiv | xii–xiv | xii–xiv |

## Lists
An *entry* is a number, or a range with a hyphen or a dash in it. Commas, semicolons and line breaks separate entries. A line break after a dash or a comma counts as a space, so pasted text may wrap there.

A number may have a *prefix*, as in "A12", "A-12", "§ 12" or "pp. xii". Its prefix and its kind of numerals make its *sequence*, so 12, xii, XII and A12 are four different pages. Prefixes are compared exactly. Within a sequence, ranges are sorted, and merged where they touch, so "5, 4" becomes "4–5". Sequences keep the order in which they first appear.

A *label* is the part of a prefix up to its last space, such as the "Fig. " of "Fig. S3". It carries on to later entries until the next label, a semicolon or a line break. So "Fig. 3, 5, Table 2, 6; 9" is two figures, two tables and plain page 9.

A list is written the same way. A label is left out where it carries on from the entry before. Entries have ", " between them, or "; " where one with no label follows one with a label.

## Problems
A *problem* is an entry that has no one sure meaning. `restyle` keeps it as written, at the end of the list and under the same label. A `Problem` has that `entry`, its byte `offset` in the text that you passed, and a `fault`:

| Fault | Example | Why |
|-|-|-|
| `:backward` | 328–321 | It ends before it starts. |
| `:ambiguous_ending` | 1998–02 | It may end at 1902 or 2002. |
| `:ambiguous_comma` | 1,234 | It may be one number or two. A space after the comma makes it two. |
| `:ambiguous_label` | The 4 of "Exhibit C 1, 4" | Its label is in doubt, since it may be "Exhibit " or "Exhibit C ". |
| `:leading_zero` | 007 | The zeros may matter, and restyling would lose them. |
| `:mixed_sequences` | xii–15, 9t–12 or 9t–12f | It doesn't say where the Roman pages or the tables stop. |
| `:too_large` | 9223372036854775808 | It doesn't fit in an Int. |
| `:unreadable` | 12ff. | It isn't a number or a range. |

## Figures, tables and notes
In an index, an Arabic page or range may have one tag, or else numbered notes, right after its last digit. A `Citation` has those `pages`, as a `Range`, and a `suffix`:

| Entry | What it is | `suffix` |
|-|-|-|
| 45–47 | Plain pages | `:plain`, the default |
| 112f | A figure | `:tag(:figure)` |
| 112–14t, 112t–14t or 112t–114t | Tables on pages 112 to 114 | `:tag(:table)` |
| 46n | An unnumbered note | `:tag(:note)` |
| 46nn3–5 or 46n3–5 | Notes 3 to 5 on page 46 | `:notes(Notes { first: 3, last: 5 })` |
| 169–70n4 | Note 4, which runs over pages 169 to 170 | `:notes(Notes { first: 4, last: 4 })` |

```stet
import local/elide { Citation, Notes, Range }

fn main() {
  var citations = elide.read_citations("120, 113t, 46n3, 45")
  page = Range { first: 46, last: 46 }
  citations.push(Citation { pages: page, suffix: :notes(Notes { first: 4, last: 5 }) })
  Console.print(elide.write_citations(citations, :chicago))  // 45, 46nn3–5, 113t, 120
}
```

- Pages merge only if they have the same tag or none, and notes only if they're on exactly the same pages. So "45, 46n3, 47" stays as it is.
- Entries go by first page. On the same one, the order is plain, "f", "t", "n", and then numbered notes, by last page and then by first note.
- The full style writes a tag on both ends of a range, and the others only on the end. One note is written with "n", and a range of them with "nn".
- Note numbers have the dashes, endings, styles and faults of plain numbers.

## Compact lists
For superscript citations or a print command's pages, pass `spacing: :compact`, with any style and either dash. It turns "Fig. 5, 3, Table 2, 6; 9" into "Fig. 3,5,Table 2,6;9". Only the spaces between entries go, and the problems and their offsets are the same.

A list that would be misread with no spaces keeps some. In such a list, a comma between two entries keeps its space if it could mark thousands, or if either entry has a comma of its own. A semicolon never does.

| Spaced | Compact | Why |
|-|-|-|
| 5, 100 | 5, 100 | "5,100" may be one number, so it would be read as a problem. |
| 1, 3, 100 | 1,3,100 | The first comma can't mark thousands, so the line is read as a print dialog's. |
| 1, 3, 1,234 | 1,3, 1,234 | In "1,3,1,234", the problem "1,234" would be read as two pages. |

## Rarer rules
- **An entry with a problem can have a label too.** That's the longest run of a prefix's words that it begins with and that ends in a space. So the 4 of "Fig. 2a, 4" is a figure, as is that of "Fig. 3, passim, 4".
- **Such a label is *in doubt* if the word after it has no digit.** It may be cut short, as in "Exhibit C 1", or be no label at all, as in "et seq.". Each entry that it reaches is a problem too, with the fault `:ambiguous_label` unless it has another.
- **The lower-case words "and" and "or" can't be in a label.** So "and 7" is unreadable, and the label before it carries on.
- **One capital and a hyphen before digits is a prefix,** alone or after a label. So "C-3" and "I-5" are pages, though "I-V" is a range.
- **A byte order mark, U+FEFF, acts as a tab does.** It's white space, but makes an entry unreadable if it's inside a number or a prefix. Offsets count its three bytes.

NOTES.md has the finer points, such as just which commas are ambiguous and which words can be a prefix.

## Limits
Some lists are read one way, with no problem reported, though their writer may have meant another. These readings are intended.

| List | It's read as | And not as |
|-|-|-|
| 1000–999 | 1000 to 1999 | A backward range |
| 1,496–500,1,502 | A print dialog's 1, 496–500, 1 and 502 | 1496–1500 and 1502 |
| Fig. 3, 5 | Two figures | Figure 3 and plain page 5, which needs "Fig. 3; 5" |
| Fig.3, 5 | Fig.3 and plain 5, since a prefix with no space carries nothing on | Two figures |
| Fig. 3-4 | Figures 3 to 4 | Figure 4 of chapter 3 |
| vol. 1, 23 | Two volumes | Page 23 of volume 1 |
| 3, see 5, 9 | Plain 3, and then 5 and 9 under the label "see " | Three plain pages |
| Exhibit C, 4 | Exhibits 100, in Roman numerals, and 4 | A letter and a page |
| App. L–M | Appendixes 50 to 1000 | Two letters |
| 112f | A figure | 112 and the next page |
| 46nn3–5, 8 | Three notes and page 8, since tags and notes never carry on | Four notes |
| 46n3–47 | Notes 3 to 47 on page 46 | From note 3 on to page 47 |
| 5– on one line, and 9 on the next | 5 to 9, even with blank lines between | An unfinished range, and 9 |

Some text can't be read as it was meant:
- Take out headings and HTML entities first. "World War I, 45" is read as two pages under the label "World War ", and "321&ndash;28" is cut at its semicolon.
- A label isn't seen if it's in brackets, if it follows "and" or "or", or if the line is wrapped before its number. So in "Fig. 3, (Table 2), 4" and "Figs. 3, and Tables 2, 4", the 4 is a figure, and only the entry before it is reported.
- A no-break space or an invisible letter makes a different label, and a non-breaking hyphen can't end a prefix.
- Roman pages take no tags or notes, so "xiif" is unreadable, and "xiin3" has the prefix "xiin".
- Other spellings of tags and notes are unreadable, such as "200ff.", "112f.", "112T", "46 n. 3", "46nn3" and "46n3–47n4".
- A label has at most 200 bytes of UTF-8, with its spaces. An entry with a longer one is unreadable, and that label is in doubt whatever follows it. `Prefix.of` refuses one too. The rest of a prefix has no limit.

Your program has to allow for these:
- A `Range` has no place for a tag or notes, so `read` and `read_lossy` call an entry that has them unreadable.
- A compact list often keeps spaces, as "101, 105, 230" does, and nothing reports that. Quote it in a shell command.
- A result may read differently inside a longer text. One that ends in "9–" runs on to the next line, and the compact "1,3,100" is ambiguous once any comma in the text has a space after it.
- To move a range, build a new one. Changing one end at a time panics if `first` passes `last`.
- Each range has its own copy of its label, so an entry of two bytes can take several hundred. Limit the size of a list that comes from someone you don't trust.
- The styles' rules were written without the publishers' manuals at hand, and nothing checks them against those.

## What's proved, and what's tested
The proofs go by a separate description of the format: `found_in` in src/format.stet, and `means` in src/range_text.stet and src/citation_text.stet. So they're about how this package reads a list, and take the readings above as right. Another program may read it differently.

These are proved for every input:
- `restyle` never changes which pages a list covers or which notes it cites. No number moves to another sequence, label, tag or page.
- The text from `write` or `write_citations` reads back, and covers just what you gave it. So digits are dropped only when they can be recovered.
- An ending keeps the digits that changed, and only as many more as its style asks for. Roman numerals have their standard spelling.
- Entries come out in the order that this page gives, with nothing left that could merge. Labels, tags, notes and separators are written just where it says.
- `restyle` reports the same problems as `read_citations_lossy`. It keeps each as written, at the end, where it's still a problem, and has the same label if that's within the limit.
- All of that holds for a compact list too, which has the same entries in the same order. It keeps spaces between them only if it would be misread with none.
- Splitting a list leaves out only white space and separators, and never cuts a number such as 1,005. A line break after a dash or a comma ends neither a range nor a label.
- An entry's own label is the longest that it begins with. One of over 200 bytes makes it a problem, is carried to no other entry, and is in no `Prefix`.
- An entry has at most one meaning. `read_citations_lossy` gives each entry's meaning in the order written, or a problem at its offset if it has none or a label in doubt reaches it. `read_citations` fails just when there's a problem, and with the first one.
- `read_lossy` and `read` do the same, except that an entry with a tag or notes is a problem too.
- `restyle` never loops forever, and no text puts an index or a sum out of range in the package's own code.

Apart from the last, those are about calls that return. All assume the claims of Stet's standard library, and none covers time or memory.

These are only tested:
- **Which texts are valid prefixes or labels, and which characters are white space.** The proofs take those rules from the code. They show only that ASCII letters, or one ASCII capital and a hyphen, make a prefix, that "xii-" and its like don't, and that no prefix holds an ASCII digit, a separator, or a dash other than one last hyphen.
- **Which fault a problem gets,** and its message.
- **That you get the dash that you asked for.**
- **That an entry stays under a label that's too long** when the list is restyled.
- **That the rule for commas is a good one.** The description has the same rule as the code, so tests/commas.tests uses neither.
- **That the description is the format that this page gives.** The tests compare the package with a slow reader and writer that share no code with it (tests/model.tests). They also build lists whose meaning is known.
- **Speed,** on lists of 200,000 entries, as native code and as JavaScript (if node is installed). Time and memory grow in step with a list's size, though memory was only measured by hand.

Your own values are checked at run time. Building a `Citation`, `Notes`, `Range`, `Sequence` or `Prefix` that isn't valid, such as a range from 9 to 3, panics.

To check a change, run `stet prove --thorough`, and then `stet test --thorough --scripts`.
