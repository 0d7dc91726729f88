# elide
A Stet package that compresses and expands written references such as "321–28, 330, xii–xiv". It expands shortened endings, merges ranges that touch, keeps Roman, plain and prefixed sequences apart, and points out entries that are backward or ambiguous. It also handles an index's figures, tables and notes, as in "46nn3–5, 112f, 113t".

Add it to a project with `stet add DIR local/elide`, where DIR is this folder.

```stet
import local/elide { Range }

fn main() {
  restyled = elide.restyle("321-328, 329, xii–xiv, S101–S108, 9–3", :chicago)
  Console.print(restyled.text)  // 321–29, xii–xiv, S101–8, 9–3
  for problem in restyled.problems {
    Console.print("{problem}")  // "9–3": it ends before it starts
  }

  pages = [Range { first: 42, last: 44 }, Range { first: 45, last: 45 }]
  Console.print(elide.write(pages, :oxford, :hyphen))  // 42-5
}
```

The demo shows a list in every style: `stet run demo/main.stet -- "1496-1500, 114-118"`.

| Call | What it does |
|-|-|
| `restyle(text, style, dash, spacing)` | Returns the new `text` and its `problems`. An entry with a problem is kept as written, at the end and under the same label. |
| `read(text)` | Returns a `Range` for each entry, with its `sequence`, `first` and `last`. Fails on the first problem. |
| `read_lossy(text)` | Returns the `ranges` that could be read, and the `problems`. |
| `write(ranges, style, dash, spacing)` | Merges ranges and writes them. |
| `read_citations(text)` | Returns a `Citation` for each entry, with its `pages` and its tag or notes. Fails on the first problem. |
| `read_citations_lossy(text)` | Returns the `citations` that could be read, and the `problems`. |
| `write_citations(citations, style, dash, spacing)` | Merges citations and writes them. |

Each sequence's ranges come out in ascending order, and the sequences in the order that they first appear. `dash` is `:en_dash`, unless you pass `:hyphen`. `spacing` is `:spaced`, unless you pass `:compact`.

## Styles
A list in any style, or a mix of them, can be read without saying which.

| `:full` | `:two_digits` (MLA) | `:chicago` | `:oxford` | `:minimal` |
|-|-|-|-|-|
| 42–45 | 42–45 | 42–45 | 42–5 | 42–5 |
| 100–104 | 100–04 | 100–104 | 100–4 | 100–4 |
| 114–118 | 114–18 | 114–18 | 114–18 | 114–8 |
| 201–208 | 201–08 | 201–8 | 201–8 | 201–8 |
| S321–S328 | S321–28 | S321–28 | S321–8 | S321–8 |
| xii–xiv | xii–xiv | xii–xiv | xii–xiv | xii–xiv |

## Compact lists
For superscript citations or a print command's pages, pass `:compact` to `restyle`, `write` or `write_citations`. It works with every style and either dash.

```stet
import local/elide { Range }

fn main() {
  Console.print(elide.restyle("7, 1, 5-6, 3, 12", :full, :hyphen, :compact).text)  // 1,3,5-7,12

  restyled = elide.restyle("Fig. 5, 3, Table 2, 6; 9", :chicago, spacing: :compact)
  Console.print(restyled.text)  // Fig. 3,5,Table 2,6;9

  pages = [Range { first: 42, last: 45 }, Range { first: 50, last: 50 }]
  Console.print(elide.write(pages, :oxford, :hyphen, :compact))  // 42-5,50
}
```

Only the spaces between entries go. Those in a label, or inside an entry with a problem, stay. The problems and their offsets are the same as without the option.

**A list that would be misread with no spaces keeps some.** In such a list, a comma between two entries keeps its space if it could mark thousands, or if either entry has a comma of its own. So quote the text if you put it in a shell command.

| Ordinary | Compact | Why |
|-|-|-|
| 5, 100 | 5, 100 | "5,100" may be one number, so it would be read as a problem and not as pages. |
| 101, 105, 230 | 101, 105, 230 | The same goes for "101,105,230". |
| 1, 3, 100 | 1,3,100 | The first comma can't mark thousands, so the line is read as a print dialog's. |
| 1, 3, 1,234 | 1,3, 1,234 | In "1,3,1,234", the problem "1,234" would be read as two pages. |

## Figures, tables and notes
An Arabic page or range may have one tag, or else numbered notes, right after its last digit. A `Citation` has those `pages`, as a `Range`, and a `suffix`:

| Entry | What it is | `suffix` |
|-|-|-|
| 45–47 | Plain pages | `:plain`, the default |
| 112f | A figure | `:tag(:figure)` |
| 112–14t, 112t–14t or 112t–114t | Tables on pages 112 to 114 | `:tag(:table)` |
| 46n | An unnumbered note | `:tag(:note)` |
| 46nn3–5 or 46n3–5 | Notes 3 to 5 on page 46 | `:notes(Notes { first: 3, last: 5 })` |
| 169–70n4 | Note 4, which runs over pages 169 to 170 | `:notes(Notes { first: 4, last: 4 })` |

```stet
import local/elide { Citation, Notes, Range }

fn main() {
  var citations = elide.read_citations("120, 113t, 46n3, 45")
  page = Range { first: 46, last: 46 }
  citations.push(Citation { pages: page, suffix: :notes(Notes { first: 4, last: 5 }) })
  Console.print(elide.write_citations(citations, :chicago))  // 45, 46nn3–5, 113t, 120
}
```

- The full style writes a tag on both ends of a range, and the others only on the end. One note is written with "n", and a range of them with "nn".
- Note numbers have the dashes, endings, styles and faults of plain numbers. If the pages have a fault too, theirs is reported.
- Pages merge only if they have the same sequence, and the same tag or none. Notes merge only if they're on exactly the same pages. So "45, 46n3, 47" stays as it is.
- A sequence's entries go by first page. On the same one, the order is plain, "f", "t", "n", and then numbered notes, by last page and then by first note.

The limits are these:
- Tags and notes never carry on, so the 8 of "46nn3–5, 8" is a page.
- "112f" is a figure, and never "112 and the next page".
- Roman pages take neither, so "xiif" is unreadable, and "xiin3" has the prefix "xiin".
- Other spellings are unreadable, such as "200ff.", "112f.", "112T", "46 n. 3", "46nn3" and "46n3–47n4".
- A `Range` has no place for a tag or notes, so `read` and `read_lossy` call an entry that has them unreadable. `restyle` has the problems of `read_citations_lossy`.

## Lists and their problems
Commas, semicolons and line breaks separate entries, and a hyphen or a dash makes a range. A number may have a prefix, as in `A12`, `A-12`, `§ 12`, `Fig. S3` or `pp. xii`.

One capital letter and a hyphen, alone or after a label, is always a prefix for an Arabic number, so `C-3` and `I-5` are pages. The digits have to follow one plain hyphen directly. Any other dash after a Roman numeral makes a range, so `I-V` is one, and `i-5`, `XII-15`, `C–3`, `C- 3` and `App.C-3` mix sequences.

A line break that follows a dash or a comma, with only white space between, counts as a space. So pasted text may wrap there.

A byte order mark, U+FEFF, is white space wherever a tab is, and offsets count its three bytes. Like a tab, it makes an entry unreadable if it's inside a number or a prefix.

An entry's *label* is the longest run of a prefix's words that it begins with and that ends in a space, such as the "Fig. " of `Fig. S3`. A label carries on until the next label, a semicolon or a line break, so `Fig. 3, 5, Table 2, 6` is two figures and two tables. Labels are compared exactly. The lower-case words "and" and "or" can't stand before a space in a prefix, so `and 7` is unreadable, and the label before it carries on. A label after one of those words, as in `and Tables 2`, doesn't carry on.

A label is *in doubt* if it's the own label of an entry with a problem, and the word after it, up to any white space, holds no digit. It may be cut short, as in `Exhibit C 1`, or be no label at all, as in `et seq.`. Each entry that it reaches is a problem too, with the fault `:ambiguous_label` unless it has another. The doubt ends where the label does. The 4 is still a figure in both `Fig. 2a, 4` and `Fig. 3, passim, 4`. `Exhibit C, 4` has no problem at all, since C is a Roman numeral.

A label has at most 200 bytes of UTF-8, with its spaces. That goes for your own ranges too, so `Prefix.of` refuses a longer one. In a list, an entry with a longer label is unreadable, and that label is in doubt whatever follows it. The part of a prefix after its last space has no limit.

A list is written the same way. A range has its label in front only if the entry before it doesn't have that label, and the same goes for a label that was carried to an entry with a problem. An entry with no label gets "; " before it if it follows one with a label, and all others get ", ". A compact list leaves out those spaces.

A `Problem` has the `entry` as it was written, its byte `offset` in the text that you passed, and a `fault`:

| Fault | Example | Why |
|-|-|-|
| `:backward` | 328–321 | It ends before it starts. |
| `:ambiguous_ending` | 1998–02 | It may end at 1902 or 2002. |
| `:ambiguous_comma` | 1,234 | It may be one number or two. A space after the comma makes it two. |
| `:ambiguous_label` | The 4 of "Exhibit C 1, 4" | The label that reaches it is in doubt. |
| `:leading_zero` | 007 | The zeros may matter, and restyling would lose them. |
| `:mixed_sequences` | xii–15, 9t–12 or 9t–12f | It doesn't say where the Roman pages or the tables stop. |
| `:too_large` | 9223372036854775808 | It doesn't fit in an Int. |
| `:unreadable` | 12ff. | It isn't a number or a range. |

Some lists are read one way, with no problem reported, though their writer may have meant another. These readings are intended, and the proofs below take them as right. NOTES.md has the rules.

| List | It's read as | And not as |
|-|-|-|
| 1000–999 | 1000 to 1999 | A backward range |
| 1,496–500,1,502 | A print dialog's 1, 496–500, 1 and 502 | 1496–1500 and 1502 |
| Fig. 3, 5 | Two figures | Figure 3 and plain page 5, which needs "Fig. 3; 5" |
| Fig.3, 5 | Fig.3 and plain 5, since a prefix with no space carries nothing on | Two figures |
| 3, see 5, 9 | Plain 3, and then 5 and 9 under the label "see " | Three plain pages |
| Figs. 3, and Tables 2, 4 | Figures 3 and 4. Only "and Tables 2" is reported, as unreadable | Table 4 |
| 46n3–47 | Notes 3 to 47 on page 46 | From note 3 on to page 47 |
| 5– on one line, and 9 on the next | 5 to 9, since a line that ends in a dash always runs on, even past blank lines | An unfinished range, and 9 |
| App. L–M | Appendixes 50 to 1000 | Two letters |

## Other limits
- Take out headings and HTML entities first. "World War I, 45" is read as two pages under the label "World War ", and "321&ndash;28" is cut at its semicolon.
- Numbers in two parts are read as ranges or lists. "Fig. 3-4" is figures 3 to 4, and "vol. 1, 23" is two volumes.
- A label isn't seen if it's in brackets, or if the line is wrapped before its number. So the 4 of "Fig. 3, (Table 2), 4" is a figure, and isn't reported.
- A no-break space makes a different label from a plain space, and a non-breaking hyphen can't end a prefix.
- A result may read differently inside a longer text. One that ends in "9–" runs on to the next line, and the compact "1,3,100" is ambiguous once any comma in the text has a space after it.
- To move a range, build a new one. Changing one end at a time panics if `first` passes `last`.

## What's proved, and what's tested
The proofs go by a separate description of the format: `found_in` in src/list.stet, and `means` in src/range_text.stet and src/citation_text.stet. So they're about how this package reads a list. Its writer may have meant something else, as in the table above, and a print command or another program may read it differently.

Proved for every input, about writing:
- `restyle` never changes which pages a list covers, plainly or under a tag, or which notes it cites. No number moves to another sequence, label, tag or page.
- The text from `write` or `write_citations` reads back, and covers just what you gave it.
- Each entry that's written reads back the same, in every style. So digits are dropped only when they can be recovered.
- An ending keeps the digits that changed, and only as many more as its style asks for. Roman numerals have their standard spelling.
- Entries and sequences come out in the order that this page gives, with nothing left that could merge. Labels, tags, "n", "nn", commas and semicolons are written just where it says.
- `restyle` reports the same problems as `read_citations_lossy`. It keeps each of those entries as written, at the end, where it's still a problem, and has the same label if that's within the limit. That includes each entry that a label in doubt reaches.
- All of that holds for a compact list too, which has the same entries, in the same order, as the ordinary one. It keeps spaces between entries only if the list would be misread with none.

Proved for every input, about reading:
- Splitting a list leaves out nothing but spaces and separators. It never cuts a number such as 1,005, which has a zero after its comma.
- A line break after a dash or a comma ends neither a range nor a label. No valid prefix that an entry begins with, and that ends in a space, is longer than its own label.
- No `Prefix` has a label of over 200 bytes. An entry with such a label is a problem, and the label is carried to no other entry.
- An entry has at most one meaning. `read_citations_lossy` gives that meaning for each entry, or a problem if it has none or a label in doubt reaches it, in the order written. A problem's offset is where its entry starts.
- `read_citations` fails just when there's a problem, and with the first one.
- `read_lossy` and `read` do the same, except that an entry with a tag or notes is a problem too.

It's also proved that `restyle` never loops forever, and that no text puts an index or a sum out of range in the package's own code. The other proofs are about calls that return. All assume the claims of Stet's standard library, and none covers time or memory.

Only tested:
- **Which texts are valid prefixes,** and so which words can be a label, and that "and" and "or" can't. The proofs take that rule from the code. They show only that any run of ASCII letters is valid, as is one ASCII capital and a hyphen, alone or after a label, that no prefix holds an ASCII digit, a separator, or a dash other than one last hyphen, and that "xii-" and its like aren't prefixes. A test shows that no word begins with a combining mark.
- **Which characters are white space.** The proofs take that from the code too. Tests show that a byte order mark acts as a tab does.
- **That an entry stays under a label that's too long** when the list is restyled.
- **That you get the dash that you asked for.** The proofs show that a range reads back, whichever dash it has.
- **Which fault a problem gets,** and its message.
- **That the rule for commas is a good one.** The description has the same rule as the code. Tests that use neither show that a number such as 1,234 is pointed out whole if it has a line to itself, and that a list of ranges needs no spaces.
- **That the description is the format that this page gives.** The tests compare the package with a slow reader and writer that share no code with it (tests/model.tests), on jumbled lists, on short entries of digits, tags and dashes, and on each character up to U+30FF. They also build lists whose meaning is known, with every kind of dash, ending and separator, and with numbers up to the largest Int. Others check that each number and problem keeps a known label, that just the entries under a label in doubt are reported for it, that an index keeps its pages and notes, that a wrapped list reads as it does on one line, and that a compact list is the ordinary one with spaces left out.
- **Speed,** on lists of 200,000 entries, as native code and as JavaScript (if node is installed). Time and memory grow in step with a list's size, though memory was only measured by hand. Each range has its own copy of its label, so an entry of two bytes can take several hundred. Limit the size of a list that comes from someone you don't trust.

The styles' rules were written without the publishers' manuals at hand, and nothing checks them against those.

Checked at run time: building a `Citation`, `Notes`, `Range`, `Sequence` or `Prefix` that isn't valid, such as a range from 9 to 3, panics. So one that couldn't be written never reaches `write`.
