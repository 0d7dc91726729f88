# Reviews

## 2027-01-08, at b59c996
**No bug found.**

### What was tried
- 100,000 lists built from a known answer, with labels, prefixes, Roman pages, tags, notes, shortened
  endings, odd dashes and wrapped lines. Each came back as expected, and its compact form read back the same.
- About 200 lists by hand: the edges of the rules for commas, labels, tags and endings, the largest Int,
  index headings, brackets, prose, and invisible or non-Latin characters. All followed README.md and NOTES.md.
- A million entries that were random, all tied, all notes or all problems, and entries of megabytes. Each
  took at most 1.2 s and 250 MB, spaced or compact.
- README.md's three examples, from another project that added the package. They print what they say.

### For the owner to decide
Each of these follows README.md or NOTES.md, but could hurt a user. The worst are first.

1. **A compact list often keeps its spaces, and nothing tells the caller.** The ticket asks for none, but
   "101, 105, 230" and "321–28, 330" come back unchanged. Of 10,000 lists of five random pages from a
   400-page book, 64% kept a space. So a caller who needs none still has to strip them. This is the open
   question in NOTES.md.
2. **Thousands are cut up in a list with no spaces, and no problem is reported.** "1,200–1,300,1,400" gives
   "1, 200–201, 300, 400", though "1,200–1,300" alone is reported as ambiguous.
3. **A slip can pass for a shortened ending.** "1000–999" gives "1000–1999", and "100–96" gives "100–196",
   with no problem reported. The shorter styles do write those ranges so, but a writer of full numbers
   has made a backward range.
4. **Numbers in two parts are merged as if they had one,** with no problem reported. "Fig. 3-4, 3-5, 3-12"
   (chapter and figure) gives "Fig. 3–12". "vol. 1, 23–25, vol. 2, 26" gives "vol. 1–2, 23–26".
5. **After a label that can't be read, numbers go to the wrong label.** "Figs. 3, and Tables 2, 4" gives
   "Figs. 3–4, and Tables 2", and "Fig. 3, (Table 2), 4" gives "Fig. 3–4, (Table 2)". If the line is
   wrapped after "Table", "Fig. 3, Table 2, 4" gives "Fig. 3; 2, 4, Fig. Table". The entry with the label
   is reported, but the numbers that moved aren't. The owner has already accepted the case of "and".
6. **A very long label is costly.** One of 4,000 words, carried to 20,000 entries, is only 154 KB, but took
   18 s and 1.2 GB. This matters only for lists from strangers.

## 2027-01-08, a second review, at a997786
**One bug, of speed, and only in JavaScript.** No wrong answer was found.

### The bug
**Built as JavaScript, a long compact list takes quadratic time if it has to keep a space.**

- **Input:** the 200,000 odd numbers "1, 3, 5, …, 399999", and then ", 1,234". That's 1.5 MB, and the size
  at which README.md says that speed is tested. Another project adds the package, and has an `export fn`
  that returns `elide.restyle(text, :chicago, spacing: :compact).text`. Build that with
  `stet release FILE --lib js -o DIR`, and call it from node 22.
- **The right answer:** the list in about a second. The same build takes 0.8 s for it spaced, and 0.9 s
  for it compact without the last entry. Native and Wasm builds take 0.1 s.
- **What it did:** it took 83 s. The text was right wherever it was compared.

| Entries | Spaced | Compact |
|-|-|-|
| 20,000 | 0.1 s | 0.2 s |
| 50,000 | 0.2 s | 5 s |
| 100,000 | 0.4 s | 22 s |
| 200,000 | 0.8 s | 83 s |

The list needs no problem for this: "Fig. 5, 100; " and then 80,000 plain pages took 14 s. And 320,000
entries of "Fig. 1,234–9" were stopped after five minutes. A list the size of a book's index isn't affected.

### What was tried
- 40,000 jumbled lists, in every style and with both dashes. Spaced, each gave the same text and problems
  as the package did before compact lists (1a2ef45). Spaced or compact, a second restyling changed
  nothing and found the same faults, and going on to the full style gave what going straight there does.
- The same lists in JavaScript and Wasm builds, under three sets of options. They matched the native build.
- 30 shapes of list, with 100,000 and 400,000 entries or pieces, in a native build: many sequences, nested
  notes, huge numbers, and long runs of separators, dashes or spaces. None took over 1.4 s.
- A caller that edits the values that it read, in 29 ways. No invalid value reached `write`.
- A caller's `stet test`, `stet prove deps` and `stet release`, with the package added. All passed.
- About 170 lists by hand: legal and Bible references, figure panels, years, print options, HTML and TeX,
  CJK punctuation, and one list inside another. All followed README.md and NOTES.md.

### For the owner to decide
These are beside the six above. Each follows README.md or NOTES.md, but could hurt a user. The worst are first.

1. **A heading that ends in a Roman numeral becomes a page and a label,** with no problem reported.
   "World War I, 45, 46, World War II, 47" gives "World War I–II, 45–47". A caller has to take headings off.
2. **A label that ends in a Roman numeral is cut short, and the rest carries on.** So it works for exhibits
   A and B, but not for C, D or I. "Exhibit B 1, 3, Exhibit C 1, 4" gives
   "Exhibit B 1, 3, Exhibit 4, Exhibit C 1". "Exhibit C 1" is reported, but the 4 isn't.
3. **Labels that look the same can differ.** "Fig. 3, Fig. 4" isn't merged if one has a no-break space, as
   pasted text often does, and nothing says why. The invisible letter U+3164 makes a sequence of its own too.
4. **A file's byte order mark spoils its first entry.** With U+FEFF in front, "Fig. 3, 5; 4" gives "4–5" and
   then "Fig. 3". That entry is reported as unreadable, though it looks right, and figure 5 is now a page.
5. **A result may read differently inside a longer text.** "9–, 12" gives "12, 9–". If that's saved with
   "15" on the next line, the two lines read as 9–15, with no problem reported. And the compact "1,3,100"
   has the ambiguous entry "3,100" once any other line has a comma and a space.
6. **An HTML entity is cut at its semicolon.** "321&ndash;28" gives "28, 321&ndash". The second entry is
   reported, but page 28 was never cited.
7. **Moving a range one end at a time can panic.** For 3–9, `range.first += 10` panics before `last` can
   follow. A caller has to build a new `Range`, and README.md doesn't say so.
