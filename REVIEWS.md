# Reviews

## 2027-01-08, at b59c996
**No bug found.**

### What was tried
- 100,000 lists built from a known answer, with labels, prefixes, Roman pages, tags, notes, shortened
  endings, odd dashes and wrapped lines. Each came back as expected, and its compact form read back the same.
- About 200 lists by hand: the edges of the rules for commas, labels, tags and endings, the largest Int,
  index headings, brackets, prose, and invisible or non-Latin characters. All followed README.md and NOTES.md.
- A million entries that were random, all tied, all notes or all problems, and entries of megabytes. Each
  took at most 1.2 s and 250 MB, spaced or compact.
- README.md's three examples, from another project that added the package. They print what they say.

### For the owner to decide
Each of these follows README.md or NOTES.md, but could hurt a user. The worst are first.

1. **A compact list often keeps its spaces, and nothing tells the caller.** The ticket asks for none, but
   "101, 105, 230" and "321–28, 330" come back unchanged. Of 10,000 lists of five random pages from a
   400-page book, 64% kept a space. So a caller who needs none still has to strip them. This is the open
   question in NOTES.md.
2. **Thousands are cut up in a list with no spaces, and no problem is reported.** "1,200–1,300,1,400" gives
   "1, 200–201, 300, 400", though "1,200–1,300" alone is reported as ambiguous.
3. **A slip can pass for a shortened ending.** "1000–999" gives "1000–1999", and "100–96" gives "100–196",
   with no problem reported. The shorter styles do write those ranges so, but a writer of full numbers
   has made a backward range.
4. **Numbers in two parts are merged as if they had one,** with no problem reported. "Fig. 3-4, 3-5, 3-12"
   (chapter and figure) gives "Fig. 3–12". "vol. 1, 23–25, vol. 2, 26" gives "vol. 1–2, 23–26".
5. **After a label that can't be read, numbers go to the wrong label.** "Figs. 3, and Tables 2, 4" gives
   "Figs. 3–4, and Tables 2", and "Fig. 3, (Table 2), 4" gives "Fig. 3–4, (Table 2)". If the line is
   wrapped after "Table", "Fig. 3, Table 2, 4" gives "Fig. 3; 2, 4, Fig. Table". The entry with the label
   is reported, but the numbers that moved aren't. The owner has already accepted the case of "and".
6. **A very long label is costly.** One of 4,000 words, carried to 20,000 entries, is only 154 KB, but took
   18 s and 1.2 GB. This matters only for lists from strangers.
