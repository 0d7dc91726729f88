# Notes

## Open questions
- **Is "1998–02" backward, or does it reach 2002?** It's reported as ambiguous, like every shortened
  ending that doesn't come out above its start. Only an ending in full is called backward.
- **Is "and" a label?** By the rule for labels, any word before a space is one. So the 9 of "3, and 5, 9"
  is under "and ", and that of "3, see also, 9" is under "see ". Neither is merged with plain pages.
- **Can a combining mark follow a dot or a sign?** Only a mark that begins a word is refused. So "p.12"
  with U+FE0F before the 12 is still in a sequence of its own, with no problem. So is "A12" with one.

## Rules that must always hold
1. Restyling never changes which numbers my list covers, or the label that any of them is under. That
   goes for writing my own ranges too.
2. Digits are dropped only when the full ending can be recovered from the start of the range.
3. Numbers from different sequences are never merged into one range.
4. Ranges of one sequence that touch or overlap come back as one.
5. An entry that's backward, ambiguous or unreadable is pointed out, and never guessed at or lost.
   It's still a problem under the same label when the result is read again.

## Other rules
- Digits after a dash are a shortened ending whenever they're fewer than the start's, so "100–96" is
  100 to 196. An ending that repeats the prefix is whole, so "A12–A5" is backward.
- Two neighbors touch, so "4, 5" becomes "4–5". "4–4" becomes "4". Plain numbers start at 0.
- Blank entries are dropped, and a label carries on past them.
- An entry with a problem keeps a label of its own, even after an entry that has the same one.
- Only a line feed or a carriage return is a line break. Other Unicode breaks count as space.
- A line that's wrapped after a dash or a comma is one line, even across blank lines, and for the rule
  for commas too. An entry with a problem keeps the line breaks that it was written with.
- Roman numerals run from i to mmmcmxcix, in their standard spelling and all in one case. Each case is
  a sequence of its own. They take a prefix only if it ends in a space or a dot.
- Prefixes are compared exactly, so "A1", "a1", "A 1" and "A-1" are in four sequences.
- A prefix is words of letters, combining marks, dots, §, ¶ and #. It holds no digits, so "3.12" and
  "45n2" are unreadable. A word can't start with a dot or a combining mark, and a tab isn't a space
  there. A word before a space or a hyphen can't be a Roman numeral, or end in one after a dot, so
  "xii 15" is unreadable.
- A hyphen after a Roman numeral is a range's dash. So "A-3" is a page, but "C-3" mixes sequences.
- A comma between two ranges separates them, as in "1-5,100-120", if each dash has a digit right against
  both of its sides and the second range doesn't start with a zero.
- Any other comma between one to three digits and exactly three is ambiguous, unless its line is packed
  as in a print dialog. For this, a semicolon ends a line too. The line needs a comma that can't mark
  thousands, between a letter or digit and another entry, as in "1,3,100". No line is packed if the list
  has a comma with a space after it, or a number such as "1,005", whose second half couldn't be a page.
