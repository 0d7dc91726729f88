# Notes

## Rules that must always hold
1. Restyling never changes which pages my list covers plainly, which it covers under each tag, which
   notes it cites on which pages, or the label that any of them is under. That goes for writing my own
   ranges and entries too.
2. Digits are dropped only when the full ending can be recovered from the start of the range.
3. Numbers from different sequences are never merged into one range. Nor are pages with different tags,
   or with and without one, or notes that aren't on exactly the same pages.
4. Each sequence comes back with nothing left in it that could merge, and in order of first page. On one
   first page the order is plain, "f", "t", "n", and then numbered notes, by last page and first note.
5. An entry that's backward, ambiguous or unreadable, or that a label in doubt reaches, is reported and
   kept as written. It's never guessed at, merged or lost. It's still a problem under the same label when
   the result is read again, spaced or compact.
6. A list is compact only if I ask. It then has the same entries, in the same order, as the spaced one.

## Other rules
- Digits after a dash are a shortened ending whenever they're fewer than the start's, so "100–96" is
  100 to 196. An ending that repeats the prefix is whole, so "A12–A5" is backward. A shortened ending
  that doesn't come out above its start is ambiguous, and never backward.
- Two neighbors touch, so "4, 5" becomes "4–5". "4–4" becomes "4". Plain numbers start at 0.
- Blank entries are dropped, and a label carries on past them.
- An entry with a problem keeps a label of its own, even after an entry that has the same one.
- Only 0 to 9 count as digits in the word after a label. That word is empty if other white space, such as
  a tab, follows the label's spaces.
- An entry that a label of over 200 bytes would reach is read without it, to find any fault of its own.
- Only a line feed or a carriage return is a line break. Other Unicode breaks count as space.
- A line that's wrapped after a dash or a comma is one line, even across blank lines, and for the rule
  for commas too. An entry with a problem keeps the line breaks that it was written with.
- Roman numerals run from i to mmmcmxcix, in their standard spelling and all in one case. Each case is
  a sequence of its own. They take a prefix only if it ends in a space or a dot.
- Prefixes are compared exactly, so "A1", "a1", "A 1" and "A-1" are in four sequences.
- A prefix is words of letters, combining marks, dots, §, ¶ and #. It holds no digits, so "3.12" and
  "45a2" are unreadable. A word can't start with a dot or a combining mark, and a tab isn't a space
  there. A word before a space or a hyphen can't be a Roman numeral, or end in one after a dot, so
  "xii 15" is unreadable. The exception is a word of one capital before a hyphen, as in "C-3".
- Only the whole words "and" and "or" are refused before a space. "And 7", "and7", "and-7" and
  "Fig.and 7" all have valid prefixes.
- A range whose tags don't agree mixes sequences, even if it's also backward or has an ambiguous ending.
  A number that's unreadable, too large or starts with a zero is reported first. "46t–47n4" has a tag only
  on its start.
- Notes begin at an "n" or "nn" between two digits. They start at 0, and "46nn3–3" becomes "46n3". They
  have no prefix or Roman numerals, so "46n3–n5" and "46nn3–v" are unreadable.
- An entry with a comma that may mark thousands gets that fault, whatever is wrong with its pages, and even
  if its label is too long.
- A comma between two ranges separates them, as in "1-5,100-120", if each dash has a digit right against
  both of its sides and the second range doesn't start with a zero.
- Any other comma between one to three digits and exactly three is ambiguous, unless its line is packed
  as in a print dialog. For this, a semicolon ends a line too. The line needs a comma that can't mark
  thousands, between a letter or digit and another entry, as in "1,3,100". No line is packed if the list
  has a comma with a space after it, or a number such as "1,005", whose second half couldn't be a page.
- A compact list keeps no space between entries unless it would then be read as other entries. If it
  would, a comma between two entries keeps its space if it could mark thousands, or if either entry has a
  comma of its own. A semicolon never keeps its space.
