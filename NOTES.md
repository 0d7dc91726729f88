# Notes

## Rules that must always hold
1. Restyling never changes which pages my list covers plainly, which it covers under each tag, which
   notes it cites on which pages, or the label that any of them is under. That goes for writing my own
   ranges and entries too.
2. Digits are dropped only when the full ending can be recovered from the start of the range.
3. Numbers from different sequences are never merged into one range. Nor are pages with different tags,
   or with and without one, or notes that aren't on exactly the same pages.
4. Each sequence comes back with nothing left in it that could merge, and in order of first page. On one
   first page the order is plain, "f", "t", "n", and then numbered notes, by last page and first note.
5. An entry that's backward, ambiguous or unreadable, or that a label in doubt reaches, is reported and
   kept as written. It's never guessed at, merged or lost. It's still a problem under the same label when
   the result is read again, spaced or compact.
6. A list is compact only if I ask. It then has the same entries, in the same order, as the spaced one.

## Other rules

### Numbers and ranges
- Digits after a dash are a shortened ending whenever they're fewer than the start's. An ending that repeats
  the prefix is whole, so "A12–A5" is backward. A shortened ending that doesn't come out above its start is
  ambiguous, and never backward.
- Plain numbers and notes start at 0. "4–4" becomes "4", and "46nn3–3" becomes "46n3".
- Roman numerals run from i to mmmcmxcix, in their standard spelling and all in one case. They take a prefix
  only if it ends in a space or a dot.

### Lines and commas
- Blank entries are dropped, and a label carries on past them.
- Only a line feed or a carriage return is a line break. Other Unicode breaks count as white space.
- A comma between two ranges separates them, as in "1-5,100-120", if each dash has a digit right against
  both of its sides and the second range doesn't start with a zero.
- Any other comma between one to three digits and exactly three is ambiguous, unless its line is packed
  as in a print dialog. For this, a semicolon ends a line too, and a wrapped line is one line. The line needs
  a comma that can't mark thousands, between a letter or digit and another entry, as in "1,3,100". No line
  is packed if the list has a comma with white space after it, or a number such as "1,005", whose second
  half couldn't be a page.

### Prefixes and labels
- A prefix is words of letters, combining marks, dots, §, ¶ and #. It holds no digits, so "3.12" and
  "45a2" are unreadable. A word can't start with a dot or a combining mark. A word before a space or a
  hyphen can't be a Roman numeral, or end in one after a dot, so "xii 15" is unreadable.
- "C-3" is the exception, and needs a word of one capital, one plain hyphen and then a digit. Any other dash
  after a Roman numeral makes a range, so "i-5", "XII-15", "C–3", "C- 3" and "App.C-3" mix sequences.
- Only the whole words "and" and "or" are refused before a space. "And 7", "and7", "and-7" and
  "Fig.and 7" all have valid prefixes.
- The word after a label runs up to any white space, so it's empty if a tab follows the label's spaces.
  Only 0 to 9 count as digits in it.

### Which fault an entry gets
- An entry with an ambiguous comma gets that fault, whatever is wrong with its pages, and even if its label
  is too long.
- An entry that a label of over 200 bytes would reach is read without it, to find any fault of its own.
- A range whose tags don't agree mixes sequences, even if it's also backward or has an ambiguous ending.
  A number that's unreadable, too large or starts with a zero is reported first. "46t–47n4" has a tag only
  on its start.
- Notes begin at an "n" or "nn" between two digits. They have no prefix or Roman numerals, so "46n3–n5" and
  "46nn3–v" are unreadable. If both the pages and the notes have a fault, that of the pages is reported.
