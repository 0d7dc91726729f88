# Notes

## Open questions
- **Which styles?** SPEC.md names none. The package has five that publishers use: full, two digits
  (MLA), Chicago, Oxford and minimal.
- **What becomes of a backward or ambiguous entry?** It's reported, and kept as written at the end of
  the list. Dropping it or mending it would change what the list covers.
- **Is "1998–02" backward, or does it reach 2002?** It's reported as ambiguous, like every shortened
  ending that doesn't come out above its start. Only an ending in full is called backward.

## Rules that must always hold
1. Restyling never changes which numbers my list covers.
2. Digits are dropped only when the full ending can be recovered from the start of the range.
3. Numbers from different sequences are never merged into one range.
4. Ranges of one sequence that touch or overlap come back as one.
5. An entry that's backward, ambiguous or unreadable is pointed out, and never guessed at or lost.
