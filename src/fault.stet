// Why an entry is a problem. In each case, a guess could change what the list covers.
pub type Fault =
  | backward          // 328–321
  | ambiguous_ending  // 1998–02, which may end at 1902 or 2002.
  | ambiguous_comma   // 1,234, which may be one number or two.
  | ambiguous_label   // The 4 of "Exhibit C 1, 4", which may be under "Exhibit " or "Exhibit C ".
  | leading_zero      // 007, which may be 7 or a name whose zeros matter.
  | mixed_sequences   // xii–15, which doesn't say where the Roman pages stop.
  | too_large         // A number that doesn't fit in an Int.
  | unreadable        // 12ff.

pub Fault is Shown {
  fn text(self) -> Text {
    match self {
      :backward => "it ends before it starts"
      :ambiguous_ending => "its shortened ending doesn't come after its start, so it's ambiguous"
      :ambiguous_comma => "its comma may mark thousands or separate two entries"
      :ambiguous_label => "its label comes from an entry with a problem, so it's ambiguous"
      :leading_zero => "it has a number that starts with a zero, which restyling would lose"
      :mixed_sequences => "it starts in one numbering sequence and ends in another"
      :too_large => "it has a number above {Int.max_value()}"
      :unreadable => "it isn't a number or a range"
    }
  }
}
