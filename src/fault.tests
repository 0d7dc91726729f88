test "each fault has its own message" {
  (fault, words) = each(
    (Fault.backward, "ends before"),
    (Fault.ambiguous_ending, "shortened ending"),
    (Fault.ambiguous_comma, "thousands"),
    (Fault.ambiguous_label, "label"),
    (Fault.leading_zero, "zero"),
    (Fault.mixed_sequences, "sequence"),
    (Fault.too_large, "above 9223372036854775807"),
    (Fault.unreadable, "isn't a number"),
  )
  expect Fault.all.filter(other => "{other}".contains(words)) == [fault]
}
