part of format

// What `last_labeled` gives for a piece that follows these on the same line.
pub spec fn label_owner(pieces: [Piece]) -> [u8] {
  opaque

  decreases pieces.size

  last = pieces.last() else return []
  if label_of(last.text) != [] { return last.text.bytes }
  if last.starts_line { [] } else { label_owner(pieces[..pieces.size - 1]) }
}

// A list's pieces are enough to tell which label reaches each entry.
pub proof fn pieces_are_found(list: [u8], end: Int, pieces: [Piece]) {
  require -1 <= end <= list.size, piece.are_pieces_before(list, end, pieces)
  decreases end + 1

  spec all = found_before(list, end)
  claim all.size == pieces.size and every at, next in pieces {
    all[at] == found_after(if next.starts_line { [] } else { label_owner(pieces[..at]) }, next.text)
  }

  claim if end < list.size {
    last_labeled(list, end + 1)
      == if piece.is_first_on_line(list, end + 1) { [] } else { label_owner(pieces) }
  }

  if end >= 0 {
    spec start = piece_start(list, end)
    pieces_are_found(list, start - 1, pieces[..pieces.size - inked(list, start, end).size])
  }
}

pub proof fn label_doubt_is_unbroken(list: [u8]) {
  claim is_label_doubt_unbroken(found_in(list))

  label_doubt_is_unbroken_before(list, list.size)
}

proof fn label_doubt_is_unbroken_before(list: [u8], end: Int) {
  require -1 <= end <= list.size
  decreases end + 1

  spec all = found_before(list, end)
  claim is_label_doubt_unbroken(all)
  claim if end < list.size and has_label_in_doubt(last_labeled(list, end + 1)) {
    all.last() is some(last)
      and last.leaves_label_in_doubt()
      and as_carried(last.label()) == as_carried(label_of(last_labeled(list, end + 1)))
  }

  if end >= 0 {
    label_doubt_is_unbroken_before(list, piece_start(list, end) - 1)
  }
}

// No entry is in doubt until there has been one with no meaning.
pub proof fn label_doubt_needs_a_problem(all: [Found], end: Int) {
  require is_label_doubt_unbroken(all), 0 <= end <= all.size
  require every at in 0..end { citation_text.has_meaning(all[at].in_full()) }
  decreases end

  claim every at in 0..end { not all[at].is_in_doubt }

  if end > 0 { label_doubt_needs_a_problem(all, end - 1) }
}

pub proof fn long_label_is_in_doubt(text: [u8]) {
  claim if label_of(text).size > max_label_size { has_label_in_doubt(text) }

  prove every cited: citation.Citation {
    if citation_text.means(text, cited) { label_of(text).size <= max_label_size }
  } by {
    if citation_text.means(text, cited) { citation_text.label_is_in_prefix(text, cited) }
  }
}
