// One entry of a list, and how a label carries on from one entry to the next.

import ./citation_text
import ./format { Found, as_carried, has_label_in_doubt, lifted }
import ./piece { Piece, stays_whole }
import ./prefix { label_of, max_label_size }
import ./range_text { is_bare }
import ./scan { is_white, word_has_digit }

// An entry as it stands in a list, whether that's being read or written.
pub data Entry { text: Str, label: Label }

// The label that an entry is under.
pub type Label =
  | absent
  | own(Str)       // Its text begins with this one, which may be too long.
  | carried(Str)   // This one carries on to it from an earlier entry.
  | in_doubt(Str)  // So does this one, but it may not be what the writer meant.
  | too_long       // The one that reaches it is too long to be carried, and so is in doubt.

// `previous` is what carries on from the entry before.
pub fn Entry.of_piece(next: Piece, previous: Label) -> Entry {
  proved require stays_whole(next.text), previous.can_carry_on()

  claim result.is_valid() and result.text == next.text
  claim if label_of(next.text) == [] {
    result.label == if next.starts_line { Label.absent } else { previous }
  }

  (own, _) = prefix.cut_after_label(next.text)
  if not own.is_empty() { return Entry { text: next.text, label: :own(own) } }
  Entry { text: next.text, label: if next.starts_line { :absent } else { previous } }
}

// Takes the label off a citation's text, so that it's only written where it's needed.
fn Entry.lift_label(text: Str) -> Entry {
  proved require is_bare(text), label_of(text).size <= max_label_size

  claim result.is_valid() and result.found() == lifted(text)
  claim result.found().in_full() == text and label_of(result.text) == []

  (own, rest) = prefix.cut_after_label(text)
  Entry { text: rest, label: if own.is_empty() { :absent } else { :carried(own) } }
}

// Makes an entry of each written citation.
pub fn lift_labels(texts: [Text]) -> List<Entry> {
  proved require every text in texts { is_bare(text) and label_of(text).size <= max_label_size }

  claim result.size == texts.size and every at, each in result {
    each.is_valid() and each.found() == lifted(texts[at]) and each.found().in_full() == texts[at]
  }

  texts.map(text => Entry.lift_label(text))
}

// Returns what carries on to the next entry. With no number right after it, the label of an entry
// that has a problem may be cut short, as in "Exhibit C 1", or be no label at all, as in "et seq.".
pub fn Entry.label_after(self, has_problem: Bool) -> Label {
  proved require @is_valid()
  proved require if @label is :own(own) and not word_has_digit(@text, own.size) {
    has_problem != citation_text.has_meaning(@text)
  }

  claim if @label is :own(_) { result.comes_from(@text) } else { result == @label }

  :own(own) = @label else return @label
  proof format.long_label_is_in_doubt(@text)
  if own.size > max_label_size { return :too_long }
  if not has_problem { return :carried(own) }
  proof scan.cut_keeps_chars(@text, own.size)
  (word, _) = scan.split_prefix_where(@text[own.size..], c => not is_white(c))
  if word.bytes.any(byte => byte.is_digit()) { :carried(own) } else { :in_doubt(own) }
}

// What has to go in front of an entry's text for it to stand alone.
pub fn Entry.carried(self) -> Str {
  if @label is :own(_) { "" } else { @label.text() }
}

// A label that's too long keeps no text, so that the work for an entry can't grow with the size of
// an earlier one.
pub fn Label.text(self) -> Str {
  match self {
    :own(text) | :carried(text) | :in_doubt(text) => text
    :absent | :too_long => ""
  }
}

pub fn Label.is_in_doubt(self) -> Bool { self is :in_doubt(_) | :too_long }

// Whether this is what carries on from an entry with this text, or is absent if that has no label.
pub spec fn Label.comes_from(self, owner: [u8]) -> Bool {
  @can_carry_on()
    and @text() == as_carried(label_of(owner))
    and @is_in_doubt() == has_label_in_doubt(owner)
}

pub spec fn Label.can_carry_on(self) -> Bool {
  match self {
    :absent | :too_long => true
    :own(_) => false
    :carried(text) | :in_doubt(text) => prefix.is_label(text) and 0 < text.size <= max_label_size
  }
}

// Whether a list can have this entry, and its label is of the kind that its text calls for.
pub spec fn Entry.is_valid(self) -> Bool {
  @found().is_valid()
    and if @label is :own(own) {
      own != "" and own == label_of(@text) and prefix.is_label(own) and @text.starts_with(own)
    } else {
      label_of(@text) == [] and @label.can_carry_on()
    }
}

pub spec fn Entry.found(self) -> Found {
  Found { carried: @carried().bytes, text: @text.bytes, is_in_doubt: @label.is_in_doubt() }
}

pub spec fn as_found(entries: [Entry]) -> [Found] { entries.map(each => each.found()) }
