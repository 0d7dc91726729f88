// Reads each entry of a list once, under the label that reaches it.

part proofs/reader

import ./citation { Citation }
import ./citation_text
import ./entry { Entry, Label }
import ./fault { Fault }
import ./format { Found, in_full }
import ./piece
import ./prefix
import ./range { Range }
import ./range_text
import ./scan

// What a list's entries are read as. A Range has no place for a tag or notes, so there an entry
// that has them is unreadable, and isn't taken for plain pages.
pub type Form = ranges | citations

// What a list's sound entries mean, and its other entries. Both are in the order written.
pub data Contents { citations: List<Citation>, rejected: List<Rejected> }

// An entry that has a problem, and where it starts in the list, in bytes.
pub data Rejected { entry: Entry, offset: Size, fault: Fault }

pub fn read(text: Str, form: Form) -> Contents {
  claim result.citations.size + result.rejected.size == format.entries(text).size
  claim are_meant(sound_entries(text, form), result.citations)
  claim if form is :ranges {
    every cited in result.citations { cited.suffix is :plain }
  }

  spec all = format.found_in(text)
  claim result.rejected.map(each => each.entry.found()) == problems_in(all, form)
  claim every at, each in result.rejected {
    each.entry.is_valid()
      and is_entry_at(text, problem_places(all, form)[at], each.entry.text, each.offset)
  }

  pieces = piece.split(text)
  proof format.pieces_are_found(text, text.size, pieces)
  var citations = List<Citation>(), rejected = List<Rejected>(), label = Label.absent
  for at, source in pieces {
    invariant label.comes_from(format.label_owner(pieces[..at]))
    invariant are_meant(in_full(sound_in(all[..at], form)), citations)
    invariant rejected.map(each => each.entry.found()) == problems_in(all[..at], form)
    invariant every i, each in rejected {
      each.entry.is_valid()
        and is_entry_at(text, problem_places(all[..at], form)[i], each.entry.text, each.offset)
    }

    next = Entry.of_piece(source, label)
    prove next.found() == all[at]
    var has_problem = false
    citations.push(read_entry(next, form)) catch reason {
      rejected.push(Rejected { entry: next, offset: source.offset, fault: reason })
      has_problem = true
    }

    proof label_doubt_is_the_same_in_each_form(next.text, form)
    label = next.label_after(has_problem)
  }

  Contents { citations, rejected }
}

fn read_entry(next: Entry, form: Form) -> Citation fails Fault {
  claim succeeds == is_sound(next.found(), form)
  claim if succeeds { citation_text.means_only(next.found().in_full(), result) }
  claim if succeeds and form is :ranges { result.suffix is :plain }

  // Most entries have no label carried to them, and needn't be copied.
  cited = if next.carried().is_empty() {
    read_as(form, next.text)
  } else {
    read_as(form, next.carried() + next.text)
  }

  // This comes last, so that an entry keeps any fault of its own.
  if next.label.is_in_doubt() { fail :ambiguous_label }
  cited
}

fn read_as(form: Form, text: Str) -> Citation fails Fault {
  claim succeeds == has_meaning(text, form)
  claim if succeeds { citation_text.means_only(text, result) } by {
    if form is :ranges { citation_text.range_is_plain(text, result.pages) }
  }

  claim if succeeds and form is :ranges { result.suffix is :plain }

  match form {
    :ranges => Citation { pages: range_text.read(text) }
    :citations => citation_text.read(text)
  }
}

pub spec fn has_meaning(text: [u8], form: Form) -> Bool {
  match form {
    :ranges => any range: Range { range_text.means(text, range) }
    :citations => citation_text.has_meaning(text)
  }
}

pub spec fn is_sound(found: Found, form: Form) -> Bool {
  has_meaning(found.in_full(), form) and not found.is_in_doubt
}

spec fn sound_in(all: [Found], form: Form) -> [Found] { all.filter(found => is_sound(found, form)) }

pub spec fn problems_in(all: [Found], form: Form) -> [Found] {
  all.filter(found => not is_sound(found, form))
}

pub spec fn sound_entries(text: [u8], form: Form) -> [[u8]] {
  in_full(sound_in(format.found_in(text), form))
}

pub spec fn problem_entries(text: [u8], form: Form) -> [[u8]] {
  in_full(problems_in(format.found_in(text), form))
}

// Where each entry that isn't sound comes among them all.
pub spec fn problem_places(all: [Found], form: Form) -> [Int] {
  decreases all.size

  claim result.size == problems_in(all, form).size
    and every place in result { 0 <= place < all.size }

  last = all.last() else return []
  before = problem_places(all[..all.size - 1], form)
  if is_sound(last, form) { before } else { before + [all.size - 1] }
}

// Whether the entry that has this place among a list's entries has this text and offset.
pub spec fn is_entry_at(text: Str, place: Int, written: [u8], offset: Int) -> Bool {
  format.found_in(text).get(place) is some(found)
    and found.text == written
    and piece.split(text).get(place) is some(own)
    and own.offset == offset
    and appears_at(text, written, offset)
    and piece.stays_whole(written)
}

pub spec fn are_meant(entries: [[u8]], citations: [Citation]) -> Bool {
  entries.size == citations.size
    and every at, meant in citations { citation_text.means_only(entries[at], meant) }
}
