// What an index points to: pages, or the figures, tables or notes on them. And how they merge.

import ./ending { Number }
import ./range { Range }
import ./sequence { Sequence }

pub table Tag | letter: Str {
  figure      | "f"
  table       | "t"
  note        | "n"  // One that has no number.
}

// The notes from `first` to `last`, including both. They're equal for one note.
pub data Notes { first: Number, last: Number } where first <= last

pub type Suffix = plain | tag(Tag) | notes(Notes)

// A Roman page takes no suffix, which would run into its letters.
pub data Citation { pages: Range, suffix: Suffix = :plain }
  where suffix is :plain or pages.sequence.numerals is :arabic

// Notes are numbered as plain pages are.
pub fn Notes.numbers(self) -> Range { Range { first: @first, last: @last } }

pub fn without_suffixes(ranges: [Range]) -> List<Citation> {
  claim result.size == ranges.size
  claim every at, pages in ranges { result[at] == Citation { pages } }

  ranges.map(pages => Citation { pages })
}

// One thing that a list can cover: a page, plainly or under a tag, or a note on just these pages.
pub spec type Target = page(Sequence, Int) | tagged(Sequence, Int, Tag) | note(Range, Int)

pub spec fn Citation.covers(self, target: Target) -> Bool {
  Range { sequence, first, last } = @pages
  match target {
    :page(own, page) => @suffix is :plain and own == sequence and first <= page <= last
    :tagged(own, page, tag) => @suffix == :tag(tag) and own == sequence and first <= page <= last
    :note(pages, note) =>
      @suffix is :notes(notes) and pages == @pages and notes.first <= note <= notes.last
  }
}

pub spec fn covers(citations: [Citation], target: Target) -> Bool {
  any cited in citations { cited.covers(target) }
}

pub spec fn cover_the_same(these: [Citation], those: [Citation]) -> Bool {
  every target: Target { covers(these, target) == covers(those, target) }
}

// Whether no two citations could merge.
pub spec fn are_apart(citations: [Citation]) -> Bool {
  every j in 0..citations.size {
    every i in 0..j { not could_merge(citations[i], citations[j]) }
  }
}

spec fn could_merge(a: Citation, b: Citation) -> Bool {
  if a.suffix is :notes(these) and b.suffix is :notes(those) {
    return a.pages == b.pages and these.first <= those.last + 1 and those.first <= these.last + 1
  }

  a.pages.sequence == b.pages.sequence
    and a.suffix == b.suffix
    and a.pages.first <= b.pages.last + 1
    and b.pages.first <= a.pages.last + 1
}

// Whether each sequence's citations are in an index's order.
pub spec fn ascend(citations: [Citation]) -> Bool {
  every j in 0..citations.size {
    every i in 0..j {
      if citations[i].pages.sequence == citations[j].pages.sequence {
        precedes(citations[i], citations[j])
      }
    }
  }
}

spec fn precedes(a: Citation, b: Citation) -> Bool {
  if a.pages.first != b.pages.first { return a.pages.first < b.pages.first }
  match a.suffix {
    :plain => b.suffix is not :plain
    :tag(:figure) => b.suffix is :tag(:table) | :tag(:note) | :notes(_)
    :tag(:table) => b.suffix is :tag(:note) | :notes(_)
    :tag(:note) => b.suffix is :notes(_)
    :notes(these) => b.suffix is :notes(those)
      and (a.pages.last < b.pages.last
        or (a.pages.last == b.pages.last and these.first < those.first))
  }
}

// Whether each sequence's citations are side by side, and the sequences are in the order that they
// first appear in `given`.
pub spec fn keep_the_order(citations: [Citation], given: [Citation]) -> Bool {
  every j in 0..citations.size {
    every i in 0..j {
      first_place(given, citations[i].pages.sequence)
        <= first_place(given, citations[j].pages.sequence)
    }
  }
}

spec fn first_place(citations: [Citation], sequence: Sequence) -> Int {
  citations.find_where(cited => cited.pages.sequence == sequence) else citations.size
}

// Joins the pages or notes of each sequence that touch or overlap, and sorts them. The sequences
// keep the order in which they first appear.
pub fn merge(citations: [Citation]) -> List<Citation> {
  claim cover_the_same(result, citations)
  claim are_apart(result)
  claim ascend(result)
  claim keep_the_order(result, citations)

  var merged = List<Citation>()
  var groups = by_sequence(citations)
  for sequence, edit group in groups {
    invariant every cited in merged {
      every later, _ in _rest {
        first_place(citations, cited.pages.sequence) < first_place(citations, later)
      }
    }

    invariant every target: Target {
      if not _rest.has(target.sequence()) { covers(merged, target) == covers(citations, target) }
    }

    invariant every later, waiting in _rest {
      waiting == citations.filter(cited => cited.pages.sequence == later)
    }

    proof filter_covers(citations, sequence)
    merged.append(merge_group(sequence, replace(edit group, [])))
  }

  merged
}

// This does what `group_by` does, but that has no claim about the order of its groups.
fn by_sequence(citations: [Citation]) -> Map<Sequence, List<Citation>> {
  claim every cited in citations { result.has(cited.pages.sequence) }
  claim every sequence, group in result {
    group == citations.filter(cited => cited.pages.sequence == sequence)
  }

  claim are_in_order(result, citations)

  var groups = Map<Sequence, List<Citation>>()
  for at, cited in citations {
    invariant every done in citations[..at] { groups.has(done.pages.sequence) }
    invariant every sequence, group in groups {
      group == citations[..at].filter(done => done.pages.sequence == sequence)
        and first_place(citations, sequence) < at
    }

    invariant are_in_order(groups, citations)

    groups.get_or_insert(cited.pages.sequence, []).push(cited)
  }

  groups
}

spec fn are_in_order(groups: Map<Sequence, List<Citation>>, citations: [Citation]) -> Bool {
  entries = groups.entry_list()
  every j in 0..entries.size {
    every i in 0..j {
      first_place(citations, entries[i].key) < first_place(citations, entries[j].key)
    }
  }
}

// Merges citations that are all of one sequence.
fn merge_group(sequence: Sequence, take group: List<Citation>) -> List<Citation> {
  proved require every cited in group { cited.pages.sequence == sequence }

  claim every cited in result { cited.pages.sequence == sequence }
  claim cover_the_same(result, old group)
  claim are_apart(result)
  claim ascend(result)

  // The first sort is much the faster, and leaves the second nothing to move in a plain list.
  group.sort_by_int(cited => cited.pages.first)
  group.sort_by(cited => cited.merging_order())
  prove cover_the_same(group, old group)
  var merged = List<Citation>()
  for at, cited in group {
    // Nothing so far comes after the next citation, so that one can only touch the last of them.
    invariant every done in merged {
      at > 0 and done.merging_order() <= group[at - 1].merging_order()
    }

    invariant cover_the_same(merged, group[..at])

    add(edit merged, cited)
  }

  merged.sort_by(cited => cited.written_order())
  merged
}

// Adds a sequence's next citation, by stretching the one before it if they touch.
fn add(edit merged: List<Citation>, next: Citation) {
  proved require are_apart(merged)
  proved require every done in merged { leads_up_to(done, next) }
  proved require every done in merged { leads_up_to(done, merged[merged.size - 1]) }

  claim every done in merged { leads_up_to(done, next) }
  claim every done in merged { leads_up_to(done, merged[merged.size - 1]) }
  claim cover_the_same(merged, old merged + [next])
  claim are_apart(merged)

  if edit merged.last() is some(previous) and previous.absorb(next) { return }
  merged.push(next)
}

spec fn leads_up_to(a: Citation, b: Citation) -> Bool {
  a.pages.sequence == b.pages.sequence and a.merging_order() <= b.merging_order()
}

// Stretches a citation over a later one of its sequence, or returns false if they can't merge.
fn Citation.absorb(edit self, next: Citation) -> Bool {
  proved require leads_up_to(self, next)

  if @suffix is :notes(notes) and next.suffix is :notes(more) {
    if @pages != next.pages or more.first - 1 > notes.last { return false }
    @suffix = :notes(Notes { first: notes.first, last: max(notes.last, more.last) })
  } else {
    if @suffix != next.suffix or next.pages.first - 1 > @pages.last { return false }
    @pages.last = max(@pages.last, next.pages.last)
  }

  true
}

// This order puts the citations that can merge side by side.
fn Citation.merging_order(self) -> (Int, Int, Int, Int) {
  (first, rank, last, note) = @written_order()
  (rank, first, last, note)
}

fn Citation.written_order(self) -> (Int, Int, Int, Int) {
  match @suffix {
    :plain => (@pages.first, 0, 0, 0)
    :tag(tag) => (@pages.first, 1 + Int(tag), 0, 0)
    :notes(notes) => (@pages.first, 1 + Tag.all.size, @pages.last, notes.first)
  }
}

spec fn Target.sequence(self) -> Sequence {
  match self {
    :page(sequence, _) | :tagged(sequence, _, _) => sequence
    :note(pages, _) => pages.sequence
  }
}

proof fn filter_covers(citations: [Citation], sequence: Sequence) {
  spec group = citations.filter(cited => cited.pages.sequence == sequence)
  claim every target: Target {
    if target.sequence() == sequence { covers(group, target) == covers(citations, target) }
  }
}
