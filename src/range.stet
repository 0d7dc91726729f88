// Runs of numbers, and how they merge.

import ./ending { Number }
import ./sequence { Sequence }

// The numbers from `first` to `last` of one sequence, including both. They're equal for one number.
pub data Range { sequence: Sequence = Sequence {}, first: Number, last: Number }
  where first <= last and sequence.has(first) and sequence.has(last)

// Whether a list includes this number of this sequence.
pub spec fn covers(ranges: [Range], sequence: Sequence, number: Int) -> Bool {
  any range in ranges {
    range.sequence == sequence and range.first <= number <= range.last
  }
}

// Whether each sequence's ranges ascend, with at least one number missing between any two.
pub spec fn are_apart(ranges: [Range]) -> Bool {
  every j in 0..ranges.size {
    every i in 0..j {
      if ranges[i].sequence == ranges[j].sequence { ranges[i].last + 1 < ranges[j].first }
    }
  }
}

// Whether two lists include just the same numbers of each sequence.
pub spec fn cover_the_same(these: [Range], those: [Range]) -> Bool {
  every sequence: Sequence {
    every number: Int {
      covers(these, sequence, number) == covers(those, sequence, number)
    }
  }
}

// Whether each sequence's ranges are side by side, and the sequences are in the order that they
// first appear in `given`.
pub spec fn keep_the_order(ranges: [Range], given: [Range]) -> Bool {
  every j in 0..ranges.size {
    every i in 0..j {
      first_place(given, ranges[i].sequence) <= first_place(given, ranges[j].sequence)
    }
  }
}

spec fn first_place(ranges: [Range], sequence: Sequence) -> Int {
  ranges.find_where(range => range.sequence == sequence) else ranges.size
}

// Joins the ranges of each sequence that touch or overlap, and sorts them. The sequences keep the
// order in which they first appear.
pub fn merge(ranges: [Range]) -> List<Range> {
  claim cover_the_same(result, ranges)
  claim are_apart(result)
  claim keep_the_order(result, ranges)

  var merged = List<Range>()
  groups = by_sequence(ranges)
  for sequence, group in groups {
    invariant every range in merged {
      every later, _ in _rest {
        first_place(ranges, range.sequence) < first_place(ranges, later)
      }
    }

    invariant every done: Sequence {
      every number: Int {
        if not _rest.has(done) { covers(merged, done, number) == covers(ranges, done, number) }
      }
    }

    proof filter_covers(ranges, sequence)
    merged.append(merge_group(sequence, group))
  }

  merged
}

// This does what `group_by` does, but that has no claim about the order of its groups.
fn by_sequence(ranges: [Range]) -> Map<Sequence, List<Range>> {
  claim every range in ranges { result.has(range.sequence) }
  claim every sequence, group in result {
    group == ranges.filter(range => range.sequence == sequence)
  }

  claim are_in_order(result, ranges)

  var groups = Map<Sequence, List<Range>>()
  for at, range in ranges {
    invariant every done in ranges[..at] { groups.has(done.sequence) }
    invariant every sequence, group in groups {
      group == ranges[..at].filter(done => done.sequence == sequence)
        and first_place(ranges, sequence) < at
    }

    invariant are_in_order(groups, ranges)

    groups.get_or_insert(range.sequence, []).push(range)
  }

  groups
}

spec fn are_in_order(groups: Map<Sequence, List<Range>>, ranges: [Range]) -> Bool {
  entries = groups.entry_list()
  every j in 0..entries.size {
    every i in 0..j {
      first_place(ranges, entries[i].key) < first_place(ranges, entries[j].key)
    }
  }
}

// Merges ranges that are all of one sequence.
fn merge_group(sequence: Sequence, group: [Range]) -> List<Range> {
  proved require every range in group { range.sequence == sequence }

  claim every range in result { range.sequence == sequence }
  claim cover_the_same(result, group)
  claim are_apart(result)

  var merged = List<Range>()
  sorted = group.sorted_by(range => range.first)
  prove cover_the_same(sorted, group)
  for at, range in sorted {
    // Nothing so far starts after the next range, so that one can only touch the last of them.
    invariant every done in merged { at > 0 and done.first <= sorted[at - 1].first }
    invariant cover_the_same(merged, sorted[..at])

    add(edit merged, range)
  }

  merged
}

// Adds a sequence's next range, by stretching the one before it if they touch.
fn add(edit merged: List<Range>, range: Range) {
  proved require are_apart(merged)
  proved require every done in merged {
    done.sequence == range.sequence and done.first <= range.first
  }

  claim every done in merged {
    done.sequence == range.sequence and done.first <= range.first
  }

  claim cover_the_same(merged, old merged + [range])
  claim are_apart(merged)

  if edit merged.last() is some(previous) and range.first - 1 <= previous.last {
    previous.last = max(previous.last, range.last)
  } else {
    merged.push(range)
  }
}

proof fn filter_covers(ranges: [Range], sequence: Sequence) {
  spec group = ranges.filter(range => range.sequence == sequence)
  claim every number: Int {
    covers(group, sequence, number) == covers(ranges, sequence, number)
  }
}
