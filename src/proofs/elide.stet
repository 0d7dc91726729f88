part of elide

proof fn joined_reads_back(
  entries: [Found],
  citations: [Citation],
  style: Style,
  dash: Dash,
  spacing: Spacing,
  rejected: [[u8]],
) {
  spec written = in_style(citations, style, dash)
  spec texts = in_full(entries)

  require texts == written + rejected
  require every each in entries { each.is_valid() }
  require every at, meant in citations { citation_text.means_only(texts[at], meant) }
  require every at in citations.size..entries.size { not is_sound(entries[at], :citations) }
  require format.is_label_doubt_unbroken(entries)

  spec joined = layout.joined(entries, spacing)
  claim format.entries(joined) == texts and are_meant(written, citations)
  claim sound_entries(joined, :citations) == written
    and problem_entries(joined, :citations) == rejected

  layout.joined_entries_split_back(entries, spacing)
  spec all = format.found_in(joined)
  format.label_doubt_is_unbroken(joined)

  // The citations come before every problem, so no label in doubt can reach them.
  format.label_doubt_needs_a_problem(all, citations.size)

  spec front = all[..citations.size]
  spec back = all[citations.size..]
  prove in_full(front) == written
  prove in_full(back) == rejected
  filter_all(front, found => is_sound(found, :citations))
  filter_none(front, found => not is_sound(found, :citations))
  filter_all(back, found => not is_sound(found, :citations))
  filter_none(back, found => is_sound(found, :citations))
}

// An entry that leaves doubt is a problem too, so it's moved to the end with those that it reaches.
proof fn problems_keep_label_doubt(text: [u8], written: [Found], rejected: [Found]) {
  require every each in written { not each.is_in_doubt }
  require rejected == problems_in(format.found_in(text), :citations)

  claim format.is_label_doubt_unbroken(written + rejected)
  claim every each in rejected { not is_sound(each, :citations) }

  format.label_doubt_is_unbroken(text)
  filter_keeps_label_doubt(format.found_in(text))
}

proof fn filter_keeps_label_doubt(all: [Found]) {
  require format.is_label_doubt_unbroken(all)
  decreases all.size

  spec kept = problems_in(all, :citations)
  claim format.is_label_doubt_unbroken(kept)
  claim if all.last() is some(last) and not is_sound(last, :citations) { kept.last() == last }

  if all.last() is some(last) {
    spec front = all[..all.size - 1]
    filter_keeps_label_doubt(front)
  }
}

proof fn covers_as_its_citations(text: [u8], citations: [Citation]) {
  require are_meant(sound_entries(text, :citations), citations)

  claim every target: Target { covers(text, target) == citation.covers(citations, target) }
}

// Merging adds no suffix, so what's written for ranges can be read as ranges.
proof fn ranges_read_back(text: [u8], ranges: [Range], given: [Citation], merged: [Citation]) {
  require given.size == ranges.size, every at, pages in ranges { given[at] == Citation { pages } }
  require citation.cover_the_same(merged, given), are_meant(format.entries(text), merged)
  require problem_entries(text, :citations).size == 0

  claim problem_entries(text, :ranges).size == 0
  claim range.cover_the_same(merged.map(cited => cited.pages), ranges)

  prove every cited in merged { cited.suffix is :plain } by {
    spec target = match cited.suffix {
      :plain => Target.page(cited.pages.sequence, cited.pages.first)
      :tag(tag) => Target.tagged(cited.pages.sequence, cited.pages.first, tag)
      :notes(notes) => Target.note(cited.pages, notes.first)
    }

    prove citation.covers(merged, target)
  }

  prove every at, found in format.entries(text) { reader.has_meaning(found, :ranges) } by {
    citation_text.plain_is_range(found, merged[at])
  }

  filter_none(format.found_in(text), found => not is_sound(found, :ranges))
  plain_covers_its_pages(given, ranges)
  plain_covers_its_pages(merged, merged.map(cited => cited.pages))
}

proof fn plain_covers_its_pages(citations: [Citation], ranges: [Range]) {
  require citations.size == ranges.size,
    every at, pages in ranges { citations[at] == Citation { pages } }

  claim every sequence: Sequence {
    every page: Int {
      range.covers(ranges, sequence, page) == citation.covers(citations, :page(sequence, page))
    }
  }
}
