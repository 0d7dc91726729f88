part of elide

proof fn joined_reads_back(
  entries: [layout.Entry],
  citations: [Citation],
  style: Style,
  dash: Dash,
  spacing: Spacing,
  doubtful: [[u8]],
) {
  spec written = in_style(citations, style, dash)
  spec texts = layout.in_full(entries)

  require texts == written + doubtful
  require every each in entries { list.is_entry(each.carried, each.text) }
  require every at, meant in citations { suffix.means_only(texts[at], meant) }
  require every text in doubtful { not has_meaning(text, :citations) }

  spec joined = layout.joined(entries, spacing)
  claim list.entries(joined) == texts and are_meant(written, citations)
  claim sound_entries(joined, :citations) == written
    and doubtful_entries(joined, :citations) == doubtful

  list.joined_entries_split_back(entries, spacing)

  filter_all(written, found => has_meaning(found, :citations))
  filter_none(written, found => not has_meaning(found, :citations))
  filter_all(doubtful, found => not has_meaning(found, :citations))
  filter_none(doubtful, found => has_meaning(found, :citations))
}

proof fn covers_as_its_citations(text: [u8], citations: [Citation]) {
  require are_meant(sound_entries(text, :citations), citations)

  claim every target: Target { covers(text, target) == citation.covers(citations, target) }
}

// Merging adds no suffix, so what's written for ranges can be read as ranges.
proof fn ranges_read_back(text: [u8], ranges: [Range], given: [Citation], merged: [Citation]) {
  require given.size == ranges.size, every at, pages in ranges { given[at] == Citation { pages } }
  require citation.cover_the_same(merged, given), are_meant(list.entries(text), merged)

  claim doubtful_entries(text, :ranges).size == 0
  claim range.cover_the_same(merged.map(cited => cited.pages), ranges)

  prove every cited in merged { cited.suffix is :plain } by {
    spec target = match cited.suffix {
      :plain => Target.page(cited.pages.sequence, cited.pages.first)
      :tag(tag) => Target.tagged(cited.pages.sequence, cited.pages.first, tag)
      :notes(notes) => Target.note(cited.pages, notes.first)
    }

    prove citation.covers(merged, target)
  }

  prove every at, found in list.entries(text) { has_meaning(found, :ranges) } by {
    suffix.plain_is_range(found, merged[at])
  }

  filter_none(list.entries(text), found => not has_meaning(found, :ranges))
  plain_covers_its_pages(given, ranges)
  plain_covers_its_pages(merged, merged.map(cited => cited.pages))
}

proof fn plain_covers_its_pages(citations: [Citation], ranges: [Range]) {
  require citations.size == ranges.size,
    every at, pages in ranges { citations[at] == Citation { pages } }

  claim every sequence: Sequence {
    every page: Int {
      range.covers(ranges, sequence, page) == citation.covers(citations, :page(sequence, page))
    }
  }
}
