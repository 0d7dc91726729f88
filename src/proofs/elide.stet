part of elide

proof fn joined_reads_back(
  texts: [[u8]],
  ranges: [Range],
  style: Style,
  dash: Dash,
  doubtful: [[u8]],
) {
  spec written = in_style(ranges, style, dash)

  require texts == written + doubtful, every text in texts { list.stays_whole(text) }
  require every at, meant in ranges { entry.means_only(texts[at], meant) }
  require every text in doubtful { not has_meaning(text) }

  spec joined = texts.join(", ")
  claim list.entries(joined) == texts and are_meant(written, ranges)
  claim sound_entries(joined) == written and doubtful_entries(joined) == doubtful

  list.joined_entries_split_back(texts)

  filter_all(written, found => has_meaning(found))
  filter_none(written, found => not has_meaning(found))
  filter_all(doubtful, found => not has_meaning(found))
  filter_none(doubtful, found => has_meaning(found))
}

proof fn covers_as_its_ranges(text: [u8], ranges: [Range]) {
  require are_meant(sound_entries(text), ranges)

  claim every sequence: Sequence {
    every number: Int {
      covers(text, sequence, number) == range.covers(ranges, sequence, number)
    }
  }
}
