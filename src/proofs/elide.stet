part of elide

proof fn joined_reads_back(
  entries: [layout.Entry],
  citations: [Citation],
  style: Style,
  dash: Dash,
  doubtful: [[u8]],
) {
  spec written = in_style(citations, style, dash)
  spec texts = layout.in_full(entries)

  require texts == written + doubtful
  require every each in entries { list.is_entry(each.carried, each.text) }
  require every at, meant in citations { suffix.means_only(texts[at], meant) }
  require every text in doubtful { not has_meaning(text, :citations) }

  spec joined = layout.joined(entries)
  claim list.entries(joined) == texts and are_meant(written, citations)
  claim sound_entries(joined, :citations) == written
    and doubtful_entries(joined, :citations) == doubtful

  list.joined_entries_split_back(entries)

  filter_all(written, found => has_meaning(found, :citations))
  filter_none(written, found => not has_meaning(found, :citations))
  filter_all(doubtful, found => not has_meaning(found, :citations))
  filter_none(doubtful, found => has_meaning(found, :citations))
}

proof fn covers_as_its_citations(text: [u8], citations: [Citation]) {
  require are_meant(sound_entries(text, :citations), citations)

  claim every target: Target { covers(text, target) == citation.covers(citations, target) }
}
