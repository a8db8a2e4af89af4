// Carries the rules about a draft's entries over to its passages.
part of draft

spec fn are_cut_from(passages: [Passage], entries: [Entry], bounds: [Int]) -> Bool {
  are_runs(entries, bounds) and passages.size == bounds.size - 1 and every run in 0..passages.size {
    passages[run].items == entries[bounds[run]..bounds[run + 1]].map(entry => entry.item)
      and passages[run].marking == entries[bounds[run]].marking
  }
}

proof fn passages_hold_the_entries(
  entries: [Entry],
  bounds: [Int],
  passages: [Passage],
  count: Int,
) {
  require are_cut_from(passages, entries, bounds) and 0 <= count <= passages.size
  decreases count
  claim entries_of(passages[..count]) == entries[..bounds[count]]

  if count > 0 {
    passages_hold_the_entries(entries, bounds, passages, count - 1)
  }
}

// If some passages have no speech, or no clip, then nor have their entries.
proof fn nothing_between(
  entries: [Entry],
  bounds: [Int],
  passages: [Passage],
  first: Int,
  end: Int,
) {
  require are_cut_from(passages, entries, bounds) and 0 <= first <= end <= passages.size
  decreases end
  claim bounds[first] <= bounds[end]
  claim if every run in first..end { not has_speech(passages[run].items) } {
    every at in bounds[first]..bounds[end] { not is_spoken(entries[at]) }
  }

  claim if every run in first..end { not has_clip(passages[run].items) } {
    every at in bounds[first]..bounds[end] { not is_clip(entries[at]) }
  }

  if first < end { nothing_between(entries, bounds, passages, first, end - 1) }
}

proof fn parted_introduction_stays(
  draft: Draft,
  bounds: [Int],
  passages: [Passage],
  words: Int,
  clip: Int,
) {
  require are_cut_from(passages, draft.entries, bounds) and leads_into(passages, words, clip)
  claim passages[words].marking is not :optional(_)
  claim if leads_straight_into(passages, words, clip) { passages[clip].marking is not :optional(_) }

  entries = draft.entries
  nothing_between(entries, bounds, passages, words + 1, clip)
  prove every at in bounds[words]..bounds[words + 1] {
    entries[at].item == passages[words].items[at - bounds[words]]
  }

  prove every at in bounds[clip]..bounds[clip + 1] {
    entries[at].item == passages[clip].items[at - bounds[clip]]
  }

  last_words =
    bounds[words] + (passages[words].items.find_last_where(item => item.is_spoken()) else 0)
  first_clip = bounds[clip] + (passages[clip].items.find_where(item => item is :clip(_)) else 0)
  prove introduces(entries, last_words, first_clip)
  prove entries[bounds[words + 1]].marking != entries[last_words].marking
  prove if leads_straight_into(passages, words, clip) {
    is_first_clip(entries, last_words, first_clip)
  }
}
