// Carries the rule about a segment's introductions back from its passages to a story's entries.
part of kills

// An optional introduction is in one passage with all its clips.
spec fn clips_share_markings(entries: [Entry]) -> Bool {
  every words in 0..entries.size {
    every clip in 0..entries.size {
      if introduces(entries, words, clip) and entries[words].marking is :optional(_) {
        entries[clip].marking == entries[words].marking
      }
    }
  }
}

spec fn is_one_story(passages: [Passage]) -> Bool {
  keeps_clips_with_introductions(passages)
    and every passage in passages { passage.heading == passages[0].heading }
}

proof fn chunks_are_stories(passages: [Passage]) {
  require keeps_clips_with_introductions(passages)
  decreases passages.size
  claim every story in passages.chunks_by(passage => passage.heading) { is_one_story(story) }

  if passages.size > 0 {
    first = passages.chunks_by(passage => passage.heading)[0]
    chunks_are_stories(passages[first.size..])
  }
}

// Finds the last of the first `count` passages that has speech, or else gives -1.
spec fn last_with_speech(passages: [Passage], count: Int) -> Int {
  require 0 <= count <= passages.size
  decreases count
  claim -1 <= result < count
  claim result == -1 or has_speech(passages[result].items)
  claim every later in result + 1..count { not has_speech(passages[later].items) }

  if count == 0 or has_speech(passages[count - 1].items) {
    count - 1
  } else {
    last_with_speech(passages, count - 1)
  }
}

proof fn entries_share_markings(passages: [Passage], count: Int) {
  require is_one_story(passages) and 0 <= count <= passages.size
  decreases count

  spec entries = entries_of(passages[..count])
  spec last = last_with_speech(passages, count)
  claim clips_share_markings(entries)
  claim every words in 0..entries.size {
    if is_spoken(entries[words])
        and every later in words + 1..entries.size { not is_spoken(entries[later]) } {
      last >= 0 and entries[words].marking == passages[last].marking
    }
  }

  if count > 0 {
    entries_share_markings(passages, count - 1)
    earlier = entries_of(passages[..count - 1])
    added = passages[count - 1]
    prove entries == earlier + added.items.map(item => Entry { item, marking: added.marking })

    prove every words in 0..earlier.size {
      every clip in earlier.size..entries.size {
        if introduces(entries, words, clip) {
          leads_into(passages, last_with_speech(passages, count - 1), count - 1)
            and entries[words].marking is not :optional(_)
        }
      }
    }
  }
}
