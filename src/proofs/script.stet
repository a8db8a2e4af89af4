// Carries the rule about clips from each story to its segment.
part of script

proof fn stories_stay_apart(earlier: [Passage], later: [Passage]) {
  require keeps_clips_with_introductions(earlier) and keeps_clips_with_introductions(later)
  require every first in earlier {
    every second in later { first.heading != second.heading }
  }

  claim keeps_clips_with_introductions(earlier + later)

  both = earlier + later
  size = earlier.size
  prove every words in 0..both.size {
    every clip in 0..both.size {
      if leads_into(both, words, clip) {
        if clip < size {
          leads_into(earlier, words, clip)
        } else {
          leads_into(later, words - size, clip - size)
        }
      }
    }
  }

  prove every words in 0..both.size {
    every clip in 0..both.size {
      if leads_straight_into(both, words, clip) {
        if clip < size {
          leads_straight_into(earlier, words, clip)
        } else {
          leads_straight_into(later, words - size, clip - size)
        }
      }
    }
  }
}
