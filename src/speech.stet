// A paragraph of a presenter's words, and how long it takes to read.
import ./clock { Length }
import ./counting
import ./wording { Wording, closed_up, first_aside_comes_out, has_no_brackets, is_aside }

pub type Pace = Int where it >= 1  // words a minute

pub data Presenter { name: Text, pace: Pace }

pub type Speech {
  pub readonly presenter: Presenter,
  pub readonly wording: Wording,
  pub readonly length: Length,
  pub readonly has_words: Bool,  // This is false for a paragraph such as "[ROLL VT]." or "---".
}

// Rounds down to the microsecond. Rounding up would make a script that fits exactly a second over.
fn reading_time(words: Size, pace: Pace) -> Length {
  claim result * pace <= words * 60_000_000 < (result + 1) * pace

  words * clock.minute / pace
}

pub fn Speech.new(take presenter: Presenter, take wording: Wording) -> Speech {
  claim result.presenter == presenter and result.wording == wording
  claim result.length == reading_time(counting.count_words(wording.spoken), presenter.pace)
  claim result.has_words == counting.has_words(wording.spoken)
  claim result.has_words or result.length == 0

  length = reading_time(counting.count_words(wording.spoken), presenter.pace)
  has_words = counting.has_words(wording.spoken)
  Speech { presenter, wording, length, has_words }
}

// Taking out a paragraph's first aside doesn't change its time, and so nor does taking out them
// all.
pub proof fn hints_and_directions_add_no_time(
  marked: Str,
  plain: Str,
  before: [u8],
  aside: [u8],
  after: [u8],
  reader: Presenter,
) {
  require has_no_brackets(before) and is_aside(aside) and marked == before + aside + after
  require plain == closed_up(before, aside[0] == '{', after)

  claim if Wording(marked) returns with_aside and Wording(plain) returns without {
    if Speech(reader, with_aside) returns first and Speech(reader, without) returns second {
      first.length == second.length and first.has_words == second.has_words
    }
  }

  first_aside_comes_out(before, aside, after)
}
