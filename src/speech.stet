// A paragraph of a presenter's words, and how long it takes to read.
import ./clock { Length }
import ./figures
import ./wording { Piece, Wording }

pub type Pace = Int where it >= 1  // words a minute

pub data Presenter { name: Text, pace: Pace }

pub type Speech {
  pub readonly presenter: Presenter,
  pub readonly pieces: List<Piece>,
  pub readonly length: Length,
  pub readonly has_words: Bool,  // This is false for a paragraph such as "[ROLL VT]." or "---".
}

// Rounds down to the microsecond. Rounding up would make a script that fits exactly a second over.
fn reading_time(words: Size, pace: Pace) -> Length {
  claim result * pace <= words * 60_000_000 < (result + 1) * pace

  words * clock.minute / pace
}

pub fn Speech.new(take presenter: Presenter, take wording: Wording) -> Speech {
  claim result.presenter == presenter and result.pieces == wording.pieces
  claim result.length == reading_time(figures.count_words(wording.spoken), presenter.pace)
  claim result.has_words == figures.has_words(wording.spoken)

  length = reading_time(figures.count_words(wording.spoken), presenter.pace)
  has_words = figures.has_words(wording.spoken)
  Speech { presenter, pieces: wording.pieces, length, has_words }
}

pub proof fn hints_and_directions_add_no_time(marked: Wording, plain: Wording, reader: Presenter) {
  require marked.spoken == plain.spoken

  claim if Speech(reader, marked) returns with_asides and Speech(reader, plain) returns without {
    with_asides.length == without.length
  }
}
