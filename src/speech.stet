// A paragraph of a presenter's words, and how long it takes to read.
import unicode
import ./clock { Length }
import ./figures

pub type Pace = Int where it >= 1  // words a minute

pub data Presenter { name: Text, pace: Pace }

// A hint is written {like this}, and a direction [like this]. Both keep their brackets.
pub type Piece = words(Text) | hint(Text) | direction(Text)

pub type Speech {
  pub readonly presenter: Presenter,
  pub readonly pieces: List<Piece>,
  pub readonly length: Length,
  pub readonly has_words: Bool,  // This is false for a paragraph such as "[ROLL VT]." or "---".
}

pub table BracketError | message: Str {
  unclosed             | "a [direction] or \{hint} isn't closed before the next bracket or the paragraph's end"
  unopened             | "a ] or } closes nothing"
}

const brackets = ascii_set("[]\{}")

// Splits a paragraph into its words, hints and directions.
pub fn split_pieces(paragraph: Str) -> List<Piece> {
  var pieces = List<Piece>(), rest = paragraph
  while rest.bytes.find_in(brackets) is some(start) {
    if rest[start] is ']' | '}' { fail BracketError.unopened }
    is_hint = rest[start] == '{'
    size = rest[start + 1..].bytes.find_in(brackets) else fail BracketError.unclosed
    end = start + size + 2
    if rest[end - 1] != if is_hint { '}' } else { ']' } { fail BracketError.unclosed }

    // In "Nguyen {nwen}'s", the space mustn't make a word of the "s".
    is_inside_word = rest[end..].starts_with("'s") or rest[end..].starts_with("’s")
    before = if is_inside_word { rest[..start].trim_end() } else { rest[..start] }
    if not before.is_empty() { pieces.push(:words(before)) }
    pieces.push(if is_hint { :hint(rest[start..end]) } else { :direction(rest[start..end]) })
    rest = rest[end..]

    // In "over[CAM 2]now", there are two words.
    if not is_hint and rest.get(0) is some(next) and (next.is_letter() or next.is_digit()) {
      pieces.push(:words(" "))
    }
  }

  if not rest.is_empty() { pieces.push(:words(rest)) }
  pieces
}

pub fn Piece.text(self) -> Str {
  match self {
    :words(text) | :hint(text) | :direction(text) => text
  }
}

pub fn has_text(pieces: [Piece]) -> Bool {
  pieces.any(piece => piece is :words(text) and not unicode.trim(text).is_empty())
}

fn count_words(pieces: [Piece]) -> Size {
  figures.count_words(pieces.map(piece => piece.text()).join(""))
}

// Rounds down to the microsecond. Rounding up would make a script that fits exactly a second over.
fn reading_time(words: Size, pace: Pace) -> Length {
  claim result * pace <= words * 60_000_000 < (result + 1) * pace

  words * clock.minute / pace
}

fn time_to_read(pieces: [Piece], pace: Pace) -> Length {
  reading_time(count_words(pieces.filter(piece => piece is :words(_))), pace)
}

pub proof fn hints_and_directions_add_no_time(
  plain: [Piece],
  marked: [Piece],
  aside: Piece,
  at: Size,
  pace: Pace,
) {
  require aside is :hint(_) | :direction(_)
  require at <= plain.size and marked == plain[..at] + [aside] + plain[at..]

  claim time_to_read(marked, pace) == time_to_read(plain, pace)
}

pub fn Speech.new(take presenter: Presenter, take pieces: List<Piece>) -> Speech {
  claim result.length == time_to_read(result.pieces, result.presenter.pace)

  length = time_to_read(pieces, presenter.pace)
  has_words = pieces.any(piece => piece is :words(text) and figures.has_words(text))
  Speech { presenter, pieces, length, has_words }
}
