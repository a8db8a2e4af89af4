// Separates what's said in a paragraph from its asides, which are its hints and directions.
import unicode

// A hint is written {like this}, and a direction [like this]. Both keep their brackets.
pub type Piece = words(Text) | hint(Text) | direction(Text)

pub fn Piece.text(self) -> Str {
  match self {
    :words(text) | :hint(text) | :direction(text) => text
  }
}

// The pieces are the paragraph as it's written, for the prompter. Only `spoken` is timed.
pub type Wording { pub readonly pieces: List<Piece>, pub readonly spoken: Text }

pub table BracketError | message: Str {
  unclosed             | "a [direction] or \{hint} isn't closed before the next bracket or the paragraph's end"
  unopened             | "a ] or } closes nothing"
}

const brackets = ascii_set("[]\{}")

fn starts_with_letter(text: [u8]) -> Bool {
  text.decode_char(0) is some((first, _)) and unicode.is_letter(first)
}

fn starts_a_word(text: [u8]) -> Bool { text.get(0) is some('0'..='9') or starts_with_letter(text) }

// Tells the 's of "Nguyen {nwen}'s" from a quotation such as 'stop'.
fn starts_with_ending(text: [u8]) -> Bool {
  rest = text.strip_prefix("'") else text.strip_prefix("’") else return false
  ["s", "d", "ll", "ve"].any(ending => {
    rest.first_items(ending.size).equals_no_case_ascii(ending)
      and not starts_with_letter(rest[ending.size..])
  })
}

// Returns where the aside that begins at `start` ends.
fn end_of_aside(text: Str, start: Size) -> Size {
  if text[start] is ']' | '}' { fail BracketError.unopened }
  size = text[start + 1..].bytes.find_in(brackets) else fail BracketError.unclosed
  end = start + size + 2
  if text[end - 1] != if text[start] == '{' { '}' } else { ']' } { fail BracketError.unclosed }
  end
}

pub fn Wording.new(paragraph: Str) -> Wording {
  var pieces = List<Piece>(), spoken = "", rest = paragraph
  while rest.bytes.find_in(brackets) is some(start) {
    end = end_of_aside(rest, start)
    is_hint = rest[start] == '{'
    if start > 0 { pieces.push(:words(rest[..start])) }
    pieces.push(if is_hint { :hint(rest[start..end]) } else { :direction(rest[start..end]) })
    spoken.add(rest[..start])
    rest = rest[end..]

    // There's one word in "Nguyen {nwen}'s", and there are two in "over[CAM 2]now".
    if starts_with_ending(rest) {
      spoken.truncate(spoken.trim_end().size)
    } else if not is_hint
        and starts_a_word(rest)
        and spoken.bytes.last() is not (none | some(' ')) {
      spoken.push(' ')
    }
  }

  if not rest.is_empty() { pieces.push(:words(rest)) }
  spoken.add(rest)
  Wording { pieces, spoken }
}
