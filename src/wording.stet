// Separates what's said in a paragraph from its asides, which are its hints and directions.
import unicode

// A hint is written {like this}, and a direction [like this]. Both keep their brackets.
pub type Piece = words(Text) | hint(Text) | direction(Text)

pub fn Piece.text(self) -> Str {
  match self {
    :words(text) | :hint(text) | :direction(text) => text
  }
}

pub spec fn written(pieces: [Piece]) -> [u8] { pieces.flat_map(piece => piece.text().bytes) }

// The pieces are the paragraph as it's written, for the prompter. Only `spoken` is timed.
pub type Wording { pub readonly pieces: List<Piece>, pub readonly spoken: Text }

pub table BracketError | message: Str {
  unclosed             | "a [direction] or \{hint} isn't closed before the next bracket or the paragraph's end"
  unopened             | "a ] or } closes nothing"
}

const brackets = ascii_set("[]\{}")
const blanks = ascii_set(" ")
const lookahead = 9  // The longest ending has five bytes, and the character after it up to four.

fn starts_with_letter(text: [u8]) -> Bool {
  text.decode_char(0) is some((first, _)) and unicode.is_letter(first)
}

fn starts_a_word(text: [u8]) -> Bool { text.get(0) is some('0'..='9') or starts_with_letter(text) }

// Tells the 's of "Nguyen {nwen}'s" from a quotation such as 'stop'.
fn starts_with_ending(text: [u8]) -> Bool {
  rest = text.strip_prefix("'") else text.strip_prefix("’") else return false
  ["s", "d", "ll", "ve"].any(ending => {
    rest.first_items(ending.size).equals_no_case_ascii(ending)
      and not starts_with_letter(rest[ending.size..])
  })
}

// A hint follows its word, so the dash in "Sukhoi {soo-KHOY}-35" is that word's, and not a minus.
fn joins_word_before(text: [u8], follows_hint: Bool) -> Bool {
  starts_with_ending(text) or (follows_hint and (text.starts_with("-") or text.starts_with("–")))
}

pub spec fn has_no_brackets(text: [u8]) -> Bool {
  every byte in text { not brackets.has(byte) }
}

pub spec fn is_aside(text: [u8]) -> Bool {
  text.size >= 2
    and (text[0], text[text.size - 1]) is ('[', ']') | ('{', '}')
    and has_no_brackets(text[1..text.size - 1])
}

// The text with one aside taken out. Only the spaces where it stood can change.
pub spec fn closed_up(before: [u8], is_hint: Bool, after: [u8]) -> [u8] {
  claim result.filter(byte => byte != ' ') == (before + after).filter(byte => byte != ' ')

  // Unless a word goes on after it, a hint changes nothing, and nor does a direction beside a
  // space.
  claim if after.is_empty() or after[0] == ' ' { result == before + after }
  claim if not joins_word_before(after.first_items(lookahead), is_hint)
      and (is_hint or before.is_empty() or before.last() == ' ') {
    result == before + after
  }

  next = after.first_items(lookahead)
  if joins_word_before(next, is_hint) { return before.trim_end_chars(blanks) + after }
  if not is_hint and starts_a_word(next) and before.size > 0 and before[before.size - 1] != ' ' {
    return before + [' '] + after
  }

  before + after
}

// Takes out the asides one at a time. It's none if the brackets don't pair up.
pub spec fn without_asides(text: [u8]) -> [u8]? {
  decreases text.size

  open = text.find_in(brackets) else return text
  close = open + 1 + (try text[open + 1..].find_in(brackets))
  if (text[open], text[close]) is not (('[', ']') | ('{', '}')) { return none }
  without_asides(closed_up(text[..open], text[open] == '{', text[close + 1..]))
}

pub proof fn first_aside_comes_out(before: [u8], aside: [u8], after: [u8]) {
  require has_no_brackets(before) and is_aside(aside)

  claim without_asides(before + aside + after)
    == without_asides(closed_up(before, aside[0] == '{', after))
}

// Splits a line after the end of an aside that began on an earlier one. If there's none, the first
// part is empty.
pub fn split_continued_aside(line: Str) -> (Str, Str) {
  if line.bytes.find_in(brackets) is some(at) and line[at] is ']' | '}' {
    return (line[..at + 1], line[at + 1..])
  }

  ("", line)
}

pub fn ends_in_aside(line: Str, starts_in_aside: Bool) -> Bool {
  last = line.bytes.last_where(byte => brackets.has(byte)) else return starts_in_aside
  last is '[' | '{'
}

pub fn is_only_asides(text: Str) -> Bool {
  wording = Wording(text) catch _ { return false }
  unicode.trim(wording.spoken).is_empty()
}

// Returns where the aside that begins at `start` ends.
fn end_of_aside(text: Str, start: Size) -> Size {
  if text[start] is ']' | '}' { fail BracketError.unopened }
  size = text[start + 1..].bytes.find_in(brackets) else fail BracketError.unclosed
  end = start + size + 2
  if text[end - 1] != if text[start] == '{' { '}' } else { ']' } { fail BracketError.unclosed }
  end
}

pub fn Wording.new(paragraph: Str) -> Wording {
  claim if has_no_brackets(paragraph) { succeeds and result.spoken == paragraph }
  claim fails == (without_asides(paragraph) is none)
  claim if succeeds {
    without_asides(paragraph) is some(said) and result.spoken == said
  }

  claim if succeeds { written(result.pieces) == paragraph }

  var pieces = List<Piece>(), spoken = "", rest = paragraph
  while rest.bytes.find_in(brackets) is some(start) {
    invariant has_no_brackets(spoken)
    invariant without_asides(paragraph) == without_asides(spoken.bytes + rest.bytes)
    invariant written(pieces) + rest.bytes == paragraph

    end = end_of_aside(rest, start)
    is_hint = rest[start] == '{'
    if start > 0 { pieces.push(:words(rest[..start])) }
    pieces.push(if is_hint { :hint(rest[start..end]) } else { :direction(rest[start..end]) })
    spoken.add(rest[..start])
    rest = rest[end..]

    // There's one word in "Nguyen {nwen}'s", and there are two in "over[CAM 2]now".
    next = rest.bytes.first_items(lookahead)
    if joins_word_before(next, is_hint) {
      spoken.truncate(spoken.trim_end_chars(blanks).size)
    } else if not is_hint
        and starts_a_word(next)
        and spoken.bytes.last() is not (none | some(' ')) {
      spoken.push(' ')
    }
  }

  if not rest.is_empty() { pieces.push(:words(rest)) }
  spoken.add(rest)
  Wording { pieces, spoken }
}
