// Reads one line of a script that says who's speaking, or that begins with @.
import unicode
import ./clock { Length }
import ./passage { Priority }
import ./speech { Pace, Presenter }
import ./story { Pictures }

// The times are times of day.
pub type Marker =
  | programme(title: Text)
  | presenter(Presenter)
  | start(time: Int)
  | story(title: Text)
  | clip(length: Length, title: Text)
  | pictures(Pictures)
  | optional(priority: Priority, label: Text)
  | end
  | fixed_break(time: Int, length: Length, title: Text)
  | finish(time: Int)

table Keyword | usage: Str {
  programme   | "@programme TITLE"
  presenter   | "@presenter NAME WORDS-A-MINUTE, with the name in capitals"
  start       | "@start HH:MM:SS"
  story       | "@story TITLE"
  clip        | "@clip M:SS, and then any title"
  pictures    | "@pictures M:SS, and then any title"
  optional    | "@optional PRIORITY, from 1 up, and then any label"
  end         | "@end on its own"
  fixed_break | "@break HH:MM:SS M:SS, and then any title"
  finish      | "@finish HH:MM:SS"
}

pub data MarkerError { message: Text }

// Returns the first word, and the rest.
fn cut_word(text: Str) -> (Str, Str) {
  (word, rest) = unicode.split_prefix_where(text, c => not c.is_space())
  (word, unicode.trim(rest))
}

// Also takes off what can't be seen at the start, such as the byte-order mark of a file that was
// joined on, since that would hide a marker or a name.
pub fn trim(text: Str) -> Str {
  (_, seen) = unicode.split_prefix_where(text, c => c.is_space() or unicode.is_default_ignorable(c))
  unicode.trim(seen)
}

pub fn is_in_capitals(text: Str) -> Bool {
  var rest = text
  rest.next_char() is some(first)
    and unicode.is_upper(first)
    and not rest.char_list().any(unicode.is_lower)
}

fn parse_presenter(text: Str) -> Presenter? {
  (before, digits) = unicode.split_suffix_where(text, c => not c.is_space())
  name = unicode.trim(before)
  if not is_in_capitals(name) or name.bytes.any(byte => byte is ':' | '[' | ']' | '{' | '}') {
    return none
  }

  Presenter { name, pace: try Pace.of(try digits.parse_digits(10)) }
}

fn parse_arguments(keyword: Keyword, text: Str) -> Marker? {
  (first, rest) = cut_word(text)
  match keyword {
    :programme => if text.is_empty() { none } else { :programme(text) }
    :presenter => :presenter(try parse_presenter(text))
    :start => :start(try clock.parse_time(text))
    :story => if text.is_empty() { none } else { :story(text) }
    :clip => :clip(try clock.parse_length(first), rest)
    :pictures => :pictures(Pictures { title: rest, length: try clock.parse_length(first) })
    :optional => :optional(try Priority.of(try first.parse_digits(10)), rest)
    :end => if text.is_empty() { :end } else { none }
    :fixed_break => {
      (length, title) = cut_word(rest)
      :fixed_break(try clock.parse_time(first), try clock.parse_length(length), title)
    }
    :finish => :finish(try clock.parse_time(text))
  }
}

fn find_keyword(word: Str) -> Keyword? {
  Keyword.all.first_where(keyword => cut_word(keyword.usage).0 == word)
}

// A marker in the middle of some words or a title would be lost, along with its time.
pub fn check_none_in(text: Str) {
  for word in unicode.words(text) {
    if word.find_last('@') is some(at) and find_keyword(word[at..]) is not none {
      fail MarkerError { message: "{word[at..]} has to be at the start of a line" }
    }
  }
}

pub fn parse(line: Str) -> Marker {
  (word, arguments) = cut_word(line)
  check_none_in(arguments)
  keyword = find_keyword(word) else fail MarkerError { message: "{word} isn't a marker" }
  parse_arguments(keyword, arguments) else fail MarkerError { message: "expected {keyword.usage}" }
}

pub fn begins_with_keyword(line: Str) -> Bool { find_keyword(cut_word(trim(line)).0) is not none }

// What may be a presenter's name at the start of a line, and the line without it.
pub data Label { name: Text, rest: Text }

// Splits a line at the first colon outside brackets. Directions before the colon stay in the line,
// so "[CAM 1] ANNA: Hello" has the name ANNA.
pub fn split_label(line: Str) -> Label? {
  var name = "", asides = "", rest = line, is_in_brackets = false
  while rest.next_char() is some(c) {
    if c is '[' | '{' { is_in_brackets = true }
    if is_in_brackets {
      asides.push_char(c)
      is_in_brackets = c is not ']' | '}'
    } else if c == ':' {
      is_clock_time = name.bytes.last() is some('0'..='9') and rest.get(0) is some('0'..='9')
      if is_clock_time { return none }
      return Label { name: trim(name), rest: unicode.trim("{asides}{rest}") }
    } else {
      name.push_char(c)
    }
  }

  none
}
