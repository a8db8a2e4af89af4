// Finds the digits, fractions and dashes that every kind of figure is written with.
import unicode
import ./numerals { Nameable }

// What comes before a figure, which decides what a dash in front of it means.
pub type Context = space | figure | start_of_time_range | other

// How a figure is said, the text that follows it, and the context that it gives that text.
pub data Reading { words: Text, rest: Str, context: Context = :figure }

// Puts other words in front, such as the amount that a unit follows.
pub fn Reading.after(take self, earlier: Str) -> Reading {
  from self

  Reading { words: "{earlier} {@words}", rest: @rest, context: @context }
}

// A number as it's written. `whole` may have commas in it, and `decimals` may be empty.
pub data Number { whole: Str, decimals: Str, rest: Str }

const digits = ascii_set("0123456789")

pub fn count_digits(text: Str) -> Size { text.bytes.skip(0, digits) }

pub fn starts_with_letter(text: Str) -> Bool {
  var rest = text
  rest.next_char() is some(first) and unicode.is_letter(first)
}

// There can be several spaces before a unit, where a hint or a direction has been taken out.
pub fn skip_spaces(text: Str) -> Str { unicode.split_prefix_where(text, c => c.is_space()).1 }

// Strips a suffix such as the "st" of "1st", unless it's only the start of a longer word.
pub fn strip_word(text: Str, word: Str) -> Str? {
  from text

  start = try text.slice(0, word.size)
  rest = text[word.size..]
  if start.equals_no_case_ascii(word) and not starts_with_letter(rest) { rest } else { none }
}

pub fn strip_dash(text: Str) -> Str? {
  text.strip_prefix("-") else text.strip_prefix("–") else text.strip_prefix("−")
}

pub fn scan_number(text: Str) -> Number? {
  var end = count_digits(text)
  if 1 <= end <= 3 {
    while text.get(end) == ',' and count_digits(text[end + 1..]) == 3 { end += 4 }
  }

  whole = text[..end]
  if text[end..].strip_prefix(".") is some(after) and count_digits(after) > 0 {
    size = count_digits(after)
    return Number {
      whole: if end == 0 { "0" } else { whole },
      decimals: after[..size],
      rest: after[size..],
    }
  }

  if end == 0 { none } else { Number { whole, decimals: "", rest: text[end..] } }
}

// Returns none for a code such as 007, and for a number that's too long to name.
pub fn Number.whole_value(self) -> Nameable? {
  if @whole.size > 1 and @whole.starts_with("0") { return none }
  Nameable.of(try @whole.replace(",", "").parse_digits(10))
}

pub fn Number.as_quantity(self) -> Text {
  whole = match @whole_value() {
    some(value) => numerals.cardinal(value)
    none => numerals.digit_by_digit(@whole.replace(",", ""))
  }

  if @decimals.is_empty() { whole } else { "{whole} point {numerals.digit_by_digit(@decimals)}" }
}

pub table Fraction | symbol: Str | words: Str       | share: Str {
  half             | "½"         | "a half"         | "half a"
  third            | "⅓"         | "a third"        | "a third of a"
  two_thirds       | "⅔"         | "two thirds"     | "two thirds of a"
  quarter          | "¼"         | "a quarter"      | "a quarter of a"
  three_quarters   | "¾"         | "three quarters" | "three quarters of a"
}

pub fn scan_fraction(text: Str) -> (Fraction, Str)? {
  fraction = try Fraction.all.first_where(fraction => text.starts_with(fraction.symbol))
  (fraction, text[fraction.symbol.size..])
}

// A space may come before a number's fraction, but not after what could be a year.
pub fn Number.before_fraction(self) -> Str {
  if @whole.size < 4 { skip_spaces(@rest) } else { @rest }
}
