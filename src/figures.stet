// Finds the figures in a presenter's words, and says how each is read out.
import unicode
import ./numerals { Nameable }

// What comes before a figure, which decides what a dash in front of it means.
type Context = space | figure | am_or_pm | other

// How a figure is said, the text that follows it, and the context that it gives that text.
type Reading { words: Text, rest: Str, context: Context = :figure }

// A number as it's written. `whole` may have commas in it, and `decimals` may be empty.
type Number { whole: Str, decimals: Str, rest: Str }

const digits = ascii_set("0123456789")

fn count_digits(text: Str) -> Size { text.bytes.skip(0, digits) }

fn starts_with_letter(text: Str) -> Bool {
  var rest = text
  rest.next_char() is some(first) and unicode.is_letter(first)
}

// There can be several spaces before a unit, where a hint or a direction has been taken out.
fn skip_spaces(text: Str) -> Str { unicode.split_prefix_where(text, c => c.is_space()).1 }

// Strips a suffix such as the "st" of "1st", unless it's only the start of a longer word.
fn strip_word(text: Str, word: Str) -> Str? {
  from text

  start = try text.slice(0, word.size)
  rest = text[word.size..]
  if start.equals_no_case_ascii(word) and not starts_with_letter(rest) { rest } else { none }
}

fn scan_number(text: Str) -> Number? {
  var end = count_digits(text)
  if 1 <= end <= 3 {
    while text.get(end) == ',' and count_digits(text[end + 1..]) == 3 { end += 4 }
  }

  whole = text[..end]
  if text[end..].strip_prefix(".") is some(after) and count_digits(after) > 0 {
    size = count_digits(after)
    return Number {
      whole: if end == 0 { "0" } else { whole },
      decimals: after[..size],
      rest: after[size..],
    }
  }

  if end == 0 { none } else { Number { whole, decimals: "", rest: text[end..] } }
}

// Returns none for a code such as 007, and for a number that's too long to name.
fn Number.whole_value(self) -> Nameable? {
  if @whole.size > 1 and @whole.starts_with("0") { return none }
  Nameable.of(try @whole.replace(",", "").parse_digits(10))
}

fn Number.as_quantity(self) -> Text {
  whole = match @whole_value() {
    some(value) => numerals.cardinal(value)
    none => numerals.digit_by_digit(@whole.replace(",", ""))
  }

  if @decimals.is_empty() { whole } else { "{whole} point {numerals.digit_by_digit(@decimals)}" }
}

// Whole hundreds are said as a year is even in a measure, as in "fifteen hundred metres".
fn Number.as_year_or_quantity(self) -> Text {
  if @whole.size == 4
      and @decimals.is_empty()
      and @whole_value() is some(value)
      and 1100 <= value <= 2099
      and (value % 100 == 0 or not leads_to_measure(@rest)) {
    return numerals.year(value)
  }

  @as_quantity()
}

pub table Fraction | symbol: Str | words: Str       | share: Str {
  half             | "½"         | "a half"         | "half a"
  third            | "⅓"         | "a third"        | "a third of a"
  two_thirds       | "⅔"         | "two thirds"     | "two thirds of a"
  quarter          | "¼"         | "a quarter"      | "a quarter of a"
  three_quarters   | "¾"         | "three quarters" | "three quarters of a"
}

fn scan_fraction(text: Str) -> (Fraction, Str)? {
  fraction = try Fraction.all.first_where(fraction => text.starts_with(fraction.symbol))
  (fraction, text[fraction.symbol.size..])
}

// A space may come before a number's fraction, but not after what could be a year.
fn Number.before_fraction(self) -> Str {
  if @whole.size < 4 { skip_spaces(@rest) } else { @rest }
}

const units: List<(Text, Text)> = [
  ("%", "per cent"),
  ("°C", "degrees Celsius"),
  ("°F", "degrees Fahrenheit"),
  ("°", "degrees"),
]

fn read_measure(amount: Str, text: Str) -> Reading? {
  from text

  for (symbol, name) in units {
    if skip_spaces(text).strip_prefix(symbol) is some(rest) {
      if symbol is "°C" | "°F" and starts_with_letter(rest) { continue }  // It's "°Celsius".
      return Reading { words: "{amount} {name}", rest }
    }
  }

  none
}

// They only count in lower case, or "In 1959 Miles played" would lose its year.
const measure_words = [
  "miles", "kilometres", "metres", "feet", "tonnes", "pounds", "dollars", "euros", "km", "kg",
]

fn starts_with_measure_word(text: Str) -> Bool {
  measure_words.has(unicode.split_prefix_where(skip_spaces(text), unicode.is_letter).0)
}

// Takes what follows a number, which may be the rest of a range such as 1250-1300°C.
fn leads_to_measure(text: Str) -> Bool {
  end = strip_dash(text) else return starts_with_measure_word(text)
  high = scan_number(end) else return false
  rest = if scan_fraction(high.before_fraction()) is some((_, after)) { after } else { high.rest }
  starts_with_measure_word(rest) or read_measure("", rest) is not none
}

// The suffix has to be the number's own, since 20st is a weight.
fn read_ordinal(number: Number) -> Reading? {
  words = numerals.ordinal(number.as_quantity())
  rest = try strip_word(number.rest, words.last_bytes(2))
  Reading { words, rest }
}

fn read_plural(number: Number) -> Reading? {
  if not number.decimals.is_empty() { return none }  // 9.58s is a time.
  rest = try strip_word(number.rest, "s")
  Reading { words: numerals.plural(number.as_year_or_quantity()), rest }
}

pub fn strip_dash(text: Str) -> Str? {
  text.strip_prefix("-") else text.strip_prefix("–") else text.strip_prefix("−")
}

table Currency | symbol: Str | small_unit: Str | small_units: Str {
  pound        | "£"         | "penny"         | "pence"
  dollar       | "$"         | "cent"          | "cents"
  euro         | "€"         | "cent"          | "cents"
}

table Magnitude | abbreviation: Str {
  thousand      | "k"
  million       | "m"
  billion       | "bn"
  trillion      | "tn"
}

// Unlike k and m, bn and tn can't be metres or initials, so they need no currency and may follow a
// space.
fn read_bn_or_tn(text: Str) -> Reading? {
  parted = skip_spaces(text)
  for magnitude in [Magnitude.billion, :trillion] {
    rest = strip_word(parted, magnitude.abbreviation) else continue
    is_postcode = parted.size < text.size and count_digits(rest) > 0  // As in "5 BN1".
    if not is_postcode { return Reading { words: magnitude.name, rest } }
  }

  none
}

// Reads what follows an amount that has no currency.
fn read_unit(amount: Str, text: Str) -> Reading? {
  from text

  magnitude = read_bn_or_tn(text) else return read_measure(amount, text)
  Reading { words: "{amount} {magnitude.words}", rest: magnitude.rest }
}

fn read_magnitude(text: Str) -> Reading? {
  parted = text.strip_prefix("-") else skip_spaces(text)
  for magnitude in Magnitude.all {
    after = strip_word(text, magnitude.abbreviation) else strip_word(parted, magnitude.name)
    if after is some(rest) { return Reading { words: magnitude.name, rest } }
  }

  read_bn_or_tn(text)
}

fn Currency.name_for(self, amount: Str) -> Text {
  if amount == "one" { "one {@name}" } else { "{amount} {@name}s" }
}

// Reads 4.50 as "four pounds fifty", and 0.50 as "fifty pence".
fn Currency.price(self, number: Number) -> Text? {
  if number.decimals.size != 2 { return none }
  whole = try number.whole_value()
  change = try number.decimals.parse_digits(10)
  if change == 0 { return @name_for(numerals.cardinal(whole)) }
  if whole > 0 {
    return "{@name_for(numerals.cardinal(whole))} {numerals.cardinal(change)}"
  }

  "{numerals.cardinal(change)} {if change == 1 { @small_unit } else { @small_units }}"
}

// One end of a sum. Its words don't have the currency, and its price, if it's said as one, does.
type Amount { words: Text, rest: Str, price: Text? = none, has_magnitude: Bool = false }

fn with_magnitude(words: Str, text: Str) -> Amount? {
  from text

  magnitude = try read_magnitude(text)
  Amount { words: "{words} {magnitude.words}", rest: magnitude.rest, has_magnitude: true }
}

fn Currency.read_amount(self, text: Str, with_fraction: Bool = true) -> Amount? {
  from text

  if with_fraction and scan_fraction(text) is some((fraction, rest)) {
    return with_magnitude(fraction.share, rest)
      else Amount { words: fraction.words, rest, price: "{fraction.share} {@name}" }
  }

  // The fractions in "£4.99 ½ price" and "£5 ½% off" aren't the sum's.
  number = try scan_number(text)
  if with_fraction
      and number.decimals.is_empty()
      and scan_fraction(number.before_fraction()) is some((fraction, rest))
      and read_measure(fraction.words, rest) is none {
    words = "{number.as_quantity()} and {fraction.words}"
    return with_magnitude(words, rest) else Amount { words, rest }
  }

  words = number.as_quantity()
  with_magnitude(words, number.rest) else Amount { words, rest: number.rest, price: @price(number) }
}

fn scan_currency(text: Str) -> (Currency, Str)? {
  currency = try Currency.all.first_where(currency => text.starts_with(currency.symbol))
  (currency, text[currency.symbol.size..])
}

// If this begins with a sum that runs straight into unknown letters, as £1000s and £5m-1b do,
// returns the text from those letters on.
pub fn after_run_on_sum(text: Str) -> Str? {
  (currency, amounts) = try scan_currency(text)
  var rest = (try currency.read_amount(amounts)).rest
  if strip_dash(rest) is some(after)
      and currency.read_amount(after.trim_prefix(currency.symbol)) is some(high) {
    rest = high.rest
  }

  if starts_with_letter(rest) { rest } else { none }
}

// The currency is written first but said last, so £5-£10m is "five to ten million pounds".
fn read_money(text: Str) -> Reading? {
  (currency, amounts) = try scan_currency(text)

  // A sum that runs on is only timed, with its sign as a word and any fraction as another figure.
  runs_on = after_run_on_sum(text) is not none
  low = currency.read_amount(amounts, with_fraction: not runs_on)
    else return if runs_on { Reading { words: currency.name, rest: amounts } } else { none }

  // Without a magnitude at their end, the two amounts of £5-£10 or £1m-2 are read one by one.
  if strip_dash(low.rest) is some(after)
      and currency.read_amount(after.trim_prefix(currency.symbol), not runs_on) is some(high)
      and (high.has_magnitude or not (low.has_magnitude or after.starts_with(currency.symbol))) {
    if low.price is some(lowest) and high.price is some(highest) {
      return Reading { words: "{lowest} to {highest}", rest: high.rest }
    }

    return Reading { words: currency.name_for("{low.words} to {high.words}"), rest: high.rest }
  }

  Reading { words: low.price else currency.name_for(low.words), rest: low.rest }
}

fn strip_am_or_pm(text: Str) -> Str? {
  for word in ["am", "pm", "a.m.", "p.m.", "a.m", "p.m"] {
    if strip_word(skip_spaces(text), word) is some(rest) { return rest }
  }

  none
}

// 18:05, or 6.30, which may only be a decimal.
type ClockTime { hours: Size, minutes: Size, has_point: Bool, rest: Str }

fn scan_clock_time(text: Str) -> ClockTime? {
  size = count_digits(text)
  if size is not 1..=2 or text.get(size) is not some(':' | '.') { return none }
  after = text[size + 1..]
  if count_digits(after) != 2 { return none }
  hours = try text[..size].parse_digits(10)
  minutes = try after[..2].parse_digits(10)
  if hours > 23 or minutes > 59 { return none }
  ClockTime { hours, minutes, has_point: text[size] == '.', rest: after[2..] }
}

// The two ends of 6.30-7.30pm share their pm. So do those of 6.30-7:30pm, or 6.30 would be a
// decimal.
fn ClockTime.is_before_am_or_pm(self) -> Bool {
  if strip_dash(@rest) is some(after) and scan_number(after) is some(end) {
    rest = if @has_point and scan_clock_time(after) is some(time) { time.rest } else { end.rest }
    return strip_am_or_pm(rest) is not none
  }

  strip_am_or_pm(@rest) is not none
}

// Reads 18:05, 6.30pm or the end of 9am-6.30. Without an am or pm, 6.30 is a decimal.
fn read_clock_time(text: Str, follows_am_or_pm: Bool = false) -> Reading? {
  time = try scan_clock_time(text)
  has_am_or_pm = time.is_before_am_or_pm()
  if time.has_point and not (has_am_or_pm or follows_am_or_pm) { return none }

  (hour, rest) = (numerals.cardinal(time.hours), time.rest)
  if time.minutes == 0 and has_am_or_pm { return Reading { words: hour, rest } }
  if time.minutes == 0 and 1 <= time.hours <= 12 {
    return Reading { words: "{hour} o'clock", rest }
  }

  Reading { words: "{hour} {numerals.second_half(time.minutes)}", rest }
}

// Strips a clock time, or an hour by itself.
fn strip_time(text: Str) -> Str? {
  if scan_clock_time(text) is some(time) { return time.rest }
  hour = try scan_number(text)
  if hour.decimals.is_empty() and hour.whole.parse_digits(10) is some(0..=23) {
    hour.rest
  } else {
    none
  }
}

// 5th, 2.50% and 10km only begin as a time does.
fn starts_with_time(text: Str) -> Bool {
  rest = strip_time(text) else return false
  read_number(text) is some(number)
    and number.rest.size >= rest.size
    and not starts_with_measure_word(rest)
}

// Reads the first time of 9am-5pm with its am, so that the dash is between two figures.
fn read_start_of_time_range(text: Str) -> Reading? {
  rest = try strip_am_or_pm(try strip_time(text))
  if not starts_with_time(try strip_dash(rest)) { return none }
  time = try (read_clock_time(text) else read_number(text))
  am_or_pm = skip_spaces(time.rest[..time.rest.size - rest.size])
  Reading { words: "{time.words} {am_or_pm}", rest, context: :am_or_pm }
}

fn read_fraction(text: Str) -> Reading? {
  (fraction, rest) = try scan_fraction(text)
  read_unit(fraction.words, rest) else Reading { words: fraction.words, rest }
}

fn read_mixed_number(number: Number) -> Reading? {
  fraction = try read_fraction(number.before_fraction())
  Reading { words: "{number.as_quantity()} and {fraction.words}", rest: fraction.rest }
}

fn read_number(text: Str) -> Reading? {
  number = try scan_number(text)
  read_unit(number.as_quantity(), number.rest)
    else read_ordinal(number)
    else read_plural(number)
    else read_mixed_number(number)
    else Reading { words: number.as_year_or_quantity(), rest: number.rest }
}

fn read_unsigned(text: Str, context: Context) -> Reading? {
  read_money(text)
    else read_start_of_time_range(text)
    else read_clock_time(text, follows_am_or_pm: context is :am_or_pm)
    else read_fraction(text)
    else read_number(text)
}

fn read_figure(text: Str, context: Context) -> Reading? {
  // A full stop may end a sentence, so it only starts a figure such as .5 after a space.
  if text.starts_with(".") and context is not :space { return none }

  unsigned = strip_dash(text) else return read_unsigned(text, context)
  dash = match context {
    :space => "minus"
    :figure | :am_or_pm => " to"
    :other => return none  // It's a hyphen, as in COVID-19.
  }

  reading = try read_unsigned(unsigned, context)
  Reading { words: "{dash} {reading.words}", rest: reading.rest, context: reading.context }
}

// Where a figure is in a text, and its words, with any spaces that part them from their neighbours.
pub data Figure { start: Int, end: Int, words: Text }

pub fn find_all(text: Str) -> List<Figure> {
  var found = List<Figure>(), rest = text, context = Context.space, follows_letter = false
  loop {
    if read_figure(rest, context) is some(reading) {
      before = if follows_letter and not reading.words.starts_with(" ") { " " } else { "" }
      after = if starts_with_letter(reading.rest) { " " } else { "" }
      found.push(Figure {
        start: text.size - rest.size,
        end: text.size - reading.rest.size,
        words: "{before}{reading.words}{after}",
      })

      rest = reading.rest
      context = reading.context
      follows_letter = true
    } else {
      next = rest.next_char() else return found
      context = if next.is_space() or next is '(' | '"' | '“' { :space } else { :other }
      follows_letter = unicode.is_letter(next)
    }
  }
}

// Returns the text with each figure replaced by the words that it's timed as.
pub fn spell(text: Str) -> Text {
  var spelled = "", done = 0
  for figure in find_all(text) {
    spelled.add(text[done..figure.start])
    spelled.add(figure.words)
    done = figure.end
  }

  spelled + text[done..]
}
