// Finds the figures in a presenter's words, and says how each is read out.
import unicode
import ./figures/magnitudes
import ./figures/measures
import ./figures/numbers
import ./figures/numerals
import ./figures/scanning {
  Context, Number, Reading, count_digits, scan_fraction, scan_number, skip_spaces,
  starts_with_letter, strip_dash, strip_word,
}

table Currency | symbol: Str | small_unit: Str | small_units: Str {
  pound        | "£"         | "penny"         | "pence"
  dollar       | "$"         | "cent"          | "cents"
  euro         | "€"         | "cent"          | "cents"
}

fn Currency.name_for(self, amount: Str) -> Text {
  if amount == "one" { "one {@name}" } else { "{amount} {@name}s" }
}

// Reads 4.50 as "four pounds fifty", and 0.50 as "fifty pence".
fn Currency.price(self, number: Number) -> Text? {
  if number.decimals.size != 2 { return none }
  whole = try number.whole_value()
  change = try number.decimals.parse_digits(10)
  if change == 0 { return @name_for(numerals.cardinal(whole)) }
  if whole > 0 {
    return "{@name_for(numerals.cardinal(whole))} {numerals.cardinal(change)}"
  }

  "{numerals.cardinal(change)} {if change == 1 { @small_unit } else { @small_units }}"
}

// One end of a sum. Its words don't have the currency, and its price, if it's said as one, does.
type Amount { words: Text, rest: Str, price: Text? = none, has_magnitude: Bool = false }

fn with_magnitude(words: Str, text: Str) -> Amount? {
  from text

  magnitude = try magnitudes.read(text)
  Amount { words: "{words} {magnitude.words}", rest: magnitude.rest, has_magnitude: true }
}

fn Currency.read_amount(self, text: Str, with_fraction: Bool = true) -> Amount? {
  from text

  if with_fraction and scan_fraction(text) is some((fraction, rest)) {
    return with_magnitude(fraction.share, rest)
      else Amount { words: fraction.words, rest, price: "{fraction.share} {@name}" }
  }

  // The fractions in "£4.99 ½ price" and "£5 ½% off" aren't the sum's.
  number = try scan_number(text)
  if with_fraction
      and number.decimals.is_empty()
      and scan_fraction(number.before_fraction()) is some((fraction, rest))
      and not measures.starts_with_unit_sign(rest) {
    words = "{number.as_quantity()} and {fraction.words}"
    return with_magnitude(words, rest) else Amount { words, rest }
  }

  words = number.as_quantity()
  with_magnitude(words, number.rest) else Amount { words, rest: number.rest, price: @price(number) }
}

fn scan_currency(text: Str) -> (Currency, Str)? {
  currency = try Currency.all.first_where(currency => text.starts_with(currency.symbol))
  (currency, text[currency.symbol.size..])
}

// If this begins with a sum that runs straight into unknown letters, as £1000s and £5m-1b do,
// returns the text from those letters on.
pub fn after_run_on_sum(text: Str) -> Str? {
  (currency, amounts) = try scan_currency(text)
  var rest = (try currency.read_amount(amounts)).rest
  if strip_dash(rest) is some(after)
      and currency.read_amount(after.trim_prefix(currency.symbol)) is some(high) {
    rest = high.rest
  }

  if starts_with_letter(rest) { rest } else { none }
}

// The currency is written first but said last, so £5-£10m is "five to ten million pounds".
fn read_money(text: Str) -> Reading? {
  (currency, amounts) = try scan_currency(text)

  // A sum that runs on is only timed, with its sign as a word and any fraction as another figure.
  runs_on = after_run_on_sum(text) is not none
  low = currency.read_amount(amounts, with_fraction: not runs_on)
    else return if runs_on { Reading { words: currency.name, rest: amounts } } else { none }

  // Without a magnitude at their end, the two amounts of £5-£10 or £1m-2 are read one by one.
  if strip_dash(low.rest) is some(after)
      and currency.read_amount(after.trim_prefix(currency.symbol), not runs_on) is some(high)
      and (high.has_magnitude or not (low.has_magnitude or after.starts_with(currency.symbol))) {
    if low.price is some(lowest) and high.price is some(highest) {
      return Reading { words: "{lowest} to {highest}", rest: high.rest }
    }

    return Reading { words: currency.name_for("{low.words} to {high.words}"), rest: high.rest }
  }

  Reading { words: low.price else currency.name_for(low.words), rest: low.rest }
}

fn strip_am_or_pm(text: Str) -> Str? {
  for word in ["am", "pm", "a.m.", "p.m.", "a.m", "p.m"] {
    if strip_word(skip_spaces(text), word) is some(rest) { return rest }
  }

  none
}

// 18:05, or 6.30, which may only be a decimal.
type ClockTime { hours: Size, minutes: Size, has_point: Bool, rest: Str }

fn scan_clock_time(text: Str) -> ClockTime? {
  size = count_digits(text)
  if size is not 1..=2 or text.get(size) is not some(':' | '.') { return none }
  after = text[size + 1..]
  if count_digits(after) != 2 { return none }
  hours = try text[..size].parse_digits(10)
  minutes = try after[..2].parse_digits(10)
  if hours > 23 or minutes > 59 { return none }
  ClockTime { hours, minutes, has_point: text[size] == '.', rest: after[2..] }
}

// The two ends of 6.30-7.30pm share their pm. So do those of 6.30-7:30pm, or 6.30 would be a
// decimal.
fn ClockTime.is_before_am_or_pm(self) -> Bool {
  if strip_dash(@rest) is some(after) and scan_number(after) is some(end) {
    rest = if @has_point and scan_clock_time(after) is some(time) { time.rest } else { end.rest }
    return strip_am_or_pm(rest) is not none
  }

  strip_am_or_pm(@rest) is not none
}

// Reads 18:05, 6.30pm or the end of 9am-6.30. Without an am or pm, 6.30 is a decimal.
fn read_clock_time(text: Str, follows_am_or_pm: Bool = false) -> Reading? {
  time = try scan_clock_time(text)
  has_am_or_pm = time.is_before_am_or_pm()
  if time.has_point and not (has_am_or_pm or follows_am_or_pm) { return none }

  (hour, rest) = (numerals.cardinal(time.hours), time.rest)
  if time.minutes == 0 and has_am_or_pm { return Reading { words: hour, rest } }
  if time.minutes == 0 and 1 <= time.hours <= 12 {
    return Reading { words: "{hour} o'clock", rest }
  }

  Reading { words: "{hour} {numerals.second_half(time.minutes)}", rest }
}

// Strips a clock time, or an hour by itself.
fn strip_time(text: Str) -> Str? {
  if scan_clock_time(text) is some(time) { return time.rest }
  hour = try scan_number(text)
  if hour.decimals.is_empty() and hour.whole.parse_digits(10) is some(0..=23) {
    hour.rest
  } else {
    none
  }
}

// 5th, 2.50% and 10km only begin as a time does.
fn starts_with_time(text: Str) -> Bool {
  rest = strip_time(text) else return false
  numbers.read(text) is some(number)
    and number.rest.size >= rest.size
    and not measures.starts_with_unit_name(rest)
}

// Reads the first time of 9am-5pm with its am, so that the dash is between two figures.
fn read_start_of_time_range(text: Str) -> Reading? {
  rest = try strip_am_or_pm(try strip_time(text))
  if not starts_with_time(try strip_dash(rest)) { return none }
  time = try (read_clock_time(text) else numbers.read(text))
  am_or_pm = skip_spaces(time.rest[..time.rest.size - rest.size])
  Reading { words: "{time.words} {am_or_pm}", rest, context: :am_or_pm }
}

fn read_unsigned(text: Str, context: Context) -> Reading? {
  read_money(text)
    else read_start_of_time_range(text)
    else read_clock_time(text, follows_am_or_pm: context is :am_or_pm)
    else numbers.read(text)
}

fn read_figure(text: Str, context: Context) -> Reading? {
  // A full stop may end a sentence, so it only starts a figure such as .5 after a space.
  if text.starts_with(".") and context is not :space { return none }

  unsigned = strip_dash(text) else return read_unsigned(text, context)
  dash = match context {
    :space => "minus"
    :figure | :am_or_pm => " to"
    :other => return none  // It's a hyphen, as in COVID-19.
  }

  reading = try read_unsigned(unsigned, context)
  Reading { words: "{dash} {reading.words}", rest: reading.rest, context: reading.context }
}

// Where a figure is in a text, and its words, with any spaces that part them from their neighbours.
pub data Figure { start: Int, end: Int, words: Text }

pub fn find_all(text: Str) -> List<Figure> {
  var found = List<Figure>(), rest = text, context = Context.space, follows_letter = false
  loop {
    if read_figure(rest, context) is some(reading) {
      before = if follows_letter and not reading.words.starts_with(" ") { " " } else { "" }
      after = if starts_with_letter(reading.rest) { " " } else { "" }
      found.push(Figure {
        start: text.size - rest.size,
        end: text.size - reading.rest.size,
        words: "{before}{reading.words}{after}",
      })

      rest = reading.rest
      context = reading.context
      follows_letter = true
    } else {
      next = rest.next_char() else return found
      context = if next.is_space() or next is '(' | '"' | '“' { :space } else { :other }
      follows_letter = unicode.is_letter(next)
    }
  }
}

// Returns the text with each figure replaced by the words that it's timed as.
pub fn spell(text: Str) -> Text {
  var spelled = "", done = 0
  for figure in find_all(text) {
    spelled.add(text[done..figure.start])
    spelled.add(figure.words)
    done = figure.end
  }

  spelled + text[done..]
}
