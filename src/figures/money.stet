// Reads a sum of money, which may be a range.
import ./magnitudes
import ./measures
import ./numerals
import ./scanning {
  Fraction, Number, Reading, scan_fraction, scan_number, starts_with_letter, strip_dash,
}

table Currency | symbol: Str | small_unit: Str | small_units: Str {
  pound        | "£"         | "penny"         | "pence"
  dollar       | "$"         | "cent"          | "cents"
  euro         | "€"         | "cent"          | "cents"
}

fn Currency.name_for(self, amount: Str) -> Text {
  if amount == "one" { "one {@name}" } else { "{amount} {@name}s" }
}

// Reads 4.50 as "four pounds fifty", and 0.50 as "fifty pence".
fn Currency.price(self, number: Number) -> Text? {
  if number.decimals.size != 2 { return none }
  whole = try number.whole_value()
  change = try number.decimals.parse_digits(10)
  if change == 0 { return @name_for(numerals.cardinal(whole)) }
  if whole > 0 {
    return "{@name_for(numerals.cardinal(whole))} {numerals.cardinal(change)}"
  }

  "{numerals.cardinal(change)} {if change == 1 { @small_unit } else { @small_units }}"
}

// One end of a sum. Its words don't have the currency, and its price, if it's said as one, does.
type Amount { words: Text, rest: Str, price: Text? = none, has_magnitude: Bool = false }

fn with_magnitude(words: Str, text: Str) -> Amount? {
  from text

  magnitude = try magnitudes.read(text)
  Amount { words: "{words} {magnitude.words}", rest: magnitude.rest, has_magnitude: true }
}

fn Currency.read_amount(self, text: Str) -> Amount? {
  from text

  if scan_fraction(text) is some((fraction, rest)) {
    return with_magnitude(fraction.share, rest)
      else Amount { words: fraction.words, rest, price: "{fraction.share} {@name}" }
  }

  // The fractions in "£4.99 ½ price" and "£5 ½% off" aren't the sum's.
  number = try scan_number(text)
  if number.decimals.is_empty()
      and scan_fraction(number.before_fraction()) is some((fraction, rest))
      and not measures.starts_with_unit_sign(rest) {
    words = "{number.as_quantity()} and {fraction.words}"
    return with_magnitude(words, rest) else Amount { words, rest }
  }

  words = number.as_quantity()
  with_magnitude(words, number.rest) else Amount { words, rest: number.rest, price: @price(number) }
}

// An amount, and any other that a dash joins to it.
type Sum { currency: Currency, low: Amount, high: Amount? = none, repeats_sign: Bool = false }

fn scan_sum(text: Str) -> Sum? {
  currency = try Currency.all.first_where(currency => text.starts_with(currency.symbol))
  low = try currency.read_amount(text[currency.symbol.size..])
  after = strip_dash(low.rest) else return Sum { currency, low }
  high = currency.read_amount(after.trim_prefix(currency.symbol))
  Sum { currency, low, high, repeats_sign: after.starts_with(currency.symbol) }
}

// The currency is written first but said last, so £5-£10m is "five to ten million pounds".
fn Sum.reading(take self) -> Reading {
  // Without a magnitude at their end, the two amounts of £5-£10 or £1m-2 are read one by one.
  if @high is some(high) and (high.has_magnitude or not (@low.has_magnitude or @repeats_sign)) {
    if @low.price is some(lowest) and high.price is some(highest) {
      return Reading { words: "{lowest} to {highest}", rest: high.rest }
    }

    return Reading { words: @currency.name_for("{@low.words} to {high.words}"), rest: high.rest }
  }

  Reading { words: @low.price else @currency.name_for(@low.words), rest: @low.rest }
}

// If the sum runs straight into unknown letters, as £1000s and £5m-1b do, returns the text from
// those letters on.
fn Sum.run_on(self) -> Str? {
  rest = @high?.rest else @low.rest
  if starts_with_letter(rest) { rest } else { none }
}

// Returns the size of the sum that the text begins with, if it runs on.
pub fn run_on_size(text: Str) -> Int? {
  sum = try scan_sum(text)
  text.size - (try sum.run_on()).size
}

fn find_fraction(text: Str) -> Int? {
  Fraction.all.filter_map(fraction => text.find_bytes(fraction.symbol)).min()
}

pub fn read(text: Str) -> Reading? {
  sum = try scan_sum(text)
  run_on = sum.run_on() else return sum.reading()

  // A sum that runs on is only timed. Any fraction in it counts as another figure, so it's read up
  // to there, even if that leaves only its sign.
  cut = find_fraction(text[..text.size - run_on.size]) else return sum.reading()
  start = scan_sum(text[..cut]) else return Reading { words: sum.currency.name, rest: text[cut..] }
  reading = start.reading()
  Reading { words: reading.words, rest: text[cut - reading.rest.size..] }
}
