// Reads a quantity, a year, an ordinal, a decade or a fraction.
import ./magnitudes
import ./measures
import ./numerals
import ./scanning { Number, Reading, scan_fraction, scan_number, starts_with_letter, strip_word }

// Whole hundreds are said as a year is even in a measure, as in "fifteen hundred metres".
fn as_year_or_quantity(number: Number) -> Text {
  if number.whole.size == 4
      and number.decimals.is_empty()
      and number.whole_value() is some(value)
      and 1100 <= value <= 2099
      and (value % 100 == 0 or not measures.leads_to_unit(number.rest)) {
    return numerals.year(value)
  }

  number.as_quantity()
}

fn read_magnitude_or_sign(text: Str) -> Reading? {
  magnitudes.read_bn_or_tn(text) else measures.read_unit_sign(text)
}

fn read_with_magnitude_or_sign(number: Number) -> Reading? {
  (try read_magnitude_or_sign(number.rest)).after(number.as_quantity())
}

// The suffix has to be the number's own, since 20st is a weight.
fn read_ordinal(number: Number) -> Reading? {
  if not starts_with_letter(number.rest) { return none }
  words = numerals.ordinal(number.as_quantity())
  rest = try strip_word(number.rest, words.last_bytes(2))
  Reading { words, rest }
}

fn read_plural(number: Number) -> Reading? {
  if not number.decimals.is_empty() { return none }  // 9.58s is a time.
  rest = try strip_word(number.rest, "s")
  Reading { words: numerals.plural(as_year_or_quantity(number)), rest }
}

fn read_fraction(text: Str) -> Reading? {
  (fraction, rest) = try scan_fraction(text)
  ending = read_magnitude_or_sign(rest) else return Reading { words: fraction.words, rest }
  ending.after(fraction.words)
}

fn read_mixed_number(number: Number) -> Reading? {
  (try read_fraction(number.before_fraction())).after("{number.as_quantity()} and")
}

// Reads a number whose figure goes on past its digits, as 5bn, 5%, 5th, 50s and 5½ do.
fn read_with_ending(number: Number) -> Reading? {
  read_with_magnitude_or_sign(number)
    else read_ordinal(number)
    else read_plural(number)
    else read_mixed_number(number)
}

pub fn has_ending(text: Str) -> Bool {
  scan_number(text) is some(number) and read_with_ending(number) is not none
}

pub fn read(text: Str) -> Reading? {
  number = scan_number(text) else return read_fraction(text)
  read_with_ending(number) else Reading { words: as_year_or_quantity(number), rest: number.rest }
}
