// Finds the unit that makes a number a measure. A unit's sign, such as %, is part of the figure and
// is put into words. A unit's name, such as "miles", is left as it's written, and only shows that
// the number isn't a year or a time.
import unicode
import ./scanning {
  Reading, scan_fraction, scan_number, skip_spaces, starts_with_letter, strip_dash,
}

const unit_signs: List<(Text, Text)> = [
  ("%", "per cent"),
  ("°C", "degrees Celsius"),
  ("°F", "degrees Fahrenheit"),
  ("°", "degrees"),
]

pub fn read_unit_sign(text: Str) -> Reading? {
  for (sign, words) in unit_signs {
    if skip_spaces(text).strip_prefix(sign) is some(rest) {
      if sign is "°C" | "°F" and starts_with_letter(rest) { continue }  // It's "°Celsius".
      return Reading { words, rest }
    }
  }

  none
}

pub fn starts_with_unit_sign(text: Str) -> Bool { read_unit_sign(text) is not none }

// They only count in lower case, or "In 1959 Miles played" would lose its year.
const unit_names = [
  "miles", "kilometres", "metres", "feet", "tonnes", "pounds", "dollars", "euros", "km", "kg",
]

pub fn starts_with_unit_name(text: Str) -> Bool {
  unit_names.has(unicode.split_prefix_where(skip_spaces(text), unicode.is_letter).0)
}

// Takes what follows a number, and says whether it's a unit's name, or the rest of a range that
// ends in any unit, as 1250-1300°C does.
pub fn leads_to_unit(text: Str) -> Bool {
  end = strip_dash(text) else return starts_with_unit_name(text)
  high = scan_number(end) else return false
  rest = if scan_fraction(high.before_fraction()) is some((_, after)) { after } else { high.rest }
  starts_with_unit_name(rest) or starts_with_unit_sign(rest)
}
