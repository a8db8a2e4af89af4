// Reads the thousands, millions, billions or trillions that follow an amount.
import ./scanning { Reading, count_digits, skip_spaces, strip_word }

table Magnitude | abbreviation: Str {
  thousand      | "k"
  million       | "m"
  billion       | "bn"
  trillion      | "tn"
}

// Unlike k and m, bn and tn can't be metres or initials, so they need no currency and may follow a
// space.
pub fn read_bn_or_tn(text: Str) -> Reading? {
  parted = skip_spaces(text)
  for magnitude in [Magnitude.billion, :trillion] {
    rest = strip_word(parted, magnitude.abbreviation) else continue
    is_postcode = parted.size < text.size and count_digits(rest) > 0  // As in "5 BN1".
    if not is_postcode { return Reading { words: magnitude.name, rest } }
  }

  none
}

// Reads any magnitude, as only a sum of money may have.
pub fn read(text: Str) -> Reading? {
  parted = text.strip_prefix("-") else skip_spaces(text)
  for magnitude in Magnitude.all {
    after = strip_word(text, magnitude.abbreviation) else strip_word(parted, magnitude.name)
    if after is some(rest) { return Reading { words: magnitude.name, rest } }
  }

  read_bn_or_tn(text)
}
