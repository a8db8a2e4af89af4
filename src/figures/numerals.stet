// The British English words for whole numbers.

const small_names: List<Text> = [
  "zero", "one", "two", "three", "four", "five", "six", "seven", "eight", "nine", "ten", "eleven",
  "twelve", "thirteen", "fourteen", "fifteen", "sixteen", "seventeen", "eighteen", "nineteen",
]

const tens_names: List<Text> = [
  "twenty", "thirty", "forty", "fifty", "sixty", "seventy", "eighty", "ninety",
]

table Scale | value: Int {
  trillion  | 1_000_000_000_000
  billion   | 1_000_000_000
  million   | 1_000_000
  thousand  | 1_000
  hundred   | 100
}

// The numbers that the scales can name. A longer figure is read a digit at a time.
pub type Nameable = Int where 0 <= it < 1_000_000_000_000_000

pub fn cardinal(number: Nameable) -> Text {
  for scale in Scale.all {
    if number < scale.value { continue }
    leading = "{cardinal(number / scale.value)} {scale.name}"
    rest = number % scale.value
    if rest == 0 { return leading }
    return if rest < 100 { "{leading} and {cardinal(rest)}" } else { "{leading} {cardinal(rest)}" }
  }

  if number < 20 { return small_names[number] }
  tens = tens_names[number / 10 - 2]
  if number % 10 == 0 { tens } else { "{tens}-{small_names[number % 10]}" }
}

// Reads the second half of a year or a clock time, as in "nineteen oh five".
pub fn second_half(number: Nameable) -> Text {
  match number {
    0 => "hundred"
    1..=9 => "oh {cardinal(number)}"
    else => cardinal(number)
  }
}

pub fn year(number: Nameable) -> Text {
  if number is 2000..=2009 { return cardinal(number) }
  "{cardinal(number / 100)} {second_half(number % 100)}"
}

pub fn digit_by_digit(digits: Str) -> Text {
  require digits.bytes.all(digit => digit.is_digit())

  digits.bytes.map(digit => small_names[digit - '0']).join(" ")
}

const irregular_ordinals: List<(Text, Text)> = [
  ("one", "first"),
  ("two", "second"),
  ("three", "third"),
  ("five", "fifth"),
  ("eight", "eighth"),
  ("nine", "ninth"),
  ("twelve", "twelfth"),
  ("y", "ieth"),
]

// Turns "twenty-one" into "twenty-first".
pub fn ordinal(words: Str) -> Text {
  for (ending, replacement) in irregular_ordinals {
    if words.strip_suffix(ending) is some(stem) { return "{stem}{replacement}" }
  }

  "{words}th"
}

// Turns "nineteen ninety" into "nineteen nineties".
pub fn plural(words: Str) -> Text {
  if words.strip_suffix("y") is some(stem) { return "{stem}ies" }
  if words.ends_with("x") { "{words}es" } else { "{words}s" }
}
