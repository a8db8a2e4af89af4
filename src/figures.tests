import ./counting

test "quantities" {
  expect spell("Some 1,250 homes.") == "Some one thousand two hundred and fifty homes."
  expect spell("3.14, then 2.") == "three point one four, then two."
  expect spell("up .5") == "up zero point five"
  expect spell("It ended.5 left") == "It ended.five left"
  expect spell("1,2,3") == "one,two,three"
}

test "a year has four digits and no comma" {
  expect spell("1984") == "nineteen eighty-four"
  expect spell("1,984") == "one thousand nine hundred and eighty-four"
  expect spell("2100") == "two thousand one hundred"
  expect spell("the 1990s and '80s") == "the nineteen nineties and 'eighties"
}

test "codes and very long numbers are read a digit at a time" {
  expect spell("0800") == "zero eight zero zero"
  expect counting.count_words("9".repeat(40)) == 40
}

test "ordinals and measures" {
  expect spell("21st, 2ND") == "twenty-first, second"
  expect spell("5stars") == "five stars"
  expect spell("3.5% or 1200 %") == "three point five per cent or one thousand two hundred per cent"
  expect spell("30°C") == "thirty degrees Celsius"
}

test "a dash is a sign, a range or a hyphen" {
  expect spell("to -5°") == "to minus five degrees"
  expect spell("10–15%") == "ten to fifteen per cent"
  expect spell("COVID-19") == "COVID-nineteen"
  expect spell("a 45-year-old - 3 times") == "a forty-five-year-old - three times"
}

test "letters after a figure are only its ending where they can be" {
  expect spell("He was 20st") == "He was twenty st"
  expect spell("in 9.58s") == "in nine point five eight s"
  expect spell("20°Celsius") == "twenty degrees Celsius"
}

test "a figure may go on after a dash or a space" {
  expect spell("a £3-million deal") == "a three million pounds deal"
  expect spell("6.30-7.30pm") == "six thirty to seven thirty pm"
  expect spell("£1.50-2.50") == "one pound fifty to two pounds fifty"
  expect spell("2 ½ hours") == "two and a half hours"
  expect spell("In 1984 ½ left") == "In nineteen eighty-four a half left"
}

type Small = Int where 1 <= it <= 999

test "only a number's own ending makes it an ordinal, and a decimal has no plural" (number: Small) {
  own = match if number % 100 is 11..=13 { 0 } else { number % 10 } {
    1 => "st"
    2 => "nd"
    3 => "rd"
    else => "th"
  }

  for ending in ["st", "nd", "rd", "th"] {
    expect (spell("{number}{ending}") == spell("{number} {ending}")) == (ending != own)
  }

  expect spell("0.{number}s") == spell("0.{number} s")
}

test "the ways to write one figure are all read alike" (first: Small, second: Small) {
  (early, late) = ("{first % 12 + 1}.{first % 50 + 10}", "{second % 12 + 1}.{second % 50 + 10}")
  for (short, full) in [
    ("{early}-{late}pm", "{early.replace(".", ":")} to {late}pm"),
    ("{early}–11 p.m.", "{early.replace(".", ":")} to 11 p.m."),
    ("£{early}-{late}", "£{early} to £{late}"),
    ("€{first}-billion", "€{first}bn"),
    ("{first} ¾%", "{first}¾%"),
    ("{first}°Fahrenheit", "{first}°F"),
  ] {
    expect spell(short) == spell(full)
  }
}

expect spell("2½% or ¾") == "two and a half per cent or three quarters"
expect spell("M25 and A1M") == "M twenty-five and A one M"

// Pieces that make many kinds of figure when they're put side by side.
const fragments = [
  "1", "0", "20", "000", ",", ".", "-", "–", " ", "%", "°", "th", "s", "é", "£", "m", ":", "pm",
  "½",
]

test "no digit is left, and spelling again changes nothing" (choices: List<u8>, noise: Text) {
  text = choices.map(choice => fragments[Int(choice) % fragments.size]).join("") + noise
  spelled = spell(text)
  expect not spelled.bytes.any(byte => byte.is_digit())
  expect spell(spelled) == spelled
}

test "a text has words exactly when it's spelled with a letter" (choices: List<u8>, noise: Text) {
  pieces = choices.map(choice => fragments[Int(choice) % fragments.size])
  for text in pieces + [pieces.join(""), noise] {
    expect counting.has_words(text) == spell(text).chars.any(unicode.is_letter)
    expect counting.count_words(text) > 0 or not counting.has_words(text)
  }
}
