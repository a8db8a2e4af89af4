import ./counting

test "quantities" {
  expect spell("Some 1,250 homes.") == "Some one thousand two hundred and fifty homes."
  expect spell("3.14, then 2.") == "three point one four, then two."
  expect spell("up .5") == "up zero point five"
  expect spell("It ended.5 left") == "It ended.five left"
  expect spell("1,2,3") == "one,two,three"
}

test "a year has four digits and no comma" {
  expect spell("1984") == "nineteen eighty-four"
  expect spell("1,984") == "one thousand nine hundred and eighty-four"
  expect spell("2100") == "two thousand one hundred"
  expect spell("the 1990s and '80s") == "the nineteen nineties and 'eighties"
}

test "codes and very long numbers are read a digit at a time" {
  expect spell("0800") == "zero eight zero zero"
  expect counting.count_words("9".repeat(40)) == 40
}

test "ordinals and measures" {
  expect spell("21st, 2ND") == "twenty-first, second"
  expect spell("5stars") == "five stars"
  expect spell("3.5% or 1200 %") == "three point five per cent or one thousand two hundred per cent"
  expect spell("30°C") == "thirty degrees Celsius"
}

test "a dash is a sign, a range or a hyphen" {
  expect spell("to -5°") == "to minus five degrees"
  expect spell("10–15%") == "ten to fifteen per cent"
  expect spell("COVID-19") == "COVID-nineteen"
  expect spell("a 45-year-old - 3 times") == "a forty-five-year-old - three times"
}

test "clock times" {
  expect spell("18:05, 18:00, 06:00") == "eighteen oh five, eighteen hundred, six o'clock"
  expect spell("6.30pm, 7:00 a.m., 8pm") == "six thirty pm, seven a.m., eight pm"
  expect spell("6.30 amps") == "six point three zero amps"
  expect spell("50:50") == "fifty:fifty"
}

test "letters after a figure are only its ending where they can be" {
  expect spell("He was 20st") == "He was twenty st"
  expect spell("in 9.58s") == "in nine point five eight s"
  expect spell("20°Celsius") == "twenty degrees Celsius"
}

test "a figure may go on after a dash or a space" {
  expect spell("a £3-million deal") == "a three million pounds deal"
  expect spell("6.30-7.30pm") == "six thirty to seven thirty pm"
  expect spell("£1.50-2.50") == "one pound fifty to two pounds fifty"
  expect spell("2 ½ hours") == "two and a half hours"
  expect spell("In 1984 ½ left") == "In nineteen eighty-four a half left"
}

type Small = Int where 1 <= it <= 999

test "only a number's own ending makes it an ordinal, and a decimal has no plural" (number: Small) {
  own = match if number % 100 is 11..=13 { 0 } else { number % 10 } {
    1 => "st"
    2 => "nd"
    3 => "rd"
    else => "th"
  }

  for ending in ["st", "nd", "rd", "th"] {
    expect (spell("{number}{ending}") == spell("{number} {ending}")) == (ending != own)
  }

  expect spell("0.{number}s") == spell("0.{number} s")
}

test "the ways to write one figure are all read alike" (first: Small, second: Small) {
  (early, late) = ("{first % 12 + 1}.{first % 50 + 10}", "{second % 12 + 1}.{second % 50 + 10}")
  for (short, full) in [
    ("{early}-{late}pm", "{early.replace(".", ":")} to {late}pm"),
    ("{early}–11 p.m.", "{early.replace(".", ":")} to 11 p.m."),
    ("£{early}-{late}", "£{early} to £{late}"),
    ("€{first}-billion", "€{first}bn"),
    ("{first} ¾%", "{first}¾%"),
    ("{first}°Fahrenheit", "{first}°F"),
  ] {
    expect spell(short) == spell(full)
  }
}

type Hour = Int where 0 <= it <= 23
type Minute = Int where 1 <= it <= 59
type DrawnTime { hour: Hour, minute: Minute }

// Each way to write it, and how that's said.
fn DrawnTime.forms(self) -> List<(Text, Text)> {
  hour = numerals.cardinal(@hour)
  said = "{hour} {numerals.second_half(@minute)}"
  [
    ("{@hour}", hour),
    ("{@hour}.{@minute.zero_pad(2)}", said),
    ("{@hour}:{@minute.zero_pad(2)}", said),
  ]
}

const halves_of_day = ["", "am", " PM", "a.m.", " p.m"]

fn said_after(half: Str) -> Text {
  if half.is_empty() { "" } else { " {half.trim()}" }
}

test "a dash between two times is \"to\" if either has am or pm" (
  from: DrawnTime,
  until: DrawnTime,
) {
  for (start, start_said) in from.forms() {
    for (end, end_said) in until.forms() {
      for first in halves_of_day {
        for second in halves_of_day.filter(half => not (half.is_empty() and first.is_empty())) {
          for dash in ["-", "–"] {
            expect spell("Open {start}{first}{dash}{end}{second}, daily")
              == "Open {start_said}{said_after(first)} to {end_said}{said_after(second)}, daily"
          }
        }
      }
    }
  }
}

test "ranges of times that run on, or are on the hour" {
  expect spell("9am-1.30pm-5.15") == "nine am to one thirty pm to five fifteen"
  expect spell("6.00-7:30pm") == "six to seven thirty pm"
  expect spell("6:00-7:00pm") == "six o'clock to seven pm"
  expect spell(each("9am-5.00", "9am-5:00")) == "nine am to five o'clock"
  expect spell("9am-17.00") == "nine am to seventeen hundred"
  expect spell("9am - 1.15") == "nine am - one point one five"
}

test "a dash after am or pm is still a hyphen unless it joins two times" {
  (before, after) = each(
    ("9am", each("50", "1,000", "3.5", "5.75", "2.50%", "5th", "2½", "5bn", "10km", "£5", "ish")),
    (each("90am", "9.5am", "9 amps", "I am", "£9am"), "5"),
  )

  expect spell("{before}-{after}") == "{spell(before)}-{spell(after)}"
}

expect spell("2½% or ¾") == "two and a half per cent or three quarters"
expect spell("M25 and A1M") == "M twenty-five and A one M"

// Pieces that make many kinds of figure when they're put side by side.
const fragments = [
  "1", "0", "20", "000", ",", ".", "-", "–", " ", "%", "°", "th", "s", "é", "£", "m", ":", "pm",
  "½",
]

test "no digit is left, and spelling again changes nothing" (choices: List<u8>, noise: Text) {
  text = choices.map(choice => fragments[Int(choice) % fragments.size]).join("") + noise
  spelled = spell(text)
  expect not spelled.bytes.any(byte => byte.is_digit())
  expect spell(spelled) == spelled
}

test "a text has words exactly when it's spelled with a letter" (choices: List<u8>, noise: Text) {
  pieces = choices.map(choice => fragments[Int(choice) % fragments.size])
  for text in pieces + [pieces.join(""), noise] {
    expect counting.has_words(text) == spell(text).chars.any(unicode.is_letter)
    expect counting.count_words(text) > 0 or not counting.has_words(text)
  }
}
