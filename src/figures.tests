import ./counting

test "quantities" {
  expect spell("Some 1,250 homes.") == "Some one thousand two hundred and fifty homes."
  expect spell("3.14, then 2.") == "three point one four, then two."
  expect spell("up .5") == "up zero point five"
  expect spell("It ended.5 left") == "It ended.five left"
  expect spell("1,2,3") == "one,two,three"
}

test "a year has four digits and no comma" {
  expect spell("1984") == "nineteen eighty-four"
  expect spell("1,984") == "one thousand nine hundred and eighty-four"
  expect spell("2100") == "two thousand one hundred"
  expect spell("the 1990s and '80s") == "the nineteen nineties and 'eighties"
}

test "codes and very long numbers are read a digit at a time" {
  expect spell("0800") == "zero eight zero zero"
  expect counting.count_words("9".repeat(40)) == 40
}

test "ordinals and measures" {
  expect spell("21st, 2ND") == "twenty-first, second"
  expect spell("5stars") == "five stars"
  expect spell("3.5% or 1200 %") == "three point five per cent or one thousand two hundred per cent"
  expect spell("30°C") == "thirty degrees Celsius"
}

test "a dash is a sign, a range or a hyphen" {
  expect spell("to -5°") == "to minus five degrees"
  expect spell("10–15%") == "ten to fifteen per cent"
  expect spell("COVID-19") == "COVID-nineteen"
  expect spell("a 45-year-old - 3 times") == "a forty-five-year-old - three times"
}

test "money" {
  expect spell("£1, $1999 or €2")
    == "one pound, one thousand nine hundred and ninety-nine dollars or two euros"
  expect spell("£4.50 £4.00 £0.50 $0.01") == "four pounds fifty four pounds fifty pence one cent"
  expect spell(each("£3.25m", "£3.25 million")) == "three point two five million pounds"
  expect spell("$5-10bn") == "five to ten billion dollars"
  expect spell("£5-£10 more") == "five pounds to ten pounds more"
  expect spell("a US$2k-a-day loss of -£3")
    == "a US two thousand dollars-a-day loss of minus three pounds"
}

test "a range that ends in a magnitude says its currency once" {
  expect spell(each("£50-£60m", "£50-£60 million", "£50–60m")) == "fifty to sixty million pounds"
  expect spell(each("£1m-2m", "£1 million-£2 million")) == "one million to two million pounds"
  expect spell("£500k-£1m") == "five hundred thousand to one million pounds"
}

test "other ranges say the currency where it's written" {
  expect spell("£50-£60") == "fifty pounds to sixty pounds"
  expect spell("£5-$7m") == "five pounds to seven million dollars"
  expect spell("£1m-2") == "one million pounds to two"
  expect spell("£5 - £7m") == "five pounds - seven million pounds"
}

test "a fraction is part of its sum" {
  expect spell(each("£2½m", "£2 ½ million")) == "two and a half million pounds"
  expect spell("£1½ or $2½-3") == "one and a half pounds or two and a half to three dollars"
  expect spell("£½m or €¾") == "half a million pounds or three quarters of a euro"
  expect spell("£¼-½m") == "a quarter to half a million pounds"
  expect spell("£4.99 ½ price") == "four pounds ninety-nine a half price"
  expect spell("£5 ½% off") == "five pounds a half per cent off"
}

test "bn and tn count after any figure, but k and m only straight after a sum" {
  expect spell("$5 bn") == "five billion dollars"
  expect spell("2.5bn or 2½ tn") == "two point five billion or two and a half trillion"
  expect spell("1500bn") == "one thousand five hundred billion"
  expect spell("2m or 5k") == "two m or five k"
  expect spell("£5 M&S voucher") == "five pounds M&S voucher"
  expect spell("5 BN1, 5 TNT, 2nd Bn") == "five BN one, five TNT, second Bn"
}

test "clock times" {
  expect spell("18:05, 18:00, 06:00") == "eighteen oh five, eighteen hundred, six o'clock"
  expect spell("6.30pm, 7:00 a.m., 8pm") == "six thirty pm, seven a.m., eight pm"
  expect spell("6.30 amps") == "six point three zero amps"
  expect spell("50:50") == "fifty:fifty"
}

test "letters after a figure are only its ending where they can be" {
  expect spell("He was 20st") == "He was twenty st"
  expect spell("in 9.58s") == "in nine point five eight s"
  expect spell("20°Celsius") == "twenty degrees Celsius"
}

test "a figure may go on after a dash or a space" {
  expect spell("a £3-million deal") == "a three million pounds deal"
  expect spell("6.30-7.30pm") == "six thirty to seven thirty pm"
  expect spell("£1.50-2.50") == "one pound fifty to two pounds fifty"
  expect spell("2 ½ hours") == "two and a half hours"
  expect spell("In 1984 ½ left") == "In nineteen eighty-four a half left"
}

type Small = Int where 1 <= it <= 999

test "only a number's own ending makes it an ordinal, and a decimal has no plural" (number: Small) {
  own = match if number % 100 is 11..=13 { 0 } else { number % 10 } {
    1 => "st"
    2 => "nd"
    3 => "rd"
    else => "th"
  }

  for ending in ["st", "nd", "rd", "th"] {
    expect (spell("{number}{ending}") == spell("{number} {ending}")) == (ending != own)
  }

  expect spell("0.{number}s") == spell("0.{number} s")
}

test "the ways to write one figure are all read alike" (first: Small, second: Small) {
  (early, late) = ("{first % 12 + 1}.{first % 50 + 10}", "{second % 12 + 1}.{second % 50 + 10}")
  for (short, full) in [
    ("{early}-{late}pm", "{early.replace(".", ":")} to {late}pm"),
    ("{early}–11 p.m.", "{early.replace(".", ":")} to 11 p.m."),
    ("£{early}-{late}", "£{early} to £{late}"),
    ("€{first}-billion", "€{first}bn"),
    ("{first} ¾%", "{first}¾%"),
    ("{first}°Fahrenheit", "{first}°F"),
  ] {
    expect spell(short) == spell(full)
  }
}

table Sign | text: Str | said: Str {
  pounds   | "£"       | "pounds"
  dollars  | "$"       | "dollars"
  euros    | "€"       | "euros"
}

table Part | text: Str | said: Str {
  whole    | ""        | ""
  decimal  | ".5"      | " point five"
  half     | "½"       | " and a half"
  spaced   | " ¾"      | " and three quarters"
}

table Times  | text: Str  | said: Str {
  k          | "k"        | " thousand"
  m          | "m"        | " million"
  capital    | "M"        | " million"
  bn         | "bn"       | " billion"
  spaced_bn  | " bn"      | " billion"
  tn         | "tn"       | " trillion"
  spaced_tn  | " tn"      | " trillion"
  word       | " million" | " million"
  hyphenated | "-billion" | " billion"
}

type Drawn { whole: Small, part: Part }

fn Drawn.text(self) -> Text { "{@whole}{@part.text}" }

fn Drawn.said(self) -> Text { "{numerals.cardinal(@whole)}{@part.said}" }

test "a sum is its amounts and magnitudes in order, and then its currency" (
  sign: Sign,
  low: Drawn,
  low_times: Times?,
  high: Drawn,
  times: Times,
) {
  (end, end_said) = ("{high.text()}{times.text}", "{high.said()}{times.said} {sign.said}")
  expect spell("{sign.text}{end}") == end_said
  for dash in ["-", "–", "-{sign.text}", "–{sign.text}"] {
    expect spell("a {sign.text}{low.text()}{low_times?.text else ""}{dash}{end} loss")
      == "a {low.said()}{low_times?.said else ""} to {end_said} loss"
  }
}

test "a figure with no currency has bn and tn, and no other short magnitude" (figure: Drawn) {
  for (short, said) in [("bn", "billion"), ("tn", "trillion"), ("k", "k"), ("m", "m")] {
    for gap in ["", " "] {
      expect spell("{figure.text()}{gap}{short}") == "{figure.said()} {said}"
    }
  }
}

type Hour = Int where 0 <= it <= 23
type Minute = Int where 1 <= it <= 59
type DrawnTime { hour: Hour, minute: Minute }

// Each way to write it, and how that's said.
fn DrawnTime.forms(self) -> List<(Text, Text)> {
  hour = numerals.cardinal(@hour)
  said = "{hour} {numerals.second_half(@minute)}"
  [
    ("{@hour}", hour),
    ("{@hour}.{@minute.zero_pad(2)}", said),
    ("{@hour}:{@minute.zero_pad(2)}", said),
  ]
}

const halves_of_day = ["", "am", " PM", "a.m.", " p.m"]

fn said_after(half: Str) -> Text {
  if half.is_empty() { "" } else { " {half.trim()}" }
}

test "a dash between two times is \"to\" if either has am or pm" (
  from: DrawnTime,
  until: DrawnTime,
) {
  for (start, start_said) in from.forms() {
    for (end, end_said) in until.forms() {
      for first in halves_of_day {
        for second in halves_of_day.filter(half => not (half.is_empty() and first.is_empty())) {
          for dash in ["-", "–"] {
            expect spell("Open {start}{first}{dash}{end}{second}, daily")
              == "Open {start_said}{said_after(first)} to {end_said}{said_after(second)}, daily"
          }
        }
      }
    }
  }
}

test "ranges of times that run on, or are on the hour" {
  expect spell("9am-1.30pm-5.15") == "nine am to one thirty pm to five fifteen"
  expect spell("6.00-7:30pm") == "six to seven thirty pm"
  expect spell("6:00-7:00pm") == "six o'clock to seven pm"
  expect spell(each("9am-5.00", "9am-5:00")) == "nine am to five o'clock"
  expect spell("9am-17.00") == "nine am to seventeen hundred"
  expect spell("9am - 1.15") == "nine am - one point one five"
}

test "a dash after am or pm is still a hyphen unless it joins two times" {
  (before, after) = each(
    ("9am", each("50", "1,000", "3.5", "5.75", "2.50%", "5th", "2½", "5bn", "10km", "£5", "ish")),
    (each("90am", "9.5am", "9 amps", "I am", "£9am"), "5"),
  )

  expect spell("{before}-{after}") == "{spell(before)}-{spell(after)}"
}

expect spell("2½% or ¾") == "two and a half per cent or three quarters"
expect spell("M25 and A1M") == "M twenty-five and A one M"

// Pieces that make many kinds of figure when they're put side by side.
const fragments = [
  "1", "0", "20", "000", ",", ".", "-", "–", " ", "%", "°", "th", "s", "é", "£", "m", ":", "pm",
  "½",
]

test "no digit is left, and spelling again changes nothing" (choices: List<u8>, noise: Text) {
  text = choices.map(choice => fragments[Int(choice) % fragments.size]).join("") + noise
  spelled = spell(text)
  expect not spelled.bytes.any(byte => byte.is_digit())
  expect spell(spelled) == spelled
}

test "a text has words exactly when it's spelled with a letter" (choices: List<u8>, noise: Text) {
  pieces = choices.map(choice => fragments[Int(choice) % fragments.size])
  for text in pieces + [pieces.join(""), noise] {
    expect counting.has_words(text) == spell(text).chars.any(unicode.is_letter)
    expect counting.count_words(text) > 0 or not counting.has_words(text)
  }
}
