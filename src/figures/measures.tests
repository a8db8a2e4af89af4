import ../figures { spell }
import ./numerals

const said_measures = [
  "miles", "kilometres", "metres", "feet", "tonnes", "pounds", "dollars", "euros", "km", "kg",
]

type Year = Int where 1100 <= it <= 2099

// Checks how four digits are read before the text. Whole hundreds are said as a year is.
fn expect_quantity(number: Year, after: Str) {
  if number % 100 == 0 { return expect_year(number, after) }
  expect spell("{number}{after}") == spell("{number.with_commas()}{after}")
}

fn expect_year(number: Year, after: Str) {
  expect spell("{number}{after}").starts_with(numerals.year(number))
}

test "four digits are read as if they had a comma where they're a measure" (
  number: Year,
  high: Year,
) {
  ends: List<Text> = ["-{high}", "–{high.with_commas()}", "-{high}.5", "-{high}½", "-5 ½"]
  for gap in ["", " ", "  "] {
    for word in said_measures {
      for end in [""] + ends {
        for after in ["", ".", "/h", "' worth"] {
          expect_quantity(number, "{end}{gap}{word}{after}")
        }
      }
    }

    for sign in ["%", "°", "°C", "°F"] {
      for end in ends { expect_quantity(number, "{end}{gap}{sign}") }
    }
  }
}

test "four digits are a year before any other word" (number: Year, high: Year) {
  for word in said_measures {
    for other in [
      "{word}tone",
      word.upper_ascii(),
      word[..1].upper_ascii() + word[1..],
      "in {word}",
    ] {
      for end in ["", "-{high}"] { expect_year(number, "{end} {other}") }
    }

    for gap in [", ", " - {high} ", " to {high} "] { expect_year(number, "{gap}{word}") }
  }
}
