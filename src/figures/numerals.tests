test "cardinals" {
  expect cardinal(0) == "zero"
  expect cardinal(42) == "forty-two"
  expect cardinal(105) == "one hundred and five"
  expect cardinal(1_001) == "one thousand and one"
  expect cardinal(2_300_450) == "two million three hundred thousand four hundred and fifty"
  expect cardinal(999_000_000_000_000) == "nine hundred and ninety-nine trillion"
}

// Adds up the words as a listener would.
fn value_of(words: Str) -> Int {
  var total = 0, group = 0
  for word in words.replace("-", " ").words() {
    if small_names.find_where(name => name == word) is some(small) {
      group += small
    } else if tens_names.find_where(name => name == word) is some(tens) {
      group += 20 + 10 * tens
    } else if word == "hundred" {
      group *= 100
    } else if Scale.from_name(word) is some(scale) {
      total += group * scale.value
      group = 0
    } else {
      expect word == "and"
    }
  }

  total + group
}

test "the words add up to the number" (number: Nameable) {
  expect value_of(cardinal(number)) == number
}

test "years" {
  expect [1900, 1905, 1984].map(year)
    == ["nineteen hundred", "nineteen oh five", "nineteen eighty-four"]
  expect [2000, 2005, 2027].map(year)
    == ["two thousand", "two thousand and five", "twenty twenty-seven"]
}

test "ordinals" {
  expect [1, 2, 3, 4, 5, 8, 9, 12, 20, 21, 100].map(number => ordinal(cardinal(number))).join(" ")
    == "first second third fourth fifth eighth ninth twelfth twentieth twenty-first one hundredth"
}

expect digit_by_digit("007") == "zero zero seven"
expect ["ninety", "six", "ten"].map(plural) == ["nineties", "sixes", "tens"]
