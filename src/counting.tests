test "counts words and not punctuation" {
  expect count_words("Good evening — it's “Zoë’s” day...") == 5
  expect count_words(each("25", "twenty-five", "twenty five", "U.S.")) == 2
  expect count_words("Zoe\u{308}lle") == 1
  expect count_words(each("M&S", "¥500")) == 3
  expect count_words(each("", " ... ", "' - '")) == 0
}
