// At this pace, each word takes a second.
fn seconds_to_read(paragraph: Str) -> Int {
  Speech(Presenter { name: "A", pace: 60 }, Wording(paragraph)).length / clock.second
}

test "only the words take time" {
  expect seconds_to_read("In Kyiv \{KEE-iv} today [ROLL VT 1234]") == 3
  expect seconds_to_read("over[CAM 2]now") == 2
  expect seconds_to_read(each("Nguyen\{nwen}'s", "Nguyen \{nwen}’s", "Ngu\{n}yen")) == 1
  expect seconds_to_read("£3 \{three} million") == 3
}

test "an ending joins the word before an aside, and a quotation doesn't" {
  aside = each("[CAM 2]", "\{hint}", "\{hint} [CAM 2]", "\{hint}[CAM 2]")
  expect seconds_to_read("he said {aside}{each("'stop'", "’shoo’", "'don't'", "'sí'")}") == 3
  expect seconds_to_read("Nguyen {aside}{each("'s", "'S", "’s.", "'ll", "'d", "'ve")} go") == 2
}

test "a direction parts two words, and a hint doesn't" {
  next = each("now", "été", "5")
  expect Wording("over[CAM 2]{next}").spoken == "over {next}"
  expect Wording("over\{hint}{next}").spoken == "over{next}"
}

test "a hint or a direction between any two words adds nothing" {
  words = ["In", "1984", "£3", "million", "fell", "-5", "%", "at", "6.30", "pm."]
  at = each(0..=10)
  (before, after) = each((" ", " "), (" ", ""), ("", " "))
  aside = each("[CAM 2]", "\{say 99}")
  marked = "{words[..at].join(" ")}{before}{aside}{after}{words[at..].join(" ")}"

  // A dash that touches a hint is a hyphen, so there's no "minus" to say.
  plain = if marked.contains("}-5") {
    words.join(" ").replace(" -5", "-5")
  } else {
    words.join(" ")
  }

  expect seconds_to_read(marked) == seconds_to_read(plain)
}

test "a divider of any shape adds nothing, wherever it is" (choices: List<u8>) {
  shapes = ["=", "+", "-=", "= ", "--+", "*", "_", "#", "~"]
  divider = "==+" + choices.map(choice => shapes[Int(choice) % shapes.size]).join("")
  words = ["M&S", "says", "1 + 1 = 2", "in", "C++ code"]
  for at in 0..=words.size {
    expect seconds_to_read("{words[..at].join(" ")} {divider} {words[at..].join(" ")}") == 14
  }
}

expect reading_time(3, 180) == clock.second
expect reading_time(1, 180) == 333_333
