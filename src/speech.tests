// At this pace, each word takes a second.
fn seconds_to_read(paragraph: Str) -> Int {
  Speech(Presenter { name: "A", pace: 60 }, split_pieces(paragraph)).length / clock.second
}

test "splits a paragraph at its brackets" {
  expect split_pieces("In Kyiv \{KEE-iv} [CAM 2]")
    == [:words("In Kyiv "), :hint("\{KEE-iv}"), :words(" "), :direction("[CAM 2]")]
  expect split_pieces(each("a [b", "a \{b]", "[a \{b} c]")) fails BracketError.unclosed
  expect split_pieces(each("a] b", "[a]}")) fails BracketError.unopened
}

test "only the words take time" {
  expect seconds_to_read("In Kyiv \{KEE-iv} today [ROLL VT 1234]") == 3
  expect seconds_to_read("over[CAM 2]now") == 2
  expect seconds_to_read(each("Nguyen\{nwen}'s", "Nguyen \{nwen}’s", "Ngu\{n}yen")) == 1
  expect seconds_to_read("£3 \{three} million") == 3
}

test "a hint or a direction between any two words adds nothing" {
  words = ["In", "1984", "£3", "million", "fell", "-5", "%", "at", "6.30", "pm."]
  at = each(0..=10)
  marked = [words[..at].join(" "), each("[CAM 2]", "\{say 99}"), words[at..].join(" ")].join(" ")
  expect seconds_to_read(marked) == seconds_to_read(words.join(" "))
}

expect reading_time(3, 180) == clock.second
expect reading_time(1, 180) == 333_333
expect not has_text(split_pieces("[CAM 1] \{hint}"))
