import ./clock { minute, second }
import ./model { Bulletin, Model }
import ./one_story { in_story, outline }
import ./passage { Passage }

fn segment_of(lines: Str) -> Segment { parse(in_story(lines)).segments[0] }

fn passages_of(lines: Str) -> List<Passage> { segment_of(lines).passages }

fn item_seconds(lines: Str) -> List<Int> {
  passages_of(lines).flat_map(passage => passage.items.map(item => item.length() / second))
}

fn mistake_in(source: [u8]) -> Text {
  _ = parse(source) catch e { return "{e.line}: {e.message}" }
  "no mistake"
}

test "a paragraph ends at a blank line, a name or a marker" {
  expect item_seconds("ANNA: a b\n// not read\nc\n\nd\nBEN:\ne f g h\n@clip 0:09\ni j")
    == [3, 1, 2, 9, 1]
  expect item_seconds("[CAM 1]\nANNA: a [a long\ndirection] b\n[CAM 2] BEN: c d") == [0, 2, 1]
  expect item_seconds("ANNA: a\nTonight: b") == [3]
}

test "a direction that runs over two lines doesn't hide a name, or make one" {
  expect item_seconds("ANNA: a [turn to\nthe desk] BEN: b c") == [1, 1]
  expect item_seconds("ANNA: a [cut to\nBEN: wide shot] b") == [2]
  expect item_seconds("ANNA: a \{say\nit} b: c") == [3]
}

test "a direction may run over three lines, or from a name to its colon" {
  expect item_seconds("ANNA: a\nBEN [turning to\ncamera 2]: b c") == [1, 1]
  expect item_seconds("ANNA: a\n[SUPER\nNAME: Jane Doe\nTITLE: Mayor]\nb") == [2]
}

test "a name between two wrapped directions names the reader" {
  expect item_seconds("ANNA: Thanks. [CAM\n2] BEN [CAM\n3]: Hello there.") == [1, 1]
}

table Filling | text: Str {
  plain       | "wide shot"
  presenter   | "BEN: wide"
  caption     | "NAME: Jane"
  colon       | ":"
}

type Aside { is_hint: Bool, lines: List<Filling> }

// Each of its asides goes before the name, before the colon or among the words.
type WordsLine { is_named: Bool, first: Aside?, second: Aside?, third: Aside? }

fn aside_text(aside: Aside?, gap: Str) -> Text {
  found = aside else return ""
  inside = "x" + found.lines.map(filling => "{gap}{filling.text}").join("")
  if found.is_hint { "\{{inside}}" } else { "[{inside}]" }
}

fn words_text(lines: [WordsLine], gap: Str) -> Text {
  "ANNA: a\n"
    + lines
      .map(
        line => aside_text(line.first, gap)
          + (if line.is_named { "BEN " } else { "b " })
          + aside_text(line.second, gap)
          + ": c"
          + aside_text(line.third, gap)
          + "'s d\n"
      )
      .join("")
}

test "wrapping a hint or a direction changes nothing, whatever is in it" (lines: List<WordsLine>) {
  expect passages_of(words_text(lines, "\n")) == passages_of(words_text(lines, " "))
}

// The aside that leads in opens after the words above, and closes on the name's line.
type Turn { is_ben: Bool, leads_in: Aside?, before_name: List<Aside>, before_colon: List<Aside> }

// Gives each spoken paragraph's reader, and its words.
fn readings(lines: Str) -> List<(Text, Text)> {
  passages_of(lines).flat_map(passage => passage.items.filter_map(item => {
    :live(:speech(speech)) = item else return none
    (speech.presenter.name, speech.wording.spoken.words().list().join(" "))
  }))
}

test "words go to the reader who's named, whatever asides wrap around the name" (
  turns: List<Turn>,
) {
  var text = "ANNA: a", expected: List<(Text, Text)> = [("ANNA", "a")]
  for at, turn in turns {
    name = if turn.is_ben { "BEN" } else { "ANNA" }
    text.add(match turn.leads_in {
      some(aside) => " " + aside_text(Aside { ..aside, lines: aside.lines + [:plain] }, "\n")
      none => "\n"
    })

    for aside in turn.before_name { text.add(aside_text(aside, "\n")) }
    text.add(" {name} ")
    for aside in turn.before_colon { text.add(aside_text(aside, "\n")) }
    text.add(": item {at} OK")
    expected.push((name, "item {at} OK"))
  }

  expect readings(text) == expected
}

test "a hint adds no word to a hyphenated name, or after a no-break space" {
  expect item_seconds("ANNA: Sukhoi \{soo-KHOY}-35") == [3]
  expect item_seconds("ANNA: Nguyen\u{a0}\{nwen}'s") == [1]
}

test "a hint after a word adds nothing, however it's spaced and whatever is joined on" {
  word = each("Sukhoi", "10", "£5", "1990", "U.S.")
  hint = each("", " ", "  ", "\u{a0}", "\t", "\n") + "\{say 99}"
  for joined in ["-35", "–15%", "-£10m", "-year-old", "'s", "’ll", "%", ", 5", " -5", ""] {
    expect item_seconds("ANNA: {word}{hint}{joined}") == item_seconds("ANNA: {word}{joined}")
  }
}

test "pictures hold the paragraphs that are read over them" {
  expect item_seconds("@pictures 0:02\nANNA: a b\nBEN: c d\n@end\ne f") == [3, 1]
}

test "a segment starts when the break before it ends, even after midnight" {
  segments = parse("\u{feff}@start 23:50:00\r\n@break 23:59:00 2:00\r\n@finish 00:10:00").segments
  expect segments.map(segment => (segment.start / minute, segment.deadline / minute))
    == [(1430, 1439), (1441, 1450)]
}

test "each story has a passage" {
  expect passages_of("@story One").map(passage => passage.heading.line) == [4, 5]
}

// Gives each place's line, and how many of its story's items are above it.
fn places_in(lines: Str) -> List<(Int, Int)> {
  parse(in_story(lines)).places.map(place => (place.line, Int(place.items_above)))
}

test "a story, an optional passage, a clip, pictures and a paragraph each begin at a place" {
  expect places_in("[CAM 1]\nANNA: a\nb\n\n// note\n@optional 1\n@clip 0:05\n@end\n---\n@story Two")
    == [(4, 0), (5, 0), (6, 1), (10, 2), (11, 2), (13, 3), (14, 0)]
  expect places_in("@pictures 0:05\nANNA: a\n\nb\nBEN:\n@end\nc") == [(4, 0), (5, 0), (11, 1)]
  expect places_in("ANNA: a\n@optional 1\n@end") == [(4, 0), (5, 0), (6, 1)]
}

test "a paragraph's place is the line where its name, or a direction before that, begins" {
  expect places_in("ANNA:\na\nBEN:\n// note\nb") == [(4, 0), (5, 0), (7, 1)]
  expect places_in("ANNA:\n\na\nANNA:\nBEN: b") == [(4, 0), (7, 0), (9, 1)]
  expect places_in("ANNA: a [turn to\nthe desk] BEN: b\n[CAM\n2] ANNA: c")
    == [(4, 0), (5, 0), (6, 1), (7, 2)]
}

test "optional passages stay apart, even side by side" {
  expect outline(
    segment_of("ANNA: a\n@optional 1\nb c\n@end\n@optional 1\n@pictures 0:05\nd\n@end\n@end\ne")
  ) == [(0, 1), (1, 2), (1, 5), (0, 1)]
}

test "an optional clip takes its introduction with it" {
  clip = "@optional 2\n@clip 0:10\n@end"
  expect outline(segment_of("ANNA: a\n\nb c\n\n[ROLL VT]\n{clip}\nd")) == [(0, 1), (2, 12), (0, 1)]
  expect outline(segment_of("@pictures 0:05\nANNA: a\n@end\n{clip}")) == [(2, 15)]

  // The introduction still has a clip to lead into.
  expect outline(segment_of("ANNA: a\n@clip 0:03\n{clip}")) == [(0, 4), (2, 10)]

  // Another story's words are no introduction.
  expect outline(segment_of("ANNA: a\n@story Two\n{clip}")) == [(0, 1), (2, 10)]
}

test "markings that would part a clip from its introduction are refused" {
  lines = each(
    "@optional 1\nANNA: a\n@end\n[ROLL VT]\n@clip 0:05",
    "@optional 1\nANNA: a\n@end\n@optional 1\n@clip 0:05\n@end",
    "ANNA: a\n@optional 1\n@clip 0:05\n@end\n@clip 0:05",
  )

  expect mistake_in(in_story(lines))
    == "9: this clip and its introduction have to be in the same @optional passage"
}

test "a paragraph with no words is no introduction, and hides none" {
  between =
    each("[ROLL VT].", "...", "---", "“ ”", "BEN: —", "\u{200b}", "@pictures 0:00\n...\n@end")
  expect outline(segment_of("ANNA: a b\n\n{between}\n@optional 1\n@clip 0:10\n@end")) == [(1, 12)]
  expect mistake_in(in_story("@optional 1\nANNA: a\n@end\n{between}\n@clip 0:05"))
    .ends_with("this clip and its introduction have to be in the same @optional passage")
}

test "a row of signs is no introduction, but a figure is one" {
  clip = "@optional 1\n@clip 0:10\n@end"
  expect outline(segment_of("ANNA: a b\n\n{each("===", "+++")}\n{clip}")) == [(1, 12)]
  expect outline(segment_of("ANNA: a b\n\n{each("21", "½", "é ñ")}\n{clip}")) == [(0, 2), (1, 12)]
}

test "a row of signs that divides the page takes no time" {
  expect outline(segment_of("ANNA: a b{each("\n", "\n\n")}{"=".repeat(60)}")) == [(0, 2)]
}

test "pictures with no speech over them are no introduction" {
  pictures = "@pictures 0:05\n{each("", "[MIX TO MAP]")}\n@end"
  expect outline(segment_of("ANNA: a\n{pictures}\n@optional 1\n@clip 0:10\n@end")) == [(1, 16)]
  expect outline(segment_of("{pictures}\n@optional 1\n@clip 0:10\n@end")) == [(0, 5), (1, 10)]
  expect mistake_in(in_story("@optional 1\nANNA: a\n@end\n{pictures}\n@clip 0:05"))
    == "11: this clip and its introduction have to be in the same @optional passage"
}

test "a marker that isn't at the start of its line is refused" {
  lines = each("[ROLL VT] @clip 1:35", "ANNA: Look. @clip 1:35", "@optional 1 @clip 1:35\n@end")
  expect mistake_in(in_story("ANNA: a\n\n{lines}")) == "7: @clip has to be at the start of a line"
}

test "a handle or an address isn't a marker, and nor is anything in brackets" {
  expect item_seconds("ANNA: Follow @storyful, or news@story.tv [@clip 1:35 was here]") == [8]
}

const stray_name = "BEN: has to be at the start of a line, with a space after it. "
  + "If it's to be read, don't write it in capitals"

const lone_name =
  "BEN needs a colon, as in BEN: Hello. " + "If it's to be read, don't write it in capitals"

const stray_note = "a // note has to be on a line of its own"

test "a name and its colon among the words are refused, at the name's line" {
  line = each(
    "ANNA: Thanks. [CAM 2] BEN: The river is still rising.",
    "Thanks.BEN:Hello",
    "ANNA: BEN: Hello",
    "Tonight: 'BEN : Hello'",
    "over[CAM 2]BEN \{ben}: Hello",
    "Thanks. BEN [CAM\n2]: Hello",
    "Thanks. BEN\n: Hello",
  )

  expect mistake_in(in_story("ANNA: a\nb\n{line}\nc")) == "7: {stray_name}"
}

test "a line with only a name is refused" {
  line = each("BEN", "[CAM 2] BEN \{ben}", "BEN [CAM\n2]", "BEN [CAM\n2] Hello", "BEN\n: Hello")
  expect mistake_in(in_story("ANNA: a\n{each("", "b")}\n{line}\nc")) == "7: {lone_name}"
  expect mistake_in(in_story("ANNA: a [CAM\n2] BEN\nc")) == "6: {lone_name}"
  expect mistake_in(in_story("BEN\nHello")) == "5: {lone_name}"
}

test "a note after words or directions is refused, at its line" {
  line = each(
    "ANNA: A man has been arrested. // check with legal",
    "BEN: //check",
    "[CAM 2] // or 3",
    "[CAM 2]// or 3",
    "arrested.\t//",
    "arrested. // BEN: check",
  )

  expect mistake_in(in_story("ANNA: a\nb\n{line}\nc")) == "7: {stray_note}"
}

test "a mistake earlier in the paragraph is reported before a misplaced name or note" {
  (first, later) = (each("ANNA: a]", "ANNA: a @clip 0:05", "a"), each("BEN", "b BEN: c", "b // c"))
  expect mistake_in(in_story("{first}\n{later}")) == mistake_in(in_story(first))
}

test "what only looks like a name or a note is speech" {
  for words in [
    "Over to Ben: he has more",
    "Benn: hello",
    "BEN was there",
    "said REUBEN: left",
    "said O'BEN: left",
    "ask BEN's mother: she knows",
    "and//or",
    "see https://example.org",
  ] {
    expect readings("ANNA: a\n{words}") == [("ANNA", "a {words}")]
  }

  expect readings("ANNA: BEN") == [("ANNA", "BEN")]
}

test "brackets, a marker's line and a note's line may hold names and notes" {
  lines = "// BEN: a // b\nANNA: a [BEN: b // c] \{x\nBEN\ny // z}\n@clip 0:10 BEN: a // b"
  expect item_seconds(lines) == [1, 10]
}

// MARY JO is a presenter too, though her @presenter line is below the words.
fn with_mary_jo(lines: Str) -> Text { in_story("ANNA: so {lines}\n@presenter MARY JO 60") }

table Token   | text: Str {
  ben         | "BEN"
  mary_jo     | "MARY \{x} JO"
  lookalike   | "Ben REUBEN"
  half_a_name | "JO"
  colon       | ":"
  slashes     | "//"
  and_or      | "and//or"
  aside       | "[BEN: a // b]"
  new_line    | "\nso"
  wrapped     | "[a\nBEN: b] so"
}

test "words are refused at the first name with a colon, or note, and only then" (
  tokens: List<Token>,
) {
  var line = 5, before: Token? = none, expected = "no mistake"
  for token in tokens.filter(token => token is not :aside) {
    if token is :new_line | :wrapped { line += 1 }
    if token is :slashes or (token is :colon and before is some(:ben | :mary_jo)) {
      expected = "{line}"
      break
    }

    before = token
  }

  expect mistake_in(with_mary_jo(tokens.map(token => token.text).join(" "))).cut(':').0 == expected
}

test "a name is refused on a line of its own, whatever asides are around it" (turn: Turn) {
  var text = match turn.leads_in {
    some(aside) => aside_text(Aside { ..aside, lines: aside.lines + [:plain] }, "\n")
    none => "\n"
  }

  for aside in turn.before_name { text.add(aside_text(aside, "\n")) }
  line = 5 + text.count("\n")
  name = if turn.is_ben { "BEN" } else { "MARY JO" }
  text.add(name)
  for aside in turn.before_colon { text.add(aside_text(aside, "\n")) }
  expect mistake_in(with_mary_jo("{text}\nHello")).starts_with("{line}: {name} needs a colon")
}

test "no name with its colon, and no note, is ever speech, whatever lies around it" {
  gaps = ["", " ", "\n", "\u{2003}", "\u{200b}", "[CAM 2]", " \{x} ", "[a\nb]", "\n// a\n"]
  (early, late) = (each(gaps), each(gaps))
  lines = each(
    "a.{early}BEN{late}: b",
    "a. MARY {early}JO{late}: b",
    "a. {early}{late}// b",
    "a.{early} {late}// b",
  )

  script = parse(with_mary_jo(lines)) catch _ { return }
  for item in script.segments[0].passages[0].items {
    :live(:speech(speech)) = item else continue
    letters = unicode.words(speech.wording.spoken.replace("\u{200b}", "")).join("")
    expect not ["BEN:", "MARYJO:", "//"].any(stray => letters.contains(stray))
  }
}

test "a byte-order mark, as where two files were joined, doesn't hide a marker or a name" {
  expect item_seconds("ANNA: a\n\u{feff}@clip 1:35\n\u{feff}BEN: b c") == [1, 95, 1]
}

test "what can't be seen at the start of a line changes nothing" (bulletin: Bulletin) {
  model = Model(bulletin)
  for unseen in ["\u{feff}", "\u{200b}", " \u{200e}\u{a0}", "\u{2060}\t"] {
    lines = model.lines.map(line => "{unseen}{line}")
    expect parse(lines.join("\n")) == parse(model.source())
  }
}

test "a marker that has run on from the line above is never lost" (bulletin: Bulletin, pick: Size) {
  lines = Model(bulletin).lines.filter(line => not line.is_empty())
  marked = List.filled_by(lines.size - 1, at => at + 1).filter(at => lines[at].starts_with("@"))
  at = marked[pick % marked.size]

  // The last two end a line in some editors, so a note doesn't reach past them.
  for gap in [" ", "", " [ROLL VT]", "\n// note\u{2028}", "\n// note\u{2029}"] {
    expect parse(lines[..at].join("\n") + gap + lines[at..].join("\n")) fails Mistake { .. }
  }
}

test "a mistake in a story names its line" {
  for (lines, start) in [
    ("Hello", "5: a story's first words need a presenter"),
    ("ANNA: a\n@story Two\nb", "7: a story's first words need a presenter"),
    ("ANNA: a\nBENN: b", "6: BENN has no @presenter line"),
    ("ANNA: a\nBen: b", "6: write this presenter's name as BEN:"),
    ("ANNA: a\nBEN (off camera): b", "6: write this presenter's name as BEN:"),
    ("ANNA: a [b\nc", "5: a [direction] or \{hint} isn't closed"),
    ("ANNA: \u{1b}[0m", "5: this line has a control character"),
    ("@story A\u{9b}B", "5: this line has a control character"),
    ("@pictures 0:05\n@clip 0:05", "6: the @pictures on line 5 need an @end"),
    ("@pictures 0:05\n@optional 1", "6: the @pictures on line 5 need an @end"),
    ("@optional 1\n@optional 2", "6: the @optional on line 5 needs an @end"),
    ("@optional 1\n@story Two", "6: the @optional on line 5 needs an @end"),
    ("@end", "5: there's nothing for this @end to end"),
    ("@presenter BEN 1", "5: BEN already has a pace"),
    ("@start 0:00:00", "5: there's already a @start"),
    ("@programme A\n@programme B", "6: there's already a @programme"),
    ("@break 0:01:00 0:00\n@clip 0:05", "6: this needs a @story above it"),
    ("@break 0:01:00 0:00\n@optional 1", "6: this needs a @story above it"),
    ("@break 0:01:00 0:00\nANNA: a", "6: this needs a @story above it"),
    ("@break 0:01:00 0:00\na", "6: this needs a @story above it"),
    ("@break 0:09:00 1:01", "6: this time isn't in the twelve hours from 00:10:01"),
    ("@finish 0:09:00", "6: nothing can follow the @finish"),
  ] {
    expect mistake_in(in_story(lines)).first_bytes(start.size) == start
  }
}

expect passages_of("@story Tab\there")[1].heading.title == "Tab here"
expect mistake_in("") == "1: the script has to end with a @finish"
expect mistake_in("@story One") == "1: this needs a @start above it"
expect mistake_in([10, 255]) == "2: this line isn't UTF-8"
