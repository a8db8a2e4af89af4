import unicode
import ./counting
import ./speech { Presenter }
import ./wording { Piece }

fn spelled_copy(paragraph: Str) -> Text {
  speech = Speech(Presenter { name: "A", pace: 60 }, Wording(paragraph))
  spelled(speech).wording.pieces.map(piece => piece.text()).join("")
}

test "a hint or a direction doesn't change how a figure is spelled" {
  expect spelled_copy("£3.2 [GFX] billion more") == "three point two billion pounds [GFX] more"
  expect spelled_copy("Sukhoi \{soo-KHOY}-35") == "Sukhoi \{soo-KHOY}-thirty-five"
}

test "a sum that runs into other letters stays as it's written, and keeps its time" {
  for (sum, words) in [
    ("£1000s", 4),
    ("$5b", 3),
    ("US$5mn", 4),
    ("-£5b", 4),
    ("£5-10b", 5),
    ("£50-£60b", 6),
    ("£500m-1b", 7),
    ("5-£6b", 5),
    ("£2½b", 5),
    ("£2½-3b", 7),
    ("£¾b", 4),
    ("$5\{five}b", 3),
  ] {
    expect spelled_copy("2 {sum} 3") == "two {sum} three"
    expect words_in(sum) == words
  }
}

test "a sum is spelled if anything parts it from the letters after it" {
  expect spelled_copy("£5 M&S, £5-a-day, $5[GFX]b")
    == "five pounds M&S, five pounds-a-day, five dollars[GFX]b"
  expect spelled_copy("5b and A1M") == "five b and A one M"
}

fn words_in(paragraph: Str) -> Int { counting.count_words(Wording(paragraph).spoken) }

test "an apostrophe between a figure and a word doesn't make the spelled copy longer" {
  paragraph = each("the players'[GFX]£5m deal", "£3 [GFX] million'worth", "1\{one}1'sé")
  expect words_in(spelled_copy(paragraph)) == words_in(paragraph)
}

const fragments =
  "1|20|000|,|.|-| |  |%|th|'s|é|£|m|million|:|pm|½|[CAM 2]|\{say 9}| [GFX] | \{hint}"

fn letter_runs(text: Str) -> List<Text> {
  unicode
    .split_where(text, c => not unicode.is_letter(c))
    .filter(run => not run.is_empty())
    .map(run => copy run)
}

fn has_sum_and_letters(text: Str) -> Bool {
  text.split_text("£")[1..].any(sum => {
    var rest = sum
    rest.next_char() is some('0'..='9' | '.' | '½') and rest.chars.any(unicode.is_letter)
  })
}

fn asides(wording: Wording) -> List<Piece> {
  wording.pieces.filter(piece => piece is not :words(_))
}

test "the spelled copy has the words that were timed, and every aside" (choices: List<u8>) {
  parts = fragments.split('|').list()
  paragraph = choices.map(choice => parts[Int(choice) % parts.size]).join("")
  (original, shown) = (Wording(paragraph), Wording(with_figures_spelled(Wording(paragraph))))

  // Only a sum that runs into letters may be left, and it's timed on the copy as it was before.
  may_be_left = has_sum_and_letters(shown.spoken)
  expect letter_runs(if may_be_left { figures.spell(shown.spoken) } else { shown.spoken })
    == letter_runs(figures.spell(original.spoken))
  expect asides(shown) == asides(original)
  if figures.spell(original.spoken) == original.spoken { expect shown == original }
}

type Whole = Int where 0 <= it <= 9999

test "a sum is put in words only where all of it is understood" (low: Whole, high: Whole) {
  for first in ["", "£{low}-", "£{low}k-", "£{low}½–", "£{low}m-£", "${low}-£", "{low}-£", "-£"] {
    for amount in ["{high}", "{high}.50", "{high}½", "¼"] {
      sum = "{if first.is_empty() { "€" } else { first }}{amount}"
      for letters in ["s", "b", "mn", "bln", "th", "millions", "é"] {
        expect spelled_copy("a {sum}{letters}, 2") == "a {sum}{letters}, two"
      }

      for letters in ["", "k", "M", "bn", "million"] {
        shown = spelled_copy("a {sum}{letters}, 2")
        expect shown.chars.all(c => unicode.is_letter(c) or c is ' ' | '-' | ',')
      }
    }
  }
}

const sum_fragments = "£1|$20|£|5|1990|.50|-|-£| |½|¾|m|k|bn| tn|million|b|s|%|'|[CAM 2]|\{hint}"

fn check_spelling_keeps_time(choices: [u8], listed: Str) {
  parts = listed.split('|').map(part => copy part)
  for size in 0..=choices.size {
    paragraph =
      choices[..size].last_items(8).map(choice => parts[Int(choice) % parts.size]).join("")
    expect words_in(spelled_copy(paragraph)) == words_in(paragraph)

    // It isn't met by leaving the figures as they are.
    in_words = with_figures_spelled(Wording(paragraph))
    is_joined = paragraph.contains("'") and words_in(in_words) != words_in(paragraph)
    expect spelled_copy(paragraph) == if is_joined { paragraph } else { in_words }
  }
}

test "spelling never changes how long a paragraph takes to read" (choices: List<u8>) {
  check_spelling_keeps_time(choices, "{fragments}|{sum_fragments}")
}

const range_fragments = "9am|-5|-1.15|-7:30|pm| p.m.|1250|-1350|kg|%|-£5b|£1m|-| |[CAM 2]|\{hint}"

test "nor does it in ranges of times and measures" (choices: List<u8>) {
  check_spelling_keeps_time(choices, range_fragments)
}
