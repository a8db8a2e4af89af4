import unicode
import ./speech { Presenter, Speech }
import ./wording { Piece, Wording }

fn spelled_copy(paragraph: Str) -> Text {
  speech = Speech(Presenter { name: "A", pace: 60 }, Wording(paragraph))
  paragraph_text(:speech(speech), :in_words).trim_prefix("A: ")
}

test "a hint or a direction doesn't change how a figure is spelled" {
  expect spelled_copy("£3.2 [GFX] billion more") == "three point two billion pounds [GFX] more"
  expect spelled_copy("Sukhoi \{soo-KHOY}-35") == "Sukhoi \{soo-KHOY}-thirty-five"
}

const fragments =
  "1|20|000|,|.|-| |  |%|th|'s|é|£|m|million|:|pm|½|[CAM 2]|\{say 9}| [GFX] | \{hint}"

fn letter_runs(text: Str) -> List<Text> {
  unicode
    .split_where(text, c => not unicode.is_letter(c))
    .filter(run => not run.is_empty())
    .map(run => copy run)
}

fn asides(wording: Wording) -> List<Piece> {
  wording.pieces.filter(piece => piece is not :words(_))
}

test "the spelled copy has the words that were timed, and every aside" (choices: List<u8>) {
  parts = fragments.split('|').list()
  paragraph = choices.map(choice => parts[Int(choice) % parts.size]).join("")
  (original, shown) = (Wording(paragraph), Wording(spelled_copy(paragraph)))
  expect letter_runs(shown.spoken) == letter_runs(figures.spell(original.spoken))
  expect asides(shown) == asides(original)
  if figures.spell(original.spoken) == original.spoken { expect shown == original }
}
