import ./speech { Presenter, Speech }
import ./wording { Wording }

fn spelled_copy(paragraph: Str) -> Text {
  speech = Speech(Presenter { name: "A", pace: 60 }, Wording(paragraph))
  paragraph_text(:speech(speech), :in_words).trim_prefix("A: ")
}

test "a hint or a direction doesn't change how a figure is spelled" {
  expect spelled_copy("£3.2 [GFX] billion more") == "three point two billion pounds [GFX] more"
  expect spelled_copy("Sukhoi \{soo-KHOY}-35") == "Sukhoi \{soo-KHOY}-thirty-five"
}
