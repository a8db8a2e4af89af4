import ./clock { second }
import ./speech { Presenter }
import ./wording { Wording }

// At this pace, each word takes a second.
fn said(words: Int) -> Paragraph {
  :speech(Speech(Presenter { name: "A", pace: 60 }, Wording("la ".repeat(words))))
}

fn pictures(seconds: Int, take paragraphs: List<Paragraph>) -> Item {
  :pictures(Pictures { title: "", length: seconds * second, paragraphs })
}

test "speech over pictures counts once, as whichever lasts longer" {
  expect pictures(10, [said(3), said(4)]).length() == 10 * second
  expect pictures(5, [said(3), :directions("[MIX TO MAP]"), said(4)]).length() == 7 * second
  expect pictures(7, [said(7)]).length() == 7 * second
  expect pictures(5, []).length() == 5 * second
}
