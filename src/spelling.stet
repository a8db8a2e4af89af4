// Puts a paragraph's figures into words for the prompter, where that can be done safely.
import ./figures { Figure }
import ./figures/money
import ./figures/scanning { strip_dash }
import ./speech { Speech }
import ./wording { Wording }

// Leaves out a sum that runs into unknown letters, since its words would be a guess. Any figures
// that lead straight into it are left out too, so that no range is half in words.
fn find_spellable(text: Str) -> List<Figure> {
  var spellable = List<Figure>(), written_until = 0
  for figure in take figures.find_all(text) {
    written = text[figure.start..]
    unsigned = strip_dash(written) else written
    if money.run_on_size(unsigned) is some(size) {
      written_until = text.size - unsigned.size + size
      var start = figure.start
      while spellable.last()?.end == start and spellable.pop() is some(before) {
        start = before.start
      }
    }

    if figure.start >= written_until { spellable.push(figure) }
  }

  spellable
}

// The figures are found in the text that's timed, which differs from the words as they're written
// only in its spaces. An aside that's inside a figure comes out after it.
fn with_figures_spelled(wording: Wording) -> Text {
  found = find_spellable(wording.spoken)
  var text = "", at = 0, next = 0, figure_end = 0
  for piece in wording.pieces {
    :words(words) = piece else {
      if at < figure_end and not text.ends_with(" ") { text.push(' ') }
      text.add(piece.text())
      continue
    }

    for c in words.chars {
      if c != ' ' { at = wording.spoken.bytes.skip(at, " ") }
      if c != ' ' and found.get(next) is some(figure) and figure.start == at {
        text.add(figure.words)
        figure_end = figure.end
        next += 1
      }

      if at >= figure_end { text.push_char(c) }
      if c != ' ' { at += c.utf8_size() }
    }
  }

  text
}

// An apostrophe can join a figure's words to a neighbour that an aside then parts them from, as in
// "players'[GFX]£5m". Such a paragraph stays as it's written, which is how it was timed.
pub fn spelled(speech: Speech) -> Speech {
  claim result.presenter == speech.presenter and result.length == speech.length

  wording = Wording(with_figures_spelled(speech.wording)) catch _ { panic("the brackets are kept") }
  shown = Speech(speech.presenter, wording)
  if shown.length == speech.length { shown } else { speech }
}
