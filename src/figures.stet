// Finds the figures in a presenter's words, and says how each is read out.
import unicode
import ./figures/money
import ./figures/numbers
import ./figures/scanning { Context, Reading, starts_with_letter, strip_dash }
import ./figures/times

fn read_unsigned(text: Str) -> Reading? {
  money.read(text) else times.read(text) else numbers.read(text)
}

fn read_figure(text: Str, context: Context) -> Reading? {
  // No figure begins with a letter or a space, so most of a text needn't be tried as each kind.
  if text.get(0) is some('a'..='z' | 'A'..='Z' | ' ') { return none }

  // A full stop may end a sentence, so it only starts a figure such as .5 after a space.
  if text.starts_with(".") and context is not :space { return none }

  unsigned = strip_dash(text) else return read_unsigned(text)
  match context {
    :space => (try read_unsigned(unsigned)).after("minus")
    :figure => (try read_unsigned(unsigned)).after(" to")
    :start_of_time_range => (try times.read_end_of_range(unsigned)).after(" to")
    :other => none  // It's a hyphen, as in COVID-19.
  }
}

// Where a figure is in a text, and its words, with any spaces that part them from their neighbours.
pub data Figure { start: Int, end: Int, words: Text }

pub fn find_all(text: Str) -> List<Figure> {
  var found = List<Figure>(), rest = text, context = Context.space, follows_letter = false
  loop {
    if read_figure(rest, context) is some(reading) {
      before = if follows_letter and not reading.words.starts_with(" ") { " " } else { "" }
      after = if starts_with_letter(reading.rest) { " " } else { "" }
      found.push(Figure {
        start: text.size - rest.size,
        end: text.size - reading.rest.size,
        words: "{before}{reading.words}{after}",
      })

      rest = reading.rest
      context = reading.context
      follows_letter = true
    } else {
      next = rest.next_char() else return found
      context = if next.is_space() or next is '(' | '"' | '“' { :space } else { :other }
      follows_letter = unicode.is_letter(next)
    }
  }
}

// Returns the text with each figure replaced by the words that it's timed as.
pub fn spell(text: Str) -> Text {
  var spelled = "", done = 0
  for figure in find_all(text) {
    spelled.add(text[done..figure.start])
    spelled.add(figure.words)
    done = figure.end
  }

  spelled + text[done..]
}
