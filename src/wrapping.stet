// Rejoins the lines that a hint or a direction is wrapped over.
import ./markers
import ./wording { ends_in_aside, is_only_asides, split_continued_aside }

// It has all of any aside that it opens, so its words are from just the one line of the script.
pub data Line { number: Int, text: Text }

// Collects lines until their asides are closed.
pub type Joiner { lines: List<Line> = [] }

pub fn Joiner.new() -> Joiner { Joiner {} }

// Returns true if the line leaves no aside open.
pub fn Joiner.add(edit self, text: Str, number: Int) -> Bool {
  is_closed = not ends_in_aside(text, starts_in_aside: not @lines.is_empty())
  (continued, rest) = split_continued_aside(text)
  if @lines.is_empty() {
    @lines.push(Line { number, text })
  } else if continued.is_empty() {
    @lines[@lines.size - 1].text.add(" {text}")
  } else {
    @lines[@lines.size - 1].text.add(" {continued}")
    @lines.push(Line { number, text: rest })
  }

  is_closed
}

pub fn Joiner.take_lines(edit self) -> List<Line> { replace(edit @lines, []) }

pub fn joined(lines: [Line]) -> Text { lines.map(line => line.text).join("") }

// Finds what may be a name at the start of the first line. Its colon may be on a later one, with
// only asides between them.
fn leading_name(lines: [Line]) -> Text? {
  if is_only_asides(lines[0].text) { return none }
  var text = copy lines[0].text
  if lines[1..].first_where(line => not is_only_asides(line.text)) is some(next)
      and markers.split_label(next.text)?.name == "" {
    text.add(next.text)
  }

  (try markers.split_label(text)).name
}

// Counts the lines before the next reader's. In "…the words [and their" and "direction] BEN: …",
// the name starts a line of its own. `is_presenter` is given a name and its line's number.
pub fn count_with_one_reader<E>(lines: [Line], is_presenter: fn(Str, Int) -> Bool fails E) -> Size {
  for at in 1..lines.size {
    name = leading_name(lines[at..]) else continue
    if is_presenter(name, lines[at].number) and not is_only_asides(joined(lines[..at])) {
      return at
    }
  }

  lines.size
}
