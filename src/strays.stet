// Refuses a name or a note that has strayed into a presenter's words, where it would be read out.
import unicode
import ./counting
import ./wording { Wording }
import ./wrapping { Line }

pub data Stray { line: Int, message: Text }

const if_to_be_read = "If it's to be read, don't write it in capitals"

// Writes a text the one way, among all those that look alike on a prompter.
fn as_seen(text: Str) -> Text {
  if text.bytes.is_ascii() { return text.words().list().join(" ") }
  var seen = ""
  for c in text.chars {
    if not unicode.is_default_ignorable(c) { seen.push_char(c) }
  }

  unicode.words(unicode.nfc(seen)).join(" ")
}

// Looks at a paragraph's words a line at a time, without their asides or their reader's name.
pub type Checker {
  names: List<Text>,
  said: Text = "",  // A name or its colon may go on from one line to the next.
  last_line: Int = 0,
}

pub fn Checker.new(names: [Text]) -> Checker { Checker { names: names.map(name => as_seen(name)) } }

pub fn Checker.end_paragraph(edit self) { @said.clear() }

fn Checker.name_at_end_of(self, text: Str) -> Text? {
  @names
    .filter(name => text.strip_suffix(name) is some(before) and not counting.ends_in_word(before))
    .max_by(name => name.size)
}

fn Checker.add(edit self, words: Str, line: Int) {
  if words.is_empty() { return }
  start = @said.size
  @said.add(words)
  for at in start..@said.size {
    if @said[at] != ':' { continue }
    before = @said[..at].trim_end()
    name = @name_at_end_of(before) else continue
    fail Stray {
      line: if before.size - name.size < start { @last_line } else { line },
      message: "{name}: has to be at the start of a line, with a space after it. {if_to_be_read}",
    }
  }

  @said.push(' ')
  @last_line = line
}

fn check_no_note_in(words: Str, line: Int) {
  if words.starts_with("//") or words.contains(" //") {
    fail Stray { line, message: "a // note has to be on a line of its own" }
  }
}

fn Checker.add_line(edit self, spoken: Str, line: Int) {
  words = as_seen(spoken)
  check_no_note_in(words, line)
  if @names.has(words) {
    fail Stray { line, message: "{words} needs a colon, as in {words}: Hello. {if_to_be_read}" }
  }

  @add(words, line)
}

// The line's first colon is the one after its reader's name.
fn Checker.add_line_with_reader(edit self, spoken: Str, line: Int) {
  words = as_seen(spoken)
  check_no_note_in(words, line)
  @add(words.cut(':').1 else panic("a reader's name has a colon"), line)
}

// It stops at a stray bracket, since the paragraph is refused for that when it ends.
pub fn Checker.add_lines(edit self, lines: [Line]) {
  for line in lines {
    wording = Wording(line.text) catch _ { return }
    @add_line(wording.spoken, line.number)
  }
}

// The lines begin with their reader's name, which runs as far as the first colon.
pub fn Checker.add_lines_with_reader(edit self, lines: [Line]) {
  for at, line in lines {
    wording = Wording(line.text) catch _ { return }
    if wording.spoken.has(':') {
      @add_line_with_reader(wording.spoken, line.number)
      return @add_lines(lines[at + 1..])
    }
  }
}
