// Finds the figures in a presenter's words, and says how each is read out.
import unicode
import ./figures/measures
import ./figures/money
import ./figures/numbers
import ./figures/numerals
import ./figures/scanning {
  Context, Reading, count_digits, scan_number, skip_spaces, starts_with_letter, strip_dash,
  strip_word,
}

fn strip_am_or_pm(text: Str) -> Str? {
  for word in ["am", "pm", "a.m.", "p.m.", "a.m", "p.m"] {
    if strip_word(skip_spaces(text), word) is some(rest) { return rest }
  }

  none
}

// 18:05, or 6.30, which may only be a decimal.
type ClockTime { hours: Size, minutes: Size, has_point: Bool, rest: Str }

fn scan_clock_time(text: Str) -> ClockTime? {
  size = count_digits(text)
  if size is not 1..=2 or text.get(size) is not some(':' | '.') { return none }
  after = text[size + 1..]
  if count_digits(after) != 2 { return none }
  hours = try text[..size].parse_digits(10)
  minutes = try after[..2].parse_digits(10)
  if hours > 23 or minutes > 59 { return none }
  ClockTime { hours, minutes, has_point: text[size] == '.', rest: after[2..] }
}

// The two ends of 6.30-7.30pm share their pm. So do those of 6.30-7:30pm, or 6.30 would be a
// decimal.
fn ClockTime.is_before_am_or_pm(self) -> Bool {
  if strip_dash(@rest) is some(after) and scan_number(after) is some(end) {
    rest = if @has_point and scan_clock_time(after) is some(time) { time.rest } else { end.rest }
    return strip_am_or_pm(rest) is not none
  }

  strip_am_or_pm(@rest) is not none
}

// Reads 18:05, 6.30pm or the end of 9am-6.30. Without an am or pm, 6.30 is a decimal.
fn read_clock_time(text: Str, follows_am_or_pm: Bool = false) -> Reading? {
  time = try scan_clock_time(text)
  has_am_or_pm = time.is_before_am_or_pm()
  if time.has_point and not (has_am_or_pm or follows_am_or_pm) { return none }

  (hour, rest) = (numerals.cardinal(time.hours), time.rest)
  if time.minutes == 0 and has_am_or_pm { return Reading { words: hour, rest } }
  if time.minutes == 0 and 1 <= time.hours <= 12 {
    return Reading { words: "{hour} o'clock", rest }
  }

  Reading { words: "{hour} {numerals.second_half(time.minutes)}", rest }
}

// Strips a clock time, or an hour by itself.
fn strip_time(text: Str) -> Str? {
  if scan_clock_time(text) is some(time) { return time.rest }
  hour = try scan_number(text)
  if hour.decimals.is_empty() and hour.whole.parse_digits(10) is some(0..=23) {
    hour.rest
  } else {
    none
  }
}

// 5th, 2.50% and 10km only begin as a time does.
fn starts_with_time(text: Str) -> Bool {
  rest = strip_time(text) else return false
  numbers.read(text) is some(number)
    and number.rest.size >= rest.size
    and not measures.starts_with_unit_name(rest)
}

// Reads the first time of 9am-5pm with its am, so that the dash is between two figures.
fn read_start_of_time_range(text: Str) -> Reading? {
  rest = try strip_am_or_pm(try strip_time(text))
  if not starts_with_time(try strip_dash(rest)) { return none }
  time = try (read_clock_time(text) else numbers.read(text))
  am_or_pm = skip_spaces(time.rest[..time.rest.size - rest.size])
  Reading { words: "{time.words} {am_or_pm}", rest, context: :am_or_pm }
}

fn read_unsigned(text: Str, context: Context) -> Reading? {
  money.read(text)
    else read_start_of_time_range(text)
    else read_clock_time(text, follows_am_or_pm: context is :am_or_pm)
    else numbers.read(text)
}

fn read_figure(text: Str, context: Context) -> Reading? {
  // A full stop may end a sentence, so it only starts a figure such as .5 after a space.
  if text.starts_with(".") and context is not :space { return none }

  unsigned = strip_dash(text) else return read_unsigned(text, context)
  dash = match context {
    :space => "minus"
    :figure | :am_or_pm => " to"
    :other => return none  // It's a hyphen, as in COVID-19.
  }

  reading = try read_unsigned(unsigned, context)
  Reading { words: "{dash} {reading.words}", rest: reading.rest, context: reading.context }
}

// Where a figure is in a text, and its words, with any spaces that part them from their neighbours.
pub data Figure { start: Int, end: Int, words: Text }

pub fn find_all(text: Str) -> List<Figure> {
  var found = List<Figure>(), rest = text, context = Context.space, follows_letter = false
  loop {
    if read_figure(rest, context) is some(reading) {
      before = if follows_letter and not reading.words.starts_with(" ") { " " } else { "" }
      after = if starts_with_letter(reading.rest) { " " } else { "" }
      found.push(Figure {
        start: text.size - rest.size,
        end: text.size - reading.rest.size,
        words: "{before}{reading.words}{after}",
      })

      rest = reading.rest
      context = reading.context
      follows_letter = true
    } else {
      next = rest.next_char() else return found
      context = if next.is_space() or next is '(' | '"' | '“' { :space } else { :other }
      follows_letter = unicode.is_letter(next)
    }
  }
}

// Returns the text with each figure replaced by the words that it's timed as.
pub fn spell(text: Str) -> Text {
  var spelled = "", done = 0
  for figure in find_all(text) {
    spelled.add(text[done..figure.start])
    spelled.add(figure.words)
    done = figure.end
  }

  spelled + text[done..]
}
