// Reads a time of day, and each end of a range such as 9am-5.30.
import ./measures
import ./numbers
import ./numerals
import ./scanning { Reading, count_digits, scan_number, skip_spaces, strip_dash, strip_word }

fn strip_am_or_pm(text: Str) -> Str? {
  for word in ["am", "pm", "a.m.", "p.m.", "a.m", "p.m"] {
    if strip_word(skip_spaces(text), word) is some(rest) { return rest }
  }

  none
}

// 18:05, or 6.30, which may only be a decimal.
type ClockTime { hours: Size, minutes: Size, has_point: Bool, rest: Str }

fn scan_clock_time(text: Str) -> ClockTime? {
  size = count_digits(text)
  if size is not 1..=2 or text.get(size) is not some(':' | '.') { return none }
  after = text[size + 1..]
  if count_digits(after) != 2 { return none }
  hours = try text[..size].parse_digits(10)
  minutes = try after[..2].parse_digits(10)
  if hours > 23 or minutes > 59 { return none }
  ClockTime { hours, minutes, has_point: text[size] == '.', rest: after[2..] }
}

// The two ends of 6.30-7.30pm share their pm. So do those of 6.30-7:30pm, or 6.30 would be a
// decimal.
fn ClockTime.is_before_am_or_pm(self) -> Bool {
  if strip_dash(@rest) is some(after) and scan_number(after) is some(end) {
    rest = if @has_point and scan_clock_time(after) is some(time) { time.rest } else { end.rest }
    return strip_am_or_pm(rest) is not none
  }

  strip_am_or_pm(@rest) is not none
}

fn ClockTime.words(self) -> Text {
  hour = numerals.cardinal(@hours)
  if @minutes == 0 and @is_before_am_or_pm() { return hour }
  if @minutes == 0 and 1 <= @hours <= 12 { return "{hour} o'clock" }
  "{hour} {numerals.second_half(@minutes)}"
}

// Reads 18:05 or 6.30pm. Without an am or pm, 6.30 is a decimal.
fn read_clock_time(text: Str) -> Reading? {
  time = try scan_clock_time(text)
  if time.has_point and not time.is_before_am_or_pm() { return none }
  Reading { words: time.words(), rest: time.rest }
}

// Strips a clock time, or an hour by itself.
fn strip_time(text: Str) -> Str? {
  if scan_clock_time(text) is some(time) { return time.rest }
  hour = try scan_number(text)
  if hour.decimals.is_empty() and hour.whole.parse_digits(10) is some(0..=23) {
    hour.rest
  } else {
    none
  }
}

// 5th, 2.50% and 10km only begin as a time does. What follows their digits makes them something
// else.
fn starts_with_time(text: Str) -> Bool {
  rest = strip_time(text) else return false
  not (numbers.has_ending(text) or measures.starts_with_unit_name(rest))
}

// Reads the first time of 9am-5pm with its am, so that the dash is between two figures.
fn read_start_of_range(text: Str) -> Reading? {
  rest = try strip_am_or_pm(try strip_time(text))
  if not starts_with_time(try strip_dash(rest)) { return none }
  time = try (read_clock_time(text) else numbers.read(text))
  am_or_pm = skip_spaces(time.rest[..time.rest.size - rest.size])
  Reading { words: "{time.words} {am_or_pm}", rest, context: :start_of_time_range }
}

pub fn read(text: Str) -> Reading? { read_start_of_range(text) else read_clock_time(text) }

// Reads the time after that dash. It needs no am or pm of its own, so 6.30 isn't a decimal there.
// It may also start another range.
pub fn read_end_of_range(text: Str) -> Reading? {
  if read_start_of_range(text) is some(start) { return start }
  time = scan_clock_time(text) else return numbers.read(text)
  Reading { words: time.words(), rest: time.rest }
}
