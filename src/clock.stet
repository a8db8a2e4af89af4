// Lengths and times of day, as a script writes them and as the report shows them.
//
// Both are counted in microseconds. A time is counted from the midnight before the programme
// starts, so it keeps rising when the programme runs into the next day.

pub const second = 1_000_000
pub const minute = 60 * second
const hour = 60 * minute
const day = 24 * hour

pub type Length = Int where it >= 0

// Reads the minutes or the seconds that follow a colon.
fn parse_sixtieths(digits: Str) -> Int? {
  number = try digits.parse_digits(10)
  if digits.size == 2 and number < 60 { number } else { none }
}

fn parse_leading(digits: Str) -> Int? {
  if digits.size <= 2 { digits.parse_digits(10) } else { none }
}

// Reads H:MM:SS. The seconds are required, so that 18:30 can't be taken for a length.
pub fn parse_time(text: Str) -> Length? {
  [hours, minutes, seconds] = text.split(':').list() else return none
  time = (try parse_leading(hours)) * hour
    + (try parse_sixtieths(minutes)) * minute
    + (try parse_sixtieths(seconds)) * second
  if time < day { time } else { none }
}

// Reads M:SS or H:MM:SS.
pub fn parse_length(text: Str) -> Length? {
  [minutes, seconds] = text.split(':').list() else return parse_time(text)
  (try parse_leading(minutes)) * minute + (try parse_sixtieths(seconds)) * second
}

// Returns the next time that the clock shows `time_of_day`, from `after` on. Returns none if that's
// twelve hours away or more, since the nearer reading is then in the past.
pub fn next_time(time_of_day: Int, after: Int) -> Int? {
  claim if result is some(time) { after <= time and (time - time_of_day).floor_mod(day) == 0 }

  wait = (time_of_day - after).floor_mod(day)
  if wait < day / 2 { after + wait } else { none }
}

// Shows the second that a time falls in, so a latest start is never shown later than it is.
pub fn show_time(time: Int) -> Text {
  seconds = time.floor_mod(day) / second
  "{(seconds / 3600).zero_pad(2)}:{(seconds / 60 % 60).zero_pad(2)}:{(seconds % 60).zero_pad(2)}"
}

// Shows minutes and seconds, to the nearest tenth.
pub fn show_length(length: Length) -> Text {
  tenths = (length + second / 20) / (second / 10)
  "{tenths / 600}:{(tenths / 10 % 60).zero_pad(2)}.{tenths % 10}"
}
