test "reads times of day" {
  expect parse_time("18:28:30") == 18 * hour + 28 * minute + 30 * second
  expect parse_time("0:00:00") == 0
  expect parse_time(each("18:30", "24:00:00", "18:60:00", "18:5:00", "-1:00:00", "")) is none
}

test "reads lengths" {
  expect parse_length("1:32") == 92 * second
  expect parse_length("75:00") == parse_length("1:15:00")
  expect parse_length(each("90", "1:60", "1:5", ":30", "+1:00", "9999999999999999:00")) is none
}

test "a time that's shown reads back as the second that it falls in" (micros: u32, hours: i8) {
  time = Int(hours) * hour + micros
  expect parse_time(show_time(time)) == (time - time.floor_mod(second)).floor_mod(day)
}

test "a programme can run past midnight, but not backward" {
  expect next_time(10 * minute, 23 * hour) == day + 10 * minute
  expect next_time(18 * hour, 18 * hour) == 18 * hour
  expect next_time(17 * hour, 18 * hour) is none
  expect next_time(23 * hour, day + minute) is none
}

expect show_time(-1) == "23:59:59"
expect show_length(92 * second + 349_999) == "1:32.3"
expect show_length(minute - 1) == "1:00.0"
