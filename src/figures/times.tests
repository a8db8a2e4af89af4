import ../figures { spell }

test "clock times" {
  expect spell("18:05, 18:00, 06:00") == "eighteen oh five, eighteen hundred, six o'clock"
  expect spell("6.30pm, 7:00 a.m., 8pm") == "six thirty pm, seven a.m., eight pm"
  expect spell("6.30 amps") == "six point three zero amps"
  expect spell("50:50") == "fifty:fifty"
}

type Hour = Int where 0 <= it <= 23
type Minute = Int where 1 <= it <= 59
type DrawnTime { hour: Hour, minute: Minute }

// Each way to write it, and how that's said.
fn DrawnTime.forms(self) -> List<(Text, Text)> {
  hour = numerals.cardinal(@hour)
  said = "{hour} {numerals.second_half(@minute)}"
  [
    ("{@hour}", hour),
    ("{@hour}.{@minute.zero_pad(2)}", said),
    ("{@hour}:{@minute.zero_pad(2)}", said),
  ]
}

const halves_of_day = ["", "am", " PM", "a.m.", " p.m"]

fn said_after(half: Str) -> Text {
  if half.is_empty() { "" } else { " {half.trim()}" }
}

test "a dash between two times is \"to\" if either has am or pm" (
  from: DrawnTime,
  until: DrawnTime,
) {
  for (start, start_said) in from.forms() {
    for (end, end_said) in until.forms() {
      for first in halves_of_day {
        for second in halves_of_day.filter(half => not (half.is_empty() and first.is_empty())) {
          for dash in ["-", "–"] {
            expect spell("Open {start}{first}{dash}{end}{second}, daily")
              == "Open {start_said}{said_after(first)} to {end_said}{said_after(second)}, daily"
          }
        }
      }
    }
  }
}

test "ranges of times that run on, or are on the hour" {
  expect spell("9am-1.30pm-5.15") == "nine am to one thirty pm to five fifteen"
  expect spell("6.00-7:30pm") == "six to seven thirty pm"
  expect spell("6:00-7:00pm") == "six o'clock to seven pm"
  expect spell(each("9am-5.00", "9am-5:00")) == "nine am to five o'clock"
  expect spell("9am-17.00") == "nine am to seventeen hundred"
  expect spell("9am - 1.15") == "nine am - one point one five"
}

test "a dash after am or pm is still a hyphen unless it joins two times" {
  (before, after) = each(
    ("9am", each("50", "1,000", "3.5", "5.75", "2.50%", "5th", "2½", "5bn", "10km", "£5", "ish")),
    (each("90am", "9.5am", "9 amps", "I am", "£9am"), "5"),
  )

  expect spell("{before}-{after}") == "{spell(before)}-{spell(after)}"
}
