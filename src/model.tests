// Compares whole generated scripts with a plain model. The model counts in exact ticks, and drops
// as an editor would: by priority until it fits, and then putting back what there's room for.
import ./parser
import ./plan { Plan }
import ./prompter
import ./report

const ticks_a_second = 21

table Reader | label: Str | ticks_a_word: Int {
  anna       | "ANNA"     | 7  // 180 words a minute
  ben        | "BEN"      | 9  // 140 words a minute
}

type Small = Int where 0 <= it <= 9
type Rank = Int where 0 <= it <= 3  // A block of rank 0 has to stay.
type Kind = talk | voice_over(seconds: Small) | report(seconds: Small, marks_only_the_clip: Bool)
type Block { starts_story: Bool, reader: Reader, extra_words: Small, kind: Kind, rank: Rank }

// Three words and the extra ones. The hint says which block this is.
fn Block.speech(self, number: Int) -> Text {
  "{@reader.label}: Block \{number {number}} 21 [CAM 2]{" la".repeat(@extra_words)}"
}

fn Block.ticks(self) -> Int {
  spoken = (3 + @extra_words) * @reader.ticks_a_word
  match @kind {
    :talk => spoken
    :voice_over(seconds) => max(spoken, seconds * ticks_a_second)
    :report(seconds, _) => spoken + seconds * ticks_a_second
  }
}

fn Block.source(self, number: Int) -> Text {
  (open, close) = if @rank == 0 { ("", "") } else { ("@optional {@rank}\n", "@end\n") }
  speech = "{@speech(number)}\n"
  match @kind {
    :talk => open + speech + close
    :voice_over(seconds) => "{open}@pictures 0:0{seconds}\n{speech}@end\n{close}"
    :report(seconds, true) => "{speech}{open}@clip 0:0{seconds} of {number}\n{close}"
    :report(seconds, false) => "{open}{speech}@clip 0:0{seconds} of {number}\n{close}"
  }
}

fn Block.prompter_lines(self, number: Int) -> List<Text> {
  match @kind {
    :talk => [@speech(number)]
    :voice_over(seconds) => ["[PICTURES 0:0{seconds}.0]", @speech(number), "[END OF PICTURES]"]
    :report(seconds, _) => [@speech(number), "[CLIP 0:0{seconds}.0 of {number}]"]
  }
}

// Returns the ticks that each block has on air.
fn model_airtimes(blocks: [Block], available: Int) -> List<Int> {
  var airtimes = blocks.map(block => block.ticks())
  order = List
    .filled_by(blocks.size, at => at)
    .filter(at => blocks[at].rank > 0)
    .sorted_by(at => (blocks[at].rank, blocks[at].ticks(), -at))
  for at in order {
    if airtimes.sum() > available { airtimes[at] = 0 }
  }

  for at in order.reversed() {
    if airtimes[at] == 0 and airtimes.sum() + blocks[at].ticks() <= available {
      airtimes[at] = blocks[at].ticks()
    }
  }

  airtimes
}

// Shows a time that's some ticks after 18:00:00.
fn model_time(ticks: Int) -> Text {
  seconds = 18 * 3600 + ticks.floor_div(ticks_a_second)
  [seconds / 3600, seconds / 60 % 60, seconds % 60].map(part => part.zero_pad(2)).join(":")
}

fn model_verdict(spare: Int) -> Text {
  seconds = spare.floor_div(ticks_a_second)
  amount = seconds.abs().with_noun("second", "seconds")
  if seconds < 0 {
    "OVERRUN of {amount}."
  } else if seconds == 0 {
    "On time."
  } else {
    "Fits, with {amount} to fill."
  }
}

test "the timing sheet and the prompter copy match a plain model" (blocks: List<Block>, share: u8) {
  // The time available runs from nothing to a little more than the script needs.
  lengths = blocks.map(block => block.ticks())
  available = lengths.sum() * share / 200 / ticks_a_second * ticks_a_second
  airtimes = model_airtimes(blocks, available)

  var source = "@presenter ANNA 180\n@presenter BEN 140\n@start 18:00:00\n"
  var starts = List<Text>(), copy_lines = List<Text>()
  for at, block in blocks {
    if at == 0 or block.starts_story {
      source.add("@story Story\n")
      latest = model_time(available - airtimes[at..].sum())
      starts.push("{latest} {model_time(available - lengths[at..].sum())}")
    }

    source.add(block.source(at))
    if airtimes[at] > 0 { copy_lines.append(block.prompter_lines(at)) }
  }

  source.add("@finish {model_time(available)}")
  plans = parser.parse(source).segments.map(segment => Plan(segment))
  sheet = report.write(none, plans)
  rows = sheet.lines()
    .filter(line => line.starts_with("Story "))[1..]
    .map(line => line.words().list()[3..].join(" "))
  expect rows == starts
  expect sheet.count("priority") == airtimes.count(ticks => ticks == 0)
  expect sheet.lines().last() == model_verdict(available - airtimes.sum())

  text = prompter.write(none, plans, :as_written)
  expect text.lines().filter(line => not line.is_empty() and not line.starts_with("==")).join("\n")
    == copy_lines.join("\n")
}

const any_lines = [
  "@story S",
  "@clip 0:09",
  "@pictures 0:02",
  "@optional 1",
  "@optional 2",
  "@end",
  "",
  "[CAM 1]",
  "A: £5m \{hint}",
  "more words",
  "@break 0:00:05 0:00",
  "[",
  "]",
]

test "any lines are either refused or timed, without a panic" (choices: List<u8>, noise: Text) {
  middle = choices.map(choice => any_lines[Int(choice) % any_lines.size]).join("\n")
  source = "@presenter A 9\n@start 0:00:00\n@story S\nA: {noise}\n{middle}\n@finish 0:00:09"
  script = parser.parse(source) catch _ { return }
  plans = script.segments.map(segment => Plan(segment))
  expect report.write(none, plans).contains("(Finish)")
  expect prompter.write(none, plans, :in_words).ends_with("== 00:00:09 Finish ==\n")
}
