// Runs the real main on scripts with figures.
import server/scenarios { CommandResult, read_file, run_command }
import ../main { script_of, with_tool }

// Takes a title and ANNA's words for each story.
fn stories_of(stories: [(Str, Str)]) -> Text {
  stories.map(((title, words)) => "@story {title}\nANNA: {words}").join("\n")
}

test "sums are timed as they're said" with scenarios {
  stories = stories_of([
    ("Word", "£50-£60 million"),
    ("Both", "£500k-£1m"),
    ("Small", "£50-£60"),
    ("Mixed", "£5-$7m"),
    ("Voucher", "£5 M&S voucher"),
    ("Depth", "2m"),
  ])

  sheet = """
    18:00:00 to 18:01:00 (Finish)
    Story    Written    Kept  Latest start  If uncut
    Word      0:05.0  0:05.0      18:00:29  18:00:29
    Both      0:07.0  0:07.0      18:00:34  18:00:34
    Small     0:05.0  0:05.0      18:00:41  18:00:41
    Mixed     0:06.0  0:06.0      18:00:46  18:00:46
    Voucher   0:06.0  0:06.0      18:00:52  18:00:52
    Depth     0:02.0  0:02.0      18:00:58  18:00:58
    Fits, with 29 seconds to fill.

    """
  with_tool(() => {
    expect run_command("-", input: script_of(stories)) == CommandResult { stdout: sheet }
  })
}

test "--spell-figures words the sums that it knows, and leaves the others" with scenarios {
  sums: List<(Str, Str, Str)> = [
    ("Repairs", "£50-£60m", "fifty to sixty million pounds"),
    ("Fines", "£1m-2m", "one million to two million pounds"),
    ("Lottery", "£2½m", "two and a half million pounds"),
    ("Aid", "$5 bn", "five billion dollars"),
    ("People", "2.5bn", "two point five billion"),
    ("Refunds", "£1000s", "£1000s"),
  ]

  sheet = """
    18:00:00 to 18:01:00 (Finish)
    Story    Written    Kept  Latest start  If uncut
    Repairs   0:05.0  0:05.0      18:00:32  18:00:32
    Fines     0:06.0  0:06.0      18:00:37  18:00:37
    Lottery   0:06.0  0:06.0      18:00:43  18:00:43
    Aid       0:03.0  0:03.0      18:00:49  18:00:49
    People    0:04.0  0:04.0      18:00:52  18:00:52
    Refunds   0:04.0  0:04.0      18:00:56  18:00:56
    Fits, with 32 seconds to fill.

    """
  stories = stories_of(sums.map(((title, written, _)) => (title, written)))
  with_tool(() => {
    expect run_command("- --prompter out.txt --spell-figures", input: script_of(stories))
      == CommandResult { stdout: sheet }
    expect read_file("out.txt")
      == sums.map(((title, _, said)) => "== {title} ==\n\nANNA: {said}\n\n").join("")
        + "== 18:01:00 Finish ==\n"
  })
}

test "a range of sums doesn't cost a passage that there's room for" with scenarios {
  story =
    "@story Repairs\nANNA: Repairs will cost £50-£60m.\n@optional 1 Date\nWork starts in May.\n@end"
  sheet = """
    18:00:00 to 18:00:12 (Finish)
    Story    Written    Kept  Latest start  If uncut
    Repairs   0:12.0  0:12.0      18:00:00  18:00:00
    On time.

    """
  with_tool(() => {
    expect run_command("-", input: script_of(story, finish: "18:00:12"))
      == CommandResult { stdout: sheet }
  })
}

test "a measure of four digits isn't timed as a year" with scenarios {
  stories = stories_of([
    ("Walk", "It is 1250 miles."),
    ("Bull", "1250kg"),
    ("Fine", "1250 dollars"),
    ("Kiln", "1250-1300°C"),
    ("Race", "The 1500 metres."),
    ("Jazz", "In 1959 Miles played."),
    ("War", "1914-1918"),
  ])

  sheet = """
    18:00:00 to 18:00:45 (Finish)
    Story  Written    Kept  Latest start  If uncut
    Walk    0:09.0  0:09.0      17:59:54  17:59:54
    Bull    0:07.0  0:07.0      18:00:03  18:00:03
    Fine    0:07.0  0:07.0      18:00:10  18:00:10
    Kiln    0:13.0  0:13.0      18:00:17  18:00:17
    Race    0:04.0  0:04.0      18:00:30  18:00:30
    Jazz    0:06.0  0:06.0      18:00:34  18:00:34
    War     0:05.0  0:05.0      18:00:40  18:00:40
    OVERRUN of 6 seconds.

    """
  with_tool(() => {
    expect run_command("-", input: script_of(stories, finish: "18:00:45"))
      == CommandResult { exit_code: 1, stdout: sheet }
  })
}

test "a range of times is timed with its \"to\"" with scenarios {
  ranges: List<(Str, Str, Str)> = [
    ("Shop", "Open 9am-5pm.", "Open nine am to five pm."),
    ("Bank", "9.30am-5.30pm", "nine thirty am to five thirty pm"),
    ("Lunch", "11.30am-1.15", "eleven thirty am to one fifteen"),
    ("Show", "6.30-7:30pm", "six thirty to seven thirty pm"),
    ("Office", "9-5pm", "nine to five pm"),
  ]

  sheet = """
    18:00:00 to 18:00:28 (Finish)
    Story   Written    Kept  Latest start  If uncut
    Shop     0:06.0  0:06.0      17:59:59  17:59:59
    Bank     0:07.0  0:07.0      18:00:05  18:00:05
    Lunch    0:06.0  0:06.0      18:00:12  18:00:12
    Show     0:06.0  0:06.0      18:00:18  18:00:18
    Office   0:04.0  0:04.0      18:00:24  18:00:24
    OVERRUN of 1 second.

    """
  stories = stories_of(ranges.map(((title, written, _)) => (title, written)))
  with_tool(() => {
    expect run_command(
      "- --prompter out.txt --spell-figures",
      input: script_of(stories, finish: "18:00:28"),
    ) == CommandResult { exit_code: 1, stdout: sheet }
    expect read_file("out.txt")
      == ranges.map(((title, _, said)) => "== {title} ==\n\nANNA: {said}\n\n").join("")
        + "== 18:00:28 Finish ==\n"
  })
}

test "unusual figures are timed as they're said" with scenarios {
  script = """
    @presenter ANNA 60
    @start 18:00:00
    @story Ordinal
    ANNA: 21st, 20st
    @story Decade
    ANNA: 1990s
    @story Code
    ANNA: 0800
    @story Cold
    ANNA: -5°C
    @story Price
    ANNA: £4.50 or £0.50
    @story Unknown
    ANNA: £2½b
    @story Run
    ANNA: 9am-10km
    @story Close
    ANNA: 9am-5.00
    @story Walk
    ANNA: 1250-1350½ km
    @finish 18:01:00
    """
  sheet = """
    18:00:00 to 18:01:00 (Finish)
    Story    Written    Kept  Latest start  If uncut
    Ordinal   0:04.0  0:04.0      18:00:09  18:00:09
    Decade    0:02.0  0:02.0      18:00:13  18:00:13
    Code      0:04.0  0:04.0      18:00:15  18:00:15
    Cold      0:04.0  0:04.0      18:00:19  18:00:19
    Price     0:06.0  0:06.0      18:00:23  18:00:23
    Unknown   0:05.0  0:05.0      18:00:29  18:00:29
    Run       0:04.0  0:04.0      18:00:34  18:00:34
    Close     0:05.0  0:05.0      18:00:38  18:00:38
    Walk      0:17.0  0:17.0      18:00:43  18:00:43
    Fits, with 9 seconds to fill.

    """
  with_tool(() => {
    expect run_command("-", input: script) == CommandResult { stdout: sheet }
  })
}
