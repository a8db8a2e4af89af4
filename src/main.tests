// These tests run the real main on a simulated machine.
import server/scenarios {
  CommandResult, check_all_or_nothing, read_file, read_file_bytes, run_command, write_file,
}
import ./model { Bulletin, Model, Story, Stretch }

// ANNA takes half a second a word.
const bulletin = """
  @programme The Six
  @presenter ANNA 120
  @start 18:00:00
  @story Floods
  [CAM 1]
  ANNA: Some 250 homes in Looe \{LOO} are flooded.
  @clip 0:40 Flood report
  One resident spoke to us.
  @optional 2 Resident
  @clip 0:15
  @end
  @story Prices
  @pictures 0:10 Shops
  ANNA: Prices rose 3.5%.
  @end
  @break 18:01:00 2:00 Adverts
  @story Otters
  @optional 1
  ANNA: And finally, otters.
  @end
  @story Weather
  @clip 1:00
  @finish 18:04:00
  """

fn with_tool(scene: fn()) {
  scenarios.run(
    main,
    autostart: false,
    files: [("news.txt", bulletin), ("old.txt", "Yesterday")],
    scene,
  )
}

// Takes how the message starts. Nothing may be written, to the output or to the prompter copy.
fn expect_refusal(script: Str, options: Str, start: Str) {
  with_tool(() => {
    result = run_command("- --prompter old.txt {options}", input: script)
    expect result.exit_code == 2 and result.stdout == "" and result.stderr.starts_with(start)
    expect read_file("old.txt") == "Yesterday"
  })
}

test "prints a latest start for every story, and the drops" with scenarios {
  sheet = """
    The Six

    18:00:00 to 18:01:00 (Break: Adverts)
    Story   Written    Kept  Latest start  If uncut
    Floods   1:02.5  0:45.0      18:00:05  17:59:47
    Prices   0:10.0  0:10.0      18:00:50  18:00:50
    As written it's 13 seconds over. Drop:
      priority 2, line 9, saves 0:17.5 - Floods: Resident (clip and introduction)
    Fits, with 5 seconds to fill.

    18:03:00 to 18:04:00 (Finish)
    Story    Written     Kept  Latest start  If uncut
    Otters    0:01.5  dropped      18:03:00  18:02:58
    Weather   1:00.0   1:00.0      18:03:00  18:03:00
    As written it's 2 seconds over. Drop:
      priority 1, line 18, saves 0:01.5 - Otters
    On time.

    """
  with_tool(() => {
    expect run_command("news.txt") == CommandResult { stdout: sheet }
    expect run_command("-", input: bulletin) == CommandResult { stdout: sheet }
  })
}

test "time to fill in one segment doesn't cover an overrun in another" with scenarios {
  with_tool(() => {
    result = run_command("-", input: bulletin.replace("@clip 1:00", "@clip 1:01"))
    expect result.exit_code == 1
    expect result.stdout.ends_with("OVERRUN of 1 second.\n")
  })
}

test "an overrun before a break is reported, though the finish is on time" with scenarios {
  with_tool(() => {
    result = run_command("-", input: bulletin.replace("@clip 0:40", "@clip 0:46"))
    expect result.exit_code == 1
    expect result.stdout.contains("OVERRUN of 1 second.\n")
      and result.stdout.ends_with("On time.\n")
  })
}

test "the prompter copy leaves out the drops, and the heading of a story that's gone"
    with scenarios {
  expected = """
    The Six

    == Floods ==

    [CAM 1]

    ANNA: Some 250 homes in Looe \{LOO} are flooded.

    [CLIP 0:40.0 Flood report]

    == Prices ==

    [PICTURES 0:10.0 Shops]

    ANNA: Prices rose 3.5%.

    [END OF PICTURES]

    == 18:01:00 Break: Adverts ==

    == Weather ==

    [CLIP 1:00.0]

    == 18:04:00 Finish ==

    """
  with_tool(() => {
    expect run_command("news.txt --prompter out.txt") == run_command("news.txt")
    expect read_file("out.txt") == expected
    expect run_command("news.txt --prompter out.txt --spell-figures").exit_code == 0
    expect read_file("out.txt") == expected
      .replace("250", "two hundred and fifty")
      .replace("3.5%", "three point five per cent")
  })
}

fn expect_run_to_match(model: Model, options: Str = "") {
  with_tool(() => {
    expect run_command("- --prompter old.txt {options}", input: model.source())
      == CommandResult { exit_code: if model.overruns { 1 } else { 0 }, stdout: model.sheet }
    expect read_file("old.txt") == model.prompter_copy()
  })
}

test "the exit code, the sheet and the saved copy match the model's" (generated: Bulletin)
    with scenarios {
  expect_run_to_match(Model(generated))
}

// The first of the stories' lines is line 4. ANNA takes a second a word, and BEN two.
fn script_of(stories: Str, finish: Str = "18:01:00") -> Text {
  "@presenter ANNA 60\n@presenter BEN 30\n@start 18:00:00\n{stories}\n@finish {finish}\n"
}

test "words after a name between two wrapped directions are that presenter's" with scenarios {
  script = script_of("@story Floods\nANNA: Thanks. [CAM\n2] BEN [CAM\n3]: Hello there.")
  sheet = """
    18:00:00 to 18:01:00 (Finish)
    Story   Written    Kept  Latest start  If uncut
    Floods   0:05.0  0:05.0      18:00:55  18:00:55
    Fits, with 55 seconds to fill.

    """
  with_tool(() => {
    expect run_command("- --prompter out.txt", input: script) == CommandResult { stdout: sheet }
    expect read_file("out.txt") == """
      == Floods ==

      ANNA: Thanks. [CAM 2]

      BEN: [CAM 3] Hello there.

      == 18:01:00 Finish ==

      """
  })
}

test "a misplaced name, note or marking is a bad script, and nothing is written" with scenarios {
  (words, start) = each(
    ("ANNA: Thanks. [CAM 2] BEN: The river is still rising.", "backtime: line 5: BEN: has to be"),
    ("ANNA: Thanks.\n\nBEN\nThe river is still rising.", "backtime: line 7: BEN needs a colon"),
    ("ANNA: A man has been arrested. // check with legal", "backtime: line 5: a // note has to be"),
    ("@optional 1\nANNA: Here is Jo.\n@end\n[ROLL VT]\n@clip 0:20", "backtime: line 9: this clip"),
  )

  expect_refusal(script_of("@story Floods\n{words}"), "", start)
}

test "prose that only looks like a name or a note is timed" with scenarios {
  story = """
    @story Signs
    // BEN: check this // twice
    ANNA: Over to Ben: he has more. [BEN: stand by // cue]
    Benn: the sign said REUBEN: left and//or right, and BEN was there.
    @clip 0:10 BEN: report // second edit
    """
  sheet = """
    18:00:00 to 18:01:00 (Finish)
    Story  Written    Kept  Latest start  If uncut
    Signs   0:29.0  0:29.0      18:00:31  18:00:31
    Fits, with 31 seconds to fill.

    """
  with_tool(() => {
    expect run_command("-", input: script_of(story)) == CommandResult { stdout: sheet }
  })
}

// Takes a title and ANNA's words for each story.
fn stories_of(stories: [(Str, Str)]) -> Text {
  stories.map(((title, words)) => "@story {title}\nANNA: {words}").join("\n")
}

test "sums are timed as they're said" with scenarios {
  stories = stories_of([
    ("Word", "£50-£60 million"),
    ("Both", "£500k-£1m"),
    ("Small", "£50-£60"),
    ("Mixed", "£5-$7m"),
    ("Voucher", "£5 M&S voucher"),
    ("Depth", "2m"),
  ])

  sheet = """
    18:00:00 to 18:01:00 (Finish)
    Story    Written    Kept  Latest start  If uncut
    Word      0:05.0  0:05.0      18:00:29  18:00:29
    Both      0:07.0  0:07.0      18:00:34  18:00:34
    Small     0:05.0  0:05.0      18:00:41  18:00:41
    Mixed     0:06.0  0:06.0      18:00:46  18:00:46
    Voucher   0:06.0  0:06.0      18:00:52  18:00:52
    Depth     0:02.0  0:02.0      18:00:58  18:00:58
    Fits, with 29 seconds to fill.

    """
  with_tool(() => {
    expect run_command("-", input: script_of(stories)) == CommandResult { stdout: sheet }
  })
}

test "--spell-figures words the sums that it knows, and leaves the others" with scenarios {
  sums: List<(Str, Str, Str)> = [
    ("Repairs", "£50-£60m", "fifty to sixty million pounds"),
    ("Fines", "£1m-2m", "one million to two million pounds"),
    ("Lottery", "£2½m", "two and a half million pounds"),
    ("Aid", "$5 bn", "five billion dollars"),
    ("People", "2.5bn", "two point five billion"),
    ("Refunds", "£1000s", "£1000s"),
  ]

  sheet = """
    18:00:00 to 18:01:00 (Finish)
    Story    Written    Kept  Latest start  If uncut
    Repairs   0:05.0  0:05.0      18:00:32  18:00:32
    Fines     0:06.0  0:06.0      18:00:37  18:00:37
    Lottery   0:06.0  0:06.0      18:00:43  18:00:43
    Aid       0:03.0  0:03.0      18:00:49  18:00:49
    People    0:04.0  0:04.0      18:00:52  18:00:52
    Refunds   0:04.0  0:04.0      18:00:56  18:00:56
    Fits, with 32 seconds to fill.

    """
  stories = stories_of(sums.map(((title, written, _)) => (title, written)))
  with_tool(() => {
    expect run_command("- --prompter out.txt --spell-figures", input: script_of(stories))
      == CommandResult { stdout: sheet }
    expect read_file("out.txt")
      == sums.map(((title, _, said)) => "== {title} ==\n\nANNA: {said}\n\n").join("")
        + "== 18:01:00 Finish ==\n"
  })
}

test "a range of sums doesn't cost a passage that there's room for" with scenarios {
  story =
    "@story Repairs\nANNA: Repairs will cost £50-£60m.\n@optional 1 Date\nWork starts in May.\n@end"
  sheet = """
    18:00:00 to 18:00:12 (Finish)
    Story    Written    Kept  Latest start  If uncut
    Repairs   0:12.0  0:12.0      18:00:00  18:00:00
    On time.

    """
  with_tool(() => {
    expect run_command("-", input: script_of(story, finish: "18:00:12"))
      == CommandResult { stdout: sheet }
  })
}

test "a measure of four digits isn't timed as a year" with scenarios {
  stories = stories_of([
    ("Walk", "It is 1250 miles."),
    ("Bull", "1250kg"),
    ("Fine", "1250 dollars"),
    ("Kiln", "1250-1300°C"),
    ("Race", "The 1500 metres."),
    ("Jazz", "In 1959 Miles played."),
    ("War", "1914-1918"),
  ])

  sheet = """
    18:00:00 to 18:00:45 (Finish)
    Story  Written    Kept  Latest start  If uncut
    Walk    0:09.0  0:09.0      17:59:54  17:59:54
    Bull    0:07.0  0:07.0      18:00:03  18:00:03
    Fine    0:07.0  0:07.0      18:00:10  18:00:10
    Kiln    0:13.0  0:13.0      18:00:17  18:00:17
    Race    0:04.0  0:04.0      18:00:30  18:00:30
    Jazz    0:06.0  0:06.0      18:00:34  18:00:34
    War     0:05.0  0:05.0      18:00:40  18:00:40
    OVERRUN of 6 seconds.

    """
  with_tool(() => {
    expect run_command("-", input: script_of(stories, finish: "18:00:45"))
      == CommandResult { exit_code: 1, stdout: sheet }
  })
}

test "a range of times is timed with its \"to\"" with scenarios {
  ranges: List<(Str, Str, Str)> = [
    ("Shop", "Open 9am-5pm.", "Open nine am to five pm."),
    ("Bank", "9.30am-5.30pm", "nine thirty am to five thirty pm"),
    ("Lunch", "11.30am-1.15", "eleven thirty am to one fifteen"),
    ("Show", "6.30-7:30pm", "six thirty to seven thirty pm"),
    ("Office", "9-5pm", "nine to five pm"),
  ]

  sheet = """
    18:00:00 to 18:00:28 (Finish)
    Story   Written    Kept  Latest start  If uncut
    Shop     0:06.0  0:06.0      17:59:59  17:59:59
    Bank     0:07.0  0:07.0      18:00:05  18:00:05
    Lunch    0:06.0  0:06.0      18:00:12  18:00:12
    Show     0:06.0  0:06.0      18:00:18  18:00:18
    Office   0:04.0  0:04.0      18:00:24  18:00:24
    OVERRUN of 1 second.

    """
  stories = stories_of(ranges.map(((title, written, _)) => (title, written)))
  with_tool(() => {
    expect run_command(
      "- --prompter out.txt --spell-figures",
      input: script_of(stories, finish: "18:00:28"),
    ) == CommandResult { exit_code: 1, stdout: sheet }
    expect read_file("out.txt")
      == ranges.map(((title, _, said)) => "== {title} ==\n\nANNA: {said}\n\n").join("")
        + "== 18:00:28 Finish ==\n"
  })
}

test "a run that's refused changes no file" with scenarios {
  with_tool(() => {
    expect run_command("news.txt --prompter ./news.txt")
      == CommandResult { exit_code: 2, stderr: "backtime: --prompter would overwrite a script\n" }
    expect run_command("- --prompter old.txt", input: "@oops").exit_code == 2
    expect run_command("news.txt --prompter none/out.txt").exit_code == 3
    expect read_file("news.txt") == bulletin and read_file("old.txt") == "Yesterday"
  })
}

test "a script that arrives through a pipe isn't replaced by its prompter copy" with scenarios {
  with_tool(() => {
    expect run_command("- --prompter news.txt", input: bulletin).exit_code == 2
    expect read_file("news.txt") == bulletin
  })
}

// The file may be the script, another one, or a part of one, and may have needed converting.
test "no file with markings is replaced, wherever the script comes from" with scenarios {
  lines = bulletin.lines()
  marked = lines[each(0, 3, 21)..].first_items(each(1, 3)).join("\r\n")
  contents = each(
    concat([marked]),
    concat(["\u{feff}  ", marked]),
    concat([marked.replace(" ", "\u{a0}")]),
    concat(["// Zo", [u8(0xeb)], "\n", marked]),                           // Latin-1
    concat([[u8(0xff), 0xfe], marked.bytes.flat_map(byte => [byte, 0])]),  // UTF-16
  )

  with_tool(() => {
    write_file("out.txt", contents)
    expect run_command("{each("news.txt", "-")} --prompter out.txt", input: bulletin)
      == CommandResult { exit_code: 2, stderr: "backtime: --prompter would overwrite a script\n" }
    expect read_file_bytes("out.txt") == contents
  })
}

test "a script whose lines end in carriage returns isn't replaced" with scenarios {
  script = "// The late news\n@presenter ANNA 60\n@start 18:00:00\n@story Floods\n"
    + "ANNA: Good evening.\n@finish 18:00:02\n"
  with_tool(() => {
    write_file("mac.txt", script.replace("\n", "\r"))
    expect run_command("- --prompter mac.txt", input: script)
      == CommandResult { exit_code: 2, stderr: "backtime: --prompter would overwrite a script\n" }
    expect read_file("mac.txt") == script.replace("\n", "\r")
  })
}

test "whatever fails, the prompter copy is the old one or the new one" with scenarios {
  with_tool(() => check_all_or_nothing("news.txt --prompter old.txt"))
}

test "bad input exits with 2" with scenarios {
  with_tool(() => {
    expect run_command("none")
      == CommandResult { exit_code: 2, stderr: "backtime: none: no such file or folder\n" }
    expect run_command("-", input: "\n@oops")
      == CommandResult { exit_code: 2, stderr: "backtime: line 2: @oops isn't a marker\n" }
    expect run_command("").exit_code == 2
    expect run_command("news.txt --spell-figures").exit_code == 2
  })
}

// ANNA takes a second a word, and BEN one and a half.
const on_air = """
  @programme The Six
  @presenter ANNA 60
  @presenter BEN 40
  @start 18:00:00
  @story Floods
  ANNA: Good evening. The river is rising.
  @clip 0:30 Report
  That was our reporter.

  BEN: One shopkeeper told us why.
  @optional 2 Shopkeeper
  @clip 0:12
  @end
  @story Prices
  ANNA: Prices rose again in December.
  @optional 1 Background
  They have risen for a year.

  Wages have not.
  @end
  @pictures 0:10 Shops
  Shops were quiet.
  @end
  @break 18:01:16 0:44 Adverts
  @story Weather
  BEN: Here is the forecast.
  @clip 0:50
  @finish 18:03:00
  """

const at_midnight = """
  @presenter ANNA 60
  @start 23:58:00
  @story Headlines
  @clip 1:10
  @break 23:59:00 0:30
  @story Sport
  @clip 0:25
  @story Otters
  ANNA: And finally, otters are back.
  @optional 1
  @clip 0:15
  @end
  @story Headlines
  @clip 0:40
  @finish 00:01:00
  """

// Takes the first section of the sheet. The one after the break is planned as it was before.
fn retimed_sheet(section: Str) -> Text {
  weather = """
    18:02:00 to 18:03:00 (Finish)
    Story    Written    Kept  Latest start  If uncut       Due
    Weather   0:56.0  0:56.0      18:02:04  18:02:04  18:02:00
    Fits, with 4 seconds to fill.
    """
  "The Six\n\n{section}\n\n{weather}\n"
}

test "a clip whose introduction has been read stays, even if that means an overrun" with scenarios {
  section = """
    18:00:52 to 18:01:16 (Break: Adverts)
    Story          Written    Kept  Latest start  If uncut       Due
    Floods (rest)   0:12.0  0:12.0      18:00:49  18:00:40  18:00:52
    Prices          0:24.0  0:15.0      18:01:01  18:00:52  18:01:04
    As written it's 12 seconds over. Drop:
      priority 1, line 16, saves 0:09.0 - Prices: Background
    OVERRUN of 3 seconds.
    """
  with_tool(() => {
    expect run_command("- --from 11 --at 18:00:52", input: on_air)
      == CommandResult { exit_code: 1, stdout: retimed_sheet(section) }
  })
}

test "drops are chosen afresh, and the changes from the plan are listed" with scenarios {
  section = """
    18:00:39 to 18:01:16 (Break: Adverts)
    Story          Written    Kept  Latest start  If uncut       Due
    Floods (rest)   0:23.5  0:04.0      18:00:48  18:00:28  18:00:39
    Prices          0:24.0  0:24.0      18:00:52  18:00:52  18:00:43
    As written it's 11 seconds over. Drop:
      priority 2, line 11, saves 0:19.5 - Floods: Shopkeeper (clip and introduction)
    Changes from the plan:
      now out, line 11 - Floods: Shopkeeper
      back in, line 16 - Prices: Background
    Fits, with 9 seconds to fill.
    """
  with_tool(() => {
    expect run_command("- --from 8 --at 18:00:39", input: on_air)
      == CommandResult { stdout: retimed_sheet(section) }
  })
}

test "a dropped passage comes back if there's now room for it" with scenarios {
  section = """
    18:00:50 to 18:01:16 (Break: Adverts)
    Story   Written    Kept  Latest start  If uncut       Due
    Prices   0:24.0  0:24.0      18:00:52  18:00:52  18:00:50
    Changes from the plan:
      back in, line 16 - Prices: Background
    Fits, with 2 seconds to fill.
    """
  with_tool(() => {
    expect run_command("- --from Prices --at 18:00:50", input: on_air)
      == CommandResult { stdout: retimed_sheet(section) }
  })
}

test "a passage that has begun stays, though the fixed end has passed" with scenarios {
  section = """
    18:01:20 to 18:01:16 (Break: Adverts)
    Story          Written    Kept  Latest start  If uncut       Due
    Prices (rest)   0:13.0  0:13.0      18:01:03  18:01:03  18:01:20
    Changes from the plan:
      back in, line 16 - Prices: Background
    OVERRUN of 17 seconds.
    """
  with_tool(() => {
    expect run_command("- --from 19 --at 18:01:20", input: on_air)
      == CommandResult { exit_code: 1, stdout: retimed_sheet(section) }
  })
}

test "a programme is retimed after midnight, without what's over" with scenarios {
  section = """
    00:00:01 to 00:01:00 (Finish)
    Story      Written     Kept  Latest start  If uncut       Due
    Otters      0:20.0  dropped      00:00:20  00:00:00  00:00:01
    Headlines   0:40.0   0:40.0      00:00:20  00:00:20  00:00:01
    As written it's 1 second over. Drop:
      priority 1, line 10, saves 0:20.0 - Otters (clip and introduction)
    Changes from the plan:
      now out, line 10 - Otters
    Fits, with 19 seconds to fill.
    """
  with_tool(() => {
    expect run_command("- --from Otters --at 00:00:01", input: at_midnight)
      == CommandResult { stdout: "{section}\n" }
  })
}

test "a passage is only back in if something of it is left" with scenarios {
  script = script_of("@story S\n@optional 1\n@clip 2:00\n[CAM 1]\n@end\n@optional 2\n@end")
  with_tool(() => {
    expect run_command("- --from 7 --at 18:00:59", input: script).stdout
      .contains("Changes from the plan:\n  back in, line 5 - S\nFits")
    expect run_command("- --from 9 --at 18:00:59", input: script).stdout.ends_with(
      "S (rest)   0:00.0  0:00.0      18:01:00  18:01:00  18:00:59\nFits, with 1 second to fill.\n"
    )
  })
}

test "a retimed prompter copy has only what's kept from the place on" with scenarios {
  with_tool(() => {
    expect run_command("- --from 8 --at 18:00:39 --prompter out.txt", input: on_air).exit_code == 0
    expect read_file("out.txt") == """
      The Six

      == Floods ==

      ANNA: That was our reporter.

      == Prices ==

      ANNA: Prices rose again in December.

      ANNA: They have risen for a year.

      ANNA: Wages have not.

      [PICTURES 0:10.0 Shops]

      ANNA: Shops were quiet.

      [END OF PICTURES]

      == 18:01:16 Break: Adverts ==

      == Weather ==

      BEN: Here is the forecast.

      [CLIP 0:50.0]

      == 18:03:00 Finish ==

      """

    // The story's heading goes if all the rest of it does.
    expect run_command("- --from 10 --at 18:00:45 --prompter out.txt", input: on_air).exit_code == 0
    expect read_file("out.txt") is some(text) and text.starts_with("The Six\n\n== Prices ==\n")
  })
}

test "an overrun in a segment that's over doesn't affect the exit code" with scenarios {
  with_tool(() => {
    expect run_command("-", input: at_midnight).exit_code == 1
    expect run_command("- --from Sport --at 23:59:30", input: at_midnight).exit_code == 0
  })
}

test "a bad place or time names its option, and nothing is written" with scenarios {
  (script, options, start) = each(
    (on_air, "--from 22 --at 18:01:05", "backtime: --from: line 22 has to be"),
    (at_midnight, "--from Headlines --at 23:58:00", "backtime: --from: the stories on lines 3, 13"),
    (on_air, "--from Sport --at soon", "backtime: --from: no story"),
    (on_air, "--from Weather --at 18:01:59", "backtime: --at: 18:01:59 isn't"),
    (on_air, "--from Weather", "backtime: --from needs --at"),
    (on_air, "--at 18:02:00", "backtime: --at needs --from"),

    // A mistake in the script comes first, even if it's in what's over.
    ("@oops\n", "--from Sport --at soon", "backtime: line 1: @oops"),
    (at_midnight.trim_prefix("@presenter ANNA 60"), "--from 14 --at 0:00:01", "backtime: line 9:"),
  )

  expect_refusal(script, options, start)
}

test "a retimed run's exit code, sheet and saved copy match the model's" (
  generated: Bulletin,
  pick: Size,
  share: u8,
) with scenarios {
  whole = Model(generated)
  places = whole.places()
  if places.is_empty() { return }
  line = places[pick % places.size]
  (at, model) = whole.retimed(line, share)
  expect_run_to_match(model, "--from {line} --at {at}")
}

// ANNA takes a second a word. The clips are on lines 5, 13, 16, 17 and 21.
const with_clips = """
  @programme The Six
  @presenter ANNA 60
  @start 18:00:00
  @story Floods
  @clip 0:20 Rescue
  ANNA: Good evening. The river is rising.
  @story Prices
  ANNA: Prices rose again in December.
  @optional 1 Background
  They have risen for a year.
  @end
  @story Markets
  @clip 0:15
  @break 18:00:48 0:42 Adverts
  @story Sport
  @clip 0:25 City
  @clip 0:30 United
  ANNA: Those were the goals.
  @story Otters
  @optional 2 Cubs
  @clip 0:12 Riverbank
  ANNA: Otters are back.
  @end
  @finish 18:02:30
  """

test "kills are listed in the script's order, and a dropped passage may come back" with scenarios {
  sheet = """
    The Six

    18:00:00 to 18:00:48 (Break: Adverts)
    Story    Written    Kept  Latest start  If uncut
    Floods    0:06.0  0:06.0      18:00:31  18:00:31
    Prices    0:11.0  0:11.0      18:00:37  18:00:37
    Markets   0:00.0  killed      18:00:48  18:00:48
    Killed:
      line 5, saves 0:20.0 - Floods: Rescue
      line 13, saves 0:15.0 - Markets
    Changes from the plan:
      back in, line 9 - Prices: Background
    Fits, with 31 seconds to fill.

    18:01:30 to 18:02:30 (Finish)
    Story   Written     Kept  Latest start  If uncut
    Sport    0:59.0   0:59.0      18:01:31  18:01:16
    Otters   0:15.0  dropped      18:02:30  18:02:15
    As written it's 14 seconds over. Drop:
      priority 2, line 20, saves 0:15.0 - Otters: Cubs
    Fits, with 1 second to fill.

    """
  with_tool(() => {
    expect run_command("- --kill 13 --kill 5 --prompter out.txt", input: with_clips)
      == CommandResult { stdout: sheet }
    expect read_file("out.txt") == """
      The Six

      == Floods ==

      ANNA: Good evening. The river is rising.

      == Prices ==

      ANNA: Prices rose again in December.

      ANNA: They have risen for a year.

      == 18:00:48 Break: Adverts ==

      == Sport ==

      [CLIP 0:25.0 City]

      [CLIP 0:30.0 United]

      ANNA: Those were the goals.

      == 18:02:30 Finish ==

      """
  })
}

test "a kill changes only its own section, however often it's given" with scenarios {
  sheet = """
    The Six

    18:00:00 to 18:00:48 (Break: Adverts)
    Story    Written    Kept  Latest start  If uncut
    Floods    0:26.0  0:26.0      18:00:02  17:59:56
    Prices    0:11.0  0:05.0      18:00:28  18:00:22
    Markets   0:15.0  0:15.0      18:00:33  18:00:33
    As written it's 4 seconds over. Drop:
      priority 1, line 9, saves 0:06.0 - Prices: Background
    Fits, with 2 seconds to fill.

    18:01:30 to 18:02:30 (Finish)
    Story   Written    Kept  Latest start  If uncut
    Sport    0:29.0  0:29.0      18:01:46  18:01:46
    Otters   0:15.0  0:15.0      18:02:15  18:02:15
    Killed:
      line 17, saves 0:30.0 - Sport: United
    Changes from the plan:
      back in, line 20 - Otters: Cubs
    Fits, with 16 seconds to fill.

    """
  with_tool(() => {
    expect run_command("- --kill 17 --kill 17", input: with_clips)
      == CommandResult { stdout: sheet }
  })
}

test "a passage whose clip is killed is neither a drop nor a change" with scenarios {
  sheet = """
    The Six

    18:00:00 to 18:00:48 (Break: Adverts)
    Story    Written    Kept  Latest start  If uncut
    Floods    0:26.0  0:26.0      18:00:02  17:59:56
    Prices    0:11.0  0:05.0      18:00:28  18:00:22
    Markets   0:15.0  0:15.0      18:00:33  18:00:33
    As written it's 4 seconds over. Drop:
      priority 1, line 9, saves 0:06.0 - Prices: Background
    Fits, with 2 seconds to fill.

    18:01:30 to 18:02:30 (Finish)
    Story   Written    Kept  Latest start  If uncut
    Sport    0:59.0  0:59.0      18:01:31  18:01:31
    Otters   0:00.0  killed      18:02:30  18:02:30
    Killed:
      line 21, saves 0:15.0 - Otters: Riverbank (and its passage)
    Fits, with 1 second to fill.

    """
  with_tool(() => {
    expect run_command("- --kill 21", input: with_clips) == CommandResult { stdout: sheet }
  })
}

test "the kill of a clip above the place is ignored" with scenarios {
  sheet = """
    The Six

    18:00:40 to 18:00:48 (Break: Adverts)
    Story    Written    Kept  Latest start  If uncut       Due
    Prices    0:11.0  0:05.0      18:00:43  18:00:37  18:00:40
    Markets   0:00.0  killed      18:00:48  18:00:48  18:00:45
    Killed:
      line 13, saves 0:15.0 - Markets
    As written it's 3 seconds over. Drop:
      priority 1, line 9, saves 0:06.0 - Prices: Background
    Fits, with 3 seconds to fill.

    18:01:30 to 18:02:30 (Finish)
    Story   Written    Kept  Latest start  If uncut       Due
    Sport    0:34.0  0:34.0      18:01:41  18:01:41  18:01:30
    Otters   0:15.0  0:15.0      18:02:15  18:02:15  18:02:04
    Killed:
      line 16, saves 0:25.0 - Sport: City
    Changes from the plan:
      back in, line 20 - Otters: Cubs
    Fits, with 11 seconds to fill.

    """
  with_tool(() => {
    expect run_command(
      "- --kill 5 --kill 13 --kill 16 --from Prices --at 18:00:40",
      input: with_clips,
    ) == CommandResult { stdout: sheet }
  })
}

test "a killed clip's line is still a place" with scenarios {
  sheet = """
    The Six

    18:00:50 to 18:00:48 (Break: Adverts)
    Story           Written    Kept  Latest start  If uncut       Due
    Markets (rest)   0:00.0  killed      18:00:48  18:00:48  18:00:50
    Killed:
      line 13, saves 0:15.0 - Markets
    OVERRUN of 2 seconds.

    18:01:30 to 18:02:30 (Finish)
    Story   Written     Kept  Latest start  If uncut       Due
    Sport    0:59.0   0:59.0      18:01:31  18:01:16  18:01:30
    Otters   0:15.0  dropped      18:02:30  18:02:15  18:02:29
    As written it's 14 seconds over. Drop:
      priority 2, line 20, saves 0:15.0 - Otters: Cubs
    Fits, with 1 second to fill.

    """
  with_tool(() => {
    expect run_command("- --kill 13 --from 13 --at 18:00:50", input: with_clips)
      == CommandResult { exit_code: 1, stdout: sheet }
  })
}

test "a killed clip's introduction is neither timed nor prompted" with scenarios {
  section = """
    Floods   0:17.5  0:17.5      18:00:32  18:00:32
    Prices   0:10.0  0:10.0      18:00:50  18:00:50
    Killed:
      line 7, saves 0:45.0 - Floods: Flood report (clip and introduction)
    Changes from the plan:
      back in, line 9 - Floods: Resident
    """
  with_tool(() => {
    expect run_command("news.txt --kill 7 --prompter out.txt").stdout.contains(section)
    expect read_file("out.txt") is some(text)
      and text.contains(
        "== Floods ==\n\n[CAM 1]\n\nANNA: One resident spoke to us.\n\n[CLIP 0:15.0]"
      )
  })
}

test "a bad kill names its option and its line, and nothing is written" with scenarios {
  (script, options, start) = each(
    (with_clips, "--kill 5 --kill 6", "backtime: --kill: line 6 has to be a @clip"),
    (with_clips, "--kill -5", "backtime: --kill: line -5 has to be a @clip"),

    // A mistake in the script, the place or the time comes first.
    ("@oops\n", "--kill five", "backtime: line 1: @oops"),
    (with_clips, "--kill 99 --from Weather --at 18:00:00", "backtime: --from: no story"),
    (with_clips, "--kill five --from Sport --at soon", "backtime: --at: expected"),
  )

  expect_refusal(script, options, start)
}

fn compare_run_with_kills(scripted: Bulletin, bits: u16) {
  whole = Model(scripted)
  killed = whole.pick_clips(bits)
  options = killed.reversed().map(line => "--kill {line}").join(" ")
  expect_run_to_match(whole.after_kills(killed), options)
}

test "a run with kills has the model's exit code, sheet and saved copy" (
  generated: Bulletin,
  bits: u16,
) with scenarios {
  compare_run_with_kills(generated, bits)
}

// Generated scripts seldom have a kill that makes a passage stay, as this one's first clip's does.
fn row_with_optional_middle() -> Bulletin {
  story: Story = [
    (:talk(:anna, 0), :required),
    (:clip(1), :required),
    (:clip(2), :optional(1, false)),
    (:clip(3), :required),
  ]

  Bulletin { start: 0, stretches: [Stretch { stories: [story], share: 150, break_seconds: 0 }] }
}

test "the kills in a row of clips are carried out as the model's are" with scenarios {
  compare_run_with_kills(row_with_optional_middle(), u16(each(1..8)))
}

// The report is on line 6, and the goals are on lines 11, 13 and 16.
fn report_and_goals(finish: Str = "18:00:44") -> Text {
  """
    @presenter ANNA 60
    @start 18:00:00
    @story Floods
    ANNA: Here is Jo.
    @optional 1 Report
    @clip 0:50 River
    That was her report.
    @end
    @story Sport
    ANNA: Here are the goals.
    @clip 0:20 City
    @optional 3 Second
    @clip 0:15 United
    @end
    @optional 2 Third
    @clip 0:12 Rovers
    @end
    @finish {finish}
    """
}

test "the words about a killed clip go with its passage" with scenarios {
  sheet = """
    18:00:00 to 18:00:44 (Finish)
    Story   Written    Kept  Latest start  If uncut
    Floods   0:00.0  killed      18:00:05  17:59:53
    Sport    0:51.0  0:39.0      18:00:05  17:59:53
    Killed:
      line 6, saves 0:57.0 - Floods: River (and its passage)
    As written it's 7 seconds over. Drop:
      priority 2, line 15, saves 0:12.0 - Sport: Third
    Fits, with 5 seconds to fill.

    """
  with_tool(() => {
    expect run_command("- --kill 6 --prompter out.txt", input: report_and_goals())
      == CommandResult { stdout: sheet }
    expect read_file("out.txt") is some(text) and text.starts_with("== Sport ==\n")
  })
}

test "the words about a killed clip go even if its introduction has been read" with scenarios {
  sheet = """
    18:00:19 to 18:00:44 (Finish)
    Story          Written    Kept  Latest start  If uncut       Due
    Floods (rest)   0:00.0  killed      18:00:20  17:59:53  18:00:19
    Sport           0:51.0  0:24.0      18:00:20  17:59:53  18:00:19
    Killed:
      line 6, saves 0:54.0 - Floods: River (and its passage)
    As written it's 26 seconds over. Drop:
      priority 2, line 15, saves 0:12.0 - Sport: Third
      priority 3, line 12, saves 0:15.0 - Sport: Second
    Changes from the plan:
      now out, line 12 - Sport: Second
    Fits, with 1 second to fill.

    """
  with_tool(() => {
    expect run_command(
      "- --kill 6 --from 6 --at 18:00:19 --prompter out.txt",
      input: report_and_goals(),
    ) == CommandResult { stdout: sheet }
    expect read_file("out.txt") is some(text) and text.starts_with("== Sport ==\n")
  })
}

test "a kill's line says whether it takes an introduction or its passage" with scenarios {
  script = """
    @presenter ANNA 60
    @start 18:00:00
    @story Otters
    @optional 1 Cubs
    ANNA: Otters are back.

    Here they are.
    @clip 0:10 Bank
    And here are the cubs.
    @clip 0:12 Holt
    Lovely.
    @end
    @story Seals
    @optional 2 Pups
    ANNA: Seals too.

    Look at these.
    @clip 0:08 Rocks
    And these.
    @clip 0:09 Beach
    Good night.
    @end
    @finish 18:00:30
    """
  sheet = """
    18:00:00 to 18:00:30 (Finish)
    Story   Written    Kept  Latest start  If uncut
    Otters   0:21.0  0:21.0      18:00:09  18:00:09
    Seals    0:00.0  killed      18:00:30  18:00:30
    Killed:
      line 8, saves 0:13.0 - Otters: Bank (clip and introduction)
      line 18, saves 0:13.0 - Seals: Rocks (clip and introduction)
      line 20, saves 0:13.0 - Seals: Beach (and its passage)
    Changes from the plan:
      back in, line 4 - Otters: Cubs
    Fits, with 9 seconds to fill.

    """
  with_tool(() => {
    expect run_command("- --kill 8 --kill 18 --kill 20", input: script)
      == CommandResult { stdout: sheet }
  })
}

test "the first clip of a row is killed, and the next one's passage stays" with scenarios {
  sheet = """
    18:00:00 to 18:00:44 (Finish)
    Story   Written     Kept  Latest start  If uncut
    Floods   0:57.0  dropped      18:00:13  17:59:16
    Sport    0:31.0   0:31.0      18:00:13  18:00:13
    Killed:
      line 11, saves 0:20.0 - Sport: City
    As written it's 44 seconds over. Drop:
      priority 1, line 5, saves 0:57.0 - Floods: Report (clip and introduction)
    Changes from the plan:
      back in, line 15 - Sport: Third
    Fits, with 13 seconds to fill.

    """
  with_tool(() => {
    expect run_command("- --kill 11", input: report_and_goals()) == CommandResult { stdout: sheet }
  })
}

test "the first clip of a row is killed on air, and later passages are still optional"
    with scenarios {
  sheet = """
    18:00:32 to 18:00:44 (Finish)
    Story         Written    Kept  Latest start  If uncut       Due
    Sport (rest)   0:27.0  0:15.0      18:00:29  18:00:17  18:00:32
    Killed:
      line 11, saves 0:20.0 - Sport: City
    As written it's 15 seconds over. Drop:
      priority 2, line 15, saves 0:12.0 - Sport: Third
    OVERRUN of 3 seconds.

    """
  with_tool(() => {
    expect run_command("- --kill 11 --from 11 --at 18:00:32", input: report_and_goals())
      == CommandResult { exit_code: 1, stdout: sheet }
  })
}

test "a dropped passage that a kill makes stay is back in" with scenarios {
  ending = """
    As written it's 84 seconds over. Drop:
      priority 1, line 5, saves 0:57.0 - Floods: Report (clip and introduction)
      priority 2, line 15, saves 0:12.0 - Sport: Third
    Changes from the plan:
      back in, line 12 - Sport: Second
    OVERRUN of 15 seconds.

    """
  with_tool(() => {
    result = run_command("- --kill 11", input: report_and_goals(finish: "18:00:04"))
    expect result.exit_code == 1 and result.stdout.ends_with(ending)
  })
}

test "passages that have begun, are dropped or are held are listed in the script's order"
    with scenarios {
  script = """
    @presenter ANNA 60
    @start 18:00:00
    @story Floods
    @optional 1 Background
    ANNA: It rained all week.

    The river rose by night.
    @end
    @story Prices
    @optional 3 Wages
    ANNA: Wages have not risen.
    @end
    @story Sport
    ANNA: Here are the goals.
    @clip 0:10 City
    @optional 2 Second
    @clip 0:15 United
    @end
    @clip 0:05 Rovers
    @finish 18:00:24
    """
  sheet = """
    18:00:04 to 18:00:24 (Finish)
    Story          Written     Kept  Latest start  If uncut       Due
    Floods (rest)   0:05.0   0:05.0      17:59:55  17:59:51  18:00:04
    Prices          0:04.0  dropped      18:00:00  17:59:56  18:00:09
    Sport           0:24.0   0:24.0      18:00:00  18:00:00  18:00:09
    Killed:
      line 15, saves 0:10.0 - Sport: City
    As written it's 13 seconds over. Drop:
      priority 3, line 10, saves 0:04.0 - Prices: Wages
    Changes from the plan:
      back in, line 4 - Floods: Background
      now out, line 10 - Prices: Wages
      back in, line 16 - Sport: Second
    OVERRUN of 9 seconds.

    """
  with_tool(() => {
    expect run_command("- --kill 15 --from 7 --at 18:00:04", input: script)
      == CommandResult { exit_code: 1, stdout: sheet }
  })
}

test "a passage is held even if what's in its way goes with the kills" with scenarios {
  script = """
    @presenter ANNA 60
    @start 18:00:00
    @story Football
    ANNA: Here are the goals.
    @clip 0:10 City
    @optional 1 Second
    [ROLL UNITED]
    @clip 0:10 United
    @end
    @optional 1 Third
    @clip 0:10 Rovers
    @end
    @story Rugby
    ANNA: Here are the tries.
    @clip 0:10 Bath
    @optional 2 Second
    @clip 0:10 Sale
    @end
    @optional 2 Third
    @clip 0:10 Exeter
    @end
    @finish 18:00:12
    """
  sheet = """
    18:00:00 to 18:00:12 (Finish)
    Story     Written     Kept  Latest start  If uncut
    Football   0:14.0   0:14.0      17:59:58  17:59:44
    Rugby      0:14.0  dropped      18:00:12  17:59:58
    Killed:
      line 5, saves 0:10.0 - Football: City
      line 8, saves 0:10.0 - Football: United (and its passage)
      line 15, saves 0:10.0 - Rugby: Bath
      line 17, saves 0:10.0 - Rugby: Sale (and its passage)
    As written it's 16 seconds over. Drop:
      priority 2, line 19, saves 0:14.0 - Rugby: Third (clip and introduction)
    Changes from the plan:
      back in, line 10 - Football: Third
    OVERRUN of 2 seconds.

    """
  with_tool(() => {
    expect run_command("- --kill 5 --kill 8 --kill 15 --kill 17", input: script)
      == CommandResult { exit_code: 1, stdout: sheet }
  })
}

test "the words after a passage's clips stay if one of them is killed above the place"
    with scenarios {
  script = """
    @presenter ANNA 60
    @start 18:00:00
    @story Otters
    @optional 1 Cubs
    ANNA: Otters are back.
    @clip 0:10 Bank
    @clip 0:12 Holt
    Lovely to see.
    @end
    @finish 18:00:30
    """
  sheet = """
    18:00:20 to 18:00:30 (Finish)
    Story          Written    Kept  Latest start  If uncut       Due
    Otters (rest)   0:03.0  0:03.0      18:00:27  18:00:27  18:00:20
    Killed:
      line 7, saves 0:12.0 - Otters: Holt
    Fits, with 7 seconds to fill.

    """
  with_tool(() => {
    expect run_command("- --kill 6 --kill 7 --from 7 --at 18:00:20", input: script)
      == CommandResult { stdout: sheet }
  })
}

test "pictures count once, and of two equal passages the later is dropped" with scenarios {
  script = """
    @presenter ANNA 60
    @start 18:00:00
    @story Floods
    @pictures 0:03 Aerials
    ANNA: The river is still rising tonight.
    @end
    @optional 1 Advice
    Take care.
    @end
    @story Prices
    @pictures 0:10 Shops
    ANNA: Prices rose.
    @end
    @optional 2 Graph
    @pictures 0:20
    @end
    @end
    @optional 3 May
    They rose in May.
    @end
    @optional 3 June
    They rose in June.
    @end
    @finish 18:00:22
    """
  sheet = """
    18:00:00 to 18:00:22 (Finish)
    Story   Written    Kept  Latest start  If uncut
    Floods   0:08.0  0:08.0      18:00:00  17:59:36
    Prices   0:38.0  0:14.0      18:00:08  17:59:44
    As written it's 24 seconds over. Drop:
      priority 2, line 14, saves 0:20.0 - Prices: Graph
      priority 3, line 21, saves 0:04.0 - Prices: June
    On time.

    """
  with_tool(() => {
    expect run_command("-", input: script) == CommandResult { stdout: sheet }
  })
}

test "unusual figures are timed as they're said" with scenarios {
  script = """
    @presenter ANNA 60
    @start 18:00:00
    @story Ordinal
    ANNA: 21st, 20st
    @story Decade
    ANNA: 1990s
    @story Code
    ANNA: 0800
    @story Cold
    ANNA: -5°C
    @story Price
    ANNA: £4.50 or £0.50
    @story Unknown
    ANNA: £2½b
    @story Run
    ANNA: 9am-10km
    @story Close
    ANNA: 9am-5.00
    @story Walk
    ANNA: 1250-1350½ km
    @finish 18:01:00
    """
  sheet = """
    18:00:00 to 18:01:00 (Finish)
    Story    Written    Kept  Latest start  If uncut
    Ordinal   0:04.0  0:04.0      18:00:09  18:00:09
    Decade    0:02.0  0:02.0      18:00:13  18:00:13
    Code      0:04.0  0:04.0      18:00:15  18:00:15
    Cold      0:04.0  0:04.0      18:00:19  18:00:19
    Price     0:06.0  0:06.0      18:00:23  18:00:23
    Unknown   0:05.0  0:05.0      18:00:29  18:00:29
    Run       0:04.0  0:04.0      18:00:34  18:00:34
    Close     0:05.0  0:05.0      18:00:38  18:00:38
    Walk      0:17.0  0:17.0      18:00:43  18:00:43
    Fits, with 9 seconds to fill.

    """
  with_tool(() => {
    expect run_command("-", input: script) == CommandResult { stdout: sheet }
  })
}

test "wrapped directions are rejoined in a script with CR LF and a byte-order mark" with scenarios {
  script = """
    @presenter ANNA 60
    @presenter BEN 30
    @start 18:00:00
    @story Caption
    ANNA: The mayor [SUPER
    BEN: Jane Doe
    TITLE: Mayor] spoke.
    @story Turn
    ANNA: Thanks. [turn to
    the desk] BEN: Good evening.
    @story Hint
    ANNA:
    Nguyen \{nwen}'s
    // check
    over[CAM 2]now
    @finish 18:00:20
    """
  sheet = """
    18:00:00 to 18:00:20 (Finish)
    Story    Written    Kept  Latest start  If uncut
    Caption   0:03.0  0:03.0      18:00:09  18:00:09
    Turn      0:05.0  0:05.0      18:00:12  18:00:12
    Hint      0:03.0  0:03.0      18:00:17  18:00:17
    Fits, with 9 seconds to fill.

    """
  with_tool(() => {
    expect run_command("-", input: "\u{feff}{script}\n".replace("\n", "\r\n"))
      == CommandResult { stdout: sheet }
  })
}

test "a prompter copy that can't be saved exits with 3, and no sheet is printed" with scenarios {
  with_tool(() => {
    result = run_command("news.txt --prompter none/copy.txt")
    expect result.exit_code == 3 and result.stdout == ""
    expect result.stderr.starts_with("backtime: can't save the prompter copy: ")
  })
}
