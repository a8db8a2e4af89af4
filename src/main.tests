// Runs the real main on a simulated machine. The tests in runs/ take each subject further, with
// these helpers.
import server/scenarios { CommandResult, read_file, run_command }

// ANNA takes half a second a word.
pub const bulletin = """
  @programme The Six
  @presenter ANNA 120
  @start 18:00:00
  @story Floods
  [CAM 1]
  ANNA: Some 250 homes in Looe \{LOO} are flooded.
  @clip 0:40 Flood report
  One resident spoke to us.
  @optional 2 Resident
  @clip 0:15
  @end
  @story Prices
  @pictures 0:10 Shops
  ANNA: Prices rose 3.5%.
  @end
  @break 18:01:00 2:00 Adverts
  @story Otters
  @optional 1
  ANNA: And finally, otters.
  @end
  @story Weather
  @clip 1:00
  @finish 18:04:00
  """

pub fn with_tool(scene: fn()) {
  scenarios.run(
    main,
    autostart: false,
    files: [("news.txt", bulletin), ("old.txt", "Yesterday")],
    scene,
  )
}

// The first of the stories' lines is line 4. ANNA takes a second a word, and BEN two.
pub fn script_of(stories: Str, finish: Str = "18:01:00") -> Text {
  "@presenter ANNA 60\n@presenter BEN 30\n@start 18:00:00\n{stories}\n@finish {finish}\n"
}

// Takes how the message starts. Nothing may be written, to the output or to the prompter copy.
pub fn expect_refusal(script: Str, options: Str, start: Str) {
  with_tool(() => {
    result = run_command("- --prompter old.txt {options}", input: script)
    expect result.exit_code == 2 and result.stdout == "" and result.stderr.starts_with(start)
    expect read_file("old.txt") == "Yesterday"
  })
}

test "prints a latest start for every story, and the drops" with scenarios {
  sheet = """
    The Six

    18:00:00 to 18:01:00 (Break: Adverts)
    Story   Written    Kept  Latest start  If uncut
    Floods   1:02.5  0:45.0      18:00:05  17:59:47
    Prices   0:10.0  0:10.0      18:00:50  18:00:50
    As written it's 13 seconds over. Drop:
      priority 2, line 9, saves 0:17.5 - Floods: Resident (clip and introduction)
    Fits, with 5 seconds to fill.

    18:03:00 to 18:04:00 (Finish)
    Story    Written     Kept  Latest start  If uncut
    Otters    0:01.5  dropped      18:03:00  18:02:58
    Weather   1:00.0   1:00.0      18:03:00  18:03:00
    As written it's 2 seconds over. Drop:
      priority 1, line 18, saves 0:01.5 - Otters
    On time.

    """
  with_tool(() => {
    expect run_command("news.txt") == CommandResult { stdout: sheet }
    expect run_command("-", input: bulletin) == CommandResult { stdout: sheet }
  })
}

test "time to fill in one segment doesn't cover an overrun in another" with scenarios {
  with_tool(() => {
    result = run_command("-", input: bulletin.replace("@clip 1:00", "@clip 1:01"))
    expect result.exit_code == 1
    expect result.stdout.ends_with("OVERRUN of 1 second.\n")
  })
}

test "an overrun before a break is reported, though the finish is on time" with scenarios {
  with_tool(() => {
    result = run_command("-", input: bulletin.replace("@clip 0:40", "@clip 0:46"))
    expect result.exit_code == 1
    expect result.stdout.contains("OVERRUN of 1 second.\n")
      and result.stdout.ends_with("On time.\n")
  })
}

test "the prompter copy leaves out the drops, and the heading of a story that's gone"
    with scenarios {
  expected = """
    The Six

    == Floods ==

    [CAM 1]

    ANNA: Some 250 homes in Looe \{LOO} are flooded.

    [CLIP 0:40.0 Flood report]

    == Prices ==

    [PICTURES 0:10.0 Shops]

    ANNA: Prices rose 3.5%.

    [END OF PICTURES]

    == 18:01:00 Break: Adverts ==

    == Weather ==

    [CLIP 1:00.0]

    == 18:04:00 Finish ==

    """
  with_tool(() => {
    expect run_command("news.txt --prompter out.txt") == run_command("news.txt")
    expect read_file("out.txt") == expected
    expect run_command("news.txt --prompter out.txt --spell-figures").exit_code == 0
    expect read_file("out.txt") == expected
      .replace("250", "two hundred and fifty")
      .replace("3.5%", "three point five per cent")
  })
}

test "bad input exits with 2" with scenarios {
  with_tool(() => {
    expect run_command("none")
      == CommandResult { exit_code: 2, stderr: "backtime: none: no such file or folder\n" }
    expect run_command("-", input: "\n@oops")
      == CommandResult { exit_code: 2, stderr: "backtime: line 2: @oops isn't a marker\n" }
    expect run_command("").exit_code == 2
    expect run_command("news.txt --spell-figures").exit_code == 2
  })
}

test "pictures count once, and of two equal passages the later is dropped" with scenarios {
  script = """
    @presenter ANNA 60
    @start 18:00:00
    @story Floods
    @pictures 0:03 Aerials
    ANNA: The river is still rising tonight.
    @end
    @optional 1 Advice
    Take care.
    @end
    @story Prices
    @pictures 0:10 Shops
    ANNA: Prices rose.
    @end
    @optional 2 Graph
    @pictures 0:20
    @end
    @end
    @optional 3 May
    They rose in May.
    @end
    @optional 3 June
    They rose in June.
    @end
    @finish 18:00:22
    """
  sheet = """
    18:00:00 to 18:00:22 (Finish)
    Story   Written    Kept  Latest start  If uncut
    Floods   0:08.0  0:08.0      18:00:00  17:59:36
    Prices   0:38.0  0:14.0      18:00:08  17:59:44
    As written it's 24 seconds over. Drop:
      priority 2, line 14, saves 0:20.0 - Prices: Graph
      priority 3, line 21, saves 0:04.0 - Prices: June
    On time.

    """
  with_tool(() => {
    expect run_command("-", input: script) == CommandResult { stdout: sheet }
  })
}
