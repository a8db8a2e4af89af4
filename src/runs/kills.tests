// Runs the real main with --kill.
import server/scenarios { CommandResult, read_file, run_command }
import ../main { expect_refusal, with_tool }

// ANNA takes a second a word. The clips are on lines 5, 13, 16, 17 and 21.
const with_clips = """
  @programme The Six
  @presenter ANNA 60
  @start 18:00:00
  @story Floods
  @clip 0:20 Rescue
  ANNA: Good evening. The river is rising.
  @story Prices
  ANNA: Prices rose again in December.
  @optional 1 Background
  They have risen for a year.
  @end
  @story Markets
  @clip 0:15
  @break 18:00:48 0:42 Adverts
  @story Sport
  @clip 0:25 City
  @clip 0:30 United
  ANNA: Those were the goals.
  @story Otters
  @optional 2 Cubs
  @clip 0:12 Riverbank
  ANNA: Otters are back.
  @end
  @finish 18:02:30
  """

test "kills are listed in the script's order, and a dropped passage may come back" with scenarios {
  sheet = """
    The Six

    18:00:00 to 18:00:48 (Break: Adverts)
    Story    Written    Kept  Latest start  If uncut
    Floods    0:06.0  0:06.0      18:00:31  18:00:31
    Prices    0:11.0  0:11.0      18:00:37  18:00:37
    Markets   0:00.0  killed      18:00:48  18:00:48
    Killed:
      line 5, saves 0:20.0 - Floods: Rescue
      line 13, saves 0:15.0 - Markets
    Changes from the plan:
      back in, line 9 - Prices: Background
    Fits, with 31 seconds to fill.

    18:01:30 to 18:02:30 (Finish)
    Story   Written     Kept  Latest start  If uncut
    Sport    0:59.0   0:59.0      18:01:31  18:01:16
    Otters   0:15.0  dropped      18:02:30  18:02:15
    As written it's 14 seconds over. Drop:
      priority 2, line 20, saves 0:15.0 - Otters: Cubs
    Fits, with 1 second to fill.

    """
  with_tool(() => {
    expect run_command("- --kill 13 --kill 5 --prompter out.txt", input: with_clips)
      == CommandResult { stdout: sheet }
    expect read_file("out.txt") == """
      The Six

      == Floods ==

      ANNA: Good evening. The river is rising.

      == Prices ==

      ANNA: Prices rose again in December.

      ANNA: They have risen for a year.

      == 18:00:48 Break: Adverts ==

      == Sport ==

      [CLIP 0:25.0 City]

      [CLIP 0:30.0 United]

      ANNA: Those were the goals.

      == 18:02:30 Finish ==

      """
  })
}

test "a kill changes only its own section, however often it's given" with scenarios {
  sheet = """
    The Six

    18:00:00 to 18:00:48 (Break: Adverts)
    Story    Written    Kept  Latest start  If uncut
    Floods    0:26.0  0:26.0      18:00:02  17:59:56
    Prices    0:11.0  0:05.0      18:00:28  18:00:22
    Markets   0:15.0  0:15.0      18:00:33  18:00:33
    As written it's 4 seconds over. Drop:
      priority 1, line 9, saves 0:06.0 - Prices: Background
    Fits, with 2 seconds to fill.

    18:01:30 to 18:02:30 (Finish)
    Story   Written    Kept  Latest start  If uncut
    Sport    0:29.0  0:29.0      18:01:46  18:01:46
    Otters   0:15.0  0:15.0      18:02:15  18:02:15
    Killed:
      line 17, saves 0:30.0 - Sport: United
    Changes from the plan:
      back in, line 20 - Otters: Cubs
    Fits, with 16 seconds to fill.

    """
  with_tool(() => {
    expect run_command("- --kill 17 --kill 17", input: with_clips)
      == CommandResult { stdout: sheet }
  })
}

test "a passage whose clip is killed is neither a drop nor a change" with scenarios {
  sheet = """
    The Six

    18:00:00 to 18:00:48 (Break: Adverts)
    Story    Written    Kept  Latest start  If uncut
    Floods    0:26.0  0:26.0      18:00:02  17:59:56
    Prices    0:11.0  0:05.0      18:00:28  18:00:22
    Markets   0:15.0  0:15.0      18:00:33  18:00:33
    As written it's 4 seconds over. Drop:
      priority 1, line 9, saves 0:06.0 - Prices: Background
    Fits, with 2 seconds to fill.

    18:01:30 to 18:02:30 (Finish)
    Story   Written    Kept  Latest start  If uncut
    Sport    0:59.0  0:59.0      18:01:31  18:01:31
    Otters   0:00.0  killed      18:02:30  18:02:30
    Killed:
      line 21, saves 0:15.0 - Otters: Riverbank (and its passage)
    Fits, with 1 second to fill.

    """
  with_tool(() => {
    expect run_command("- --kill 21", input: with_clips) == CommandResult { stdout: sheet }
  })
}

test "the kill of a clip above the place is ignored" with scenarios {
  sheet = """
    The Six

    18:00:40 to 18:00:48 (Break: Adverts)
    Story    Written    Kept  Latest start  If uncut       Due
    Prices    0:11.0  0:05.0      18:00:43  18:00:37  18:00:40
    Markets   0:00.0  killed      18:00:48  18:00:48  18:00:45
    Killed:
      line 13, saves 0:15.0 - Markets
    As written it's 3 seconds over. Drop:
      priority 1, line 9, saves 0:06.0 - Prices: Background
    Fits, with 3 seconds to fill.

    18:01:30 to 18:02:30 (Finish)
    Story   Written    Kept  Latest start  If uncut       Due
    Sport    0:34.0  0:34.0      18:01:41  18:01:41  18:01:30
    Otters   0:15.0  0:15.0      18:02:15  18:02:15  18:02:04
    Killed:
      line 16, saves 0:25.0 - Sport: City
    Changes from the plan:
      back in, line 20 - Otters: Cubs
    Fits, with 11 seconds to fill.

    """
  with_tool(() => {
    expect run_command(
      "- --kill 5 --kill 13 --kill 16 --from Prices --at 18:00:40",
      input: with_clips,
    ) == CommandResult { stdout: sheet }
  })
}

test "a killed clip's line is still a place" with scenarios {
  sheet = """
    The Six

    18:00:50 to 18:00:48 (Break: Adverts)
    Story           Written    Kept  Latest start  If uncut       Due
    Markets (rest)   0:00.0  killed      18:00:48  18:00:48  18:00:50
    Killed:
      line 13, saves 0:15.0 - Markets
    OVERRUN of 2 seconds.

    18:01:30 to 18:02:30 (Finish)
    Story   Written     Kept  Latest start  If uncut       Due
    Sport    0:59.0   0:59.0      18:01:31  18:01:16  18:01:30
    Otters   0:15.0  dropped      18:02:30  18:02:15  18:02:29
    As written it's 14 seconds over. Drop:
      priority 2, line 20, saves 0:15.0 - Otters: Cubs
    Fits, with 1 second to fill.

    """
  with_tool(() => {
    expect run_command("- --kill 13 --from 13 --at 18:00:50", input: with_clips)
      == CommandResult { exit_code: 1, stdout: sheet }
  })
}

test "a killed clip's introduction is neither timed nor prompted" with scenarios {
  section = """
    Floods   0:17.5  0:17.5      18:00:32  18:00:32
    Prices   0:10.0  0:10.0      18:00:50  18:00:50
    Killed:
      line 7, saves 0:45.0 - Floods: Flood report (clip and introduction)
    Changes from the plan:
      back in, line 9 - Floods: Resident
    """
  with_tool(() => {
    expect run_command("news.txt --kill 7 --prompter out.txt").stdout.contains(section)
    expect read_file("out.txt") is some(text)
      and text.contains(
        "== Floods ==\n\n[CAM 1]\n\nANNA: One resident spoke to us.\n\n[CLIP 0:15.0]"
      )
  })
}

test "a bad kill names its option and its line, and nothing is written" with scenarios {
  (script, options, start) = each(
    (with_clips, "--kill 5 --kill 6", "backtime: --kill: line 6 has to be a @clip"),
    (with_clips, "--kill -5", "backtime: --kill: line -5 has to be a @clip"),

    // A mistake in the script, the place or the time comes first.
    ("@oops\n", "--kill five", "backtime: line 1: @oops"),
    (with_clips, "--kill 99 --from Weather --at 18:00:00", "backtime: --from: no story"),
    (with_clips, "--kill five --from Sport --at soon", "backtime: --at: expected"),
  )

  expect_refusal(script, options, start)
}

// The report is on line 6, and the goals are on lines 11, 13 and 16.
fn report_and_goals(finish: Str = "18:00:44") -> Text {
  """
    @presenter ANNA 60
    @start 18:00:00
    @story Floods
    ANNA: Here is Jo.
    @optional 1 Report
    @clip 0:50 River
    That was her report.
    @end
    @story Sport
    ANNA: Here are the goals.
    @clip 0:20 City
    @optional 3 Second
    @clip 0:15 United
    @end
    @optional 2 Third
    @clip 0:12 Rovers
    @end
    @finish {finish}
    """
}

test "the words about a killed clip go with its passage" with scenarios {
  sheet = """
    18:00:00 to 18:00:44 (Finish)
    Story   Written    Kept  Latest start  If uncut
    Floods   0:00.0  killed      18:00:05  17:59:53
    Sport    0:51.0  0:39.0      18:00:05  17:59:53
    Killed:
      line 6, saves 0:57.0 - Floods: River (and its passage)
    As written it's 7 seconds over. Drop:
      priority 2, line 15, saves 0:12.0 - Sport: Third
    Fits, with 5 seconds to fill.

    """
  with_tool(() => {
    expect run_command("- --kill 6 --prompter out.txt", input: report_and_goals())
      == CommandResult { stdout: sheet }
    expect read_file("out.txt") is some(text) and text.starts_with("== Sport ==\n")
  })
}

test "the words about a killed clip go even if its introduction has been read" with scenarios {
  sheet = """
    18:00:19 to 18:00:44 (Finish)
    Story          Written    Kept  Latest start  If uncut       Due
    Floods (rest)   0:00.0  killed      18:00:20  17:59:53  18:00:19
    Sport           0:51.0  0:24.0      18:00:20  17:59:53  18:00:19
    Killed:
      line 6, saves 0:54.0 - Floods: River (and its passage)
    As written it's 26 seconds over. Drop:
      priority 2, line 15, saves 0:12.0 - Sport: Third
      priority 3, line 12, saves 0:15.0 - Sport: Second
    Changes from the plan:
      now out, line 12 - Sport: Second
    Fits, with 1 second to fill.

    """
  with_tool(() => {
    expect run_command(
      "- --kill 6 --from 6 --at 18:00:19 --prompter out.txt",
      input: report_and_goals(),
    ) == CommandResult { stdout: sheet }
    expect read_file("out.txt") is some(text) and text.starts_with("== Sport ==\n")
  })
}

test "a kill's line says whether it takes an introduction or its passage" with scenarios {
  script = """
    @presenter ANNA 60
    @start 18:00:00
    @story Otters
    @optional 1 Cubs
    ANNA: Otters are back.

    Here they are.
    @clip 0:10 Bank
    And here are the cubs.
    @clip 0:12 Holt
    Lovely.
    @end
    @story Seals
    @optional 2 Pups
    ANNA: Seals too.

    Look at these.
    @clip 0:08 Rocks
    And these.
    @clip 0:09 Beach
    Good night.
    @end
    @finish 18:00:30
    """
  sheet = """
    18:00:00 to 18:00:30 (Finish)
    Story   Written    Kept  Latest start  If uncut
    Otters   0:21.0  0:21.0      18:00:09  18:00:09
    Seals    0:00.0  killed      18:00:30  18:00:30
    Killed:
      line 8, saves 0:13.0 - Otters: Bank (clip and introduction)
      line 18, saves 0:13.0 - Seals: Rocks (clip and introduction)
      line 20, saves 0:13.0 - Seals: Beach (and its passage)
    Changes from the plan:
      back in, line 4 - Otters: Cubs
    Fits, with 9 seconds to fill.

    """
  with_tool(() => {
    expect run_command("- --kill 8 --kill 18 --kill 20", input: script)
      == CommandResult { stdout: sheet }
  })
}

test "the first clip of a row is killed, and the next one's passage stays" with scenarios {
  sheet = """
    18:00:00 to 18:00:44 (Finish)
    Story   Written     Kept  Latest start  If uncut
    Floods   0:57.0  dropped      18:00:13  17:59:16
    Sport    0:31.0   0:31.0      18:00:13  18:00:13
    Killed:
      line 11, saves 0:20.0 - Sport: City
    As written it's 44 seconds over. Drop:
      priority 1, line 5, saves 0:57.0 - Floods: Report (clip and introduction)
    Changes from the plan:
      back in, line 15 - Sport: Third
    Fits, with 13 seconds to fill.

    """
  with_tool(() => {
    expect run_command("- --kill 11", input: report_and_goals()) == CommandResult { stdout: sheet }
  })
}

test "the first clip of a row is killed on air, and later passages are still optional"
    with scenarios {
  sheet = """
    18:00:32 to 18:00:44 (Finish)
    Story         Written    Kept  Latest start  If uncut       Due
    Sport (rest)   0:27.0  0:15.0      18:00:29  18:00:17  18:00:32
    Killed:
      line 11, saves 0:20.0 - Sport: City
    As written it's 15 seconds over. Drop:
      priority 2, line 15, saves 0:12.0 - Sport: Third
    OVERRUN of 3 seconds.

    """
  with_tool(() => {
    expect run_command("- --kill 11 --from 11 --at 18:00:32", input: report_and_goals())
      == CommandResult { exit_code: 1, stdout: sheet }
  })
}

test "a dropped passage that a kill makes stay is back in" with scenarios {
  ending = """
    As written it's 84 seconds over. Drop:
      priority 1, line 5, saves 0:57.0 - Floods: Report (clip and introduction)
      priority 2, line 15, saves 0:12.0 - Sport: Third
    Changes from the plan:
      back in, line 12 - Sport: Second
    OVERRUN of 15 seconds.

    """
  with_tool(() => {
    result = run_command("- --kill 11", input: report_and_goals(finish: "18:00:04"))
    expect result.exit_code == 1 and result.stdout.ends_with(ending)
  })
}

test "passages that have begun, are dropped or are held are listed in the script's order"
    with scenarios {
  script = """
    @presenter ANNA 60
    @start 18:00:00
    @story Floods
    @optional 1 Background
    ANNA: It rained all week.

    The river rose by night.
    @end
    @story Prices
    @optional 3 Wages
    ANNA: Wages have not risen.
    @end
    @story Sport
    ANNA: Here are the goals.
    @clip 0:10 City
    @optional 2 Second
    @clip 0:15 United
    @end
    @clip 0:05 Rovers
    @finish 18:00:24
    """
  sheet = """
    18:00:04 to 18:00:24 (Finish)
    Story          Written     Kept  Latest start  If uncut       Due
    Floods (rest)   0:05.0   0:05.0      17:59:55  17:59:51  18:00:04
    Prices          0:04.0  dropped      18:00:00  17:59:56  18:00:09
    Sport           0:24.0   0:24.0      18:00:00  18:00:00  18:00:09
    Killed:
      line 15, saves 0:10.0 - Sport: City
    As written it's 13 seconds over. Drop:
      priority 3, line 10, saves 0:04.0 - Prices: Wages
    Changes from the plan:
      back in, line 4 - Floods: Background
      now out, line 10 - Prices: Wages
      back in, line 16 - Sport: Second
    OVERRUN of 9 seconds.

    """
  with_tool(() => {
    expect run_command("- --kill 15 --from 7 --at 18:00:04", input: script)
      == CommandResult { exit_code: 1, stdout: sheet }
  })
}

test "a passage is held even if what's in its way goes with the kills" with scenarios {
  script = """
    @presenter ANNA 60
    @start 18:00:00
    @story Football
    ANNA: Here are the goals.
    @clip 0:10 City
    @optional 1 Second
    [ROLL UNITED]
    @clip 0:10 United
    @end
    @optional 1 Third
    @clip 0:10 Rovers
    @end
    @story Rugby
    ANNA: Here are the tries.
    @clip 0:10 Bath
    @optional 2 Second
    @clip 0:10 Sale
    @end
    @optional 2 Third
    @clip 0:10 Exeter
    @end
    @finish 18:00:12
    """
  sheet = """
    18:00:00 to 18:00:12 (Finish)
    Story     Written     Kept  Latest start  If uncut
    Football   0:14.0   0:14.0      17:59:58  17:59:44
    Rugby      0:14.0  dropped      18:00:12  17:59:58
    Killed:
      line 5, saves 0:10.0 - Football: City
      line 8, saves 0:10.0 - Football: United (and its passage)
      line 15, saves 0:10.0 - Rugby: Bath
      line 17, saves 0:10.0 - Rugby: Sale (and its passage)
    As written it's 16 seconds over. Drop:
      priority 2, line 19, saves 0:14.0 - Rugby: Third (clip and introduction)
    Changes from the plan:
      back in, line 10 - Football: Third
    OVERRUN of 2 seconds.

    """
  with_tool(() => {
    expect run_command("- --kill 5 --kill 8 --kill 15 --kill 17", input: script)
      == CommandResult { exit_code: 1, stdout: sheet }
  })
}

test "the words after a passage's clips stay if one of them is killed above the place"
    with scenarios {
  script = """
    @presenter ANNA 60
    @start 18:00:00
    @story Otters
    @optional 1 Cubs
    ANNA: Otters are back.
    @clip 0:10 Bank
    @clip 0:12 Holt
    Lovely to see.
    @end
    @finish 18:00:30
    """
  sheet = """
    18:00:20 to 18:00:30 (Finish)
    Story          Written    Kept  Latest start  If uncut       Due
    Otters (rest)   0:03.0  0:03.0      18:00:27  18:00:27  18:00:20
    Killed:
      line 7, saves 0:12.0 - Otters: Holt
    Fits, with 7 seconds to fill.

    """
  with_tool(() => {
    expect run_command("- --kill 6 --kill 7 --from 7 --at 18:00:20", input: script)
      == CommandResult { stdout: sheet }
  })
}
