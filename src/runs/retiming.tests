// Runs the real main with --from and --at.
import server/scenarios { CommandResult, read_file, run_command }
import ../main { expect_refusal, script_of, with_tool }

// ANNA takes a second a word, and BEN one and a half.
const on_air = """
  @programme The Six
  @presenter ANNA 60
  @presenter BEN 40
  @start 18:00:00
  @story Floods
  ANNA: Good evening. The river is rising.
  @clip 0:30 Report
  That was our reporter.

  BEN: One shopkeeper told us why.
  @optional 2 Shopkeeper
  @clip 0:12
  @end
  @story Prices
  ANNA: Prices rose again in December.
  @optional 1 Background
  They have risen for a year.

  Wages have not.
  @end
  @pictures 0:10 Shops
  Shops were quiet.
  @end
  @break 18:01:16 0:44 Adverts
  @story Weather
  BEN: Here is the forecast.
  @clip 0:50
  @finish 18:03:00
  """

const at_midnight = """
  @presenter ANNA 60
  @start 23:58:00
  @story Headlines
  @clip 1:10
  @break 23:59:00 0:30
  @story Sport
  @clip 0:25
  @story Otters
  ANNA: And finally, otters are back.
  @optional 1
  @clip 0:15
  @end
  @story Headlines
  @clip 0:40
  @finish 00:01:00
  """

// Takes the first section of the sheet. The one after the break is planned as it was before.
fn retimed_sheet(section: Str) -> Text {
  weather = """
    18:02:00 to 18:03:00 (Finish)
    Story    Written    Kept  Latest start  If uncut       Due
    Weather   0:56.0  0:56.0      18:02:04  18:02:04  18:02:00
    Fits, with 4 seconds to fill.
    """
  "The Six\n\n{section}\n\n{weather}\n"
}

test "a clip whose introduction has been read stays, even if that means an overrun" with scenarios {
  section = """
    18:00:52 to 18:01:16 (Break: Adverts)
    Story          Written    Kept  Latest start  If uncut       Due
    Floods (rest)   0:12.0  0:12.0      18:00:49  18:00:40  18:00:52
    Prices          0:24.0  0:15.0      18:01:01  18:00:52  18:01:04
    As written it's 12 seconds over. Drop:
      priority 1, line 16, saves 0:09.0 - Prices: Background
    OVERRUN of 3 seconds.
    """
  with_tool(() => {
    expect run_command("- --from 11 --at 18:00:52", input: on_air)
      == CommandResult { exit_code: 1, stdout: retimed_sheet(section) }
  })
}

test "drops are chosen afresh, and the changes from the plan are listed" with scenarios {
  section = """
    18:00:39 to 18:01:16 (Break: Adverts)
    Story          Written    Kept  Latest start  If uncut       Due
    Floods (rest)   0:23.5  0:04.0      18:00:48  18:00:28  18:00:39
    Prices          0:24.0  0:24.0      18:00:52  18:00:52  18:00:43
    As written it's 11 seconds over. Drop:
      priority 2, line 11, saves 0:19.5 - Floods: Shopkeeper (clip and introduction)
    Changes from the plan:
      now out, line 11 - Floods: Shopkeeper
      back in, line 16 - Prices: Background
    Fits, with 9 seconds to fill.
    """
  with_tool(() => {
    expect run_command("- --from 8 --at 18:00:39", input: on_air)
      == CommandResult { stdout: retimed_sheet(section) }
  })
}

test "a dropped passage comes back if there's now room for it" with scenarios {
  section = """
    18:00:50 to 18:01:16 (Break: Adverts)
    Story   Written    Kept  Latest start  If uncut       Due
    Prices   0:24.0  0:24.0      18:00:52  18:00:52  18:00:50
    Changes from the plan:
      back in, line 16 - Prices: Background
    Fits, with 2 seconds to fill.
    """
  with_tool(() => {
    expect run_command("- --from Prices --at 18:00:50", input: on_air)
      == CommandResult { stdout: retimed_sheet(section) }
  })
}

test "a passage that has begun stays, though the fixed end has passed" with scenarios {
  section = """
    18:01:20 to 18:01:16 (Break: Adverts)
    Story          Written    Kept  Latest start  If uncut       Due
    Prices (rest)   0:13.0  0:13.0      18:01:03  18:01:03  18:01:20
    Changes from the plan:
      back in, line 16 - Prices: Background
    OVERRUN of 17 seconds.
    """
  with_tool(() => {
    expect run_command("- --from 19 --at 18:01:20", input: on_air)
      == CommandResult { exit_code: 1, stdout: retimed_sheet(section) }
  })
}

test "a programme is retimed after midnight, without what's over" with scenarios {
  section = """
    00:00:01 to 00:01:00 (Finish)
    Story      Written     Kept  Latest start  If uncut       Due
    Otters      0:20.0  dropped      00:00:20  00:00:00  00:00:01
    Headlines   0:40.0   0:40.0      00:00:20  00:00:20  00:00:01
    As written it's 1 second over. Drop:
      priority 1, line 10, saves 0:20.0 - Otters (clip and introduction)
    Changes from the plan:
      now out, line 10 - Otters
    Fits, with 19 seconds to fill.
    """
  with_tool(() => {
    expect run_command("- --from Otters --at 00:00:01", input: at_midnight)
      == CommandResult { stdout: "{section}\n" }
  })
}

test "a passage is only back in if something of it is left" with scenarios {
  script = script_of("@story S\n@optional 1\n@clip 2:00\n[CAM 1]\n@end\n@optional 2\n@end")
  with_tool(() => {
    expect run_command("- --from 7 --at 18:00:59", input: script).stdout
      .contains("Changes from the plan:\n  back in, line 5 - S\nFits")
    expect run_command("- --from 9 --at 18:00:59", input: script).stdout.ends_with(
      "S (rest)   0:00.0  0:00.0      18:01:00  18:01:00  18:00:59\nFits, with 1 second to fill.\n"
    )
  })
}

test "a retimed prompter copy has only what's kept from the place on" with scenarios {
  with_tool(() => {
    expect run_command("- --from 8 --at 18:00:39 --prompter out.txt", input: on_air).exit_code == 0
    expect read_file("out.txt") == """
      The Six

      == Floods ==

      ANNA: That was our reporter.

      == Prices ==

      ANNA: Prices rose again in December.

      ANNA: They have risen for a year.

      ANNA: Wages have not.

      [PICTURES 0:10.0 Shops]

      ANNA: Shops were quiet.

      [END OF PICTURES]

      == 18:01:16 Break: Adverts ==

      == Weather ==

      BEN: Here is the forecast.

      [CLIP 0:50.0]

      == 18:03:00 Finish ==

      """

    // The story's heading goes if all the rest of it does.
    expect run_command("- --from 10 --at 18:00:45 --prompter out.txt", input: on_air).exit_code == 0
    expect read_file("out.txt") is some(text) and text.starts_with("The Six\n\n== Prices ==\n")
  })
}

test "an overrun in a segment that's over doesn't affect the exit code" with scenarios {
  with_tool(() => {
    expect run_command("-", input: at_midnight).exit_code == 1
    expect run_command("- --from Sport --at 23:59:30", input: at_midnight).exit_code == 0
  })
}

test "a bad place or time names its option, and nothing is written" with scenarios {
  (script, options, start) = each(
    (on_air, "--from 22 --at 18:01:05", "backtime: --from: line 22 has to be"),
    (at_midnight, "--from Headlines --at 23:58:00", "backtime: --from: the stories on lines 3, 13"),
    (on_air, "--from Sport --at soon", "backtime: --from: no story"),
    (on_air, "--from Weather --at 18:01:59", "backtime: --at: 18:01:59 isn't"),
    (on_air, "--from Weather", "backtime: --from needs --at"),
    (on_air, "--at 18:02:00", "backtime: --at needs --from"),

    // A mistake in the script comes first, even if it's in what's over.
    ("@oops\n", "--from Sport --at soon", "backtime: line 1: @oops"),
    (at_midnight.trim_prefix("@presenter ANNA 60"), "--from 14 --at 0:00:01", "backtime: line 9:"),
  )

  expect_refusal(script, options, start)
}
