// Runs the real main on names, notes and wrapped directions.
import server/scenarios { CommandResult, read_file, run_command }
import ../main { expect_refusal, script_of, with_tool }

test "words after a name between two wrapped directions are that presenter's" with scenarios {
  script = script_of("@story Floods\nANNA: Thanks. [CAM\n2] BEN [CAM\n3]: Hello there.")
  sheet = """
    18:00:00 to 18:01:00 (Finish)
    Story   Written    Kept  Latest start  If uncut
    Floods   0:05.0  0:05.0      18:00:55  18:00:55
    Fits, with 55 seconds to fill.

    """
  with_tool(() => {
    expect run_command("- --prompter out.txt", input: script) == CommandResult { stdout: sheet }
    expect read_file("out.txt") == """
      == Floods ==

      ANNA: Thanks. [CAM 2]

      BEN: [CAM 3] Hello there.

      == 18:01:00 Finish ==

      """
  })
}

test "a misplaced name, note or marking is a bad script, and nothing is written" with scenarios {
  (words, start) = each(
    ("ANNA: Thanks. [CAM 2] BEN: The river is still rising.", "backtime: line 5: BEN: has to be"),
    ("ANNA: Thanks.\n\nBEN\nThe river is still rising.", "backtime: line 7: BEN needs a colon"),
    ("ANNA: A man has been arrested. // check with legal", "backtime: line 5: a // note has to be"),
    ("@optional 1\nANNA: Here is Jo.\n@end\n[ROLL VT]\n@clip 0:20", "backtime: line 9: this clip"),
  )

  expect_refusal(script_of("@story Floods\n{words}"), "", start)
}

test "prose that only looks like a name or a note is timed" with scenarios {
  story = """
    @story Signs
    // BEN: check this // twice
    ANNA: Over to Ben: he has more. [BEN: stand by // cue]
    Benn: the sign said REUBEN: left and//or right, and BEN was there.
    @clip 0:10 BEN: report // second edit
    """
  sheet = """
    18:00:00 to 18:01:00 (Finish)
    Story  Written    Kept  Latest start  If uncut
    Signs   0:29.0  0:29.0      18:00:31  18:00:31
    Fits, with 31 seconds to fill.

    """
  with_tool(() => {
    expect run_command("-", input: script_of(story)) == CommandResult { stdout: sheet }
  })
}

test "wrapped directions are rejoined in a script with CR LF and a byte-order mark" with scenarios {
  script = """
    @presenter ANNA 60
    @presenter BEN 30
    @start 18:00:00
    @story Caption
    ANNA: The mayor [SUPER
    BEN: Jane Doe
    TITLE: Mayor] spoke.
    @story Turn
    ANNA: Thanks. [turn to
    the desk] BEN: Good evening.
    @story Hint
    ANNA:
    Nguyen \{nwen}'s
    // check
    over[CAM 2]now
    @finish 18:00:20
    """
  sheet = """
    18:00:00 to 18:00:20 (Finish)
    Story    Written    Kept  Latest start  If uncut
    Caption   0:03.0  0:03.0      18:00:09  18:00:09
    Turn      0:05.0  0:05.0      18:00:12  18:00:12
    Hint      0:03.0  0:03.0      18:00:17  18:00:17
    Fits, with 9 seconds to fill.

    """
  with_tool(() => {
    expect run_command("-", input: "\u{feff}{script}\n".replace("\n", "\r\n"))
      == CommandResult { stdout: sheet }
  })
}
