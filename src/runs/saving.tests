// Runs the real main on files that the prompter copy may or may not replace.
import server/scenarios {
  CommandResult, check_all_or_nothing, read_file, read_file_bytes, run_command, write_file,
}
import ../main { bulletin, with_tool }

test "a run that's refused changes no file" with scenarios {
  with_tool(() => {
    expect run_command("news.txt --prompter ./news.txt")
      == CommandResult { exit_code: 2, stderr: "backtime: --prompter would overwrite a script\n" }
    expect run_command("- --prompter old.txt", input: "@oops").exit_code == 2
    expect run_command("news.txt --prompter none/out.txt").exit_code == 3
    expect read_file("news.txt") == bulletin and read_file("old.txt") == "Yesterday"
  })
}

test "a script that arrives through a pipe isn't replaced by its prompter copy" with scenarios {
  with_tool(() => {
    expect run_command("- --prompter news.txt", input: bulletin).exit_code == 2
    expect read_file("news.txt") == bulletin
  })
}

// The file may be the script, another one, or a part of one, and may have needed converting.
test "no file with markings is replaced, wherever the script comes from" with scenarios {
  lines = bulletin.lines()
  marked = lines[each(0, 3, 21)..].first_items(each(1, 3)).join("\r\n")
  contents = each(
    concat([marked]),
    concat(["\u{feff}  ", marked]),
    concat([marked.replace(" ", "\u{a0}")]),
    concat(["// Zo", [u8(0xeb)], "\n", marked]),                           // Latin-1
    concat([[u8(0xff), 0xfe], marked.bytes.flat_map(byte => [byte, 0])]),  // UTF-16
  )

  with_tool(() => {
    write_file("out.txt", contents)
    expect run_command("{each("news.txt", "-")} --prompter out.txt", input: bulletin)
      == CommandResult { exit_code: 2, stderr: "backtime: --prompter would overwrite a script\n" }
    expect read_file_bytes("out.txt") == contents
  })
}

test "a script whose lines end in carriage returns isn't replaced" with scenarios {
  script = "// The late news\n@presenter ANNA 60\n@start 18:00:00\n@story Floods\n"
    + "ANNA: Good evening.\n@finish 18:00:02\n"
  with_tool(() => {
    write_file("mac.txt", script.replace("\n", "\r"))
    expect run_command("- --prompter mac.txt", input: script)
      == CommandResult { exit_code: 2, stderr: "backtime: --prompter would overwrite a script\n" }
    expect read_file("mac.txt") == script.replace("\n", "\r")
  })
}

test "whatever fails, the prompter copy is the old one or the new one" with scenarios {
  with_tool(() => check_all_or_nothing("news.txt --prompter old.txt"))
}

test "a prompter copy that can't be saved exits with 3, and no sheet is printed" with scenarios {
  with_tool(() => {
    result = run_command("news.txt --prompter none/copy.txt")
    expect result.exit_code == 3 and result.stdout == ""
    expect result.stderr.starts_with("backtime: can't save the prompter copy: ")
  })
}
