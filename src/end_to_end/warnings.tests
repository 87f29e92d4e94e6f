// Tests of the warnings about empty files, and about shots with no `filmed` line.
import server/scenarios { CommandResult, run_command, start_command }
import ../main {
  example_later, example_sheet, no_clips_warning, no_lines_warning, one_shot, prints, refuses,
  run_todo, two_shots, unchecked_warning, with_tool,
}

test "an edit that's cut off after its ruler gets a warning" with scenarios {
  expected = prints("""
    shot  status    count  frames
    a     unneeded     56  993-1048
    b     unneeded     56  1993-2048

    0 frames of new work (0 seen), 112 no longer needed.
    """)
  with_tool(() => {
    scenarios.write_file("old.txt", two_shots)
    scenarios.write_file("new.txt", "{two_shots.lines()[0]}\n")
    expect run_command("compare old.txt new.txt")
      == CommandResult { ..expected, stderr: no_clips_warning("new.txt") }
  })
}

test "an empty sheet gets a warning" with scenarios {
  expected = prints("""
    shot  status    count  frames
    a     new          56  993-1048
    a     new+seen     40  1001-1040

    56 frames of new work (40 seen), 0 no longer needed.
    """)
  with_tool(() => {
    expect run_todo(one_shot, "")
      == CommandResult { ..expected, stderr: no_lines_warning("sheet.txt") }
  })
}

test "a file is warned of just when the whole of it has no clips, or no lines" with scenarios {
  bare = each("frame 0 5", "frame 0    5\n      |....|\nV1\n# V2  [a 1]\nframe 5 9\nV1 ==")
  with_tool(() => {
    scenarios.write_file("x", bare)
    expect run_command("list x --during 3").stderr == no_clips_warning("x")
    expect run_command("compare x -", input: bare).stderr
      == no_clips_warning("x") + no_clips_warning("-")
    expect run_command("compare x x").stderr == no_clips_warning("x") + no_clips_warning("x")
    expect run_command("todo x - --as-done", input: "\u{feff}# done a 1\n\n")
      == CommandResult { stderr: no_clips_warning("x") + no_lines_warning("-") }
    for sheet in ["filmed a 1", "done a 1"] {
      expect run_command("todo x -", input: sheet).stderr == no_clips_warning("x")
    }

    one_clip = "{bare}\nframe 9    14\nV2\nV1    [a 1]"
    expect run_command("list - --during 0-4", input: one_clip).stderr == ""
  })
}

test "a warning names a file as a mistake does" with scenarios {
  name = each("my cut.txt", "\u{e9}\u{202e}", "a\nb", "a\u{1b}[31m")
  with_tool(() => {
    scenarios.write_file(name, "oops")
    mistake = run_command("list '{name}'").stderr
    scenarios.write_file(name, "frame 0 5")
    expect run_command("list '{name}'").stderr == "{mistake.cut_text(":1:1:").0} has no clips\n"
  })
}

test "a misspelled filmed line leaves a warning that the shot wasn't checked" with scenarios {
  sheet = example_sheet.utf8_lossy().replace("filmed sh020", "filmed sh20")
  expected = prints("""
    shot   status    count  frames
    sh010  new          12  1019-1030
    sh010  new+seen     12  1019-1030
    sh010  unneeded     18  1059-1076
    sh015  unneeded     44  493-536
    sh020  new          13  2021-2033
    sh020  new+seen      5  2021-2025

    25 frames of new work (17 seen), 62 no longer needed.
    """)
  with_tool(() => {
    expect run_todo(example_later.utf8_lossy(), sheet)
      == CommandResult { ..expected, stderr: unchecked_warning("sh020") }
  })
}

test "a shot that's misspelled in the edit is warned of, before the line on unfilmed frames"
    with scenarios {
  cut = example_later.utf8_lossy().replace("sh010", "SH010")
  with_tool(() => {
    expect run_todo(cut, example_sheet.utf8_lossy(), "--as-done") == CommandResult {
      exit_code: 4,
      stdout: "done SH010 993-1058\ndone sh020 2021-2024\n",
      stderr: "{unchecked_warning("SH010")}1 frame seen but never filmed.\n",
    }
  })
}

test "shots are warned of in the report's order, and named as it names them" with scenarios {
  cut = """
    frame 0    5    10   15   20   25
    V1    [e\u{301} 1][b 1][a 1][B 1][c 1]
    V0    [d 1]
    """
  with_tool(() => {
    run = run_todo(cut, "filmed c 0-99\ndone a 1-5", each("", "--as-done"))
    expect run.exit_code == 0 and run.stderr == ["B", "b", "\u{e9}"].map(unchecked_warning).join("")
  })
}

test "a run that fails prints no warning" with scenarios {
  with_tool(() => {
    scenarios.write_file("bare", "frame 0 5")
    command = each("compare", "todo")
    expect run_command("{command} bare -", input: [255]) == refuses(1, "-: this isn't UTF-8 text")
    expect run_command("{command} bare x") == refuses(2, "\"x\": no such file or folder")
    process = start_command("list bare")
    process.close_output()
    expect process.wait_for_exit(1m) == 141 and process.stderr() == ""
  })
}
