// Tests of `todo --as-done`. In todo.tests, its lines are also compared with the model.
import unicode
import server/scenarios { CommandResult, run_command }
import ../main {
  Spare, example_earlier, is_bad_command, no_lines_warning, prints, run_todo, two_shots,
  unchecked_warning, uneven_shots, with_tool,
}
import ../model { Edit }
import ../sheet_model { Ending, Plan }

test "--as-done prints lines for the sheet, and unfilmed frames on standard error" with scenarios {
  sheet = "filmed sh010 1001-1067\ndone sh010 1001-1018\ndone sh015 493-536\n"
  with_tool(() => {
    scenarios.write_file("cut.txt", example_earlier)
    expect run_command("todo cut.txt - --as-done --spare 4", input: sheet) == CommandResult {
      exit_code: 4,
      stdout: "done rain 97-154\ndone sh010 1035-1067\ndone sh020 1997-2035\n",
      stderr: "{unchecked_warning("rain")}{unchecked_warning("sh020")}1 frame seen but never filmed.\n",
    }
  })
}

test "--as-done prints nothing if there's no new work, and leaves the sheet alone" with scenarios {
  sheet = "done a 0-5000\ndone b 0-5000\ndone c 0-5000\n"
  with_tool(() => {
    expect run_todo(uneven_shots, sheet, "--as-done") == CommandResult {}
    expect run_todo(uneven_shots, "done a 0-5000", "--as-done")
      == prints("\ndone b 2001-2068\ndone c 2993-3028")
    expect scenarios.read_file("sheet.txt") == "done a 0-5000"
  })
}

test "--as-done matches a shot however its accent is typed, but not in other capitals"
    with scenarios {
  cut = """
    frame 0         10        20        30
    V1    [cafe\u{301} 1  ][雨 11   ][Caf\u{e9} 1  ]

    """
  with_tool(() => {
    expect run_todo(cut, "done caf\u{e9} 1-6\ndone 雨 11-15\n", "--as-done --spare 0")
      == prints("done Caf\u{e9} 1-10\ndone caf\u{e9} 7-10\ndone 雨 16-20")
  })
}

test "--as-done is only for todo" with scenarios {
  with_tool(() => {
    other = each("list stacked", "compare stacked stacked")
    expect is_bad_command(run_command("{other} --as-done"), "--as-done is only for todo")
  })
}

test "--as-done first ends a last line that has no line break" with scenarios {
  sheet = each("done a 1001-1020\n# end", "done a 1001-1020")
  with_tool(() => {
    expect run_todo(two_shots, sheet, "--as-done") == prints("\ndone a 1021-1048\ndone b 1993-2048")
  })
}

test "however a sheet ends, --as-done's lines begin on a line of their own, with no gap"
    with scenarios {
  sheet = each("", "\u{feff}", "done b 1", "filmed b 1993-2048") + each(Ending.all).text
  lines = "done a 993-1048\ndone b 1993-2048\n"
  with_tool(() => {
    first = run_todo(two_shots, sheet, "--as-done")
    expect first.exit_code == 0
    expect first.stdout == if sheet == "" or sheet.ends_with("\n") { lines } else { "\n{lines}" }
    expect run_command("todo cut.txt - --as-done", input: sheet).stdout == first.stdout

    // With no new work, not even a line break is printed.
    second = run_todo(two_shots, (sheet + first.stdout).trim_suffix("\n"), "--as-done")
    expect second.exit_code == 0 and second.stdout == ""
  })
}

test "--as-done's lines can be read back, for odd names and at the limits of frames"
    with scenarios {
  name = each("e\u{301}", "\u{2260}", "\u{338}", "#1", "done", "1-5", "a,b")
  frames = each("0", "999999990", "999999999", "999999900 300%")
  gap = " ".repeat(5 - unicode.display_width(name))
  cut = "frame 0                    60\nV1    [{name}{gap}{frames.pad_end(14)}]"
  with_tool(() => {
    options = "--as-done {each("-s 0", "-s 8 --least 8", "-s 999999999 --least 999999999")}"
    first = run_todo(cut, "", options)
    expect first.stdout.starts_with("done ")
    stderr = first.stderr.trim_prefix(no_lines_warning("sheet.txt"))
    expect run_todo(cut, first.stdout, options) == CommandResult { ..first, stdout: "", stderr }
  })
}

test "with --as-done's lines added, neither the edit nor a part of it has new work" (
  cut: Edit,
  plan: Plan,
  a: Spare,
  b: Spare,
  ending: Ending,
) with scenarios {
  draft = plan.draft(cut.seen()).without_bad_lines()
  sheet = draft.text_ending(ending)
  work = draft.work_for(cut.seen(), max(a, b), min(a, b))

  // With the lines added, no shot is warned of, and the sheet is only empty if there were none.
  still_empty = if work.change.new.is_empty() { draft.file_warning("sheet.txt") } else { "" }
  stderr = cut.file_warning("cut.txt") + still_empty + work.unfilmed_line()
  options = "--spare {max(a, b)} --least {min(a, b)} --as-done"
  with_tool(() => {
    first = run_todo(cut.drawing(), sheet, options)
    expect run_todo(cut.drawing(), sheet + first.stdout, options)
      == CommandResult { ..first, stdout: "", stderr }
    trimmed = run_todo(Edit { ..cut, rest: [] }.drawing(), sheet + first.stdout, options)
    expect trimmed.stdout == "" and trimmed.exit_code is 0 | 4
  })
}
