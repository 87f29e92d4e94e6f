// Tests of `todo`: the report, `--least` and the sheets that it reads.
import server/scenarios { CommandResult, run_command }
import ../main {
  Spare, is_bad_command, one_shot, prints, refuses, run_todo, unchecked_warning, uneven_shots,
  with_tool,
}
import ../model { Edit, last_line, printed, row_names }
import ../sheet_model { Plan }

test "todo orders what isn't done, from files or from standard input" with scenarios {
  sheet = """
    # after cut 1
    filmed a 1001-1100
    done a 1001-1056
    done b 2030-2058
    done b 2001-2035
    done old 11-20
    filmed c 3001-3024
    """
  expected = prints("""
    shot  status    count  frames
    a     unneeded      3  1054-1056
    b     new          10  2059-2068
    b     new+seen      2  2059-2060
    c     new          24  3001-3024
    c     new+seen     20  3001-3020
    old   unneeded     10  11-20

    34 frames of new work (22 seen), 13 no longer needed.
    """)
  with_tool(() => {
    warned = CommandResult { ..expected, stderr: unchecked_warning("b") }
    expect run_todo(uneven_shots, sheet) == warned
    expect run_command("todo - sheet.txt", input: uneven_shots) == warned
    expect run_command("todo cut.txt -", input: sheet) == warned
  })
}

test "done frames may be stepped" with scenarios {
  cut = "frame 0                   10\nV1    [a 3001 200%       ]\n"
  with_tool(() => {
    expect run_todo(cut, "done a 3001-3009x2,3002\n", "--spare 0") == prints("""
      shot  status    count  frames
      a     new           5  3011-3019x2
      a     new+seen      5  3011-3019x2
      a     unneeded      1  3002

      5 frames of new work (5 seen), 1 no longer needed.
      """)
  })
}

test "without --least, an edit uses up its spare frames for free" with scenarios {
  cut = """
    frame 0                   20                  30
    V1    [a 1003            ][b 2001            ]
    """
  with_tool(() => {
    expect run_todo(cut, "done a 1001-1024\ndone b 2001-2010\n")
      == prints("No new work, and every frame is still needed.")
  })
}

test "--least tops up the ends that have too few spare frames" with scenarios {
  cut = """
    frame 0                   54                  104
    V1    [a 1001            ][b 2003            ]
    """
  expected = prints("""
    shot  status  count  frames
    a     new         6  1057-1062
    b     new         6  1995-2000

    12 frames of new work (0 seen), 0 no longer needed.
    """)
  with_tool(() => {
    warned = CommandResult { ..expected, stderr: unchecked_warning("b") }
    expect run_todo(cut, "filmed a 1001-1100\ndone a 1001-1056\ndone b 2001-2058\n", "--least 4")
      == warned
    expect run_command("--least 4 todo cut.txt sheet.txt") == warned
  })
}

test "todo uses the whole of a large --spare and --least" with scenarios {
  cut = "frame 0     1\nV1    [a 0 ]"
  least = each(12, 1000, 65_536, 999_999_998)
  with_tool(() => {
    options = "--spare 999999999 --least {least}"
    expect run_todo(cut, "done a 0-{least - 1}", options).stdout.contains("  {least}-999999999\n")
    expect run_todo(cut, "done a 0-{least}", options).stdout.starts_with("No new work")
  })
}

test "--least is only for todo, and can't be above --spare" with scenarios {
  with_tool(() => {
    expect is_bad_command(run_todo(uneven_shots, "", "--spare 4 --least 5"), "--least is above")
    expect is_bad_command(run_todo(uneven_shots, "", "--least 9"), "--least is above")
    expect is_bad_command(run_todo(uneven_shots, "", "--least -1"), "--least")
    expect run_todo(uneven_shots, "", "--least 8").exit_code == 0
    other = each("list stacked", "compare stacked stacked")
    expect is_bad_command(run_command("{other} --least 0"), "only for todo")
  })
}

test "frames that are seen but weren't filmed are listed last, and exit with 4" with scenarios {
  cut = """
    frame 0                   10                  12
    V1    [a 998             ][b 2011            ]
    """
  expected = prints("""
    shot  status    count  frames
    a     new          15  1001-1015
    a     new+seen      7  1001-1007
    a     unfilmed      3  998-1000
    b     unfilmed      2  2011-2012

    15 frames of new work (7 seen), 0 no longer needed.
    5 frames seen but never filmed.
    """)
  with_tool(() => {
    expect run_todo(cut, "filmed a 1001-1100\nfilmed b 2001-2010\n")
      == CommandResult { ..expected, exit_code: 4 }
  })
}

test "unfilmed frames are counted in words, even when there's no other row" with scenarios {
  cut = "frame 0      1201\nV1    [a 1  ]"
  with_tool(() => {
    expect run_todo(cut, "filmed a 1\ndone a 1").stdout == """
      shot  status    count  frames
      a     unfilmed   1200  2-1201

      0 frames of new work (0 seen), 0 no longer needed.
      1,200 frames seen but never filmed.

      """
    expect last_line(run_todo(cut, "filmed a 1-1200").stdout) == "1 frame seen but never filmed."
  })
}

test "a seen frame that's too high for a sheet to name is unfilmed" with scenarios {
  cut = "frame 0                   10\nV1    [a 999999995       ]\n"
  expected = prints("""
    shot  status    count  frames
    a     new          11  999999988-999999994,999999996-999999999
    a     new+seen      4  999999996-999999999
    a     unfilmed      5  1000000000-1000000004

    11 frames of new work (4 seen), 0 no longer needed.
    5 frames seen but never filmed.
    """)
  with_tool(() => {
    expect run_todo(cut, "done a 999999995\n") == CommandResult { ..expected, exit_code: 4 }
  })
}

test "a mistake in a sheet exits with 1, and one in the timeline comes first" with scenarios {
  with_tool(() => {
    expect run_todo(uneven_shots, "# plates\ndone a 993-1056\nfilmed a 1001-1100\n")
      == refuses(1, "sheet.txt:2:8: frame 993 is done, but only 1001-1100 were filmed")
    expect run_command("todo cut.txt -", input: [255]) == refuses(1, "-: this isn't UTF-8 text")
    expect run_command("todo cut.txt x") == refuses(2, "\"x\": no such file or folder")
    expect run_command("todo - {each("sheet.txt", "x")}", input: "frame 0    5\nV1    [a 1")
      == refuses(1, "-:2:7: this '[' has no ']'")
  })
}

test "thousands separators in a done line are a mistake" with scenarios {
  message = "frames are written without separators, but ',001' looks like part of a larger number"
  with_tool(() => {
    expect run_todo(one_shot, "# finished\ndone a 1,001-1,040\n")
      == refuses(1, "sheet.txt:2:10: {message}")
  })
}

test "other padding is valid, and so is a list that only might have separators" with scenarios {
  with_tool(() => {
    expect run_todo(one_shot, "done a 0981-0990,0991-1048,1,100", "--as-done") == CommandResult {}
  })
}

test "a sheet is refused just when a done frame wasn't filmed" (cut: Edit, plan: Plan)
    with scenarios {
  draft = plan.draft(cut.seen())
  with_tool(() => {
    run = run_todo("frame 0 1", draft.text())
    if draft.bad_line() is some(line) {
      expect run.exit_code == 1 and run.stdout == ""
      expect run.stderr.starts_with("visframes: sheet.txt:{line}:")
    } else {
      expect run.exit_code == 0 and printed(run.stdout, "unneeded") == draft.done_frames()
    }
  })
}

test "todo agrees with going through the sheet frame by frame" (
  cut: Edit,
  plan: Plan,
  a: Spare,
  b: Spare,
) with scenarios {
  sheet = plan.draft(cut.seen()).without_bad_lines()
  expected = sheet.work_for(cut.seen(), max(a, b), min(a, b))
  warnings = cut.file_warning("cut.txt")
    + sheet.file_warning("sheet.txt")
    + sheet.shot_warnings(expected.change.new)
  options = "--spare {max(a, b)} --least {min(a, b)}"
  with_tool(() => {
    run = run_todo(cut.drawing(), sheet.text(), options)
    expect run.exit_code == (if expected.unfilmed.is_empty() { 0 } else { 4 })
    expect run.stderr == warnings
    expect run.stdout.ends_with("{expected.totals()}\n{expected.unfilmed_line()}")
    rows = run.stdout.trim_suffix(expected.unfilmed_line())
    expect printed(rows, "new") == expected.change.new
    expect printed(rows, "new+seen") == expected.change.new_and_seen
    expect printed(rows, "unneeded") == expected.change.unneeded
    expect printed(rows, "unfilmed") == expected.unfilmed
    expect row_names(rows) == expected.row_names()

    lines = run_todo(cut.drawing(), sheet.text(), "{options} --as-done")
    expect lines.exit_code == run.exit_code and lines.stderr == warnings + expected.unfilmed_line()
    expect sheet_model.listed_as_done(lines.stdout) == expected.change.new
    expect lines.stdout.lines().map(line => "{line.words().list()[1]} new")
      == expected.row_names().filter(name => name.ends_with("new"))
  })
}
