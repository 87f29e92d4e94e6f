// These tests run the real main on a simulated machine. First come the helpers and edits that
// end_to_end/ shares, with a file there for each subject. Then come the ways that a run can fail.
import unicode
import server/scenarios { CommandResult, run_command, start_command }
import ./model { Edit, last_line, printed }
import ./sheet_model { Ending, Plan }

pub fn with_tool(scene: fn()) {
  scenarios.run(main, autostart: false, files: [("stacked", stacked_edit)], scene)
}

pub fn run_todo(cut: Str, sheet: Str, options: Str = "") -> CommandResult {
  scenarios.write_file("cut.txt", cut)
  scenarios.write_file("sheet.txt", sheet)
  run_command("todo cut.txt sheet.txt {options}")
}

pub fn prints(lines: Str) -> CommandResult { CommandResult { stdout: "{lines}\n" } }

pub fn refuses(exit_code: u8, message: Str) -> CommandResult {
  CommandResult { exit_code, stderr: "visframes: {message}\n" }
}

pub fn is_bad_command(run: CommandResult, message: Str) -> Bool {
  run.exit_code == 2 and run.stdout == "" and run.stderr.contains(message)
}

pub fn unchecked_warning(shot: Str) -> Text {
  "visframes: {shot} has no 'filmed' line, so its new work wasn't checked\n"
}

pub fn no_clips_warning(file: Str) -> Text { "visframes: {file} has no clips\n" }

pub fn no_lines_warning(file: Str) -> Text { "visframes: {file} has no 'filmed' or 'done' lines\n" }

pub type Spare = Int where 0 <= it <= 9

// Every simulated machine starts with this in the file `stacked`.
pub const stacked_edit = """
  frame 0         10        20        30        40
  V2         [logo 1  ]
  V1    [sh020 2001        ][sh010 1001 200%   ]
  V0    [sh030 3001        ]
  """

pub const one_shot = "frame 0                   40\nV1    [a 1001            ]\n"

pub const two_shots = """
  frame 0                   40                  80
  V1    [a 1001            ][b 2001            ]

  """

pub const uneven_shots = """
  frame 0                   40                  92                  112
  V1    [a 1006            ][b 2009            ][c 3001            ]
  """

pub const example_earlier: [u8] = embed "../examples/cut1.txt"

pub const example_later: [u8] = embed "../examples/cut2.txt"

pub const example_sheet: [u8] = embed "../examples/sheet.txt"

test "a bad timeline exits with 1, and a bad command line or a missing file with 2" with scenarios {
  with_tool(() => {
    expect run_command("list -", input: "frame 0    5\nV1    [a 1")
      == refuses(1, "-:2:7: this '[' has no ']'")
    expect run_command("list -", input: [255]) == refuses(1, "-: this isn't UTF-8 text")
    expect run_command("list x") == refuses(2, "\"x\": no such file or folder")
    expect run_command("compare stacked -", input: "V1")
      == refuses(1, "-:1:1: expected a ruler first, such as 'frame 0    24    48'")
    expect run_command("compare - -", input: stacked_edit).exit_code == 2
    expect run_command("list").exit_code == 2
    expect run_command("--help").stdout.contains("usage")
  })
}

test "a reader that goes away ends the tool with 141" with scenarios {
  with_tool(() => {
    process = start_command("list stacked")
    process.close_output()
    expect process.wait_for_exit(1m) == 141
  })
}

test "the README's examples of list and compare" with scenarios {
  with_tool(() => {
    scenarios.write_file("cut1", example_earlier)
    expect run_command("list cut1").stdout
      .ends_with("149 frames seen, 229 needed with 8 spare at each end.\n")
    expect last_line(run_command("list cut1 --during 30-69").stdout)
      == "44 frames seen, 92 needed with 8 spare at each end."
    expect run_command("compare cut1 -", input: example_later) == prints("""
      shot   status    count  frames
      sh010  new          12  1019-1030
      sh010  new+seen     12  1019-1030
      sh010  unneeded     18  1059-1076
      sh015  unneeded     44  493-536
      sh020  unneeded      6  2034-2039

      12 frames of new work (12 seen), 68 no longer needed.
      """)
  })
}

test "todo takes two files, and just one from standard input" with scenarios {
  with_tool(() => {
    expect is_bad_command(run_command("todo - -", input: uneven_shots), "only one file")
    expect is_bad_command(run_command("todo stacked"), "too few")
  })
}

test "--as-done prints lines for the sheet, and unfilmed frames on standard error" with scenarios {
  sheet = "filmed sh010 1001-1067\ndone sh010 1001-1018\ndone sh015 493-536\n"
  with_tool(() => {
    scenarios.write_file("cut.txt", example_earlier)
    expect run_command("todo cut.txt - --as-done --spare 4", input: sheet) == CommandResult {
      exit_code: 4,
      stdout: "done rain 97-154\ndone sh010 1035-1067\ndone sh020 1997-2035\n",
      stderr: "{unchecked_warning("rain")}{unchecked_warning("sh020")}1 frame seen but never filmed.\n",
    }
  })
}

test "--as-done prints nothing if there's no new work, and leaves the sheet alone" with scenarios {
  sheet = "done a 0-5000\ndone b 0-5000\ndone c 0-5000\n"
  with_tool(() => {
    expect run_todo(uneven_shots, sheet, "--as-done") == CommandResult {}
    expect run_todo(uneven_shots, "done a 0-5000", "--as-done")
      == prints("\ndone b 2001-2068\ndone c 2993-3028")
    expect scenarios.read_file("sheet.txt") == "done a 0-5000"
  })
}

test "the README's examples of todo" with scenarios {
  with_tool(() => {
    scenarios.write_file("sheet", example_sheet)
    expect run_command("todo - sheet", input: example_later).stdout.ends_with("""
      16 frames of new work (16 seen), 62 no longer needed.
      1 frame seen but never filmed.

      """)
    expect run_command("todo - sheet --as-done", input: example_later).stdout
      == "done sh010 1019-1030\ndone sh020 2021-2024\n"
  })
}

test "--as-done is only for todo" with scenarios {
  with_tool(() => {
    other = each("list stacked", "compare stacked stacked")
    expect is_bad_command(run_command("{other} --as-done"), "--as-done is only for todo")
  })
}

test "--as-done's lines can be read back, for odd names and at the limits of frames"
    with scenarios {
  name = each("e\u{301}", "\u{2260}", "\u{338}", "#1", "done", "1-5", "a,b")
  frames = each("0", "999999990", "999999999", "999999900 300%")
  gap = " ".repeat(5 - unicode.display_width(name))
  cut = "frame 0                    60\nV1    [{name}{gap}{frames.pad_end(14)}]"
  with_tool(() => {
    options = "--as-done {each("-s 0", "-s 8 --least 8", "-s 999999999 --least 999999999")}"
    first = run_todo(cut, "", options)
    expect first.stdout.starts_with("done ")
    stderr = first.stderr.trim_prefix(no_lines_warning("sheet.txt"))
    expect run_todo(cut, first.stdout, options) == CommandResult { ..first, stdout: "", stderr }
  })
}

test "with --as-done's lines added, neither the edit nor a part of it has new work" (
  cut: Edit,
  plan: Plan,
  a: Spare,
  b: Spare,
  ending: Ending,
) with scenarios {
  draft = plan.draft(cut.seen()).without_bad_lines()
  sheet = draft.text_ending(ending)
  work = draft.work_for(cut.seen(), max(a, b), min(a, b))

  // With the lines added, no shot is warned of, and the sheet is only empty if there were none.
  still_empty = if work.change.new.is_empty() { draft.file_warning("sheet.txt") } else { "" }
  stderr = cut.file_warning("cut.txt") + still_empty + work.unfilmed_line()
  options = "--spare {max(a, b)} --least {min(a, b)} --as-done"
  with_tool(() => {
    first = run_todo(cut.drawing(), sheet, options)
    expect run_todo(cut.drawing(), sheet + first.stdout, options)
      == CommandResult { ..first, stdout: "", stderr }
    trimmed = run_todo(Edit { ..cut, rest: [] }.drawing(), sheet + first.stdout, options)
    expect trimmed.stdout == "" and trimmed.exit_code is 0 | 4
  })
}

const two_reels = """
  frame 0                   40                  80
  V1    [a 1001            ][b 2001            ]

  frame 80                  120                 160
  V1    [c 3001            ][d 4001            ]

  """

test "a lost ruler is a mistake at the track name that then repeats" with scenarios {
  with_tool(() => {
    scenarios.write_file("old.txt", two_reels)
    scenarios.write_file("new.txt", two_reels.replace("{two_reels.lines()[3]}\n", ""))
    message = "there's already a track named 'V1' under this ruler, so a ruler may be missing"
    expect run_command("compare old.txt new.txt") == refuses(1, "new.txt:4:1: {message}")
  })
}

test "--as-done first ends a last line that has no line break" with scenarios {
  sheet = each("done a 1001-1020\n# end", "done a 1001-1020")
  with_tool(() => {
    expect run_todo(two_shots, sheet, "--as-done") == prints("\ndone a 1021-1048\ndone b 1993-2048")
  })
}

test "however a sheet ends, --as-done's lines begin on a line of their own, with no gap"
    with scenarios {
  sheet = each("", "\u{feff}", "done b 1", "filmed b 1993-2048") + each(Ending.all).text
  lines = "done a 993-1048\ndone b 1993-2048\n"
  with_tool(() => {
    first = run_todo(two_shots, sheet, "--as-done")
    expect first.exit_code == 0
    expect first.stdout == if sheet == "" or sheet.ends_with("\n") { lines } else { "\n{lines}" }
    expect run_command("todo cut.txt - --as-done", input: sheet).stdout == first.stdout

    // With no new work, not even a line break is printed.
    second = run_todo(two_shots, (sheet + first.stdout).trim_suffix("\n"), "--as-done")
    expect second.exit_code == 0 and second.stdout == ""
  })
}

test "a misspelled filmed line leaves a warning that the shot wasn't checked" with scenarios {
  sheet = example_sheet.utf8_lossy().replace("filmed sh020", "filmed sh20")
  expected = prints("""
    shot   status    count  frames
    sh010  new          12  1019-1030
    sh010  new+seen     12  1019-1030
    sh010  unneeded     18  1059-1076
    sh015  unneeded     44  493-536
    sh020  new          13  2021-2033
    sh020  new+seen      5  2021-2025

    25 frames of new work (17 seen), 62 no longer needed.
    """)
  with_tool(() => {
    expect run_todo(example_later.utf8_lossy(), sheet)
      == CommandResult { ..expected, stderr: unchecked_warning("sh020") }
  })
}

test "a shot that's misspelled in the edit is warned of, before the line on unfilmed frames"
    with scenarios {
  cut = example_later.utf8_lossy().replace("sh010", "SH010")
  with_tool(() => {
    expect run_todo(cut, example_sheet.utf8_lossy(), "--as-done") == CommandResult {
      exit_code: 4,
      stdout: "done SH010 993-1058\ndone sh020 2021-2024\n",
      stderr: "{unchecked_warning("SH010")}1 frame seen but never filmed.\n",
    }
  })
}

test "shots are warned of in the report's order, and named as it names them" with scenarios {
  cut = """
    frame 0    5    10   15   20   25
    V1    [e\u{301} 1][b 1][a 1][B 1][c 1]
    V0    [d 1]
    """
  with_tool(() => {
    run = run_todo(cut, "filmed c 0-99\ndone a 1-5", each("", "--as-done"))
    expect run.exit_code == 0 and run.stderr == ["B", "b", "\u{e9}"].map(unchecked_warning).join("")
  })
}

test "an edit that's cut off after its ruler gets a warning" with scenarios {
  expected = prints("""
    shot  status    count  frames
    a     unneeded     56  993-1048
    b     unneeded     56  1993-2048

    0 frames of new work (0 seen), 112 no longer needed.
    """)
  with_tool(() => {
    scenarios.write_file("old.txt", two_shots)
    scenarios.write_file("new.txt", "{two_shots.lines()[0]}\n")
    expect run_command("compare old.txt new.txt")
      == CommandResult { ..expected, stderr: no_clips_warning("new.txt") }
  })
}

test "an empty sheet gets a warning" with scenarios {
  expected = prints("""
    shot  status    count  frames
    a     new          56  993-1048
    a     new+seen     40  1001-1040

    56 frames of new work (40 seen), 0 no longer needed.
    """)
  with_tool(() => {
    expect run_todo(one_shot, "")
      == CommandResult { ..expected, stderr: no_lines_warning("sheet.txt") }
  })
}

test "a file is warned of just when the whole of it has no clips, or no lines" with scenarios {
  bare = each("frame 0 5", "frame 0    5\n      |....|\nV1\n# V2  [a 1]\nframe 5 9\nV1 ==")
  with_tool(() => {
    scenarios.write_file("x", bare)
    expect run_command("list x --during 3").stderr == no_clips_warning("x")
    expect run_command("compare x -", input: bare).stderr
      == no_clips_warning("x") + no_clips_warning("-")
    expect run_command("compare x x").stderr == no_clips_warning("x") + no_clips_warning("x")
    expect run_command("todo x - --as-done", input: "\u{feff}# done a 1\n\n")
      == CommandResult { stderr: no_clips_warning("x") + no_lines_warning("-") }
    for sheet in ["filmed a 1", "done a 1"] {
      expect run_command("todo x -", input: sheet).stderr == no_clips_warning("x")
    }

    one_clip = "{bare}\nframe 9    14\nV2\nV1    [a 1]"
    expect run_command("list - --during 0-4", input: one_clip).stderr == ""
  })
}

test "a warning names a file as a mistake does" with scenarios {
  name = each("my cut.txt", "\u{e9}\u{202e}", "a\nb", "a\u{1b}[31m")
  with_tool(() => {
    scenarios.write_file(name, "oops")
    mistake = run_command("list '{name}'").stderr
    scenarios.write_file(name, "frame 0 5")
    expect run_command("list '{name}'").stderr == "{mistake.cut_text(":1:1:").0} has no clips\n"
  })
}

test "a run that fails prints no warning" with scenarios {
  with_tool(() => {
    scenarios.write_file("bare", "frame 0 5")
    command = each("compare", "todo")
    expect run_command("{command} bare -", input: [255]) == refuses(1, "-: this isn't UTF-8 text")
    expect run_command("{command} bare x") == refuses(2, "\"x\": no such file or folder")
    process = start_command("list bare")
    process.close_output()
    expect process.wait_for_exit(1m) == 141 and process.stderr() == ""
  })
}

test "an edge that isn't on an exact frame is a mistake" with scenarios {
  message = "this edge isn't on an exact frame, as the 20 columns from 0 to 25"
    + " don't each hold a whole number of frames"
  with_tool(() => {
    scenarios.write_file("cut.txt", "frame 0                   25\nV1    [a 1     ][b 1     ]\n")
    expect run_command("list cut.txt") == refuses(1, "cut.txt:2:16: {message}")
  })
}

test "--as-done matches a shot however its accent is typed, but not in other capitals"
    with scenarios {
  cut = """
    frame 0         10        20        30
    V1    [cafe\u{301} 1  ][雨 11   ][Caf\u{e9} 1  ]

    """
  with_tool(() => {
    expect run_todo(cut, "done caf\u{e9} 1-6\ndone 雨 11-15\n", "--as-done --spare 0")
      == prints("done Caf\u{e9} 1-10\ndone caf\u{e9} 7-10\ndone 雨 16-20")
  })
}

test "standard input can't be given twice, which is reported after any bad option" with scenarios {
  with_tool(() => {
    expect run_command("compare - -", input: two_shots)
      == refuses(2, "only one timeline can come from standard input (see --help)")
    expect run_command("todo - -", input: two_shots)
      == refuses(2, "only one file can come from standard input (see --help)")
    expect run_command("compare - - --as-done")
      == refuses(2, "--as-done is only for todo (see --help)")
    expect run_command("todo - - --least 9") == refuses(2, "--least is above --spare (see --help)")
  })
}
