// These tests run the real main on a simulated machine. First come the helpers and edits that
// end_to_end/ shares, with a file there for each subject. Then come the ways that a run can fail.
import server/scenarios { CommandResult, run_command, start_command }
import ./model { last_line }

pub fn with_tool(scene: fn()) {
  scenarios.run(main, autostart: false, files: [("stacked", stacked_edit)], scene)
}

pub fn run_todo(cut: Str, sheet: Str, options: Str = "") -> CommandResult {
  scenarios.write_file("cut.txt", cut)
  scenarios.write_file("sheet.txt", sheet)
  run_command("todo cut.txt sheet.txt {options}")
}

pub fn prints(lines: Str) -> CommandResult { CommandResult { stdout: "{lines}\n" } }

pub fn refuses(exit_code: u8, message: Str) -> CommandResult {
  CommandResult { exit_code, stderr: "visframes: {message}\n" }
}

pub fn is_bad_command(run: CommandResult, message: Str) -> Bool {
  run.exit_code == 2 and run.stdout == "" and run.stderr.contains(message)
}

pub fn unchecked_warning(shot: Str) -> Text {
  "visframes: {shot} has no 'filmed' line, so its new work wasn't checked\n"
}

pub fn no_clips_warning(file: Str) -> Text { "visframes: {file} has no clips\n" }

pub fn no_lines_warning(file: Str) -> Text { "visframes: {file} has no 'filmed' or 'done' lines\n" }

pub type Spare = Int where 0 <= it <= 9

// Every simulated machine starts with this in the file `stacked`.
pub const stacked_edit = """
  frame 0         10        20        30        40
  V2         [logo 1  ]
  V1    [sh020 2001        ][sh010 1001 200%   ]
  V0    [sh030 3001        ]
  """

pub const one_shot = "frame 0                   40\nV1    [a 1001            ]\n"

pub const two_shots = """
  frame 0                   40                  80
  V1    [a 1001            ][b 2001            ]

  """

pub const uneven_shots = """
  frame 0                   40                  92                  112
  V1    [a 1006            ][b 2009            ][c 3001            ]
  """

pub const example_earlier: [u8] = embed "../examples/cut1.txt"

pub const example_later: [u8] = embed "../examples/cut2.txt"

pub const example_sheet: [u8] = embed "../examples/sheet.txt"

test "a bad timeline exits with 1, and a bad command line or a missing file with 2" with scenarios {
  with_tool(() => {
    expect run_command("list -", input: "frame 0    5\nV1    [a 1")
      == refuses(1, "-:2:7: this '[' has no ']'")
    expect run_command("list -", input: [255]) == refuses(1, "-: this isn't UTF-8 text")
    expect run_command("list x") == refuses(2, "\"x\": no such file or folder")
    expect run_command("compare stacked -", input: "V1")
      == refuses(1, "-:1:1: expected a ruler first, such as 'frame 0    24    48'")
    expect run_command("compare - -", input: stacked_edit).exit_code == 2
    expect run_command("list").exit_code == 2
    expect run_command("--help").stdout.contains("usage")
  })
}

test "a reader that goes away ends the tool with 141" with scenarios {
  with_tool(() => {
    process = start_command("list stacked")
    process.close_output()
    expect process.wait_for_exit(1m) == 141
  })
}

test "the README's examples of list and compare" with scenarios {
  with_tool(() => {
    scenarios.write_file("cut1", example_earlier)
    expect run_command("list cut1").stdout
      .ends_with("149 frames seen, 229 needed with 8 spare at each end.\n")
    expect last_line(run_command("list cut1 --during 30-69").stdout)
      == "44 frames seen, 92 needed with 8 spare at each end."
    expect run_command("compare cut1 -", input: example_later) == prints("""
      shot   status    count  frames
      sh010  new          12  1019-1030
      sh010  new+seen     12  1019-1030
      sh010  unneeded     18  1059-1076
      sh015  unneeded     44  493-536
      sh020  unneeded      6  2034-2039

      12 frames of new work (12 seen), 68 no longer needed.
      """)
  })
}

test "todo takes two files, and just one from standard input" with scenarios {
  with_tool(() => {
    expect is_bad_command(run_command("todo - -", input: uneven_shots), "only one file")
    expect is_bad_command(run_command("todo stacked"), "too few")
  })
}

test "the README's examples of todo" with scenarios {
  with_tool(() => {
    scenarios.write_file("sheet", example_sheet)
    expect run_command("todo - sheet", input: example_later).stdout.ends_with("""
      16 frames of new work (16 seen), 62 no longer needed.
      1 frame seen but never filmed.

      """)
    expect run_command("todo - sheet --as-done", input: example_later).stdout
      == "done sh010 1019-1030\ndone sh020 2021-2024\n"
  })
}

const two_reels = """
  frame 0                   40                  80
  V1    [a 1001            ][b 2001            ]

  frame 80                  120                 160
  V1    [c 3001            ][d 4001            ]

  """

test "a lost ruler is a mistake at the track name that then repeats" with scenarios {
  with_tool(() => {
    scenarios.write_file("old.txt", two_reels)
    scenarios.write_file("new.txt", two_reels.replace("{two_reels.lines()[3]}\n", ""))
    message = "there's already a track named 'V1' under this ruler, so a ruler may be missing"
    expect run_command("compare old.txt new.txt") == refuses(1, "new.txt:4:1: {message}")
  })
}

test "a misspelled filmed line leaves a warning that the shot wasn't checked" with scenarios {
  sheet = example_sheet.utf8_lossy().replace("filmed sh020", "filmed sh20")
  expected = prints("""
    shot   status    count  frames
    sh010  new          12  1019-1030
    sh010  new+seen     12  1019-1030
    sh010  unneeded     18  1059-1076
    sh015  unneeded     44  493-536
    sh020  new          13  2021-2033
    sh020  new+seen      5  2021-2025

    25 frames of new work (17 seen), 62 no longer needed.
    """)
  with_tool(() => {
    expect run_todo(example_later.utf8_lossy(), sheet)
      == CommandResult { ..expected, stderr: unchecked_warning("sh020") }
  })
}

test "a shot that's misspelled in the edit is warned of, before the line on unfilmed frames"
    with scenarios {
  cut = example_later.utf8_lossy().replace("sh010", "SH010")
  with_tool(() => {
    expect run_todo(cut, example_sheet.utf8_lossy(), "--as-done") == CommandResult {
      exit_code: 4,
      stdout: "done SH010 993-1058\ndone sh020 2021-2024\n",
      stderr: "{unchecked_warning("SH010")}1 frame seen but never filmed.\n",
    }
  })
}

test "shots are warned of in the report's order, and named as it names them" with scenarios {
  cut = """
    frame 0    5    10   15   20   25
    V1    [e\u{301} 1][b 1][a 1][B 1][c 1]
    V0    [d 1]
    """
  with_tool(() => {
    run = run_todo(cut, "filmed c 0-99\ndone a 1-5", each("", "--as-done"))
    expect run.exit_code == 0 and run.stderr == ["B", "b", "\u{e9}"].map(unchecked_warning).join("")
  })
}

test "an edit that's cut off after its ruler gets a warning" with scenarios {
  expected = prints("""
    shot  status    count  frames
    a     unneeded     56  993-1048
    b     unneeded     56  1993-2048

    0 frames of new work (0 seen), 112 no longer needed.
    """)
  with_tool(() => {
    scenarios.write_file("old.txt", two_shots)
    scenarios.write_file("new.txt", "{two_shots.lines()[0]}\n")
    expect run_command("compare old.txt new.txt")
      == CommandResult { ..expected, stderr: no_clips_warning("new.txt") }
  })
}

test "an empty sheet gets a warning" with scenarios {
  expected = prints("""
    shot  status    count  frames
    a     new          56  993-1048
    a     new+seen     40  1001-1040

    56 frames of new work (40 seen), 0 no longer needed.
    """)
  with_tool(() => {
    expect run_todo(one_shot, "")
      == CommandResult { ..expected, stderr: no_lines_warning("sheet.txt") }
  })
}

test "a file is warned of just when the whole of it has no clips, or no lines" with scenarios {
  bare = each("frame 0 5", "frame 0    5\n      |....|\nV1\n# V2  [a 1]\nframe 5 9\nV1 ==")
  with_tool(() => {
    scenarios.write_file("x", bare)
    expect run_command("list x --during 3").stderr == no_clips_warning("x")
    expect run_command("compare x -", input: bare).stderr
      == no_clips_warning("x") + no_clips_warning("-")
    expect run_command("compare x x").stderr == no_clips_warning("x") + no_clips_warning("x")
    expect run_command("todo x - --as-done", input: "\u{feff}# done a 1\n\n")
      == CommandResult { stderr: no_clips_warning("x") + no_lines_warning("-") }
    for sheet in ["filmed a 1", "done a 1"] {
      expect run_command("todo x -", input: sheet).stderr == no_clips_warning("x")
    }

    one_clip = "{bare}\nframe 9    14\nV2\nV1    [a 1]"
    expect run_command("list - --during 0-4", input: one_clip).stderr == ""
  })
}

test "a warning names a file as a mistake does" with scenarios {
  name = each("my cut.txt", "\u{e9}\u{202e}", "a\nb", "a\u{1b}[31m")
  with_tool(() => {
    scenarios.write_file(name, "oops")
    mistake = run_command("list '{name}'").stderr
    scenarios.write_file(name, "frame 0 5")
    expect run_command("list '{name}'").stderr == "{mistake.cut_text(":1:1:").0} has no clips\n"
  })
}

test "a run that fails prints no warning" with scenarios {
  with_tool(() => {
    scenarios.write_file("bare", "frame 0 5")
    command = each("compare", "todo")
    expect run_command("{command} bare -", input: [255]) == refuses(1, "-: this isn't UTF-8 text")
    expect run_command("{command} bare x") == refuses(2, "\"x\": no such file or folder")
    process = start_command("list bare")
    process.close_output()
    expect process.wait_for_exit(1m) == 141 and process.stderr() == ""
  })
}

test "an edge that isn't on an exact frame is a mistake" with scenarios {
  message = "this edge isn't on an exact frame, as the 20 columns from 0 to 25"
    + " don't each hold a whole number of frames"
  with_tool(() => {
    scenarios.write_file("cut.txt", "frame 0                   25\nV1    [a 1     ][b 1     ]\n")
    expect run_command("list cut.txt") == refuses(1, "cut.txt:2:16: {message}")
  })
}

test "standard input can't be given twice, which is reported after any bad option" with scenarios {
  with_tool(() => {
    expect run_command("compare - -", input: two_shots)
      == refuses(2, "only one timeline can come from standard input (see --help)")
    expect run_command("todo - -", input: two_shots)
      == refuses(2, "only one file can come from standard input (see --help)")
    expect run_command("compare - - --as-done")
      == refuses(2, "--as-done is only for todo (see --help)")
    expect run_command("todo - - --least 9") == refuses(2, "--least is above --spare (see --help)")
  })
}
