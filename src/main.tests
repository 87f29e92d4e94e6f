// These tests run the real main on a simulated machine. First come the helpers and edits that
// end_to_end/ shares, with a file there for each subject. Then come the ways that a run can fail.
import server/scenarios { CommandResult, run_command, start_command }

pub fn with_tool(scene: fn()) {
  scenarios.run(main, autostart: false, files: [("stacked", stacked_edit)], scene)
}

pub fn run_todo(cut: Str, sheet: Str, options: Str = "") -> CommandResult {
  scenarios.write_file("cut.txt", cut)
  scenarios.write_file("sheet.txt", sheet)
  run_command("todo cut.txt sheet.txt {options}")
}

pub fn prints(lines: Str) -> CommandResult { CommandResult { stdout: "{lines}\n" } }

pub fn refuses(exit_code: u8, message: Str) -> CommandResult {
  CommandResult { exit_code, stderr: "visframes: {message}\n" }
}

pub fn is_bad_command(run: CommandResult, message: Str) -> Bool {
  run.exit_code == 2 and run.stdout == "" and run.stderr.contains(message)
}

pub fn unchecked_warning(shot: Str) -> Text {
  "visframes: {shot} has no 'filmed' line, so its new work wasn't checked\n"
}

pub fn no_clips_warning(file: Str) -> Text { "visframes: {file} has no clips\n" }

pub fn no_lines_warning(file: Str) -> Text { "visframes: {file} has no 'filmed' or 'done' lines\n" }

pub type Spare = Int where 0 <= it <= 9

// Every simulated machine starts with this in the file `stacked`.
pub const stacked_edit = """
  frame 0         10        20        30        40
  V2         [logo 1  ]
  V1    [sh020 2001        ][sh010 1001 200%   ]
  V0    [sh030 3001        ]
  """

pub const one_shot = "frame 0                   40\nV1    [a 1001            ]\n"

pub const two_shots = """
  frame 0                   40                  80
  V1    [a 1001            ][b 2001            ]

  """

pub const uneven_shots = """
  frame 0                   40                  92                  112
  V1    [a 1006            ][b 2009            ][c 3001            ]
  """

pub const example_earlier: [u8] = embed "../examples/cut1.txt"

pub const example_later: [u8] = embed "../examples/cut2.txt"

pub const example_sheet: [u8] = embed "../examples/sheet.txt"

test "a bad timeline exits with 1, and a bad command line or a missing file with 2" with scenarios {
  with_tool(() => {
    expect run_command("list -", input: "frame 0    5\nV1    [a 1")
      == refuses(1, "-:2:7: this '[' has no ']'")
    expect run_command("list -", input: [255]) == refuses(1, "-: this isn't UTF-8 text")
    expect run_command("list x") == refuses(2, "\"x\": no such file or folder")
    expect run_command("compare stacked -", input: "V1")
      == refuses(1, "-:1:1: expected a ruler first, such as 'frame 0    24    48'")
    expect run_command("compare - -", input: stacked_edit).exit_code == 2
    expect run_command("list").exit_code == 2
    expect run_command("--help").stdout.contains("usage")
  })
}

test "an edge that isn't on an exact frame is a mistake" with scenarios {
  message = "this edge isn't on an exact frame, as the 20 columns from 0 to 25"
    + " don't each hold a whole number of frames"
  with_tool(() => {
    scenarios.write_file("cut.txt", "frame 0                   25\nV1    [a 1     ][b 1     ]\n")
    expect run_command("list cut.txt") == refuses(1, "cut.txt:2:16: {message}")
  })
}

const two_reels = """
  frame 0                   40                  80
  V1    [a 1001            ][b 2001            ]

  frame 80                  120                 160
  V1    [c 3001            ][d 4001            ]

  """

test "a lost ruler is a mistake at the track name that then repeats" with scenarios {
  with_tool(() => {
    scenarios.write_file("old.txt", two_reels)
    scenarios.write_file("new.txt", two_reels.replace("{two_reels.lines()[3]}\n", ""))
    message = "there's already a track named 'V1' under this ruler, so a ruler may be missing"
    expect run_command("compare old.txt new.txt") == refuses(1, "new.txt:4:1: {message}")
  })
}

test "todo takes two files, and just one from standard input" with scenarios {
  with_tool(() => {
    expect is_bad_command(run_command("todo - -", input: uneven_shots), "only one file")
    expect is_bad_command(run_command("todo stacked"), "too few")
  })
}

test "standard input can't be given twice, which is reported after any bad option" with scenarios {
  with_tool(() => {
    expect run_command("compare - -", input: two_shots)
      == refuses(2, "only one timeline can come from standard input (see --help)")
    expect run_command("todo - -", input: two_shots)
      == refuses(2, "only one file can come from standard input (see --help)")
    expect run_command("compare - - --as-done")
      == refuses(2, "--as-done is only for todo (see --help)")
    expect run_command("todo - - --least 9") == refuses(2, "--least is above --spare (see --help)")
  })
}

test "a reader that goes away ends the tool with 141" with scenarios {
  with_tool(() => {
    process = start_command("list stacked")
    process.close_output()
    expect process.wait_for_exit(1m) == 141
  })
}
