// Tests of `compare`, of whole edits.
import server/scenarios { CommandResult, run_command }
import ../main { Spare, prints, two_shots, with_tool }
import ../model { Edit, Stretch, last_line, printed, row_names }

test "compare lists new work and frames that are no longer needed" with scenarios {
  later = """
    frame 0         10        20        30        40
    V1    [sh020 2001             ][sh040 4001   ]
    """
  with_tool(() => {
    expect run_command("compare stacked - -s 2", input: later) == prints("""
      shot   status    count  frames
      logo   unneeded     13  0-12
      sh010  unneeded     43  999-1041
      sh020  new          11  2008-2013,2023-2027
      sh020  new+seen      9  2008-2013,2023-2025
      sh040  new          19  3999-4017
      sh040  new+seen     15  4001-4015

      30 frames of new work (24 seen), 56 no longer needed.
      """)
  })
}

test "both commands use the whole of a large --spare" with scenarios {
  spare = each(12, 24, 1000, 65_536, 999_999_999)
  with_tool(() => {
    scenarios.write_file("earlier", "frame 0             1\nV1    [a 999999999 ]")
    later = "frame 0             2\nV1    [a 999999999 ]"
    listed = run_command("list earlier -s {spare}").stdout
    expect listed.contains("  {999_999_999 - spare}-{999_999_999 + spare}\n")
    compared = run_command("compare earlier - -s {spare}", input: later).stdout
    expect compared.contains("  1  {1_000_000_000 + spare}\n")
    expect last_line(compared) == "1 frame of new work (0 seen), 0 no longer needed."
  })
}

test "shots are matched by name, and printed in the order of their bytes" with scenarios {
  with_tool(() => {
    scenarios.write_file("earlier", "frame 0    5    10\nV1    [\u{e9} 1][a 1]")
    later = "frame 0    5    10   15   20\nV1    [e\u{301} 1][b 1][A 1][B 1]"
    expect row_names(run_command("list -", input: later).stdout)
        .filter(row => row.ends_with("seen"))
      == ["A seen", "B seen", "b seen", "\u{e9} seen"]
    expect row_names(run_command("compare earlier -", input: later).stdout)
      == ["A new", "A new+seen", "B new", "B new+seen", "a unneeded", "b new", "b new+seen"]
  })
}

test "shots that are moved, split, reversed or put on another track make no new work"
    with scenarios {
  shuffled = """
    frame 500                 520         525         530             540
    V1    [sh010 1039 -200%  ][sh020 2016][sh020 2001][logo 10 -100% ]
    """
  with_tool(() => {
    expect run_command("compare stacked - -s {each(0, 8)}", input: shuffled)
      == prints("No new work, and every frame is still needed.")
  })
}

test "halves of a shot that trade places around another make no new work" with scenarios {
  later = """
    frame 500                 520                 560                 580
    V2                        [b 2040 -100%      ]
    V1    [a 1021            ]                    [a 1001            ]

    """
  with_tool(() => {
    scenarios.write_file("old.txt", two_shots)
    scenarios.write_file("new.txt", later)
    expect run_command("compare old.txt new.txt")
      == prints("No new work, and every frame is still needed.")
  })
}

pub fn check_compare(earlier: Edit, later: Edit, spare: Spare, during: Stretch?) {
  scenarios.write_file("earlier", earlier.drawing())
  options = "-s {spare} {during?.option() else ""}"
  run = run_command("compare earlier - {options}", input: later.drawing())
  expect run.exit_code == 0
  expect run.stderr == earlier.file_warning("earlier") + later.file_warning("-")
  stretch = during else model.all_time
  had = earlier.needed(spare)
  change = model.Change {
    new: later.needed(spare, stretch).difference(had),
    new_and_seen: later.seen(stretch).difference(had),
    unneeded: earlier.needed(spare, stretch).difference(later.needed(spare)),
  }

  expect printed(run.stdout, "new") == change.new
  expect printed(run.stdout, "new+seen") == change.new_and_seen
  expect printed(run.stdout, "unneeded") == change.unneeded
  expect row_names(run.stdout) == change.row_names()
  expect last_line(run.stdout) == change.totals()
}

test "compare agrees with playing both edits" (earlier: Edit, later: Edit, spare: Spare)
    with scenarios {
  with_tool(() => check_compare(earlier, later, spare, none))
}

// What `compare earlier -` gives for an edit and another with the same clips.
pub fn nothing_changed(cut: Edit) -> CommandResult {
  stderr = cut.file_warning("earlier") + cut.file_warning("-")
  CommandResult { ..prints("No new work, and every frame is still needed."), stderr }
}

test "moving a whole section to the end of an edit changes nothing" (cut: Edit, spare: Spare)
    with scenarios {
  sections = cut.rest + [cut.first]
  moved = Edit { start: 3 - cut.start, first: sections[0], rest: sections[1..] }
  with_tool(() => {
    scenarios.write_file("earlier", cut.drawing())
    expect run_command("compare earlier - -s {spare}", input: moved.drawing())
      == nothing_changed(cut)
  })
}
