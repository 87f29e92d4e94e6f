// Tests of `--during`, with `list` and `compare`.
import server/scenarios { CommandResult, run_command }
import ../main { Spare, is_bad_command, prints, refuses, run_todo, two_shots, with_tool }
import ../model { Edit, Spot, printed }
import ./compare { check_compare, nothing_changed }
import ./list { check_list }

// Each shot lasts 40 frames, and starts on the source frame that its number suggests.
const numbered_shots = """
  frame 0                   40                  80                  120
  V1    [sh010 1001 =======][sh020 2001 =======][sh030 3001 =======]
  """

test "--during lists a stretch, with spare frames at the ends that it makes" with scenarios {
  with_tool(() => {
    command = each("list - --during 30-79", "--during 30-79 list -")
    expect run_command(command, input: numbered_shots) == prints("""
      shot   status  count  frames
      sh010  seen       10  1031-1040
      sh010  needed     26  1023-1048
      sh020  seen       40  2001-2040
      sh020  needed     56  1993-2048

      50 frames seen, 82 needed with 8 spare at each end.
      """)
  })
}

test "--during takes one frame, and lists a shot that's hidden there" with scenarios {
  cut = """
    frame 0                   40                  80                  120
    V2                        [sh015 501 ========]
    V1    [sh010 1001 =======][sh020 2001 =======][sh030 3001 =======]
    """
  with_tool(() => {
    stretch = each("79", "79-79", "0-5 --during 79")
    expect run_command("list - --during {stretch} --spare 0", input: cut) == prints("""
      shot   status  count  frames
      sh015  seen        1  540
      sh015  needed      1  540
      sh020  seen        0  none
      sh020  needed      0  none

      1 frame seen, 1 needed with 0 spare at each end.
      """)
  })
}

test "a stretch may begin partway through a dissolve, at any speed" with scenarios {
  cut = """
    frame 0                   40                  80                  120
    V2    [rain 101 150% transparent ============]
    V1    [sh010 1001 50% ====/////sh020 2100 -100% =================]
    """
  with_tool(() => {
    expect run_command("list - --during 41-52 --spare 2", input: cut) == prints("""
      shot   status  count  frames
      rain   seen       12  162,164-165,167-168,170-171,173-174,176-177,179
      rain   needed     22  160-181
      sh010  seen        5  1021-1025
      sh010  needed      9  1019-1027
      sh020  seen       12  2088-2099
      sh020  needed     16  2086-2101

      29 frames seen, 47 needed with 2 spare at each end.
      """)
  })
}

test "a stretch outside the edit has no rows" with scenarios {
  with_tool(() => {
    stretch = each("120-500", "999999999")
    expect run_command("list - --during {stretch}", input: numbered_shots) == prints("""
      shot  status  count  frames

      0 frames seen, 0 needed with 8 spare at each end.
      """)
  })
}

// Compares numbered_shots with an edit that has these bars under the same ruler.
fn compare_with_bars(bars: Str, options: Str) -> CommandResult {
  scenarios.write_file("old.txt", numbered_shots)
  scenarios.write_file("new.txt", "{numbered_shots.lines()[0]}\nV1    {bars}\n")
  run_command("compare old.txt new.txt {options}")
}

test "compare --during gives the changes in the stretch" with scenarios {
  bars = "[sh010 1011 =======][sh020 2011 =======][sh040 4001 =======]"
  with_tool(() => {
    expect compare_with_bars(bars, "--during 40-500") == prints("""
      shot   status    count  frames
      sh020  new          10  2049-2058
      sh020  new+seen      2  2049-2050
      sh020  unneeded     10  1993-2002
      sh030  unneeded     56  2993-3048
      sh040  new          56  3993-4048
      sh040  new+seen     40  4001-4040

      66 frames of new work (42 seen), 66 no longer needed.
      """)
  })
}

test "compare --during gives only the frames that swapped shots gain and lose" with scenarios {
  later = """
    frame 0                   40                  80
    V1    [b 2011            ][a 1004            ]

    """
  with_tool(() => {
    scenarios.write_file("old.txt", two_shots)
    scenarios.write_file("new.txt", later)
    expect run_command("compare old.txt new.txt --during 0-39") == prints("""
      shot  status    count  frames
      a     unneeded      3  993-995
      b     new          10  2049-2058
      b     new+seen      2  2049-2050

      10 frames of new work (2 seen), 3 no longer needed.
      """)
  })
}

test "compare --during leaves out a change elsewhere, and a move across the stretch's edge"
    with scenarios {
  bars = each(
    "[sh010 1011 =======][sh020 2001 =======][sh030 3001 =======]",
    "[sh020 2001 =======][sh030 3001 =======][sh010 1001 =======]",
  )
  with_tool(() => {
    expect compare_with_bars(bars, "--during 50-99")
      == prints("No new work, and every frame is still needed.")
  })
}

test "a mistake outside the stretch is still reported" with scenarios {
  cut = "frame 0    5\nV1    [a 1]\nframe 5    10\nV1    [b 1"
  with_tool(() => {
    command = each("list -", "compare stacked -", "compare - stacked")
    expect run_command("{command} --during 0-2", input: cut)
      == refuses(1, "-:4:7: this '[' has no ']'")
  })
}

test "a stretch is one frame or one plain range, within the limit" with scenarios {
  stretch = each(
    "79-30",
    "1-9x2",
    "1-9x1",
    "1,2",
    "1-2,4-5",
    "1000000000",
    "0-1000000000",
    "",
    "-5",
    "5-",
    "+5",
    "1-2-3",
    "1.5",
    "none",
    "1\u{2013}2",
    "9".repeat(30),
  )
  with_tool(() => {
    command = each("list stacked", "compare stacked stacked")
    expect is_bad_command(run_command("{command} --during={stretch}"), "--during")
  })
}

test "--during isn't for todo" with scenarios {
  with_tool(() => {
    expect is_bad_command(
      run_todo(numbered_shots, "", "--during 0-39"),
      "only for list and compare",
    )
  })
}

test "list --during agrees with playing the stretch" (cut: Edit, spare: Spare, spots: (Spot, Spot))
    with scenarios {
  with_tool(() => check_list(cut, spare, model.stretch_between([cut], spots)))
}

test "compare --during agrees with playing both edits" (
  earlier: Edit,
  later: Edit,
  spare: Spare,
  spots: (Spot, Spot),
) with scenarios {
  stretch = model.stretch_between([earlier, later], spots)
  with_tool(() => check_compare(earlier, later, spare, stretch))
}

test "moving a whole section changes nothing in any stretch" (
  cut: Edit,
  spare: Spare,
  spots: (Spot, Spot),
) with scenarios {
  sections = cut.rest + [cut.first]
  moved = Edit { start: cut.start, first: sections[0], rest: sections[1..] }
  options = "-s {spare} {model.stretch_between([cut], spots).option()}"
  with_tool(() => {
    scenarios.write_file("earlier", cut.drawing())
    expect run_command("compare earlier - {options}", input: moved.drawing())
      == nothing_changed(cut)
  })
}

fn listed_during(cut: Edit, first: Int, last: Int) -> model.Frames {
  run = run_command("list - --during {first}-{last}", input: cut.drawing())
  expect run.exit_code == 0
  printed(run.stdout, "seen")
}

test "two stretches that meet lose nothing" (cut: Edit, spots: (Spot, Spot), length: Spare)
    with scenarios {
  left = model.stretch_between([cut], spots)
  last = left.last + 1 + length * length
  with_tool(() => {
    expect listed_during(cut, left.first, left.last).union(listed_during(cut, left.last + 1, last))
      == listed_during(cut, left.first, last)
  })
}

test "a stretch that takes in every edit changes no report" (
  earlier: Edit,
  later: Edit,
  spare: Spare,
) with scenarios {
  with_tool(() => {
    scenarios.write_file("earlier", earlier.drawing())
    scenarios.write_file("later", later.drawing())
    for command in ["list later -s {spare}", "compare earlier later -s {spare}"] {
      whole = run_command(command)
      expect whole.exit_code == 0
      for stretch in [model.stretch_around([earlier, later]), model.all_time] {
        expect run_command("{command} {stretch.option()}") == whole
      }
    }
  })
}
