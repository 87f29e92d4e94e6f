// Tests of `list`, of whole edits.
import server/scenarios { run_command }
import ../main { Spare, prints, stacked_edit, with_tool }
import ../model { Edit, Stretch, last_line, printed, row_names }

test "list prints each shot's frames, from a file or from standard input" with scenarios {
  with_tool(() => {
    expect run_command(each("list stacked", "list -"), input: stacked_edit) == prints("""
      shot   status  count  frames
      logo   seen       10  1-10
      logo   needed     19  0-18
      sh010  seen       20  1001-1039x2
      sh010  needed     55  993-1047
      sh020  seen       10  2001-2005,2016-2020
      sh020  needed     36  1993-2028
      sh030  seen        0  none
      sh030  needed      0  none

      40 frames seen, 110 needed with 8 spare at each end.
      """)
  })
}

test "--spare sets the number of spare frames" with scenarios {
  with_tool(() => {
    expect run_command("list stacked --spare 2").stdout.contains("18  1999-2007,2014-2022\n")
    expect run_command("-s 0 list stacked").stdout.contains("40 frames seen, 40 needed")
    expect run_command("list stacked --spare {each("-1", "1000000000", "x")}").exit_code == 2
  })
}

test "a dissolve hides the track below, and the fades on either side of it don't" with scenarios {
  cut = """
    frame 0                             30
    V2      [///a 1 ///b 101   //]
    V1    [plate 1001                  ]

    """
  with_tool(() => {
    scenarios.write_file("cut.txt", cut)
    expect run_command("list cut.txt --spare 0") == prints("""
      shot   status  count  frames
      a      seen       11  1-11
      a      needed     11  1-11
      b      seen       14  101-114
      b      needed     14  101-114
      plate  seen       15  1001-1006,1022-1030
      plate  needed     15  1001-1006,1022-1030

      40 frames seen, 40 needed with 0 spare at each end.
      """)
  })
}

test "a ruler needn't be to scale, and an edit may carry on under another" with scenarios {
  cut = """
    frame 0           500         501            750
    V1    [sh010 1001][flash 12  ][sh010 1502   ]

    frame 750               774
    V1    [sh030 3001 200% ]

    """
  with_tool(() => {
    scenarios.write_file("cut.txt", cut)
    expect run_command("list cut.txt") == prints("""
      shot   status  count  frames
      flash  seen        1  12
      flash  needed     17  4-20
      sh010  seen      749  1001-1500,1502-1750
      sh010  needed    766  993-1758
      sh030  seen       24  3001-3047x2
      sh030  needed     63  2993-3055

      774 frames seen, 846 needed with 8 spare at each end.
      """)
  })
}

test "tracks don't clash if they have no names, or differ in capitals or in their ruler"
    with scenarios {
  cut = """
    frame 0                   40                  80
          [rain 1 transparent]
                              [fog 11 transparent]
    v1    [e 501             ]
    V1    [a 1001            ][b 2001            ]
    frame 80                  120                 160
    V1    [c 3001            ][d 4001            ]

    """
  with_tool(() => {
    expect run_command("list - --spare 0", input: cut) == prints("""
      shot  status  count  frames
      a     seen        0  none
      a     needed      0  none
      b     seen       40  2001-2040
      b     needed     40  2001-2040
      c     seen       40  3001-3040
      c     needed     40  3001-3040
      d     seen       40  4001-4040
      d     needed     40  4001-4040
      e     seen       40  501-540
      e     needed     40  501-540
      fog   seen       40  11-50
      fog   needed     40  11-50
      rain  seen       40  1-40
      rain  needed     40  1-40

      240 frames seen, 240 needed with 0 spare at each end.
      """)
  })
}

pub fn check_list(cut: Edit, spare: Spare, during: Stretch?) {
  run = run_command("list - -s {spare} {during?.option() else ""}", input: cut.drawing())
  expect run.exit_code == 0 and run.stderr == cut.file_warning("-")
  stretch = during else model.all_time
  seen = cut.seen(stretch)
  needed = cut.needed(spare, stretch)
  expect printed(run.stdout, "seen") == seen
  expect printed(run.stdout, "needed") == needed
  expect row_names(run.stdout)
    == cut.shots(stretch).flat_map(shot => ["{shot.name} seen", "{shot.name} needed"])
  expect last_line(run.stdout) == model.list_totals(seen, needed, spare)
}

test "list agrees with playing the edit frame by frame" (cut: Edit, spare: Spare) with scenarios {
  with_tool(() => check_list(cut, spare, none))
}
