// Tests of the examples in README.md.
import server/scenarios { run_command }
import ../main { example_earlier, example_later, example_sheet, prints, with_tool }
import ../model { last_line }

test "the README's examples of list and compare" with scenarios {
  with_tool(() => {
    scenarios.write_file("cut1", example_earlier)
    expect run_command("list cut1").stdout
      .ends_with("149 frames seen, 229 needed with 8 spare at each end.\n")
    expect last_line(run_command("list cut1 --during 30-69").stdout)
      == "44 frames seen, 92 needed with 8 spare at each end."
    expect run_command("compare cut1 -", input: example_later) == prints("""
      shot   status    count  frames
      sh010  new          12  1019-1030
      sh010  new+seen     12  1019-1030
      sh010  unneeded     18  1059-1076
      sh015  unneeded     44  493-536
      sh020  unneeded      6  2034-2039

      12 frames of new work (12 seen), 68 no longer needed.
      """)
  })
}

test "the README's examples of todo" with scenarios {
  with_tool(() => {
    scenarios.write_file("sheet", example_sheet)
    expect run_command("todo - sheet", input: example_later).stdout.ends_with("""
      16 frames of new work (16 seen), 62 no longer needed.
      1 frame seen but never filmed.

      """)
    expect run_command("todo - sheet --as-done", input: example_later).stdout
      == "done sh010 1019-1030\ndone sh020 2021-2024\n"
  })
}
