import ./drawing

// Returns the new, new and seen, unneeded and unfilmed frames, for 10 frames of one clip.
fn ordered(label: Str, sheet: Str, spare: Size = 4, least: Size = 0) -> Text {
  timeline = drawing.read("frame 0                   10\nV1    [{label.pad_end(18)}]")
  order = Order.of(timeline, sheets.read(sheet), spare, least)
  work = order.changes
  [work.new_work, work.new_and_seen, work.unneeded, order.unfilmed].map(runs_of).join(" | ")
}

fn runs_of(shots: ShotFrames) -> Text {
  runs = shots.by_shot.values().flat_map(set => set.runs)
  if runs.is_empty() { "." } else { runs.map(run => "{run.start}-{run.end - 1}").join(",") }
}

test "with an empty sheet, all that's needed is new" {
  expect ordered("a 20", "") == "16-33 | 20-29 | . | ."
  expect ordered("a 1", "") == "0-14 | 1-10 | . | ."
}

test "an edit may use up its spare frames for free" {
  expect ordered("a 20", "done a 20-29") == ". | . | . | ."
}

test "a short frame gets its full spare, and the other end is left alone" {
  expect ordered("a 20", "done a 20-28") == "29-33 | 29-29 | . | ."
  expect ordered("a 20", "done a 18-30", least: 1) == ". | . | . | ."
  expect ordered("a 20", "done a 18-30", least: 2) == "31-33 | . | . | ."
  expect ordered("a 20", "done a 18-30", least: 3) == "16-17,31-33 | . | . | ."
}

test "spare frames that weren't filmed aren't ordered, and make no frame short" {
  expect ordered("a 20", "filmed a 19-31") == "19-31 | 20-29 | . | ."
  expect ordered("a 20", "filmed a 20-40\ndone a 20-31", least: 2) == ". | . | . | ."
}

test "an unfilmed frame brings no spare frames, and keeps none needed" {
  expect ordered("a 20", "filmed a 30-40\ndone a 31") == ". | . | 31-31 | 20-29"
  expect ordered("a 20", "filmed a 29-40") == "29-33 | 29-29 | . | 20-28"
}

test "done frames beyond the spare are unneeded, as are those of a shot that's out of the edit" {
  expect ordered("a 20", "done a 15-34\ndone b 20") == ". | . | 15-15,34-34,20-20 | ."
}

test "no frame is ordered that a sheet can't name" {
  expect ordered("a 999999990", "") == "999999986-999999999 | 999999990-999999999 | . | ."
  expect ordered("a 999999999", "done a 999999999") == ". | . | . | 1000000000-1000000008"
}
