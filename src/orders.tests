import ./drawing
import ./runs { runs_by_shot }

// Returns the new, new and seen, unneeded and unfilmed frames, for 10 frames of one clip.
fn ordered(label: Str, sheet: Str, spare: Size = 4, least: Size = 0) -> List<Text> {
  timeline = drawing.read("frame 0                   10\nV1    [{label.pad_end(18)}]")
  order = Order.of(timeline, sheets.read(sheet), spare, least)
  work = order.changes
  statuses = [work.new_work, work.new_and_seen, work.unneeded, order.unfilmed]
  statuses.map(frames => runs_by_shot(frames, skips_empty: true))
}

test "with an empty sheet, all that's needed is new" {
  expect ordered("a 20", "") == ["a 16-33", "a 20-29", "none", "none"]
  expect ordered("a 1", "") == ["a 0-14", "a 1-10", "none", "none"]
}

test "an edit may use up its spare frames for free" {
  expect ordered("a 20", "done a 20-29") == ["none", "none", "none", "none"]
}

test "a short frame gets its full spare, and the other end is left alone" {
  expect ordered("a 20", "done a 20-28") == ["a 29-33", "a 29-29", "none", "none"]
  expect ordered("a 20", "done a 18-30", least: 1) == ["none", "none", "none", "none"]
  expect ordered("a 20", "done a 18-30", least: 2) == ["a 31-33", "none", "none", "none"]
  expect ordered("a 20", "done a 18-30", least: 3) == ["a 16-17,31-33", "none", "none", "none"]
}

test "spare frames that weren't filmed aren't ordered, and make no frame short" {
  expect ordered("a 20", "filmed a 19-31") == ["a 19-31", "a 20-29", "none", "none"]
  expect ordered("a 20", "filmed a 20-40\ndone a 20-31", least: 2)
    == ["none", "none", "none", "none"]
}

test "an unfilmed frame brings no spare frames, and keeps none needed" {
  expect ordered("a 20", "filmed a 30-40\ndone a 31") == ["none", "none", "a 31-31", "a 20-29"]
  expect ordered("a 20", "filmed a 29-40") == ["a 29-33", "a 29-29", "none", "a 20-28"]
}

test "done frames beyond the spare are unneeded, as are those of a shot that's out of the edit" {
  expect ordered("a 20", "done a 15-34\ndone b 20")
    == ["none", "none", "a 15-15,34-34; b 20-20", "none"]
}

test "no frame is ordered that a sheet can't name" {
  expect ordered("a 999999990", "")
    == ["a 999999986-999999999", "a 999999990-999999999", "none", "none"]
  expect ordered("a 999999999", "done a 999999999")
    == ["none", "none", "none", "a 1000000000-1000000008"]
}
